// Tests on lists in which some rows pair a name with something unrelated.

import translit { Example, Pair }
import ./helpers { best, flagged, good_pairs, lines }
import ./notation { pairs_of, swapped }

test "a flagged pair doesn't spell a name that the good pairs can" {
  model = translit.learn(good_pairs() + pairs_of("manfred=юлия"))
  expect flagged(model) == [153]
  expect best(model, "alfred") == "алфред"
}

const unlisted = "martin daniel diana robert simon marta lena katerina danilov antonov belov"

test "rows that all say \"unknown\" are flagged, and don't spell other names" {
  unknown = unlisted.words().map(name => Pair { source: name, target: "неизвестно" })
  model = translit.learn(good_pairs() + unknown)
  expect flagged(model) == lines(153, 163)
  expect best(model, "martina") == "мартина"
}

test "a mistake is still flagged when it's given for two forms of the name" {
  model = translit.learn(good_pairs() + pairs_of("vadim=людмила,vadima=людмила"))
  expect flagged(model) == [153, 154]
  expect best(model, "vadimov") == "вадимов"
}

// The last is a real name, as if a cell had been filled down.
const fillers = ["?", "-", "нет", "неизвестно", "NULL", "n/a", "святослав"]

test "rows with one filler are flagged in either column" {
  (filler, count, is_source) = (each(fillers), each(3, 11), each(false, true))
  filled = unlisted.words().list()[..count].map(name => Pair { source: name, target: filler })
  pairs = good_pairs() + filled
  model = translit.learn(if is_source { pairs.map(swapped) } else { pairs })
  expect lines(153, 152 + count).all(line => flagged(model).has(line))
}

// There are so few of these that rows often have the same one.
type Word = List<Bool> where 1 <= it.size <= 3
type Words = List<(Word, Word)> where it.size <= 10

fn text_of(word: Word, one: Str, other: Str) -> Text {
  word.map(is_one => if is_one { one } else { other }).join("")
}

test "only a pair that differs on both sides can bear another out" (words: Words) {
  pairs = words.map(((source, target)) => Pair {
    source: text_of(source, "a", "b"),
    target: text_of(target, "ж", "ш"),
  })

  examples = translit.learn(pairs).suspects(F64.infinity())
  for Example { pair, alignment, odd_pieces, fit, .. } in examples {
    witnesses = examples.filter(
      other => other.pair.source != pair.source and other.pair.target != pair.target
    )
    unborne = alignment.filter(piece => not witnesses.any(other => other.alignment.has(piece)))
    if witnesses.is_empty() {
      expect fit == 0.0 and odd_pieces.is_empty()
    } else {
      expect unborne.all(piece => odd_pieces.has(piece))
      expect unborne != alignment or fit < 0.0
    }
  }
}
