// Tries the package's promises on generated pairs and names, as a caller would see them.

import translit { Candidate, Model, Options, Pair }
import ./helpers { Few, learned_quickly }

// Characters of one to four bytes, and few enough that names often overlap.
const letters = ["a", "b", "ж", "\u{301}", "山", "😀"]

type Letter = Int where 0 <= it < 6
type Word = List<Letter> where 1 <= it.size <= 7
type Words = List<(Word, Word)> where it.size <= 12

fn text_of(word: Word) -> Text { word.map(letter => letters[letter]).join("") }

fn drawn_pairs(words: Words) -> List<Pair> {
  words.map(((source, target)) => Pair { source: text_of(source), target: text_of(target) })
}

fn expect_sound(model: Model, name: Str, candidates: [Candidate]) {
  expect Set.of(candidates.map(candidate => candidate.spelling)).size == candidates.size
  for Candidate { spelling, alignment, .. } in candidates {
    expect not spelling.is_empty()
    expect alignment.map(piece => piece.source).join("") == name
    expect alignment.map(piece => piece.target).join("") == spelling
    expect alignment.all(piece => model.correspondences().has(piece))
  }

  // Recorded spellings go by their counts, and then predictions by their shares.
  ranks = candidates.map(candidate => match candidate.basis {
    :recorded(times) => -1.0 - F64(times)
    :predicted(share) => -share
  })

  expect ranks.all(rank => rank.is_finite()) and ranks.is_sorted()
}

test "a training name gets all of its recorded spellings, and then others" (
  words: Words,
  max_group: Few,
  beam_width: Few,
) {
  pairs = drawn_pairs(words)
  model = translit.learn(pairs, Options { max_group, rounds: 3 })
  for pair in pairs {
    candidates = model.suggest(pair.source, 20, beam_width)
    expect_sound(model, pair.source, candidates)
    recorded = candidates.first_where(candidate => candidate.spelling == pair.target)
    expect recorded?.basis == :recorded(pairs.count(other => other == pair))
  }

  // Every pair has a fit that can be compared, so a threshold that's high enough lists them all.
  rows = model.suspects(F64.infinity()).flat_map(example => example.rows)
  expect rows.sorted() == List.filled_by(pairs.size, row => row)
}

test "any name gets sound candidates, or a true reason why not" (words: Words, word: Word) {
  (pairs, name) = (drawn_pairs(words), text_of(word))
  model = learned_quickly(pairs, :exact)
  unseen = name.char_list().filter(c => not pairs.any(pair => pair.source.contains("{c}")))
  candidates = model.suggest(name) catch error {
    expect match error {
      :empty_name => false
      :unseen(reported) => not reported.is_empty() and reported == Set.of(unseen).keys()
      :only_in_groups(character, index) => name.char_list()[index] == character
        and not model.correspondences().any(piece => piece.source == "{character}")
      :silent => model.correspondences().all(piece => piece.target == "" or piece.source != name)
    }

    return
  }

  expect unseen.is_empty()
  expect_sound(model, name, candidates)
}

test "a pair far longer than any name is learned and recalled" {
  pair = Pair { source: "sasha masha ".repeat(25), target: "саша маша ".repeat(25) }
  model = translit.learn([pair], Options { rounds: 2 })
  candidates = model.suggest(pair.source)
  expect candidates[0].spelling == pair.target
  expect_sound(model, pair.source, candidates)
}

test "repeating a pair changes nothing that's learned" (words: Words, word: Word, repeated: Few) {
  pairs = drawn_pairs(words)
  repeats = pairs.last_items(repeated)
  (once, often) = (translit.learn(pairs), translit.learn(pairs + repeats + repeats))
  expect often.correspondences() == once.correspondences()
  expect often.suspects(F64.infinity())
    .map(each => (each.alignment, each.fit))
    .all(judged => once.suspects(F64.infinity()).any(each => (each.alignment, each.fit) == judged))

  name = text_of(word)
  if pairs.any(pair => pair.source == name) { return }
  expected = once.suggest(name) catch _ { return }
  expect often.suggest(name) == expected
}

test "a group keeps to the limit unless its pair needs more, and faces one character" (
  words: Words,
  max_group: Few,
) {
  model = translit.learn(drawn_pairs(words), Options { max_group, rounds: 3 })
  for example in model.suspects(F64.infinity()) {
    needed = example.pair.target.char_count().ceil_div(example.pair.source.char_count())
    for piece in example.alignment {
      (source, target) = (piece.source.char_count(), piece.target.char_count())
      expect source == 1 or target == 1
      expect 1 <= source <= max_group and target <= max(max_group, needed)
    }
  }
}

test "the options, the limit and the threshold may be as extreme as their types" {
  most = Int.max_value()
  pairs = [Pair { source: "abc", target: "山" }, Pair { source: "d", target: "wxyz" }]
  model = translit.learn(pairs, Options { max_group: each(1, most), rounds: each(1, 500) })
  expect model.suggest("dabc", most, most).map(each => each.spelling) == ["wxyz山"]
  expect model.suspects(F64.infinity()).size == 2
  expect model.suspects(-F64.infinity()).is_empty()
}
