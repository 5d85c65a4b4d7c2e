// Learns from a long list and spells huge names. It takes a few seconds, and a search whose beams
// grew along a name would take far longer than the limits.

import random
import translit { Model, Options, Pair, Replacement }

const time_limit = 60s
const time_limit_for_words = 10s

// Each letter has two spellings, so a name of n letters has 2^n.
const letters = [
  ("a", "а", "я"),
  ("b", "б", "п"),
  ("e", "е", "э"),
  ("g", "г", "х"),
  ("i", "и", "ы"),
  ("o", "о", "ё"),
  ("s", "с", "з"),
  ("t", "т", "д"),
  ("u", "у", "ю"),
  ("v", "в", "ф"),
]

fn drawn_pair(edit rng: random.Rng, length: Size) -> Pair {
  var pair = Pair { source: "", target: "" }
  for _ in 0..length {
    (source, usual, rare) = letters[rng.below(letters.size)]
    pair.source.add(source)
    pair.target.add(if rng.below(4) == 0 { rare } else { usual })
  }

  pair
}

// Lists 20,000 characters that no spelling has, and then two that they do.
fn long_style() -> List<Replacement> {
  unused = List.filled_by(20_000, i => Char.of(u32(0x4e00 + i)) else panic("it's a character"))
  (unused + ['ё', 'н']).map(from => Replacement { from, to: 'е' })
}

fn main() {
  started = Clock.monotonic()
  var rng = random.new(1)
  pairs = List.filled_by(5_000, _ => drawn_pair(edit rng, 8))
  model = translit.learn(pairs)
  name = drawn_pair(edit rng, 50_000).source
  candidates = model.suggest(name)
  if candidates.size != 5 { panic("the name has five spellings or more") }
  if model.suggest(name, style: long_style())[0].spelling.contains("ё") { panic("ё is replaced") }
  if Clock.monotonic() - started > time_limit { panic("it took too long") }

  // The space is taught and the hyphen is copied, between words that are known and words that
  // aren't.
  full_names = pairs.chunks(2).list()[..100].map(two => Pair {
    source: "{two[0].source} {two[1].source}",
    target: "{two[0].target} {two[1].target}",
  })

  natalia = ["Наталья", "Наталия"].map(target => Pair { source: "Natalia", target })
  flagged = [Pair { source: "wow", target: "wow" }, Pair { source: "qoq ", target: "кок" }]
  lacking = Pair {
    source: "jo " + pairs[..2_000].map(pair => pair.source).join(" "),
    target: pairs[..2_000].map(pair => pair.target).join(" "),
  }

  written = translit.learn(pairs + full_names + natalia + flagged + [lacking], Options {
    names: :as_written(" -"),
  })

  if not written.suspects().any(each => each.pair == lacking) { panic("the long row lacks a word") }
  for separator in [" ", "-"] {
    spell_words(written, List.filled(2_000, "Natalia").join(separator))
    spell_words(written, List.filled_by(2_000, _ => drawn_pair(edit rng, 8).source).join(separator))

    // Some of these words need a copied row, some a padded one, and some the one that lacks a word.
    endings = ["", "w", "q", "j"]
    words = List.filled_by(2_000, i => drawn_pair(edit rng, 7).source + endings[i % 4])
    spell_words(written, words.join(separator))
  }
}

fn spell_words(model: Model, name: Str) {
  started = Clock.monotonic()
  if model.suggest(name).size != 5 { panic("the name has five spellings or more") }
  styled = model.suggest(name, style: long_style())
  if styled.any(each => each.spelling.contains("ё") or each.spelling.contains("Н")) {
    panic("ё and н are replaced")
  }

  if Clock.monotonic() - started > time_limit_for_words { panic("2,000 words took too long") }
}
