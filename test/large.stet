// Learns from a long list and spells a huge name. It takes about a second, and a search whose beams
// grew along the name would take far longer than the limit.

import random
import translit { Pair }

const time_limit = 60s

// Each letter has two spellings, so a name of n letters has 2^n.
const letters = [
  ("a", "а", "я"),
  ("b", "б", "п"),
  ("e", "е", "э"),
  ("g", "г", "х"),
  ("i", "и", "ы"),
  ("o", "о", "ё"),
  ("s", "с", "з"),
  ("t", "т", "д"),
  ("u", "у", "ю"),
  ("v", "в", "ф"),
]

fn drawn_pair(edit rng: random.Rng, length: Size) -> Pair {
  var pair = Pair { source: "", target: "" }
  for _ in 0..length {
    (source, usual, rare) = letters[rng.below(letters.size)]
    pair.source.add(source)
    pair.target.add(if rng.below(4) == 0 { rare } else { usual })
  }

  pair
}

fn main() {
  started = Clock.monotonic()
  var rng = random.new(1)
  model = translit.learn(List.filled_by(5_000, _ => drawn_pair(edit rng, 8)))
  name = drawn_pair(edit rng, 50_000).source
  candidates = model.suggest(name)
  if candidates.size != 5 { panic("the name has five spellings or more") }
  if Clock.monotonic() - started > time_limit { panic("it took too long") }
}
