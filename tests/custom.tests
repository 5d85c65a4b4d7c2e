// Tests on a made-up custom of spelling, whose rules are written here and never shown to the model.

import random
import translit { Pair }

const onsets = [
  "b", "c", "ch", "d", "l", "m", "n", "r", "s", "sh", "shch", "t", "x", "z", "zh", "h",
]

const vowels = ["a", "e", "i", "o", "u", "ya"]
const codas = ["", "", "", "l", "n", "r"]

// The first rule that matches wins.
const rules = [
  ("shch", "щ"),
  ("ch", "ч"),
  ("sh", "ш"),
  ("zh", "ж"),
  ("ce", "це"),
  ("ci", "ци"),
  ("ya", "я"),
  ("x", "кс"),
  ("a", "а"),
  ("b", "б"),
  ("c", "к"),
  ("d", "д"),
  ("e", "е"),
  ("h", "х"),
  ("i", "и"),
  ("l", "л"),
  ("m", "м"),
  ("n", "н"),
  ("o", "о"),
  ("r", "р"),
  ("s", "с"),
  ("t", "т"),
  ("u", "у"),
  ("z", "з"),
]

fn spelled(name: Str) -> Text {
  var spelling = "", rest = name
  while not rest.is_empty() {
    if rest == "l" { return spelling + "ль" }
    (from, to) = rules.first_where(rule => rest.starts_with(rule.0)) else panic("no rule")
    spelling.add(to)
    rest = rest[from.size..]
  }

  spelling
}

// Returns pairs whose names are all different.
fn made_up_pairs(count: Size, seed: Int) -> List<Pair> {
  var rng = random.new(seed), names = Set<Text>()
  while names.size < count {
    var name = ""
    for _ in 0..2 + rng.below(2) {
      name.add(onsets[rng.below(onsets.size)])
      name.add(vowels[rng.below(vowels.size)])
      name.add(codas[rng.below(codas.size)])
    }

    names.add(name)
  }

  names.map(name => Pair { source: name, target: spelled(name) })
}

test "the custom is learned well enough to spell nine in ten new names" {
  pairs = made_up_pairs(500, each(1, 2, 3))
  model = translit.learn(pairs[100..])
  expect pairs[..100].count(pair => model.suggest(pair.source)[0].spelling == pair.target) >= 90
  expect pairs[..100].all(pair => model.suggest(pair.source).any(c => c.spelling == pair.target))
  expect model.suspects().is_empty()
}

test "the groups that it finds are the custom's" {
  model = translit.learn(made_up_pairs(200, each(1, 2, 3)))
  groups =
    model.correspondences().filter(piece => piece.source.size + piece.target.char_count() != 2)
  expect groups.map(piece => "{piece}").sorted().join(" ") == "ch→ч l→ль shch→щ sh→ш x→кс ya→я zh→ж"
}

test "unrelated, swapped and cut-off spellings are flagged, and nothing else is" {
  var pairs = made_up_pairs(200, each(1, 2, 3))
  pairs[10] = Pair { source: "marina", target: "чубело" }
  pairs[20] = Pair { source: "марина", target: "marina" }
  pairs[30] = Pair { source: "dorimanesu", target: "до" }
  pairs[40] = Pair { source: "bo", target: "москва-петушки" }
  suspects = translit.learn(pairs).suspects()
  expect suspects.flat_map(suspect => suspect.rows).sorted() == [10, 20, 30, 40]
  expect suspects.map(suspect => suspect.fit).is_sorted()
}

test "a mistake can't vouch for itself by being repeated, but it's still recorded" {
  mistake = Pair { source: "marina", target: "чубело" }
  model = translit.learn(made_up_pairs(200, 1) + List.filled(3, mistake))
  expect model.suspects().map(suspect => suspect.rows) == [[200, 201, 202]]
  expect model.suggest("marina")[0].spelling == "чубело"
}

test "a flagged pair doesn't spoil similar names, but is used for a character that only it has" {
  model = translit.learn(made_up_pairs(200, 1) + [Pair { source: "marinaw", target: "чубелоф" }])
  expect model.suspects().map(suspect => suspect.rows) == [[200]]
  expect model.suggest("marinado")[0].spelling == "маринадо"

  // How the mistake is cut up is arbitrary, so the test asks the model what it made of the "w".
  w = model.correspondences().first_where(piece => piece.source == "w") else panic("w is alone")
  expect model.suggest("marinaw", 2).map(candidate => candidate.spelling)
    == ["чубелоф", "марина{w.target}"]
}

test "a higher threshold finds a single wrong letter, and points to it" {
  model = translit.learn(made_up_pairs(200, 1) + [Pair { source: "marina", target: "мабина" }])
  expect model.suspects().is_empty()
  worst = model.suspects(min_fit: 1.5)[0]
  expect worst.rows == [200]
  expect worst.odd_pieces == [translit.Piece { source: "r", target: "б" }]
}

test "a pair isn't flagged when there's nothing to compare it with" {
  expect translit.learn(made_up_pairs(each(0, 1), 1)).suspects().is_empty()
}

test "a pair with a negative fit teaches nothing about surroundings, and its pieces come last" {
  model = translit.learn(made_up_pairs(200, 1) + [Pair { source: "marina", target: "чубело" }])
  expect model.suspects().map(suspect => suspect.rows) == [[200]]
  best = model.suggest("marinal")[0]
  expect best.spelling == "мариналь" and best.basis is :predicted(_)

  // Had the mistake been trusted, its own run of pieces would be among the likeliest.
  for candidate in model.suggest("marinal", 32) {
    expect candidate.spelling.starts_with("марина")
      or (candidate.basis is :predicted(share) and share < 0.001)
  }
}
