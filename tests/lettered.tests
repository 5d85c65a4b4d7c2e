// Tests of separators that the rows spell with letters, when names are taken as written.

import translit { Pair, Piece }
import unicode
import ./helpers { as_written, best, copied_in, flagged, pairs_of, unflagged, with_rows }

const petersburg = "St. Petersburg=Санкт-Петербург"

test "one row's letters for a separator aren't used after other words" {
  model = with_rows(petersburg)
  expect flagged(model) == [61, 121]
  (name, spelling, copied) = each(
    ("A. S. Pushkin", "А. С. Пушкин", ". . "),
    ("Petrov. Anna", "Петров. Анна", ". "),
    ("Arseny Ivanov", "Арсений Иванов", " "),
    ("St. Anna", "Санкт-Анна", ""),
    ("ST. ANNA", "САНКТ-АННА", ""),
  )

  expect best(model, name) == spelling and copied_in(model, name) == copied
}

test "that row's other separators are still taught" {
  model = with_rows("Dr. Ivanov=Доктор Иванов")
  expect best(model, "A. Ivanov") == "А. Иванов" and copied_in(model, "A. Ivanov") == "."
  expect best(model, "Dr. Petrov") == "Доктор Петров"
}

const catalan = "Ribas Soler=Рибас-и-Солер,Serra Marin=Серра-и-Марин"

test "it takes three different words to teach the letters everywhere" {
  two = with_rows(catalan + each("", ",RIBAS Torres=Рибас-и-Торрес"))
  expect best(two, "ribas duran") == "рибас-и-дуран" and best(two, "rovira duran") == "ровира дуран"
  three = with_rows("{catalan},Mas Torres=Мас-и-Торрес")
  expect best(three, "rovira duran") == "ровира-и-дуран"
}

// The generated rows join these words. The first two are also recorded by themselves.
const words = [
  ("anna", "анна"),
  ("ivan", "иван"),
  ("st", "сант"),
  ("vina", "вина"),
  ("santa", "санта"),
  ("tina", "тина"),
]

const one_word_rows = "anna=анна,ivan=иван,nina=нина,stas=стас,vita=вита,sava=сава,tanis=танис"

const joints = [
  (" ", " "),
  (" ", "-и-"),
  (" ", "и"),
  (" ", ""),
  (".", "ов"),
  (". ", "ов "),
  (". ", "и"),
  ("—", "-и-"),
]

type Word = Int where 0 <= it < 6
type Joint = Int where 0 <= it < 8

// Words and joints in any order, so that a joint may come first, last or after another.
data Link { word: Word?, joint: Joint?, is_in_capitals: Bool }

type Links = List<Link> where 1 <= it.size <= 3
type Rows = List<Links> where it.size <= 8

fn pair_of(links: Links, last: Word) -> Pair {
  var pair = Pair { source: "", target: "" }
  for link in links + [Link { word: last, joint: none, is_in_capitals: false }] {
    for (source, target) in [
      link.word.map(i => words[i]),
      link.joint.map(i => joints[i]),
    ].filter_map(each => each) {
      pair.source.add(if link.is_in_capitals { unicode.upper(source) } else { source })
      pair.target.add(target)
    }
  }

  pair
}

fn is_separator(character: Char) -> Bool { character is ' ' | '.' | '—' }

// Each piece that turns separators alone into letters, with the nearest word before it, if any.
fn lettered_in(alignment: [Piece]) -> List<(Text, Text?)> {
  var found = List<(Text, Text?)>(), typed = ""
  for piece in alignment {
    if piece.source.chars.all(is_separator) and piece.target.chars.any(unicode.is_letter) {
      word = unicode.split_where(typed, is_separator).filter(each => not each.is_empty()).last()
      found.push((unicode.lower("{piece}"), word.map(each => unicode.lower(each))))
    }

    typed.add(piece.source)
  }

  found
}

test "a separator only turns into letters after a word where rows have it, or if three words do" (
  rows: Rows,
  name: Links,
  last: Word,
) {
  full_names = List.filled_by(rows.size, i => pair_of(rows[i], i % 6))
  model = as_written(pairs_of(one_word_rows) + full_names, " .—")
  taught = unflagged(model).flat_map(example => lettered_in(example.alignment))
  for candidate in model.suggest(pair_of(name, last).source, 32) {
    if candidate.basis is :recorded(_) { continue }
    for (piece, word) in lettered_in(candidate.alignment) {
      followed = Set.of(taught.filter(each => each.0 == piece).filter_map(each => each.1))
      expect followed.size >= 3 or (word is some(last_word) and followed.has(last_word))
    }
  }
}
