// Tests of separators that the rows spell with letters, when names are taken as written.

import translit { Model, Pair, Piece }
import unicode
import ./helpers { as_written, best, copied_in, flagged, unflagged, with_rows }
import ./lettered_rule { Use, is_taught, uses_in, uses_in_rows }
import ./notation { pairs_of, shown }

const petersburg = "St. Petersburg=Санкт-Петербург"

test "one row's letters for a separator aren't used after other words" {
  model = with_rows(petersburg)
  expect flagged(model) == [61, 121]
  (name, spelling, copied) = each(
    ("A. S. Pushkin", "А. С. Пушкин", ". . "),
    ("Petrov. Anna", "Петров. Анна", ". "),
    ("Arseny Ivanov", "Арсений Иванов", " "),
    ("St. Anna", "Санкт-Анна", ""),
    ("ST. ANNA", "САНКТ-АННА", ""),
  )

  expect best(model, name) == spelling and copied_in(model, name) == copied
}

test "an abbreviation that's typed in another way gets stray letters, until a row is typed so" {
  expect best(with_rows(petersburg), "St Anna") == "Стт-Анна"
  expect best(with_rows("{petersburg},St Petersburg=Санкт-Петербург"), "St Anna") == "Санкт-Анна"
}

test "that row's other separators are still taught" {
  model = with_rows("Dr. Ivanov=Доктор Иванов")
  expect best(model, "A. Ivanov") == "А. Иванов" and copied_in(model, "A. Ivanov") == "."
  expect best(model, "Dr. Petrov") == "Доктор Петров"
}

const catalan = "Ribas Soler=Рибас-и-Солер,Serra Marin=Серра-и-Марин"

test "it takes three different words to teach the letters everywhere" {
  two = with_rows(catalan + each("", ",RIBAS Torres=Рибас-и-Торрес"))
  expect best(two, "ribas duran") == "рибас-и-дуран" and best(two, "rovira duran") == "ровира дуран"
  three = with_rows("{catalan},Mas Torres=Мас-и-Торрес")
  expect best(three, "rovira duran") == "ровира-и-дуран"
}

// The generated rows join these words. The first two are also recorded by themselves.
const words = [
  ("anna", "анна"),
  ("ivan", "иван"),
  ("st", "сант"),
  ("vina", "вина"),
  ("santa", "санта"),
  ("tina", "тина"),
]

const one_word_rows = "anna=анна,ivan=иван,nina=нина,stas=стас,vita=вита,sava=сава,tanis=танис"

const joints = [
  (" ", " "),
  (" ", "-и-"),
  (" ", "и"),
  (" ", ""),
  (".", "ов"),
  (". ", "ов "),
  (". ", "и"),
  ("—", "-и-"),
]

type Word = Int where 0 <= it < 6
type Joint = Int where 0 <= it < 8

// Words and joints in any order, so that a joint may come first, last or after another.
data Link { word: Word?, joint: Joint?, is_in_capitals: Bool }

type Links = List<Link> where 1 <= it.size <= 3
type Rows = List<Links> where it.size <= 8

fn drawn_pair(links: Links, last: Word) -> Pair {
  var pair = Pair { source: "", target: "" }
  for link in links + [Link { word: last, joint: none, is_in_capitals: false }] {
    for (source, target) in [
      link.word.map(i => words[i]),
      link.joint.map(i => joints[i]),
    ].filter_map(each => each) {
      pair.source.add(if link.is_in_capitals { unicode.upper(source) } else { source })
      pair.target.add(target)
    }
  }

  pair
}

fn model_of(rows: Rows) -> Model {
  full_names = List.filled_by(rows.size, i => drawn_pair(rows[i], i % 6))
  as_written(pairs_of(one_word_rows) + full_names, " .—")
}

test "a separator only turns into letters after a word where rows have it, or if three words do" (
  rows: Rows,
  name: Links,
  last: Word,
) {
  model = model_of(rows)
  taught = uses_in_rows(model)
  for candidate in model.suggest(drawn_pair(name, last).source, 32) {
    if candidate.basis is :recorded(_) { continue }
    for use in uses_in(candidate.alignment) { expect use.piece.is_copied or is_taught(use, taught) }
  }
}

// Whether the piece can't give a word an edge that the rows don't show. That's so if it has no
// letter at either end, or two rows just add its letters to a recorded word.
fn fits_any_word(piece: Piece, model: Model) -> Bool {
  target = piece.target.char_list()
  if target.last() is some(last) and unicode.is_letter(last) and not target.all(unicode.is_letter) {
    return false
  }

  if not target.first_items(1).any(unicode.is_letter) { return true }
  starts = ["a→а n→н n→н a→а", "i→и v→в a→а n→н"].map(word => "{word} {piece} ")
  rows = unflagged(model).map(example => unicode.lower(shown(example.alignment)))
  Set.of(rows).count(row => starts.any(start => {
    row.strip_prefix(start) is some(rest) and rest.first_chars(1).chars.any(unicode.is_letter)
  })) >= 2
}

test "where the letters are taught and fit, the separator isn't copied" (
  rows: Rows,
  name: Links,
  last: Word,
) {
  (model, typed) = (model_of(rows), unicode.lower(drawn_pair(name, last).source))

  // A known word bars some pieces beside it.
  if unflagged(model).any(each => typed.contains(unicode.lower(each.pair.source))) { return }
  taught = uses_in_rows(model)
  for copied in uses_in(model.suggest(typed)[0].alignment).filter(use => use.piece.is_copied) {
    for Use { piece, .. } in taught.filter(use => use.piece.source == copied.piece.source) {
      expect not (is_taught(Use { piece, word: copied.word }, taught)
        and fits_any_word(piece, model))
    }
  }
}

test "letters that follow three words don't fit elsewhere, if only one row just adds them" {
  rows = "anna .anna=анна ованна,st. ivan=сантовииван,ivan.st=ивановсант"
  expect copied_in(as_written(pairs_of("{one_word_rows},{rows}"), " .—"), ".st") == "."
}

test "the word that counts is the nearest one before the separator" {
  model = with_rows("{petersburg},.Net=Дотнет")
  expect best(model, "Anna,St. Anna") == "Анна,Санкт-Анна"
  expect copied_in(model, "St,.Anna") == ","
  expect copied_in(model, "St,Anna. Vera") == ",. "
  expect best(model, ".Vera") == ".Вера"
}

test "a flagged row isn't one of the three, and the pieces and recorded spellings are as before" {
  model = with_rows("{catalan},Jo Wu=Яя-и-Ъъ")
  expect flagged(model) == [61, 121, 157] and best(model, "rovira duran") == "ровира дуран"
  expect model.correspondences().has(Piece { source: " ", target: "-и-" })
  expect best(model, "Jo Wu") == "Яя-и-Ъъ"
}

test "elsewhere the separator is spelled in another way that the rows teach" {
  model = with_rows("{catalan},Santa Fe=Санта-Фе")
  expect best(model, "serra duran") == "серра-и-дуран"
  expect best(model, "terra duran") == "терра-дуран" and copied_in(model, "terra duran") == ""
}

test "a vowel sign counts as a letter" {
  model = as_written(pairs_of("km=कम,mk=मक,kk=कक,mm=मम,kmk=कमक,mkm=मकम,km.mk=कमामक"))
  expect best(model, "km.kmm") == "कमाकमम" and best(model, "mk.kmm") == "मक.कमम"
}

test "a copy isn't joined to its neighbor to make a piece that isn't taught there" {
  model = as_written(pairs_of("{one_word_rows},. st anna=исантианна, ivan=ииван"), " .—")
  expect model.correspondences().has(Piece { source: ". ", target: "и" })
  expect copied_in(model, "st. anna") == "."
}
