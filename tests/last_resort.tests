// Tests of names in which one word needs a flagged row, when names are taken as written.

import ./helpers { as_written, best, flagged, unflagged, with_rows }
import ./notation { pairs_of }
import ./sample_rows { edge_letters }

const with_wang = "Raseon=Расон,Hiiumaa=Хийумаа,Kihnu=Кихну,Wang=Wang"

test "a word that needs a flagged row doesn't change the name's other words" {
  model = with_rows(with_wang)
  expect flagged(model) == [61, 121, 158]
  expect ["Molise", "Molise Wang", "Wang Molise"].map(name => best(model, name))
    == ["Молис", "Молис Wанг", "Wанг Молис"]
}

test "the other words still follow what the rows show, and so does that word" {
  model = with_rows("Anna Maria=Анн Мария,Marina Popova=Марин Попова,Wang=Wang")
  expect best(model, "Karina Wang") == "Карин Wанг" and best(model, "Warina Popov") == "Wарин Попов"
}

test "each word of one name may need a different kind of row" {
  model = with_rows("Wang=Wang,Jana =Джана,Ivan Petrov Esq.=Иван Петров")
  expect flagged(model) == [61, 121, 155, 156, 157]
  expect best(model, "Anna Wanda Jonas Esq.") == "Анна Wанда Джонас Эс."
}

// Only a row with a low fit has "j", only one in the wrong script has "w", and only a padded one
// has "q". They also spell other letters in ways of their own.
const rows = edge_letters + ",rene=рен,jamyn=ъюшщц,wenya=wenya,qerna =кирнъ"

const letters = ["a", "e", "y", "m", "n", "r", "j", "w", "q"]

type Letter = Int where 0 <= it < 9
type Word = List<Letter> where 1 <= it.size <= 4
type Words = List<Word> where 2 <= it.size <= 3

test "each word is spelled as it is alone, whichever rows the others need" (drawn: Words) {
  taught = each("", ",vera nora=вера нора")
  model = as_written(pairs_of(rows + taught))
  expect flagged(model) == [17, 18, 19]
  words = drawn.map(word => word.map(letter => letters[letter]).join(""))
  alone = words.map(word => model.suggest(word, 32).map(each => each.spelling)) catch _ { return }
  candidates = model.suggest(words.join(" "), 32)
  expect candidates[0].spelling == alone.map(spellings => spellings[0]).join(" ")

  // No candidate gives a word a piece that only the flagged rows have, unless it needs them.
  trusted = unflagged(model).flat_map(example => example.alignment)
  for candidate in candidates {
    for at, pieces in candidate.alignment.split_where(piece => piece.source == " ") {
      expect pieces.all(piece => trusted.has(piece))
        or not model.suggest(words[at])[0].alignment.all(piece => trusted.has(piece))
    }
  }
}
