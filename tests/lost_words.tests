// Tests that no word of a name is spelled as nothing, unless a row leaves it out.

import translit { Pair, Piece }
import ./helpers { as_written, best, with_rows }
import ./notation { pairs_of }
import ./sample_rows { soft_signs, without_de }

const without_last_a = "Anna Maria=Анн Мария,Marina Popova=Марин Попова,Doha=Доха,Martha=Марта"

test "rows that leave off a last letter don't leave out a whole word" {
  model = with_rows(without_last_a)
  expect ["Ivan A Petrov", "A Petrov", "Karina Petrov", "Ivan Ha Petrov"].map(
    name => best(model, name)
  ) == ["Иван А Петров", "А Петров", "Карин Петров", "Иван Ха Петров"]
  for candidate in model.suggest("Ivan Ha Petrov", 32) {
    expect candidate.spelling.words().count() == 3
  }
}

test "a word that unflagged rows leave out is still left out, in any case" {
  model = with_rows(without_de)
  expect best(model, each("Anna de Luna", "Anna DE Luna")) == "Анна Луна"
}

test "a name of many short words keeps them all" {
  found = best(with_rows(without_last_a), List.filled(300, "A").join(" "))
  expect found == List.filled(300, "А").join(" ")
}

test "a silent word gets a doubtful row's letters, but not a copied or a padded row's" {
  expect best(as_written(pairs_of("{soft_signs},ьь=yy")), "ь гора") == "y gora"
  row = each("ьь=ьь", "ьь=yy ")
  expect best(as_written(pairs_of("{soft_signs},{row}")), "ь гора") == " gora"
}

// "h" is often silent, and "x" always is, but for one flagged row.
const one_word_rows =
  "ana=ана,nina=нина,han=хан,anhi=ани,nih=ни,inah=ина,ihan=ихан,anx=ан,nixa=ниа,xin=ин,xanix=ъюшщц"

const letters = [("a", "а"), ("i", "и"), ("n", "н"), ("h", "х"), ("x", "")]

type Letter = Int where 0 <= it < 5
type Word = List<Letter> where 1 <= it.size <= 3
type Words = List<Word> where 2 <= it.size <= 4

// What a full-name row does to one of its words.
type Treatment = kept | without_first | without_last | left_out
type Row = List<(Word, Treatment)> where 2 <= it.size <= 3
type Rows = List<Row> where it.size <= 6

fn text_of(word: [Letter]) -> Text { word.map(letter => letters[letter].0).join("") }

fn Treatment.spelled(self, word: Word) -> Text {
  kept = match self {
    :kept => word[..]
    :without_first => word[1..]
    :without_last => word[..word.size - 1]
    :left_out => word[..0]
  }

  kept.map(letter => letters[letter].1).join("")
}

// The letters of the pieces that have a part of the name's word at this index.
fn spelled_in(alignment: [Piece], index: Size) -> Text {
  var spelled = "", word = 0
  for piece in alignment {
    parts = piece.source.split(' ').list()
    if parts.get(index - word) is some(part) and not part.is_empty() { spelled.add(piece.target) }
    word += parts.size - 1
  }

  spelled.replace(" ", "")
}

test "no candidate leaves out a word that has a spelling alone, unless a row does" (
  rows: Rows,
  drawn: Words,
) {
  var pairs = pairs_of(one_word_rows), may_be_left_out = Set<Text>()
  for row in rows {
    spelled =
      row.map(((word, treatment)) => treatment.spelled(word)).filter(each => not each.is_empty())
    if spelled.is_empty() { continue }
    words = row.map(((word, _)) => text_of(word))
    pairs.push(Pair { source: words.join(" "), target: spelled.join(" ") })

    // The pair doesn't say which of its words it lacks.
    if spelled.size < words.size { may_be_left_out.extend(words) }
  }

  (model, words) = (as_written(pairs), drawn.map(text_of))
  alone = words.map(word => best(model, word)) catch _ { return }
  for candidate in model.suggest(words.join(" "), 32, each(1, 32)) {
    if candidate.basis is :recorded(_) { continue }
    for at, word in words {
      expect not spelled_in(candidate.alignment, at).is_empty()
        or may_be_left_out.has(word)
        or alone[at].is_blank()
    }
  }
}
