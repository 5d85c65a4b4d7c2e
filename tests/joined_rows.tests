// Tests of full-name rows in which the aligner gives some of a word's letters to a separator.

import translit { Pair }
import ./helpers { as_written, best, flagged, with_rows }
import ./notation { pairs_of }

const places =
  "Irak=Irakas,Panama=Panama,Dakar=Dakaras,Berlin=Berlynas,Amsterdam=Amsterdamas,Rabat=Rabatas"

const joined_places =
  "Berlin Dakar=Berlynas Dakaras,Amsterdam Irak=Amsterdamas Irakas,Dakar Irak=Dakaras Irakas"

test "rows that only join recorded words don't add an ending to other words" {
  model = as_written(pairs_of("{places},{joined_places}"))
  expect flagged(model) == []
  expect ["Dalat Irak", "Malta Irak"].map(name => best(model, name))
    == ["Dalatas Irakas", "Malta Irakas"]
}

const hyphenated = """
  Dublin=Dublinas,Bern=Bernas,Lima=Lima,Kabul=Kabulas,Bagdad=Bagdadas,Oman=Omanas
  Kabul-Bagdad=Kabulas-Bagdadas,Kabul-Oman=Kabulas-Omanas,Dublin-Lima=Dublinas-Lima
  """

test "nor do they take one away" {
  model = as_written(pairs_of(hyphenated))
  expect best(model, "Belgrad") == "Belgradas" and best(model, "Belgrad-Lima") == "Belgradas-Lima"
}

test "rows that put one ending in place of another don't add it to any word" {
  model = as_written(
    pairs_of(
      "{places},Berlin Dakar=Berlyno Dakaras,Amsterdam Irak=Amsterdamo Irakas,Dakar Irak=Dakaro Irakas"
    )
  )
  expect ["Dalar Irak", "Dalat Irak", "Malta Irak"].map(name => best(model, name))
    == ["Dalaro Irakas", "Dalatas Irakas", "Malta Irakas"]
}

test "a separator's letters don't stray from their word when another separator comes between" {
  model = as_written(pairs_of("{places},{joined_places}"))
  expect best(model, each("Dalat, Irak", "Dalar, Irak")).ends_with("as, Irakas")
}

test "a word that's cut from the separator still gets the letters that the rows add" {
  model = with_rows("Lev Ter=Левъ-Тер,Petr Ter=Петръ-Тер,Gleb Ali=Глебъ-Али")
  expect best(model, "Arseny Emilia") == "Арсенийъ-Эмилия"
}

const letters = ["a", "i", "k", "l", "m", "n", "r", "t"]

// How a separator is typed, and how it's spelled.
const joints = [(" ", " "), ("-", "-"), (" ", "-"), (", ", ", "), (" ", "")]

type Letter = Int where 0 <= it < 8
type Word = List<Letter> where 2 <= it.size <= 5
type Words = List<Word> where 2 <= it.size <= 3
type Joint = Int where 0 <= it < 5
type Recorded = Int where 0 <= it < 8
type Joins = List<(Recorded, Recorded)> where 2 <= it.size <= 6

const recorded = ["irak", "manila", "takar", "kalin", "maram", "rakat", "natal", "lima"]

// Each custom adds letters to a word that has a consonant at one of its edges.
type Custom = ending | beginning

fn Custom.spelled(self, word: Str) -> Text {
  match self {
    :ending => if word.ends_with("a") or word.ends_with("i") { word } else { word + "os" }
    :beginning => if word.starts_with("a") or word.starts_with("i") { word } else { "eh" + word }
  }
}

fn letters_of(spelling: Str) -> Text { spelling.replace(" ", "").replace("-", "").replace(",", "") }

// This reads the spellings and not the alignments, as a user does.
test "if the full names only join recorded words, each word is spelled as it is alone" (
  custom: Custom,
  joint: Joint,
  joins: Joins,
  drawn: Words,
  is_first_recorded: Bool,
) {
  (typed, spelled) = joints[joint]
  one_word = recorded.map(word => Pair { source: word, target: custom.spelled(word) })
  joined = joins.map(((first, second)) => Pair {
    source: one_word[first].source + typed + one_word[second].source,
    target: one_word[first].target + spelled + one_word[second].target,
  })

  model = as_written(one_word + joined)
  var words = drawn.map(word => word.map(letter => letters[letter]).join(""))
  if is_first_recorded { words[0] = one_word[joins[0].0].source }

  // A flagged word isn't known, though it's still recorded for itself.
  if model.suspects().any(suspect => words.has(suspect.pair.source)) { return }
  alone = words.map(word => best(model, word)) catch _ { return }
  expect letters_of(best(model, words.join(typed))) == letters_of(alone.join(""))
}
