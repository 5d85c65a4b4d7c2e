// Tests of how words end and begin beside a taught separator, when names are taken as written.

import translit { Example, Model, Pair, Piece }
import unicode
import ./helpers {
  as_written, best, copied_in, spellings, targets_by_character, unflagged, with_rows,
}
import ./notation { pairs_of, shown }
import ./sample_rows { edge_letters }

test "a row whose words are spelled as they are alone doesn't change other words" {
  (row, name, spelling) = each(
    ("Natalia Orlova=Наталия Орлова", "Arseny Tarkovsky", "Арсений Тарковский"),
    ("Natalia Orlova=Наталия Орлова", "Savely Ivanov", "Савелий Иванов"),
    ("Natalia Orlova=Наталия Орлова", "Innokenty Petrov", "Иннокентий Петров"),
    ("Natalia Orlova=Наталия Орлова", "Anna Emilia", "Анна Эмилия"),
    ("Natalia Orlova=Наталия Орлова", "Ivan Edgar", "Иван Эдгар"),
    ("Andrey Petrov=Андрей Петров", "Arseny Ivanov", "Арсений Иванов"),
    ("Andrey Petrov=Андрей Петров", "Matvey Ivanov", "Матвей Иванов"),
    ("Anna-Maria=Анна-Мария", "Arseny-Ivan", "Арсений-Иван"),
  )

  model = with_rows(row)
  expect best(model, name) == spelling and copied_in(model, name) == ""
}

const georgian = """
  London=ლონდონი,Berlin=ბერლინი,Dublin=დუბლინი,Milan=მილანი,Iran=ირანი,Sudan=სუდანი,Oman=ომანი
  Benin=ბენინი,Simon=სიმონი,Bern=ბერნი,Lima=ლიმა,Salerno=სალერნო,San Marino=სან მარინო
  San Remo=სან რემო,San Luis=სან ლუისი,Don Mario=დონ მარიო,Bin Omar=ბინ ომარი,Dan Simon=დან სიმონი
  """

test "new names follow several rows that agree on another ending" {
  model = as_written(pairs_of(georgian))
  expect best(model, "Ben") == "ბენი" and best(model, "Ron") == "რონი"
  expect best(model, "Ben Roman") == "ბენ რომანი" and best(model, "Ron Milan") == "რონ მილანი"
}

test "each edge of a word is judged by itself" {
  model = with_rows("Valery Popov=Валери Попов,Yury Orlov=Юри Орлов,Savely Fomin=Савели Фомин")
  expect best(model, "Arseny Emilia") == "Арсени Эмилия"
  expect best(model, "Anna Emily Petrov") == "Анна Эмили Петров"

  // The rows only show "ий" losing its last letter, and only before a space.
  expect best(model, "Matvey Ivanov") == "Матвей Иванов"
  expect best(
    with_rows("Valery Popov=Валери Попов,Yury Orlov=Юри Орлов,Anna-Maria=Анна-Мария"),
    "Arseny-Ivan",
  ) == "Арсений-Иван"
}

test "new names follow several rows that agree on another beginning" {
  // The model learns to begin two of these words with "Е" even alone. Their rows still count.
  model = with_rows("Anna Edgar=Анна Едгар,Ivan Erik=Иван Ерик,Oleg Emil=Олег Емил")
  expect best(model, "Edgar") == "Едгар" and best(model, "Emilia") == "Эмилия"
  expect best(model, "Arseny Emilia") == "Арсений Емилия"
}

test "one row only changes its own word, beside the same separator" {
  model = with_rows("Savely Popov=Савели Попов")
  expect best(model, "Savely Ivanov") == "Савели Иванов"
  expect best(model, "Arseny Ivanov") == "Арсений Иванов"
  doctor = with_rows("Dr. Ivanov=Доктор Иванов")
  expect best(doctor, "Dr. Emilia") == "Доктор Эмилия" and best(doctor, "Dr Petrov") == "Др Петров"
}

test "a word's other spellings come in the order that they do alone" {
  (model, word) = (with_rows("Natalia Orlova=Наталия Орлова"), each("Arseny", "Emilia", "Y"))
  expect spellings(model, "{word} Ivanov") == spellings(model, word).map(each => "{each} Иванов")
  expect spellings(model, "Anna {word}") == spellings(model, word).map(each => "Анна {each}")
}

test "a group that drops the separator is still chosen over a space" {
  model =
    with_rows("De Niro=Дениро,De Vito=Девито,Natalia Orlova=Наталия Орлова,Ivan Popov=Иван Попов")
  expect best(model, "De Emilia") == "Деэмилия" and best(model, "Arseny Emilia") == "Арсений Эмилия"
}

test "a group doesn't fit if it would change the word's ending" {
  model = with_rows("Andrey Volkov=Андрейволков")
  expect shown(model.correspondences().filter(piece => piece.source.has(' '))) == "y →й"
  expect best(model, "matvey ivanov") == "матвейиванов" and copied_in(model, "matvey ivanov") == ""
  expect best(model, "arseny ivanov") == "арсений иванов"
    and copied_in(model, "arseny ivanov") == " "
}

test "but it stays if the next word can't be spelled without it" {
  model = with_rows("Andrey Jr=Андрэй,Natalia Orlova=Наталия Орлова")
  expect model.suggest("Jr") fails :only_in_groups('J', 0)
  expect shown(model.suggest("emily arseny jr")[0].alignment)
    .ends_with("y→ий  →  a→а r→р s→с e→е n→н y jr→й")
}

test "a word that the rows drop is dropped" {
  model = as_written(
    pairs_of(
      "a=а,b=б,ab=аб,ba=ба,ha=ха,hb=хб,ah=а,bh=б,a b=аб,b a=ба,a a=аа,b b=бб,h a b=аб,h b a=ба,h a a=аа,h b b=бб"
    )
  )
  expect best(model, "h") == "х" and best(model, "h bab") == "баб"
}

const one_word_rows = edge_letters + ",romy=ромий,navy=навий,ryman=рыман,vyna=вына,avrey=аврей"

const letters = ["a", "e", "y", "m", "n", "r", "v"]

// Words that the rows drop a separator between often get it in a group, such as "y "→"й".
const joints = [(" ", " "), (" ", "-"), (" ", ""), ("-", "-"), (", ", ", ")]

type Letter = Int where 0 <= it < 7
type Word = List<Letter> where 1 <= it.size <= 5
type Joint = Int where 0 <= it < 5

data FullName { first: Word, rest: List<(Joint, Word)> } where 1 <= rest.size <= 2

type FullNames = List<FullName> where 1 <= it.size <= 6

fn text_of(word: Word) -> Text { word.map(letter => letters[letter]).join("") }

fn FullName.words(self) -> List<Text> { [text_of(@first)] + @rest.map(link => text_of(link.1)) }

// The row that spells each word as this model spells it alone.
fn FullName.row(self, model: Model) -> Pair {
  var pair = Pair { source: text_of(@first), target: best(model, text_of(@first)) }
  for (joint, word) in @rest {
    pair.source.add(joints[joint].0 + text_of(word))
    pair.target.add(joints[joint].1 + best(model, text_of(word)))
  }

  pair
}

// Cuts an alignment's spelling into that of each word of the name.
fn word_spellings(alignment: [Piece]) -> List<Text> {
  targets_by_character(alignment, is_separator)
    .split_where(each => is_separator(each.0))
    .filter(word => not word.is_empty())
    .map(word => letters_of(word.map(each => each.1).join("")))
}

// A group such as "a "→"-" may put a separator into either word.
fn letters_of(spelling: Str) -> Text { unicode.split_where(spelling, is_separator).join("") }

fn alone(model: Model, word: Str) -> Text { letters_of(best(model, word)) }

fn is_separator(character: Char) -> Bool { character is ' ' | '-' | ',' }

test "if the rows' words are spelled as they are alone, so are a new name's" (
  rows: FullNames,
  name: FullName,
) {
  pairs = pairs_of(one_word_rows)
  before = as_written(pairs)
  model = as_written(pairs + rows.map(row => row.row(before)))

  // More rows can change how a word is spelled alone, or be aligned across their separators.
  for Example { pair, alignment, .. } in unflagged(model) {
    words = unicode.split_where(pair.source, is_separator).filter(word => not word.is_empty())
    if word_spellings(alignment) != words.map(word => alone(model, word)) { return }
  }

  first = model.suggest(name.row(before).source)[0]
  expect word_spellings(first.alignment) == name.words().map(word => alone(model, word))
    or first.basis is :recorded(_)
}

test "one row doesn't change other words, however it spells its own" (
  row: FullName,
  spelled_as: FullName,
  name: FullName,
) {
  pairs = pairs_of(one_word_rows)
  before = as_written(pairs)
  model = as_written(
    pairs + [Pair { source: row.row(before).source, target: spelled_as.row(before).target }]
  )
  first = model.suggest(name.row(before).source)[0]
  for at, spelled in word_spellings(first.alignment) {
    word = name.words()[at]
    expect spelled == alone(model, word) or row.words().has(word)
  }
}
