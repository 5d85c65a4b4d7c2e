// Tests of how words end and begin beside a taught separator, when names are taken as written.

import translit { Example, Model, Pair, Piece }
import unicode
import ./helpers {
  as_written, best, copied_in, pairs_of, targets_by_character, unflagged, with_rows,
}

test "a row whose words are spelled as they are alone doesn't change other words" {
  (row, name, spelling) = each(
    ("Natalia Orlova=Наталия Орлова", "Arseny Tarkovsky", "Арсений Тарковский"),
    ("Natalia Orlova=Наталия Орлова", "Savely Ivanov", "Савелий Иванов"),
    ("Natalia Orlova=Наталия Орлова", "Innokenty Petrov", "Иннокентий Петров"),
    ("Natalia Orlova=Наталия Орлова", "Anna Emilia", "Анна Эмилия"),
    ("Natalia Orlova=Наталия Орлова", "Ivan Edgar", "Иван Эдгар"),
    ("Andrey Petrov=Андрей Петров", "Arseny Ivanov", "Арсений Иванов"),
    ("Andrey Petrov=Андрей Петров", "Matvey Ivanov", "Матвей Иванов"),
    ("Anna-Maria=Анна-Мария", "Arseny-Ivan", "Арсений-Иван"),
  )

  model = with_rows(row)
  expect best(model, name) == spelling and copied_in(model, name) == ""
}

const georgian = """
  London=ლონდონი,Berlin=ბერლინი,Dublin=დუბლინი,Milan=მილანი,Iran=ირანი,Sudan=სუდანი,Oman=ომანი
  Benin=ბენინი,Simon=სიმონი,Bern=ბერნი,Lima=ლიმა,Salerno=სალერნო,San Marino=სან მარინო
  San Remo=სან რემო,San Luis=სან ლუისი,Don Mario=დონ მარიო,Bin Omar=ბინ ომარი,Dan Simon=დან სიმონი
  """

test "new names follow several rows that agree on another ending" {
  model = as_written(georgian.lines().flat_map(pairs_of))
  expect best(model, "Ben") == "ბენი" and best(model, "Ron") == "რონი"
  expect best(model, "Ben Roman") == "ბენ რომანი" and best(model, "Ron Milan") == "რონ მილანი"
}

// In these rows, "e" is "э" only at the start of a name, and "y" is "ий" or "й" only at its end.
const one_word_rows = """
  emma=эмма,erna=эрна,ena=эна,vera=вера,rema=рема,neva=нева,mera=мера,roman=роман,anna=анна
  mary=марий,vany=ваний,romy=ромий,navy=навий,myra=мыра,ryman=рыман,vyna=вына,marey=марей
  avrey=аврей,nora=нора,omar=омар
  """

const letters = ["a", "e", "y", "m", "n", "r", "v"]

// Words that the rows drop a separator between often get it in a group, such as "y "→"й".
const joints = [(" ", " "), (" ", "-"), (" ", ""), ("-", "-"), (", ", ", ")]

type Letter = Int where 0 <= it < 7
type Word = List<Letter> where 1 <= it.size <= 5
type Joint = Int where 0 <= it < 5

data FullName { first: Word, rest: List<(Joint, Word)> } where 1 <= rest.size <= 2

type FullNames = List<FullName> where 1 <= it.size <= 6

fn text_of(word: Word) -> Text { word.map(letter => letters[letter]).join("") }

fn FullName.words(self) -> List<Text> { [text_of(@first)] + @rest.map(link => text_of(link.1)) }

// The row that spells each word as this model spells it alone.
fn FullName.row(self, model: Model) -> Pair {
  var pair = Pair { source: text_of(@first), target: best(model, text_of(@first)) }
  for (joint, word) in @rest {
    pair.source.add(joints[joint].0 + text_of(word))
    pair.target.add(joints[joint].1 + best(model, text_of(word)))
  }

  pair
}

// Cuts an alignment's spelling into that of each word of the name.
fn word_spellings(alignment: [Piece]) -> List<Text> {
  targets_by_character(alignment, is_separator)
    .split_where(each => is_separator(each.0))
    .filter(word => not word.is_empty())
    .map(word => word.map(each => each.1).join("").trim_chars(ascii_set(" -,")))
}

fn is_separator(character: Char) -> Bool { character is ' ' | '-' | ',' }

test "if the rows' words are spelled as they are alone, so are a new name's" (
  rows: FullNames,
  name: FullName,
) {
  pairs = one_word_rows.lines().flat_map(pairs_of)
  before = as_written(pairs)
  model = as_written(pairs + rows.map(row => row.row(before)))

  // More rows can change how a word is spelled alone, or be aligned across their separators.
  for Example { pair, alignment, .. } in unflagged(model) {
    words = unicode.split_where(pair.source, is_separator).filter(word => not word.is_empty())
    if word_spellings(alignment) != words.map(word => best(model, word)) { return }
  }

  first = model.suggest(name.row(before).source)[0]
  expect word_spellings(first.alignment) == name.words().map(word => best(model, word))
    or first.basis is :recorded(_)
}
