// Tests of the recorded words inside a longer name, when names are taken as written.

import translit { Model, Piece }
import ./helpers { as_written, best, copied_in, flagged, spellings, with_rows, written_pairs }
import ./notation { shown }

fn separator_pieces(model: Model) -> Text {
  shown(model.correspondences().filter(piece => piece.source.has(' ')))
}

test "a known word only gets its recorded spellings, in their order" {
  model = as_written(written_pairs())
  expect spellings(model, "Natalia Ivanov") == ["Наталья Иванов", "Наталия Иванов"]
  expect spellings(model, "NATALIA.") == ["НАТАЛЬЯ.", "НАТАЛИЯ."]
  expect model.suggest("Natalia Ivanov", beam_width: 1).map(each => each.spelling)
    == ["Наталья Иванов"]
  expect spellings(model, "Natalia").size == 5
}

test "a known word's spellings are weighted by their rank" {
  model = as_written(written_pairs())
  candidates = model.suggest("Natalia Natalia")
  expect flagged(model) == [61, 121] and candidates.size == 4
  expect candidates[0].spelling == "Наталья Наталья" and candidates[3].spelling == "Наталия Наталия"
  expect candidates[1..3].map(each => each.spelling).sorted()
    == ["Наталия Наталья", "Наталья Наталия"]
  for at, ninths in [4.0, 2.0, 2.0, 1.0] {
    expect candidates[at].basis is :predicted(share) and (share - ninths / 9.0).abs() < 1e-9
  }
}

test "a flagged row doesn't make a word known" {
  model = as_written(written_pairs())
  expect best(model, "Vadim") == "Людмила"
  expect best(model, "Vadim Ivanov") == "Вадим Иванов"
  expect spellings(with_rows("Anna=Святослав,Anna=Святослав"), "Anna Ivanov") == ["Анна Иванов"]
}

const makdonald = "Makdonald=МакДоналд,Natalia Orlova=Наталия Орлова"

test "a known word that matches exactly keeps its own capitals" {
  model = with_rows(makdonald)
  expect best(model, "Makdonald") == "МакДоналд"
  expect not model.suggest("Makdonald", 100).any(each => each.spelling == "Макдоналд")
  expect best(model, "MAKDONALD") == "МАКДОНАЛД"
  expect best(model, "Anna Makdonald") == "Анна МакДоналд"
  expect best(model, "Anna MAKDONALD") == "Анна МАКДОНАЛД"
}

test "a known word's rows that match exactly come first" {
  model = with_rows("NATALIA=Наталия")
  expect spellings(model, "NATALIA IVANOV") == ["Наталия ИВАНОВ", "НАТАЛЬЯ ИВАНОВ"]
}

test "the whole name's recorded spellings come before its words'" {
  candidates = with_rows(makdonald).suggest("Natalia Orlova")
  expect candidates[0].spelling == "Наталия Орлова" and candidates[0].basis == :recorded(1)
  expect candidates[1].spelling == "Наталья Орлова" and candidates[1].basis is :predicted(_)
}

test "full names that spell a known word another way don't change it" {
  rows =
    "Natalia Orlova=Наталия Орлова,Natalia Popova=Наталия Попова,Natalia Volkova=Наталия Волкова"
  expect best(with_rows(rows), "Natalia Frolova") == "Наталья Фролова"
}

test "a known word decides how the separator beside it is spelled" {
  model = with_rows("""
    Santa=Санта,Santa Fe=Санта-Фе,Santa Rosa=Санта-Роса,Santa Lusia=Санта-Лусия,Ivan Popov=Иван Попов,Oleg Orlov=Олег Орлов,Roman Fomin=Роман Фомин,Denis Yudin=Денис Юдин
    """)
  expect best(model, "Santa Anna") == "Санта-Анна" and best(model, "Ivan Petrov") == "Иван Петров"
}

test "a separator that's dropped in a group with a known word's own piece is dropped there too" {
  model = with_rows("De Niro=Дениро,Rene=Рене,Rene=Ренэ")
  expect separator_pieces(model) == "e →е"
  expect spellings(model, "Rene petrov") == ["Ренепетров", "Ренэ петров"]
  expect copied_in(model, "Rene petrov") == ""
}

test "a separator never adds a letter to a known word" {
  model = with_rows(
    "Lev Ter=Левъ-Тер,Petr Ter=Петръ-Тер,Gleb Ali=Глебъ-Али,Mark Ali=Маркъ-Али,Efim Ben=Ефимъ-Бен"
  )
  expect separator_pieces(model) == " →ъ-"
  expect best(model, "Adam Petrov") == "Адамъ-Петров"
  expect spellings(model, "Ivan Petrov") == ["Иван Петров"]
}

test "a name of 2,000 known words gets five spellings" {
  found = spellings(as_written(written_pairs()), List.filled(2_000, "Natalia").join(" "))
  expect Set.of(found).size == 5
  expect found[0] == List.filled(2_000, "Наталья").join(" ")
}
