// Tests of how words end and begin beside a taught separator, when names are taken as written.

import ./helpers { as_written, best, copied_in, pairs_of, with_rows }

test "a row whose words are spelled as they are alone doesn't change other words" {
  (row, name, spelling) = each(
    ("Natalia Orlova=Наталия Орлова", "Arseny Tarkovsky", "Арсений Тарковский"),
    ("Natalia Orlova=Наталия Орлова", "Savely Ivanov", "Савелий Иванов"),
    ("Natalia Orlova=Наталия Орлова", "Innokenty Petrov", "Иннокентий Петров"),
    ("Natalia Orlova=Наталия Орлова", "Anna Emilia", "Анна Эмилия"),
    ("Natalia Orlova=Наталия Орлова", "Ivan Edgar", "Иван Эдгар"),
    ("Andrey Petrov=Андрей Петров", "Arseny Ivanov", "Арсений Иванов"),
    ("Andrey Petrov=Андрей Петров", "Matvey Ivanov", "Матвей Иванов"),
    ("Anna-Maria=Анна-Мария", "Arseny-Ivan", "Арсений-Иван"),
  )

  model = with_rows(row)
  expect best(model, name) == spelling and copied_in(model, name) == ""
}

const georgian = """
  London=ლონდონი,Berlin=ბერლინი,Dublin=დუბლინი,Milan=მილანი,Iran=ირანი,Sudan=სუდანი,Oman=ომანი
  Benin=ბენინი,Simon=სიმონი,Bern=ბერნი,Lima=ლიმა,Salerno=სალერნო,San Marino=სან მარინო
  San Remo=სან რემო,San Luis=სან ლუისი,Don Mario=დონ მარიო,Bin Omar=ბინ ომარი,Dan Simon=დან სიმონი
  """

test "new names follow several rows that agree on another ending" {
  model = as_written(georgian.lines().flat_map(pairs_of))
  expect best(model, "Ben") == "ბენი" and best(model, "Ron") == "რონი"
  expect best(model, "Ben Roman") == "ბენ რომანი" and best(model, "Ron Milan") == "რონ მილანი"
}
