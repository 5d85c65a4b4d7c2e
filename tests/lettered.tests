// Tests of separators that the rows spell with letters, when names are taken as written.

import ./helpers { best, copied_in, flagged, with_rows }

const petersburg = "St. Petersburg=Санкт-Петербург"

test "one row's letters for a separator aren't used after other words" {
  model = with_rows(petersburg)
  expect flagged(model) == [61, 121]
  (name, spelling, copied) = each(
    ("A. S. Pushkin", "А. С. Пушкин", ". . "),
    ("Petrov. Anna", "Петров. Анна", ". "),
    ("Arseny Ivanov", "Арсений Иванов", " "),
    ("St. Anna", "Санкт-Анна", ""),
    ("ST. ANNA", "САНКТ-АННА", ""),
  )

  expect best(model, name) == spelling and copied_in(model, name) == copied
}

test "that row's other separators are still taught" {
  model = with_rows("Dr. Ivanov=Доктор Иванов")
  expect best(model, "A. Ivanov") == "А. Иванов" and copied_in(model, "A. Ivanov") == "."
  expect best(model, "Dr. Petrov") == "Доктор Петров"
}

const catalan = "Ribas Soler=Рибас-и-Солер,Serra Marin=Серра-и-Марин"

test "it takes three different words to teach the letters everywhere" {
  two = with_rows(catalan + each("", ",RIBAS Torres=Рибас-и-Торрес"))
  expect best(two, "ribas duran") == "рибас-и-дуран" and best(two, "rovira duran") == "ровира дуран"
  three = with_rows("{catalan},Mas Torres=Мас-и-Торрес")
  expect best(three, "rovira duran") == "ровира-и-дуран"
}
