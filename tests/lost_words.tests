// Tests that no word of a name is spelled as nothing, unless a row leaves it out.

import ./helpers { best, with_rows }

const without_last_a = "Anna Maria=Анн Мария,Marina Popova=Марин Попова,Doha=Доха,Martha=Марта"

test "rows that leave off a last letter don't leave out a whole word" {
  model = with_rows(without_last_a)
  expect ["Ivan A Petrov", "A Petrov", "Karina Petrov"].map(name => best(model, name))
    == ["Иван А Петров", "А Петров", "Карин Петров"]
  for candidate in model.suggest("Ivan Ha Petrov", 32) {
    expect candidate.spelling.words().count() == 3
  }
}
