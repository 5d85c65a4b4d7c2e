// Keeps README.md's example true, and those of its limits that no other test shows.

import ./helpers { as_written, best, flagged, with_rows }
import ./notation { pairs_of }

test "the example prints what README.md shows" {
  model = as_written(pairs_of("Sasha=Саша,Masha=Маша,Shura=Шура,Sara=Сара,Rus=Рус,Mara=Юлий"))
  expect flagged(model) == [6]
  first = model.suggest("RUSHA, Masha")[0]
  expect first.spelling == "РУША, Маша"
  expect "{first.alignment}" == "[R→Р, U→У, SH→Ш, A→А, [,], [ ], M→М, a→а, sh→ш, a→а]"
}

test "one unflagged row can decide a space, or spread a look-alike letter or a quotation mark" {
  (row, name, spelling) = each(
    ("Santa Fe=Санта-Фе", "Ivan Petrov", "Иван-Петров"),
    ("Sidorov=Cидоров", "Sidorenko", "Cидоренко"),  // Each "C" is Latin.
    ("Gostinitsa Moskva=Гостиница «Москва»", "Moskva", "Москва»"),
  )

  model = with_rows(row)
  expect flagged(model) == [61, 121] and best(model, name) == spelling
}

test "a word that starts with a digit gets a capital inside it" {
  expect best(with_rows("Orlov 2=Орлов 2"), "2nd") == "2Нд"
}

test "a letter that only a left-over word has is silent" {
  expect best(with_rows("Ivan Petrov Jr.=Иван Петров"), "Jonas") == "Онас"
}
