// Tests of names in which one word needs a flagged row, when names are taken as written.

import ./helpers { best, flagged, with_rows }

const with_wang = "Raseon=Расон,Hiiumaa=Хийумаа,Kihnu=Кихну,Wang=Wang"

test "a word that needs a flagged row doesn't change the name's other words" {
  model = with_rows(with_wang)
  expect flagged(model) == [61, 121, 158]
  expect ["Molise", "Molise Wang", "Wang Molise"].map(name => best(model, name))
    == ["Молис", "Молис Wанг", "Wанг Молис"]
}
