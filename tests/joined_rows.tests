// Tests of full-name rows in which the aligner gives some of a word's letters to a separator.

import ./helpers { as_written, best, flagged, pairs_of }

const places =
  "Irak=Irakas,Panama=Panama,Dakar=Dakaras,Berlin=Berlynas,Amsterdam=Amsterdamas,Rabat=Rabatas"

test "rows that only join recorded words don't add an ending to other words" {
  model = as_written(
    pairs_of(
      "{places},Berlin Dakar=Berlynas Dakaras,Amsterdam Irak=Amsterdamas Irakas,Dakar Irak=Dakaras Irakas"
    )
  )
  expect flagged(model) == []
  expect ["Dalat Irak", "Malta Irak"].map(name => best(model, name))
    == ["Dalatas Irakas", "Malta Irakas"]
}

const hyphenated = """
  Dublin=Dublinas,Bern=Bernas,Lima=Lima,Kabul=Kabulas,Bagdad=Bagdadas,Oman=Omanas
  Kabul-Bagdad=Kabulas-Bagdadas,Kabul-Oman=Kabulas-Omanas,Dublin-Lima=Dublinas-Lima
  """

test "nor do they take one away" {
  model = as_written(hyphenated.lines().flat_map(pairs_of))
  expect best(model, "Belgrad") == "Belgradas" and best(model, "Belgrad-Lima") == "Belgradas-Lima"
}

test "rows that put one ending in place of another don't add it to any word" {
  model = as_written(
    pairs_of(
      "{places},Berlin Dakar=Berlyno Dakaras,Amsterdam Irak=Amsterdamo Irakas,Dakar Irak=Dakaro Irakas"
    )
  )
  expect ["Dalan Irak", "Dalat Irak", "Malta Irak"].map(name => best(model, name))
    == ["Dalano Irakas", "Dalatas Irakas", "Malta Irakas"]
}
