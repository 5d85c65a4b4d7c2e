// Tests of which word of the name a word of the spelling takes its capitals from.

import ./helpers { as_written, best, pairs_of, with_rows, written_pairs }

const katakana =
  "アンナ=Anna,マリア=Maria,マリナ=Marina,リナ=Rina,アリア=Aria,ナナ=Nana,マリア・アンナ=Maria Anna"

test "a separator's space or punctuation divides the spelling's words, though it isn't named" {
  expect best(as_written(pairs_of(katakana), "・"), "アンナ・マリ") == "Anna Mari"
  model = as_written(written_pairs() + pairs_of("Santa Fe=Санта-Фе"), " ")
  expect ["Santa Marta", "Santa MARTA", "SANTA Marta"].map(name => best(model, name))
    == ["Санта-Марта", "Санта-МАРТА", "САНТА-Марта"]
}

test "elsewhere, a character that isn't named divides nothing" {
  model = as_written(
    pairs_of("민준=Min-jun,서준=Seo-jun,민서=Min-seo,지민=Ji-min,서지=Seo-ji,지서=Ji-seo"),
    " ",
  )
  expect best(model, "민지") == "Min-ji" and best(model, "민지 민지") == "Min-ji Min-ji"
}

test "where a group takes in a whole word and the start of the next, the next decides" {
  model = with_rows("Maria de Molina=Мария Молина,Ivan de Soto=Иван Сото,Pedro de Luna=Педро Луна")
  expect ["Anna de Luna", "Anna De Luna", "Anna DE luna", "Anna da Luna"].map(
    name => best(model, name)
  ) == ["Анна Луна", "Анна Луна", "Анна луна", "Анна да Луна"]
}
