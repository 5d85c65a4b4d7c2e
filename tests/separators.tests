// Tests of the characters that separate words, when names are taken as written.

import translit
import ./helpers { as_written, best, copied_in, flagged, spellings, written_pairs }
import ./notation { pairs_of, shown, swapped }
import ./sample_rows { soft_signs }

test "a separator that no row has is copied, and marked" {
  model = as_written(written_pairs())
  (name, spelling, copied) = each(
    ("Anna Petrova", "Анна Петрова", " "),
    ("Rimsky-Korsakov", "Римский-Корсаков", "-"),
    ("PETROV, Ivan", "ПЕТРОВ, Иван", ", "),
    ("A. S. Pushkin", "А. С. Пушкин", ". . "),
    ("anna  petrova", "анна  петрова", "  "),
    (" -Anna.", " -Анна.", " -."),
    ("...", "...", "..."),
  )

  expect best(model, name) == spelling and copied_in(model, name) == copied
}

test "each word has its own capitals, and the alignment shows a copy in brackets" {
  model = as_written(written_pairs().map(swapped))
  expect best(model, "Ж. Щукин") == "Zh. Shchukin"
  expect shown(model.suggest("Ж. ЩУ")[0].alignment) == "Ж→Zh [.] [ ] Щ→SHCH У→U"
}

const hyphenated = "Santa Fe=Санта-Фе,Santa Rosa=Санта-Роса,San Marino=Сан-Марино,San Remo=Сан-Ремо,Los Alamos=Лос-Аламос"

test "a separator is spelled as the rows teach" {
  model = as_written(written_pairs() + pairs_of(hyphenated))
  expect best(model, "Santa Marta") == "Санта-Марта" and copied_in(model, "Santa Marta") == ""
  expect best(model, "Santa Anna") == "Санта-Анна" and copied_in(model, "Santa Anna") == ""
  expect best(model, "SANTA marta, Peru") == "САНТА-марта,-Перу"
}

test "if the rows drop it, the words join, but a name of separators alone is copied" {
  model = as_written(pairs_of("a=а,b=б,ab=аб,ba=ба,a b=аб,b a=ба,a a=аа,b b=бб"))
  expect best(model, "Bb AAB") == "Ббааб" and best(model, "BB aab") == "ББААБ"
  expect copied_in(model, "  ") == "  "
}

test "a separator that's only taught in a group is copied where the group doesn't fit" {
  model = as_written(written_pairs() + pairs_of("De Niro=Дениро"))
  expect model.correspondences().filter(piece => piece.source.has(' ')).map(piece => "{piece}")
    == ["e →е"]
  expect best(model, "De Nora") == "Денора" and copied_in(model, "De Nora") == ""
  expect best(model, "Da Nora") == "Да Нора" and copied_in(model, "Da Nora") == " "
}

test "a flagged row doesn't teach a separator, even in a name that needs its other pieces" {
  model = as_written(written_pairs() + pairs_of("Jo Wu=Яя-Ъъ"))
  expect flagged(model) == [61, 121, 155]
  expect best(model, "Jo Wu") == "Яя-Ъъ"
  expect best(model, "Petrova Lena") == "Петрова Лена"
  expect copied_in(model, "Lena Wu") == " "
}

test "the words beside a copy are spelled as whole names are" {
  model = as_written(written_pairs())
  word = each("Rimsky", "Yeltsin", "Y", "Eva")
  expect best(model, "{word}-{word}.") == "{best(model, word)}-{best(model, word)}."
  expect spellings(model, "{word} ") == spellings(model, word).map(spelling => spelling + " ")
}

test "a word is only silent if it has no other spelling" {
  model = as_written(written_pairs().map(swapped))
  expect model.suggest("Ж Ь", 100).all(each => each.spelling != "Zh ")
  silent = as_written(pairs_of(soft_signs))
  expect best(silent, "ь гора") == " gora"
  expect silent.suggest("Ьь") fails :silent
}

test "nothing but a named separator is copied, and failures speak of the whole name" {
  model = as_written(written_pairs())
  expect model.suggest("Anna Quiroga-Jones") fails :unseen(['Q', 'J'])
  expect model.suggest("Anna/Vera") fails :unseen(['/'])
  expect best(as_written(written_pairs(), " -,./"), "Anna/Vera") == "Анна/Вера"
  expect model.suggest("Anna Hanna") fails :only_in_groups('H', 5)
  expect as_written(written_pairs(), "—").suggest("İna—Lena—Hanna") fails :only_in_groups('H', 9)
}

test "without the choice, a space is unseen" {
  expect translit.learn(written_pairs()).suggest("Anna Petrova") fails :unseen([' '])
}

test "the limit and the beam width are for the whole name" {
  model = as_written(pairs_of("a=x,a=y,a=z"))
  expect model.suggest("aa aa aa").size == 5
  shares = model.suggest("aa aa aa", 100, beam_width: 8)
    .filter_map(each => if each.basis is :predicted(share) { share } else { none })
  expect shares.size == 8 and (shares.sum() - 1.0).abs() < 1e-9
}

test "flagged pieces are only for a name that the others can't spell, with its separators copied" {
  model = as_written(written_pairs() + pairs_of("Manfred=Юлия,Joe=Джо"))
  expect flagged(model) == [61, 121, 155, 156]
  expect model.suggest("Alfred Petrova", 32).all(each => not each.spelling.starts_with("Аля"))
  expect best(model, "Anna Joe").starts_with("Анна Дж")
}
