// Tests of rows whose target lacks a word of the source, when names are taken as written.

import translit { Model }
import ./helpers { as_written, best, copied_in, flagged, with_rows, written_pairs }
import ./notation { pairs_of, shown }
import ./sample_rows { katakana, korean }

fn is_recorded(model: Model, name: Str, spelling: Str) -> Bool {
  first = model.suggest(name)[0]
  first.spelling == spelling and first.basis == :recorded(1)
}

const mr_popov = "Mr. Ivan Popov=Иван Попов"

test "a row that lacks a title is flagged, and puts no stray letter on other names" {
  model = with_rows(mr_popov)
  expect best(model, "Mr. Oleg Orlov") == "Мр. Олег Орлов"
  expect best(model, "Mr. Arseny Tarkovsky") == "Мр. Арсений Тарковский"
  expect copied_in(model, each("Mr. Oleg Orlov", "Mr. Arseny Tarkovsky")) == ".  "
  expect flagged(model) == [61, 121, 155]
  expect is_recorded(model, "Mr. Ivan Popov", "Иван Попов")
}

test "the word may be at either end, and in any case" {
  model = with_rows("Anna Akhmatova Sr.=Анна Ахматова,MR. POPOV=Попов")
  expect best(model, "Oleg Lebedev Sr.") == "Олег Лебедев Ср."
  expect best(model, "Mr. Orlov") == "Мр. Орлов"
  expect flagged(model) == [61, 121, 155, 156]
}

test "each way that such a row was written is a suspect, and they're all recorded" {
  model = with_rows("{mr_popov},MR. IVAN POPOV=ИВАН ПОПОВ,{mr_popov}")
  expect flagged(model) == [61, 121, 155, 156, 157]
  suspects = model.suspects().filter(suspect => suspect.rows[0] >= 154)
  expect suspects.map(suspect => suspect.rows) == [[154, 156], [155]]
  expect suspects[0].fit == suspects[1].fit
  first = model.suggest("mr. ivan popov")[0]
  expect first.spelling == "иван попов" and first.basis == :recorded(3)
}

test "a correct row is flagged too, if its language does without a word" {
  model = with_rows("Republic=Республика,Cuba=Куба,Republic of Cuba=Республика Куба")
  expect flagged(model) == [61, 121, 157]
  expect is_recorded(model, "Republic of Cuba", "Республика Куба")
  expect best(model, "Republic of Peru") == "Республика оф Перу"
}

test "the row's other words needn't be recorded" {
  model = with_rows("Pedro van Luna=Педро Луна")
  expect best(model, "Anna van Luna") == "Анна ван Луна" and best(model, "Pedro") == "Педро"
  expect flagged(model) == [61, 121, 155]
}

test "rows that lack the same word don't bear each other out" {
  model = with_rows("Omsk Oblast=Омск,Tomsk Oblast=Томск,Kursk Oblast=Курск")
  expect ["Omsk", "Tomsk", "Pskov Oblast"].map(name => best(model, name))
    == ["Омск", "Томск", "Псков Област"]
  expect flagged(model) == [61, 121, 155, 156, 157]
  expect is_recorded(model, "Omsk Oblast", "Омск")
}

test "a new name keeps a word that such rows lack" {
  model = with_rows("Maria de Molina=Мария Молина,Ivan de Soto=Иван Сото,Pedro de Luna=Педро Луна")
  expect ["Anna de Luna", "Anna De Luna", "Anna da Luna"].map(name => best(model, name))
    == ["Анна де Луна", "Анна Де Луна", "Анна да Луна"]
  expect flagged(model) == [61, 121, 155, 156, 157]
}

test "a word that needs such a row's pieces leaves the other words whole" {
  model = with_rows("Ivan Petrov Jr.=Иван Петров")
  expect best(model, "Oleg Orlov Jr.").starts_with("Олег Орлов ")
  expect flagged(model) == [61, 121, 155]
  expect is_recorded(model, "Ivan Petrov Jr.", "Иван Петров")
}

test "a row that joins its words or spells one out lacks none" {
  (row, name, spelling) = each(
    ("De Niro=Дениро", "De Nora", "Денора"),
    ("Dr. Ivanov=Доктор Иванов", "Dr. Petrov", "Доктор Петров"),
  )

  model = with_rows(row)
  expect flagged(model) == [61, 121] and best(model, name) == spelling
}

test "nor is a row found if its other words are spelled in another way" {
  expect flagged(with_rows("Mr. Sidorov=Сидороф")) == [61, 121]
}

test "any of a word's recorded spellings counts, with or without a separator at its edge" {
  expect flagged(with_rows("Mrs. Natalia Orlova={each("Наталья", "Наталия")} Орлова"))
    == [61, 121, 155]
  expect flagged(with_rows("Senior=Сениор.,Mr. Popov Senior=Попов Сениор.")) == [61, 121, 156]
}

test "a padded or a copied row has no say in how a word is spelled alone" {
  row = each("Petrova=Петрофа ", "Petrova=Petrova")
  expect flagged(with_rows("{row},Mrs. Petrova=Петрова")) == [61, 121, 155, 156]
}

test "such a row's pieces come after those of a padded or a copied row" {
  row = each("Jana =Джана", "Jana=Jana")
  expect with_rows("Ivan Petrov Jr.=Иван Петров,{row}").suggest("Anna Jonas")
    == with_rows(row).suggest("Anna Jonas")
}

test "the word that's lacking is aligned with nothing, so the others keep their own capitals" {
  model = with_rows("Van Vasin=Васин")
  expect best(model, "van Vasin") == "Васин" and best(model, "VAN vasin") == "васин"
  expect shown(model.suggest("Van Vasin")[0].alignment) == "V→ a→ n→  → V→В a→а s→с i→и n→н"
}

test "white space divides a target's words, though it isn't named" {
  pairs = pairs_of("{katakana},アンナマリア=Anna Maria")
  (model, without) =
    (as_written(pairs + pairs_of("ア・リナ・マリ=Rina Mari"), "・"), as_written(pairs, "・"))
  expect flagged(model) == flagged(without) + [9]
  expect model.suggest("ア・アンナ・マリ") == without.suggest("ア・アンナ・マリ")
}

test "punctuation doesn't, if the rows have it inside their words" {
  model = as_written(pairs_of("{korean},민준 씨=Min-jun,민지 씨=Min-ji"), " ")
  expect flagged(model) == [7, 8] and best(model, "민지") == "Min-ji"
}

test "but even then a row is found if that's what joins its words" {
  rows = pairs_of("Anna-Maria=Анна-Мария,Ivan Popov=Иван-Попов,Mr. Oleg Orlov=Олег-Орлов")
  expect flagged(as_written(written_pairs() + rows, " ")) == [61, 121, 157]
}

test "exact names have no words to lack" {
  expect not flagged(translit.learn(written_pairs() + pairs_of(mr_popov))).has(155)
}
