// Tests of house styles, on examples.

import translit { Model, Pair }
import ./helpers { pairs_of, shown, spellings, style_of, written_pairs }

fn pairs_with_yo() -> List<Pair> {
  written_pairs() + pairs_of("Pyotr=Пётр,Fyodor=Фёдор,Semyon=Семён,Artyom=Артём,Yolkin=Ёлкин")
}

fn styled(model: Model, name: Str, style: Str = "ёе") -> List<Text> {
  model.suggest(name, style: style_of(style)).map(candidate => candidate.spelling)
}

test "with exact names, only the exact character is replaced" {
  model = translit.learn(pairs_with_yo())
  expect styled(model, "Pyotr")[0] == "Петр"
  expect styled(model, "Yolkin")[0] == "Ёлкин"
  expect styled(model, "Yolkin", "ёе,Ёэ")[0] == "элкин"
}

test "with exact names, the alignment shows the replacements, and a hyphen is like any letter" {
  model = translit.learn(pairs_of("a=а,o=ё,-=-"))
  first = model.suggest("ao-a", style: style_of("ёе,- ,aя"))[0]
  expect first.spelling == "ае а" and first.basis is :predicted(_)
  expect shown(first.alignment) == "a→а o→е -→  a→а"
}

test "with exact names, a character is replaced once, as it's first listed" {
  model = translit.learn(pairs_with_yo())
  expect styled(model, "Semyon", "ёе,её")[0] == "Сёмен"
  expect styled(model, "Pyotr", "ёо,ёе")[0] == "Потр"
  expect styled(model, "Pyotr", each("ёё,ёе", "山е")) == spellings(model, "Pyotr")
}

test "of two spellings that become the same, the first is offered, and the rest move up" {
  model = translit.learn(pairs_of("o=е,o=ё,o=ё,o=о,o=а"))
  candidates = model.suggest("o", 3, style: style_of("ёе"))
  expect candidates.map(each => each.spelling) == ["е", "о", "а"]
  expect candidates[0].basis == :recorded(2)
}
