// Tests of house styles, on examples.

import translit { Model, Pair, Piece }
import ./helpers { as_written, best, flagged, spellings, with_rows, written_pairs }
import ./notation { pairs_of, shown, style_of }

fn pairs_with_yo() -> List<Pair> {
  written_pairs() + pairs_of("Pyotr=Пётр,Fyodor=Фёдор,Semyon=Семён,Artyom=Артём,Yolkin=Ёлкин")
}

fn styled(model: Model, name: Str, style: Str = "ёе") -> List<Text> {
  model.suggest(name, style: style_of(style)).map(candidate => candidate.spelling)
}

test "a prediction and its alignment are in the style, for that one request" {
  model = as_written(pairs_with_yo())
  first = model.suggest("Fyodorov", style: style_of("ёе"))[0]
  expect first.spelling == "Федоров" and first.basis is :predicted(_)
  expect shown(first.alignment) == "F→Ф yo→е d→д o→о r→р o→о v→в"
  expect best(model, "Fyodorov") == "Фёдоров"
  expect model.suggest("Fyodorov", style: [])[0].spelling == "Фёдоров"
  expect model.correspondences().has(Piece { source: "yo", target: "ё" })
  expect not model.correspondences().has(Piece { source: "yo", target: "е" })
}

test "a recorded spelling is still recorded, and a name without the character is left alone" {
  model = as_written(pairs_with_yo())
  first = model.suggest("Pyotr", style: style_of("ёе"))[0]
  expect first.spelling == "Петр" and first.basis == :recorded(1)
  expect model.suggest("Ivan", style: style_of("ёе")) == model.suggest("Ivan")
}

test "a known word is in the style, and a copied separator is still marked" {
  first = as_written(pairs_with_yo()).suggest("Pyotr Fyodorov", style: style_of("ёе"))[0]
  expect first.spelling == "Петр Федоров"
  expect first.alignment.filter(piece => piece.is_copied).map(piece => piece.source) == [" "]
}

test "a row that lacks a word is in the style, and so is a name with that word" {
  model = with_rows("Pyotr=Пётр,Fyodor=Фёдор,Mr. Pyotr Popov=Пётр Попов")
  expect flagged(model) == [61, 121, 157]
  first = model.suggest("Mr. Pyotr Popov", style: style_of("ёе"))[0]
  expect first.spelling == "Петр Попов" and first.basis == :recorded(1)
  expect styled(model, "Mr. Fyodor Orlov")[0] == "Мр. Федор Орлов"
}

test "a replacement covers both cases, whichever it's given in" {
  (model, style) = (as_written(pairs_with_yo()), each("ёе", "ЁЕ", "ёЕ", "Ёе"))
  expect ["Yolkina", "FYODOROV", "Fyodorov", "Yolkin"].map(name => styled(model, name, style)[0])
    == ["Елкина", "ФЕДОРОВ", "Федоров", "Елкин"]
}

test "a character is replaced once, as it's first listed in either case" {
  model = as_written(pairs_with_yo())
  expect styled(model, "Pyotr", "ёе,еэ")[0] == "Петр"
  expect styled(model, "Pyotr", each("ёо,ёе", "ЁО,ёе"))[0] == "Потр"
}

test "a named separator is never replaced, whether it's copied, taught or recorded" {
  expect styled(as_written(pairs_with_yo()), "Pyotr-Ivan", "ёе,- ")[0] == "Петр-Иван"
  model = as_written(pairs_with_yo() + pairs_of("Santa Fe=Санта-Фе"))
  expect ["Santa Marta", "Santa Fe"].map(name => styled(model, name, "- , _,тд")[0])
    == ["Санда-Марда", "Санда-Фе"]
}

test "a style doesn't touch the name, or get it accepted" {
  model = as_written(pairs_with_yo())
  expect model.suggest("Quentin", style: style_of("QK")) fails :unseen(['Q'])
  expect model.suggest("Ivan", style: style_of("ao")) == model.suggest("Ivan")
}

test "two spellings that come to differ only in case aren't both offered" {
  model = as_written(pairs_of("Yo=Ё,Yo=е,Yo=Йо"))
  expect model.suggest("Yo", 2, style: style_of("ёе")).map(each => each.spelling) == ["Е", "Йо"]
}

test "capitals stay where they were, even if a letter or a word comes or goes" {
  model = as_written(pairs_with_yo() + pairs_of("Makdonald=МакДоналд"))
  expect styled(model, "Makdonald", "дт")[0] == "МакТоналт"
  expect styled(model, "Fyodorov", "фʿ,д-")[0] == "ʿё-оров"
}

test "a letter that replaces a character without case is small, unless its word is all capitals" {
  model = as_written(pairs_of("и=i,л=l,ь=',я=a,Ляья=LA'A,ЛИЬЯ=Li'a"))
  expect ["Илья", "ИЛЬЯ", "Ьил", "Ляья", "ЛИЬЯ"].map(name => styled(model, name, "'Y")[0])
    == ["Ilya", "ILYA", "yIl", "LAYA", "Liya"]
}

test "a capital is replaced as the letter that it was made from" {
  model = as_written(pairs_of("a=a,y=ı,i=i,v=և,e=ե,j=ǆ,s=ß"))
  expect styled(model, "AYI", "ıy")[0] == "AYI" and styled(model, "AYI", "IE")[0] == "AIE"
  expect ["vea", "Vea", "VEA"].map(name => styled(model, name, "ևv")[0]) == ["vեa", "Vեa", "VԵA"]
  expect ["vea", "Vea", "VEA"].map(name => styled(model, name, "եe")[0]) == ["ևea", "Եւea", "ԵՒEA"]
  expect ["Jas", "JAS"].map(name => styled(model, name, "ǆj,ßs")[0]) == ["Jas", "JAS"]
}

test "a replacement gets the capital that its place calls for" {
  model = as_written(pairs_of("a=a,i=i"))
  expect ["Aia", "AIA"].map(name => styled(model, name, "aǆ,iß")[0]) == ["ǅßǆ", "ǄẞǄ"]
  expect styled(model, "Iai", "Iİ")[0] == "İai"
}

test "both small sigmas are one letter, and keep their forms if they aren't listed" {
  model = as_written(pairs_of("a=α,s=σ"))
  expect styled(model, "Sasas", each("σϲ", "ςϲ"))[0] == "Ϲαϲαϲ"
  expect styled(model, "Sasas", "ςσ")[0] == "Σασασ"
  expect styled(model, "Sasas", "α'")[0] == "Σ'σ'ς"
}

test "with exact names, only the exact character is replaced" {
  model = translit.learn(pairs_with_yo())
  expect styled(model, "Pyotr")[0] == "Петр"
  expect styled(model, "Yolkin")[0] == "Ёлкин"
  expect styled(model, "Yolkin", "ёе,Ёэ")[0] == "элкин"
}

test "with exact names, the alignment shows the replacements, and a hyphen is like any letter" {
  model = translit.learn(pairs_of("a=а,o=ё,-=-"))
  first = model.suggest("ao-a", style: style_of("ёе,- ,aя"))[0]
  expect first.spelling == "ае а" and first.basis is :predicted(_)
  expect shown(first.alignment) == "a→а o→е -→  a→а"
}

test "with exact names, a character is replaced once, as it's first listed" {
  model = translit.learn(pairs_with_yo())
  expect styled(model, "Semyon", "ёе,её")[0] == "Сёмен"
  expect styled(model, "Pyotr", "ёо,ёе")[0] == "Потр"
  expect styled(model, "Pyotr", each("ёё,ёе", "山е")) == spellings(model, "Pyotr")
}

test "of two spellings that become the same, the first is offered, and the rest move up" {
  model = translit.learn(pairs_of("o=е,o=ё,o=ё,o=о,o=а"))
  candidates = model.suggest("o", 3, style: style_of("ёе"))
  expect candidates.map(each => each.spelling) == ["е", "о", "а"]
  expect candidates[0].basis == :recorded(2)
}
