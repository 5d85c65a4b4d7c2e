// Tests of case and capitals, when names are taken as written.

import translit { Options, Pair }
import ./helpers { as_written, best, demo_pairs, flagged, spellings, written_pairs }
import ./notation { pairs_of, shown, swapped }

test "the demo's mistakes are flagged, and shown as they were written" {
  model = as_written(written_pairs())
  expect flagged(model) == [61, 121]
  expect model.suspects().map(suspect => suspect.pair) == pairs_of("Борисов=Borisov,Vadim=Людмила")
  worst = model.suspects()[0]
  expect shown(worst.alignment) == "Б→B о→o р→r и→i с→s о→o в→v"
  expect worst.odd_pieces == worst.alignment
}

test "rows that differ only in case count once in learning" {
  lower = translit.learn(demo_pairs())
  model = as_written(written_pairs() + demo_pairs()[..70] + pairs_of("ANNA=анна,anna=АННА"))
  expect model.correspondences() == lower.correspondences()
  expect model.suspects(F64.infinity())
    .map(each => each.fit)
    .all(fit => lower.suspects(F64.infinity()).any(each => each.fit == fit))
}

test "each way that a mistake was written is shown, with its own rows" {
  model = as_written(written_pairs() + pairs_of("VADIM=людмила,Vadim=Людмила"))
  suspects = model.suspects()[1..]
  expect suspects.map(suspect => suspect.pair) == pairs_of("Vadim=Людмила,VADIM=людмила")
  expect suspects.map(suspect => suspect.rows) == [[60, 155], [154]]
  expect suspects[0].fit == suspects[1].fit
  expect suspects[1].odd_pieces[0].source.starts_with("V")
}

test "a copy in another case is flagged as a copy" {
  copies = pairs_of("Martin=MARTIN,Daniel=DANIEL,Diana=DIANA,Robert=ROBERT")
  expect flagged(as_written(written_pairs() + copies)) == [61, 121, 155, 156, 157, 158]
}

test "a row is cut at its own characters, even if folding changes their size" {
  pair = Pair { source: "İȺ\u{212a}", target: "ẞΩȾ" }
  model = translit.learn([pair], Options { max_group: 1, names: :as_written("") })
  expect shown(model.suspects(F64.infinity())[0].alignment) == "İ→ẞ Ⱥ→Ω \u{212a}→Ⱦ"
}

test "a spelling follows the name's capitals" {
  model = as_written(written_pairs())
  expect ["Petrova", "PETROVA", "petrova", "pETROVA", "PETROVa", "PetRova", "P"].map(
    name => best(model, name)
  ) == ["Петрова", "ПЕТРОВА", "петрова", "петрова", "Петрова", "Петрова", "П"]
  expect shown(model.suggest("SHUSha")[0].alignment) == "SH→Ш U→у Sh→ш a→а"
}

test "a group gets one capital, unless the whole word has them" {
  model = as_written(written_pairs().map(swapped))
  expect ["Щукина", "ЩУКИНА", "Ж"].map(name => best(model, name))
    == ["Shchukina", "SHCHUKINA", "Zh"]
}

test "a row that matches exactly keeps its own capitals" {
  model = as_written(written_pairs() + pairs_of("Makdonald=МакДоналд"))
  expect best(model, "Makdonald") == "МакДоналд"
  expect not model.suggest("Makdonald", 100).any(each => each.spelling == "Макдоналд")
  first = model.suggest("MAKDONALD")[0]
  expect first.spelling == "МАКДОНАЛД" and first.basis == :recorded(1)
  expect best(model, "MakDonald") == "Макдоналд"
}

test "rows that match exactly come first, and otherwise a row in any case is a repeat" {
  added = "NATALIA=Наталиа,natalia=наталия,NATALIa=наталия,NATALIA=НАТАЛЬЯ,NATALIA=НаталиА,NATALIA=НаталиА"
  model = as_written(written_pairs() + pairs_of(added))
  expect spellings(model, "Natalia")[..3] == ["Наталья", "Наталия", "Наталиа"]
  expect spellings(model, "NATALIA")[..3] == ["НаталиА", "НАТАЛЬЯ", "НАТАЛИЯ"]
  expect spellings(model, "nAtalia")[..3] == ["наталия", "наталья", "наталиа"]
  expect model.suggest("NATALIA", 3).all(each => each.basis == :recorded(3))
}

const georgian = "Nino=ნინო,Nana=ნანა,Ana=ანა,Nani=ნანი,Ani=ანი,Nona=ნონა"

test "Georgian has no capitals" {
  expect best(as_written(pairs_of(georgian)), each("Nina", "NINA")) == "ნინა"
  expect best(as_written(pairs_of(georgian).map(swapped)), each("ნინა", "ᲜᲘᲜᲐ")) == "Nina"
}

test "a small sigma has its final form at the end of a word" {
  model =
    as_written(pairs_of("Nikos=Νικος,SARA=ΣΑΡΑ,KOSTAS=ΚΟΣΤΑΣ,Tasos=Τασος,Aris=Αρις,Rosa=Ροσα"))
  expect ["Stasinos", "STASINOS", "kostas", "s"].map(name => best(model, name))
    == ["Στασινος", "ΣΤΑΣΙΝΟΣ", "κοστας", "σ"]
}

test "a letter that has no simple capital still gets one" {
  model = as_written(pairs_of("a=a,s=ß,j=ǆ,v=և,c=ʿ"))
  expect ["ASJV", "Ja", "Va", "Caa"].map(name => best(model, name)) == ["AẞǄԵՒ", "ǅa", "Եւa", "ʿAa"]
}

test "failures give characters as they were typed" {
  model = as_written(written_pairs())
  expect model.suggest("QuijoteqQ") fails :unseen(['Q', 'j', 'q'])
  expect model.suggest("AnnaHanna") fails :only_in_groups('H', 4)
  expect model.suggest("") fails :empty_name
  expect best(model, "İNNA") == "ИННА"
}

test "two spellings that are the same in capitals aren't both offered there" {
  model = as_written(pairs_of("a=a,y=ı,y=i"))
  expect spellings(model, "aya").sorted() == ["aia", "aıa"]
  expect spellings(model, "AYA") == ["AIA"]
}
