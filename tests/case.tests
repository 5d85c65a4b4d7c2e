// Tests of case and capitals, when names are taken as written.

import translit { Options, Pair, Piece }
import ./helpers { as_written, demo_pairs, flagged, pairs_of, written_pairs }

fn shown(alignment: [Piece]) -> Text { alignment.map(piece => "{piece}").join(" ") }

test "the demo's mistakes are flagged, and shown as they were written" {
  model = as_written(written_pairs())
  expect flagged(model) == [61, 121]
  expect model.suspects().map(suspect => suspect.pair) == pairs_of("Борисов=Borisov,Vadim=Людмила")
  swapped = model.suspects()[0]
  expect shown(swapped.alignment) == "Б→B о→o р→r и→i с→s о→o в→v"
  expect swapped.odd_pieces == swapped.alignment
}

test "rows that differ only in case count once in learning" {
  lower = translit.learn(demo_pairs())
  model = as_written(written_pairs() + demo_pairs()[..70] + pairs_of("ANNA=анна,anna=АННА"))
  expect model.correspondences() == lower.correspondences()
  expect model.suspects(F64.infinity())
    .map(each => each.fit)
    .all(fit => lower.suspects(F64.infinity()).any(each => each.fit == fit))
}

test "each way that a mistake was written is shown, with its own rows" {
  model = as_written(written_pairs() + pairs_of("VADIM=людмила,Vadim=Людмила"))
  suspects = model.suspects()[1..]
  expect suspects.map(suspect => suspect.pair) == pairs_of("Vadim=Людмила,VADIM=людмила")
  expect suspects.map(suspect => suspect.rows) == [[60, 155], [154]]
  expect suspects[0].fit == suspects[1].fit
  expect suspects[1].odd_pieces[0].source.starts_with("V")
}

test "a copy in another case is flagged as a copy" {
  copies = pairs_of("Martin=MARTIN,Daniel=DANIEL,Diana=DIANA,Robert=ROBERT")
  expect flagged(as_written(written_pairs() + copies)) == [61, 121, 155, 156, 157, 158]
}

test "a row is cut at its own characters, even if folding changes their size" {
  pair = Pair { source: "İȺ\u{212a}", target: "ẞΩȾ" }
  model = translit.learn([pair], Options { max_group: 1, names: :as_written("") })
  expect shown(model.suspects(F64.infinity())[0].alignment) == "İ→ẞ Ⱥ→Ω \u{212a}→Ⱦ"
}
