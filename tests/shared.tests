// Tests on lists whose good rows have the same spaces, hyphens or digits on both sides.

import random
import translit { Pair, Piece }
import ./helpers { best, flagged, good_pairs }
import ./notation { pairs_of }

test "a number that was only ever copied isn't changed" {
  numbered = pairs_of("arzamas-16=арзамас-16,omsk-47=омск-47,ufa-35=уфа-35")
  model = translit.learn(good_pairs() + numbered)
  expect best(model, "ufa-47") == "уфа-47"
  expect best(model, "omsk-3") == "омск-3"
}

test "a letter that's added before a number doesn't join it" {
  expect best(translit.learn(good_pairs() + pairs_of("lazar1=лазарь1")), "ivan1") == "иван1"
}

test "a good pair isn't flagged for a number that no other has" {
  numbered = each("lev 123=лев 123", "ivan 1905-12-31=иван 1905-12-31")
  expect flagged(translit.learn(good_pairs() + pairs_of(numbered))) == []
}

// What a good row may have on both sides.
const marks = " -.(0123456789"

fn has_a_mark(piece: Piece) -> Bool {
  (piece.source + piece.target).chars.any(character => marks.char_list().has(character))
}

fn drawn_marks(edit rng: random.Rng, most: Size) -> Text {
  List.filled_by(rng.below(most + 1), _ => "{Char(marks[rng.below(marks.size)])}").join("")
}

// The demo's good pairs, of which a few have marks before the name, or after it.
fn marked_pairs(seed: u32) -> List<Pair> {
  var rng = random.new(seed), pairs = good_pairs()
  for _ in 0..=rng.below(4) {
    (row, before, after) =
      (rng.below(pairs.size), drawn_marks(edit rng, 2), drawn_marks(edit rng, 10))
    edit pair = pairs[row]
    pair = Pair { source: before + pair.source + after, target: before + pair.target + after }
  }

  pairs
}

test "a character that's always copied is learned as itself alone" (seed: u32) {
  set_time_limit(120s)
  for piece in translit.learn(marked_pairs(seed)).correspondences() {
    expect piece.source == piece.target or not has_a_mark(piece)
  }
}

test "a character that's always copied never counts against a good pair" (seed: u32) {
  set_time_limit(120s)
  for example in translit.learn(marked_pairs(seed)).suspects(F64.infinity()) {
    expect example.fit >= 0.0 and not example.odd_pieces.any(has_a_mark)
  }
}

test "shared characters don't excuse a mistake, a half-copied name or an unknown copy" {
  wrong = each("vadim 1905=людмила 1905", "ivan petrov=иван petrov", "山田=山田")
  expect flagged(translit.learn(good_pairs() + pairs_of(wrong))) == [153]
}
