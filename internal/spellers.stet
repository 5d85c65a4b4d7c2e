// A speller for each kind of row, so that flagged rows only help where the others can't.
//
// A low weight for their pieces wouldn't do, since good pieces that are rare or out of context can
// score lower still.

import ./numbers { Positive }
import ./pieces { Piece, are_learnable, sources }
import ./row_kinds { AlignedRow, RowKind, alignments_of }
import ./search { Found, Speller, Stuck, whole_name }

// The speller has the pieces of the rows of this kind, and of the kinds before it.
data Tier { kind: RowKind, speller: Speller }

// There's a tier for the unflagged rows, and then one for each other kind that the list has.
pub type Spellers { tiers: List<Tier> }
  claim not @tiers.is_empty() and @tiers[0].kind == :unflagged
  claim every tier in @tiers { are_learnable(tier.speller.pieces) }
  claim every j in 0..@tiers.size {
    every i in 0..j {
      every piece in @tiers[i].speller.pieces { @tiers[j].speller.pieces.has(piece) }
    }
  }

pub fn Spellers.new(rows: [AlignedRow]) -> Spellers {
  proved require every row in rows { are_learnable(row.alignment) }
  claim every last: RowKind {
    every piece: Piece {
      result.up_to(last).pieces.has(piece) == is_used(piece, rows, last)
    }
  }

  claim every piece: Piece {
    result.of_all().pieces.has(piece) == any row in rows { row.alignment.has(piece) }
  }

  unflagged = alignments_of(rows, :unflagged)
  kinds = RowKind.all.filter(kind => kind == :unflagged or rows.any(row => row.kind == kind))
  Spellers {
    tiers: kinds.map(kind => Tier { kind, speller: Speller(pieces_up_to(kind, rows), unflagged) }),
  }
}

fn pieces_up_to(last: RowKind, rows: [AlignedRow]) -> List<Piece> {
  claim every piece: Piece { result.has(piece) == is_used(piece, rows, last) }

  var used = Set<Piece>()
  for at, row in rows {
    invariant every piece: Piece { used.has(piece) == is_used(piece, rows[..at], last) }

    if row.kind.is_up_to(last) { used.extend(row.alignment) }
  }

  used.keys()
}

// Whether a row of this kind, or of one before it, has the piece.
pub spec fn is_used(piece: Piece, rows: [AlignedRow], last: RowKind) -> Bool {
  any row in rows { row.kind.is_up_to(last) and row.alignment.has(piece) }
}

// The kinds that are worth trying, in order.
pub fn Spellers.kinds(self) -> List<RowKind> {
  claim not result.is_empty()

  @tiers.map(tier => tier.kind)
}

// The speller with the pieces of this kind of row, and of the kinds before it.
pub fn Spellers.up_to(self, last: RowKind) -> read Speller {
  claim every piece in result.pieces { @of_all().pieces.has(piece) }

  @tiers[@tiers.find_last_where(tier => tier.kind.is_up_to(last)) else never].speller
}

// The speller with the pieces of every row.
pub fn Spellers.of_all(self) -> read Speller {
  claim are_learnable(result.pieces)

  @tiers[@tiers.size - 1].speller
}

// Returns the first kind whose speller can spell the word alone, but none that's after `last`.
pub fn Spellers.kind_for(self, word: Str, last: RowKind) -> RowKind {
  for tier in @tiers {
    if last.is_up_to(tier.kind) { break }
    if tier.speller.likeliest(word, 1) is not none { return tier.kind }
  }

  last
}

// Returns the word's likeliest alignment as a whole name, if the kinds up to `last` give it one.
pub fn Spellers.likeliest(self, word: Str, last: RowKind, width: Positive) -> List<Piece>? {
  claim if result is some(alignment) { sources(alignment) == word.bytes }

  @up_to(@kind_for(word, last)).likeliest(word, width)
}

// Returns what's found by the first speller that can spell the whole name.
pub fn Spellers.search(self, name: Str, width: Positive) -> List<Found> fails Stuck {
  claim fails == not @of_all().can_spell(name.bytes, whole_name)
  claim if fails Stuck { offset } { @of_all().stops_at(name.bytes, offset, whole_name) }
  claim if succeeds { result.size <= width }
  claim if succeeds {
    every found in result { @of_all().spells(found.alignment, name) }
  }

  claim if succeeds and @of_all().can_sound(name.bytes, whole_name) { not result.is_empty() }

  // No later kind of row has a part in a name that the earlier ones can spell.
  claim every last: RowKind {
    if succeeds and @up_to(last).can_sound(name.bytes, whole_name) {
      every found in result { @up_to(last).spells(found.alignment, name) }
    }
  }

  for at, tier in @tiers[..@tiers.size - 1] {
    invariant every i in 0..at { not @tiers[i].speller.can_sound(name.bytes, whole_name) }

    found = tier.speller.search(name, width) catch _ { continue }
    if found.is_empty() { continue }
    proof @of_all().can_spell_sources(found[0].alignment)
    return found
  }

  @of_all().search(name, width)
}
