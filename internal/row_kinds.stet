// The kinds of training row, and the order in which their pieces are used.

import ./pieces { Piece }

// Every kind but the first is flagged. A flagged row teaches nothing about surroundings, since a
// mistake would spoil every name that resembles it. But its pieces may be all that's known about a
// character, so they're kept as a last resort, for what the kinds before it here can't spell.
//
// The last three kinds are set aside: the other rows are learned as if those weren't there. Exact
// names have no rows of the last two kinds.
pub type RowKind =
  | unflagged
  // Its fit is below `break_even`.
  | doubtful
  // Its columns are swapped, or one is copied into the other.
  | wrong_script
  // One of its sides begins or ends with white space.
  | padded
  // Its target lacks a word of its source. It comes last since that word's pieces are all silent.
  | lacking

// Whether this kind is `last`, or comes before it.
pub fn RowKind.is_up_to(self, last: RowKind) -> Bool { Int(self) <= Int(last) }

// The fit at which a pair is as likely to be two unrelated names as one.
pub const break_even = 0.0

// The kind of a row that isn't set aside.
pub fn RowKind.by_fit(fit: F64) -> RowKind {
  if fit >= break_even { :unflagged } else { :doubtful }
}

pub data AlignedRow { kind: RowKind, alignment: List<Piece> }

pub fn alignments_of(rows: [AlignedRow], kind: RowKind) -> List<List<Piece>> {
  rows.filter_map(row => if row.kind == kind { row.alignment } else { none })
}
