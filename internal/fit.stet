// Measures how well each training pair's alignment agrees with the others.
//
// The aligner can cut up any pair, even two unrelated names, by making up pieces. So a pair can't
// vouch for itself here, and each of its pieces is judged only by the other pairs' use of it.

import ./numbers { log_add }
import ./pieces { Piece }

pub data Fit {
  // The mean of the evidence for the pieces, in bits for each character of the pair. Below zero,
  // it's likelier that the two spellings have nothing to do with each other.
  bits: F64,
  // The pieces that count against the pair, in order.
  odd_pieces: List<Piece>,
}

// Returns the fit of each alignment, and then of each that's `misplaced`, in the wrong script.
// Those bear nothing out, and nothing bears them out. No alignment may be empty.
pub fn fits(alignments: [List<Piece>], misplaced: [List<Piece>]) -> List<Fit> {
  claim result.size == alignments.size + misplaced.size
  claim every i, alignment in misplaced {
    result[alignments.size + i].bits < 0.0 and result[alignments.size + i].odd_pieces == alignment
  }

  var census = Census {}
  for at, alignment in alignments {
    invariant every done in alignments[..at] { census.has_all(done) }

    for piece in alignment {
      invariant every done in alignments[..at] { census.has_all(done) }

      census.add(piece)
    }
  }

  alignments.map(alignment => census.fit(alignment))
    + misplaced.map(alignment => census.unsupported(alignment))
}

type Tally<T: Key + Copy + Owned> { counts: Map<T, Int> = Map(), total: F64 = 0.0 }
  claim every _, count in @counts { count >= 1 }

fn Tally.add(edit self, item: T) {
  claim every other: T {
    @counts.has(other) == (other == item or (old @counts).has(other))
  }

  @counts.increment(item)
  @total += 1.0
}

fn Tally.add_all(edit self, items: [T]) {
  claim every item: T {
    @counts.has(item) == (items.has(item) or (old @counts).has(item))
  }

  for item in items { @add(item) }
}

fn Tally.frequency(self, item: T) -> F64 {
  proved require @counts.has(item)

  F64(@counts[item]) / @total
}

type Census {
  pieces: Tally<Piece> = Tally {},
  source_characters: Tally<Char> = Tally {},
  target_characters: Tally<Char> = Tally {},
}

// Whether the piece and its characters have been counted.
spec fn Census.has(self, piece: Piece) -> Bool {
  @pieces.counts.has(piece)
    and (every character in piece.source.char_list() { @source_characters.counts.has(character) })
    and (every character in piece.target.char_list() { @target_characters.counts.has(character) })
}

spec fn Census.has_all(self, pieces: [Piece]) -> Bool {
  every piece in pieces { @has(piece) }
}

fn Census.add(edit self, piece: Piece) {
  claim @has(piece)
  claim every other: Piece {
    if (old self).has(other) { @has(other) }
  }

  @pieces.add(piece)
  @source_characters.add_all(piece.source.char_list())
  @target_characters.add_all(piece.target.char_list())
}

// The logarithm of the chance of getting a piece by drawing its characters at random.
fn Census.log_chance(self, piece: Piece) -> F64 {
  proved require @has(piece)

  piece.source.char_list().sum(character => @source_characters.frequency(character).ln())
    + piece.target.char_list().sum(character => @target_characters.frequency(character).ln())
}

// The evidence for a piece is how much more often the other pairs use it than chance would. As in
// Witten-Bell smoothing, each different piece adds one use that's spread by chance. So a piece that
// no other pair has counts against this one, and the more so if new pieces are rare.
fn Census.fit(self, alignment: [Piece]) -> Fit {
  proved require @has_all(alignment)

  var own = Tally<Piece> {}
  own.add_all(alignment)

  kinds = F64(@pieces.counts.size)
  log_total = (@pieces.total - own.total + kinds).ln()
  var evidence = 0.0, odd_pieces = List<Piece>()
  for piece in alignment {
    other_uses = F64(@pieces.counts[piece] - own.counts[piece])
    log_ratio = log_add(other_uses.ln() - @log_chance(piece), kinds.ln()) - log_total
    if log_ratio < 0.0 { odd_pieces.push(piece) }
    evidence += log_ratio
  }

  Fit { bits: bits_per_character(evidence, alignment), odd_pieces }
}

// The fit that an alignment has if no other pair uses any of its pieces. It's below zero.
fn Census.unsupported(self, alignment: [Piece]) -> Fit {
  claim result.bits < 0.0 and result.odd_pieces == alignment

  kinds = F64(@pieces.counts.size)
  log_ratio = kinds.ln() - (@pieces.total + kinds).ln()
  bits = bits_per_character(F64(alignment.size) * log_ratio, alignment)

  // That's negative once any piece has been counted, but the prover can't follow `ln`. With this
  // ceiling, the pair is flagged whatever becomes of the formula. A test checks the formula itself.
  Fit { bits: if bits < 0.0 { bits } else { -F64.epsilon() }, odd_pieces: alignment }
}

fn bits_per_character(evidence: F64, alignment: [Piece]) -> F64 {
  characters = alignment.sum(piece => F64(piece.source.char_count() + piece.target.char_count()))
  evidence / F64(2).ln() / characters
}
