// Measures how well each training pair's alignment agrees with the others.
//
// The aligner can cut up any pair, even two unrelated names, by making up pieces. So a pair can't
// vouch for itself here, and nor can a pair with the same source or the same target, which would
// get the same made-up pieces. Its witnesses are the pairs that differ from it on both sides, and
// each of its pieces is judged only by their use of it.

import ./kept { Kept }
import ./numbers { log_add }
import ./pieces { Piece, name_of, spelling_of }

pub data Fit {
  // The mean of the evidence for the pieces, in bits for each character of the pair. Below zero,
  // it's likelier that the two spellings have nothing to do with each other.
  bits: F64,
  // The pieces that count against the pair, in order.
  odd_pieces: List<Piece>,
}

// Returns the fit of each alignment, and then of each that's set aside. Those bear nothing out, and
// nothing bears them out. No alignment may be empty, and no two may be of the same pair.
pub fn fits(alignments: [List<Piece>], set_aside: [List<Piece>], kept: Kept) -> List<Fit> {
  claim result.size == alignments.size + set_aside.size
  claim every i, alignment in set_aside {
    result[alignments.size + i].bits < 0.0 and result[alignments.size + i].odd_pieces == alignment
  }

  var census = Census {}
  for at, alignment in alignments {
    invariant every done in alignments[..at] { census.has_all(done) }

    for piece in alignment {
      invariant every done in alignments[..at] { census.has_all(done) }

      census.add(piece)
    }
  }

  by_source = shared_sides(alignments, name_of)
  by_target = shared_sides(alignments, spelling_of)
  judged = alignments.map(alignment => {
    (source, target) = (name_of(alignment), spelling_of(alignment))
    census.fit(alignment, by_source.get(source), by_target.get(target), kept)
  })

  judged + set_aside.map(alignment => census.unsupported(alignment))
}

// For each text that several pairs have on one side, counts the pieces of those pairs.
fn shared_sides(alignments: [List<Piece>], side: fn([Piece]) -> Text) -> Map<Text, Tally<Piece>> {
  var sides = Tally<Text> {}, shared = Map<Text, Tally<Piece>>()
  for alignment in alignments { sides.add(side(alignment)) }
  for alignment in alignments {
    text = side(alignment)
    if sides.count(text) > 1.0 { shared.get_or_insert(text, Tally {}).add_all(alignment) }
  }

  shared
}

type Tally<T: Key + Copy + Owned> { counts: Map<T, Int> = Map(), total: F64 = 0.0 }
  claim every _, count in @counts { count >= 1 }

fn Tally.add(edit self, item: T) {
  claim every other: T {
    @counts.has(other) == (other == item or (old @counts).has(other))
  }

  @counts.increment(item)
  @total += 1.0
}

fn Tally.add_all(edit self, items: [T]) {
  claim every item: T {
    @counts.has(item) == (items.has(item) or (old @counts).has(item))
  }

  for item in items { @add(item) }
}

fn Tally.count(self, item: T) -> F64 { F64(@counts.get(item) else 0) }

fn Tally.frequency(self, item: T) -> F64 {
  proved require @counts.has(item)

  F64(@counts[item]) / @total
}

type Census {
  pieces: Tally<Piece> = Tally {},
  source_characters: Tally<Char> = Tally {},
  target_characters: Tally<Char> = Tally {},
}

// Whether the piece and its characters have been counted.
spec fn Census.has(self, piece: Piece) -> Bool {
  @pieces.counts.has(piece)
    and (every character in piece.source.char_list() { @source_characters.counts.has(character) })
    and (every character in piece.target.char_list() { @target_characters.counts.has(character) })
}

spec fn Census.has_all(self, pieces: [Piece]) -> Bool {
  every piece in pieces { @has(piece) }
}

fn Census.add(edit self, piece: Piece) {
  claim @has(piece)
  claim every other: Piece {
    if (old self).has(other) { @has(other) }
  }

  @pieces.add(piece)
  @source_characters.add_all(piece.source.char_list())
  @target_characters.add_all(piece.target.char_list())
}

// The logarithm of the chance of getting a piece by drawing its characters at random.
fn Census.log_chance(self, piece: Piece) -> F64 {
  proved require @has(piece)

  piece.source.char_list().sum(character => @source_characters.frequency(character).ln())
    + piece.target.char_list().sum(character => @target_characters.frequency(character).ln())
}

// The evidence for a piece is how much more often the witnesses use it than chance would. As in
// Witten-Bell smoothing, each different piece adds one use that's spread by chance. So a piece that
// no witness has counts against the pair, and the more so if new pieces are rare.
//
// The two tallies are of the pairs that have this source and this target, if there are several.
fn Census.fit(
  self,
  alignment: [Piece],
  same_source: read Tally<Piece>?,
  same_target: read Tally<Piece>?,
  kept: Kept,
) -> Fit {
  proved require @has_all(alignment)

  var own = Tally<Piece> {}
  own.add_all(alignment)

  // The pair's own pieces are in both of these, so they're taken away twice and put back once.
  with_source = same_source else own
  with_target = same_target else own

  kinds = F64(@pieces.counts.size)
  log_total = (@pieces.total - with_source.total - with_target.total + own.total + kinds).ln()
  is_copy = name_of(alignment) == spelling_of(alignment)
  var evidence = 0.0, odd_pieces = List<Piece>()
  for piece in alignment {
    uses =
      @pieces.count(piece) - with_source.count(piece) - with_target.count(piece) + own.count(piece)
    log_ratio = log_add(uses.ln() - @log_chance(piece), kinds.ln()) - log_total

    // A kept character needs no witness. But a copy keeps everything, so that's no excuse for one.
    if log_ratio < 0.0 and kept.has(piece.source, piece.target) and not is_copy { continue }
    if log_ratio < 0.0 { odd_pieces.push(piece) }
    evidence += log_ratio
  }

  Fit { bits: bits_per_character(evidence, alignment), odd_pieces }
}

// The fit that an alignment has if no other pair uses any of its pieces. It's below zero.
fn Census.unsupported(self, alignment: [Piece]) -> Fit {
  claim result.bits < 0.0 and result.odd_pieces == alignment

  kinds = F64(@pieces.counts.size)
  log_ratio = kinds.ln() - (@pieces.total + kinds).ln()
  bits = bits_per_character(F64(alignment.size) * log_ratio, alignment)

  // That's negative once any piece has been counted, but the prover can't follow `ln`. With this
  // ceiling, the pair is flagged whatever becomes of the formula. A test checks the formula itself.
  Fit { bits: if bits < 0.0 { bits } else { -F64.epsilon() }, odd_pieces: alignment }
}

fn bits_per_character(evidence: F64, alignment: [Piece]) -> F64 {
  characters = alignment.sum(piece => F64(piece.source.char_count() + piece.target.char_count()))
  evidence / F64(2).ln() / characters
}
