import ./pieces { Pair }

table Kind | source: Str | target: Str {
  a_x      | "a"         | "x"
  a_xy     | "a"         | "xж"
  b_y      | "é"         | "ж"
  b_silent | "é"         | ""
  ab_x     | "aé"        | "x"
  x_x      | "x"         | "x"
  hyphen   | "-"         | "-"
}

// Of the two pieces that copy their character, only one is kept.
fn kept_hyphen() -> Kept { Kept([Pair { source: "-", target: "-" }]) }

type Kinds = List<Kind> where 1 <= it.size <= 6
type Training = List<Kinds> where 1 <= it.size <= 8

fn alignment_of(kinds: Kinds) -> List<Piece> {
  kinds.map(kind => Piece { source: kind.source, target: kind.target })
}

// The chance of getting this group by drawing characters from those groups.
fn chance_of(group: Str, groups: [Text]) -> F64 {
  all = groups.join("").char_list()
  var chance = 1.0
  for character in group.chars {
    chance *= F64(all.count(each => each == character)) / F64(all.size)
  }

  chance
}

// How many times likelier than chance the `others` make a piece, with Witten-Bell smoothing.
fn plain_ratio(piece: Piece, others: [Piece], all: [Piece]) -> F64 {
  chance = chance_of(piece.source, all.map(each => each.source))
    * chance_of(piece.target, all.map(each => each.target))
  kinds = F64(Set.of(all).size)
  (F64(others.count(each => each == piece)) + kinds * chance) / (F64(others.size) + kinds) / chance
}

fn characters_in(alignment: [Piece]) -> F64 {
  F64(alignment.map(piece => piece.source + piece.target).join("").char_count())
}

fn sides_of(alignment: [Piece]) -> (Text, Text) {
  (alignment.map(piece => piece.source).join(""), alignment.map(piece => piece.target).join(""))
}

// `learn` aligns a repeated pair only once.
fn of_different_pairs(training: Training) -> List<List<Piece>> {
  Map.of(training.map(alignment_of), alignment => (sides_of(alignment), alignment)).values()
}

test "a pair's fit is what the pairs that differ on both sides make of its pieces" (
  training: Training,
  wrong: List<Kinds>,
) {
  alignments = of_different_pairs(training)
  all = alignments.flat_map(alignment => alignment)
  found = fits(alignments, wrong.map(alignment_of), kept_hyphen())
  for i, alignment in alignments {
    (source, target) = sides_of(alignment)
    others = alignments
      .filter(other => sides_of(other).0 != source and sides_of(other).1 != target)
      .flat_map(other => other)
    counted = alignment.filter(
      piece => piece.source != "-" or source == target or plain_ratio(piece, others, all) >= 1.0
    )

    bits = counted.sum(piece => plain_ratio(piece, others, all).log2())
    expect (found[i].bits - bits / characters_in(alignment)).abs() < 1e-9

    // Rounding decides a piece that's used exactly as often as chance would use it.
    clear = alignment.filter(piece => (plain_ratio(piece, others, all) - 1.0).abs() > 1e-9)
    expect found[i].odd_pieces.filter(piece => clear.has(piece))
      == clear.filter(piece => counted.has(piece) and plain_ratio(piece, others, all) < 1.0)
    expect found[i].odd_pieces.all(piece => alignment.has(piece))
  }
}

test "a pair set aside fits as if no other used its pieces" (training: Training, wrong: Kinds) {
  (alignments, aside) = (training.map(alignment_of), alignment_of(wrong))
  all = alignments.flat_map(alignment => alignment)
  kinds = F64(Set.of(all).size)
  bits = F64(aside.size) * (kinds / (F64(all.size) + kinds)).log2()
  for found in fits(alignments, [aside, aside], kept_hyphen())[alignments.size..] {
    expect (found.bits - bits / characters_in(aside)).abs() < 1e-9
  }
}
