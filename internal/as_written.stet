// Names that are taken as written. The model learns from the folded pairs, just as it would from
// any others, and this file goes between those and what the user wrote.

part of translit

type Written {
  // For each folded pair, the ways that it was written, earliest first.
  variants: Map<Pair, List<Variant>>,
}

data Variant { pair: Pair, rows: List<Size> }

fn Written.new(pairs: [Pair]) -> Written {
  variants = rows_by_pair(pairs).map((pair, rows) => Variant { pair, rows })
  Written { variants: variants.group_by(variant => folded_pair(variant.pair)) }
}

// Returns the example of a folded pair once for each way that it was written.
fn Written.examples(self, example: Example) -> List<Example> {
  @variants[example.pair].map(variant => {
    alignment = letter_case.unfolded(example.alignment, variant.pair)
    var odd_pieces = List<Piece>()
    for i, piece in example.alignment {
      if example.odd_pieces.has(piece) { odd_pieces.push(alignment[i]) }
    }

    Example { pair: variant.pair, rows: variant.rows, alignment, fit: example.fit, odd_pieces }
  })
}
