// Finds out which groups of characters correspond, by expectation-maximization.
//
// At first, every alignment of a pair is as likely as any other. Each round counts how often each
// piece is expected to be used, and makes those counts the next round's probabilities. So the
// pieces that many pairs agree on win out.

import unicode
import ./lattice { Lattice, Span }
import ./numbers { Positive }
import ./pieces { Pair, Piece, covers }

// No piece's count falls to zero, so that no alignment becomes impossible.
const least_count = 1e-30

// A pair's lattice, as an index into `Corpus.lattices`, and the number of each edge's piece.
type Choices { lattice: Size, piece_of_edge: List<u32> }

// Every way to align every pair. `lengths` has an entry for each piece that any of them uses.
type Corpus { lattices: List<Lattice>, pairs: List<Choices>, lengths: List<F64> }

// Returns each pair's likeliest alignment.
pub fn align(pairs: [Pair], max_group: Positive, rounds: Positive) -> List<List<Piece>> {
  require pairs.all(pair => not pair.source.is_empty())
  claim result.size == pairs.size
  claim every i, pair in pairs { covers(result[i], pair.source, pair.target) }

  corpus = Corpus(pairs, max_group)
  var log_weights = List.filled(corpus.lengths.size, 0.0)
  for _ in 0..rounds { log_weights = corpus.improved(log_weights) }

  var alignments = List<List<Piece>>()
  for i, pair in pairs {
    alignments.push(cut(pair, corpus.best_cuts(i, pair, log_weights)))
  }

  alignments
}

fn Corpus.new(pairs: [Pair], max_group: Positive) -> Corpus {
  var corpus = Corpus { lattices: [], pairs: [], lengths: [] }
  var lattice_of_sizes = Map<(Int, Int), Size>(), piece_numbers = Map<(Str, Str), u32>()
  for pair in pairs {
    (source, target) = (Characters(pair.source), Characters(pair.target))
    lattice = lattice_of_sizes.get_or_insert((source.count(), target.count()), corpus.lattices.size)
    if lattice == corpus.lattices.size {
      corpus.lattices.push(Lattice(source.count(), target.count(), max_group))
    }

    var piece_of_edge = List<u32>()
    piece_of_edge.reserve(corpus.lattices[lattice].edges.size)
    for edge in corpus.lattices[lattice].edges {
      groups = (source.group(edge.source), target.group(edge.target))
      number = piece_numbers.get_or_insert(groups, u32(corpus.lengths.size))
      if number == corpus.lengths.size { corpus.lengths.push(length(edge.source, edge.target)) }
      piece_of_edge.push(number)
    }

    corpus.pairs.push(Choices { lattice, piece_of_edge })
  }

  corpus
}

// A piece's probability is raised to the power of its length. Otherwise long pieces would win just
// because an alignment needs fewer of them. An extra source character counts for less than an extra
// target character, since a group such as "shch" also has to beat one letter and three silent ones.
fn length(source: Span, target: Span) -> F64 {
  1.0 + 0.25 * F64(source.size() - 1) + 0.5 * F64(max(target.size() - 1, 0))
}

// Runs one round, and returns the pieces' new weights.
fn Corpus.improved(self, log_weights: [F64]) -> List<F64> {
  var counts = List.filled(@lengths.size, least_count)
  for Choices { lattice, piece_of_edge } in @pairs {
    chances = @lattices[lattice].edge_chances(edge => log_weights[piece_of_edge[edge]])
    for edge, chance in chances { counts[piece_of_edge[edge]] += chance }
  }

  total = counts.sum()
  List.filled_by(counts.size, piece => (counts[piece] / total).ln() * @lengths[piece])
}

// Where one piece ends and the next begins, in bytes.
data Cut { source: Size, target: Size }

fn Corpus.best_cuts(self, index: Size, pair: Pair, log_weights: [F64]) -> List<Cut> {
  choices = @pairs[index]
  lattice = @lattices[choices.lattice]
  (source, target) = (Characters(pair.source), Characters(pair.target))
  path = lattice.best_path(edge => log_weights[choices.piece_of_edge[edge]])
  path[1..].map(edge => Cut {
    source: source.offsets[lattice.edges[edge].source.start],
    target: target.offsets[lattice.edges[edge].target.start],
  })
}

fn cut(pair: Pair, cuts: [Cut]) -> List<Piece> {
  claim covers(result, pair.source, pair.target)

  var pieces = List<Piece>(), start = Cut { source: 0, target: 0 }
  for end in cuts {
    pieces.push(Piece {
      source: pair.source[start.source..end.source],
      target: pair.target[start.target..end.target],
    })

    start = end
  }

  pieces.push(Piece { source: pair.source[start.source..], target: pair.target[start.target..] })
  pieces
}

// A text, with the byte offset of each of its characters and of its end.
type Characters { text: Str, offsets: List<Size> }

fn Characters.new(text: Str) -> Characters {
  var offsets = List<Size>()
  for (offset, _) in unicode.char_indices(text) { offsets.push(offset) }
  offsets.push(text.size)
  Characters { text, offsets }
}

fn Characters.count(self) -> Int { @offsets.size - 1 }

fn Characters.group(self, span: Span) -> Str { @text[@offsets[span.start]..@offsets[span.end]] }
