// Finds out which groups of characters correspond, by expectation-maximization.
//
// At first, all that's assumed is that a kept character stands for itself. Each round counts how
// often each piece is expected to be used, and makes those counts the next round's probabilities.
// So the pieces that many pairs agree on win out.

import ./kept { Kept }
import ./lattice { Group, Lattice }
import ./numbers { Positive, are_increasing }
import ./pieces { Pair, Piece, are_learnable, covers }

// No piece's count falls to zero, so that no alignment becomes impossible.
const least_count = 1e-30

// Multiplies the weight of a kept character that stands for itself. Otherwise rare characters go
// into the fewest pieces, so that "-35" is cut as "-→-3" and "35→5".
const kept_favor = 1000.0

// A pair's lattice, as an index into `Corpus.lattices`, and the number of each edge's piece.
type Choices { lattice: Size, piece_of_edge: List<u32> }

// Every way to align every pair.
type Corpus {
  lattices: List<Lattice>,
  pairs: List<Choices>,
  // These two have an entry for each piece that any of the ways uses.
  lengths: List<F64>,
  log_favors: List<F64>,
}
  claim @log_favors.size == @lengths.size
  claim every choices in @pairs { choices.are_valid(@lattices, @lengths.size) }

spec fn Choices.are_valid(self, lattices: [Lattice], piece_count: Int) -> Bool {
  @lattice < lattices.size
    and @piece_of_edge.size == lattices[@lattice].edges.size
    and every piece in @piece_of_edge { piece < piece_count }
}

// Whether the lattice is the one for this pair's lengths.
spec fn Choices.are_for(self, pair: Pair, lattices: [Lattice]) -> Bool {
  lattices.get(@lattice) is some(lattice)
    and lattice.source_size == pair.source.char_count()
    and lattice.target_size == pair.target.char_count()
}

// Returns each pair's likeliest alignment.
pub fn align(pairs: [Pair], max_group: Positive, rounds: Positive) -> List<List<Piece>> {
  require pairs.all(pair => not pair.source.is_empty())
  claim result.size == pairs.size
  claim every i, pair in pairs { covers(result[i], pair.source, pair.target) }
  claim every alignment in result { are_learnable(alignment) }

  corpus = Corpus(pairs, max_group)
  var log_weights = corpus.log_favors
  for _ in 0..rounds {
    invariant log_weights.size == corpus.lengths.size

    log_weights = corpus.improved(log_weights)
  }

  var alignments = List<List<Piece>>()
  for i, pair in pairs {
    alignments.push(cut(pair, corpus.best_cuts(i, pair, log_weights)))
  }

  alignments
}

fn Corpus.new(pairs: [Pair], max_group: Positive) -> Corpus {
  proved require every pair in pairs { not pair.source.is_empty() }
  claim result.pairs.size == pairs.size
  claim every i, pair in pairs { result.pairs[i].are_for(pair, result.lattices) }

  var lattices = List<Lattice>(), choices = List<Choices>(), lengths = List<F64>()
  var lattice_of_sizes = Map<(Size, Size), Size>(), piece_numbers = Map<(Str, Str), u32>()
  for at, pair in pairs {
    invariant choices.size == at
    invariant every i, each in choices { each.are_for(pairs[i], lattices) }
    invariant every each in choices { each.are_valid(lattices, lengths.size) }
    invariant every sizes, i in lattice_of_sizes {
      i < lattices.size and sizes == (lattices[i].source_size, lattices[i].target_size)
    }

    invariant lengths.size == piece_numbers.size
    invariant every _, number in piece_numbers { number < lengths.size }

    (source, target) = (Characters(pair.source), Characters(pair.target))
    lattice = lattice_of_sizes.get_or_insert((source.count(), target.count()), lattices.size)
    if lattice == lattices.size {
      lattices.push(Lattice(source.count(), target.count(), max_group))
    }

    var piece_of_edge = List<u32>()
    piece_of_edge.reserve(lattices[lattice].edges.size)
    spec known = lengths.size
    for index, edge in lattices[lattice].edges {
      invariant piece_of_edge.size == index and known <= lengths.size == piece_numbers.size
      invariant every _, number in piece_numbers { number < lengths.size }
      invariant every number in piece_of_edge { number < lengths.size }

      groups = (source.group(edge.source), target.group(edge.target))
      number = piece_numbers.get_or_insert(groups, u32(lengths.size))
      if number == lengths.size { lengths.push(length(edge.source, edge.target)) }
      piece_of_edge.push(number)
    }

    choices.push(Choices { lattice, piece_of_edge })
  }

  kept = Kept(pairs)
  log_favors = piece_numbers.keys()
    .map(((source, target)) => if kept.has(source, target) { kept_favor.ln() } else { 0.0 })
  Corpus { lattices, pairs: choices, lengths, log_favors }
}

// A piece's probability is raised to the power of its length. Otherwise long pieces would win just
// because an alignment needs fewer of them. An extra source character counts for less than an extra
// target character, since a group such as "shch" also has to beat one letter and three silent ones.
fn length(source: Group, target: Group) -> F64 {
  1.0 + 0.25 * F64(source.size() - 1) + 0.5 * F64(max(target.size() - 1, 0))
}

// Runs one round, and returns the pieces' new weights.
fn Corpus.improved(self, log_weights: [F64]) -> List<F64> {
  require log_weights.size == @lengths.size
  claim result.size == @lengths.size

  var counts = List.filled(@lengths.size, least_count)
  for Choices { lattice, piece_of_edge } in @pairs {
    chances = @lattices[lattice].edge_chances(piece_of_edge.map(piece => log_weights[piece]))
    for edge, chance in chances { counts[piece_of_edge[edge]] += chance }
  }

  total = counts.sum()
  List.filled_by(
    counts.size,
    piece => (counts[piece] / total).ln() * @lengths[piece] + @log_favors[piece],
  )
}

// Where one piece ends and the next begins, in bytes.
pub data Cut { source: Size, target: Size }

fn Corpus.best_cuts(self, index: Size, pair: Pair, log_weights: [F64]) -> List<Cut> {
  require index < @pairs.size, log_weights.size == @lengths.size
  proved require @pairs[index].are_for(pair, @lattices)
  claim can_cut(pair, result)

  choices = @pairs[index]
  lattice = @lattices[choices.lattice]
  (source, target) = (Characters(pair.source), Characters(pair.target))
  path = lattice.best_path(choices.piece_of_edge.map(piece => log_weights[piece]))
  path[1..].map(edge => Cut {
    source: source.offsets[lattice.edges[edge].source.start],
    target: target.offsets[lattice.edges[edge].target.start],
  })
}

// Whether the cuts are between characters and in order, and leave some of the source in each piece.
pub spec fn can_cut(pair: Pair, cuts: [Cut]) -> Bool {
  every i, each in cuts {
    0 < each.source < pair.source.size
      and pair.source.is_boundary(each.source)
      and pair.target.is_boundary(each.target)
      and (i == 0 or (cuts[i - 1].source < each.source and cuts[i - 1].target <= each.target))
  }
}

pub fn cut(pair: Pair, cuts: [Cut]) -> List<Piece> {
  proved require not pair.source.is_empty(), can_cut(pair, cuts)
  claim covers(result, pair.source, pair.target)
  claim are_learnable(result)

  var pieces = List<Piece>(), start = Cut { source: 0, target: 0 }
  for end in cuts {
    pieces.push(Piece {
      source: pair.source[start.source..end.source],
      target: pair.target[start.target..end.target],
    })

    start = end
  }

  pieces.push(Piece { source: pair.source[start.source..], target: pair.target[start.target..] })
  pieces
}

// A text, with the byte offset of each of its characters and of its end.
type Characters { text: Str, offsets: List<Size> }
  claim @offsets.size == @text.char_count() + 1
  claim every offset in @offsets { @text.is_boundary(offset) }
  claim are_increasing(@offsets)

fn Characters.new(text: Str) -> Characters {
  claim result.text == text

  var offsets = List<Size>()
  for offset in 0..text.size {
    if text.is_boundary(offset) { offsets.push(offset) }
  }

  offsets.push(text.size)
  Characters { text, offsets }
}

fn Characters.count(self) -> Size { @offsets.size - 1 }

fn Characters.group(self, group: Group) -> Str {
  proved require group.start <= group.end < @offsets.size

  @text[@offsets[group.start]..@offsets[group.end]]
}
