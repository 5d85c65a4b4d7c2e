// Lists the ways to cut two spellings into corresponding groups of characters.
//
// A node stands for a number of characters of each spelling, and an edge takes one more group from
// each. So every path from the first node to the last is an alignment. A lattice depends only on
// the two lengths, and all the pairs with those lengths can share it.

import ./numbers { Positive }

// How far an alignment may run ahead of an even pace through the target, or behind it, in
// characters. No real name gets near this, but it keeps a very long pair from taking quadratic time
// and memory.
const max_drift = 32

// The characters from `start` up to `end`, which is left out.
pub data Group { start: Size, end: Size }

pub fn Group.size(self) -> Int { @end - @start }

pub data Edge { from: Size, to: Size, source: Group, target: Group } where from < to

// Whether `next` takes up both spellings where this edge leaves off.
pub spec fn Edge.meets(self, next: Edge) -> Bool {
  @source.end == next.source.start and @target.end == next.target.start
}

// The edges are in order of the node that they lead to.
pub type Lattice {
  pub readonly source_size: Size,
  pub readonly target_size: Size,
  pub readonly node_count: Size,
  pub readonly edges: List<Edge>,
  places: ProofOnly<List<Place>>,
}
  claim @places.size == @node_count >= 2
  claim every edge in @edges {
    edge.joins(@places) and edge.is_within(@source_size, @target_size)
  }
  // Every node can be reached from node 0, so every pair has an alignment.
  claim are_reached(@node_count, @edges)

// How many characters of each spelling a node stands for.
data Place { source: Size, target: Size }

// Whether the edge leads to a later node, and takes the characters between the two.
spec fn Edge.joins(self, places: [Place]) -> Bool {
  @from < @to < places.size
    and places[@from] == Place { source: @source.start, target: @target.start }
    and places[@to] == Place { source: @source.end, target: @target.end }
}

pub spec fn Edge.is_within(self, source_size: Int, target_size: Int) -> Bool {
  @source.start < @source.end <= source_size and @target.start <= @target.end <= target_size
}

spec fn are_reached(node_count: Int, edges: [Edge]) -> Bool {
  every node in 1..node_count {
    any edge in edges { edge.to == node }
  }
}

// The nodes for one position in the source. They stand for the target's positions `low..=high`.
type Row { first_node: Size, low: Size, high: Size }

inline fn Row.node(self, position: Size) -> Size { @first_node + position - @low }

// Whether the row's nodes stand for this position in the source.
spec fn Row.is_at(self, source: Int, places: [Place]) -> Bool {
  @low <= @high
    and @first_node + @high - @low < places.size
    and every node in @first_node..=@first_node + @high - @low {
      places[node].source == source and places[node].target == node - @first_node + @low
    }
}

// The positions in the target that an alignment may be at, for each position in the source.
type Band { source_size: Size, target_size: Size, max_target: Size }
  claim @source_size >= 1 and @target_size <= @source_size * @max_target

fn Band.even_pace(self, position: Size) -> Size {
  require position <= @source_size
  claim result * @source_size <= @target_size * position < (result + 1) * @source_size

  @target_size.mul_div(position, @source_size, :floor) else never
}

// The most of the target that this many characters of the source can spell.
fn Band.reach(self, characters: Size) -> Size {
  claim result == min(characters * @max_target, @target_size)

  Size(min(i128(characters) * @max_target, @target_size))
}

fn Band.low(self, position: Size) -> Size {
  require position <= @source_size

  max(@even_pace(position) - max_drift, @target_size - @reach(@source_size - position))
}

fn Band.high(self, position: Size) -> Size {
  require position <= @source_size

  min(@even_pace(position) + max_drift, @reach(position))
}

// No row is empty, and one source character can reach all of it from the row before.
proof fn Band.is_unbroken(self, position: Size) {
  require 1 <= position <= @source_size
  claim @low(position - 1) <= @low(position) <= @high(position)
  claim @high(position) <= @high(position - 1) + @max_target
  claim @high(position) - @low(position) <= 2 * max_drift

  prove @even_pace(position - 1) <= @even_pace(position)

  // The even pace itself is a way through: it never asks too much of one character.
  prove @even_pace(position) <= @even_pace(position - 1) + @max_target
  prove @even_pace(position) <= position * @max_target
  prove @target_size - @even_pace(position) <= (@source_size - position) * @max_target
}

// An edge joins one source character to a group of up to `max_group` target characters, which may
// be empty, or a group of source characters to one target character. Groups on both sides at once
// would let the learner memorize syllables instead of finding the letters in them.
pub fn Lattice.new(source_size: Size, target_size: Size, max_group: Positive) -> Lattice {
  require source_size >= 1
  claim result.source_size == source_size and result.target_size == target_size

  // Every pair has to align somehow, so a target that's too long for the limit stretches it.
  max_target = min(max(max_group, target_size.ceil_div(source_size)), target_size)
  band = Band { source_size, target_size, max_target }

  var rows: List<Row> = [Row { first_node: 0, low: 0, high: 0 }]
  var node_count: Size = 1, edges = List<Edge>()
  spec var places: List<Place> = [Place { source: 0, target: 0 }]
  for source_end in 1..source_size + 1 {
    invariant rows.size == source_end <= node_count == places.size and node_count <= edges.size + 1
    invariant rows[source_end - 1].low <= band.low(source_end - 1)
    invariant rows[source_end - 1].high == band.high(source_end - 1)
    invariant every edge in edges {
      edge.joins(places) and edge.is_within(source_size, target_size)
    }

    invariant are_reached(places.size, edges)

    row = Row { first_node: node_count, low: band.low(source_end), high: band.high(source_end) }
    proof band.is_unbroken(source_end)
    for target_end in row.low..row.high + 1 {
      invariant places.size == row.first_node + target_end - row.low <= edges.size + 1
      invariant every node in row.first_node..places.size {
        places[node].source == source_end and places[node].target == node - row.first_node + row.low
      }

      invariant are_reached(places.size, edges)

      place = Place { source: source_end, target: target_end }
      add_edges(
        edit edges,
        rows,
        place,
        row.node(target_end),
        max_group,
        max_target,
        proof_only(places),
      )
      spec places = places + [place]
    }

    node_count = row.node(row.high) + 1
    rows.push(row)
  }

  Lattice { source_size, target_size, node_count, edges, places: proof_only(places) }
}

// Adds the edges that lead from the earlier rows to a new node, which stands for `end`.
fn add_edges(
  edit edges: List<Edge>,
  rows: [Row],
  end: Place,
  node: Size,
  max_source: Positive,
  max_target: Size,
  places: ProofOnly<List<Place>>,
) {
  require rows.size == end.source >= 1
  proved require node == places.size, every at, row in rows { row.is_at(at, places) }
  claim (old edges).is_prefix_of(edges)
  claim every i in old edges.size..edges.size {
    edges[i].to == node
      and edges[i].joins(places + [end])
      and edges[i].is_within(end.source, end.target)
  }

  claim if rows[end.source - 1].low <= end.target <= rows[end.source - 1].high + max_target {
    edges.size > old edges.size
  }

  for group_size in 1..min(max_source, end.source) + 1 {
    invariant if group_size > 1
        and rows[end.source - 1].low <= end.target <= rows[end.source - 1].high + max_target {
      edges.size > old edges.size
    }

    source = Group { start: end.source - group_size, end: end.source }
    before = rows[source.start]
    (shortest, longest) = if group_size == 1 { (0, max_target) } else { (1, 1) }
    first_start = max(before.low, end.target - longest)
    for start in first_start..min(before.high, end.target - shortest) + 1 {
      edges.push(Edge {
        from: before.node(start),
        to: node,
        source,
        target: Group { start, end: end.target },
      })
    }
  }
}

// In the two methods below, `log_weights` has the logarithm of each edge's weight, and a path's
// weight is the product of its edges' weights.

// Returns the indexes of the edges along the heaviest path, in order.
pub fn Lattice.best_path(self, log_weights: [F64]) -> List<Size> {
  require log_weights.size == @edges.size
  claim result.size > 0 and every index in result { index < @edges.size }
  claim every i in 1..result.size { @edges[result[i - 1]].meets(@edges[result[i]]) }

  var best = List.filled(@node_count, 0.0), arrival = List<Size?>.filled(@node_count, none)
  for index, edge in @edges {
    invariant every node, last in arrival {
      if last is some(i) { i < @edges.size and @edges[i].to == node }
    }

    weight = best[edge.from] + log_weights[index]
    if arrival[edge.to] is none or weight > best[edge.to] {
      best[edge.to] = weight
      arrival[edge.to] = index
    }
  }

  var path = List<Size>(), node = @node_count - 1
  while node > 0 {
    invariant if path.last() is some(next) { @edges[next].from == node } else { node > 0 }
    invariant every i in 1..path.size { @edges[path[i]].meets(@edges[path[i - 1]]) }
    decreases node

    index = arrival[node] else never
    path.push(index)
    node = @edges[index].from
  }

  path.reversed()
}

// Returns, for each edge, the chance that it's on a path that was drawn in proportion to the paths'
// weights. This is the forward-backward algorithm.
pub fn Lattice.edge_chances(self, log_weights: [F64]) -> List<F64> {
  require log_weights.size == @edges.size
  claim result.size == @edges.size

  // Going forward, find each edge's share of all the weight that arrives at its node. The totals
  // are kept as logarithms, since a long pair's would underflow.
  var log_total = List.filled(@node_count, 0.0), chances = List.filled(@edges.size, 0.0), end = 0
  for node in 1..@node_count {
    start = end
    var heaviest = -F64.infinity(), total = 0.0
    while end < @edges.size and @edges[end].to == node {
      chances[end] = log_total[@edges[end].from] + log_weights[end]
      heaviest = max(heaviest, chances[end])
      end += 1
    }

    for edit chance in chances[start..end] {
      chance = (chance - heaviest).exp()
      total += chance
    }

    for edit chance in chances[start..end] { chance /= total }
    log_total[node] = heaviest + total.ln()
  }

  // Going backward, divide the chance of visiting each node among its edges, by those shares.
  var visits = List.filled(@node_count, 0.0)
  visits[@node_count - 1] = 1.0
  for index, edge in reverse @edges {
    chances[index] *= visits[edge.to]
    visits[edge.from] += chances[index]
  }

  chances
}
