// Lists the ways to cut two spellings into corresponding groups of characters.
//
// A node stands for a number of characters of each spelling, and an edge takes one more group from
// each. So every path from the first node to the last is an alignment. A lattice depends only on
// the two lengths, and all the pairs with those lengths can share it.

import ./numbers { Positive }

// How far an alignment may run ahead of an even pace through the target, or behind it, in
// characters. No real name gets near this, but it keeps a very long pair from taking quadratic time
// and memory.
const max_drift = 32

// The characters from `start` up to `end`, which is left out.
pub data Span { start: Size, end: Size }

pub fn Span.size(self) -> Int { @end - @start }

pub data Edge { from: Size, to: Size, source: Span, target: Span }

// The edges are in order of the node that they lead to, which is always a later node than the one
// that they leave. Every node can be reached from node 0.
pub data Lattice { node_count: Size, edges: List<Edge> }

// The nodes for one position in the source. They stand for the target's positions `low..=high`.
type Row { first_node: Size, low: Size, high: Size }

fn Row.node(self, position: Size) -> Size { @first_node + position - @low }

// An edge joins one source character to a group of up to `max_group` target characters, which may
// be empty, or a group of source characters to one target character. Groups on both sides at once
// would let the learner memorize syllables instead of finding the letters in them.
pub fn Lattice.new(source_size: Positive, target_size: Size, max_group: Positive) -> Lattice {
  // Every pair has to align somehow, so a target that's too long for the limit stretches it.
  max_target = min(max(max_group, target_size.ceil_div(source_size)), target_size)

  var rows: List<Row> = [Row { first_node: 0, low: 0, high: 0 }]
  var lattice = Lattice { node_count: 1, edges: [] }
  for source_end in 1..=source_size {
    even_pace = source_end * target_size / source_size
    row = Row {
      first_node: lattice.node_count,
      low: max(
        max(0, even_pace - max_drift),
        target_size - (source_size - source_end) * max_target,
      ),
      high: min(min(target_size, even_pace + max_drift), source_end * max_target),
    }

    for target_end in row.low..=row.high {
      for group_size in 1..=min(max_group, source_end) {
        source = Span { start: source_end - group_size, end: source_end }
        before = rows[source.start]
        (shortest, longest) = if group_size == 1 { (0, max_target) } else { (1, 1) }
        first_start = max(before.low, target_end - longest)
        for start in first_start..=min(before.high, target_end - shortest) {
          lattice.edges.push(Edge {
            from: before.node(start),
            to: row.node(target_end),
            source,
            target: Span { start, end: target_end },
          })
        }
      }
    }

    lattice.node_count = row.node(row.high) + 1
    rows.push(row)
  }

  lattice
}

// In the two methods below, `log_weight` gives the logarithm of an edge's weight from its index,
// and a path's weight is the product of its edges' weights.

// Returns the indexes of the edges along the heaviest path, in order.
pub fn Lattice.best_path(self, log_weight: fn(Size) -> F64) -> List<Size> {
  var best = List.filled(@node_count, -F64.infinity()), arrival = List.filled(@node_count, 0)
  best[0] = 0.0
  for index, edge in @edges {
    weight = best[edge.from] + log_weight(index)
    if weight > best[edge.to] {
      best[edge.to] = weight
      arrival[edge.to] = index
    }
  }

  var path = List<Size>(), node = @node_count - 1
  while node > 0 {
    path.push(arrival[node])
    node = @edges[arrival[node]].from
  }

  path.reversed()
}

// Returns, for each edge, the chance that it's on a path that was drawn in proportion to the paths'
// weights. This is the forward-backward algorithm.
pub fn Lattice.edge_chances(self, log_weight: fn(Size) -> F64) -> List<F64> {
  // Going forward, find each edge's share of all the weight that arrives at its node. The totals
  // are kept as logarithms, since a long pair's would underflow.
  var log_total = List.filled(@node_count, 0.0), chances = List.filled(@edges.size, 0.0), end = 0
  for node in 1..@node_count {
    start = end
    var heaviest = -F64.infinity(), total = 0.0
    while end < @edges.size and @edges[end].to == node {
      chances[end] = log_total[@edges[end].from] + log_weight(end)
      heaviest = max(heaviest, chances[end])
      end += 1
    }

    for edit chance in chances[start..end] {
      chance = (chance - heaviest).exp()
      total += chance
    }

    for edit chance in chances[start..end] { chance /= total }
    log_total[node] = heaviest + total.ln()
  }

  // Going backward, divide the chance of visiting each node among its edges, by those shares.
  var visits = List.filled(@node_count, 0.0)
  visits[@node_count - 1] = 1.0
  for index, edge in reverse @edges {
    chances[index] *= visits[edge.to]
    visits[edge.from] += chances[index]
  }

  chances
}
