import random

type Small = Int where 1 <= it <= 5

// Every path from a node to the last one, as the indexes of its edges.
fn paths_from(lattice: Lattice, node: Size) -> List<List<Size>> {
  if node == lattice.node_count - 1 { return [[]] }
  var paths = List<List<Size>>()
  for index, edge in lattice.edges {
    if edge.from != node { continue }
    for rest in paths_from(lattice, edge.to) { paths.push([index] + rest) }
  }

  paths
}

// Counts the alignments straight from the rule for a group's sizes.
fn count_alignments(source_size: Int, target_size: Int, max_group: Int) -> Int {
  if source_size <= 0 or target_size < 0 { return Int(source_size == 0 and target_size == 0) }
  var count = count_alignments(source_size - 1, target_size, max_group)
  for size in 1..=max_group {
    count += count_alignments(source_size - 1, target_size - size, max_group)
    if size > 1 {
      count += count_alignments(source_size - size, target_size - 1, max_group)
    }
  }

  count
}

fn covers(lattice: Lattice, path: [Size], source_size: Int, target_size: Int) -> Bool {
  var at = (0, 0)
  for index in path {
    edge = lattice.edges[index]
    if (edge.source.start, edge.target.start) != at { return false }
    at = (edge.source.end, edge.target.end)
  }

  at == (source_size, target_size)
}

test "the paths are the alignments" {
  (source_size, target_size, max_group) = (each(1..=5), each(1..=5), each(1..=3))
  lattice = Lattice(source_size, target_size, max_group)
  paths = paths_from(lattice, 0)
  expect not paths.is_empty()
  expect paths.all(path => covers(lattice, path, source_size, target_size))
  if target_size <= source_size * max_group {
    expect paths.size == count_alignments(source_size, target_size, max_group)
  }
}

test "the best path and the chances agree with trying every path" (
  source_size: Small,
  target_size: Small,
  seed: u32,
) {
  lattice = Lattice(source_size, target_size, 3)
  var rng = random.new(seed)
  weights = List.filled_by(lattice.edges.size, _ => -5.0 * rng.float())
  paths = paths_from(lattice, 0)
  best = paths.max_by(path => weight_of(path, weights)) else panic("there's always a path")
  expect lattice.best_path(weights) == best

  total = paths.sum(path => weight_of(path, weights))
  for index, chance in lattice.edge_chances(weights) {
    through = paths.filter(path => path.has(index)).sum(path => weight_of(path, weights))
    expect (chance - through / total).abs() < 1e-9
  }
}

fn weight_of(path: [Size], log_weights: [F64]) -> F64 {
  path.sum(index => log_weights[index]).exp()
}

test "a long or lopsided pair aligns, in a lattice of linear size" {
  (source_size, target_size) = each((1, 900), (900, 1), (7, 900), (900, 200), (900, 900))
  lattice = Lattice(source_size, target_size, 3)
  weights = List.filled(lattice.edges.size, -20.0)
  expect lattice.edges.size < 400 * max(source_size, target_size)
  expect covers(lattice, lattice.best_path(weights), source_size, target_size)

  // Each character of the source is in exactly one group, so nothing has underflowed.
  var characters = 0.0
  for index, chance in lattice.edge_chances(weights) {
    characters += chance * F64(lattice.edges[index].source.size())
  }

  expect (characters - F64(source_size)).abs() < 1e-6
}

test "an alignment may drift 32 characters from an even pace, and no more" {
  (source_size, target_size) = each((200, 200), (200, 310), (310, 200))
  drifts = Lattice(source_size, target_size, 3).edges
    .map(edge => edge.target.end - edge.source.end * target_size / source_size)
  expect drifts.min() == -32 and drifts.max() == 32
}
