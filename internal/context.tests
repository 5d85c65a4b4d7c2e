type Number = Int where 0 <= it < 3

fn state_after(contexts: Contexts, pieces: [Size]) -> State {
  var state = start
  for piece in pieces { state = contexts.step(state, piece).next }
  state
}

fn numbers(given: [Number]) -> List<Size> { List.filled_by(given.size, i => given[i]) }

test "a piece is likelier where it was seen before" {
  contexts = Contexts([[0, 1], [0, 1], [2, 3], [2, 3]], 4)
  after_zero = state_after(contexts, [0])
  expect contexts.step(after_zero, 1).probability > 5.0 * contexts.step(after_zero, 3).probability
  expect contexts.end_probability(state_after(contexts, [0, 1]))
    > 5.0 * contexts.end_probability(after_zero)
}

// Kneser-Ney as a textbook has it, straight from the names. -1 opens a name, and 3 ends it.
fn plain_probability(names: [List<Int>], before: [Int], piece: Int) -> F64 {
  lower = if before.is_empty() { 0.25 } else { plain_probability(names, before[1..], piece) }
  counts = List.filled_by(4, next => plain_count(names, before + [next]))
  if counts.sum() == 0 { return lower }
  kept = max(F64(counts[piece]) - discount, 0.0)
  (kept + discount * F64(counts.count(n => n > 0)) * lower) / F64(counts.sum())
}

fn plain_count(names: [List<Int>], run: [Int]) -> Int {
  if run.size > history or run[0] == -1 { return occurrences(names, run) }
  [-1, 0, 1, 2].count(first => occurrences(names, [first] + run) > 0)
}

fn occurrences(names: [List<Int>], run: [Int]) -> Int {
  var count = 0
  for name in names {
    for at in 0..=name.size - run.size { count += Int(name[at..at + run.size] == run) }
  }

  count
}

test "the probabilities are the textbook's, and add up to one" (
  sequences: List<List<Number>>,
  before: List<Number>,
) {
  contexts = Contexts(sequences.map(sequence => numbers(sequence)), 3)
  state = state_after(contexts, numbers(before))
  names = sequences.map(sequence => [-1] + sequence.map(n => Int(n)) + [3])
  opened = [-1] + before.map(n => Int(n))
  var total = 0.0
  for piece in 0..=3 {
    probability = contexts.step(state, piece).probability
    expect probability > 0.0
    expect (probability - plain_probability(names, opened.last_items(history), piece)).abs() < 1e-12
    total += probability
  }

  expect (total - 1.0).abs() < 1e-12
}
