// Says how likely a piece is after the pieces that came before it, which is how the model knows
// about surroundings. What follows a piece matters too, since the next piece is judged after it.
//
// This is an n-gram model with interpolated Kneser-Ney smoothing. Pieces are known by number here.

// How many earlier pieces are looked at.
pub const history = 3

// What's taken from each count, and set aside for what hasn't been seen in that context. On real
// lists of names, this did better than the usual 0.7 or 0.8.
const discount = 0.9

// A context: the longest run of the latest pieces that training had, as an index into `runs`.
pub type State = Size

// The empty run, which is the context that says nothing.
pub const no_context: State = 0

// A run of pieces that training had. Its counts are floats, since they only go into probabilities.
type Run {
  length: Size,
  // The same run without its first piece.
  shorter: State,
  // For a run that can't be made longer, how often it was seen. For any other, how many different
  // pieces came before it.
  count: F64 = 0.0,
  // The total count of the runs that add one piece to this one, and how many of those there are.
  follower_total: F64 = 0.0,
  follower_kinds: F64 = 0.0,
}

pub type Contexts {
  runs: List<Run>,
  followers: Map<(State, Size), State>,
  // The number after the last piece's, which stands for the start or the end of a name.
  boundary: Size,
}
  claim @runs.size > start and @runs[no_context].length == 0 and @runs[start].length == 1
  claim every state, run in @runs {
    run.shorter <= max(state - 1, 0)
      and @runs[run.shorter].length == max(run.length - 1, 0) <= history
  }
  claim every key, run in @followers {
    key.0 < @runs.size and run < @runs.size and @runs[run].length == @runs[key.0].length + 1
  }

pub spec fn Contexts.has(self, state: State) -> Bool {
  state < @runs.size and @runs[state].length <= history
}

// The context at the start of a name.
pub const start: State = 1

// Each sequence is one name's pieces, whose numbers are less than `piece_count`.
pub fn Contexts.new(sequences: [List<Size>], piece_count: Size) -> Contexts {
  var contexts = Contexts {
    runs: [Run { length: 0, shorter: no_context }, Run { length: 1, shorter: no_context }],
    followers: Map(),
    boundary: piece_count,
  }

  for sequence in sequences {
    var state = start
    for piece in sequence + [piece_count] {
      state = contexts.state_of(contexts.observe(state, contexts.runs[state].length, piece))
    }
  }

  contexts
}

// Counts a piece after a run of this length, and returns the run that they make. Only the first
// sighting is passed on to the shorter context.
fn Contexts.observe(edit self, state: State, length: Size, piece: Size) -> State {
  require length <= history
  proved require @has(state), length == @runs[state].length
  claim result < @runs.size and @runs[result].length == length + 1
  claim @runs.size >= old @runs.size
  claim every i, run in old @runs { @runs[i].length == run.length }
  decreases length

  @runs[state].follower_total += 1.0
  if @followers.get((state, piece)) is some(known) {
    @runs[known].count += 1.0
    return known
  }

  // allow(deep-input): a context has at most `history` pieces.
  shorter = if length == 0 { no_context } else { @observe(@runs[state].shorter, length - 1, piece) }
  @runs[state].follower_kinds += 1.0
  @followers[(state, piece)] = @runs.size
  @runs.push(Run { length: length + 1, shorter, count: 1.0 })
  @runs.size - 1
}

fn Contexts.state_of(self, run: State) -> State {
  proved require run < @runs.size
  claim @has(result)

  if @runs[run].length > history { @runs[run].shorter } else { run }
}

pub data Step { probability: F64, next: State }

// Returns the probability that `piece` comes next, which is never zero, and the context after it.
pub fn Contexts.step(self, state: State, piece: Size) -> Step {
  proved require @has(state)
  claim @has(result.next)

  var probability = 0.0, set_aside = 1.0, longest: State? = none, context = state
  loop {
    decreases context

    run = @runs[context]
    if run.follower_total > 0.0 {
      if @followers.get((context, piece)) is some(seen) {
        probability += set_aside * (@runs[seen].count - discount) / run.follower_total
        longest = longest else seen
      }

      set_aside *= discount * run.follower_kinds / run.follower_total
    }

    // Each run's shorter one comes before it, until the empty run.
    if run.shorter >= context { break }
    context = run.shorter
  }

  Step {
    probability: probability + set_aside / F64(@boundary + 1),
    next: @state_of(longest else no_context),
  }
}

// Returns the probability that the name ends here.
pub fn Contexts.end_probability(self, state: State) -> F64 {
  proved require @has(state)

  @step(state, @boundary).probability
}
