// Finds the likeliest ways to make several choices that don't depend on each other.
//
// It keeps only the likeliest few combinations after each choice, so its work is proportional to
// the number of choices.

import ./numbers { Positive }

// `picks` has an option's index for each choice. `share` is the combination's part of the
// probability of all that were returned.
pub data Combination { picks: List<Size>, share: F64 }

// Adds the option `pick` to the partial that's at index `parent` in the beam before.
type Partial { parent: Size, pick: Size, log_weight: F64 }

// Each choice is the weights of its options, heaviest first. Returns up to `width` combinations,
// likeliest first. The first of them picks every first option, even in a tie.
pub fn likeliest(choices: [List<F64>], width: Positive) -> List<Combination> {
  proved require every weights in choices { not weights.is_empty() }
  claim 1 <= result.size <= width
  claim every each in result { are_picks_from(each.picks, choices) }
  claim every pick in result[0].picks { pick == 0 }

  var beams: List<List<Partial>> = [[Partial { parent: 0, pick: 0, log_weight: 0.0 }]]
  for at, weights in choices {
    invariant 1 <= beams[at].size <= width

    beams.push(extended(beams[at], weights, width))
  }

  last = beams[choices.size]
  weights = last.map(partial => (partial.log_weight - last[0].log_weight).exp())
  total = weights.sum()
  List.filled_by(last.size, i => Combination {
    picks: traced(beams, i, choices),
    share: weights[i] / total,
  })
}

fn extended(beam: [Partial], weights: [F64], width: Positive) -> List<Partial> {
  proved require not beam.is_empty(), not weights.is_empty()
  claim result.size <= width and follows(result, beam.size, weights.size)

  var extensions = List<Partial>()
  for parent, partial in beam {
    invariant if parent == 0 {
      extensions.is_empty()
    } else {
      follows(extensions, beam.size, weights.size)
    }

    // Each earlier parent is at least as likely with each earlier option, so they'd fill the beam.
    for pick, weight in weights.first_items(width / (parent + 1)) {
      extensions.push(Partial { parent, pick, log_weight: partial.log_weight + weight.ln() })
    }
  }

  extensions[1..].sort_by(partial => -partial.log_weight)
  extensions.truncate(width)
  extensions
}

// Follows a partial in the last beam back to the first choice.
fn traced(beams: [List<Partial>], last: Size, choices: [List<F64>]) -> List<Size> {
  proved require beams.size == choices.size + 1,
    are_traceable(beams, choices),
    last < beams[choices.size].size
  claim are_picks_from(result, choices)
  claim if last == 0 {
    every pick in result { pick == 0 }
  }

  var picks = List.filled(choices.size, Size(0)), index = last
  for at in reverse 0..choices.size {
    invariant if last == 0 {
      index == 0 and every pick in picks { pick == 0 }
    }

    picks[at] = beams[at + 1][index].pick
    index = beams[at + 1][index].parent
  }

  picks
}

pub spec fn are_picks_from(picks: [Size], choices: [List<F64>]) -> Bool {
  picks.size == choices.size and every i, pick in picks { pick < choices[i].size }
}

// Whether each partial has a parent and an option, and the first has the first of each.
spec fn follows(beam: [Partial], parents: Int, options: Int) -> Bool {
  beam.size > 0
    and beam[0].parent == 0
    and beam[0].pick == 0
    and every partial in beam { partial.parent < parents and partial.pick < options }
}

spec fn are_traceable(beams: [List<Partial>], choices: [List<F64>]) -> Bool {
  beams.size <= choices.size + 1
    and every at in 1..beams.size { follows(beams[at], beams[at - 1].size, choices[at - 1].size) }
}
