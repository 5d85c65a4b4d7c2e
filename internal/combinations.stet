// Finds the likeliest ways to make several choices that don't depend on each other.
//
// It keeps only the likeliest few combinations after each choice, so its work is proportional to
// the number of choices.

import ./numbers { Positive }

// `picks` has an option's index for each choice. `share` is the combination's part of the
// probability of all that were returned.
pub data Combination { picks: List<Size>, share: F64 }

// Adds the option `pick` to the partial that's at index `parent` in the beam before.
type Partial { parent: Size, pick: Size, log_weight: F64 }

// Each choice is the weights of its options, heaviest first. Returns up to `width` combinations,
// likeliest first. The first of them picks every first option, even in a tie.
pub fn likeliest(choices: [List<F64>], width: Positive) -> List<Combination> {
  var beams: List<List<Partial>> = [[Partial { parent: 0, pick: 0, log_weight: 0.0 }]]
  for at, weights in choices { beams.push(extended(beams[at], weights, width)) }

  last = beams[choices.size]
  weights = last.map(partial => (partial.log_weight - last[0].log_weight).exp())
  total = weights.sum()
  List.filled_by(last.size, i => Combination { picks: traced(beams, i), share: weights[i] / total })
}

fn extended(beam: [Partial], weights: [F64], width: Positive) -> List<Partial> {
  var extensions = List<Partial>()
  for parent, partial in beam {
    // Each earlier parent is at least as likely with each earlier option, so they'd fill the beam.
    for pick, weight in weights.first_items(width / (parent + 1)) {
      extensions.push(Partial { parent, pick, log_weight: partial.log_weight + weight.ln() })
    }
  }

  extensions[1..].sort_by(partial => -partial.log_weight)
  extensions.truncate(width)
  extensions
}

// Follows a partial in the last beam back to the first choice.
fn traced(beams: [List<Partial>], last: Size) -> List<Size> {
  var picks = List.filled(beams.size - 1, Size(0)), index = last
  for at in reverse 1..beams.size {
    picks[at - 1] = beams[at][index].pick
    index = beams[at][index].parent
  }

  picks
}
