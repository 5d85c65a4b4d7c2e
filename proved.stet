// Laws about learning and then suggesting. This file is only here for its proofs, and the package's
// users can't import it.

import ./translit { Candidate, Model, Options, Pair, Positive, times_given }

// A training name is never refused, and gets first a spelling that was recorded for it at least as
// often as any other.
pub fn suggest_for_training_name(
  pairs: [Pair],
  options: Options,
  row: Size,
  limit: Positive,
  beam_width: Positive,
) -> List<Candidate> {
  require row < pairs.size
  require pairs.all(pair => not pair.source.is_empty() and not pair.target.is_empty())
  claim succeeds
  claim if succeeds {
    pairs.count(pair => pair.source == pairs[row].source and pair.target == result[0].spelling)
      >= times_given(pairs[row], pairs)
  }

  translit.learn(pairs, options).suggest(pairs[row].source, limit, beam_width)
}
