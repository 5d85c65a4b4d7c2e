// Laws about learning and then suggesting. This file is only here for its proofs, and the package's
// users can't import it.

import ./internal/lists { different }
import ./internal/script_laws { Scripts }
import ./translit {
  Candidate, Example, Model, Options, Pair, Positive, Replacement, SuggestError, times_given,
}

// A training name is never refused, and gets first a spelling that was recorded for it at least as
// often as any other.
pub fn suggest_for_training_name(
  pairs: [Pair],
  options: Options,
  row: Size,
  limit: Positive,
  beam_width: Positive,
) -> List<Candidate> {
  require row < pairs.size, options.names is :exact
  require pairs.all(pair => not pair.source.is_empty() and not pair.target.is_empty())
  claim succeeds
  claim if succeeds {
    pairs.count(pair => pair.source == pairs[row].source and pair.target == result[0].spelling)
      >= times_given(pairs[row], pairs)
  }

  translit.learn(pairs, options).suggest(pairs[row].source, limit, beam_width)
}

// In a list between two scripts with up to a quarter of its different pairs swapped or copied, each
// of those is a suspect. `Scripts.are_spoiled` has the exact conditions.
pub fn suspects_of_spoiled_list(
  pairs: [Pair],
  options: Options,
  scripts: ProofOnly<Scripts>,
) -> List<Example> {
  proved require scripts.are_spoiled(different(pairs)), options.names is :exact
  claim if succeeds {
    every pair in pairs {
      scripts.is_good(pair) or any suspect in result { suspect.pair == pair }
    }
  }

  proof script_laws.finds_just_the_spoiled_rows(scripts, different(pairs))
  translit.learn(pairs, options).suspects()
}

fn refusal(
  model: Model,
  name: Str,
  limit: Positive,
  beam_width: Positive,
  style: [Replacement],
) -> SuggestError? {
  _ = model.suggest(name, limit, beam_width, style) catch error { return error }
  none
}

// A style never changes whether a name is refused, or why.
pub fn is_refused_alike(
  model: Model,
  name: Str,
  limit: Positive,
  beam_width: Positive,
  style: [Replacement],
) -> Bool {
  claim result

  refusal(model, name, limit, beam_width, style) == refusal(model, name, limit, beam_width, [])
}

// For an exact name, a style's first candidate is the usual one with the replacements made.
pub fn first_with_and_without_style(
  model: Model,
  name: Str,
  limit: Positive,
  beam_width: Positive,
  style: [Replacement],
) -> (Candidate, Candidate) {
  proved require model.is_exact()
  claim if succeeds { result.0.is_restyled(result.1, style) }

  (model.suggest(name, limit, beam_width, style)[0], model.suggest(name, limit, beam_width)[0])
}
