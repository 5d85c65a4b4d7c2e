// Finds the rows that are set aside, and aligns them apart from the others, so that they have no
// say in what the others mean. row_kinds.stet has their three kinds.

import ./aligner
import ./lacking_words
import ./lists { different }
import ./numbers { Positive }
import ./pieces { Pair, Piece, are_learnable, covers, once_each }
import ./row_kinds { AlignedRow, RowKind }
import ./script_rule { is_misplaced }
import ./scripts
import ./separators { Separators }

pub type SetAside = Map<Pair, AlignedRow>

pub spec fn are_set_aside(aside: SetAside) -> Bool {
  every pair, row in aside {
    not row.kind.is_up_to(:doubtful)
      and covers(row.alignment, pair.source, pair.target)
      and are_learnable(row.alignment)
  }
}

pub spec fn lacks_a_word(pair: Pair, aside: SetAside) -> Bool { aside.get(pair)?.kind == :lacking }

// Returns the rows that are in the wrong script, which is the only kind that exact names have.
pub fn in_wrong_script(pairs: [Pair], max_group: Positive, rounds: Positive) -> SetAside {
  proved require every pair in pairs { not pair.source.is_empty() }
  claim are_set_aside(result) and every pair: Pair { not lacks_a_word(pair, result) }
  claim every pair in pairs { result.has(pair) == is_misplaced(pair, different(pairs)) }

  wrong = scripts.misplaced(once_each(pairs)).keys()
  var aside = SetAside()
  add(edit aside, :wrong_script, wrong, aligner.align(wrong, max_group, rounds))
  aside
}

// Returns the rows of all three kinds, given the folded pairs of names that are taken as written.
pub fn of_every_kind(
  pairs: [Pair],
  separators: Separators,
  max_group: Positive,
  rounds: Positive,
) -> SetAside {
  proved require every pair in pairs { not pair.source.is_empty() }
  claim are_set_aside(result)
  claim every pair in pairs {
    not lacks_a_word(pair, result) or separators.surplus(pair) > 0
  }

  claim every pair in pairs {
    if pair.is_padded() or lacks_a_word(pair, result) {
      result.has(pair)
    } else {
      result.has(pair) == is_misplaced(
        pair,
        different(pairs.filter(each => not each.is_padded() and not lacks_a_word(each, result))),
      )
    }
  }

  // A word that isn't in the target would be given its neighbors' letters.
  lacking = lacking_words.rows_that_lack_a_word(pairs, separators, max_group, rounds)

  // One stray space would teach that the space between two words is dropped, or doubled.
  padded = once_each(pairs.filter(pair => pair.is_padded()))
  rest = pairs.filter(each => not each.is_padded() and not lacking.has(each))
  var aside = in_wrong_script(rest, max_group, rounds)
  if not padded.is_empty() {
    others = once_each(rest.filter(pair => not aside.has(pair)))
    add(edit aside, :padded, padded, aligned_among(padded, others, max_group, rounds))
  }

  add(edit aside, :lacking, lacking.keys(), lacking.values())
  prove every pair: Pair { lacks_a_word(pair, aside) == lacking.has(pair) }
  prove rest == pairs.filter(each => not each.is_padded() and not lacks_a_word(each, aside))
  aside
}

fn add(edit aside: SetAside, kind: RowKind, pairs: [Pair], alignments: [List<Piece>]) {
  proved require are_set_aside(aside), not kind.is_up_to(:doubtful), alignments.size == pairs.size
  proved require every i, pair in pairs {
    covers(alignments[i], pair.source, pair.target) and are_learnable(alignments[i])
  }

  claim are_set_aside(aside)
  claim every pair: Pair {
    aside.get(pair)?.kind == if pairs.has(pair) { some(kind) } else { (old aside).get(pair)?.kind }
  }

  for at, pair in pairs { aside[pair] = AlignedRow { kind, alignment: alignments[at] } }
}

// This many pairs are enough to show what most letters mean, and are soon aligned again.
const enough_company = 1_000

// Aligns some pairs with the help of others. A few by themselves would be cut up anyhow.
fn aligned_among(
  pairs: [Pair],
  others: [Pair],
  max_group: Positive,
  rounds: Positive,
) -> List<List<Piece>> {
  proved require every pair in pairs { not pair.source.is_empty() }
  proved require every pair in others { not pair.source.is_empty() }
  claim result.size == pairs.size
  claim every i, pair in pairs { covers(result[i], pair.source, pair.target) }
  claim every alignment in result { are_learnable(alignment) }

  aligner.align(pairs + others.first_items(enough_company), max_group, rounds)[..pairs.size]
}
