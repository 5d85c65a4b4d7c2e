// Finds the rows whose target lacks a word of the source, and aligns them.
//
// The aligner has to account for the word that isn't there, so it would spread the other words'
// letters over it. Here each word that's kept is aligned as it is alone.

import ./aligner { Cut }
import ./alone { Alone }
import ./fit
import ./kept { Kept }
import ./lists { has_no_repeats }
import ./numbers { Positive }
import ./pieces {
  Pair, Piece, are_learnable, covers, name_of, once_each, sources, spelling_of, targets,
}
import ./row_kinds { AlignedRow, RowKind }
import ./scripts
import ./separators { Dividers, Separators, Span }

// Returns the folded pairs whose target is just some of the source's words, each as it's spelled
// alone. Padded pairs are already set aside, so they have no part in this.
pub fn rows_that_lack_a_word(
  pairs: [Pair],
  separators: Separators,
  max_group: Positive,
  rounds: Positive,
) -> Map<Pair, List<Piece>> {
  proved require every pair in pairs { not pair.source.is_empty() }
  claim every pair, alignment in result {
    covers(alignment, pair.source, pair.target) and are_learnable(alignment)
  }

  claim every pair, _ in result { separators.surplus(pair) > 0 }

  if pairs.all(pair => separators.surplus(pair) <= 0) { return Map() }
  tidy = once_each(pairs.filter(pair => not pair.is_padded()))
  dividers = Dividers(tidy, separators)
  shorter = tidy.filter(pair => separators.surplus(pair) > 0 and dividers.likely_surplus(pair) > 0)
  if shorter.is_empty() { return Map() }
  even = learned_alone(tidy.filter(pair => dividers.likely_surplus(pair) == 0), max_group, rounds)
  var alone = WordAlignments(), found = Map<Pair, List<Piece>>()
  for pair in shorter {
    for span in separators.words(pair.source) {
      word = span.of(pair.source)
      if not alone.has(word) { alone[word] = even.alignments(word) }
    }

    alignment = alignment_of(pair, dividers, alone, max_group, rounds) else continue
    found[pair] = alignment
  }

  found
}

// Learns just enough from these different pairs to spell single words. Any that are in the wrong
// script are left out, since they mustn't change what's learned from the others.
fn learned_alone(pairs: [Pair], max_group: Positive, rounds: Positive) -> Alone {
  proved require every pair in pairs { not pair.source.is_empty() }
  proved require has_no_repeats(pairs), pairs.size < 1 << 32

  wrong = scripts.misplaced(pairs)
  others = pairs.filter(pair => not wrong.has(pair))
  alignments = aligner.align(others, max_group, rounds)
  fits = fit.fits(alignments, [], Kept(others))
  Alone(List.filled_by(others.size, i => AlignedRow {
    kind: RowKind.by_fit(fits[i].bits),
    alignment: alignments[i],
  }))
}

// The alignments that each word of the sources gets alone.
type WordAlignments = Map<Text, List<List<Piece>>>

// If the row lacks a word, returns its alignment.
fn alignment_of(
  pair: Pair,
  dividers: Dividers,
  alone: WordAlignments,
  max_group: Positive,
  rounds: Positive,
) -> List<Piece>? {
  proved require not pair.source.is_empty()
  proved require every _, alignments in alone {
    every alignment in alignments { are_learnable(alignment) }
  }

  claim if result is some(alignment) {
    covers(alignment, pair.source, pair.target) and are_learnable(alignment)
  }

  // A hyphen that's inside some rows' words may still be between this one's.
  kept = try (kept_words(pair, dividers.named, dividers.likely, alone)
    else kept_words(pair, dividers.named, dividers.possible, alone))
  var alignment = List<Piece>()
  parts = parts_of(pair, kept)
  for at, part in parts {
    invariant sources(alignment) == sources(parts[..at])
    invariant targets(alignment) == targets(parts[..at])
    invariant are_learnable(alignment)

    usual = alone.get(part.source)?.first_where(each => {
      name_of(each) == part.source and spelling_of(each) == part.target
    })

    by_itself = Pair { source: part.source, target: part.target }
    alignment.extend(usual else aligner.align([by_itself], max_group, rounds)[0])
  }

  alignment
}

// A word of the source, and the word of the target that spells it.
data KeptWord { source: Span, target: Span }

spec fn are_in_order(kept: [KeptWord], pair: Pair) -> Bool {
  every i, word in kept {
    word.source.is_in(pair.source)
      and word.target.is_in(pair.target)
      and (i == 0 or kept[i - 1].target.end <= word.target.start)
  }
}

// Returns the words that the row keeps, if they make up its target and another is left over.
fn kept_words(
  pair: Pair,
  in_source: Separators,
  in_target: Separators,
  alone: WordAlignments,
) -> List<KeptWord>? {
  claim if result is some(kept) { are_in_order(kept, pair) }

  (words, spelled) = (in_source.words(pair.source), in_target.words(pair.target))
  if not 0 < spelled.size < words.size { return none }

  // Taking the earliest word that fits leaves the most for the rest of the target.
  var kept = List<KeptWord>()
  for source in words {
    invariant kept.size <= spelled.size
      and every i, word in kept { word.source.is_in(pair.source) and word.target == spelled[i] }

    target = spelled.get(kept.size) else break
    alignments = alone.get(source.of(pair.source)) else continue
    if alignments.any(each => is_one_word(spelling_of(each), target.of(pair.target), in_target)) {
      kept.push(KeptWord { source, target })
    }
  }

  if kept.size == spelled.size { kept } else { none }
}

// Whether the spelling is just this word, as "ср." is "ср".
fn is_one_word(spelling: Str, word: Str, separators: Separators) -> Bool {
  separators.words(spelling) is [only] and only.of(spelling) == word
}

// Cuts the pair at each edge of a kept word, so long as every part has some of the source.
fn parts_of(pair: Pair, kept: [KeptWord]) -> List<Piece> {
  proved require not pair.source.is_empty(), are_in_order(kept, pair)
  claim covers(result, pair.source, pair.target) and are_learnable(result)

  var cuts = List<Cut>()
  for at, KeptWord { source, target } in kept {
    invariant if cuts.last() is some(last) { at > 0 and last.target <= kept[at - 1].target.end }

    if (cuts.last()?.source else 0) < source.start < pair.source.size {
      cuts.push(Cut { source: source.start, target: target.start })
    }

    if (cuts.last()?.source else 0) < source.end < pair.source.size {
      cuts.push(Cut { source: source.end, target: target.end })
    }
  }

  aligner.cut(pair, cuts)
}
