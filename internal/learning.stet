// Builds a model from the pairs: it sets some rows aside, aligns the others, works out their fits,
// and makes the spellers. The fits then say which rows are suspects.

part of translit

fn learned(pairs: [Pair], options: Options, take written: Written?) -> Model {
  proved require every pair in pairs { not pair.source.is_empty() and not pair.target.is_empty() }
  proved require if written is some(given) { given.has_variants_of(pairs) }
  claim identical(result.written, old written) and result.has_learned(pairs)

  aside = if written is some(given) {
    set_aside.of_every_kind(pairs, given.separators, options.max_group, options.rounds)
  } else {
    set_aside.in_wrong_script(pairs, options.max_group, options.rounds)
  }

  model = model_of(pairs, aside, aligned_examples(pairs, aside, options), written)
  proof model.knows_its_usual_pairs()
  model
}

// A pair that's repeated is aligned once, so that a common name doesn't outvote the others, and a
// mistake doesn't vouch for itself.
fn aligned_examples(pairs: [Pair], aside: SetAside, options: Options) -> List<Example> {
  proved require every pair in pairs { not pair.source.is_empty() and not pair.target.is_empty() }
  proved require are_set_aside(aside)
  claim are_examples_of(pairs, aside, result)

  rows = rows_by_pair(pairs)
  other_pairs = rows.keys().filter(pair => not aside.has(pair))
  aside_pairs = rows.keys().filter(pair => aside.has(pair))
  prove has_no_repeats(other_pairs) and has_no_repeats(aside_pairs)
  together = aligner.align(other_pairs, options.max_group, options.rounds)
  apart = aside_pairs.map(pair => aside[pair].alignment)
  (distinct_pairs, alignments) = (other_pairs + aside_pairs, together + apart)

  prove has_no_repeats(distinct_pairs)

  // The prover finds this by itself, but slowly.
  prove every pair in distinct_pairs { pairs.has(pair) }

  fits = fit.fits(together, apart, Kept(other_pairs))
  examples = List.filled_by(distinct_pairs.size, i => Example {
    pair: distinct_pairs[i],
    rows: rows[distinct_pairs[i]],
    alignment: alignments[i],
    fit: fits[i].bits,
    odd_pieces: fits[i].odd_pieces,
  })

  prove every pair in pairs { distinct_pairs.has(pair) }
  prove every pair in pairs {
    any example in examples { example.pair == pair }
  }

  prove examples.all_distinct(example => example.pair)
  prove every example in examples { example.has_its_rows(pairs) }
  prove examples.all_distinct(example => example.first_row())
  examples.sorted_by(example => example.rows[0])
}

fn rows_by_pair(pairs: [Pair]) -> Map<Pair, List<Size>> {
  claim every pair: Pair { result.has(pair) == pairs.has(pair) }
  claim every pair, rows in result { are_rows_of(pair, rows, pairs) }

  var rows = Map<Pair, List<Size>>()
  for row, pair in pairs {
    invariant every each: Pair { rows.has(each) == pairs[..row].has(each) }
    invariant every each, found in rows { are_rows_of(each, found, pairs[..row]) }

    rows.get_or_insert(pair, []).push(row)
  }

  rows
}

fn model_of(pairs: [Pair], aside: SetAside, examples: [Example], take written: Written?) -> Model {
  proved require are_set_aside(aside), are_examples_of(pairs, aside, examples)
  proved require if written is some(given) { given.has_variants_of(pairs) }
  claim result.pairs == pairs and identical(result.aside, aside)
  claim identical(result.written, old written)
  claim every character: Char {
    result.has_seen(character) == any pair in pairs { pair.source.char_list().has(character) }
  }

  claim every piece in result.correspondences() { result.learned_from(pairs, piece) }

  alphabet = Set.of(pairs.flat_map(pair => pair.source.char_list()))
  prove every example in examples {
    every piece in example.alignment {
      every character in piece.source.char_list() { alphabet.has(character) }
    }
  } by {
    pieces.same_characters(example.alignment, example.pair.source)
  }

  rows = examples.map(example => AlignedRow {
    kind: aside.get(example.pair)?.kind else RowKind.by_fit(example.fit),
    alignment: example.alignment,
  })

  named = by_name(examples)
  prove every i, example in examples {
    is_listed(example, named)
      and rows[i].alignment == example.alignment
      and rows[i].kind.is_up_to(:doubtful) == not aside.has(example.pair)
      and rows[i].kind.is_up_to(:unflagged) == (example.fit >= 0.0)
  }

  prove every piece: Piece { is_used(piece, rows, :unflagged) == is_trusted(piece, named) }
  prove every piece: Piece {
    is_used(piece, rows, :doubtful) == is_from_other_rows(piece, named, aside)
  }

  spellers = Spellers(rows)
  separators = written?.separators else Separators("")
  (unflagged, doubtful) = (alignments_of(rows, :unflagged), alignments_of(rows, :doubtful))
  respelled = respelled_rows(unflagged, doubtful, separators, spellers.up_to(:unflagged))
  Model {
    written,
    pairs: proof_only(pairs),
    aside: proof_only(aside),
    examples: named,
    alphabet,
    spellers,
    lettered: Lettered(unflagged, respelled, separators),
    changes: Changes(respelled, separators),
  }
}

fn by_name(examples: [Example]) -> Map<Text, List<Example>> {
  proved require are_in_order_given(examples)
  claim every _, named in result { are_ranked(named) }
  claim every name, named in result {
    every example in named { example.pair.source == name and includes(examples, example) }
  }

  claim every example in examples { is_listed(example, result) }

  var named = Map<Text, List<Example>>()
  commonest_first = examples.sorted_by(each => -each.rows.size)
  for at, example in commonest_first {
    invariant every _, listed in named { are_ranked(listed) }
    invariant every done in commonest_first[..at] { is_listed(done, named) }
    invariant every _, listed in named {
      every earlier in listed {
        every later in commonest_first[at..] { earlier.comes_before(later) }
      }
    }

    named.get_or_insert(example.pair.source, []).push(example)
    prove is_listed(example, named)
  }

  named
}

fn Model.examples_below(self, min_fit: F64) -> List<Example> {
  claim every suspect in result { suspect.fit < min_fit }
  claim every i in 1..result.size { result[i - 1].fit <= result[i].fit }
  claim @are_suspects(result, min_fit)

  var suspects = List<Example>()
  for _, examples in @examples {
    invariant every suspect in suspects {
      @has_example(suspect) and not _rest.has(suspect.pair.source)
    }

    invariant suspects.all_distinct(suspect => suspect.pair)

    prove examples.all_distinct(example => example.pair)
    below = examples.filter(example => example.fit < min_fit)
    prove below.all_distinct(example => example.pair)
    suspects.append(below)
  }

  suspects.sort_by(example => example.fit)
  suspects
}
