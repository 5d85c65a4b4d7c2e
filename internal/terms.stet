// The terms that the public claims in translit.stet are written in. Callers' proofs can use them.

part of translit

// ---- What a model has learned ----

// Whether the model is the one for these pairs.
pub spec fn Model.has_learned(self, pairs: [Pair]) -> Bool {
  @training_pairs() == pairs
    and (every character: Char {
      @has_seen(character) == any pair in pairs { pair.source.char_list().has(character) }
    })
    and (every pair in pairs {
      @usual_pair(pair.source) is some(usual)
        and usual.source == pair.source
        and times_given(usual, pairs) >= times_given(pair, pairs)
    })
    and (every pair in pairs { @has_example_of(pair) })
    and (every piece in @correspondences() { @learned_from(pairs, piece) })
    and (every pair in pairs { not @lacks_a_word(pair) or @has_fewer_words_in_target(pair) })
    and every pair in pairs {
      if @is_exact() {
        @is_in_wrong_script(pair) == script_rule.is_misplaced(pair, different(pairs))
      } else if pair.is_padded() or @lacks_a_word(pair) {
        @is_set_aside(pair)
      } else {
        @is_in_wrong_script(pair) == script_rule.is_misplaced(
          pair,
          different(pairs.filter(each => not each.is_padded() and not @lacks_a_word(each))),
        )
      }
    }
}

pub spec fn Model.is_exact(self) -> Bool { @written is none }

// The pairs that were given to `learn`.
pub spec fn Model.given_pairs(self) -> [Pair] {
  if @written is some(written) { written.pairs } else { @pairs }
}

// The same, but folded if names are taken as written.
pub spec fn Model.training_pairs(self) -> [Pair] { @pairs }

pub spec fn Model.has_seen(self, character: Char) -> Bool { @alphabet.has(character) }

// The pair whose spelling comes first for this name, if it's a training name.
pub spec fn Model.usual_pair(self, name: Str) -> Pair? {
  (try (try @examples.get(name)).first()).pair
}

// The different training pairs that have this name: the commonest first, and in a tie the earliest.
pub spec fn Model.recorded_pairs(self, name: Str) -> [Pair] {
  claim every pair: Pair {
    result.has(pair) == (@training_pairs().has(pair) and pair.source == name)
  }

  claim every j in 0..result.size {
    every i in 0..j { outranks(result[i], result[j], @training_pairs()) }
  }

  examples = @examples.get(name) else return []
  examples.map(example => example.pair)
}

// Whether `pair` was given more often than `other`, or as often and earlier.
pub spec fn outranks(pair: Pair, other: Pair, pairs: [Pair]) -> Bool {
  lead = times_given(pair, pairs) - times_given(other, pairs)
  lead > 0 or (lead == 0 and first_given(pair, pairs) < first_given(other, pairs))
}

pub spec fn times_given(pair: Pair, pairs: [Pair]) -> Int { pairs.count(each => each == pair) }

pub spec fn first_given(pair: Pair, pairs: [Pair]) -> Int {
  pairs.find_where(each => each == pair) else pairs.size
}

pub spec fn Model.has_example(self, example: Example) -> Bool { is_listed(example, @examples) }

pub spec fn Model.has_example_of(self, pair: Pair) -> Bool {
  @examples.get(pair.source) is some(examples) and any example in examples { example.pair == pair }
}

// Whether the piece is in this model's alignment of one of the pairs.
pub spec fn Model.learned_from(self, pairs: [Pair], piece: Piece) -> Bool {
  any _, examples in @examples {
    any example in examples { pairs.has(example.pair) and example.alignment.has(piece) }
  }
}

// Whether the example is listed under its name.
spec fn is_listed(example: Example, named: Map<Text, List<Example>>) -> Bool {
  named.get(example.pair.source) is some(listed) and includes(listed, example)
}

spec fn includes(examples: [Example], example: Example) -> Bool {
  any each in examples { identical(each, example) }
}

// ---- The kinds of row ----

// Whether the pair is in the wrong script, or names are taken as written and it's padded or lacks a
// word.
pub spec fn Model.is_set_aside(self, pair: Pair) -> Bool { @aside.has(pair) }

pub spec fn Model.is_in_wrong_script(self, pair: Pair) -> Bool {
  @is_set_aside(pair) and (@is_exact() or not (pair.is_padded() or @lacks_a_word(pair)))
}

// Whether the pair was found to lack a word, when names are taken as written.
pub spec fn Model.lacks_a_word(self, pair: Pair) -> Bool { set_aside.lacks_a_word(pair, @aside) }

pub spec fn Model.has_fewer_words_in_target(self, pair: Pair) -> Bool {
  @written is some(written) and written.separators.surplus(pair) > 0
}

// Whether each of these pieces is in the alignment of a pair that isn't set aside. With exact
// names, those are just the pairs in the right script.
pub spec fn Model.are_in_right_script(self, alignment: [Piece]) -> Bool {
  every piece in alignment { is_from_other_rows(piece, @examples, @aside) }
}

spec fn is_from_other_rows(piece: Piece, named: Map<Text, List<Example>>, aside: SetAside) -> Bool {
  any _, examples in named {
    any example in examples { not aside.has(example.pair) and example.alignment.has(piece) }
  }
}

// Whether each of these pieces is in the alignment of a pair whose fit is 0 or more.
pub spec fn Model.are_trusted(self, alignment: [Piece]) -> Bool {
  every piece in alignment { is_trusted(piece, @examples) }
}

spec fn is_trusted(piece: Piece, named: Map<Text, List<Example>>) -> Bool {
  any _, examples in named {
    any example in examples { example.fit >= 0.0 and example.alignment.has(piece) }
  }
}

// ---- Suspects ----

// Whether these are all the examples whose fit is below `min_fit`, once each.
pub spec fn Model.are_suspects(self, suspects: [Example], min_fit: F64) -> Bool {
  suspects.all_distinct(suspect => suspect.pair)
    and (every _, examples in @examples {
      every example in examples {
        if example.fit < min_fit { includes(suspects, example) }
      }
    })
    and (every suspect in suspects {
      @has_example(suspect)
        and suspect.has_its_rows(@training_pairs())
        and is_aligned(suspect, @correspondences())
    })
    and every pair in @training_pairs() {
      if @is_set_aside(pair) and min_fit >= 0.0 {
        any suspect in suspects {
          suspect.pair == pair and suspect.odd_pieces == suspect.alignment
        }
      }
    }
}

// Whether the example has one of these pairs and its rows, and an alignment that covers it.
pub spec fn Example.is_shown_as_in(self, pairs: [Pair]) -> Bool {
  @has_its_rows(pairs) and covers(@alignment, @pair.source, @pair.target)
}

// Whether the example's alignment covers its pair, with learned pieces alone.
pub spec fn is_aligned(example: Example, learned: [Piece]) -> Bool {
  covers(example.alignment, example.pair.source, example.pair.target)
    and not example.pair.target.is_empty()
    and every piece in example.alignment { learned.has(piece) }
}

pub spec fn Example.has_its_rows(self, pairs: [Pair]) -> Bool { are_rows_of(@pair, @rows, pairs) }

// Whether these are all the indexes of the pair, in order, and there's at least one.
pub spec fn are_rows_of(pair: Pair, rows: [Size], pairs: [Pair]) -> Bool {
  rows.size == times_given(pair, pairs) > 0
    and are_increasing(rows)
    and (every row in rows { pairs.get(row) == pair })
    and every row, each in pairs {
      each != pair or any listed in rows { listed == row }
    }
}

// ---- Candidates ----

pub spec fn are_distinct(candidates: [Candidate]) -> Bool {
  every i in 0..candidates.size {
    every j in 0..i { candidates[i].spelling != candidates[j].spelling }
  }
}

pub spec fn differ_beyond_case(candidates: [Candidate]) -> Bool {
  every i in 0..candidates.size {
    every j in 0..i {
      if folded(candidates[i].spelling) returns a and folded(candidates[j].spelling) returns b {
        a != b
      }
    }
  }
}

// Whether the candidate's alignment covers the name and the spelling, with learned pieces alone.
pub spec fn Model.explains(self, candidate: Candidate, name: Str) -> Bool {
  covers(candidate.alignment, name, candidate.spelling)
    and every piece in candidate.alignment { @correspondences().has(piece) }
}

pub spec fn Candidate.is_record_of(self, pair: Pair, pairs: [Pair]) -> Bool {
  @spelling == pair.target and @basis is :recorded(times) and times == times_given(pair, pairs)
}

// Whether the alignment covers the name and the spelling, and a copied piece stands for itself.
pub spec fn Candidate.is_written_for(self, name: Str) -> Bool {
  covers(@alignment, name, @spelling)
    and not @spelling.is_empty()
    and every piece in @alignment { not piece.is_copied or piece.target == piece.source }
}

// An exact name's recorded spellings and then its predictions, with no style and no limit.
pub spec fn Model.unstyled(self, name: Str, beam_width: Positive) -> [Candidate] {
  claim every candidate in result { @explains(candidate, name) }

  @recorded(name) + (@predicted(name, beam_width) catch _ { List<Candidate>() })
}

// Whether this is the other candidate, with the style's replacements and no other change.
pub spec fn Candidate.is_restyled(self, plain: Candidate, style: [Replacement]) -> Bool {
  identical(@basis, plain.basis)
    and @spelling.bytes == targets(@alignment)
    and house_style.is_restyled(@alignment, plain.alignment, style)
}

// ---- Refusals ----

// Why the name is refused, if it is.
pub spec fn Model.refusal(self, name: Str, beam_width: Positive) -> SuggestError? {
  if name.is_empty() { return :empty_name }
  if @written is some(written) {
    _ = @proposals(written, name, beam_width) catch error { return error }
    return none
  }

  unseen = @unseen_in(name)
  if not unseen.is_empty() { return :unseen(unseen) }
  predicted = @predicted(name, beam_width) catch error { return error }
  if predicted.is_empty() and @recorded(name).is_empty() { :silent } else { none }
}

// Whether these are learned pieces whose sources make up the name.
pub spec fn Model.makes_up(self, alignment: [Piece], name: Str) -> Bool {
  sources(alignment) == name.bytes and every piece in alignment { @correspondences().has(piece) }
}

// Whether any learned pieces do.
pub spec fn Model.can_spell(self, name: Str) -> Bool {
  @spellers.of_all().can_spell(name.bytes, whole_name)
}

// Whether learned pieces make up the name as far as the character at this index, and no further.
pub spec fn Model.is_stuck_at(self, name: Str, index: Size) -> Bool {
  any offset in 0..name.size {
    @spellers.of_all().stops_at(name.bytes, offset, whole_name)
      and name.bytes[..offset].char_count() == index
  }
}

// Whether no source had the character in any case, and it's not a separator either.
pub spec fn Model.is_unseen_in_any_case(self, character: Char) -> Bool {
  not @has_seen(folded_char(character))
    and not (@written is some(written) and written.separators.has(character))
}
