// Terms and lemmas for the proofs in translit.stet. No claim that a caller reads names them.

part of translit

// Whether there's one example for each different pair, aligned and in the order that they came.
spec fn are_examples_of(pairs: [Pair], aside: SetAside, examples: [Example]) -> Bool {
  are_in_order_given(examples)
    and (every pair in pairs {
      any example in examples { example.pair == pair }
    })
    and every example in examples {
      pairs.has(example.pair)
        and example.has_its_rows(pairs)
        and not example.pair.target.is_empty()
        and covers(example.alignment, example.pair.source, example.pair.target)
        and are_learnable(example.alignment)
        and (example.is_unsupported() or not aside.has(example.pair))
    }
}

spec fn Example.is_unsupported(self) -> Bool { @fit < 0.0 and @odd_pieces == @alignment }

spec fn Example.first_row(self) -> Int { @rows.first() else 0 }

spec fn Example.comes_before(self, other: Example) -> Bool {
  @rows.size > other.rows.size
    or (@rows.size == other.rows.size and @first_row() < other.first_row())
}

spec fn are_ranked(examples: [Example]) -> Bool {
  every j in 0..examples.size {
    every i in 0..j { examples[i].comes_before(examples[j]) }
  }
}

spec fn are_in_order_given(examples: [Example]) -> Bool {
  every j in 0..examples.size {
    every i in 0..j { examples[i].first_row() < examples[j].first_row() }
  }
}

proof fn Model.knows_its_usual_pairs(self) {
  claim every pair in @pairs {
    @usual_pair(pair.source) is some(usual)
      and usual.source == pair.source
      and times_given(usual, @pairs) >= times_given(pair, @pairs)
  }
}

proof fn Model.knows_its_own_spellings(self, name: Str) {
  claim every alignment: List<Piece> {
    if @makes_up(alignment, name) {
      @can_spell(name)
        and (targets(alignment).is_empty() or @spellers.of_all().can_sound(name.bytes, whole_name))
        and every character in name.char_list() { @has_seen(character) }
    }
  } by {
    @spellers.of_all().can_spell_sources(alignment)
    pieces.same_characters(alignment, name)
  }
}

proof fn Model.knows_its_right_script_spellings(self, name: Str) {
  claim every alignment: List<Piece> {
    if @are_in_right_script(alignment) and sources(alignment) == name.bytes {
      @makes_up(alignment, name)
        and (targets(alignment).is_empty()
          or @spellers.up_to(:doubtful).can_sound(name.bytes, whole_name))
    }
  } by {
    @spellers.up_to(:doubtful).can_spell_sources(alignment)
  }
}

proof fn Model.knows_its_trusted_spellings(self, name: Str) {
  claim every alignment: List<Piece> {
    if @are_trusted(alignment) and sources(alignment) == name.bytes {
      @makes_up(alignment, name)
        and (targets(alignment).is_empty()
          or @spellers.up_to(:unflagged).can_sound(name.bytes, whole_name))
    }
  } by {
    @spellers.up_to(:unflagged).can_spell_sources(alignment)
  }
}

spec fn Variant.is_of(self, key: Pair, pairs: [Pair]) -> Bool {
  letter_case.are_as_long(key, @pair) and are_rows_of(@pair, @rows, pairs)
}

spec fn Written.has_variants_of(self, pairs: [Pair]) -> Bool {
  every pair in pairs { @variants.has(pair) }
}

spec fn Model.can_use(self, written: Written) -> Bool { written.has_variants_of(@pairs) }

spec fn Written.can_unfold(self, example: Example) -> Bool {
  @variants.has(example.pair)
    and covers(example.alignment, example.pair.source, example.pair.target)
    and not example.pair.target.is_empty()
    and every piece in example.alignment { not piece.source.is_empty() }
}

spec fn Proposal.is_record_of(self, example: Example) -> Bool {
  @basis is :recorded(_) and capitals.is_draft_of(@draft, example.alignment)
}

spec fn Proposal.is_for(self, name: Str) -> Bool {
  sources(capitals.pieces_of(@draft)).char_count() == name.char_count()
    and full_names.has_sound(@draft)
    and every each in @draft { each.is_valid() }
}
