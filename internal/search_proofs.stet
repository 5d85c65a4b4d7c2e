// Terms and lemmas for the proofs in search.stet.

part of search

pub proof fn Speller.can_spell_sources(self, alignment: [Piece]) {
  require every piece in alignment { @pieces.has(piece) }
  claim @can_spell(sources(alignment), whole_name)
  claim targets(alignment).is_empty() or @can_sound(sources(alignment), whole_name)

  if not alignment.is_empty() { @can_spell_sources(alignment[..alignment.size - 1]) }
}

// Whether `prefix` ends with the source of the piece that has this number.
spec fn Speller.ends(self, piece: Int, prefix: [u8]) -> Bool {
  0 <= piece < @pieces.size and prefix.ends_with(@pieces[piece].source.bytes)
}

// Whether this piece ends `prefix`, and has a partial to follow.
spec fn Speller.fits(
  self,
  piece: Int,
  beams: [List<Partial>],
  prefix: [u8],
  setting: Setting,
) -> Bool {
  @ends(piece, prefix)
    and not setting.bars(@pieces[piece], prefix.size)
    and beams.get(prefix.size - @pieces[piece].source.size) is some(beam)
    and not beam.is_empty()
}

// The same, where the two together aren't silent.
spec fn Speller.sounds(
  self,
  piece: Int,
  beams: [List<Partial>],
  prefix: [u8],
  setting: Setting,
) -> Bool {
  @ends(piece, prefix)
    and not setting.bars(@pieces[piece], prefix.size)
    and beams.get(prefix.size - @pieces[piece].source.size) is some(beam)
    and if @pieces[piece].target.is_empty() { has_sound(beam) } else { not beam.is_empty() }
}

spec fn sounding(beam: [Partial]) -> Int { beam.count(partial => partial.text != empty_text) }

spec fn has_sound(beam: [Partial]) -> Bool {
  any partial in beam { partial.text != empty_text }
}

// Whether an extension has any text once its own piece is added.
spec fn Speller.will_sound(self, extension: Partial) -> Bool {
  extension.text != empty_text
    or (@pieces.get(extension.piece) is some(piece) and not piece.target.is_empty())
}

spec fn Speller.will_have_sound(self, extensions: [Partial]) -> Bool {
  any extension in extensions { @will_sound(extension) }
}

// The partial that this one adds to, if its piece ends `prefix`.
spec fn Speller.parent_of(
  self,
  partial: Partial,
  beams: [List<Partial>],
  prefix: [u8],
) -> Partial? {
  if not @ends(partial.piece, prefix) { return none }
  (try beams.get(prefix.size - @pieces[partial.piece].source.size)).get(partial.parent)
}

// Whether the partial has a parent, and is silent just if that and its own piece are.
spec fn Speller.follows(self, partial: Partial, beams: [List<Partial>], prefix: [u8]) -> Bool {
  @parent_of(partial, beams, prefix) is some(parent)
    and (partial.text == empty_text)
      == (parent.text == empty_text and @pieces[partial.piece].target.is_empty())
}

spec fn Speller.have_contexts(self, beams: [List<Partial>]) -> Bool {
  every beam in beams {
    every partial in beam { @contexts.has(partial.state) }
  }
}

// Whether each partial matches the name where its beam is, and can be followed back.
spec fn Speller.are_traceable(self, beams: [List<Partial>], name: [u8]) -> Bool {
  1 <= beams.size <= name.size + 1 and not has_sound(beams[0]) and every end in 1..beams.size {
    every partial in beams[end] { @follows(partial, beams, name[..end]) }
  }
}

// Whether pruning has left a way to each position that has one, and one that isn't silent.
spec fn Speller.miss_nothing(self, beams: [List<Partial>], name: [u8], setting: Setting) -> Bool {
  beams.size <= name.size + 1 and every at, beam in beams {
    beam.is_empty() == not @can_spell(name[..at], setting)
      and (has_sound(beam) or not @can_sound(name[..at], setting))
  }
}

// Whether the partial is one of these extensions, with its piece's text added.
spec fn Speller.is_one_of(self, partial: Partial, extensions: [Partial]) -> Bool {
  any given in extensions {
    given.piece == partial.piece
      and given.parent == partial.parent
      and given.state == partial.state
      and @will_sound(given) == (partial.text != empty_text)
  }
}
