// Terms and lemmas for the proofs in full_names.stet.

part of full_names

// Whether the draft's sources make up the text, and each piece is learned or a copied separator.
pub spec fn Name.spells(self, draft: [Drafted], text: [u8]) -> Bool {
  sources(pieces_of(draft)) == text and every each in draft {
    each.is_valid()
      and (@spellers.of_all().pieces.has(each.piece) or @separators.is_copy(each.piece))
  }
}

pub spec fn has_sound(draft: [Drafted]) -> Bool {
  any each in draft { not each.piece.target.is_empty() }
}

pub spec fn Name.has_character_at(self, offset: Int) -> Bool {
  0 <= offset < @text.size and @text.is_boundary(offset)
}

pub spec fn are_known_words(known: [KnownWord], text: Str, trusted: Speller) -> Bool {
  (every word in known { word.is_in(text, trusted) })
    and every i in 1..known.size { known[i - 1].span.end <= known[i].span.start }
}

pub spec fn KnownWord.is_in(self, text: Str, trusted: Speller) -> Bool {
  @span.is_in(text) and not @spellings.is_empty() and every draft in @spellings {
    sources(pieces_of(draft)) == text.bytes[@span.start..@span.end]
      and every each in draft { each.is_valid() and trusted.pieces.has(each.piece) }
  }
}

spec fn Name.is_part(self, part: Part) -> Bool {
  part.span.is_in(@text) and not part.ways.is_empty() and every way in part.ways {
    @spells(way.draft, @text.bytes[part.span.start..part.span.end])
  }
}

// Whether the parts follow each other from the start of the name to `end`.
spec fn Name.are_parts(self, parts: [Part], end: Int) -> Bool {
  end_of(parts) == end and (every part in parts { @is_part(part) }) and every i, part in parts {
    part.span.start == if i == 0 { 0 } else { parts[i - 1].span.end }
  }
}

spec fn end_of(parts: [Part]) -> Int {
  if parts.is_empty() { 0 } else { parts[parts.size - 1].span.end }
}

// Whether the span is a separator between these two offsets.
spec fn Name.may_copy(self, span: Span, start: Int, end: Int) -> Bool {
  span.is_in(@text)
    and start <= span.start < span.end <= end
    and @separators.are_all_of(@text[span.start..span.end])
}

spec fn Name.is_route(self, route: Route, start: Int, end: Int) -> Bool {
  route.copies <= end - start and if route.last is some(last) { @may_copy(last, start, end) }
}

// Whether the cuts are between characters and in order, from `start` to `end`.
spec fn Name.are_cuts(self, cuts: [Cut], start: Int, end: Int) -> Bool {
  (every cut in cuts { start <= cut.offset <= end and @text.is_boundary(cut.offset) })
    and every i in 1..cuts.size { cuts[i - 1].offset <= cuts[i].offset }
}
