// Pairs of spellings, and the pieces that an alignment cuts them into.

import unicode
import ./lists { different }

// One name, spelled in the source script and in the target script.
pub data Pair { source: Text, target: Text }

// Whether either side begins or ends with white space.
pub fn Pair.is_padded(self) -> Bool { has_space_at_edge(@source) or has_space_at_edge(@target) }

fn has_space_at_edge(text: Str) -> Bool { unicode.trim(text).size < text.size }

// The different pairs, in the order that they first come.
pub fn once_each(pairs: [Pair]) -> List<Pair> {
  claim result == different(pairs) and result.size < 1 << 32

  var seen = Set<Pair>()
  for row, pair in pairs {
    invariant seen.keys() == different(pairs[..row])

    seen.add(pair)
  }

  seen.keys()
}

// A group of source characters, and the group of target characters that it corresponds to. If the
// target is empty, the source is silent.
pub data Piece {
  source: Text,
  target: Text,
  // Whether it's a separator that was copied from the name, and not a learned correspondence.
  is_copied: Bool = false,
}

Piece is Shown {
  fn text(self) -> Text {
    if @is_copied { "[{@source}]" } else { "{@source}→{@target}" }
  }
}

// What the pieces' sources spell, and what their targets spell.
pub spec fn sources(pieces: [Piece]) -> [u8] { pieces.flat_map(piece => piece.source.bytes) }
pub spec fn targets(pieces: [Piece]) -> [u8] { pieces.flat_map(piece => piece.target.bytes) }

// Whether the pieces account for both spellings, completely and in order.
pub spec fn covers(pieces: [Piece], source: Str, target: Str) -> Bool {
  sources(pieces) == source.bytes and targets(pieces) == target.bytes
}

// Whether each piece is one that a training pair's alignment may have.
pub spec fn are_learnable(alignment: [Piece]) -> Bool {
  every piece in alignment { not piece.source.is_empty() and not piece.is_copied }
}

proof fn characters_of_sources(pieces: [Piece]) {
  claim is_utf8(sources(pieces))
  claim utf8_chars(sources(pieces)) == pieces.flat_map(piece => utf8_chars(piece.source.bytes))

  if pieces.last() is some(last) {
    earlier = pieces[..pieces.size - 1]
    characters_of_sources(earlier)
    utf8_join(sources(earlier), last.source.bytes)
  }
}

// A name has just the characters of the sources that make it up.
pub proof fn same_characters(pieces: [Piece], name: Str) {
  require sources(pieces) == name.bytes
  claim every character: Char {
    name.char_list().has(character)
      == any piece in pieces { piece.source.char_list().has(character) }
  }

  characters_of_sources(pieces)

  prove every piece in pieces {
    every character: Char {
      piece.source.char_list().has(character) == utf8_chars(piece.source.bytes).has(Int(character))
    }
  }
}

// Joins the pieces' sources.
pub fn name_of(pieces: [Piece]) -> Text {
  claim result.bytes == sources(pieces)

  var name = ""
  for piece in pieces { name.add(piece.source) }
  name
}

// Joins the pieces' targets.
pub fn spelling_of(pieces: [Piece]) -> Text {
  claim result.bytes == targets(pieces)

  var spelling = ""
  for piece in pieces { spelling.add(piece.target) }
  spelling
}
