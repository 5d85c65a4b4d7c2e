// A house style, which replaces some characters of the spellings for one request.

import ./pieces { Piece }

// Wherever a spelling has the character `from`, it gets `to` instead.
pub data Replacement { from: Char, to: Char }

pub type HouseStyle { replacements: Map<Char, Char> }

// If a character is listed twice, the first counts.
pub fn HouseStyle.new(style: [Replacement]) -> HouseStyle {
  var replacements = Map<Char, Char>()
  for Replacement { from, to } in style {
    if not replacements.has(from) { replacements[from] = to }
  }

  HouseStyle { replacements }
}

// Replaces exactly the listed characters in the pieces' targets.
pub fn HouseStyle.restyled(self, alignment: [Piece]) -> List<Piece> {
  alignment.map(piece => Piece { ..piece, target: @replaced_in(piece.target) })
}

fn HouseStyle.replaced_in(self, text: Str) -> Text {
  Text.from_chars(text.char_list().map(character => @replacements.get(character) else character))
}
