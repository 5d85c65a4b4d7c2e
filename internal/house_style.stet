// A house style, which replaces some characters of the spellings for one request.

import ./letter_case { folded_char }
import ./pieces { Piece }
import ./separators { Separators }

// Wherever a spelling has the character `from`, it gets `to` instead.
pub data Replacement { from: Char, to: Char }

pub type HouseStyle { replacements: Map<Char, Char> }

// If a character is listed twice, the first counts.
pub fn HouseStyle.new(style: [Replacement]) -> HouseStyle {
  var replacements = Map<Char, Char>()
  for Replacement { from, to } in style {
    if not replacements.has(from) { replacements[from] = to }
  }

  HouseStyle { replacements }
}

// The style for names that are taken as written. It lists folded characters, and no separators.
pub fn HouseStyle.in_any_case(style: [Replacement], separators: Separators) -> HouseStyle {
  HouseStyle(style
    .filter(each => not separators.has(each.from))
    .map(each => Replacement { ..each, from: folded_char(each.from) }))
}

pub fn HouseStyle.is_empty(self) -> Bool { @replacements.is_empty() }

pub fn HouseStyle.replacement(self, character: Char) -> Char? { @replacements.get(character) }

// Replaces exactly the listed characters in the pieces' targets.
pub fn HouseStyle.restyled(self, alignment: [Piece]) -> List<Piece> {
  alignment.map(piece => Piece { ..piece, target: @replaced_in(piece.target) })
}

fn HouseStyle.replaced_in(self, text: Str) -> Text {
  Text.from_chars(text.char_list().map(character => @replacement(character) else character))
}
