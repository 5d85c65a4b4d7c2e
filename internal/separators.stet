// The characters that the user named as separating words.

import ./letter_case { folded, folded_char }

pub type Separators { characters: Set<Char> }

pub fn Separators.new(characters: Str) -> Separators {
  Separators { characters: Set.of(folded(characters).char_list()) }
}

pub fn Separators.has(self, character: Char) -> Bool { @characters.has(folded_char(character)) }
