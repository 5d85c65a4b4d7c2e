// The characters that the user named as separating words.

import ./letter_case { folded, folded_char }

pub type Separators { characters: Set<Char> }

pub fn Separators.new(characters: Str) -> Separators {
  Separators { characters: Set.of(folded(characters).char_list()) }
}

pub fn Separators.has(self, character: Char) -> Bool { @characters.has(folded_char(character)) }

pub fn Separators.are_all_of(self, text: Str) -> Bool {
  text.chars.all(character => @has(character))
}

// Cuts a name into its words and the runs of separators between them.
pub fn Separators.runs(self, name: Str) -> List<Text> {
  name.char_list().chunks_by(character => @has(character)).map(run => Text.from_chars(run))
}
