// Generated rows and names in mixed case, for the tests of names as written and of house styles.

import translit { Pair }

// The last capital is shorter than its small letter, and the separators have one byte and three.
pub const characters = ['a', 'A', 'ж', 'Ж', 'ⱥ', 'Ⱥ', '山', ' ', '—']
pub const separators = " —"

pub type Character = Int where 0 <= it < 9
pub type Spelling = List<Character> where 1 <= it.size <= 4
pub type DrawnRow = (Spelling, Spelling)

// Names are made of the rows' sources too, so that they're often recorded or have known words.
pub type Part = character(Character) | source(u8) | word(u8) | separator(Bool)

pub fn text_of(spelling: [Character], alphabet: [Char] = characters) -> Text {
  Text.from_chars(spelling.map(index => alphabet[index]))
}

pub fn drawn_pairs(rows: [DrawnRow]) -> List<Pair> {
  rows.map(((source, target)) => Pair { source: text_of(source), target: text_of(target) })
}

pub fn drawn_name(parts: [Part], pairs: [Pair]) -> Text {
  parts
    .map(part => match part {
      :character(index) => text_of([index])
      :source(row) => source_of(row, pairs)
      :word(row) => source_of(row, pairs) + " "
      :separator(is_space) => if is_space { " " } else { "—" }
    })
    .join("")
}

fn source_of(row: u8, pairs: [Pair]) -> Text {
  if pairs.is_empty() { "a" } else { pairs[row % pairs.size].source }
}

pub fn is_separator(character: Char) -> Bool { separators.char_list().has(character) }
