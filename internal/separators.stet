// The characters that the user named as separating words.

part word_breaks

import unicode
import ./letter_case { folded, folded_char }
import ./pieces { Pair, Piece }

pub type Separators { characters: Set<Char> }

pub fn Separators.new(characters: Str) -> Separators {
  Separators { characters: Set.of(folded(characters).char_list()) }
}

pub fn Separators.has(self, character: Char) -> Bool { @characters.has(folded_char(character)) }

pub fn Separators.are_all_of(self, text: Str) -> Bool {
  text.chars.all(character => @has(character))
}

pub fn Separators.are_in(self, text: Str) -> Bool { text.chars.any(character => @has(character)) }

// Whether the piece is marked as copied, and is nothing but a separator that stands for itself.
pub spec fn Separators.is_copy(self, piece: Piece) -> Bool {
  piece.is_copied and piece.target == piece.source and @are_all_of(piece.source)
}

// Some of a text's bytes.
pub data Span { start: Size, end: Size }

pub spec fn Span.is_in(self, text: Str) -> Bool {
  @start <= @end <= text.size and text.is_boundary(@start) and text.is_boundary(@end)
}

pub fn Span.of(self, text: Str) -> Str {
  proved require @is_in(text)

  text[@start..@end]
}

// Returns where each of a name's words is, in order.
pub fn Separators.words(self, name: Str) -> List<Span> {
  claim every word in result { word.is_in(name) }
  claim every i in 1..result.size { result[i - 1].end <= result[i].start }

  var words = List<Span>(), start = 0
  for at in 0..name.size {
    if not name.is_boundary(at) { continue }
    character = name[at..].first_chars(1)
    if not @are_all_of(character) { continue }
    if start < at { words.push(Span { start, end: at }) }
    start = at + character.size
  }

  if start < name.size { words.push(Span { start, end: name.size }) }
  words
}

// Returns the nearest word that ends by this byte of the name, given where all of its words are.
pub fn word_before(name: Str, words: [Span], offset: Int) -> Str? {
  proved require every word in words { word.is_in(name) }

  word = try words[..words.partition_point(each => each.end <= offset)].last()
  name[word.start..word.end]
}
