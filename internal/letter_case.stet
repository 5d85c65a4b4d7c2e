// What it means to ignore case. This follows Unicode, and no one language's rules.

import unicode
import ./pieces { Pair, Piece }

// The small letter that stands for each of a letter's cases. Unicode's folding alone would leave
// "İ" and Cherokee in capitals.
pub fn folded_char(character: Char) -> Char { unicode.lower_char(unicode.fold_char(character)) }

// Texts that differ only in case fold to the same text. Each character stays one character, so an
// alignment of the folded texts also cuts up the texts as they were written.
pub fn folded(text: Str) -> Text {
  claim result.char_count() == text.char_count()

  Text.from_chars(text.char_list().map(folded_char))
}

pub fn folded_pair(pair: Pair) -> Pair {
  Pair { source: folded(pair.source), target: folded(pair.target) }
}

// Given an alignment of the folded pair, cuts the pair itself at the same characters.
pub fn unfolded(alignment: [Piece], pair: Pair) -> List<Piece> {
  sources = cut_like(pair.source, alignment.map(piece => piece.source))
  targets = cut_like(pair.target, alignment.map(piece => piece.target))
  List.filled_by(alignment.size, i => Piece { source: sources[i], target: targets[i] })
}

// Cuts the text into groups that have as many characters as these do.
pub fn cut_like(text: Str, groups: [Text]) -> List<Text> {
  var cut = List<Text>(), rest = text
  for group in groups {
    next = rest.first_chars(group.char_count())
    cut.push(next)
    rest = rest[next.size..]
  }

  cut
}

// Georgian has capitals in Unicode, but they're for headings, and never for the start of a name.
fn has_case(character: Char) -> Bool { unicode.script(character) != :georgian }

pub fn is_small(character: Char) -> Bool { unicode.is_lower(character) and has_case(character) }
pub fn is_capital(character: Char) -> Bool { unicode.is_upper(character) and has_case(character) }

// A folded character as it's written in a word that's all capitals.
pub fn capital(character: Char) -> Text {
  if not has_case(character) { return "{character}" }

  // "SS" would make one spelling of "Strauß" and "Strauss".
  if character == 'ß' { "ẞ" } else { unicode.upper("{character}") }
}

// A folded character as it's written at the start of a name, such as "ǅ" for "ǆ" or "Եւ" for "և".
pub fn initial(character: Char) -> Text {
  title = unicode.title_char(character)
  if title != character and has_case(character) { return "{title}" }
  capitals = capital(character)
  first = capitals.first_chars(1)
  first + unicode.lower(capitals[first.size..])
}
