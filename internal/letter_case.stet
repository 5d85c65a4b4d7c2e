// What it means to ignore case. This follows Unicode, and no one language's rules.

import unicode
import ./pieces { Pair, Piece }

// The small letter that stands for each of a letter's cases. Unicode's folding alone would leave
// "İ" and Cherokee in capitals.
pub fn folded_char(character: Char) -> Char { unicode.lower_char(unicode.fold_char(character)) }

// Texts that differ only in case fold to the same text. Each character stays one character, so an
// alignment of the folded texts also cuts up the texts as they were written.
pub fn folded(text: Str) -> Text {
  claim result.char_count() == text.char_count()

  Text.from_chars(text.char_list().map(folded_char))
}

pub fn folded_pair(pair: Pair) -> Pair {
  Pair { source: folded(pair.source), target: folded(pair.target) }
}

// Given an alignment of the folded pair, cuts the pair itself at the same characters.
pub fn unfolded(alignment: [Piece], pair: Pair) -> List<Piece> {
  sources = cut_like(pair.source, alignment.map(piece => piece.source))
  targets = cut_like(pair.target, alignment.map(piece => piece.target))
  List.filled_by(alignment.size, i => Piece { source: sources[i], target: targets[i] })
}

// Cuts the text into groups that have as many characters as these do.
pub fn cut_like(text: Str, groups: [Text]) -> List<Text> {
  var cut = List<Text>(), rest = text
  for group in groups {
    next = rest.first_chars(group.char_count())
    cut.push(next)
    rest = rest[next.size..]
  }

  cut
}
