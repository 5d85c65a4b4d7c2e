// Finds where the rows teach a separator that they spell with letters.
//
// Such letters often belong to one word, as the "ктор" of "Dr."/"Доктор" does. So they're only
// taught after the words that they follow in the rows, unless there are enough of those.

import unicode
import ./pieces { Piece, name_of }
import ./separators { Separators, word_before }

// After this many different words, the letters count as the separator's own.
const enough_words = 3

// Has the pieces that follow too few words, with those words.
pub type Lettered { limited: Map<Piece, Set<Text>> }

// The alignments are those of the unflagged rows, in small letters.
pub fn Lettered.new(alignments: [List<Piece>], separators: Separators) -> Lettered {
  var followed = Map<Piece, Set<Text>>()
  for alignment in alignments {
    if not alignment.any(piece => is_lettered(piece, separators)) { continue }
    name = name_of(alignment)
    spans = separators.words(name)
    var done = ""
    for piece in alignment {
      if is_lettered(piece, separators) {
        edit words = followed.get_or_insert(piece, Set())
        if word_before(name, spans, done.size) is some(word) { words.add(word) }
      }

      done.add(piece.source)
    }
  }

  followed.retain((_, words) => words.size < enough_words)
  Lettered { limited: followed }
}

// Whether a piece of those rows may be used where this is the nearest word before it.
pub fn Lettered.allows(self, piece: Piece, after: Str?) -> Bool {
  words = @limited.get(piece) else return true

  // A lookup would read the whole word again for each separator that follows it.
  after is some(word) and words.any(each => each == word)
}

// Whether the piece is only taught after some words.
pub fn Lettered.is_limited(self, piece: Piece) -> Bool { @limited.has(piece) }

fn is_lettered(piece: Piece, separators: Separators) -> Bool {
  separators.are_all_of(piece.source) and piece.target.chars.any(is_letter)
}

// Many scripts write their vowels as marks.
fn is_letter(character: Char) -> Bool {
  unicode.is_letter(character) or unicode.category(character) is :nonspacing_mark | :spacing_mark
}
