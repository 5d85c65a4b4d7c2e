// Finds where the rows teach a separator that they spell with letters.
//
// Such letters often belong to one word, as the "ктор" of "Dr."/"Доктор" does. So they're only
// taught after the words that they follow in the rows, unless there are enough of those. After an
// abbreviation such as "Dr", that rule alone decides, and the letters needn't also be a change that
// the rows show for the word's ending.

import unicode
import ./edges { Edge, Word }
import ./pieces { Piece, name_of }
import ./respelled { Respelled, RespelledRow }
import ./separators { Separators, word_before }

// After this many different words, the letters count as the separator's own.
const enough_words = 3

pub type Lettered {
  // The pieces that follow too few words, with those words.
  limited: Map<Piece, Set<Text>>,
  // The words that a row with such a piece spells out, by giving the separator after them letters
  // that aren't their ending alone.
  abbreviations: Set<Text>,
}

// The alignments are those of the unflagged rows, in small letters.
pub fn Lettered.new(
  alignments: [List<Piece>],
  respelled: [RespelledRow],
  separators: Separators,
) -> Lettered {
  limited = limited_pieces(alignments, separators)
  var abbreviations = Set<Text>()
  for row in respelled {
    if not row.alignment.any(piece => limited.has(piece)) { continue }
    abbreviations.extend(row.words.filter(has_new_ending).map(each => each.word.text))
  }

  Lettered { limited, abbreviations }
}

fn limited_pieces(alignments: [List<Piece>], separators: Separators) -> Map<Piece, Set<Text>> {
  var followed = Map<Piece, Set<Text>>()
  for alignment in alignments {
    if not alignment.any(piece => is_lettered(piece, separators)) { continue }
    name = name_of(alignment)
    spans = separators.words(name)
    var done = ""
    for piece in alignment {
      if is_lettered(piece, separators) {
        edit words = followed.get_or_insert(piece, Set())
        if word_before(name, spans, done.size) is some(word) { words.add(word) }
      }

      done.add(piece.source)
    }
  }

  followed.retain((_, words) => words.size < enough_words)
  followed
}

// Whether the separator after the word gives it letters that it doesn't end with alone.
fn has_new_ending(each: Respelled) -> Bool {
  each.word.edges.any(edge => {
    is_lettered_ending(edge) and not each.unchanged.any(alone => alone.ends_with(edge.added))
  })
}

fn is_lettered_ending(edge: Edge) -> Bool { edge.side == :ending and not edge.added.is_empty() }

// Whether a piece of those rows may be used where this is the nearest word before it.
pub fn Lettered.allows(self, piece: Piece, after: Str?) -> Bool {
  words = @limited.get(piece) else return true

  // A lookup would read the whole word again for each separator that follows it.
  after is some(word) and words.any(each => each == word)
}

// Whether the separator at this edge spells out the word, as an abbreviation.
pub fn Lettered.spells_out(self, word: Word, edge: Edge) -> Bool {
  is_lettered_ending(edge) and @abbreviations.has(word.text)
}

// The same for one piece, where the word before it is in another stretch or beyond a separator.
pub fn Lettered.piece_spells_out(self, piece: Piece, after: Str?) -> Bool {
  @limited.has(piece) and after is some(word) and @abbreviations.has(word)
}

fn is_lettered(piece: Piece, separators: Separators) -> Bool {
  separators.are_all_of(piece.source) and piece.target.chars.any(is_letter_or_mark)
}

// Many scripts write their vowels as marks.
fn is_letter_or_mark(character: Char) -> Bool {
  unicode.is_letter(character) or unicode.category(character) is :nonspacing_mark | :spacing_mark
}
