// What divides the words of a spelling.
//
// A name's words are divided by the named separators and nothing else. A spelling is harder, since
// the rows may spell a separator with a character that wasn't named. There are four tests for it,
// and they differ because each is asked for another purpose:
//
// - `is_break` tells a separator's own spelling from the letters that it adds to a word. It's the
//   widest, and takes in symbols too, since " "→"+" gives neither word a letter. It also counts an
//   aligned row's words, so that no word seems left out just because of how a separator is spelled.
// - `is_blank` says whether a word was left out. It's the narrowest, since a word that's spelled
//   with only punctuation, as "ь" may be with "'", is still there to be read.
// - `divides_capitals` says where a new word, and so a new capital, begins. Punctuation only does
//   that where it spells a separator, or "Min-ji" would get two. A symbol only does if it's named.
// - `Dividers` counts a target's words before the rows are aligned. It takes the same characters as
//   `divides_capitals`, but can't yet see which spell a separator, so it guesses from the list.

part of separators

pub fn Separators.is_break(self, character: Char) -> Bool {
  @has(character) or character.is_space() or unicode.is_punctuation_or_symbol(character)
}

pub fn Separators.without_breaks(self, spelling: Str) -> Text {
  Text.from_chars(spelling.chars.filter(character => not @is_break(character)))
}

// The target of a piece with letters, less any break that's for a separator in its group.
pub fn Separators.own_target(self, piece: Piece) -> Text {
  if @are_in(piece.source) { @without_breaks(piece.target) } else { piece.target }
}

// Whether a reader would find no word in this spelling.
pub fn Separators.is_blank(self, spelling: Str) -> Bool {
  spelling.chars.all(character => @has(character) or character.is_space())
}

// Whether this character of the piece's target comes between two words of the spelling.
pub fn Separators.divides_capitals(self, character: Char, piece: Piece) -> Bool {
  @has(character) or (@are_in(piece.source) and is_space_or_punctuation(character))
}

fn is_space_or_punctuation(character: Char) -> Bool {
  character.is_space() or unicode.category(character).label.starts_with("P")
}

// How many more words the source has than the target, going by the named separators alone.
pub fn Separators.surplus(self, pair: Pair) -> Int {
  @words(pair.source).size - @words(pair.target).size
}

// What divides the words of a list's rows, as far as that can be told without aligning them.
pub type Dividers {
  pub readonly named: Separators,
  // The named ones, and all of the targets' white space and punctuation.
  pub readonly possible: Separators,
  // The same, less any that a row has inside a word.
  pub readonly likely: Separators,
}

pub fn Dividers.new(pairs: [Pair], named: Separators) -> Dividers {
  var marks = Set<Char>(), inner = Set<Char>()
  for pair in pairs {
    found = Set.of(
      pair.target.chars.filter(each => is_space_or_punctuation(each) and not named.has(each))
    )
    marks.add_all(found)
    if found.is_empty() or named.surplus(pair) != 0 { continue }

    // The hyphen of "Min-jun" is part of a word, but "New York" for one word is still two.
    inner.add_all(found.filter(mark => not mark.is_space() or pair.source.char_list().has(mark)))
  }

  Dividers { named, possible: named.plus(marks), likely: named.plus(marks.difference(inner)) }
}

// How many more words the source has than the target is likely to.
pub fn Dividers.likely_surplus(self, pair: Pair) -> Int {
  @named.words(pair.source).size - @likely.words(pair.target).size
}

fn Separators.plus(self, more: Set<Char>) -> Separators {
  Separators { characters: @characters.union(more) }
}
