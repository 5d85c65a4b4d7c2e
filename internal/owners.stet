// Says which word of a name each piece of its alignment spells.

import ./pieces { Piece, name_of }
import ./separators { Separators }

// Returns the number of each piece's word, counting from 0. That's the word in which the piece
// starts, unless it reaches into the next one and nothing of its own has been spelled yet, as with
// "de l"→"л". Separators alone have the number of the next word, even if there isn't one.
pub fn owners(alignment: [Piece], separators: Separators) -> List<Size> {
  claim result.size == alignment.size

  var owners = List<Size>(), is_spelled = List<Bool>(), is_in_word = false
  for piece in alignment {
    var owner: Size? = none
    for character in piece.source.chars {
      starts_word = not is_in_word and not separators.has(character)
      is_in_word = not separators.has(character)
      if starts_word { is_spelled.push(false) }
      if is_in_word and not (owner is some(word) and is_spelled[word]) {
        owner = is_spelled.size - 1
      }
    }

    if owner is some(word) and not piece.target.is_empty() { is_spelled[word] = true }
    owners.push(owner else is_spelled.size)
  }

  owners
}

// Returns each of the name's words with what its own pieces spell, apart from any separator's.
pub fn word_spellings(alignment: [Piece], separators: Separators) -> List<(Text, Text)> {
  var spelled = Map<Size, Text>()
  for at, owner in owners(alignment, separators) {
    piece = alignment[at]
    if separators.are_all_of(piece.source) { continue }
    spelled.get_or_insert(owner, "").add(separators.own_target(piece))
  }

  name = name_of(alignment)
  spans = separators.words(name)
  List.filled_by(spans.size, at => (name[spans[at].start..spans[at].end], spelled.get(at) else ""))
}
