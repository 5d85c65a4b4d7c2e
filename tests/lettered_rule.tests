// A plain version of the rule for separators that are spelled with letters. It's worked out from
// the rule's words, and shares no code with the package.

import translit { Model, Piece }
import unicode
import ./helpers { unflagged }

// A piece in small letters, with the nearest word before it.
pub data Use { piece: Piece, word: Text? }

// These are all that the generated tests name.
fn is_separator(character: Char) -> Bool { character is ' ' | '.' | '—' }

pub fn use_after(typed: Str, piece: Piece) -> Use {
  word = unicode.split_where(typed, is_separator).filter(each => not each.is_empty()).last()
  Use {
    piece: Piece {
      ..piece,
      source: unicode.lower(piece.source),
      target: unicode.lower(piece.target),
    },
    word: word.map(each => unicode.lower(each)),
  }
}

pub fn uses_in(alignment: [Piece]) -> List<Use> {
  List.filled_by(alignment.size, i => {
    use_after(alignment[..i].map(piece => piece.source).join(""), alignment[i])
  })
}

pub fn uses_in_rows(model: Model) -> List<Use> {
  unflagged(model).flat_map(example => uses_in(example.alignment))
}

// Whether this rule lets the piece be used there. It says nothing against any other kind of piece.
pub fn is_taught(use: Use, in_rows: [Use]) -> Bool {
  if not (use.piece.source.chars.all(is_separator)
      and use.piece.target.chars.any(unicode.is_letter)) {
    return true
  }

  followed = Set.of(in_rows.filter(each => each.piece == use.piece).filter_map(each => each.word))
  followed.size >= 3 or (use.word is some(word) and followed.has(word))
}
