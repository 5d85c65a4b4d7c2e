// The demo's names, and ways to add rows to them and to read the results.

import translit { Example, Model, Names, Options, Pair, Piece }
import unicode
import ./notation { pairs_in_table, pairs_of }

const names_file: [u8] = embed "../demo/names.tsv"

// The demo's 154 pairs, in lower case. Lines 61 and 121 are mistakes.
pub fn demo_pairs() -> List<Pair> { pairs_in_table(unicode.lower(names_file.utf8_lossy())) }

// The demo's 154 pairs, with their capitals.
pub fn written_pairs() -> List<Pair> { pairs_in_table(names_file.utf8_lossy()) }

// Learns as the demo does.
pub fn as_written(pairs: [Pair], separators: Str = " -,.") -> Model {
  translit.learn(pairs, Options { names: :as_written(separators) })
}

// Learns in few rounds, for the tests that draw their lists.
pub fn learned_quickly(pairs: [Pair], names: Names) -> Model {
  translit.learn(pairs, Options { rounds: 3, names })
}

// The demo's model with more rows, which are written as `pairs_of` reads them.
pub fn with_rows(added: Str) -> Model { as_written(written_pairs() + pairs_of(added)) }

// The demo's pairs without its two mistakes.
pub fn good_pairs() -> List<Pair> {
  pairs = demo_pairs()
  pairs[..60] + pairs[61..120] + pairs[121..]
}

// An index into `good_pairs()`.
pub type Row = Int where 0 <= it < 152

// A small limit, beam or group.
pub type Few = Int where 1 <= it <= 4

// The lines count from 1.
pub fn flagged(model: Model) -> List<Int> {
  model.suspects().flat_map(suspect => suspect.rows).map(row => row + 1).sorted()
}

pub fn unflagged(model: Model) -> List<Example> {
  model.suspects(F64.infinity()).filter(example => example.fit >= 0.0)
}

pub fn lines(first: Int, last: Int) -> List<Int> {
  List.filled_by(last - first + 1, i => first + i)
}

pub fn best(model: Model, name: Str) -> Text { model.suggest(name)[0].spelling }

pub fn spellings(model: Model, name: Str) -> List<Text> {
  model.suggest(name).map(candidate => candidate.spelling)
}

// The separators that the first candidate copies.
pub fn copied_in(model: Model, name: Str) -> Text {
  model.suggest(name)[0].alignment
    .filter(piece => piece.is_copied)
    .map(piece => piece.source)
    .join("")
}

// Each character of the name, with the target of the piece that it's the first letter of.
pub fn targets_by_character(
  alignment: [Piece],
  is_separator: fn(Char) -> Bool,
) -> List<(Char, Text)> {
  alignment.flat_map(piece => {
    source = piece.source.char_list()
    first = source.find_where(character => not is_separator(character))
    List.filled_by(source.size, i => (source[i], if first == i { piece.target } else { "" }))
  })
}
