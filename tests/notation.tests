// How the tests write down pairs, alignments and house styles. The modules' own tests use it too.

import ../internal/house_style { Replacement }
import ../internal/pieces { Pair, Piece }

// Reads pairs that are written as "source=target,source=target", on one line or several.
pub fn pairs_of(written: Str) -> List<Pair> {
  written.lines().flat_map(line => line.split(',').map(each => pair_of(each, '=')))
}

// Reads a pair from each line, with a tab between its sides, as in the demo's file.
pub fn pairs_in_table(text: Str) -> List<Pair> { text.lines().map(line => pair_of(line, '\t')) }

fn pair_of(written: Str, separator: u8) -> Pair {
  (source, target) = written.cut(separator)
  Pair { source, target: target else panic("a pair has two sides") }
}

// Reads an alignment that's written as "source=target|source=target".
pub fn aligned(written: Str) -> List<Piece> {
  written.split('|').map(each => {
    Pair { source, target } = pair_of(each, '=')
    if source.is_empty() { panic("a piece has a source") }
    Piece { source, target }
  })
}

// Reads a house style that's written as "ёе,йи", for "ё" by "е" and "й" by "и".
pub fn style_of(written: Str) -> List<Replacement> {
  written.split(',').map(each => {
    [from, to] = each.char_list() else panic("a replacement has two characters")
    Replacement { from, to }
  })
}

pub fn shown(alignment: [Piece]) -> Text { alignment.map(piece => "{piece}").join(" ") }

pub fn swapped(pair: Pair) -> Pair { Pair { source: pair.target, target: pair.source } }
