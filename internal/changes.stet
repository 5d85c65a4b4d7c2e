// Gathers what the rows show about the words beside a separator: which endings and beginnings they
// change, and which words they leave out.

import unicode
import ./edges { Change, Edge, Word, WordSide, inward }
import ./owners
import ./pieces { Piece, name_of, sources, spelling_of }
import ./respelled { RespelledRow }
import ./separators { Separators }

// One row's change may be a quirk of its word, so it takes this many to change other words.
const enough_rows = 2

// How many rows show each change, and the words that have it there.
pub type Changes {
  rows: Map<Change, Int>,
  words: Set<(Text, Change)>,
  // The changes that enough rows show and that only add letters, beside whichever separator.
  additions: Set<(WordSide, List<Char>)>,
  // The words that a new name may spell as nothing.
  left_out: Set<Text>,
}

pub fn Changes.new(respelled: [RespelledRow], separators: Separators) -> Changes {
  var rows = Map<Change, Int>(), words = Set<(Text, Change)>()
  for row in respelled {
    shown = shown_by(row, separators)
    words.extend(shown)
    for change in Set.of(shown.map(each => each.1)) { rows.increment(change) }
  }

  Changes {
    rows,
    words,
    additions: additions_among(rows),
    left_out: Set.of(respelled.flat_map(row => left_out_by(row, separators))),
  }
}

// Returns each change that a row shows, with its word.
fn shown_by(row: RespelledRow, separators: Separators) -> List<(Text, Change)> {
  var shown = List<(Text, Change)>()
  for each in row.words {
    for edge in each.word.edges {
      for change in each.usual.filter_map(alone => each.word.change(edge, alone, separators)) {
        shown.push((each.word.text, change))
      }
    }
  }

  shown
}

fn additions_among(rows: Map<Change, Int>) -> Set<(WordSide, List<Char>)> {
  Set.of(rows.filter_map((change, count) => {
    if change.from.is_empty() and count >= enough_rows { (change.side, change.to) } else { none }
  }))
}

// The words that a row spells as nothing. If its target has as many words as its source, that's
// only the aligner's doing.
fn left_out_by(row: RespelledRow, separators: Separators) -> List<Text> {
  (source, target) = (name_of(row.alignment), spelling_of(row.alignment))
  if word_count(target, separators) >= word_count(source, separators) { return [] }
  words = owners.word_spellings(row.alignment, separators)
  silent = Set.of(words.filter(word => separators.is_blank(word.1)).map(word => word.0))
  row.words.map(each => each.word.text).filter(word => silent.has(word))
}

fn word_count(text: Str, separators: Separators) -> Int {
  unicode.split_where(text, each => separators.is_break(each)).count(word => not word.is_empty())
}

// Whether the word differs at this edge from how it's spelled alone, and the rows bear that out.
pub fn Changes.bear_out(
  self,
  word: Word,
  edge: Edge,
  alone: [Piece],
  separators: Separators,
) -> Bool {
  proved require word.targets.size == sources(alone).size

  change = word.change(edge, alone, separators) else return false
  (@rows.get(change) else 0) >= enough_rows or @words.has((word.text, change))
}

// Whether enough rows put just these letters at the edge of a word that's otherwise as it is alone.
pub fn Changes.allow_adding(self, letters: Str, side: WordSide) -> Bool {
  @additions.has((side, inward([Text(letters)], side)[0]))
}

pub fn Changes.leave_out(self, word: Str) -> Bool { @left_out.has(word) }
