// Says how some rows spell a word by itself: as recorded, or else as first predicted.
//
// That's what a word of a full-name row is compared with. The model of all the rows can't say it,
// since it has learned from that row, and often repeats it.

import ./pieces { Piece, are_learnable, name_of, sources }
import ./row_kinds { AlignedRow }
import ./search { default_beam_width }
import ./spellers { Spellers }

pub type Alone { recorded: Map<Text, List<List<Piece>>>, spellers: Spellers }
  claim every name, alignments in @recorded {
    every alignment in alignments {
      sources(alignment) == name.bytes and are_learnable(alignment)
    }
  }

pub fn Alone.new(rows: [AlignedRow]) -> Alone {
  proved require every row in rows { are_learnable(row.alignment) }

  var recorded = Map<Text, List<List<Piece>>>()
  for row in rows {
    recorded.get_or_insert(name_of(row.alignment), []).push(row.alignment)
  }

  Alone { recorded, spellers: Spellers(rows) }
}

// Returns the word's recorded alignments, or else its first predicted one, if it has any.
pub fn Alone.alignments(self, word: Str) -> List<List<Piece>> {
  claim every alignment in result {
    sources(alignment) == word.bytes and are_learnable(alignment)
  }

  if @recorded.get(word) is some(alignments) { return alignments }
  found = @spellers.search(word, default_beam_width) catch _ { return [] }
  found.first_items(1).map(each => each.alignment)
}
