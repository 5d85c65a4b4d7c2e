// Finds the words that the unflagged full-name rows don't spell as they would be spelled alone.
// Those are all that the rows show about how a word changes beside a separator.

import ./alone { Alone }
import ./edges { Word, words_of }
import ./pieces { Piece, are_learnable, name_of, sources, spelling_of }
import ./row_kinds { AlignedRow }
import ./search { Speller, default_beam_width }
import ./separators { Separators }

pub data RespelledRow { alignment: List<Piece>, words: List<Respelled> }

pub type Respelled {
  pub readonly word: Word,
  // The spellings with which the word would have shown nothing.
  pub readonly unchanged: List<Text>,
  // Its alignments alone, which a change is measured from.
  pub readonly usual: List<List<Piece>>,
}
  claim every alone in @usual { @word.targets.size == sources(alone).size }

// The alignments are those of the unflagged rows, in small letters, and the speller is theirs.
// `doubtful` has those of the rows that are only flagged for their fit.
pub fn respelled_rows(
  alignments: [List<Piece>],
  doubtful: [List<Piece>],
  separators: Separators,
  speller: Speller,
) -> List<RespelledRow> {
  proved require every alignment in alignments { are_learnable(alignment) }

  var rows = List<RespelledRow>()
  if not speller.pieces.any(piece => separators.are_in(piece.source)) { return rows }
  one_word = alignments.filter(alignment => not separators.are_in(name_of(alignment)))
  one_word_rows = Alone(one_word.map(alignment => AlignedRow { kind: :unflagged, alignment }))
  doubtful_by_name = doubtful.group_by(alignment => name_of(alignment))
  for alignment in alignments {
    words = words_of(alignment, separators)
    usuals = words.map(word => one_word_rows.alignments(word.text))

    // A flagged row still spells its own word alone, so a full name that agrees shows nothing.
    unchanged = List.filled_by(words.size, at => {
      (usuals[at] + (doubtful_by_name.get(words[at].text) else [])).map(alone => spelling_of(alone))
    })

    if words.is_empty() or only_joins(spelling_of(alignment), unchanged, separators) { continue }
    var respelled = List<Respelled>()
    for at, word in words {
      if unchanged[at].has(word.spelling()) { continue }

      // A new name's word is compared with what all the rows would make of it, so this one is too.
      var usual = copy usuals[at]
      if speller.likeliest(word.text, default_beam_width) is some(alone) { usual.push(alone) }
      respelled.push(Respelled { word, unchanged: unchanged[at], usual })
    }

    rows.push(RespelledRow { alignment, words: respelled })
  }

  rows
}

// Whether a row's spelling is just one of each word's, apart from breaks. That doesn't depend on
// how the row was aligned.
fn only_joins(spelling: Str, words: [List<Text>], separators: Separators) -> Bool {
  letters = separators.without_breaks(spelling)

  // What may be left of the letters after the words so far.
  var rests: List<Str> = [letters]
  for spellings in words {
    choices = spellings.map(each => separators.without_breaks(each))
    rests = rests.flat_map(rest => choices.filter_map(each => rest.strip_prefix(each)))
    rests.sort_by(rest => rest.size)
    rests.dedup_by(rest => rest.size)
  }

  rests.any(rest => rest.is_empty())
}
