import ./pieces { spelling_of }
import ./respelled { respelled_rows }
import ./row_kinds { AlignedRow }

// Each letter is a piece, with the target's letter in the same place.
fn letter_by_letter(source: Str, target: Str) -> List<Piece> {
  (letters, spelled) = (source.char_list(), target.char_list())
  List.filled_by(letters.size, i => Piece { source: "{letters[i]}", target: "{spelled[i]}" })
}

test "the last pass cuts even an edge that the rows bear out" {
  rows = [("aba", "аба"), ("ba", "ба"), ("ab", "аб"), ("ba ab", "бы аб"), ("aba ab", "абы аб")]
  alignments = rows.map(((source, target)) => letter_by_letter(source, target))
  separators = Separators(" ")
  spellers = Spellers(alignments.map(alignment => AlignedRow { kind: :unflagged, alignment }))
  respelled = respelled_rows(alignments, [], separators, spellers.of_all())
  (lettered, changes) =
    (Lettered(alignments, respelled, separators), Changes(respelled, separators))
  name = Name("bba aab", [], separators, spellers, lettered, changes)
  (passes_left, expected) = each((passes, "ббы |ааб"), (1, "бба| |ааб"))
  var parts = List<Part>()
  name.add_parts(edit parts, Stretch { span: Span { start: 0, end: 7 } }, 8, passes_left)
  expect parts.map(part => spelling_of(part.ways[0].draft.map(each => each.piece))).join("|")
    == expected
}
