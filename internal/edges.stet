// Finds the endings and beginnings that the rows give words beside a separator, where those differ
// from the ones that the words have alone.

import unicode
import ./numbers { Positive }
import ./pieces { Piece, name_of, sources, spelling_of }
import ./search { Speller }
import ./separators { Separators, Span }

// One row's change may be a quirk of its word, so it takes this many to change other words.
const enough_rows = 2

// The rows' words are spelled alone with the beam that `suggest` has by default.
const beam_width = 32

pub type Side = beginning | ending

// Where a word meets a separator. It's `is_in_group` if one piece reaches across it.
pub data Edge { side: Side, separator: Char, is_in_group: Bool }

// A word, as an alignment of a longer name spells it. It has one of `targets` for each byte.
pub data Word { span: Span, text: Text, targets: List<Text>, edges: List<Edge> }

pub spec fn Word.is_in(self, name: [u8]) -> Bool {
  @span.start <= @span.end <= name.size
    and name.is_boundary(@span.start)
    and name.is_boundary(@span.end)
    and @targets.size == @text.size
    and every i in 1..@edges.size { @offset_of(@edges[i - 1]) <= @offset_of(@edges[i]) }
}

pub fn Word.offset_of(self, edge: Edge) -> Size {
  if edge.side == :beginning { @span.start } else { @span.end }
}

// Returns the words of an alignment's name that are beside a separator, in order.
pub fn words_of(alignment: [Piece], separators: Separators) -> List<Word> {
  claim every word in result { word.is_in(sources(alignment)) }
  claim every i in 1..result.size { result[i - 1].span.end <= result[i].span.start }

  name = name_of(alignment)
  spans = separators.words(name)
  if spans == [Span { start: 0, end: name.size }] { return [] }
  (targets, starts) = laid_out(alignment, separators)
  var words = List<Word>()
  for at, span in spans {
    invariant words.size == at
      and every i, word in words { word.span == spans[i] and word.is_in(name.bytes) }

    var edges = List<Edge>()
    if name[..span.start].last_bytes(4).chars.last() is some(separator) {
      edges.push(Edge { side: :beginning, separator, is_in_group: not starts.has(span.start) })
    }

    if name[span.end..].chars.first() is some(separator) {
      edges.push(Edge { side: :ending, separator, is_in_group: not starts.has(span.end) })
    }

    text = name[span.start..span.end]
    words.push(Word { span, text, targets: targets[span.start..span.end], edges })
  }

  words
}

// Returns a target for each byte of the name, and the bytes at which pieces start. A piece's target
// goes to its first letter, less any break that's for a separator in its group.
fn laid_out(alignment: [Piece], separators: Separators) -> (List<Text>, Set<Size>) {
  claim result.0.size == sources(alignment).size

  var targets = List<Text>(), starts = Set<Size>()
  for piece in alignment {
    start = targets.size
    starts.add(start)
    targets.grow_by(piece.source.size, "")
    (leading, _) = unicode.split_prefix_where(piece.source, each => separators.has(each))
    if leading.size >= piece.source.size { continue }
    is_mixed = separators.are_in(piece.source)
    targets[start + leading.size] = Text.from_chars(
      piece.target.chars.filter(each => not (is_mixed and separators.is_break(each)))
    )
  }

  (targets, starts)
}

// Returns the likeliest alignment of the word as a whole name, if it has one.
pub fn spelled_alone(word: Str, speller: Speller, width: Positive) -> List<Piece>? {
  claim if result is some(alignment) { sources(alignment) == word.bytes }

  found = speller.search(word, width) catch _ { return none }
  (try found.first()).alignment
}

// Whether the word is spelled as it is in this alignment of it.
pub fn Word.is_spelled_as(self, alone: [Piece]) -> Bool { @targets.join("") == spelling_of(alone) }

// At one edge, a word has `to` where it would have `from` alone. Both are read from the edge
// inward.
data Change { side: Side, separator: Char, from: List<Char>, to: List<Char> }

// The change reaches from the edge to the nearest letter that's spelled in another way.
fn Word.change(self, edge: Edge, alone: [Piece], separators: Separators) -> Change? {
  proved require @targets.size == sources(alone).size

  if @is_spelled_as(alone) { return none }
  (usual, given) = (inward(laid_out(alone, separators).0, edge.side), inward(@targets, edge.side))
  depth = try List.filled_by(usual.size, i => usual[i] == given[i]).find(false)
  var from = usual[..depth + 1].flat_map(each => each)
  var to = given[..depth + 1].flat_map(each => each)

  // So "нъ" for "н" is the same change as "ръ" for "р".
  while not from.is_empty() and from.last() == to.last() {
    decreases from.size

    _ = (from.pop(), to.pop())
  }

  Change { side: edge.side, separator: edge.separator, from, to }
}

fn inward(targets: [Text], side: Side) -> List<List<Char>> {
  claim result.size == targets.size

  match side {
    :beginning => targets.map(target => target.char_list())
    :ending => targets.reversed().map(target => target.char_list().reversed())
  }
}

// How many rows show each change, and the words that have it there.
pub type Changes { rows: Map<Change, Int>, words: Set<(Text, Change)> }

// The alignments are those of the unflagged rows, in small letters, and the speller is theirs.
pub fn Changes.new(alignments: [List<Piece>], separators: Separators, speller: Speller) -> Changes {
  proved require every alignment in alignments {
    every piece in alignment { not piece.source.is_empty() }
  }

  var changes = Changes { rows: Map(), words: Set() }
  if not speller.pieces.any(piece => separators.are_in(piece.source)) { return changes }
  one_word_rows = OneWordRows(alignments.filter(each => not separators.are_in(name_of(each))))
  for alignment in alignments {
    var shown = Set<Change>()
    for word in words_of(alignment, separators) {
      var usual = one_word_rows.spellings(word)
      if usual.any(alone => word.is_spelled_as(alone)) { continue }

      // A new name's word is compared with what all the rows would make of it, so this one is too.
      if spelled_alone(word.text, speller, beam_width) is some(alone) { usual.push(alone) }
      for edge in word.edges {
        for change in usual.filter_map(alone => word.change(edge, alone, separators)) {
          shown.add(change)
          changes.words.add((word.text, change))
        }
      }
    }

    for change in shown { changes.rows.increment(change) }
  }

  changes
}

// Whether the word differs at this edge from how it's spelled alone, and the rows bear that out.
pub fn Changes.bear_out(
  self,
  word: Word,
  edge: Edge,
  alone: [Piece],
  separators: Separators,
) -> Bool {
  proved require word.targets.size == sources(alone).size

  change = word.change(edge, alone, separators) else return false
  (@rows.get(change) else 0) >= enough_rows or @words.has((word.text, change))
}

// Says how a row's word would be spelled alone. The speller of all the rows can't, since it has
// learned from that row, and often repeats it.
type OneWordRows { recorded: Map<Text, List<List<Piece>>>, speller: Speller }
  claim every name, alignments in @recorded {
    every alignment in alignments { sources(alignment) == name.bytes }
  }

fn OneWordRows.new(alignments: [List<Piece>]) -> OneWordRows {
  proved require every alignment in alignments {
    every piece in alignment { not piece.source.is_empty() }
  }

  var recorded = Map<Text, List<List<Piece>>>()
  for alignment in alignments {
    recorded.get_or_insert(name_of(alignment), []).push(alignment)
  }

  used = Set.of(alignments.flat_map(alignment => alignment)).keys()
  OneWordRows { recorded, speller: Speller(used, alignments) }
}

// Returns the word's recorded alignments, or else its likeliest one, if it has any.
fn OneWordRows.spellings(self, word: Word) -> List<List<Piece>> {
  claim every alignment in result { sources(alignment) == word.text.bytes }

  if @recorded.get(word.text) is some(alignments) { return alignments }
  if spelled_alone(word.text, @speller, beam_width) is some(alone) { [alone] } else { [] }
}
