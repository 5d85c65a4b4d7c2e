// Finds the words in an alignment of a full name, and how their endings and beginnings there differ
// from the ones that they have alone.

import unicode
import ./pieces { Piece, name_of, sources, spelling_of }
import ./separators { Separators, Span }

pub type WordSide = beginning | ending

// Where a word meets a separator. It's `is_in_group` if one piece reaches across it, and `added`
// is the letters that the word gets from the separator.
pub data Edge { side: WordSide, separator: Char, is_in_group: Bool, added: Text = "" }

// A word, as an alignment of a longer name spells it. It has one of `targets` for each byte.
pub data Word { span: Span, text: Text, targets: List<Text>, edges: List<Edge> }

pub spec fn Word.is_in(self, name: [u8]) -> Bool {
  @span.start <= @span.end <= name.size
    and name.is_boundary(@span.start)
    and name.is_boundary(@span.end)
    and @targets.size == @text.size
    and every i in 1..@edges.size { @offset_of(@edges[i - 1]) <= @offset_of(@edges[i]) }
}

pub fn Word.offset_of(self, edge: Edge) -> Size {
  if edge.side == :beginning { @span.start } else { @span.end }
}

// Returns the words of an alignment's name that are beside a separator, in order.
pub fn words_of(alignment: [Piece], separators: Separators) -> List<Word> {
  claim every word in result { word.is_in(sources(alignment)) }
  claim every i in 1..result.size { result[i - 1].span.end <= result[i].span.start }

  name = name_of(alignment)
  spans = separators.words(name)
  if spans == [Span { start: 0, end: name.size }] { return [] }
  layout = laid_out(alignment, separators)
  var words = List<Word>()
  for at, span in spans {
    invariant words.size == at
      and every i, word in words { word.span == spans[i] and word.is_in(name.bytes) }

    var edges = List<Edge>()
    if name[..span.start].last_bytes(4).chars.last() is some(separator) {
      edges.push(layout.edge(span.start, :beginning, separator))
    }

    if name[span.end..].chars.first() is some(separator) {
      edges.push(layout.edge(span.end, :ending, separator))
    }

    text = name[span.start..span.end]
    words.push(Word { span, text, targets: layout.targets[span.start..span.end], edges })
  }

  words
}

// An alignment, by the bytes of its name.
data Layout {
  // A piece's target goes to its first letter, less any break that's for a separator in its group.
  targets: List<Text> = [],
  starts: Set<Size> = Set(),
  // What the separators add to the words' edges. It's in those words' targets too, since a reader
  // can't tell "t"→"t" and " "→"as " from "t"→"tas" and " "→" ".
  added: Map<(Size, WordSide), Text> = Map(),
}

fn laid_out(alignment: [Piece], separators: Separators) -> Layout {
  claim result.targets.size == sources(alignment).size

  var layout = Layout {}, last_letters: Span? = none, beginning = ""
  for piece in alignment {
    start = layout.targets.size
    layout.starts.add(start)
    layout.targets.grow_by(piece.source.size, "")
    (leading, _) = unicode.split_prefix_where(piece.source, each => separators.has(each))
    (not_trailing, _) = unicode.split_suffix_where(piece.source, each => separators.has(each))
    if leading.size < piece.source.size {
      letters = Span { start: start + leading.size, end: start + not_trailing.size }
      layout.targets[letters.start] = beginning + separators.own_target(piece)
      if not beginning.is_empty() { layout.added[(letters.start, :beginning)] = beginning }
      (last_letters, beginning) = (letters, "")
      continue
    }

    ending = added_by(piece, :ending, separators)
    if last_letters is some(letters) and not ending.is_empty() {
      layout.targets[letters.start].add(ending)
      layout.added.get_or_insert((letters.end, :ending), "").add(ending)
    }

    beginning.add(added_by(piece, :beginning, separators))
  }

  layout
}

fn Layout.edge(self, offset: Size, side: WordSide, separator: Char) -> Edge {
  added = @added.get((offset, side)) else ""
  Edge { side, separator, is_in_group: not @starts.has(offset), added }
}

// The letters that a piece of separators alone adds to the word before it, or to the one after.
// If it has no break, they all go to the one before.
pub fn added_by(piece: Piece, side: WordSide, separators: Separators) -> Str {
  if not separators.are_all_of(piece.source) { return "" }
  (ending, rest) = unicode.split_prefix_where(piece.target, each => not separators.is_break(each))
  match side {
    :ending => ending
    :beginning => unicode.split_suffix_where(rest, each => not separators.is_break(each)).1
  }
}

pub fn Word.spelling(self) -> Text { @targets.join("") }

// Whether the word is spelled as it is in this alignment of it.
pub fn Word.is_spelled_as(self, alone: [Piece]) -> Bool { @spelling() == spelling_of(alone) }

// At one edge, a word has `to` where it would have `from` alone. Both are read from the edge
// inward.
pub data Change { side: WordSide, separator: Char, from: List<Char>, to: List<Char> }

// The change reaches from the edge to the nearest letter that's spelled in another way.
pub fn Word.change(self, edge: Edge, alone: [Piece], separators: Separators) -> Change? {
  proved require @targets.size == sources(alone).size

  if @is_spelled_as(alone) { return none }
  (usual, given) =
    (inward(laid_out(alone, separators).targets, edge.side), inward(@targets, edge.side))
  depth = try List.filled_by(usual.size, i => usual[i] == given[i]).find(false)
  var from = usual[..depth + 1].flat_map(each => each)
  var to = given[..depth + 1].flat_map(each => each)

  // So "нъ" for "н" is the same change as "ръ" for "р".
  while not from.is_empty() and from.last() == to.last() {
    decreases from.size

    _ = (from.pop(), to.pop())
  }

  Change { side: edge.side, separator: edge.separator, from, to }
}

// Reverses the targets of an ending, so that either side is read from its edge.
pub fn inward(targets: [Text], side: WordSide) -> List<List<Char>> {
  claim result.size == targets.size

  match side {
    :beginning => targets.map(target => target.char_list())
    :ending => targets.reversed().map(target => target.char_list().reversed())
  }
}
