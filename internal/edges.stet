// Finds the endings and beginnings that the rows give words beside a separator, where those differ
// from the ones that the words have alone, and the words that the rows leave out.

import unicode
import ./alone { Alone }
import ./lettered { Lettered }
import ./owners
import ./pieces { Piece, are_learnable, name_of, sources, spelling_of }
import ./row_kinds { AlignedRow }
import ./search { Speller, default_beam_width }
import ./separators { Separators, Span }

// One row's change may be a quirk of its word, so it takes this many to change other words.
const enough_rows = 2

pub type Side = beginning | ending

// Where a word meets a separator. It's `is_in_group` if one piece reaches across it, and `added`
// is the letters that the word gets from the separator.
pub data Edge { side: Side, separator: Char, is_in_group: Bool, added: Text = "" }

// A word, as an alignment of a longer name spells it. It has one of `targets` for each byte.
pub data Word { span: Span, text: Text, targets: List<Text>, edges: List<Edge> }

pub spec fn Word.is_in(self, name: [u8]) -> Bool {
  @span.start <= @span.end <= name.size
    and name.is_boundary(@span.start)
    and name.is_boundary(@span.end)
    and @targets.size == @text.size
    and every i in 1..@edges.size { @offset_of(@edges[i - 1]) <= @offset_of(@edges[i]) }
}

pub fn Word.offset_of(self, edge: Edge) -> Size {
  if edge.side == :beginning { @span.start } else { @span.end }
}

// Returns the words of an alignment's name that are beside a separator, in order.
pub fn words_of(alignment: [Piece], separators: Separators) -> List<Word> {
  claim every word in result { word.is_in(sources(alignment)) }
  claim every i in 1..result.size { result[i - 1].span.end <= result[i].span.start }

  name = name_of(alignment)
  spans = separators.words(name)
  if spans == [Span { start: 0, end: name.size }] { return [] }
  layout = laid_out(alignment, separators)
  var words = List<Word>()
  for at, span in spans {
    invariant words.size == at
      and every i, word in words { word.span == spans[i] and word.is_in(name.bytes) }

    var edges = List<Edge>()
    if name[..span.start].last_bytes(4).chars.last() is some(separator) {
      edges.push(layout.edge(span.start, :beginning, separator))
    }

    if name[span.end..].chars.first() is some(separator) {
      edges.push(layout.edge(span.end, :ending, separator))
    }

    text = name[span.start..span.end]
    words.push(Word { span, text, targets: layout.targets[span.start..span.end], edges })
  }

  words
}

// An alignment, by the bytes of its name.
data Layout {
  // A piece's target goes to its first letter, less any break that's for a separator in its group.
  targets: List<Text> = [],
  starts: Set<Size> = Set(),
  // What the separators add to the words' edges. It's in those words' targets too, since a reader
  // can't tell "t"→"t" and " "→"as " from "t"→"tas" and " "→" ".
  added: Map<(Size, Side), Text> = Map(),
}

fn laid_out(alignment: [Piece], separators: Separators) -> Layout {
  claim result.targets.size == sources(alignment).size

  var layout = Layout {}, last_letters: Span? = none, beginning = ""
  for piece in alignment {
    start = layout.targets.size
    layout.starts.add(start)
    layout.targets.grow_by(piece.source.size, "")
    (leading, _) = unicode.split_prefix_where(piece.source, each => separators.has(each))
    (not_trailing, _) = unicode.split_suffix_where(piece.source, each => separators.has(each))
    if leading.size < piece.source.size {
      letters = Span { start: start + leading.size, end: start + not_trailing.size }
      layout.targets[letters.start] = beginning + separators.own_target(piece)
      if not beginning.is_empty() { layout.added[(letters.start, :beginning)] = beginning }
      (last_letters, beginning) = (letters, "")
      continue
    }

    ending = added_by(piece, :ending, separators)
    if last_letters is some(letters) and not ending.is_empty() {
      layout.targets[letters.start].add(ending)
      layout.added.get_or_insert((letters.end, :ending), "").add(ending)
    }

    beginning.add(added_by(piece, :beginning, separators))
  }

  layout
}

fn Layout.edge(self, offset: Size, side: Side, separator: Char) -> Edge {
  added = @added.get((offset, side)) else ""
  Edge { side, separator, is_in_group: not @starts.has(offset), added }
}

// The letters that a piece of separators alone adds to the word before it, or to the one after.
// If it has no break, they all go to the one before.
pub fn added_by(piece: Piece, side: Side, separators: Separators) -> Str {
  if not separators.are_all_of(piece.source) { return "" }
  (ending, rest) = unicode.split_prefix_where(piece.target, each => not separators.is_break(each))
  match side {
    :ending => ending
    :beginning => unicode.split_suffix_where(rest, each => not separators.is_break(each)).1
  }
}

fn Word.spelling(self) -> Text { @targets.join("") }

// Whether the word is spelled as it is in this alignment of it.
pub fn Word.is_spelled_as(self, alone: [Piece]) -> Bool { @spelling() == spelling_of(alone) }

// At one edge, a word has `to` where it would have `from` alone. Both are read from the edge
// inward.
data Change { side: Side, separator: Char, from: List<Char>, to: List<Char> }

// The change reaches from the edge to the nearest letter that's spelled in another way.
fn Word.change(self, edge: Edge, alone: [Piece], separators: Separators) -> Change? {
  proved require @targets.size == sources(alone).size

  if @is_spelled_as(alone) { return none }
  (usual, given) =
    (inward(laid_out(alone, separators).targets, edge.side), inward(@targets, edge.side))
  depth = try List.filled_by(usual.size, i => usual[i] == given[i]).find(false)
  var from = usual[..depth + 1].flat_map(each => each)
  var to = given[..depth + 1].flat_map(each => each)

  // So "нъ" for "н" is the same change as "ръ" for "р".
  while not from.is_empty() and from.last() == to.last() {
    decreases from.size

    _ = (from.pop(), to.pop())
  }

  Change { side: edge.side, separator: edge.separator, from, to }
}

fn inward(targets: [Text], side: Side) -> List<List<Char>> {
  claim result.size == targets.size

  match side {
    :beginning => targets.map(target => target.char_list())
    :ending => targets.reversed().map(target => target.char_list().reversed())
  }
}

// How many rows show each change, and the words that have it there.
pub type Changes {
  rows: Map<Change, Int> = Map(),
  words: Set<(Text, Change)> = Set(),
  // The changes that enough rows show and that only add letters, beside whichever separator.
  additions: Set<(Side, List<Char>)> = Set(),
  // The words after which a separator has letters that are neither its own nor the word's ending
  // alone, as in "St."/"Санкт". `Lettered` alone says where those may be used.
  abbreviations: Set<Text> = Set(),
  // The words that a new name may spell as nothing.
  left_out: Set<Text> = Set(),
}

// The alignments are those of the unflagged rows, in small letters, and the speller is theirs.
// `doubtful` has those of the rows that are only flagged for their fit.
pub fn Changes.new(
  alignments: [List<Piece>],
  doubtful: [List<Piece>],
  separators: Separators,
  speller: Speller,
  lettered: Lettered,
) -> Changes {
  proved require every alignment in alignments { are_learnable(alignment) }

  var changes = Changes {}
  if not speller.pieces.any(piece => separators.are_in(piece.source)) { return changes }
  one_word_rows = Alone(
    alignments
      .filter(alignment => not separators.are_in(name_of(alignment)))
      .map(alignment => AlignedRow { kind: :unflagged, alignment })
  )
  doubtful_by_name = doubtful.group_by(alignment => name_of(alignment))
  for alignment in alignments {
    words = words_of(alignment, separators)
    usuals = words.map(word => one_word_rows.alignments(word.text))

    // A flagged row still spells its own word alone, so a full name that agrees shows nothing.
    unchanged = List.filled_by(words.size, at => {
      (usuals[at] + (doubtful_by_name.get(words[at].text) else [])).map(alone => spelling_of(alone))
    })

    if words.is_empty() or only_joins(spelling_of(alignment), unchanged, separators) { continue }
    has_limited_letters = alignment.any(piece => lettered.is_limited(piece))
    silent = left_out_by(alignment, separators)
    var shown = Set<Change>()
    for at, word in words {
      if unchanged[at].has(word.spelling()) { continue }
      if silent.has(word.text) { changes.left_out.add(word.text) }
      if has_limited_letters and word.has_new_ending(unchanged[at]) {
        changes.abbreviations.add(word.text)
      }

      // A new name's word is compared with what all the rows would make of it, so this one is too.
      var usual = copy usuals[at]
      if speller.likeliest(word.text, default_beam_width) is some(alone) { usual.push(alone) }
      for edge in word.edges {
        for change in usual.filter_map(alone => word.change(edge, alone, separators)) {
          shown.add(change)
          changes.words.add((word.text, change))
        }
      }
    }

    for change in shown { changes.rows.increment(change) }
  }

  changes.additions = Set.of(changes.rows.filter_map((change, rows) => {
    if change.from.is_empty() and rows >= enough_rows { (change.side, change.to) } else { none }
  }))

  changes
}

// Whether a row's spelling is just one of each word's, apart from breaks. That doesn't depend on
// how the row was aligned.
fn only_joins(spelling: Str, words: [List<Text>], separators: Separators) -> Bool {
  letters = separators.without_breaks(spelling)

  // What may be left of the letters after the words so far.
  var rests: List<Str> = [letters]
  for spellings in words {
    choices = spellings.map(each => separators.without_breaks(each))
    rests = rests.flat_map(rest => choices.filter_map(each => rest.strip_prefix(each)))
    rests.sort_by(rest => rest.size)
    rests.dedup_by(rest => rest.size)
  }

  rests.any(rest => rest.is_empty())
}

// The words that a row spells as nothing. If its target has as many words as its source, that's
// only the aligner's doing.
fn left_out_by(alignment: [Piece], separators: Separators) -> Set<Text> {
  (source, target) = (name_of(alignment), spelling_of(alignment))
  if word_count(target, separators) >= word_count(source, separators) { return Set() }
  words = owners.word_spellings(alignment, separators)
  Set.of(words.filter(word => separators.is_blank(word.1)).map(word => word.0))
}

fn word_count(text: Str, separators: Separators) -> Int {
  unicode.split_where(text, each => separators.is_break(each)).count(word => not word.is_empty())
}

pub fn Changes.leave_out(self, word: Str) -> Bool { @left_out.has(word) }

// Whether the separator after the word gives it letters that none of these spellings ends with.
fn Word.has_new_ending(self, spellings: [Text]) -> Bool {
  @edges.any(
    edge => edge.is_lettered_ending() and not spellings.any(each => each.ends_with(edge.added))
  )
}

fn Edge.is_lettered_ending(self) -> Bool { @side == :ending and not @added.is_empty() }

pub fn Changes.is_abbreviation(self, word: Str) -> Bool { @abbreviations.has(word) }

// Whether enough rows put just these letters at the edge of a word that's otherwise as it is alone.
pub fn Changes.allow_adding(self, letters: Str, side: Side) -> Bool {
  @additions.has((side, inward([Text(letters)], side)[0]))
}

// Whether the word differs at this edge from how it's spelled alone, and the rows bear that out.
pub fn Changes.bear_out(
  self,
  word: Word,
  edge: Edge,
  alone: [Piece],
  separators: Separators,
) -> Bool {
  proved require word.targets.size == sources(alone).size

  change = word.change(edge, alone, separators) else return false
  (@rows.get(change) else 0) >= enough_rows
    or @words.has((word.text, change))
    or (edge.is_lettered_ending() and @is_abbreviation(word.text))
}
