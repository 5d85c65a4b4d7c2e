// Spells a name that may have several words, in small letters.
//
// The name is cut into parts: its known words, the separators that have to be copied, and the
// stretches between those. A stretch is cut again at the edges of its words, so that they end and
// begin as whole names do, except where the rows show otherwise. Each part has a few ways to spell
// it, and the likeliest combinations of them are returned.
//
// Flagged rows' pieces are only for a name that the others can't spell, and there only for the
// words that need them.

part full_names_proofs, full_names_setting

import unicode
import ./capitals { Draft, Drafted, draft_of, pieces_of }
import ./changes { Changes }
import ./combinations { Combination }
import ./edges { Edge, Word, WordSide }
import ./lettered { Lettered }
import ./numbers { Positive }
import ./owners
import ./pieces { Piece, sources, spelling_of }
import ./row_kinds { RowKind }
import ./search { Found, Setting, Speller, Stuck }
import ./separators { Separators, Span, word_before }
import ./spellers { Spellers }

// A way to spell a name or a part of one. `weight` says how likely it is beside the other ways.
pub data Way { draft: Draft, weight: F64 }

// The ways to spell a span of the name, likeliest first.
data Part { span: Span, ways: List<Way> }

// A word that has to get one of these spellings, which are ranked.
pub data KnownWord { span: Span, spellings: List<Draft> }

pub type Name {
  pub readonly text: Str,
  words: List<Span>,
  known: List<KnownWord>,
  pub readonly separators: read Separators,
  pub readonly spellers: read Spellers,
  // The last kind of row whose pieces a word may have.
  last_kind: RowKind = :unflagged,
  lettered: read Lettered,
  changes: read Changes,
}
  claim every word in @words { word.is_in(@text) }
  claim are_known_words(@known, @text, @spellers.up_to(:unflagged))

pub fn Name.new(
  text: Str,
  take known: List<KnownWord>,
  separators: Separators,
  spellers: Spellers,
  lettered: Lettered,
  changes: Changes,
) -> Name {
  proved require are_known_words(known, text, spellers.up_to(:unflagged))
  claim result.text == text
    and identical(result.spellers, spellers)
    and identical(result.separators, separators)

  Name { text, words: separators.words(text), known, separators, spellers, lettered, changes }
}

// This has the pieces of the unflagged rows. Only those teach how a separator is spelled.
fn Name.trusted(self) -> read Speller { @spellers.up_to(:unflagged) }

// Returns up to `width` spellings, likeliest first. None is empty, and their weights add up to one.
pub fn Name.spellings(self, width: Positive) -> List<Way> fails Stuck {
  claim if fails Stuck { offset } { @has_character_at(offset) }
  claim if succeeds { result.size <= width }
  claim if succeeds {
    every way in result { @spells(way.draft, @text.bytes) and has_sound(way.draft) }
  }

  var name = copy self
  kinds = @spellers.kinds()
  for kind in kinds[..kinds.size - 1] {
    name.last_kind = kind
    ways = name.combined(width) catch _ { continue }
    if not ways.is_empty() { return ways }
  }

  name.last_kind = kinds[kinds.size - 1]
  name.combined(width)
}

fn Name.combined(self, width: Positive) -> List<Way> fails Stuck {
  claim if fails Stuck { offset } { @has_character_at(offset) }
  claim if succeeds { result.size <= width }
  claim if succeeds {
    every way in result { @spells(way.draft, @text.bytes) and has_sound(way.draft) }
  }

  parts = @parts(width)
  choices = parts.map(part => part.ways.map(way => way.weight))
  var ways = List<Way>()
  for Combination { picks, share } in combinations.likeliest(choices, width) {
    draft = @grouped(@joined(parts, picks))
    if draft.any(each => not each.piece.target.is_empty()) {
      ways.push(Way { draft, weight: share })
    }
  }

  ways
}

fn Name.joined(self, parts: [Part], picks: [Size]) -> Draft {
  proved require @are_parts(parts, @text.size)
  proved require picks.size == parts.size, every i, pick in picks { pick < parts[i].ways.size }
  claim @spells(result, @text.bytes)

  var draft = Draft()
  for at, part in parts {
    invariant end_of(parts[..at]) <= @text.size
      and @spells(draft, @text.bytes[..end_of(parts[..at])])

    draft.extend(part.ways[picks[at]].draft)
  }

  draft
}

// The search never looks into another part. So if the rows drop a separator in a group with the
// first or last piece of a word that's one, as in "a "→"а", it's only found here.
fn Name.grouped(self, draft: [Drafted]) -> Draft {
  proved require @spells(draft, @text.bytes)
  claim @spells(result, @text.bytes)

  var grouped = Draft()
  for at, each in draft {
    invariant @spells(grouped, sources(pieces_of(draft[..at])))

    if grouped.last() is some(last) and @group_of(last, each) is some(group) {
      grouped[grouped.size - 1] = group
    } else {
      grouped.push(each)
    }
  }

  grouped
}

fn Name.group_of(self, first: Drafted, second: Drafted) -> Drafted? {
  claim if result is some(group) {
    group.piece.source.bytes == first.piece.source.bytes + second.piece.source.bytes
      and @trusted().pieces.has(group.piece)
      and (group.is_valid() or not first.is_valid() or not second.is_valid())
  }

  if first.piece.is_copied == second.piece.is_copied { return none }
  letters = if first.piece.is_copied { second } else { first }

  // The search did see a group of separators alone, and it may have been barred.
  if @separators.are_all_of(letters.piece.source) { return none }
  piece = Piece { source: first.piece.source + second.piece.source, target: letters.piece.target }
  if @trusted().has(piece) { Drafted { piece, verbatim: letters.verbatim } } else { none }
}

// A span with no known word in it. On a side with no neighbor, it starts or ends as a name does.
data Stretch { span: Span, before: Neighbor? = none, after: Neighbor? = none }

// The word beyond the separator that a stretch starts or ends with, and its first spelling alone.
data Neighbor { pieces: List<Piece>, is_known: Bool }

fn Name.parts(self, width: Positive) -> List<Part> fails Stuck {
  claim if fails Stuck { offset } { @has_character_at(offset) }
  claim if succeeds { @are_parts(result, @text.size) }

  var parts = List<Part>(), start = 0, before: Neighbor? = none
  for word in @known {
    // The parts so far cover the name up to the end of the last known word, with no gaps.
    invariant @are_parts(parts, start)

    neighbor = Neighbor { pieces: word.spellings[0].map(each => each.piece), is_known: true }
    stretch = Stretch { span: Span { start, end: word.span.start }, before, after: neighbor }
    @add_parts(edit parts, stretch, width)

    // A row's repeats only decide its rank, so the weights go by that.
    ways = List.filled_by(word.spellings.size, rank => Way {
      draft: word.spellings[rank],
      weight: 1.0 / F64(rank + 1),
    })

    parts.push(Part { span: word.span, ways })
    (start, before) = (word.span.end, neighbor)
  }

  @add_parts(edit parts, Stretch { span: Span { start, end: @text.size }, before }, width)
  parts
}

// A cut takes context away from the edges near it, so what's left uncut is judged again. The last
// pass cuts every edge, which keeps the time in proportion to the name's length.
const passes = 3

type Passes = Int where 0 <= it <= passes

fn Name.add_parts(
  self,
  edit parts: List<Part>,
  stretch: Stretch,
  width: Positive,
  passes_left: Passes = passes,
) fails Stuck {
  proved require stretch.span.is_in(@text), @are_parts(parts, stretch.span.start)
  claim if fails Stuck { offset } { @has_character_at(offset) }
  claim if succeeds { @are_parts(parts, stretch.span.end) }
  decreases 3 * passes_left + 2

  var start = stretch.span.start, before = stretch.before
  copies = @copied_separators(stretch)
  for at, span in copies {
    invariant start == if at == 0 { stretch.span.start } else { copies[at - 1].end }
    invariant @are_parts(parts, start)

    taught = Stretch { span: Span { start, end: span.start }, before }
    @add_taught(edit parts, taught, width, passes_left)
    piece = Piece { source: @text_of(span), target: @text_of(span), is_copied: true }
    parts.push(Part { span, ways: [Way { draft: draft_of([piece]), weight: 1.0 }] })
    (start, before) = (span.end, none)
  }

  rest = Stretch { span: Span { start, end: stretch.span.end }, before, after: stretch.after }
  @add_taught(edit parts, rest, width, passes_left)
}

// Adds a stretch in which no separator has to be copied, unless a cut parts it from its group.
fn Name.add_taught(
  self,
  edit parts: List<Part>,
  stretch: Stretch,
  width: Positive,
  passes_left: Passes,
) fails Stuck {
  proved require stretch.span.is_in(@text), @are_parts(parts, stretch.span.start)
  claim if fails Stuck { offset } { @has_character_at(offset) }
  claim if succeeds { @are_parts(parts, stretch.span.end) }
  decreases 3 * passes_left + 1

  if stretch.span.start == stretch.span.end { return }
  found = @searched(stretch, width)
  if passes_left > 0 {
    cuts = @cuts(stretch.span, found.ways[0].draft, width, is_last_pass: passes_left == 1)
    if not cuts.is_empty() {
      return @add_cut_up(edit parts, stretch, cuts, width, passes_left - 1)
    }
  }

  parts.push(@without_lost_words(found, width))
}

// Adds the stretches between the cuts, each of which is searched by itself.
fn Name.add_cut_up(
  self,
  edit parts: List<Part>,
  stretch: Stretch,
  cuts: [Cut],
  width: Positive,
  passes_left: Passes,
) fails Stuck {
  proved require stretch.span.is_in(@text), @are_parts(parts, stretch.span.start)
  proved require @are_cuts(cuts, stretch.span.start, stretch.span.end)
  claim if fails Stuck { offset } { @has_character_at(offset) }
  claim if succeeds { @are_parts(parts, stretch.span.end) }
  decreases 3 * passes_left + 3

  var start = stretch.span.start, before = stretch.before
  for cut in cuts {
    // The separator's side of the cut sees the word, and the word's side sees nothing.
    after = if cut.side == :beginning { some(cut.word) } else { none }
    up_to_cut = Stretch { span: Span { start, end: cut.offset }, before, after }
    @add_parts(edit parts, up_to_cut, width, passes_left)
    (start, before) = (cut.offset, if cut.side == :ending { some(cut.word) } else { none })
  }

  rest = Stretch { span: Span { start, end: stretch.span.end }, before, after: stretch.after }
  @add_parts(edit parts, rest, width, passes_left)
}

// Drops each way that loses a word. All of them do only for want of a flagged row, or in a group
// that another word needs.
fn Name.without_lost_words(self, take part: Part, width: Positive) -> Part fails Stuck {
  proved require @is_part(part), part.span.start < part.span.end
  claim if fails Stuck { offset } { @has_character_at(offset) }
  claim if succeeds { result.span == old part.span and @is_part(result) }

  part.ways.retain(way => @lost_words(way.draft, width).is_empty())
  if part.ways.is_empty() { fail Stuck { offset: part.span.start } }
  part
}

// Returns the words that the draft spells as nothing, though they have a spelling alone and no row
// leaves them out.
fn Name.lost_words(self, draft: [Drafted], width: Positive) -> Set<Text> {
  var lost = Set<Text>()
  is_one_word = @words.first() == Span { start: 0, end: @text.size }
  if is_one_word or not draft.any(each => @may_lose_word(each.piece)) { return lost }

  // Rows that are set aside have no say in a name that the others can spell.
  last = if @last_kind == :unflagged { RowKind.doubtful } else { @last_kind }
  for (word, spelled) in owners.word_spellings(draft.map(each => each.piece), @separators) {
    if not @separators.is_blank(spelled) or @changes.leave_out(word) { continue }
    alone = @spellers.likeliest(word, last, width) else continue
    if spelled.is_empty() or not @separators.is_blank(spelling_of(alone)) { lost.add(word) }
  }

  lost
}

fn Name.may_lose_word(self, piece: Piece) -> Bool {
  not @separators.are_all_of(piece.source)
    and (@separators.is_blank(piece.target) or @separators.are_in(piece.source))
}

// The byte of the name at which a word is to begin or end as a whole name does.
data Cut { offset: Size, side: WordSide, word: Neighbor }

// Given the likeliest draft of a span, returns a cut for each edge of a word in it, but for those
// where the rows bear that draft out. Nothing bears out a word that it has lost.
fn Name.cuts(self, span: Span, draft: [Drafted], width: Positive, is_last_pass: Bool) -> List<Cut> {
  proved require span.is_in(@text), sources(pieces_of(draft)) == @text.bytes[span.start..span.end]
  claim @are_cuts(result, span.start, span.end)

  lost = @lost_words(draft, width)
  words = edges.words_of(draft.map(each => each.piece), @separators)
  spellings = words.map(word => @spellers.likeliest(word.text, @last_kind, width))

  // A word with no spelling alone may need its group, and then cutting it would refuse the name.
  needs_groups = spellings.any(each => each is none)
  var cuts = List<Cut>()
  for at, word in words {
    invariant @are_cuts(
      cuts,
      span.start,
      span.start + if at == 0 { 0 } else { words[at - 1].span.end },
    )

    alone = spellings[at] else continue
    for i, edge in word.edges {
      invariant @are_cuts(
        cuts,
        span.start,
        span.start + if i == 0 { word.span.start } else { word.offset_of(word.edges[i - 1]) },
      )

      may_stay =
        (edge.is_in_group and needs_groups) or (not is_last_pass and @stands(word, edge, alone))
      if may_stay and not lost.has(word.text) { continue }
      offset = span.start + word.offset_of(edge)
      cuts.push(Cut { offset, side: edge.side, word: Neighbor { pieces: alone, is_known: false } })
    }
  }

  cuts
}

// Whether the word may have this edge. A cut would lose a change that the rows show, or the rest of
// an abbreviation, or a group that only drops the separator, or a separator that has some of the
// word's own letters.
fn Name.stands(self, word: Word, edge: Edge, alone: [Piece]) -> Bool {
  proved require word.targets.size == sources(alone).size

  @changes.bear_out(word, edge, alone, @separators)
    or @lettered.spells_out(word, edge)
    or ((edge.is_in_group or not edge.added.is_empty()) and word.is_spelled_as(alone))
}

fn Name.searched(self, stretch: Stretch, width: Positive) -> Part fails Stuck {
  proved require stretch.span.is_in(@text)
  claim if fails Stuck { offset } { @has_character_at(offset) }
  claim if succeeds { result.span == stretch.span and @is_part(result) }

  (span, (speller, setting)) = (stretch.span, @setting(stretch))
  found = sounding_if_possible(speller, @text_of(span), width, setting) catch stuck {
    fail Stuck { offset: span.start + stuck.offset }
  }

  Part {
    span,
    ways: found.map(each => Way { draft: draft_of(each.alignment), weight: each.share }),
  }
}

// A stretch that can only be silent isn't refused, since the rest of the name may have a spelling.
fn sounding_if_possible(
  speller: Speller,
  text: Str,
  width: Positive,
  setting: Setting,
) -> List<Found> fails Stuck {
  claim if fails Stuck { offset } { offset < text.size and text.is_boundary(offset) }
  claim if succeeds {
    not result.is_empty() and every found in result { speller.makes_up(found.alignment, text) }
  }

  found = speller.search(text, width, setting)
  if not found.is_empty() { return found }
  speller.search(text, width, Setting { ..setting, may_be_silent: true })
}

// A way to get to some byte of a stretch, and the last separator that it copies.
type Route { copies: Size, last: Span? }

// Returns the fewest separators that have to be copied for pieces to make up the rest of the
// stretch. If that can't be done, it returns those on the way to where the pieces stop.
fn Name.copied_separators(self, stretch: Stretch) -> List<Span> {
  proved require stretch.span.is_in(@text)
  claim every copied in result { @may_copy(copied, stretch.span.start, stretch.span.end) }
  claim every i in 1..result.size { result[i - 1].end <= result[i].start }

  (span, (speller, setting)) = (stretch.span, @setting(stretch))
  var routes: List<Route?> = [Route { copies: 0, last: none }]
  var furthest: Span? = none, character_start = span.start
  for end in span.start + 1..span.end + 1 {
    invariant routes.size == end - span.start
    invariant span.start <= character_start < end and @text.is_boundary(character_start)
    invariant every at, each in routes {
      if each is some(route) { @is_route(route, span.start, span.start + at) }
    }

    invariant if furthest is some(last) { @may_copy(last, span.start, span.end) }

    var options = speller.ending(@text.bytes[span.start..end])
      .filter(piece => setting.allows(piece, routes.size))
      .filter_map(piece => routes[routes.size - piece.source.size])
    if @text.is_boundary(end) {
      character = Span { start: character_start, end }
      if @separators.are_all_of(@text_of(character))
          and routes[character.start - span.start] is some(route) {
        options.push(Route { copies: route.copies + 1, last: character })
      }

      character_start = end
    }

    prove every route in options { @is_route(route, span.start, end) }
    best = options.min_by(route => route.copies)
    if best is some(route) { furthest = route.last }
    routes.push(best)
  }

  var copied = List<Span>()
  while furthest is some(separator) {
    invariant every i in 1..copied.size { copied[i].end <= copied[i - 1].start }
    invariant if furthest is some(next) {
      @may_copy(next, span.start, copied.last()?.start else span.end)
    }

    decreases furthest?.end else 0

    copied.push(separator)
    furthest = routes[separator.start - span.start]?.last
  }

  copied.reversed()
}

fn Name.text_of(self, span: Span) -> Str {
  proved require span.is_in(@text)

  @text[span.start..span.end]
}
