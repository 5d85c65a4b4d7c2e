// Finds likely spellings of a name, by a beam search.
//
// The search goes through the name from left to right. At each position it keeps only the likeliest
// few ways to spell the name so far, so its work is proportional to the name's length.

part search_proofs

import ./context { Contexts, State, Step }
import ./numbers { Positive, log_add }
import ./pieces { Piece, sources, targets }

// `suggest` has this beam unless it's given another. Learning uses it too, so that a row's word is
// spelled alone as a caller would get it.
pub const default_beam_width = 32

// Scales the probability of a piece that none of the alignments had, so that it seldom wins where
// there's another. Smoothing alone would rank it with the pieces that were seen once.
const last_resort = 0.001

pub type Speller {
  // A piece's number is its index here.
  pub readonly pieces: List<Piece>,
  // For each byte, the numbers of the pieces whose source ends with it.
  ending_in: List<List<Size>>,
  // The numbers of the pieces that the alignments had.
  attested: Set<Size>,
  contexts: Contexts,
}
  claim are_indexed(@pieces, @ending_in)
  claim every numbers in @ending_in {
    every number in numbers { number < @pieces.size }
  }

spec fn are_indexed(pieces: [Piece], ending_in: [List<Size>]) -> Bool {
  ending_in.size == 256 and every number, piece in pieces {
    piece.source.size > 0 and ending_in[piece.source[piece.source.size - 1]].has(number)
  }
}

// Makes a speller that uses these pieces, none of which may have an empty source. It learns where
// each is likely from the alignments, which have to be made of them.
pub fn Speller.new(take pieces: List<Piece>, alignments: [List<Piece>]) -> Speller {
  proved require every piece in pieces { not piece.source.is_empty() }
  proved require every alignment in alignments {
    every piece in alignment { pieces.has(piece) }
  }

  claim result.pieces == old pieces

  var numbers = Map<Piece, Size>(), ending_in = List.filled(256, List<Size>())
  for number, piece in pieces {
    numbers[piece] = number
    ending_in[piece.source[piece.source.size - 1]].push(number)
  }

  sequences = alignments.map(alignment => alignment.map(piece => numbers[piece]))
  attested = Set.of(sequences.flat_map(sequence => sequence))
  Speller { pieces, ending_in, attested, contexts: Contexts(sequences, pieces.size) }
}

pub fn Speller.has(self, piece: Piece) -> Bool {
  claim result == @pieces.has(piece)

  @number_of(piece) is not none
}

fn Speller.number_of(self, piece: Piece) -> Size? {
  try @ending_in[try piece.source.bytes.last()].first_where(number => @pieces[number] == piece)
}

// Returns the pieces whose source is at the end of this text.
pub fn Speller.ending(self, text: [u8]) -> List<Piece> {
  claim every piece in result { 0 < piece.source.size <= text.size }

  last = text.last() else return []
  @ending_in[last]
    .filter(number => text.ends_with(@pieces[number].source.bytes))
    .map(number => @pieces[number])
}

// How a search differs from that of a whole name, when it's for one stretch of a longer name.
pub data Setting {
  // The pieces on each side of the stretch. Where there are none, it starts or ends as a name does.
  before: List<Piece> = [],
  after: List<Piece> = [],
  // The pieces that mustn't be used, by the byte offset at which they would end.
  barred: Map<Int, List<Piece>> = Map(),
  may_be_silent: Bool = false,
}

pub const whole_name = Setting {}

pub fn Setting.allows(self, piece: Piece, end: Int) -> Bool {
  claim result == not @bars(piece, end)

  not (@barred.get(end) is some(pieces) and pieces.has(piece))
}

pub spec fn Setting.bars(self, piece: Piece, end: Int) -> Bool {
  any offset, pieces in @barred { offset == end and pieces.has(piece) }
}

// `share` is this spelling's part of the probability of all that were found.
pub data Found { alignment: List<Piece>, share: F64 }

// No sequence of pieces reaches past this byte of the name.
pub data Stuck { offset: Size }

// Returns up to `width` spellings, likeliest first, and perhaps the empty one if the setting allows
// it. Otherwise a name whose characters are always silent has none.
pub fn Speller.search(
  self,
  name: Str,
  width: Positive,
  setting: Setting = whole_name,
) -> List<Found> fails Stuck {
  claim fails == not @can_spell(name.bytes, setting)
  claim if fails Stuck { offset } {
    @stops_at(name.bytes, offset, setting) and name.is_boundary(offset)
  }

  claim if succeeds {
    every found in result {
      @makes_up(found.alignment, name)
        and (setting.may_be_silent or not targets(found.alignment).is_empty())
    }
  }

  claim if succeeds and not setting.may_be_silent { result.size <= width }
  claim if succeeds and (setting.may_be_silent or @can_sound(name.bytes, setting)) {
    not result.is_empty()
  }

  beams = @beams(name.bytes, width, setting)
  if beams[name.size].is_empty() {
    reached = beams.find_last_where(beam => not beam.is_empty()) else never
    fail Stuck { offset: reached }
  }

  var finished =
    beams[name.size].filter(partial => setting.may_be_silent or partial.text != empty_text)
  prove setting.may_be_silent or finished.size == sounding(beams[name.size])
  finished.sort_by(partial => -partial.log_probability)
  var log_total = -F64.infinity()
  for partial in finished { log_total = log_add(log_total, partial.log_probability) }
  finished.map(partial => Found {
    alignment: @traced(beams, partial, name.bytes),
    share: (partial.log_probability - log_total).exp(),
  })
}

// Returns the likeliest alignment of a whole name, if it has one.
pub fn Speller.likeliest(self, name: Str, width: Positive) -> List<Piece>? {
  claim if result is some(alignment) { sources(alignment) == name.bytes }

  found = @search(name, width) catch _ { return none }
  (try found.first()).alignment
}

// Returns a beam for each byte offset. Those inside a character stay empty.
fn Speller.beams(
  self,
  name: [u8],
  width: Positive,
  setting: Setting = whole_name,
) -> List<List<Partial>> {
  claim result.size == name.size + 1
    and @are_traceable(result, name)
    and @miss_nothing(result, name, setting)
  claim every beam in result { sounding(beam) <= width }

  first = Partial { ..opening, state: @context_after(setting.before) }
  var beams: List<List<Partial>> = [[first]], texts = Texts {}
  for end in 1..name.size + 1 {
    // The beams so far hold only real ways to spell the name, and pruning has lost no position.
    invariant beams.size == end and @are_traceable(beams, name) and @have_contexts(beams)
    invariant @miss_nothing(beams, name, setting)
    invariant every beam in beams { sounding(beam) <= width }

    beam = @pruned(@extensions(beams, name[..end], end == name.size, setting), width, edit texts)
    prove every partial in beam { @follows(partial, beams, name[..end]) }
    prove beam.is_empty() == not @can_spell(name[..end], setting)
    prove has_sound(beam) or not @can_sound(name[..end], setting)
    beams.push(beam)
  }

  beams
}

// Returns the context of a name that starts with these pieces.
fn Speller.context_after(self, pieces: [Piece]) -> State {
  claim @contexts.has(result)

  var state = context.start
  for number in pieces.filter_map(piece => @number_of(piece)) {
    state = @contexts.step(state, number).next
  }

  state
}

// Returns the probability that these pieces come next, as far as the context has a say in it. If
// there are none, it's the probability that the name ends here.
fn Speller.ending_probability(self, state: State, after: [Piece]) -> F64 {
  proved require @contexts.has(state)

  if after.is_empty() { return @contexts.end_probability(state) }
  var step = Step { probability: 1.0, next: state }, probability = 1.0
  for number in after.first_items(context.history).filter_map(piece => @number_of(piece)) {
    step = @contexts.step(step.next, number)
    probability *= step.probability
  }

  probability
}

// A way to spell the start of the name. It adds `piece` to the partial that's at index `parent` in
// the beam where that piece begins.
type Partial { piece: Size, parent: Size, text: TextId, state: State, log_probability: F64 }

// Nothing has been spelled yet, so the piece and the parent mean nothing.
const opening = Partial {
  piece: 0,
  parent: 0,
  text: empty_text,
  state: context.start,
  log_probability: 0.0,
}

// Returns each way to reach the end of `prefix` by adding one piece to a partial. Each still has
// its parent's text, since most will be pruned before they need their own.
fn Speller.extensions(
  self,
  beams: [List<Partial>],
  prefix: [u8],
  is_last: Bool,
  setting: Setting,
) -> List<Partial> {
  proved require beams.size == prefix.size > 0, @have_contexts(beams)
  claim every partial in result {
    @parent_of(partial, beams, prefix)?.text == partial.text and @contexts.has(partial.state)
  }

  claim result.is_empty()
    == not any piece in 0..@pieces.size { @fits(piece, beams, prefix, setting) }
  claim if any piece in 0..@pieces.size { @sounds(piece, beams, prefix, setting) } {
    @will_have_sound(result)
  }

  var extensions = List<Partial>()
  numbers = @ending_in[prefix[prefix.size - 1]]
  for at, piece in numbers {
    invariant extensions.is_empty()
      == not any done in numbers[..at] { @fits(done, beams, prefix, setting) }
    invariant if any done in numbers[..at] { @sounds(done, beams, prefix, setting) } {
      @will_have_sound(extensions)
    }

    source = @pieces[piece].source.bytes
    if not prefix.ends_with(source) or not setting.allows(@pieces[piece], prefix.size) { continue }
    weight = if @attested.has(piece) { 1.0 } else { last_resort }
    for parent, partial in beams[prefix.size - source.size] {
      step = @contexts.step(partial.state, piece)
      ending = if is_last { @ending_probability(step.next, setting.after) } else { 1.0 }
      extensions.push(Partial {
        piece,
        parent,
        text: partial.text,
        // Once the name has ended, the context no longer tells two partials apart.
        state: if is_last { context.no_context } else { step.next },
        log_probability: partial.log_probability + (weight * step.probability * ending).ln(),
      })
    }
  }

  extensions
}

// Keeps the likeliest extensions. Those with the same text and context have the same future, so the
// likeliest of them stands for all, and gets their probability.
fn Speller.pruned(
  self,
  take extensions: List<Partial>,
  width: Positive,
  edit texts: Texts,
) -> List<Partial> {
  proved require every given in extensions { given.piece < @pieces.size }
  claim every partial in result { @is_one_of(partial, old extensions) }
  claim result.is_empty() == (old extensions).is_empty()
  claim if @will_have_sound(old extensions) { has_sound(result) }
  claim sounding(result) <= width

  var waiting = Heap.of(extensions, is_likelier), room = Int(width)
  var kept = List<Partial>(), places = Map<(TextId, State), Size>()
  while room > 0 {
    invariant every partial in kept { @is_one_of(partial, old extensions) }
    invariant every each in waiting.items() {
      any given in old extensions { identical(given, each) }
    }

    invariant 0 <= room == width - sounding(kept)
    invariant every key, place in places { place < kept.size and kept[place].text == key.0 }
    invariant if @will_have_sound(old extensions) {
      has_sound(kept) or @will_have_sound(waiting.items())
    }

    decreases waiting.size

    next = waiting.pop(is_likelier) else break
    text = texts.extended(next.text, @pieces[next.piece].target)
    place = places.get_or_insert((text, next.state), kept.size)
    if place < kept.size {
      kept[place].log_probability = log_add(kept[place].log_probability, next.log_probability)
      continue
    }

    kept.push(Partial { ..next, text })

    // The one partial that's silent so far may never become a spelling, so it takes no room.
    if text != empty_text { room -= 1 }
  }

  kept
}

fn is_likelier(a: Partial, b: Partial) -> Bool { a.log_probability > b.log_probability }

// Follows a partial in the last beam back to the start of the name.
fn Speller.traced(self, beams: [List<Partial>], last: Partial, name: [u8]) -> List<Piece> {
  proved require beams.size == name.size + 1,
    @are_traceable(beams, name),
    name.is_empty() or @follows(last, beams, name),
    not name.is_empty() or last.text == empty_text
  claim sources(result) == name and every piece in result { @pieces.has(piece) }
  claim last.text == empty_text or not targets(result).is_empty()

  var backward = List<Piece>(), partial = last, end = name.size
  while end > 0 {
    invariant 0 <= end <= name.size and sources(backward.reversed()) == name[end..]
    invariant end == 0 or @follows(partial, beams, name[..end])
    invariant last.text == empty_text
      or not targets(backward.reversed()).is_empty()
      or (end > 0 and partial.text != empty_text)
    decreases end

    piece = @pieces[partial.piece]

    // Speller's claim says this too, but `stet add` would warn that the loop may not end.
    if piece.source.is_empty() { never }
    backward.push(piece)
    end -= piece.source.size
    partial = beams[end][partial.parent]
  }

  backward.reversed()
}

// Whether the alignment's sources make up the name, and all of its pieces are this speller's.
pub spec fn Speller.makes_up(self, alignment: [Piece], name: Str) -> Bool {
  sources(alignment) == name.bytes and every piece in alignment { @pieces.has(piece) }
}

// The same, where it isn't all silent.
pub spec fn Speller.spells(self, alignment: [Piece], name: Str) -> Bool {
  @makes_up(alignment, name) and not targets(alignment).is_empty()
}

// Whether some sequence of this speller's pieces makes up the name.
pub spec fn Speller.can_spell(self, name: [u8], setting: Setting) -> Bool {
  decreases name.size

  name.is_empty() or any piece in @pieces {
    piece.source.size > 0
      and name.ends_with(piece.source.bytes)
      and not setting.bars(piece, name.size)
      and @can_spell(name[..name.size - piece.source.size], setting)
  }
}

// Whether one of those sequences isn't all silent.
pub spec fn Speller.can_sound(self, name: [u8], setting: Setting) -> Bool {
  claim if result { @can_spell(name, setting) }
  decreases name.size

  any piece in @pieces {
    piece.source.size > 0
      and name.ends_with(piece.source.bytes)
      and not setting.bars(piece, name.size)
      and if piece.target.is_empty() {
        @can_sound(name[..name.size - piece.source.size], setting)
      } else {
        @can_spell(name[..name.size - piece.source.size], setting)
      }
  }
}

// Whether this speller's pieces make up the name as far as `offset`, and no further.
pub spec fn Speller.stops_at(self, name: [u8], offset: Int, setting: Setting) -> Bool {
  0 <= offset < name.size
    and @can_spell(name[..offset], setting)
    and every later in offset + 1..=name.size { not @can_spell(name[..later], setting) }
}

// A trie that numbers texts, so that a partial's can be compared and extended without a copy.
type Texts { children: Map<(TextId, u8), TextId> = Map() }
  claim every _, child in @children { child != empty_text }

type TextId = Size

const empty_text: TextId = 0

fn Texts.extended(edit self, text: TextId, suffix: Str) -> TextId {
  claim (result == empty_text) == (text == empty_text and suffix.is_empty())

  var id = text
  for byte in suffix.bytes { id = @children.get_or_insert((id, byte), @children.size + 1) }
  id
}
