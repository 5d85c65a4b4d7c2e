// Spells a name that may have several words, in small letters.
//
// The name is cut into parts: its known words, the separators that have to be copied, and the
// stretches between those. Each part has a few ways to spell it, and the likeliest combinations of
// them are returned.

import unicode
import ./capitals { Draft, Drafted, draft_of }
import ./combinations
import ./letter_case { folded }
import ./numbers { Positive }
import ./pieces { Piece }
import ./search { Setting, Speller, Stuck }
import ./separators { Separators }

// A way to spell a name or a part of one. `weight` says how likely it is beside the other ways.
pub data Way { draft: Draft, weight: F64 }

// The ways to spell a part, likeliest first.
type Part = List<Way>

// Some of the folded name's bytes.
data Span { start: Size, end: Size }

// A word that has to get one of these spellings, which are ranked.
data KnownWord { span: Span, spellings: List<Draft> }

pub type Name {
  pub readonly text: Text,
  known: List<KnownWord>,
  separators: read Separators,
  // This has the pieces of the unflagged rows. Only those teach how a separator is spelled.
  trusted: read Speller,
}

// `spellings_of` is given each word as it was typed, and returns none if it isn't known.
pub fn Name.new(
  typed: Str,
  separators: Separators,
  trusted: Speller,
  spellings_of: fn(Str) -> List<Draft>,
) -> Name {
  text = folded(typed)
  runs = separators.runs(typed)
  var known = List<KnownWord>(), start = 0
  for run in runs {
    span = Span { start, end: start + folded(run).size }
    start = span.end

    // A name of one word gets other spellings after its recorded ones.
    if runs.size == 1 or separators.are_all_of(run) { continue }
    spellings = spellings_of(run)
    if not spellings.is_empty() { known.push(KnownWord { span, spellings }) }
  }

  Name { text, known, separators, trusted }
}

// Returns up to `width` spellings, likeliest first. None is empty, and their weights add up to one.
pub fn Name.spellings(self, speller: Speller, width: Positive) -> List<Way> fails Stuck {
  parts = @parts(speller, width)
  combinations.likeliest(parts.map(part => part.map(way => way.weight)), width)
    .map(each => Way { draft: @grouped(joined(parts, each.picks)), weight: each.share })
    .filter(way => way.draft.any(each => not each.piece.target.is_empty()))
}

fn joined(parts: [Part], picks: [Size]) -> Draft {
  var draft = Draft()
  for i, part in parts { draft.extend(part[picks[i]].draft) }
  draft
}

// The search never looks into a known word. So if the rows drop a separator in a group with that
// word's first or last piece, as in "a "→"а", it's only found here.
fn Name.grouped(self, draft: [Drafted]) -> Draft {
  var grouped = Draft()
  for each in draft {
    if grouped.last() is some(last) and @group_of(last, each) is some(group) {
      grouped[grouped.size - 1] = group
    } else {
      grouped.push(each)
    }
  }

  grouped
}

fn Name.group_of(self, first: Drafted, second: Drafted) -> Drafted? {
  if first.piece.is_copied == second.piece.is_copied { return none }
  letters = if first.piece.is_copied { second } else { first }
  piece = Piece { source: first.piece.source + second.piece.source, target: letters.piece.target }
  if @trusted.has(piece) { Drafted { piece, verbatim: letters.verbatim } } else { none }
}

// A span with no known word in it. If it touches one, it has the pieces of that word's first
// spelling.
data Stretch { span: Span, before: List<Piece> = [], after: List<Piece> = [] }

fn Name.parts(self, speller: Speller, width: Positive) -> List<Part> fails Stuck {
  var parts = List<Part>(), start = 0, before = List<Piece>()
  for word in @known {
    pieces = word.spellings[0].map(each => each.piece)
    stretch = Stretch { span: Span { start, end: word.span.start }, before, after: pieces }
    parts.append(@parts_of(stretch, speller, width))

    // A row's repeats only decide its rank, so the weights go by that.
    parts.push(List.filled_by(word.spellings.size, rank => Way {
      draft: word.spellings[rank],
      weight: 1.0 / F64(rank + 1),
    }))

    (start, before) = (word.span.end, pieces)
  }

  parts + @parts_of(Stretch { span: Span { start, end: @text.size }, before }, speller, width)
}

fn Name.parts_of(self, stretch: Stretch, speller: Speller, width: Positive) -> List<Part>
    fails Stuck {
  var parts = List<Part>(), start = stretch.span.start, before = stretch.before
  for copied in @copied_separators(stretch, speller) {
    parts.push(
      @searched(Stretch { span: Span { start, end: copied.start }, before }, speller, width)
    )
    piece = Piece { source: @text_of(copied), target: @text_of(copied), is_copied: true }
    parts.push([Way { draft: draft_of([piece]), weight: 1.0 }])
    (start, before) = (copied.end, [])
  }

  rest = Stretch { span: Span { start, end: stretch.span.end }, before, after: stretch.after }
  parts.push(@searched(rest, speller, width))
  parts
}

fn Name.searched(self, stretch: Stretch, speller: Speller, width: Positive) -> Part fails Stuck {
  text = @text_of(stretch.span)
  if text.is_empty() { return [Way { draft: [], weight: 1.0 }] }
  setting = @setting(stretch, speller)
  var found = speller.search(text, width, setting) catch stuck {
    fail Stuck { offset: stretch.span.start + stuck.offset }
  }

  // The rest of the name may still have a spelling.
  if found.is_empty() {
    found = speller.search(text, width, Setting { ..setting, may_be_silent: true })
  }

  found.map(each => Way { draft: draft_of(each.alignment), weight: each.share })
}

// Bars each piece that matches a separator in the stretch, but doesn't fit there.
fn Name.setting(self, stretch: Stretch, speller: Speller) -> Setting {
  Stretch { span, before, after } = stretch
  text = @text_of(span)
  is_wordless = span == Span { start: 0, end: @text.size } and @separators.are_all_of(text)
  (leading, _) = unicode.split_prefix_where(text, character => @separators.has(character))
  (not_trailing, _) = unicode.split_suffix_where(text, character => @separators.has(character))
  var barred = Map<Int, List<Piece>>()
  for end in 1..=text.size {
    for piece in speller.ending(text.bytes[..end]) {
      if not piece.source.chars.any(character => @separators.has(character)) { continue }
      follows_word = not before.is_empty() and end - piece.source.size < leading.size
      precedes_word = not after.is_empty() and end > not_trailing.size
      target = piece.target.char_list()
      if not @trusted.has(piece)
          or (follows_word and @adds_to_word(target))
          or (precedes_word and @adds_to_word(target.reversed()))
          or (is_wordless and target.is_empty()) {
        barred.get_or_insert(end, []).push(piece)
      }
    }
  }

  Setting { before, after, barred, may_be_silent: @separators.are_all_of(text) }
}

// Whether a separator's target has letters before its break, as "ь-" does. Those would change the
// spelling of the word before it.
fn Name.adds_to_word(self, target: [Char]) -> Bool {
  first_break = target.find_where(
    character => @separators.has(character)
      or character.is_space()
      or unicode.is_punctuation_or_symbol(character)
  )
  first_break is some(at) and at > 0
}

// A way to get to some byte of a stretch, and the last separator that it copies.
type Route { copies: Size, last: Span? }

// Returns the fewest separators that have to be copied for pieces to make up the rest of the
// stretch. If that can't be done, it returns those on the way to where the pieces stop.
fn Name.copied_separators(self, stretch: Stretch, speller: Speller) -> List<Span> {
  (span, setting) = (stretch.span, @setting(stretch, speller))
  var routes: List<Route?> = [Route { copies: 0, last: none }]
  var furthest: Span? = none, character_start = span.start
  for end in span.start + 1..=span.end {
    var options = speller.ending(@text.bytes[span.start..end])
      .filter(piece => setting.allows(piece, routes.size))
      .filter_map(piece => routes[routes.size - piece.source.size])
    if @text.is_boundary(end) {
      character = Span { start: character_start, end }
      if @separators.are_all_of(@text_of(character))
          and routes[character.start - span.start] is some(route) {
        options.push(Route { copies: route.copies + 1, last: character })
      }

      character_start = end
    }

    best = options.min_by(route => route.copies)
    if best is some(route) { furthest = route.last }
    routes.push(best)
  }

  var copied = List<Span>()
  while furthest is some(separator) {
    copied.push(separator)
    furthest = routes[separator.start - span.start]?.last
  }

  copied.reversed()
}

fn Name.text_of(self, span: Span) -> Str { @text[span.start..span.end] }
