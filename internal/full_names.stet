// Spells a folded name that may have several words.
//
// The name is cut into parts: the separators that have to be copied, and the stretches between
// them. Each part has a few ways to spell it, and the likeliest combinations of those are returned.

import ./capitals { Draft, draft_of }
import ./combinations
import ./numbers { Positive }
import ./pieces { Piece }
import ./search { Setting, Speller, Stuck }
import ./separators { Separators }

// A way to spell a name or a part of one. `share` is its part of the probability of all the ways.
pub data Way { draft: Draft, share: F64 }

// The ways to spell a part, likeliest first.
type Part = List<Way>

pub data Name {
  text: Str,
  separators: read Separators,
  // This has the pieces of the unflagged rows. Only those teach how a separator is spelled.
  trusted: read Speller,
}

// Returns up to `width` spellings, likeliest first. None is empty.
pub fn Name.spellings(self, speller: Speller, width: Positive) -> List<Way> fails Stuck {
  parts = @parts(Span { start: 0, end: @text.size }, speller, width)
  combinations.likeliest(parts.map(part => part.map(way => way.share)), width)
    .map(each => Way { draft: joined(parts, each.picks), share: each.share })
    .filter(way => way.draft.any(each => not each.piece.target.is_empty()))
}

fn joined(parts: [Part], picks: [Size]) -> Draft {
  var draft = Draft()
  for i, part in parts { draft.extend(part[picks[i]].draft) }
  draft
}

// Some of the name's bytes.
data Span { start: Size, end: Size }

fn Name.parts(self, span: Span, speller: Speller, width: Positive) -> List<Part> fails Stuck {
  var parts = List<Part>(), start = span.start
  for copied in @copied_separators(span, speller) {
    if start < copied.start {
      parts.push(@searched(Span { start, end: copied.start }, speller, width))
    }

    text = @text[copied.start..copied.end]
    piece = Piece { source: text, target: text, is_copied: true }
    parts.push([Way { draft: draft_of([piece]), share: 1.0 }])
    start = copied.end
  }

  if start < span.end {
    parts.push(@searched(Span { start, end: span.end }, speller, width))
  }

  parts
}

fn Name.searched(self, span: Span, speller: Speller, width: Positive) -> Part fails Stuck {
  text = @text[span.start..span.end]
  setting = Setting { barred: @barred(span, speller) }
  var found = speller.search(text, width, setting) catch stuck {
    fail Stuck { offset: span.start + stuck.offset }
  }

  // The rest of the name may still have a spelling.
  if found.is_empty() {
    found = speller.search(text, width, Setting { ..setting, may_be_silent: true })
  }

  found.map(each => Way { draft: draft_of(each.alignment), share: each.share })
}

// Returns the pieces that match the span somewhere, but mustn't spell a separator there.
fn Name.barred(self, span: Span, speller: Speller) -> Map<Int, List<Piece>> {
  has_words = @text.chars.any(character => not @separators.has(character))
  var barred = Map<Int, List<Piece>>()
  for end in span.start + 1..=span.end {
    for piece in speller.ending(@text.bytes[span.start..end]) {
      if not piece.source.chars.any(character => @separators.has(character)) { continue }

      // Dropping separators would leave nothing of a name that has no words.
      fits = @trusted.has(piece) and (has_words or not piece.target.is_empty())
      if not fits { barred.get_or_insert(end - span.start, []).push(piece) }
    }
  }

  barred
}

// A way to get to some byte of a span, and the last separator that it copies.
type Route { copies: Size, last: Span? }

// Returns the fewest separators that have to be copied for pieces to make up the rest of the span.
// If that can't be done, it returns those on the way to where the pieces stop.
fn Name.copied_separators(self, span: Span, speller: Speller) -> List<Span> {
  setting = Setting { barred: @barred(span, speller) }
  var routes: List<Route?> = [Route { copies: 0, last: none }]
  var furthest: Span? = none, character_start = span.start
  for end in span.start + 1..=span.end {
    var options = speller.ending(@text.bytes[span.start..end])
      .filter(piece => setting.allows(piece, routes.size))
      .filter_map(piece => routes[routes.size - piece.source.size])
    if @text.is_boundary(end) {
      character = Span { start: character_start, end }
      if @is_separator(character) and routes[character.start - span.start] is some(route) {
        options.push(Route { copies: route.copies + 1, last: character })
      }

      character_start = end
    }

    best = options.min_by(route => route.copies)
    if best is some(route) { furthest = route.last }
    routes.push(best)
  }

  var copied = List<Span>()
  while furthest is some(separator) {
    copied.push(separator)
    furthest = routes[separator.start - span.start]?.last
  }

  copied.reversed()
}

fn Name.is_separator(self, span: Span) -> Bool {
  @text[span.start..span.end].chars.all(character => @separators.has(character))
}
