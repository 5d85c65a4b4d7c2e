// Decides which pieces the search may use in one stretch of a full name, and where.

part of full_names

// The pieces that mustn't be used, by the byte of the stretch at which they would end.
type Barred = Map<Int, List<Piece>>

// Returns the speller that the stretch needs, and the setting for its search.
fn Name.setting(self, stretch: Stretch) -> (read Speller, Setting) {
  proved require stretch.span.is_in(@text)
  claim every piece in result.0.pieces { @spellers.of_all().pieces.has(piece) }

  Stretch { span, before, after } = stretch
  text = @text_of(span)
  words = @separators.words(text)
  (speller, unneeded) = @speller_for(text, words)
  var barred = unneeded
  @bar_misfits(edit barred, stretch, words, speller)
  setting = Setting {
    before: before?.pieces else [],
    after: after?.pieces else [],
    barred,
    // The rows may drop a word. The name still has a spelling if it's cut from one that they don't.
    may_be_silent: @separators.are_all_of(text)
      or before?.is_known == false
      or after?.is_known == false,
  }

  (speller, setting)
}

// Returns the speller of the last kind of row that any of these words needs. In each other word,
// the pieces that it doesn't need are barred.
fn Name.speller_for(self, text: Str, words: [Span]) -> (read Speller, Barred) {
  proved require every word in words { word.is_in(text) }
  claim every piece in result.0.pieces { @spellers.of_all().pieces.has(piece) }

  kinds = words.map(word => @spellers.kind_for(word.of(text), @last_kind))
  last = kinds.max_by(kind => Int(kind)) else RowKind.unflagged
  speller = @spellers.up_to(last)
  var barred = Barred()
  for at, word in words {
    if kinds[at] == last { continue }
    own = @spellers.up_to(kinds[at])
    for end in word.start + 1..=word.end {
      barred[end] = speller.ending(text.bytes[..end]).filter(piece => not own.has(piece))
    }
  }

  (speller, barred)
}

// The place in a stretch where a piece with a separator in its source would go.
data Spot {
  // The nearest word before the piece's end, which may be outside the stretch.
  word: Str?,
  // Whether nothing but separators comes between the piece and a known word.
  follows_known_word: Bool,
  precedes_known_word: Bool,
  // Whether the piece touches one of the stretch's own words, so that `Name.cuts` will judge it.
  starts_at_word: Bool,
  ends_at_word: Bool,
  is_in_wordless_name: Bool,
}

// Bars each piece that has a separator, wherever it matches the stretch but doesn't fit.
fn Name.bar_misfits(self, edit barred: Barred, stretch: Stretch, words: [Span], speller: Speller) {
  proved require stretch.span.is_in(@text)

  Stretch { span, before, after } = stretch
  text = @text_of(span)
  is_in_wordless_name = span == Span { start: 0, end: @text.size } and @separators.are_all_of(text)
  (leading, _) = unicode.split_prefix_where(text, character => @separators.has(character))
  (not_trailing, _) = unicode.split_suffix_where(text, character => @separators.has(character))
  word_edges = Set.of(words.flat_map(word => [Int(word.start), Int(word.end)]))
  for end in 1..=text.size {
    for piece in speller.ending(text.bytes[..end]) {
      if not @separators.are_in(piece.source) { continue }
      start = end - piece.source.size
      spot = Spot {
        word: word_before(@text, @words, span.start + end),
        follows_known_word: before?.is_known == true and start < leading.size,
        precedes_known_word: after?.is_known == true and end > not_trailing.size,
        starts_at_word: word_edges.has(start),
        ends_at_word: word_edges.has(end),
        is_in_wordless_name,
      }

      if not @fits(piece, spot) { barred.get_or_insert(end, []).push(piece) }
    }
  }
}

fn Name.fits(self, piece: Piece, spot: Spot) -> Bool {
  @is_taught(piece, spot)
    and not @changes_known_word(piece, spot)
    and not @adds_stray_letters(piece, spot)
    and not silences_name(piece, spot)
}

// Only unflagged rows teach a separator, and its letters may only be taught after some words.
fn Name.is_taught(self, piece: Piece, spot: Spot) -> Bool {
  @trusted().has(piece) and @lettered.allows(piece, after: spot.word)
}

// A known word keeps its recorded spelling, so no letters may be put against it.
fn Name.changes_known_word(self, piece: Piece, spot: Spot) -> Bool {
  target = piece.target.char_list()
  (spot.follows_known_word and @adds_to_word(target))
    or (spot.precedes_known_word and @adds_to_word(target.reversed()))
}

// Whether a separator's target has letters before its break, as "ь-" does. Those would change the
// spelling of the word before it.
fn Name.adds_to_word(self, target: [Char]) -> Bool {
  first_break = target.find_where(character => @separators.is_break(character))
  first_break is some(at) and at > 0
}

// Where no cut can judge what a piece's letters make of a word, they have to suit any word.
fn Name.adds_stray_letters(self, piece: Piece, spot: Spot) -> Bool {
  ending_fits = spot.starts_at_word
    or @suits_any_word(piece, :ending)
    or @lettered.piece_spells_out(piece, after: spot.word)
  beginning_fits = spot.ends_at_word or @suits_any_word(piece, :beginning)
  not (ending_fits and beginning_fits)
}

fn Name.suits_any_word(self, piece: Piece, side: WordSide) -> Bool {
  letters = edges.added_by(piece, side, @separators)
  letters.is_empty() or @changes.allow_adding(letters, side)
}

// A name with nothing but separators would have no spelling if they were dropped.
fn silences_name(piece: Piece, spot: Spot) -> Bool {
  spot.is_in_wordless_name and piece.target.is_empty()
}
