// What it means to ignore case. This follows Unicode, and no one language's rules.

import unicode
import ./pieces { Pair, Piece, covers }

// The small letter that stands for each of a letter's cases. Unicode's folding alone would leave
// "İ" and Cherokee in capitals.
pub fn folded_char(character: Char) -> Char { unicode.lower_char(unicode.fold_char(character)) }

// Texts that differ only in case fold to the same text. Each character stays one character, so an
// alignment of the folded texts also cuts up the texts as they were written.
pub fn folded(text: Str) -> Text {
  claim result.char_count() == text.char_count() and result.is_empty() == text.is_empty()

  Text.from_chars(text.char_list().map(folded_char))
}

pub fn folded_pair(pair: Pair) -> Pair {
  claim are_as_long(result, pair)

  Pair { source: folded(pair.source), target: folded(pair.target) }
}

pub spec fn are_as_long(pair: Pair, other: Pair) -> Bool {
  pair.source.char_count() == other.source.char_count()
    and pair.target.char_count() == other.target.char_count()
}

// Given an alignment of the folded pair, cuts the pair itself at the same characters.
pub fn unfolded(alignment: [Piece], pair: Pair) -> List<Piece> {
  proved require pieces.sources(alignment).char_count() == pair.source.char_count(),
    pieces.targets(alignment).char_count() == pair.target.char_count()
  claim result.size == alignment.size and covers(result, pair.source, pair.target)

  source_groups = alignment.map(piece => piece.source)
  target_groups = alignment.map(piece => piece.target)
  proof joins_sources(alignment, source_groups)
  proof joins_targets(alignment, target_groups)
  (sources, targets) = (cut_like(pair.source, source_groups), cut_like(pair.target, target_groups))
  cut = List.filled_by(alignment.size, i => Piece { source: sources[i], target: targets[i] })
  proof joins_sources(cut, sources)
  proof joins_targets(cut, targets)
  cut
}

// Cuts the text into groups that have as many characters as these do.
pub fn cut_like(text: Str, groups: [Text]) -> List<Text> {
  proved require joined(groups).char_count() == text.char_count()
  claim result.size == groups.size and joined(result) == text.bytes
  claim every i, group in groups { result[i].is_empty() == group.is_empty() }

  var cut = List<Text>(), rest = text
  for at, group in groups {
    invariant joined(groups[at..]).char_count() == rest.char_count()

    next = rest.first_chars(group.char_count())
    proof counts_add_up(next.bytes, rest.bytes[next.size..])
    prove next.char_count() == group.char_count()
    prove next.is_empty() == group.is_empty()
    cut.push(next)
    rest = rest[next.size..]
  }

  cut
}

pub spec fn joined(texts: [Text]) -> [u8] { texts.flat_map(text => text.bytes) }

// Georgian has capitals in Unicode, but they're for headings, and never for the start of a name.
fn has_case(character: Char) -> Bool { unicode.script(character) != :georgian }

pub fn is_small(character: Char) -> Bool { unicode.is_lower(character) and has_case(character) }
pub fn is_capital(character: Char) -> Bool { unicode.is_upper(character) and has_case(character) }

// A folded character as it's written in a word that's all capitals.
pub fn capital(character: Char) -> Text {
  claim not result.is_empty()

  if not has_case(character) { return "{character}" }

  // "SS" would make one spelling of "Strauß" and "Strauss".
  if character == 'ß' { "ẞ" } else { unicode.upper("{character}") }
}

// A folded character as it's written at the start of a name, such as "ǅ" for "ǆ" or "Եւ" for "և".
pub fn initial(character: Char) -> Text {
  claim not result.is_empty()

  title = unicode.title_char(character)
  if title != character and has_case(character) { return "{title}" }
  capitals = capital(character)
  first = capitals.first_chars(1)
  first + unicode.lower(capitals[first.size..])
}

pub proof fn counts_add_up(a: [u8], b: [u8]) {
  claim (a + b).char_count() == a.char_count() + b.char_count()
}

pub proof fn joins_sources(alignment: [Piece], texts: [Text]) {
  require texts.size == alignment.size, every i, text in texts { text == alignment[i].source }
  claim joined(texts) == pieces.sources(alignment)
}

pub proof fn joins_targets(alignment: [Piece], texts: [Text]) {
  require texts.size == alignment.size, every i, text in texts { text == alignment[i].target }
  claim joined(texts) == pieces.targets(alignment)
}
