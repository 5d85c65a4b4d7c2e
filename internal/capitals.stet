// Puts capitals into a spelling that was worked out in small letters.

import unicode
import ./house_style { HouseStyle }
import ./letter_case { capital, cut_like, folded_char, initial, is_capital, is_small, joined }
import ./owners { owners }
import ./pieces { Piece, sources, targets }
import ./separators { Separators }

// A folded piece. If it's from a row that matches exactly, `verbatim` is its target in that row.
pub data Drafted { piece: Piece, verbatim: Text? = none }

pub spec fn Drafted.is_valid(self) -> Bool {
  not @piece.source.is_empty()
    and if @verbatim is some(target) { target.is_empty() == @piece.target.is_empty() }
}

// An alignment of the folded name.
pub type Draft = List<Drafted>

pub fn draft_of(alignment: [Piece]) -> Draft {
  proved require every piece in alignment { not piece.source.is_empty() }
  claim is_draft_of(result, alignment)

  alignment.map(piece => Drafted { piece })
}

// The draft of a row that keeps its own capitals, given its folded alignment and its target.
pub fn verbatim_draft(alignment: [Piece], target: Str) -> Draft {
  proved require every piece in alignment { not piece.source.is_empty() }
  proved require targets(alignment).char_count() == target.char_count()
  claim is_draft_of(result, alignment)

  groups = alignment.map(piece => piece.target)
  proof letter_case.joins_targets(alignment, groups)
  written = cut_like(target, groups)
  List.filled_by(alignment.size, i => Drafted { piece: alignment[i], verbatim: written[i] })
}

pub spec fn is_draft_of(draft: [Drafted], alignment: [Piece]) -> Bool {
  pieces_of(draft) == alignment
    and every each in draft { each.is_valid() and alignment.has(each.piece) }
}

pub spec fn pieces_of(draft: [Drafted]) -> [Piece] { draft.map(each => each.piece) }

type Casing = all_capitals | all_small | first_capital

fn casing_of(word: [Char]) -> Casing {
  if word.count(is_capital) >= 2 and not word.any(is_small) { return :all_capitals }
  if word.first() is some(first) and is_small(first) { :all_small } else { :first_capital }
}

// Returns the casing of the word that each character of the spelling is in. One that divides words
// has the next word's, or else the last's.
fn casings_of(alignment: [Piece], separators: Separators) -> List<Casing> {
  claim result.size == targets(alignment).char_count()

  var characters = List<Char>(), divisions = List<Bool>()
  for at, piece in alignment {
    invariant characters.size == divisions.size == targets(alignment[..at]).char_count()

    characters.extend(piece.target.char_list())
    divisions.extend(piece.target.char_list().map(each => separators.divides_capitals(each, piece)))
  }

  var casings = List<Casing>(), casing = Casing.first_capital, start = 0
  for at, is_division in divisions {
    if is_division {
      start = at + 1
    } else if at + 1 == divisions.size or divisions[at + 1] {
      casing = casing_of(characters[start..at + 1])
      casings.grow_to(at + 1, casing)
    }
  }

  casings.grow_to(characters.size, casing)
  casings
}

// Returns the alignment of the name as it was typed, with the spelling's capitals in place.
pub fn finished(draft: [Drafted], name: Str, separators: Separators) -> List<Piece> {
  proved require sources(pieces_of(draft)).char_count() == name.char_count()
  proved require every each in draft { each.is_valid() }
  claim result.size == draft.size and sources(result) == name.bytes
  claim every i, piece in result { is_finished(piece, draft[i].piece) }

  groups = draft.map(each => each.piece.source)
  proof letter_case.joins_sources(pieces_of(draft), groups)
  typed = cut_like(name, groups)
  casings = separators.words(name).map(span => casing_of(name[span.start..span.end].char_list()))
  last_casing = casings.last() else Casing.first_capital
  owned_by = owners(draft.map(each => each.piece), separators)
  var unwritten = draft.flat_map(each => each.piece.target.char_list()).reversed()
  var alignment = List<Piece>(), word: WordWriter? = none
  for at, Drafted { piece, verbatim } in draft {
    invariant alignment.size == at and sources(alignment) == joined(typed[..at])
    invariant every i, done in alignment { is_finished(done, draft[i].piece) }

    prove joined(typed) == joined(typed[..at]) + typed[at].bytes + joined(typed[at + 1..])
    var target = ""
    for i, character in piece.target.char_list() {
      invariant target.is_empty() == (i == 0)

      _ = unwritten.pop()
      if separators.divides_capitals(character, piece) {
        word = none
        target.push_char(character)
      } else {
        var current = word else WordWriter { casing: casings.get(owned_by[at]) else last_casing }
        target.add(current.written(character, next: unwritten.last()))
        word = current
      }
    }

    prove target.is_empty() == piece.target.is_empty()
    target = if piece.is_copied { typed[at] } else { verbatim else target }
    prove not typed[at].is_empty() and (piece.target.is_empty() or not target.is_empty())
    alignment.push(Piece { source: typed[at], target, is_copied: piece.is_copied })
  }

  alignment
}

pub spec fn is_finished(piece: Piece, drafted: Piece) -> Bool {
  (drafted.target.is_empty() or not piece.target.is_empty())
    and piece.is_copied == drafted.is_copied
    and if piece.is_copied { piece.target == piece.source }
}

// A word of the spelling, as far as it has been written.
type WordWriter { casing: Casing, has_letter: Bool = false }

// Adds a folded character to the word, and returns how it's written there.
fn WordWriter.written(edit self, character: Char, next: Char?) -> Text {
  claim not result.is_empty()

  is_first = not @has_letter
  if is_full_letter(character) { @has_letter = true }
  if @casing == :all_capitals { return capital(character) }
  if @casing == :first_capital and is_first { return initial(character) }

  // Folding made one letter of the two small sigmas.
  is_last = not (next is some(following) and is_full_letter(following))
  if character == 'σ' and is_last and not is_first { "ς" } else { "{character}" }
}

// A sign such as the "ʿ" of "ʿAbd" isn't a word's first letter, though Unicode counts it as one.
fn is_full_letter(character: Char) -> Bool {
  unicode.category(character) != :modifier_letter
    and (unicode.is_letter(character) or unicode.is_lower(character))
}

// Makes a house style's replacements in the draft's finished alignment, and keeps its capitals.
pub fn restyled(
  alignment: [Piece],
  draft: [Drafted],
  house: HouseStyle,
  separators: Separators,
) -> List<Piece> {
  proved require alignment.size == draft.size
  claim result.size == alignment.size and sources(result) == sources(alignment)
  claim every i, piece in result { keeps_shape(piece, alignment[i]) }

  casings = casings_of(alignment, separators)
  var changed = List<Piece>(), read = 0
  for at, piece in alignment {
    invariant changed.size == at and sources(changed) == sources(alignment[..at])
    invariant read == targets(alignment[..at]).char_count()

    prove targets(alignment)
      == targets(alignment[..at]) + piece.target.bytes + targets(alignment[at + 1..])
    target = if piece.is_copied {
      piece.target
    } else {
      restyled_target(piece.target, draft[at].piece.target.char_list(), casings[read..], house)
    }

    changed.push(Piece { ..piece, target })
    read += piece.target.char_count()
  }

  changed
}

pub spec fn keeps_shape(piece: Piece, plain: Piece) -> Bool {
  piece.source == plain.source
    and piece.is_copied == plain.is_copied
    and piece.target.is_empty() == plain.target.is_empty()
    and if piece.is_copied { piece.target == plain.target }
}

// `letters` are the target's folded characters, and `casings` starts with its first character's.
fn restyled_target(target: Str, letters: [Char], casings: [Casing], house: HouseStyle) -> Text {
  proved require target.char_count() <= casings.size
  claim result.is_empty() == target.is_empty()

  var changed = "", rest = target, unread = letters.reversed(), read = 0
  while not rest.is_empty() {
    decreases rest.size
    invariant read + rest.char_count() == target.char_count()
    invariant changed.is_empty() == (rest.size == target.size) and rest.size <= target.size

    (letter, size) = first_letter(rest, unread.pop())
    written = rest[..size]
    proof letter_case.counts_add_up(written.bytes, rest.bytes[size..])
    if house.replacement(letter) is some(other) {
      changed.add(in_place_of(written, other, casings[read]))
    } else {
      changed.add(written)
    }

    rest = rest[size..]
    read += written.char_count()
  }

  changed
}

// Returns the text's first letter, folded, and how many bytes it takes there. Folding a capital
// doesn't always give the letter that was drafted, since "I" may be "ı", and "ԵՒ" may be "և".
fn first_letter(text: Str, drafted: Char?) -> (Char, Size) {
  proved require not text.is_empty()
  claim 0 < result.1 <= text.size and text.is_boundary(result.1)

  if drafted is some(letter) {
    for form in [capital(letter), initial(letter)] {
      if text.strip_prefix(form) is some(rest) { return (letter, text.size - rest.size) }
    }
  }

  first = text.first_chars(1)
  (folded_char(first.char_list()[0]), first.size)
}

// Returns the character in the case of what it replaces, in a word of this casing.
fn in_place_of(written: Str, character: Char, casing: Casing) -> Text {
  claim not result.is_empty()

  if casing == :all_capitals { return capital(character) }
  if unicode.lower(written) != written { return initial(character) }
  "{unicode.lower_char(character)}"
}
