// A house style, which replaces some characters of the spellings for one request.

import ./letter_case { folded_char }
import ./pieces { Piece, sources, targets }
import ./separators { Separators }

// Wherever a spelling has the character `from`, it gets `to` instead.
pub data Replacement { from: Char, to: Char }

pub type HouseStyle { replacements: Map<Char, Char> }

// If a character is listed twice, the first counts.
pub fn HouseStyle.new(style: [Replacement]) -> HouseStyle {
  claim result.follows(style)

  var replacements = Map<Char, Char>()
  for Replacement { from, to } in style {
    if not replacements.has(from) { replacements[from] = to }
  }

  HouseStyle { replacements }
}

// The style for names that are taken as written. It lists folded characters, and no separators.
pub fn HouseStyle.in_any_case(style: [Replacement], separators: Separators) -> HouseStyle {
  HouseStyle(style
    .filter(each => not separators.has(each.from))
    .map(each => Replacement { ..each, from: folded_char(each.from) }))
}

pub fn HouseStyle.is_empty(self) -> Bool { @replacements.is_empty() }

pub fn HouseStyle.replacement(self, character: Char) -> Char? { @replacements.get(character) }

// Replaces exactly the listed characters in the pieces' targets.
pub fn HouseStyle.restyled(self, alignment: [Piece]) -> List<Piece> {
  claim every style: List<Replacement> {
    if @follows(style) { is_restyled(result, alignment, style) }
  }

  alignment.map(piece => Piece { ..piece, target: @replaced_in(piece.target) })
}

fn HouseStyle.replaced_in(self, text: Str) -> Text {
  claim result.char_list() == text.char_list().map(each => @replacement(each) else each)

  Text.from_chars(text.char_list().map(character => @replacement(character) else character))
}

// What the first replacement that's listed for the character gives.
pub spec fn first_listed(character: Char, style: [Replacement]) -> Char? {
  style[try style.find_where(each => each.from == character)].to
}

pub spec fn HouseStyle.follows(self, style: [Replacement]) -> Bool {
  every character: Char { @replacement(character) == first_listed(character, style) }
}

// Whether the alignments differ just in that the listed characters of the targets are replaced.
pub spec fn is_restyled(alignment: [Piece], plain: [Piece], style: [Replacement]) -> Bool {
  alignment.size == plain.size
    and sources(alignment) == sources(plain)
    and targets(alignment).is_empty() == targets(plain).is_empty()
    and every i, piece in alignment {
      piece.source == plain[i].source
        and piece.is_copied == plain[i].is_copied
        and piece.target.char_list()
          == plain[i].target.char_list().map(each => first_listed(each, style) else each)
    }
}
