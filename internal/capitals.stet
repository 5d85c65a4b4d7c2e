// Puts capitals into a spelling that was worked out in small letters.

import unicode
import ./letter_case { capital, cut_like, initial, is_capital, is_small }
import ./pieces { Piece }
import ./separators { Separators }

// A folded piece. If it's from a row that matches exactly, `verbatim` is its target in that row.
pub data Drafted { piece: Piece, verbatim: Text? = none }

// An alignment of the folded name.
pub type Draft = List<Drafted>

pub fn draft_of(alignment: [Piece]) -> Draft { alignment.map(piece => Drafted { piece }) }

type Style = all_capitals | all_small | first_capital

fn style_of(word: [Char]) -> Style {
  if word.count(is_capital) >= 2 and not word.any(is_small) { return :all_capitals }
  if word.first() is some(first) and is_small(first) { :all_small } else { :first_capital }
}

// Returns the style of each character's word. A separator has the next word's, or else the last's.
fn styles_of(name: Str, separators: Separators) -> List<Style> {
  var styles = List<Style>(), style = Style.first_capital, end = 0
  for run in separators.runs(name) {
    end += run.char_count()
    if separators.are_all_of(run) { continue }
    style = style_of(run.char_list())
    styles.grow_to(end, style)
  }

  styles.grow_to(end, style)
  styles
}

// Returns the alignment of the name as it was typed, with the spelling's capitals in place.
pub fn finished(draft: [Drafted], name: Str, separators: Separators) -> List<Piece> {
  sources = cut_like(name, draft.map(each => each.piece.source))
  styles = styles_of(name, separators)
  spelling = draft.flat_map(each => each.piece.target.char_list())
  var alignment = List<Piece>(), word: Word? = none, read = 0, spelled = 0
  for i, each in draft {
    var target = ""
    for character in each.piece.target.chars {
      spelled += 1
      if separators.has(character) {
        word = none
        target.push_char(character)
      } else {
        var current = word else Word { style: styles[read] }
        target.add(current.written(character, spelling.get(spelled)))
        word = current
      }
    }

    is_copied = each.piece.is_copied
    if is_copied { target = sources[i] }
    alignment.push(Piece { source: sources[i], target: each.verbatim else target, is_copied })
    read += sources[i].char_count()
  }

  alignment
}

// A word of the spelling, as far as it has been written.
type Word { style: Style, has_letter: Bool = false }

// Adds a folded character to the word, and returns how it's written there.
fn Word.written(edit self, character: Char, next: Char?) -> Text {
  is_first = not @has_letter
  if is_letter(character) { @has_letter = true }
  if @style == :all_capitals { return capital(character) }
  if @style == :first_capital and is_first { return initial(character) }

  // Folding made one letter of the two small sigmas.
  is_last = not (next is some(following) and is_letter(following))
  if character == 'σ' and is_last and not is_first { "ς" } else { "{character}" }
}

// A sign such as the "ʿ" of "ʿAbd" isn't a word's first letter, though Unicode counts it as one.
fn is_letter(character: Char) -> Bool {
  unicode.category(character) != :modifier_letter
    and (unicode.is_letter(character) or unicode.is_lower(character))
}
