// Tries the promises about house styles on generated pairs, names and styles. The checks are worked
// out from the rules' words, and share no code with the package.

import translit { Candidate, Model, Options, Pair, Piece, Replacement }
import unicode
import ./drawn {
  Character, DrawnRow, Part, Spelling, characters, drawn_name, drawn_pairs, is_separator,
  separators, text_of,
}
import ./helpers { Few, learned_quickly }

// There's always a row, and names are short, so that they're often recorded.
type Rows = List<DrawnRow> where 1 <= it.size <= 10
type Parts = List<Part> where 1 <= it.size <= 3
type Listed = List<(Character, Character)> where it.size <= 5

fn model_of(rows: Rows, is_exact: Bool) -> Model {
  learned_quickly(drawn_pairs(rows), if is_exact { :exact } else { :as_written(separators) })
}

fn drawn_style(listed: Listed, alphabet: [Char] = characters) -> List<Replacement> {
  listed.map(((from, to)) => Replacement { from: alphabet[from], to: alphabet[to] })
}

// The replacement that counts for a character of a spelling.
fn listed_for(character: Char, style: [Replacement], is_exact: Bool) -> Char? {
  if is_exact { return style.first_where(each => each.from == character)?.to }
  if is_separator(character) { return none }
  style.first_where(each => unicode.equals_no_case("{each.from}", "{character}"))?.to
}

fn replaced(spelling: Str, style: [Replacement], is_exact: Bool) -> List<Char> {
  plain = spelling.char_list()
  List.filled_by(plain.size, at => {
    other = listed_for(plain[at], style, is_exact) else return plain[at]
    if is_exact { return other }
    start = (plain[..at].find_last_where(is_separator) else -1) + 1
    word = plain[start..][..plain[start..].find_where(is_separator) else plain.size - start]
    is_capital = unicode.is_upper(plain[at])
      or (word.count(unicode.is_upper) >= 2 and not word.any(unicode.is_lower))
    if is_capital { unicode.upper_char(other) } else { unicode.lower_char(other) }
  })
}

fn in_style(candidate: Candidate, style: [Replacement], is_exact: Bool) -> Candidate {
  spelling = replaced(candidate.spelling, style, is_exact)
  var alignment = List<Piece>(), done = 0
  for piece in candidate.alignment {
    end = done + piece.target.char_count()
    alignment.push(Piece { ..piece, target: Text.from_chars(spelling[done..end]) })
    done = end
  }

  Candidate { ..candidate, spelling: Text.from_chars(spelling), alignment }
}

test "the candidates are those without the style, replaced, in order and once each" (
  rows: Rows,
  parts: Parts,
  listed: Listed,
  limit: Few,
) {
  is_exact = each(true, false)
  (model, name) = (model_of(rows, is_exact), drawn_name(parts, drawn_pairs(rows)))
  style = drawn_style(listed)
  plain = model.suggest(name, 100, 8) catch _ { return }
  var expected = List<Candidate>()
  for candidate in plain.map(each => in_style(each, style, is_exact)) {
    is_repeat = expected.any(earlier => {
      earlier.spelling == candidate.spelling
        or (not is_exact and unicode.equals_no_case(earlier.spelling, candidate.spelling))
    })

    if not is_repeat { expected.push(candidate) }
  }

  expect model.suggest(name, limit, 8, style) == expected.first_items(limit)
}

fn outcome(model: Model, name: Str, style: [Replacement]) -> Text {
  _ = model.suggest(name, style: style) catch error { return "{error}" }
  "accepted"
}

test "a style never changes whether a name is refused, or why" (
  rows: Rows,
  side: Spelling,
  listed: Listed,
) {
  (model, name) = (model_of(rows, each(true, false)), text_of(side))
  expect outcome(model, name, drawn_style(listed)) == outcome(model, name, [])
}

// These have a capital of two letters, of two forms, or that another letter has too.
const awkward = ['և', 'ե', 'ǆ', 'ß', 'σ', 'ς', 'ΐ', 'ი', '\'']

fn awkward_model() -> Model {
  pairs = List.filled_by(awkward.size, i => Pair {
    source: text_of([i], "abcdefghi".char_list()),
    target: "{awkward[i]}",
  })

  translit.learn(pairs, Options { names: :as_written(separators) })
}

test "in any case, just the listed letters are replaced, however odd their capitals" (
  side: Spelling,
  listed: Listed,
) {
  (model, style) = (awkward_model(), drawn_style(listed, awkward))
  small = text_of(side, "abcdefghi".char_list())
  expected = Text.from_chars(side.map(i => listed_for(awkward[i], style, false) else awkward[i]))
  for name in [small, small.upper_ascii(), small[..1].upper_ascii() + small[1..]] {
    spelling = model.suggest(name, style: style)[0].spelling
    expect unicode.fold_full(spelling) == unicode.fold_full(expected)
    expect model.suggest(name, style: [Replacement { from: '山', to: 'a' }]) == model.suggest(name)
  }
}
