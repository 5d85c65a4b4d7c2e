// Tries the promises about names that are taken as written on generated pairs and names. The
// checks are worked out from the rules' words, and share no code with the package.

import translit { Candidate, Model, Pair, Piece }
import unicode
import ./drawn {
  DrawnRow, Part, Spelling, drawn_name, drawn_pairs, is_separator, separators, text_of,
}
import ./helpers { Few, learned_quickly, targets_by_character, unflagged }
import ./lettered_rule { Use, is_taught, use_after, uses_in_rows }

type Rows = List<DrawnRow> where it.size <= 12
type Parts = List<Part> where 1 <= it.size <= 5

fn model_of(pairs: [Pair]) -> Model { learned_quickly(pairs, :as_written(separators)) }

fn lowered(piece: Piece) -> Piece {
  Piece { source: unicode.lower(piece.source), target: unicode.lower(piece.target) }
}

fn is_predicted(candidate: Candidate) -> Bool { candidate.basis is :predicted(_) }

// The spellings of these rows of a name, in lower case and in the order that they should come.
fn ranked(rows: [Pair], name: Str) -> List<Text> {
  exact = rows.filter(row => row.source == name)
  any_case = rows.filter(row => unicode.equals_no_case(row.source, name))
  var spellings = Set<Text>()
  for group in [exact, any_case] {
    targets = group.map(row => unicode.lower(row.target))
    spellings.extend(targets.sorted_by(target => -targets.count(other => other == target)))
  }

  spellings.keys()
}

test "candidates cover the name, and only copy separators" (rows: Rows, parts: Parts, width: Few) {
  pairs = drawn_pairs(rows)
  (model, name) = (model_of(pairs), drawn_name(parts, pairs))
  candidates = model.suggest(name, 20, width) catch _ { return }
  taught = unflagged(model).flat_map(example => example.alignment.map(lowered))
  expect Set.of(candidates.map(each => unicode.lower(each.spelling))).size == candidates.size
  expect candidates.count(is_predicted) <= width
  for Candidate { spelling, alignment, basis } in candidates {
    expect alignment.map(piece => piece.source).join("") == name
    expect alignment.map(piece => piece.target).join("") == spelling and not spelling.is_empty()
    for piece in alignment {
      if piece.is_copied {
        expect piece.source == piece.target and piece.source.chars.all(is_separator)
      } else if basis is :predicted(_) and piece.source.chars.any(is_separator) {
        expect taught.has(lowered(piece))
      } else {
        expect model.correspondences().has(lowered(piece))
      }
    }
  }
}

test "a training name gets its recorded spellings first, in any case" (rows: Rows) {
  pairs = drawn_pairs(rows)
  model = model_of(pairs)
  for name in pairs.map(pair => pair.source) + pairs.map(pair => unicode.upper(pair.source)) {
    (expected, candidates) = (ranked(pairs, name), model.suggest(name, 20))
    expect candidates[..expected.size].map(each => unicode.lower(each.spelling)) == expected
    expect candidates.count(each => not is_predicted(each)) == expected.size
    if pairs.any(row => row.source == name) {
      expect pairs.has(Pair { source: name, target: candidates[0].spelling })
    }
  }
}

test "a known word keeps its spelling inside a longer name" (rows: Rows, parts: Parts, width: Few) {
  pairs = drawn_pairs(rows)
  (model, name) = (model_of(pairs), drawn_name(parts, pairs) + each(" ", " a"))
  good = pairs.filter(pair => unflagged(model).any(example => example.pair == pair))
  candidates = model.suggest(name, 20, width) catch _ { return }
  for rank, candidate in candidates {
    if not is_predicted(candidate) { continue }
    for word in targets_by_character(candidate.alignment, is_separator)
        .split_where(each => is_separator(each.0)) {
      (typed, spelled) =
        (Text.from_chars(word.map(each => each.0)), word.map(each => each.1).join(""))
      known = ranked(good, typed)
      if known.is_empty() { continue }
      expect known[..if rank == 0 { 1 } else { known.size }].has(unicode.lower(spelled))
      exact =
        good.filter(row => row.source == typed and unicode.equals_no_case(row.target, spelled))
      expect exact.is_empty() or exact.any(row => row.target == spelled)
    }
  }
}

fn has_an_exact_row(name: Str, pairs: [Pair]) -> Bool {
  words = unicode.split_where(name, is_separator)
  pairs.any(pair => pair.source == name or words.has(pair.source))
}

fn outline(model: Model, name: Str) -> List<Text> {
  candidates = model.suggest(name, 20, 4) catch :unseen(_) { return ["unseen"] }
  candidates.map(each => "{each.alignment.map(lowered)} {each.basis}")
}

test "a name's case only changes its candidates' case" (rows: Rows, parts: Parts) {
  // Each source has a capital and a small letter, so neither form of the name matches it exactly.
  pairs = drawn_pairs(rows).map(pair => Pair { ..pair, source: "Aa" + pair.source })
  (model, name) = (model_of(pairs), drawn_name(parts, pairs))
  outlines = [unicode.lower(name), unicode.upper(name)].map(
    typed => outline(model, typed) catch error { [unicode.lower("{error}".cut('(').0)] }
  )
  expect outlines[0] == outlines[1]
}

// How a word of the spelling should be written, if it starts in this word of the name.
fn following(word: Str, spelled: Str) -> Text {
  capitals = word.chars.filter(unicode.is_upper).size
  if capitals >= 2 and not word.chars.any(unicode.is_lower) { return unicode.upper(spelled) }
  if word.first_chars(1).chars.any(unicode.is_lower) { return unicode.lower(spelled) }
  first = spelled.first_chars(1)
  unicode.upper(first) + unicode.lower(spelled[first.size..])
}

test "each word of a spelling follows the word that it starts in" (rows: Rows, parts: Parts) {
  pairs = drawn_pairs(rows)
  (model, name) = (model_of(pairs), drawn_name(parts, pairs))
  if has_an_exact_row(name, pairs) { return }
  candidates = model.suggest(name) catch _ { return }
  for Candidate { alignment, .. } in candidates {
    // Each character of the spelling, with the byte of the name that decides its capitals.
    var spelled = List<(Char, Size)>(), offset = 0
    for at, piece in alignment {
      deciding = offset + deciding_byte(piece, after: alignment[..at])
      spelled.extend(piece.target.chars.map(character => (character, deciding)))
      offset += piece.source.size
    }

    for word in spelled
        .split_where(each => is_separator(each.0))
        .filter(word => not word.is_empty()) {
      text = Text.from_chars(word.map(each => each.0))
      expect text == following(word_at(name, word[0].1), text)
    }
  }
}

// That's a piece's first byte, unless it takes in all that's left to spell of a word with no
// letters so far, and goes on into another.
fn deciding_byte(piece: Piece, after: [Piece]) -> Size {
  (in_last_word, _) = unicode.split_suffix_where(piece.source, is_separator)
  (earlier_words, _) = unicode.split_suffix_where(in_last_word, each => not is_separator(each))
  if piece.source.chars.first() is some(first) and is_separator(first) { return earlier_words.size }
  for earlier in after.reversed() {
    (before_word, in_word) =
      unicode.split_suffix_where(earlier.source, each => not is_separator(each))
    if in_word.is_empty() { break }
    if not earlier.target.is_empty() { return 0 }
    if not before_word.is_empty() { break }
  }

  earlier_words.size
}

// The word that this byte is in, or else the next, or else the last.
fn word_at(name: Str, offset: Size) -> Text {
  var start = 0, found = ""
  for word in unicode.split_where(name, is_separator) {
    if word.is_empty() { continue }
    start += (name[start..].bytes.find_bytes(word) else panic("it's in the name")) + word.size
    found = word
    if start > offset { break }
  }

  found
}

test "a name is only refused for its letters" (rows: Rows, parts: Parts, width: Few) {
  pairs = drawn_pairs(rows)
  (model, name) = (model_of(pairs), drawn_name(parts, pairs))
  letters = name.char_list().filter(character => not is_separator(character))
  seen = unicode.lower(pairs.map(pair => pair.source).join(""))
  unseen = Set.of(letters.filter(letter => not seen.contains(unicode.lower("{letter}")))).keys()
  _ = model.suggest(name, 5, width) catch error {
    expect match error {
      :empty_name => false
      :unseen(reported) => reported == unseen
      :only_in_groups(character, index) =>
        name.char_list()[index] == character and letters.has(character)
      :silent => not letters.is_empty()
    }

    // One of its words has to be refused by itself too.
    words = unicode.split_where(name, is_separator).filter(word => not word.is_empty())
    expect words.any(word => (model.suggest(word).all(each => not is_predicted(each))) catch _ {
      true
    })

    return
  }

  expect unseen.is_empty()
}

// Tries every way to make up the name after its first `done` bytes, from these pieces and copies.
fn fewest_copies(name: Str, pieces: [Piece], in_rows: [Use], done: Size = 0) -> Int? {
  if done == name.size { return 0 }
  var counts = pieces
    .filter(piece => name[done..].starts_with(piece.source))
    .filter(piece => is_taught(use_after(name[..done], piece), in_rows))
    .filter_map(piece => fewest_copies(name, pieces, in_rows, done + piece.source.size))
  first = name[done..].first_chars(1)
  if first.chars.all(is_separator)
      and fewest_copies(name, pieces, in_rows, done + first.size) is some(count) {
    counts.push(count + 1)
  }

  counts.min()
}

// Whether the word has spellings alone, and none of them is made of these pieces.
fn needs_other_pieces(model: Model, word: Str, pieces: [Piece]) -> Bool {
  candidates = model.suggest(word, 20) catch _ { return false }
  not candidates.any(each => each.alignment.all(piece => pieces.has(lowered(piece))))
}

test "a separator is only copied if the unflagged rows can't spell it" (
  rows: Rows,
  spelling: Spelling,
) {
  (model, name) = (model_of(drawn_pairs(rows)), unicode.lower(text_of(spelling)))
  good = unflagged(model)
  words = unicode.split_where(name, is_separator).filter(word => not word.is_empty())
  if words.is_empty()
      or words.any(word => good.any(each => unicode.lower(each.pair.source) == word)) {
    return
  }

  taught = Set.of(good.flat_map(example => example.alignment.map(lowered))).keys()
  in_rows = uses_in_rows(model)
  expected = fewest_copies(name, taught, in_rows) else return
  sounding = fewest_copies(name, taught.filter(piece => not piece.target.is_empty()), in_rows)
  if expected == 0 and sounding != 0 { return }  // Its only spelling may be the empty one.

  // A group with letters in it doesn't fit where it would change a word. If the name has no place
  // for such a group, these two counts are the same.
  ungrouped = taught.filter(piece => {
    piece.source.chars.all(is_separator) or not piece.source.chars.any(is_separator)
  })

  most = fewest_copies(name, ungrouped, in_rows) else expected

  // A word that the unflagged rows leave silent needs a flagged one, or it would be lost.
  has_silent_word = words.any(word => {
    fewest_copies(word, taught, in_rows) is not none and needs_other_pieces(model, word, taught)
  })

  for candidate in model.suggest(name).filter(is_predicted) {
    expect expected <= candidate.alignment.count(piece => piece.is_copied) <= most
    expect has_silent_word
      or candidate.alignment.all(piece => piece.is_copied or taught.has(lowered(piece)))
  }
}

// Puts a letter beyond a space at either end.
fn unpadded(side: Str) -> Text {
  (if side.starts_with(" ") { "a" } else { "" }) + side + if side.ends_with(" ") { "a" } else { "" }
}

test "with no capitals, separators or padding, the choice changes nothing" (
  rows: Rows,
  parts: Parts,
) {
  pairs = drawn_pairs(rows).map(pair => Pair {
    source: unpadded("a" + unicode.lower(pair.source)),
    target: unpadded(unicode.lower(pair.target)),
  })

  name = "a" + unicode.lower(drawn_name(parts, pairs))
  exact = learned_quickly(pairs, :exact)
  written = learned_quickly(pairs, :as_written(""))
  expect written.suspects(F64.infinity()) == exact.suspects(F64.infinity())
  answers = [exact, written].map(
    model => "{model.suggest(name).map(each => each.alignment)}" catch error { "{error}" }
  )
  expect answers[0] == answers[1]
}
