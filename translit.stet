// Learns from pairs of spellings how names are written in another script, and proposes ranked
// spellings for new names.
//
//     model = translit.learn(pairs)
//     for candidate in model.suggest("sasha") { Console.print(candidate.spelling) }
//
// A character is a Unicode code point, exactly as given. Nothing is normalized, and case only
// stops mattering if you choose to have names taken as written.
//
// This file has the public types, and the four calls with their claims: `learn`, `suggest`,
// `suspects` and `correspondences`. The claims' terms are in internal/terms.stet, and the work is
// done in the other parts that are listed below.

pub module

must not panic
must terminate
must be proved

part internal/as_written
part internal/exact_names
part internal/learning
part internal/terms
part internal/translit_proofs

import ./internal/aligner
import ./internal/capitals { Draft, draft_of, verbatim_draft }
import ./internal/changes { Changes }
import ./internal/fit
import ./internal/full_names { KnownWord, Name, Way }
import ./internal/house_style { HouseStyle }
import ./internal/kept { Kept }
import ./internal/letter_case { folded, folded_char, folded_pair }
import ./internal/lettered { Lettered }
import ./internal/lists { different, has_no_repeats }
import ./internal/numbers { are_increasing }
import ./internal/pieces { are_learnable, covers, sources, targets }
import ./internal/respelled { respelled_rows }
import ./internal/row_kinds { AlignedRow, RowKind, alignments_of, break_even }
import ./internal/script_rule
import ./internal/search { Stuck, default_beam_width, whole_name }
import ./internal/separators { Separators }
import ./internal/set_aside { SetAside, are_set_aside }
import ./internal/spellers { Spellers, is_used }

pub type Pair = pieces.Pair
pub type Piece = pieces.Piece
pub type Positive = numbers.Positive
pub type Replacement = house_style.Replacement

pub data Options {
  // The most characters in a group, such as the four of "shch" for "щ".
  max_group: Positive = 4,
  // How many times the pairs are aligned.
  rounds: Positive = 10,
  names: Names = :exact,
}

// How the characters of the pairs and the names are taken.
pub type Names =
  // Each stands for itself, so "S" and "s" are unrelated, and a space is like any letter.
  | exact
  // Case is ignored, and each character of this text separates words, as in " -,.".
  | as_written(Text)

// Learns to spell sources as targets. The same pairs always give the same model.
pub fn learn(pairs: [Pair], options: Options = Options {}) -> Model fails EmptySpelling {
  claim fails == pairs.any(pair => pair.source.is_empty() or pair.target.is_empty())
  claim if succeeds {
    result.is_exact() == (options.names is :exact) and result.given_pairs() == pairs
  }

  claim if succeeds and options.names is :exact { result.has_learned(pairs) }
  claim if succeeds and options.names is :as_written(_) {
    result.has_learned(pairs.map(folded_pair))
  }

  if pairs.find_where(pair => pair.source.is_empty() or pair.target.is_empty()) is some(row) {
    fail EmptySpelling { row }
  }

  :as_written(separators) = options.names else return learned(pairs, options, none)
  learned(pairs.map(folded_pair), options, Written(pairs, separators))
}

// The pair at this index has an empty source or target, which is missing data and not a spelling.
pub data EmptySpelling { row: Size }

pub EmptySpelling is Shown {
  fn text(self) -> Text { "the pair at index {@row} has an empty spelling" }
}

pub data Candidate { spelling: Text, alignment: List<Piece>, basis: Basis }

pub type Basis =
  // This many of the training pairs gave the name this spelling.
  | recorded(Size)
  // The search proposed it. The number is its share, from 0 to 1, of the probability of all the
  // spellings that the search found. It ranks them, and isn't the chance of being right.
  | predicted(F64)

// Returns from 1 to `limit` different spellings of a name: those that were recorded for it, and
// then predictions, best first.
//
// `beam_width` bounds the search. It's how many partial spellings are kept at each position, so
// it's also the most predictions that there can be, whatever the limit. By default it's 32.
//
// `style` lists characters to replace in every spelling and its alignment. If that makes two
// spellings the same, only the first is offered. If names are taken as written, a replacement
// covers both cases, and separators are never replaced.
pub fn Model.suggest(
  self,
  name: Str,
  limit: Positive = 5,
  beam_width: Positive = default_beam_width,
  style: [Replacement] = [],
) -> List<Candidate> fails SuggestError {
  claim if succeeds { 1 <= result.size <= limit and are_distinct(result) }
  claim if succeeds {
    every candidate in result {
      covers(candidate.alignment, name, candidate.spelling) and not candidate.spelling.is_empty()
    }
  }

  claim (fails :empty_name) == name.is_empty()

  claim if fails :only_in_groups(character, index) { name.char_list().get(index) == character }

  // Neither the style nor the limit has a say in whether a name is refused, or why.
  claim if fails error {
    @refusal(name, beam_width) == error
  } else {
    @refusal(name, beam_width) is none
  }

  // These are for names that are taken as written.
  spec exact = @is_exact()
  claim if not exact and succeeds {
    differ_beyond_case(result)
      and result.count(each => each.basis is :predicted(_)) <= beam_width
      and every candidate in result { candidate.is_written_for(name) }
  }

  claim if not exact and @usual_pair(folded(name)) is not none {
    if succeeds { result[0].basis is :recorded(_) } else { fails :empty_name or fails :unseen(_) }
  }

  claim if not exact {
    (fails :unseen(_)) == any character in name.char_list() { @is_unseen_in_any_case(character) }
  }

  claim if not exact and fails :unseen(reported) {
    every character: Char {
      reported.has(character)
        == (name.char_list().has(character) and @is_unseen_in_any_case(character))
    }
  }

  // The rest are for names that are exact. A style makes its replacements in the candidates that
  // there are without one, which the claims with `plain` describe.
  spec unstyled = @unstyled(name, beam_width)
  claim if exact and succeeds {
    result[0].is_restyled(unstyled[0], style) and every candidate in result {
      any each in unstyled { candidate.is_restyled(each, style) }
    }
  }

  spec plain = exact and style.is_empty()
  claim if plain and succeeds {
    every candidate in result { @explains(candidate, name) }
  }

  claim if plain and succeeds and @usual_pair(name) is some(usual) {
    result[0].spelling == usual.target
  }

  claim if exact and fails and @usual_pair(name) is not none {
    fails :empty_name or fails :unseen(_)
  }

  // The recorded spellings come first and in order, and all that follows them is predicted.
  spec recorded = @recorded_pairs(name)
  claim if exact and succeeds { result.size <= recorded.size + beam_width }
  claim if plain and succeeds { min(recorded.size, limit) <= result.size }
  claim if plain and succeeds {
    every i, candidate in result {
      if i < recorded.size {
        candidate.is_record_of(recorded[i], @training_pairs())
      } else {
        candidate.basis is :predicted(_)
      }
    }
  }

  claim if exact {
    (fails :unseen(_)) == any character in name.char_list() { not @has_seen(character) }
  }

  claim if exact and fails :unseen(reported) {
    every character: Char {
      reported.has(character) == (name.char_list().has(character) and not @has_seen(character))
    }
  }

  // However narrow the beam, a name that the learned pieces can spell isn't refused.
  claim every alignment: List<Piece> {
    if exact and @makes_up(alignment, name) and not targets(alignment).is_empty() { succeeds }
  }

  claim every alignment: List<Piece> {
    if exact and @makes_up(alignment, name) { never fails :only_in_groups(_, _) }
  }

  claim if exact and fails :only_in_groups(_, index) { @is_stuck_at(name, index) }

  claim if exact and fails :silent { @can_spell(name) }

  // If the other rows can spell a name, no prediction has a piece that only wrong-script rows have.
  claim every alignment: List<Piece> {
    if plain
        and @are_in_right_script(alignment)
        and sources(alignment) == name.bytes
        and not targets(alignment).is_empty() {
      succeeds and every candidate in result {
        candidate.basis is :recorded(_) or @are_in_right_script(candidate.alignment)
      }
    }
  }

  // Nor does it have one that only flagged pairs have, if the unflagged pairs can spell the name.
  claim every alignment: List<Piece> {
    if plain
        and @are_trusted(alignment)
        and sources(alignment) == name.bytes
        and not targets(alignment).is_empty() {
      succeeds and every candidate in result {
        candidate.basis is :recorded(_) or @are_trusted(candidate.alignment)
      }
    }
  }

  proof @knows_its_trusted_spellings(name)
  proof @knows_its_right_script_spellings(name)
  proof @knows_its_own_spellings(name)
  if name.is_empty() { fail :empty_name }
  if @written is some(written) {
    house = HouseStyle.in_any_case(style, written.separators)
    return written.candidates(@proposals(written, name, beam_width), name, limit, house)
  }

  unseen = @unseen_in(name)
  if not unseen.is_empty() { fail :unseen(unseen) }

  // A recorded alignment is one way to spell the name, so the search can't get stuck on it.
  prove if @usual_pair(name) is not none {
    @spellers.of_all().can_spell(name.bytes, whole_name)
  } by {
    @spellers.of_all().can_spell_sources(@examples[name][0].alignment)
  }

  (records, predictions) = (@recorded(name), @predicted(name, beam_width))
  candidates = if style.is_empty() {
    topped_up(records, predictions, limit)
  } else {
    in_house_style(records + predictions, style, limit)
  }

  if candidates.is_empty() { fail :silent }
  candidates
}

pub type SuggestError =
  | empty_name
  // The name's characters that no training name had, once each, in order.
  | unseen(List<Char>)
  // This character, at this index among the name's characters, was only learned as part of groups,
  // and none of them fits there.
  | only_in_groups(Char, Size)
  // The only spelling is the empty one.
  | silent

pub SuggestError is Shown {
  fn text(self) -> Text {
    match self {
      :empty_name => "the name is empty"
      :unseen(characters) => "no training name has {characters.map(described).join(", ")}"
      :only_in_groups(character, index) =>
        "{described(character)} at index {index} was only learned in groups that don't fit there"
      :silent => "every character of the name was learned as silent"
    }
  }
}

// The code point tells apart characters that look alike, and shows those that can't be seen.
fn described(character: Char) -> Text {
  code = "U+{Int(character).hex(4).upper_ascii()}"
  if character.is_unsafe_to_print() { code } else { "'{character}' ({code})" }
}

// A pair that the model learned from.
pub data Example {
  pair: Pair,
  // Its indexes among the pairs that were given.
  rows: List<Size>,
  alignment: List<Piece>,
  // How well the other pairs bear the alignment out, in bits for each character. Below zero, the
  // two spellings are likelier to be unrelated than to be the same name. Two pairs with the same
  // source or the same target don't bear each other out. Nothing bears out a pair that's set aside,
  // so its fit is below zero and all of its pieces are odd. That's one in the wrong script, or if
  // names are taken as written, one that has white space at an edge or whose target lacks a word.
  fit: F64,
  // The pieces that count against it, since the other pairs use them less often than chance would.
  odd_pieces: List<Piece>,
}

// Returns the training pairs that may be mistakes, worst first: those whose fit is below `min_fit`.
// A higher one finds smaller slips, and flags more pairs that are only unusual.
pub fn Model.suspects(self, min_fit: F64 = break_even) -> List<Example> {
  claim every suspect in result { suspect.fit < min_fit }
  claim every i in 1..result.size { result[i - 1].fit <= result[i].fit }
  claim every suspect in result { suspect.is_shown_as_in(@given_pairs()) }
  claim if @is_exact() { @are_suspects(result, min_fit) }

  below = @examples_below(min_fit)
  written = @written else return below
  var suspects = List<Example>()
  for at, example in below {
    invariant every suspect in suspects {
      suspect.fit < min_fit and suspect.is_shown_as_in(written.pairs)
    }

    invariant every i in 1..suspects.size { suspects[i - 1].fit <= suspects[i].fit }
    invariant every suspect in suspects { at > 0 and suspect.fit <= below[at - 1].fit }

    suspects.append(written.examples(example))
  }

  suspects
}

// Returns every piece of the training pairs' alignments, once each. No other piece is ever used.
// If names are taken as written, that's apart from case and copied separators, and these are in
// small letters.
pub fn Model.correspondences(self) -> [Piece] { @spellers.of_all().pieces }

// What `learn` returns. Nothing changes it afterward.
pub type Model {
  // This is there if names are taken as written. All the other fields are then of folded pairs.
  written: Written?,
  // The pairs that were given, and those of them that are set aside.
  pairs: ProofOnly<List<Pair>>,
  aside: ProofOnly<SetAside>,
  // The examples of each name, with the most often recorded first.
  examples: Map<Text, List<Example>>,
  // The characters of those names.
  alphabet: Set<Char>,
  spellers: Spellers,
  // Where the unflagged pairs spell a separator with letters, and how they change the words beside
  // one. Exact names have no separators.
  lettered: Lettered,
  changes: Changes,
}
  claim if @written is some(written) { written.has_variants_of(@pairs) }
  claim every piece: Piece {
    @spellers.up_to(:unflagged).pieces.has(piece) == is_trusted(piece, @examples)
  }
  claim every piece: Piece {
    @spellers.up_to(:doubtful).pieces.has(piece) == is_from_other_rows(piece, @examples, @aside)
  }
  claim every piece in @spellers.of_all().pieces {
    every character in piece.source.char_list() { @alphabet.has(character) }
  }
  claim every name, examples in @examples {
    every example in examples {
      example.pair.source == name
        and is_aligned(example, @spellers.of_all().pieces)
        and example.has_its_rows(@pairs)
        and (example.is_unsupported() or not @aside.has(example.pair))
    }
  }
  claim every _, examples in @examples { are_ranked(examples) }
  claim every pair in @pairs {
    @examples.get(pair.source) is some(examples)
      and any example in examples { example.pair == pair }
  }
