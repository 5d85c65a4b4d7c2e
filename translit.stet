// Learns from pairs of spellings how names are written in another script, and proposes ranked
// spellings for new names.
//
//     model = translit.learn(pairs)
//     for candidate in model.suggest("sasha") { Console.print(candidate.spelling) }
//
// A character is a Unicode code point, exactly as given. Nothing is folded or normalized.

pub module

import ./internal/aligner
import ./internal/lattice
import ./internal/pieces

pub type Pair = pieces.Pair
pub type Piece = pieces.Piece
pub type Positive = lattice.Positive

pub data Options {
  // The most characters in a group, such as the four of "shch" for "щ".
  max_group: Positive = 3,
  // How many times the pairs are aligned.
  rounds: Positive = 10,
}

// A pair that the model learned from. `rows` has its indexes among the pairs that were given.
pub data Example { pair: Pair, rows: List<Size>, alignment: List<Piece> }

pub type Model {
  // Every piece of the examples' alignments, once each. No other piece is ever used.
  pub readonly correspondences: List<Piece>,
  // The examples of each name, with the most often recorded first.
  examples: Map<Text, List<Example>>,
  // The characters of those names.
  alphabet: Set<Char>,
}

// The pair at this index has an empty source or target, which is missing data and not a spelling.
pub data EmptySpelling { row: Size }

pub EmptySpelling is Shown {
  fn text(self) -> Text { "the pair at index {@row} has an empty spelling" }
}

// Learns to spell sources as targets. The same pairs always give the same model.
pub fn learn(pairs: [Pair], options: Options = Options {}) -> Model fails EmptySpelling {
  if pairs.find_where(pair => pair.source.is_empty() or pair.target.is_empty()) is some(row) {
    fail EmptySpelling { row }
  }

  examples = aligned_examples(pairs, options)
  Model {
    correspondences: Set.of(examples.flat_map(example => example.alignment)).keys(),
    examples: by_name(examples),
    alphabet: Set.of(pairs.flat_map(pair => pair.source.char_list())),
  }
}

// A pair that's repeated is aligned once, so that a common name doesn't outvote the others.
fn aligned_examples(pairs: [Pair], options: Options) -> List<Example> {
  var rows = Map<Pair, List<Size>>()
  for row, pair in pairs { rows.get_or_insert(pair, []).push(row) }

  distinct_pairs = rows.keys()
  alignments = aligner.align(distinct_pairs, options.max_group, options.rounds)
  List.filled_by(distinct_pairs.size, i => Example {
    pair: distinct_pairs[i],
    rows: rows[distinct_pairs[i]],
    alignment: alignments[i],
  })
}

fn by_name(examples: [Example]) -> Map<Text, List<Example>> {
  var named = Map<Text, List<Example>>()
  for example in examples.sorted_by(each => -each.rows.size) {
    named.get_or_insert(example.pair.source, []).push(example)
  }

  named
}

pub data Candidate { spelling: Text, alignment: List<Piece>, basis: Basis }

// `recorded` says how many of the training pairs gave this name this spelling.
pub type Basis = recorded(Size)

pub type SuggestError =
  | empty_name
  // The name's characters that no training name had, once each, in order.
  | unseen(List<Char>)

pub SuggestError is Shown {
  fn text(self) -> Text {
    match self {
      :empty_name => "the name is empty"
      :unseen(characters) => "no training name has {characters.map(described).join(", ")}"
    }
  }
}

// The code point tells apart characters that look alike, and shows those that can't be seen.
fn described(character: Char) -> Text {
  code = "U+{Int(character).hex(4).upper_ascii()}"
  if character.is_unsafe_to_print() { code } else { "'{character}' ({code})" }
}

// Returns up to `limit` spellings of a name, best first.
pub fn Model.suggest(self, name: Str, limit: Positive = 5) -> List<Candidate> fails SuggestError {
  if name.is_empty() { fail :empty_name }
  unseen = Set.of(name.char_list().filter(character => not @alphabet.has(character)))
  if not unseen.is_empty() { fail :unseen(unseen.keys()) }

  examples = @examples.get(name) else return []
  examples.first_items(limit).map(example => Candidate {
    spelling: example.pair.target,
    alignment: example.alignment,
    basis: :recorded(example.rows.size),
  })
}
