// Tries the rule about rows that lack a word on generated lists. Which rows those are is worked out
// from the rule's words, by asking a model of the rows that have equally many words on each side.

import translit { Model, Pair, Piece }
import unicode
import ./helpers { learned_quickly }
import ./notation { pairs_of }

// "y" has no usual spelling, "h" is silent, one word has two spellings, and one row is a mistake.
const one_word_rows = """
  ana=ана,nina=нина,mina=мина,imam=имам,mani=мани,ami=ами,inam=инам,any=аний,myna=мына,nah=на
  ahmi=ами,ani=ани,ani=аны,nam=ъюшщц
  """

const letters = [("a", "а"), ("i", "и"), ("m", "м"), ("n", "н"), ("y", "ы"), ("h", "")]

// How a list's separator is typed, and how it's spelled. The last two spellings aren't named.
const joints = [(" ", " "), (" ", "-"), (". ", " "), (", ", ", "), (" ", "·"), ("-", "\u{3000}")]
const separators = " -,."

type Letter = Int where 0 <= it < 6
type Word = List<Letter> where 1 <= it.size <= 3
type Joint = Int where 0 <= it < 6

// What a row's target does with one of the words.
type Treatment = kept | in_capitals | respelled | put_first | left_out
type Row = List<(Word, Treatment)> where 2 <= it.size <= 4
type Rows = List<Row> where 1 <= it.size <= 6
type Name = List<Word> where 1 <= it.size <= 3

data Words { source: List<Text>, target: List<Text> }

fn text_of(word: Word) -> Text { word.map(letter => letters[letter].0).join("") }

fn words_of(row: Row) -> Words {
  var target = List<Text>()
  for (word, treatment) in row {
    spelled = word.map(letter => letters[letter].1).join("")
    if spelled.is_empty() { continue }
    match treatment {
      :kept => target.push(spelled)
      :in_capitals => target.push(unicode.upper(spelled))
      :respelled => target.push(spelled + "а")
      :put_first => target.insert(0, spelled)
      :left_out => {}
    }
  }

  Words { source: row.map(((word, _)) => text_of(word)), target }
}

fn Words.pair(self, joint: Joint) -> Pair {
  Pair { source: @source.join(joints[joint].0), target: @target.join(joints[joint].1) }
}

fn model_of(pairs: [Pair]) -> Model { learned_quickly(pairs, :as_written(separators)) }

fn is_in_joint(character: Char) -> Bool { not unicode.is_letter(character) }

// The word's recorded spellings, or else its first prediction, in small letters and with no
// separator's spelling at either edge.
fn alone(model: Model, word: Str) -> List<Text> {
  candidates = model.suggest(word, 20) catch _ { return [] }
  recorded = candidates.count(each => each.basis is :recorded(_))
  candidates[..max(recorded, 1)].map(each => {
    (_, rest) = unicode.split_prefix_where(each.spelling, is_in_joint)
    unicode.lower(unicode.split_suffix_where(rest, is_in_joint).0)
  })
}

// Tries every way to pick some of the source's words for the target's.
fn can_pick(source: [Text], target: [Text], even: Model) -> Bool {
  first = target.first() else return true
  for at, word in source {
    if alone(even, word).has(unicode.lower(first))
        and can_pick(source[at + 1..], target[1..], even) {
      return true
    }
  }

  false
}

// A list, and the same list without the rows that lack a word.
data Lists { whole: List<Pair>, others: List<Pair>, lacking: List<Pair> }

fn lists_of(rows: Rows, joint: Joint) -> Lists {
  recorded = pairs_of(one_word_rows)
  drawn = rows.map(words_of).filter(row => not row.target.is_empty())
  even = model_of(
    recorded + drawn.filter(row => row.source.size == row.target.size).map(row => row.pair(joint))
  )

  lacking = drawn
    .filter(row => row.target.size < row.source.size and can_pick(row.source, row.target, even))
    .map(row => row.pair(joint))
  whole = recorded + drawn.map(row => row.pair(joint))
  Lists { whole, others: whole.filter(pair => not lacking.has(pair)), lacking }
}

fn lowered(pair: Pair) -> Pair { Pair { ..pair, target: unicode.lower(pair.target) } }

// Each pair's alignment and fit, in small letters.
fn learned_by(model: Model) -> Map<Pair, (List<Piece>, F64)> {
  Map.of(model.suspects(F64.infinity()), example => {
    alignment =
      example.alignment.map(piece => Piece { ..piece, target: unicode.lower(piece.target) })
    (lowered(example.pair), (alignment, example.fit))
  })
}

test "the rows that lack a word are flagged, and the others are learned as if they weren't there" (
  rows: Rows,
  joint: Joint,
) {
  Lists { whole, others, lacking } = lists_of(rows, joint)
  model = model_of(whole)
  for pair in lacking { expect model.suspects().any(suspect => suspect.pair == pair) }

  // With exact names no row lacks a word, so this also shows that no other is taken for one.
  learned = learned_by(model)
  for pair, expected in learned_by(learned_quickly(others.map(lowered), :exact)) {
    expect learned[pair] == expected
  }
}

test "a separator's spelling at the edge of a prediction isn't part of the word" {
  even = pairs_of(one_word_rows) + pairs_of("i ha=иа·А")
  expect model_of(even).suggest("ha")[0].spelling == "·а"
  suspects = model_of(even + pairs_of("ha i=а")).suspects()
  expect suspects.any(each => each.pair.source == "ha i" and each.odd_pieces == each.alignment)
}

test "such a row is recorded for its own name, and changes no other that the rest can spell" (
  rows: Rows,
  joint: Joint,
  name: Name,
) {
  Lists { whole, others, lacking } = lists_of(rows, joint)
  (model, without) = (model_of(whole), model_of(others))
  for pair in lacking {
    if whole.count(each => each.source == pair.source) > 1 { continue }
    first = model.suggest(pair.source)[0]
    expect first.spelling == pair.target and first.basis == :recorded(1)
  }

  // The stray letters went to the rows' own words, alone or beside others.
  drawn = name.map(text_of)
  near =
    rows.flat_map(row => words_of(row).source).flat_map(word => [[word] + drawn, drawn + [word]])
  for words in near.map(words => words[..]) + [drawn[..]] {
    typed = words.join(joints[joint].0)
    if lacking.any(pair => pair.source == typed) { continue }
    expected = without.suggest(typed) catch _ { continue }
    expect model.suggest(typed) == expected
  }
}
