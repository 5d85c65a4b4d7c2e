// Tests of rows that have white space at the start or the end of a side.

import translit { Example, Model, Names, Pair }
import ./helpers {
  as_written, best, copied_in, flagged, learned_quickly, lines, with_rows, written_pairs,
}
import ./notation { pairs_of, swapped }

fn with_space_after_yury() -> List<Pair> {
  var pairs = written_pairs()
  pairs[91].source.add(" ")
  pairs
}

test "a space after a source is flagged, and doesn't run other names' words together" {
  model = as_written(with_space_after_yury())
  expect flagged(model) == [61, 92, 121]
  expect model.suspects().any(suspect => suspect.pair == Pair { source: "Yury ", target: "Юрий" })
  expect ["Anna Petrova", "Ivan Petrov", "PETROV, Ivan"].map(
    name => "{best(model, name)}|{copied_in(model, name)}"
  ) == ["Анна Петрова| ", "Иван Петров| ", "ПЕТРОВ, Иван|, "]

  first = model.suggest("Yury ")[0]
  expect first.spelling == "Юрий" and first.basis == :recorded(1)
}

test "with exact names, a space is like any letter" {
  expect not flagged(translit.learn(with_space_after_yury())).has(92)
}

test "a space before a source or after a target is flagged too" {
  model = with_rows(" Popova=Попова,Petrova=Петрова ")
  expect flagged(model) == [61, 121, 155, 156]
  expect best(model, "Pavel Popov") == "Павел Попов"
  expect best(model, "Petrova Anna") == "Петрова Анна"
  expect best(model, "Petrova") == "Петрова "
}

test "a no-break space is white space, and a zero-width space isn't" {
  expect flagged(with_rows("Yury\u{a0}=Юрий")) == [61, 121, 155]
  expect flagged(with_rows("Yury\u{200b}=Юрий")) == [61, 121]
}

test "a padded row's pieces are a last resort" {
  expect best(with_rows("Q =К ,Qa =Ка "), "Iraq Petrov") == "Ирак Петров"
  expect best(with_rows(each("Jana =Джана", "Jana=Джана ")), "Anna Jonas") == "Анна Джонас"

  // That's after those of a row in the wrong script.
  expect best(with_rows("Wang=Wang,W =В "), "Wanda") == "Wанда"
}

test "if every row is padded, they're all flagged, and still spell names" {
  model = as_written(written_pairs().map(pair => Pair { ..pair, source: pair.source + "\r" }))
  expect flagged(model) == lines(1, 154)
  expect model.suggest("Anna Petrova")[0].spelling.has(' ')
}

// Mostly the sources have the first three and the targets the next three, but any row may be
// swapped, so that some are in the wrong script.
const characters = ["a", "b", "c", "а", "б", "в"]
const spaces = ["", " ", "\t", "\r", "\u{a0}", "\u{3000}"]

type Letter = Int where 0 <= it < 3
type Word = List<Letter> where 1 <= it.size <= 3
type Space = Int where 0 <= it < 6

data Row { source: Word, target: Word, is_swapped: Bool, is_doubled: Bool }

// The white space before and after each side.
data Padding { source: (Space, Space), target: (Space, Space) }
  where source != (0, 0) or target != (0, 0)

type Rows = List<Row> where it.size <= 8
type PaddedRows = List<(Row, Padding)> where 1 <= it.size <= 4

fn Row.pair(self) -> Pair {
  (source, target) = (@source.map(i => characters[i]), @target.map(i => characters[i + 3]))
  var pair = Pair { source: source.join(""), target: target.join("") }
  if @is_doubled {
    pair = Pair { source: "{pair.source} {pair.source}", target: "{pair.target} {pair.target}" }
  }

  if @is_swapped { swapped(pair) } else { pair }
}

fn Padding.around(self, pair: Pair) -> Pair {
  Pair {
    source: spaces[@source.0] + pair.source + spaces[@source.1],
    target: spaces[@target.0] + pair.target + spaces[@target.1],
  }
}

fn examples_of(model: Model) -> List<Example> {
  model.suspects(F64.infinity()).sorted_by(example => example.rows[0])
}

test "a padded row is flagged and recorded, and the others are learned as if it weren't there" (
  rows: Rows,
  padded_rows: PaddedRows,
  name: Row,
) {
  names = Names.as_written(each(" ", "-"))
  tidy = pairs_of("ab=аб,ba=ба,aab=ааб,bba=бба,abb=абб,baa=баа") + rows.map(row => row.pair())
  padded = padded_rows.map(((row, padding)) => padding.around(row.pair()))
  (clean, merged) = (learned_quickly(tidy, names), learned_quickly(tidy + padded, names))
  expect flagged(merged) == flagged(clean) + lines(tidy.size + 1, tidy.size + padded.size)
  expect examples_of(merged).filter(example => not padded.has(example.pair)) == examples_of(clean)
  for pair in padded {
    expect merged.suggest(pair.source, 20).any(each => each.spelling == pair.target)
  }

  typed = name.pair().source
  if padded.any(pair => pair.source == typed) { return }
  expected = clean.suggest(typed) catch _ { return }
  expect merged.suggest(typed) == expected
}
