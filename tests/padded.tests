// Tests of rows that have white space at the start or the end of a side.

import translit { Pair }
import ./helpers { as_written, best, copied_in, flagged, with_rows, written_pairs }

fn with_space_after_yury() -> List<Pair> {
  var pairs = written_pairs()
  pairs[91].source.add(" ")
  pairs
}

test "a space after a source is flagged, and doesn't run other names' words together" {
  model = as_written(with_space_after_yury())
  expect flagged(model) == [61, 92, 121]
  expect model.suspects().any(suspect => suspect.pair == Pair { source: "Yury ", target: "Юрий" })
  expect ["Anna Petrova", "Ivan Petrov", "PETROV, Ivan"].map(
    name => "{best(model, name)}|{copied_in(model, name)}"
  ) == ["Анна Петрова| ", "Иван Петров| ", "ПЕТРОВ, Иван|, "]

  first = model.suggest("Yury ")[0]
  expect first.spelling == "Юрий" and first.basis == :recorded(1)
}

test "with exact names, a space is like any letter" {
  expect not flagged(translit.learn(with_space_after_yury())).has(92)
}

test "a space before a source or after a target is flagged too" {
  model = with_rows(" Popova=Попова,Petrova=Петрова ")
  expect flagged(model) == [61, 121, 155, 156]
  expect best(model, "Pavel Popov") == "Павел Попов"
  expect best(model, "Petrova Anna") == "Петрова Анна"
  expect best(model, "Petrova") == "Петрова "
}
