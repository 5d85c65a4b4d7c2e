// Learns to write Russian names in Cyrillic from names.tsv, which has two mistakes planted in it.
// Then it spells the names on its command line, or a few of its own.

import translit { Candidate, Example, Model, Options, Pair, Piece }
import unicode

const names_file: [u8] = embed "names.tsv"

const sample_names: List<Text> = [
  "Shostakovich", "Khrushchev", "Yeltsin", "Natalia", "Rimsky-Korsakov", "PETROV, Ivan", "Joaquín",
]

const options = Options { names: :as_written(" -,.") }

// An accented letter can be typed as one character or two, so pairs and names are put in one form.
fn plain(name: Str) -> Text { unicode.nfc(name) }

fn read_pairs(text: Str) -> List<Pair> {
  text.lines().map(line => {
    (source, target) = line.cut('\t')
    Pair { source: plain(source), target: plain(target else panic("each line has a tab")) }
  })
}

fn shown(alignment: [Piece]) -> Text { alignment.map(piece => "{piece}").join(" ") }

fn basis(candidate: Candidate) -> Text {
  match candidate.basis {
    :recorded(times) => "recorded {times.with_noun("time", "times")}"
    :predicted(share) => "{(100.0 * share).to_fixed(0)}%"
  }
}

fn print_spellings(model: Model, name: Str) {
  Console.print(name)
  candidates = model.suggest(plain(name), limit: 3) catch error {
    Console.print("  {error}")
    return
  }

  for candidate in candidates {
    Console.print("  {candidate.spelling} ({basis(candidate)}): {shown(candidate.alignment)}")
  }
}

fn main() {
  model = translit.learn(read_pairs(names_file.utf8() else panic("the file is UTF-8")), options)
  for Example { pair, rows, alignment, .. } in model.suspects() {
    Console.print("Check line {rows[0] + 1}: {pair.source}/{pair.target}: {shown(alignment)}")
  }

  if Env.args().is_empty() {
    for name in sample_names { print_spellings(model, name) }
  }

  for name in Env.args() { print_spellings(model, name.utf8_lossy()) }
}
