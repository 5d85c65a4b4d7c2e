import random
import ../tests/notation { pairs_of, shown }
import ../tests/sample_rows { soft_signs }

fn shown_alignments(written: Str) -> List<Text> { align(pairs_of(written), 3, 10).map(shown) }

test "two letters that stand for one are grouped" {
  lines =
    shown_alignments("sasha=саша,masha=маша,shura=шура,sara=сара,rus=рус,harum=харум,mash=маш")
  expect lines[0] == "s→с a→а sh→ш a→а"
  expect lines[5] == "h→х a→а r→р u→у m→м"
}

test "one letter can stand for two" {
  lines = shown_alignments("max=макс,xena=ксена,rex=рекс,mark=марк,sara=сара,kern=керн")
  expect lines[1] == "x→кс e→е n→н a→а"
}

test "a letter can be silent" {
  lines = shown_alignments(soft_signs)
  expect lines[0] == "о→o л→l ь→ г→g а→a"
}

type GroupSize = Int where 1 <= it <= 4

test "any pairs are cut into pieces that spell them" (given: List<Pair>, max_group: GroupSize) {
  pairs = given.filter(pair => not pair.source.is_empty())
  for i, alignment in align(pairs, max_group, 2) {
    expect alignment.map(piece => piece.source).join("") == pairs[i].source
    expect alignment.map(piece => piece.target).join("") == pairs[i].target
    expect alignment.all(piece => 1 <= piece.source.char_count() <= max_group)
  }
}

test "the pairs are aligned by the weights of just as many rounds as were asked for" {
  var rng = random.new(1)
  pairs = List.filled_by(40, _ => Pair {
    source: "{rng.below(1_000_000)}",
    target: "{rng.below(10_000)}",
  })

  corpus = Corpus(pairs, 3)
  var weights = corpus.log_favors
  for rounds in 1..=12 {
    weights = corpus.improved(weights)
    expect align(pairs, 3, rounds)
      == List.filled_by(pairs.size, i => cut(pairs[i], corpus.best_cuts(i, pairs[i], weights)))
  }
}
