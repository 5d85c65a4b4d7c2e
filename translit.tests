// Reads pairs that are written as "source=target".
fn pairs_of(written: Str) -> List<Pair> {
  written.words().map(word => {
    (source, target) = word.cut('=')
    Pair { source, target: target else panic("a pair has an =") }
  })
}

fn spellings(candidates: [Candidate]) -> List<Text> {
  candidates.map(candidate => candidate.spelling)
}

fn shown(alignment: [Piece]) -> Text { alignment.map(piece => "{piece}").join(" ") }

const few = "sasha=саша masha=маша shura=шура sara=сара rus=рус harum=харум mash=маш"

test "a training name gets its recorded spelling, with its alignment" {
  best = learn(pairs_of(few)).suggest("masha")[0]
  expect best.spelling == "маша" and best.basis == :recorded(1)
  expect shown(best.alignment) == "m→м a→а sh→ш a→а"
}

test "the correspondences are listed once each" {
  expect shown(learn(pairs_of(few)).correspondences) == "s→с a→а sh→ш m→м u→у r→р h→х"
}

test "several recorded spellings go by how often they were given, and then by which was first" {
  model = learn(pairs_of("{few} maria=мария maria=марья maria=мариа maria=марья"))
  candidates = model.suggest("maria", 3)
  expect spellings(candidates) == ["марья", "мария", "мариа"]
  expect candidates[0].basis == :recorded(2)
  expect spellings(model.suggest("maria", 1)) == ["марья"]
}

test "a pair with an empty side is refused" {
  expect learn(pairs_of(each("a=а =б", "a=а b="))) fails EmptySpelling { row: 1 }
  expect "{EmptySpelling { row: 1 }}" == "the pair at index 1 has an empty spelling"
}

test "every unseen character is reported, once" {
  model = learn(pairs_of(few))
  expect model.suggest("zaza😀") fails :unseen(['z', '😀'])
  expect model.suggest("Sasha") fails :unseen(['S'])
  expect model.suggest("sasha ") fails :unseen([' '])
  expect model.suggest("sаsha") fails :unseen(['а'])  // This one is from the target's script.
  expect learn([]).suggest("a") fails :unseen(['a'])
  expect "{SuggestError.unseen(['é', '\n'])}" == "no training name has 'é' (U+00E9), U+000A"
}

test "an empty name is refused" { expect learn(pairs_of(few)).suggest("") fails :empty_name }
