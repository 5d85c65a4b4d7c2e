import ./tests/notation { pairs_of, shown }
import ./tests/sample_rows { soft_signs }

fn spellings(candidates: [Candidate]) -> List<Text> {
  candidates.map(candidate => candidate.spelling)
}

const few = "sasha=саша,masha=маша,shura=шура,sara=сара,rus=рус,harum=харум,mash=маш"

test "a training name gets its recorded spelling, with its alignment" {
  best = learn(pairs_of(few)).suggest("masha")[0]
  expect best.spelling == "маша" and best.basis == :recorded(1)
  expect shown(best.alignment) == "m→м a→а sh→ш a→а"
}

test "the correspondences are listed once each" {
  expect shown(learn(pairs_of(few)).correspondences()) == "s→с a→а sh→ш m→м u→у r→р h→х"
}

test "several recorded spellings go by how often they were given, and then by which was first" {
  model = learn(pairs_of("{few},maria=мария,maria=марья,maria=мариа,maria=марья"))
  candidates = model.suggest("maria", 3)
  expect spellings(candidates) == ["марья", "мария", "мариа"]
  expect candidates[0].basis == :recorded(2)
  expect spellings(model.suggest("maria", 1)) == ["марья"]
}

test "a pair with an empty side is refused" {
  expect learn(pairs_of(each("a=а,=б", "a=а,b="))) fails EmptySpelling { row: 1 }
  expect "{EmptySpelling { row: 1 }}" == "the pair at index 1 has an empty spelling"
}

test "every unseen character is reported, once" {
  model = learn(pairs_of(few))
  expect model.suggest("zaza😀") fails :unseen(['z', '😀'])
  expect model.suggest("Sasha") fails :unseen(['S'])
  expect model.suggest("sasha ") fails :unseen([' '])
  expect model.suggest("sаsha") fails :unseen(['а'])  // This one is from the target's script.
  expect learn([]).suggest("a") fails :unseen(['a'])
  expect "{SuggestError.unseen(['é', '\n'])}" == "no training name has 'é' (U+00E9), U+000A"
}

test "an empty name is refused" { expect learn(pairs_of(few)).suggest("") fails :empty_name }

test "a new name is spelled from what was learned" {
  best = learn(pairs_of(few)).suggest("marusha")[0]
  expect best.spelling == "маруша" and best.basis is :predicted(_)
  expect shown(best.alignment) == "m→м a→а r→р u→у sh→ш a→а"
}

test "the letter after a group decides how it's spelled" {
  model = learn(pairs_of("""
    carl=карл,cora=кора,oscar=оскар,marco=марко,nicola=никола,luca=лука
    cesar=цесар,celina=целина,marcel=марцел,lucia=луциа,cira=цира,alicia=алициа
    """))

  expect model.suggest("carmen")[0].spelling == "кармен"
  expect model.suggest("cicero")[0].spelling == "цицеро"
  expect model.suggest("cercol")[0].spelling == "церкол"
}

test "so does its place in the name" {
  model = learn(pairs_of("""
    nikos=νικος,sara=σαρα,kostas=κοστας,tasos=τασος,sotiris=σοτιρις,rosa=ροσα,aris=αρις,anna=αννα
    sila=σιλα,vasilis=βασιλις
    """))

  expect model.suggest("stasinos")[0].spelling == "στασινος"
}

test "a recorded spelling comes first even when it's irregular, and isn't offered again" {
  model = learn(pairs_of("{few},rama=рома"))
  expect spellings(model.suggest("rama")) == ["рома", "рама", "ромо", "рамо"]
}

test "a character that was only learned in a group is reported where the group doesn't fit" {
  model = learn(pairs_of("sasha=саша,masha=маша,shura=шура,sara=сара,rus=рус,mash=маш"))
  expect model.suggest("shahar") fails :only_in_groups('h', 3)
  expect "{SuggestError.only_in_groups('h', 3)}"
    == "'h' (U+0068) at index 3 was only learned in groups that don't fit there"
}

test "a name is never spelled as nothing" {
  model = learn(pairs_of(soft_signs))
  expect model.suggest("ьь") fails :silent
  expect spellings(model.suggest("ьо")) == ["o"]
}

test "the beam bounds the search, whatever the limit" {
  model = learn(pairs_of("a=x,a=y,a=z"))
  candidates = model.suggest("a".repeat(300), Int.max_value(), beam_width: 8)
  expect candidates.size == 8
  expect candidates.all(candidate => candidate.alignment.size == 300)
}

test "by default there are 5 candidates from a beam of 32, whose shares add up to one" {
  model = learn(pairs_of("a=x,a=y,a=z"))
  expect model.suggest("aaaaaa").size == 5
  shares = model.suggest("aaaaaa", 100)
    .filter_map(each => if each.basis is :predicted(share) { share } else { none })
  expect shares.size == 32 and (shares.sum() - 1.0).abs() < 1e-9
}
