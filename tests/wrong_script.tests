// Tests on lists in which some rows were swapped, or had one column copied into the other.

import translit { Options, Pair }
import ./helpers { Row, best, demo_pairs, flagged, good_pairs, lines }
import ./notation { pairs_of, swapped }

fn copied(name: Str) -> Pair { Pair { source: name, target: name } }

const three_swapped = "инна=inna,карина=karina,романов=romanov"

test "five copied rows are flagged, and only spell their own names" {
  copies = "martin daniel diana robert simon".words().map(copied)
  model = translit.learn(demo_pairs() + copies)
  expect flagged(model) == [61, 121] + lines(155, 159)
  expect best(model, "danilov") == "данилов"
  expect best(model, "roberta") == "роберта"
  expect best(model, "robert") == "robert" and model.suggest("robert")[0].basis == :recorded(1)
}

test "three swapped rows are flagged, and so is the one that was there" {
  expect flagged(translit.learn(demo_pairs() + pairs_of(three_swapped))) == [61, 121, 155, 156, 157]
}

test "fourteen copied rows are flagged" {
  var pairs = demo_pairs()
  for edit pair in pairs[..14] { pair = copied(pair.source) }
  model = translit.learn(pairs)
  expect flagged(model) == lines(1, 14) + [61, 121]
  expect best(model, "alisa") == "алиса"
  expect best(model, "antonov") == "антонов"
}

test "fourteen swapped rows are flagged" {
  var pairs = demo_pairs()
  for edit pair in pairs[..14] { pair = swapped(pair) }
  expect flagged(translit.learn(pairs)) == lines(1, 14) + [61, 121]
}

test "swapped rows are flagged in a list from Cyrillic to Latin" {
  found = flagged(translit.learn((demo_pairs() + pairs_of(three_swapped)).map(swapped)))
  expect [121, 155, 156, 157].all(line => found.has(line))
}

test "both sides may share spaces, hyphens and digits" {
  added = "anna-maria=анна-мария,ivan petrov=иван петров,orlov-2=орлов-2,popov-2=попов-2"
  model = translit.learn(demo_pairs() + pairs_of(added))
  expect flagged(model) == [61, 121]
  expect best(model, "anna-vera") == "анна-вера"
}

test "a wrong row counts once however often it's given, and is reported as any suspect is" {
  numbered = pairs_of("ki 19=ки 19,mo 91=мо 91")
  model = translit.learn(demo_pairs() + List.filled(200, copied("li 1990")) + numbered)
  expect flagged(model) == [61, 121] + lines(155, 354)
  suspect = model.suspects().first_where(each => each.rows.size == 200) else panic("it's flagged")
  expect suspect.fit.is_finite() and suspect.odd_pieces == suspect.alignment
  expect suspect.alignment.all(piece => model.correspondences().has(piece))
}

test "in a tie the earlier recorded spelling comes first, even if it's in the wrong script" {
  expect best(translit.learn([copied("anna")] + demo_pairs()), "anna") == "anna"
  expect best(translit.learn(demo_pairs() + [copied("anna")]), "anna") == "анна"
}

test "in one script, many names may be the same on both sides" {
  pairs = good_pairs().map(pair => Pair {
    source: pair.source,
    target: pair.source.replace("kh", "ch").replace("v", "w"),
  })

  expect pairs.count(pair => pair.source == pair.target) == 86
  model = translit.learn(pairs)
  expect flagged(model) == []
  expect best(model, "volkhov") == "wolchow"
}

// The last two have a character for every two letters, so most of their characters are rare.
type Script = latin | cyrillic | han | hangul

fn written(pair: Pair, script: Script) -> Text {
  match script {
    :latin => pair.source
    :cyrillic => pair.target
    :han => in_syllables(pair.target, 0x4E00)
    :hangul => in_syllables(pair.source, 0xAC00)
  }
}

fn in_syllables(name: Str, first_code: Int) -> Text {
  var spelling = ""
  for letters in name.char_list().chunks(2) {
    var number = 0
    for letter in letters { number = number * 64 + Int(letter) % 64 }
    spelling.push_char(Char.of(u32(first_code + number)) else panic("these are all characters"))
  }

  spelling
}

// What both sides of every row end with.
type Ending = nothing | number | date

fn with_ending(pair: Pair, ending: Ending, row: Size) -> Pair {
  end = match ending {
    :nothing => ""
    :number => " {row % 7}"
    :date => " {1800 + row}-{row % 12 + 1}-{row % 28 + 1}"
  }

  Pair { source: pair.source + end, target: pair.target + end }
}

type Fault = swap | copy_source | copy_target

// A list of the demo's names, of which up to a tenth are spoiled.
type Merged { from: Script, to: Script, ending: Ending, faults: List<(Row, Fault)> }
  where from != to and faults.size <= 14

// Returns the rows that are left as they were, and those that are spoiled.
fn Merged.rows(self) -> (List<Pair>, List<Pair>) {
  faults = Map.of(@faults, ((row, fault)) => (Int(row), fault))
  var good = List<Pair>(), wrong = List<Pair>()
  for row, name in good_pairs() {
    pair = Pair { source: written(name, @from), target: written(name, @to) }
    match faults.get(row) {
      none => good.push(with_ending(pair, @ending, row))
      some(:swap) => wrong.push(with_ending(swapped(pair), @ending, row))
      some(:copy_source) => wrong.push(with_ending(copied(pair.source), @ending, row))
      some(:copy_target) => wrong.push(with_ending(copied(pair.target), @ending, row))
    }
  }

  // A row with none of the good rows' letters could be anything, even a number. See README.md.
  letters = Set.of(good.flat_map(letters_of))
  (good, wrong.filter(pair => letters_of(pair).any(letter => letters.has(letter))))
}

fn letters_of(pair: Pair) -> List<Char> {
  (pair.source + pair.target).char_list().filter(character => Int(character) >= Int('a'))
}

// The alignments' quality doesn't matter to the tests that draw their lists.
const quick = Options { max_group: 2, rounds: 1 }

test "between any two scripts, wrong rows are flagged and change no other flag" (list: Merged) {
  set_time_limit(120s)
  (good, wrong) = list.rows()
  expect flagged(translit.learn(good + wrong, quick))
    == flagged(translit.learn(good, quick)) + lines(good.size + 1, good.size + wrong.size)
}

test "swapped rows with similar names don't outvote the good rows on their rare characters" {
  faults = [0, 1, 2, 3, 4, 8, 11].map(row => (Row(row), Fault.swap))
  (good, wrong) = Merged { from: :hangul, to: :han, ending: :date, faults }.rows()
  expect flagged(translit.learn(good + wrong, quick)) == lines(146, 152)
}

// The demo's names are partly in order, so neighbors share characters that no other row has.
test "a swapped block of neighboring rows is flagged, wherever it is" {
  set_time_limit(120s)
  (first, count) = (each(0..=138), each(7, 14))
  faults = List.filled_by(count, i => (Row(first + i), Fault.swap))
  (good, wrong) = Merged { from: :hangul, to: :han, ending: :number, faults }.rows()
  found = flagged(translit.learn(good + wrong, quick))
  expect lines(good.size + 1, good.size + wrong.size).all(line => found.has(line))
}

// "joe" is flagged too, since no other good row has a "j".
test "a copied row doesn't spell a letter that one good row has" {
  model = translit.learn(pairs_of("john=john,jim=jim") + demo_pairs() + pairs_of("joe=джо"))
  expect best(model, "jana") == "джана"
}

test "a copied row is the last resort for a letter that only it has" {
  model = translit.learn(demo_pairs() + pairs_of("john=john,jim=jim,martin=martin"))
  expect best(model, "jana") == "jана"
}

test "wrong rows change no spelling of a new name that the good rows can spell" (list: Merged) {
  set_time_limit(120s)
  (good, wrong) = list.rows()
  (clean, merged) = (translit.learn(good, quick), translit.learn(wrong + good, quick))

  // These names are made of the wrong rows' characters, and no row records them.
  for pair in wrong {
    for side in [pair.source, pair.target] {
      name = side + side
      expected = clean.suggest(name, beam_width: 4) catch _ { continue }
      found = merged.suggest(name, beam_width: 4)
      expect found.map(each => each.spelling) == expected.map(each => each.spelling)
    }
  }
}

test "a wrong row's groups keep to the limit too" {
  wrong = pairs_of("щи=shchi,борщ=borshch,zhukov=zhukov")
  pairs = (demo_pairs() + wrong).map(swapped)
  model = translit.learn(pairs, Options { max_group: 1 })
  expect lines(155, 157).all(line => flagged(model).has(line))
  expect model.correspondences().all(piece => piece.source.char_count() == 1)
}
