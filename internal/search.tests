import ./pieces { spelling_of }

// With so few pieces, a name has many alignments, and some of them have the same spelling.
table Kind | source: Str | target: Str {
  a_x      | "a"         | "x"
  a_xy     | "a"         | "xy"
  a_silent | "a"         | ""
  b_y      | "é"         | "y"
  b_x      | "é"         | "x"
  b_silent | "é"         | ""
  ab_x     | "aé"        | "x"
  bba_z    | "ééa"       | "ж"
}

type Name = List<Bool> where 1 <= it.size <= 5

fn speller_of(training: [List<Kind>]) -> Speller {
  alignments = training.map(kinds => kinds.map(kind => piece_of(kind)))
  Speller(Set.of(alignments.flat_map(alignment => alignment)).keys(), alignments)
}

fn piece_of(kind: Kind) -> Piece { Piece { source: kind.source, target: kind.target } }

fn text_of(name: Name) -> Text {
  name.map(is_a => if is_a { "a" } else { "é" }).join("")
}

// Tries every alignment of `rest`, and adds up each spelling's probability.
fn try_all(speller: Speller, rest: Str, state: State) -> Map<Text, F64> {
  if rest.is_empty() {
    return Map.of_pairs([("", speller.contexts.end_probability(state))])
  }

  var totals = Map<Text, F64>()
  for number, piece in speller.pieces {
    after = rest.strip_prefix(piece.source) else continue
    step = speller.contexts.step(state, number)
    for ending, probability in try_all(speller, after, step.next) {
      totals.get_or_insert(piece.target + ending, 0.0) += step.probability * probability
    }
  }

  totals
}

test "a wide beam finds what trying every alignment does" (training: List<List<Kind>>, name: Name) {
  speller = speller_of(training)
  var expected = try_all(speller, text_of(name), context.start)
  if expected.is_empty() {
    expect speller.search(text_of(name), 1000) fails Stuck { .. }
    return
  }

  _ = expected.swap_remove("")
  found = speller.search(text_of(name), 1000)
  expect found.map(each => spelling_of(each.alignment)).sorted() == expected.keys().sorted()
  expect found.map(each => -each.share).is_sorted()
  for Found { alignment, share } in found {
    expect (share - expected[spelling_of(alignment)] / expected.values().sum()).abs() < 1e-9
  }
}

test "a narrow beam finds a spelling if there is one" (training: List<List<Kind>>, name: Name) {
  (speller, width) = (speller_of(training), each(1, 3))
  possible = try_all(speller, text_of(name), context.start)
  if possible.is_empty() { return }
  found = speller.search(text_of(name), width)
  expect found.size <= width
  expect found.is_empty() == (possible.keys() == [""])
  expect found.all(each => each.alignment.map(piece => piece.source).join("") == text_of(name))
}

test "a likely silence doesn't crowd out the only spelling" {
  speller = speller_of([[:a_silent, :b_silent], [:a_silent, :b_silent], [:b_silent, :a_x]])
  expect speller.search("aé", 1).map(each => spelling_of(each.alignment)) == ["x"]
}

test "it says where it got stuck" {
  expect speller_of([[:a_x, :ab_x]]).search("aaééa", 5) fails Stuck { offset: 4 }
}

test "a piece that no alignment had is a last resort" {
  speller = Speller([piece_of(:a_xy), piece_of(:a_x), piece_of(:b_y)], [[piece_of(:a_x)]])
  found = speller.search("aé", 5)
  expect found.map(each => spelling_of(each.alignment)) == ["xy", "xyy"]
  expect found[1].share < 0.001
}

test "a beam holds at most one silent partial beyond its width" (
  training: List<List<Kind>>,
  name: Name,
) {
  width = each(1, 3)
  beams = speller_of(training).beams(text_of(name).repeat(4).bytes, width)
  expect beams.all(beam => beam.size <= width + 1)
}

test "a barred piece is only kept from where it's barred" {
  speller = speller_of([[:a_x, :a_x], [:a_xy, :b_y]])
  setting = Setting { barred: Map.of_pairs([(1, [piece_of(:a_x)]), (4, [piece_of(:b_y)])]) }
  expect speller.search("aa", 5, setting).map(each => spelling_of(each.alignment)).sorted()
    == ["xyx", "xyxy"]
  expect speller.search("aaé", 5, setting) fails Stuck { offset: 2 }
}

test "a stretch may be allowed to be silent" {
  speller = speller_of([[:a_silent, :b_y]])
  expect speller.search("aa", 5).is_empty()
  expect speller.search("aa", 5, Setting { may_be_silent: true }).map(each => each.alignment)
    == [[piece_of(:a_silent), piece_of(:a_silent)]]
}

test "the pieces on each side of a stretch decide how it's spelled" {
  speller = speller_of([[:b_x, :a_x], [:b_y, :a_xy], [:a_x, :b_y, :b_y], [:a_xy, :b_x, :b_x]])
  (neighbor, if_before, if_after) = each((Kind.b_x, "x", "xy"), (Kind.b_y, "xy", "x"))
  pieces = [piece_of(neighbor)]
  expect spelling_of(speller.search("a", 5, Setting { before: pieces })[0].alignment) == if_before
  expect spelling_of(speller.search("a", 5, Setting { after: pieces })[0].alignment) == if_after
}
