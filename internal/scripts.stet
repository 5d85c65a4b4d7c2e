// Finds the pairs that are in the wrong script, such as swapped and copied rows.
//
// The fit can't, since a few such pairs bear each other out. Nothing is known about scripts here.
// The pairs vote on which characters are each column's letters.

part scripts_proofs

import ./lists { has_no_repeats, same_members_are_a_permutation }
import ./pieces { Pair }
import ./script_rule as rule { Side }

// A pair's different characters, by which of its sides have them.
type Sides {
  pair: ProofOnly<Pair>,
  source_only: List<Char>,
  target_only: List<Char>,
  both: List<Char>,
}
  claim has_no_repeats(@source_only) and has_no_repeats(@target_only) and has_no_repeats(@both)
  claim every character: Char {
    @source_only.has(character) == rule.has_only_in(:source, @pair, character)
      and @target_only.has(character) == rule.has_only_in(:target, @pair, character)
      and @both.has(character) == rule.has_in_both(@pair, character)
  }

fn Sides.new(pair: Pair) -> Sides {
  claim result.pair == pair

  (source, target) = (Set.of(pair.source.char_list()), Set.of(pair.target.char_list()))
  Sides {
    pair: proof_only(pair),
    source_only: source.difference(target).keys(),
    target_only: target.difference(source).keys(),
    both: source.keys().filter(character => target.has(character)),
  }
}

// How many pairs have a character, by which of their sides have it.
type Uses { source_only: PairCount = 0, target_only: PairCount = 0, both: PairCount = 0 }
type PairCount = Int where 0 <= it <= set_capacity

type Census { pairs: ProofOnly<List<Pair>>, uses: Map<Char, Uses> }
  claim @pairs.size < set_capacity and are_uses_in(@pairs, @uses)

fn Census.new(sides: [Sides]) -> Census {
  proved require sides.size < set_capacity
  claim result.pairs == whole_pairs(sides)

  var uses = Map<Char, Uses>()
  for at, pair in sides {
    invariant are_uses_in(whole_pairs(sides)[..at], uses)

    pair.add_to(edit uses)
  }

  Census { pairs: proof_only(whole_pairs(sides)), uses }
}

fn Sides.add_to(self, edit uses: Map<Char, Uses>) {
  proved require every character: Char {
    each = uses_of(uses, character)
    max(each.source_only, max(each.target_only, each.both)) < set_capacity
  }

  claim are_raised(old uses, uses, @source_only, @target_only, @both)

  for at, character in @source_only {
    invariant are_raised(old uses, uses, @source_only[..at], [], [])

    uses.get_or_insert(character, Uses {}).source_only += 1
  }

  for at, character in @target_only {
    invariant are_raised(old uses, uses, @source_only, @target_only[..at], [])

    uses.get_or_insert(character, Uses {}).target_only += 1
  }

  for at, character in @both {
    invariant are_raised(old uses, uses, @source_only, @target_only, @both[..at])

    uses.get_or_insert(character, Uses {}).both += 1
  }
}

// Returns those of these different pairs that are in the wrong script. There are none unless the
// list is plainly between two scripts.
pub fn misplaced(pairs: [Pair]) -> Set<Pair> {
  proved require has_no_repeats(pairs), pairs.size < set_capacity
  claim every pair: Pair {
    result.has(pair) == (pairs.has(pair) and rule.is_misplaced(pair, pairs))
  }

  sides = pairs.map(pair => Sides(pair))
  prove whole_pairs(sides) == pairs
  voters = voters_among(sides)
  census = Census(voters)
  (source, target) = (Column(census, :source, voters.size), Column(census, :target, voters.size))
  if not (source.is_a_script and target.is_a_script) { return Set() }

  var wrong = Set<Pair>()
  for i, pair in sides {
    invariant every each: Pair {
      wrong.has(each) == (pairs[..i].has(each) and rule.is_wrong(each, census.pairs))
    }

    invariant wrong.size == pairs[..i].count(each => rule.is_wrong(each, census.pairs))

    if pair.is_wrong_in(:source, source.letters, target.letters, census.pairs)
        or pair.is_wrong_in(:target, target.letters, source.letters, census.pairs) {
      wrong.add(pairs[i])
    }
  }

  // With more than this, it's too close to tell which rows are the wrong ones.
  if 3 * wrong.size > voters.size { Set() } else { wrong }
}

// One sifting isn't enough, since a wrong pair can get through it with the support of others that
// don't.
fn voters_among(sides: [Sides]) -> List<Sides> {
  proved require sides.size < set_capacity
  claim whole_pairs(result) == rule.counted(whole_pairs(sides))

  var voters = copy sides
  loop {
    // Sifting doesn't change which pairs are counted in the end.
    invariant rule.counted(whole_pairs(voters)) == rule.counted(whole_pairs(sides))
    decreases voters.size

    left = sifted(voters)
    if left.size == voters.size { return voters }
    voters = left
  }
}

fn sifted(sides: [Sides]) -> List<Sides> {
  proved require sides.size < set_capacity
  claim whole_pairs(result) == rule.sifted(whole_pairs(sides)) and result.size <= sides.size

  census = Census(sides)
  voters = sides.filter(pair => pair.may_vote(census))
  proof counted_sides(sides, census.pairs)
  voters
}

// A copy has no vote, and nor has a pair whose characters the others mostly have the other way
// round. In a script with thousands of characters, those could outvote a rare one's good pairs.
fn Sides.may_vote(self, census: Census) -> Bool {
  claim result == rule.is_counted(@pair, census.pairs)

  proof sums_agree(:source, @source_only, @pair, census.pairs)
  proof sums_agree(:target, @target_only, @pair, census.pairs)
  one_sided = @source_only.size + @target_only.size
  agreement = census.lean(@source_only) - census.lean(@target_only)

  // The pair agrees with itself once for each of those characters, which doesn't count.
  one_sided > 0 and agreement >= one_sided
}

// How many more times these characters are only in a source than only in a target.
fn Census.lean(self, characters: [Char]) -> Int {
  proved require characters.size <= code_points
  claim result == characters.sum(character => rule.lean(:source, @pairs, character))
  claim result.abs() <= code_points * set_capacity

  var lean = 0
  for at, character in characters {
    invariant lean == characters[..at].sum(done => rule.lean(:source, @pairs, done))

    if @uses.get(character) is some(uses) { lean += uses.source_only - uses.target_only }
  }

  lean
}

type Column {
  // The characters that are only in this column, in three quarters of the voters that have them.
  letters: Set<Char>,
  // Whether they make up most of the column. Between two spellings in one script, they don't.
  is_a_script: Bool,
}

fn Column.new(census: Census, side: Side, voters: Size) -> Column {
  proved require voters == census.pairs.size
  claim are_letters(result.letters, side, census.pairs)
  claim result.is_a_script == rule.is_a_script(side, census.pairs)

  characters = census.uses.keys()
  proof weights_agree(side, characters, census)
  var letters = Set<Char>(), balance = 0
  for at, character in characters {
    invariant every other: Char {
      letters.has(other)
        == (characters[..at].has(other) and rule.is_letter_of(side, census.pairs, other))
    }

    invariant balance == characters[..at].sum(done => rule.weight(side, census.pairs, done))
    invariant -at * set_capacity <= balance <= at * set_capacity

    each = census.uses[character]
    (here, there) = match side {
      :source => (each.source_only, each.target_only)
      :target => (each.target_only, each.source_only)
    }

    // Without a ceiling, the spaces and digits of a list of addresses could outweigh an alphabet.
    weight = min(here + each.both, voters.ceil_div(10))
    if here >= 3 * (there + each.both) {
      letters.add(character)
      balance += weight
    } else {
      balance -= weight
    }
  }

  Column { letters, is_a_script: balance > 0 }
}

// Whether a side has a letter of the other column, and none of its own. What both sides have, such
// as a hyphen, doesn't count as its own.
fn Sides.is_wrong_in(
  self,
  side: Side,
  own: Set<Char>,
  other: Set<Char>,
  voters: ProofOnly<List<Pair>>,
) -> Bool {
  proved require are_letters(own, side, voters), are_letters(other, side.other(), voters)
  claim result == rule.is_wrong_in(side, @pair, voters)

  alone = if side == :source { @source_only } else { @target_only }
  prove every character: Char {
    rule.characters(side, @pair).has(character) == (alone.has(character) or @both.has(character))
      and rule.only_in(side, @pair).has(character) == alone.has(character)
  }

  (alone + @both).any(character => other.has(character))
    and not alone.any(character => own.has(character))
}
