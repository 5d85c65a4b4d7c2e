// Finds the pairs that are in the wrong script, such as swapped and copied rows.
//
// The fit can't, since a few such pairs bear each other out. Nothing is known about scripts here.
// The pairs vote on which characters are each column's letters.

import ./pieces { Pair }

// A pair's different characters, by which of its sides have them.
type Sides { source_only: List<Char>, target_only: List<Char>, both: List<Char> }

fn Sides.new(pair: Pair) -> Sides {
  (source, target) = (Set.of(pair.source.char_list()), Set.of(pair.target.char_list()))
  Sides {
    source_only: source.difference(target).keys(),
    target_only: target.difference(source).keys(),
    both: source.intersection(target).keys(),
  }
}

// How many pairs have a character, by which of their sides have it.
type Uses { source_only: Size = 0, target_only: Size = 0, both: Size = 0 }

fn census(pairs: [Sides]) -> Map<Char, Uses> {
  var uses = Map<Char, Uses>()
  for pair in pairs {
    for character in pair.source_only { uses.get_or_insert(character, Uses {}).source_only += 1 }
    for character in pair.target_only { uses.get_or_insert(character, Uses {}).target_only += 1 }
    for character in pair.both { uses.get_or_insert(character, Uses {}).both += 1 }
  }

  uses
}

// Returns those of these different pairs that are in the wrong script. There are none unless the
// list is plainly between two scripts.
pub fn misplaced(pairs: [Pair]) -> Set<Pair> {
  sides = pairs.map(pair => Sides(pair))
  all_uses = census(sides)
  voters = sides.filter(pair => pair.may_vote(all_uses))
  uses = census(voters)
  (source, target) = (Column(uses, :source, voters.size), Column(uses, :target, voters.size))
  if not (source.is_a_script and target.is_a_script) { return Set() }

  var wrong = Set<Pair>()
  for i, pair in sides {
    if is_wrong(pair.source_only, pair.both, source.letters, target.letters)
        or is_wrong(pair.target_only, pair.both, target.letters, source.letters) {
      wrong.add(pairs[i])
    }
  }

  // With more than this, it's too close to tell which rows are the wrong ones.
  if 3 * wrong.size > voters.size { Set() } else { wrong }
}

// A copy has no vote, and nor has a pair whose characters the others mostly have the other way
// round. In a script with thousands of characters, those could outvote a rare one's good pairs.
fn Sides.may_vote(self, uses: Map<Char, Uses>) -> Bool {
  one_sided = @source_only.size + @target_only.size
  agreement = @source_only.sum(character => uses[character].lean())
    - @target_only.sum(character => uses[character].lean())

  // The pair agrees with itself once for each of those characters, which doesn't count.
  one_sided > 0 and agreement >= one_sided
}

fn Uses.lean(self) -> Int { @source_only - @target_only }

type Side = source | target

type Column {
  // The characters that are only in this column, in three quarters of the voters that have them.
  letters: Set<Char>,
  // Whether they make up most of the column. Between two spellings in one script, they don't.
  is_a_script: Bool,
}

fn Column.new(uses: Map<Char, Uses>, side: Side, voters: Size) -> Column {
  var letters = Set<Char>(), balance = 0
  for character, each in uses {
    (here, there) = match side {
      :source => (each.source_only, each.target_only)
      :target => (each.target_only, each.source_only)
    }

    // Without a ceiling, the spaces and digits of a list of addresses could outweigh an alphabet.
    weight = min(here + each.both, voters.ceil_div(10))
    if here >= 3 * (there + each.both) {
      letters.add(character)
      balance += weight
    } else {
      balance -= weight
    }
  }

  Column { letters, is_a_script: balance > 0 }
}

// Whether a side has a letter of the other column, and none of its own. What both sides have, such
// as a hyphen, doesn't count as its own.
fn is_wrong(alone: [Char], shared: [Char], own: Set<Char>, other: Set<Char>) -> Bool {
  (alone + shared).any(character => other.has(character))
    and not alone.any(character => own.has(character))
}
