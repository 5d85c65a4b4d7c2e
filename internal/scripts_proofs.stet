// Terms and lemmas that tie the code in scripts.stet to the rule in script_rule.stet.

part of scripts

// The pairs come from a Set, which holds fewer than this. With the number of characters that there
// are, that keeps the votes from overflowing.
const set_capacity = 1 << 32
const code_points = 0x110000

spec fn whole_pairs(sides: [Sides]) -> [Pair] { sides.map(each => each.pair) }

spec fn uses_of(uses: Map<Char, Uses>, character: Char) -> Uses { uses.get(character) else Uses {} }

spec fn are_uses_in(pairs: [Pair], uses: Map<Char, Uses>) -> Bool {
  every character: Char {
    each = uses_of(uses, character)
    each.source_only == rule.times_only_in(:source, pairs, character)
      and each.target_only == rule.times_only_in(:target, pairs, character)
      and each.both == rule.times_in_both(pairs, character)
      and uses.has(character) == (each.source_only + each.target_only + each.both > 0)
  }
}

// Whether `now` is `was` with one more use of each of these characters.
spec fn are_raised(
  was: Map<Char, Uses>,
  now: Map<Char, Uses>,
  source_only: [Char],
  target_only: [Char],
  both: [Char],
) -> Bool {
  every character: Char {
    (before, after) = (uses_of(was, character), uses_of(now, character))
    after.source_only == before.source_only + Int(source_only.has(character))
      and after.target_only == before.target_only + Int(target_only.has(character))
      and after.both == before.both + Int(both.has(character))
      and now.has(character)
        == (was.has(character)
          or source_only.has(character)
          or target_only.has(character)
          or both.has(character))
  }
}

spec fn are_letters(letters: Set<Char>, side: Side, voters: [Pair]) -> Bool {
  every character: Char {
    letters.has(character) == rule.is_letter_of(side, voters, character)
  }
}

proof fn are_few(characters: [Char]) {
  require has_no_repeats(characters)
  claim characters.size <= code_points

  pigeonhole_in_range(characters, character => Int(character), 0, code_points)
}

proof fn counted_sides(sides: [Sides], pairs: [Pair]) {
  claim whole_pairs(sides.filter(each => rule.is_counted(each.pair, pairs)))
    == whole_pairs(sides).filter(pair => rule.is_counted(pair, pairs))
}

proof fn sums_agree(side: Side, alone: [Char], pair: Pair, pairs: [Pair]) {
  require has_no_repeats(alone)
  require every character: Char {
    alone.has(character) == rule.has_only_in(side, pair, character)
  }

  claim alone.size == rule.only_in(side, pair).size <= code_points
  claim alone.sum(character => rule.lean(side, pairs, character)) - alone.size
    == rule.agreement(side, pair, pairs)
  claim alone.sum(character => rule.lean(:target, pairs, character))
    == -alone.sum(character => rule.lean(:source, pairs, character))

  are_few(alone)
  same_members_are_a_permutation(alone, rule.only_in(side, pair))
}

proof fn weights_agree(side: Side, characters: [Char], census: Census) {
  require characters == census.uses.keys()
  claim characters.size <= code_points
  claim rule.is_a_script(side, census.pairs)
    == (characters.sum(character => rule.weight(side, census.pairs, character)) > 0)

  alphabet = rule.alphabet(census.pairs)
  are_few(characters)
  prove every character: Char { alphabet.has(character) == census.uses.has(character) } by {
    rule.alphabet_has(census.pairs, character)
  }

  same_members_are_a_permutation(characters, alphabet)
  permutation_sum(characters, alphabet, character => rule.weight(side, census.pairs, character))
}
