// What the rule in script_rule.stet does for a user, stated without its votes and thresholds.

import ./pieces { Pair }
import ./script_rule as rule { Side, characters, has_in_both, has_only_in }

// Sharing characters never puts a pair in the wrong script. That takes a character of one side that
// another pair has only on the other side.
pub proof fn is_only_misplaced_if_contradicted(pair: Pair, pairs: [Pair]) {
  claim if rule.is_misplaced(pair, pairs) { is_contradicted(pair, pairs) }

  prove every side: Side {
    every character in characters(side, pair) {
      if rule.is_letter_of(side.other(), rule.counted(pairs), character) {
        is_contradicted(pair, pairs)
      }
    }
  } by {
    prove rule.times_only_in(side.other(), rule.counted(pairs), character) > 0
  }
}

pub spec fn is_contradicted(pair: Pair, pairs: [Pair]) -> Bool {
  any side: Side {
    any character in characters(side, pair) {
      any other in pairs { has_only_in(side.other(), other, character) }
    }
  }
}

// The true letters of two scripts, which the package is never told. Any other character, such as a
// space or a digit, is common to both.
pub data Scripts { side_of_letter: Map<Char, Side> }

pub spec fn Scripts.has(self, side: Side, character: Char) -> Bool {
  @side_of_letter.get(character) == side
}

// Whether the source script's letters are only on this side of the pair, the target script's are
// only on the other, and its common characters are on both.
pub spec fn Scripts.start_from(self, side: Side, pair: Pair) -> Bool {
  every character in characters(:source, pair) + characters(:target, pair) {
    (if has_only_in(side, pair, character) { @has(:source, character) })
      and (if has_only_in(side.other(), pair, character) { @has(:target, character) })
      and (if has_in_both(pair, character) { not @side_of_letter.has(character) })
  }
}

pub spec fn is_copy(pair: Pair) -> Bool { pair.source == pair.target }

pub spec fn Scripts.is_good(self, pair: Pair) -> Bool {
  opaque

  @start_from(:source, pair)
    and (any character in characters(:source, pair) { @has(:source, character) })
    and (any character in characters(:target, pair) { @has(:target, character) })
}

pub spec fn Scripts.is_swapped(self, pair: Pair) -> Bool { @start_from(:target, pair) }

pub spec fn Scripts.good(self, pairs: [Pair]) -> [Pair] {
  claim every pair in result { @is_good(pair) and pairs.has(pair) }

  pairs.filter(pair => @is_good(pair))
}

// Whether the pair has a letter that a good pair has.
pub spec fn Scripts.has_a_known_letter(self, pair: Pair, pairs: [Pair]) -> Bool {
  any side: Side {
    any character in characters(:source, pair) + characters(:target, pair) {
      rule.times_only_in(side, @good(pairs), character) > 0
    }
  }
}

// Whether the good pairs have no common characters, or else fewer kinds of them than of the letters
// that a tenth of those pairs have on this side.
pub spec fn Scripts.are_mostly_letters(self, side: Side, good: [Pair]) -> Bool {
  common = rule.alphabet(good).count(character => not @side_of_letter.has(character))
  frequent = rule.alphabet(good)
    .count(character => 10 * rule.times_only_in(side, good, character) >= good.size)
  common == 0 or common < frequent
}

// Whether these different pairs are a list between the two scripts, of which up to a quarter were
// swapped or copied.
pub spec fn Scripts.are_spoiled(self, pairs: [Pair]) -> Bool {
  good = @good(pairs)
  4 * good.size >= 3 * pairs.size
    and @are_mostly_letters(:source, good)
    and @are_mostly_letters(:target, good)
    and @explain(pairs)
}

// Whether each pair is good, or else is swapped or copied and has a known letter, and each letter
// that comes up more than once is more often in its own column than in the other.
pub spec fn Scripts.explain(self, pairs: [Pair]) -> Bool {
  (every pair in pairs {
    @is_good(pair) or ((@is_swapped(pair) or is_copy(pair)) and @has_a_known_letter(pair, pairs))
  })
    and every character, side in @side_of_letter {
      right = rule.times_only_in(side, pairs, character)
      wrong = rule.times_only_in(side.other(), pairs, character)
      right > wrong or right + wrong <= 1
    }
}

// In such a list, the rule finds every swapped or copied row, and no good one.
pub proof fn finds_just_the_spoiled_rows(scripts: Scripts, pairs: [Pair]) {
  require scripts.are_spoiled(pairs)
  claim every pair in pairs { rule.is_misplaced(pair, pairs) == not scripts.is_good(pair) }

  if pairs.is_empty() { return }
  good = scripts.good(pairs)
  prove every pair in pairs { rule.is_counted(pair, pairs) == scripts.is_good(pair) } by {
    if scripts.is_good(pair) {
      good_is_counted(scripts, pair, pairs)
    } else {
      spoiled_is_not_counted(scripts, pair, pairs)
    }
  }

  // So one sifting leaves the good pairs, and another leaves them all.
  prove rule.sifted(pairs) == good
  good_pairs_all_count(scripts, good)

  prove every pair in pairs { rule.is_wrong(pair, good) == not scripts.is_good(pair) } by {
    is_wrong_if_spoiled(scripts, pair, pairs)
  }

  prove pairs.count(pair => rule.is_wrong(pair, good)) == pairs.size - good.size

  // The rule doesn't stand aside, since the sources are in a script of their own.
  is_a_script(scripts, :source, good)

  // So are the targets.
  is_a_script(scripts, :target, good)
}

proof fn good_pairs_all_count(scripts: Scripts, good: [Pair]) {
  require every pair in good { scripts.is_good(pair) }
  claim rule.counted(good) == good

  prove every character, side in scripts.side_of_letter {
    rule.times_only_in(side.other(), good, character) == 0
  }

  prove every pair in good { rule.is_counted(pair, good) } by {
    good_is_counted(scripts, pair, good)
  }
}

proof fn good_is_counted(scripts: Scripts, pair: Pair, pairs: [Pair]) {
  require scripts.explain(pairs), pairs.has(pair), scripts.is_good(pair)
  claim rule.is_counted(pair, pairs)

  prove every side: Side { rule.agreement(side, pair, pairs) >= 0 } by {
    prove every character in rule.only_in(side, pair) {
      rule.lean(side, pairs, character) >= 1
    } by {
      prove has_only_in(side, pair, character)
      prove scripts.has(side, character) and rule.times_only_in(side, pairs, character) > 0
    }
  }
}

proof fn spoiled_is_not_counted(scripts: Scripts, pair: Pair, pairs: [Pair]) {
  require scripts.explain(pairs), pairs.has(pair), not scripts.is_good(pair)
  claim not rule.is_counted(pair, pairs)

  if is_copy(pair) { return }
  prove every side: Side {
    every character in rule.only_in(side, pair) { rule.lean(side, pairs, character) <= 1 }
  } by {
    prove has_only_in(side, pair, character)
    prove scripts.has(side.other(), character)
  }

  prove every side: Side { rule.agreement(side, pair, pairs) <= 0 }
  prove every side: Side {
    every character in characters(:source, pair) + characters(:target, pair) {
      if rule.times_only_in(side, scripts.good(pairs), character) > 0 {
        rule.agreement(side.other(), pair, pairs) < 0
      }
    }
  } by {
    letters_are_true(scripts, side, scripts.good(pairs), character)
    prove rule.times_only_in(side, pairs, character) > 0
    prove has_only_in(side.other(), pair, character)
    prove rule.only_in(side.other(), pair).has(character)
    prove rule.lean(side.other(), pairs, character) < 1
    sum_is_less(rule.only_in(side.other(), pair), each => rule.lean(side.other(), pairs, each))
  }
}

proof fn sum_is_less(items: [Char], amount: fn(Char) -> Int) {
  require every item in items { amount(item) <= 1 }
  claim items.sum(amount) <= items.size
  claim if any item in items { amount(item) < 1 } { items.sum(amount) < items.size }
}

proof fn letters_are_true(scripts: Scripts, side: Side, good: [Pair], character: Char) {
  require every pair in good { scripts.is_good(pair) }
  claim rule.is_letter_of(side, good, character) == (rule.times_only_in(side, good, character) > 0)
  claim if rule.is_letter_of(side, good, character) { scripts.has(side, character) }
  claim if scripts.side_of_letter.has(character) { rule.times_in_both(good, character) == 0 }

  prove every each: Side {
    rule.times_only_in(each, good, character) == 0 or scripts.has(each, character)
  }
}

proof fn is_wrong_if_spoiled(scripts: Scripts, pair: Pair, pairs: [Pair]) {
  require scripts.explain(pairs), pairs.has(pair)
  claim rule.is_wrong(pair, scripts.good(pairs)) == not scripts.is_good(pair)

  good = scripts.good(pairs)
  prove every side: Side {
    every character: Char {
      rule.is_letter_of(side, good, character) == (rule.times_only_in(side, good, character) > 0)
        and (scripts.has(side, character) or not rule.is_letter_of(side, good, character))
    }
  } by {
    letters_are_true(scripts, side, good, character)
  }

  if scripts.is_good(pair) {
    prove not rule.is_wrong_in(:source, pair, good)
    prove not rule.is_wrong_in(:target, pair, good)
  } else {
    prove every side: Side {
      every character in rule.only_in(side, pair) { not rule.is_letter_of(side, good, character) }
    } by {
      prove has_only_in(side, pair, character)
    }

    prove every side: Side {
      every character in characters(:source, pair) + characters(:target, pair) {
        if rule.is_letter_of(side, good, character) { rule.is_wrong_in(side.other(), pair, good) }
      }
    } by {
      prove characters(side.other(), pair).has(character)
    }
  }
}

proof fn is_a_script(scripts: Scripts, side: Side, good: [Pair]) {
  require good.size > 0, every pair in good { scripts.is_good(pair) }
  require scripts.are_mostly_letters(side, good)
  claim rule.is_a_script(side, good)

  (alphabet, cap) = (rule.alphabet(good), good.size.ceil_div(10))
  prove every character in alphabet {
    rule.weight(side, good, character)
      >= if 10 * rule.times_only_in(side, good, character) >= good.size {
        cap
      } else if scripts.side_of_letter.has(character) {
        Int(rule.times_only_in(side, good, character) > 0)
      } else {
        -cap
      }
  } by {
    letters_are_true(scripts, side, good, character)
  }

  prove every character in characters(side, good[0]) {
    if scripts.has(side, character) {
      alphabet.has(character) and rule.weight(side, good, character) > 0
    }
  } by {
    prove has_only_in(side, good[0], character)
    rule.alphabet_has(good, character)
  }

  outweighs(
    alphabet,
    cap,
    character => rule.weight(side, good, character),
    character => 10 * rule.times_only_in(side, good, character) >= good.size,
    character => not scripts.side_of_letter.has(character),
  )
}

proof fn outweighs(
  items: [Char],
  cap: Int,
  weight: fn(Char) -> Int,
  is_for: fn(Char) -> Bool,
  is_against: fn(Char) -> Bool,
) {
  require cap > 0
  require every item in items {
    weight(item) >= if is_for(item) { cap } else if is_against(item) { -cap } else { 0 }
  }

  claim items.sum(weight) >= cap * (items.count(is_for) - items.count(is_against))
  claim if items.count(is_against) == 0 and any item in items { weight(item) > 0 } {
    items.sum(weight) > 0
  }

  if items.size > 0 {
    outweighs(items[..items.size - 1], cap, weight, is_for, is_against)
  }
}
