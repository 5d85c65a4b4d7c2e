// README.md's rule for rows in the wrong script, written for proofs. It shares no code with
// scripts.stet, which is proved to follow it. Each list here holds pairs that are all different.

import ./lists { different }
import ./pieces { Pair }

pub type Side = source | target

pub spec fn Side.other(self) -> Side {
  if self == :source { :target } else { :source }
}

pub spec fn characters(side: Side, pair: Pair) -> [Char] {
  if side == :source { pair.source.chars.remaining() } else { pair.target.chars.remaining() }
}

pub spec fn has_only_in(side: Side, pair: Pair, character: Char) -> Bool {
  characters(side, pair).has(character) and not characters(side.other(), pair).has(character)
}

pub spec fn has_in_both(pair: Pair, character: Char) -> Bool {
  characters(:source, pair).has(character) and characters(:target, pair).has(character)
}

pub spec fn times_only_in(side: Side, pairs: [Pair], character: Char) -> Int {
  pairs.count(pair => has_only_in(side, pair, character))
}

pub spec fn times_in_both(pairs: [Pair], character: Char) -> Int {
  pairs.count(pair => has_in_both(pair, character))
}

// The different characters that only this side of the pair has.
pub spec fn only_in(side: Side, pair: Pair) -> [Char] {
  different(characters(side, pair).filter(character => has_only_in(side, pair, character)))
}

// How many more pairs have the character only on this side than only on the other.
pub spec fn lean(side: Side, pairs: [Pair], character: Char) -> Int {
  times_only_in(side, pairs, character) - times_only_in(side.other(), pairs, character)
}

// How far the other pairs agree with this one about which characters belong on this side.
pub spec fn agreement(side: Side, pair: Pair, pairs: [Pair]) -> Int {
  only_in(side, pair).sum(character => lean(side, pairs, character)) - only_in(side, pair).size
}

// Copies aren't counted, and nor are pairs that run against the rest of the list.
pub spec fn is_counted(pair: Pair, pairs: [Pair]) -> Bool {
  only_in(:source, pair).size + only_in(:target, pair).size > 0
    and agreement(:source, pair, pairs) + agreement(:target, pair, pairs) >= 0
}

pub spec fn sifted(pairs: [Pair]) -> [Pair] { pairs.filter(pair => is_counted(pair, pairs)) }

// What's left is sifted again, until none of it runs against the rest.
pub spec fn counted(pairs: [Pair]) -> [Pair] {
  claim result.size <= pairs.size
  claim every pair in result { pairs.has(pair) }
  decreases pairs.size

  if sifted(pairs).size < pairs.size { counted(sifted(pairs)) } else { pairs }
}

// Whether the character is only in this column, in three quarters of the voters that have it.
pub spec fn is_letter_of(side: Side, voters: [Pair], character: Char) -> Bool {
  here = times_only_in(side, voters, character)
  all = here + times_only_in(side.other(), voters, character) + times_in_both(voters, character)
  all > 0 and 4 * here >= 3 * all
}

pub spec fn alphabet(pairs: [Pair]) -> [Char] {
  different(pairs.flat_map(pair => characters(:source, pair) + characters(:target, pair)))
}

pub proof fn alphabet_has(pairs: [Pair], character: Char) {
  claim alphabet(pairs).has(character)
    == (times_only_in(:source, pairs, character)
        + times_only_in(:target, pairs, character)
        + times_in_both(pairs, character)
      > 0)
}

// A character counts for or against a column once for each voter that has it there, up to a tenth
// of the voters.
pub spec fn weight(side: Side, voters: [Pair], character: Char) -> Int {
  uses = times_only_in(side, voters, character) + times_in_both(voters, character)
  capped = min(uses, voters.size.ceil_div(10))
  if is_letter_of(side, voters, character) { capped } else { -capped }
}

// Whether the column is mostly made of its own letters.
pub spec fn is_a_script(side: Side, voters: [Pair]) -> Bool {
  alphabet(voters).sum(character => weight(side, voters, character)) > 0
}

// Whether this side has letters of the other column, and none of its own.
pub spec fn is_wrong_in(side: Side, pair: Pair, voters: [Pair]) -> Bool {
  (any character in characters(side, pair) { is_letter_of(side.other(), voters, character) })
    and not any character in only_in(side, pair) { is_letter_of(side, voters, character) }
}

pub spec fn is_wrong(pair: Pair, voters: [Pair]) -> Bool {
  is_wrong_in(:source, pair, voters) or is_wrong_in(:target, pair, voters)
}

// The whole rule, with its limit.
pub spec fn is_misplaced(pair: Pair, pairs: [Pair]) -> Bool {
  opaque

  voters = counted(pairs)
  is_wrong(pair, voters)
    and is_a_script(:source, voters)
    and is_a_script(:target, voters)
    and 3 * pairs.count(each => is_wrong(each, voters)) <= voters.size
}
