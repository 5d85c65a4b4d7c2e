// Tests on lists whose good rows have the same spaces, hyphens or digits on both sides.

import translit
import ./helpers { best, good_pairs, pairs_of }

test "a number that was only ever copied isn't changed" {
  numbered = pairs_of("arzamas-16=арзамас-16,omsk-47=омск-47,ufa-35=уфа-35")
  model = translit.learn(good_pairs() + numbered)
  expect best(model, "ufa-47") == "уфа-47"
  expect best(model, "omsk-3") == "омск-3"
}
