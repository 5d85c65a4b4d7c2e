// Tests on lists in which some rows pair a name with something unrelated.

import translit
import ./helpers { best, flagged, good_pairs, pairs_of }

test "a flagged pair doesn't spell a name that the good pairs can" {
  model = translit.learn(good_pairs() + pairs_of("manfred=юлия"))
  expect flagged(model) == [153]
  expect best(model, "alfred") == "алфред"
}
