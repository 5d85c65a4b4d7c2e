// Tests on lists in which some rows pair a name with something unrelated.

import translit { Pair }
import ./helpers { best, flagged, good_pairs, lines, pairs_of }

test "a flagged pair doesn't spell a name that the good pairs can" {
  model = translit.learn(good_pairs() + pairs_of("manfred=юлия"))
  expect flagged(model) == [153]
  expect best(model, "alfred") == "алфред"
}

const unlisted = "martin daniel diana robert simon marta lena katerina danilov antonov belov"

test "rows that all say \"unknown\" are flagged, and don't spell other names" {
  unknown = unlisted.words().map(name => Pair { source: name, target: "неизвестно" })
  model = translit.learn(good_pairs() + unknown)
  expect flagged(model) == lines(153, 163)
  expect best(model, "martina") == "мартина"
}

test "a mistake is still flagged when it's given for two forms of the name" {
  model = translit.learn(good_pairs() + pairs_of("vadim=людмила,vadima=людмила"))
  expect flagged(model) == [153, 154]
  expect best(model, "vadimov") == "вадимов"
}
