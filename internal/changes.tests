import ../tests/notation { aligned }
import ./edges { words_of }
import ./respelled { respelled_rows }
import ./search { Speller }

const one_word = ["a=а|n=н", "n=н|a=а|n=н", "b=б|a=а|n=н", "n=н|a=а|b=б", "n=н|a=я"]

// Whether these rows, and the one-word ones, bear out the first word's ending in this name.
fn is_borne_out(rows: [Str], name: Str, alone: Str, doubtful: [Str] = []) -> Bool {
  require words_of(aligned(name), Separators(" —")).first()?.text == name_of(aligned(alone))

  alignments = one_word.map(aligned) + rows.map(aligned)
  speller = Speller(Set.of(alignments.flat_map(each => each)).keys(), alignments)
  separators = Separators(" —")
  word = words_of(aligned(name), separators)[0]
  respelled = respelled_rows(alignments, doubtful.map(aligned), separators, speller)
  Changes(respelled, separators).bear_out(word, word.edges[0], aligned(alone), separators)
}

const dropped = "b=б|a=а|n=| = |a=а|n=н"
const also_dropped = "a=а|n=| = |a=а|n=н"

test "one row bears a change out for its own word, and two for any word" {
  expect is_borne_out([dropped], "b=б|a=а|n=| = ", "b=б|a=а|n=н")
  expect not is_borne_out([dropped], "b=б|n=| = ", "b=б|n=н")
  expect is_borne_out([dropped, also_dropped], "b=б|n=| = ", "b=б|n=н")
}

test "they don't bear out another change, or one beside another separator" {
  expect not is_borne_out([dropped, also_dropped], "n=н|b=| = ", "n=н|b=б")
  expect not is_borne_out([dropped, also_dropped], "b=б|n=|—=—", "b=б|n=н")
}

test "a row counts once, however many of its words have the change" {
  expect not is_borne_out(["b=б|a=а|n=| = |{also_dropped}"], "b=б|n=| = ", "b=б|n=н")
}

test "a word with one of its recorded spellings shows nothing" {
  rows = ["n=н|a=а", "n=н|a=я| = |a=а|n=н", "n=н|a=я| = |b=б|a=а|n=н"]
  expect not is_borne_out(rows, "b=б|a=я| = ", "b=б|a=а")
}

test "nor does one that's spelled as its own row is, even if that's flagged" {
  rows = [dropped, also_dropped]
  expect not is_borne_out(rows, "b=б|n=| = ", "b=б|n=н", doubtful: ["b=б|a=а|n="])
}

test "nor does a row that's aligned across its words, if they're spelled as they are alone" {
  rows = ["b=б|a=а|n=| =|a=н а|n=н", "a=а|n=| =|a=н а|n=н"]
  expect not is_borne_out(rows, "b=б|n=| = ", "b=б|n=н")
}
