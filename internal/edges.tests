import ../tests/notation { aligned }

fn words(written: Str) -> List<Word> { words_of(aligned(written), Separators(" —")) }

test "each word gets its pieces' targets, and an edge for each separator beside it" {
  found = words("é=е|n =н-|a=а|—b=б|—=и")
  expect found.map(word => "{word.text}={word.targets.join("")}") == ["én=ен", "a=а", "b=би"]
  expect found[0].edges == [Edge { side: :ending, separator: ' ', is_in_group: true }]
  expect found[2].edges == [
    Edge { side: :beginning, separator: '—', is_in_group: true },
    Edge { side: :ending, separator: '—', is_in_group: false, added: "и" },
  ]

  expect words("a=а|b=б").is_empty()
}

test "a separator's letters go to the word that they're against, and not those between breaks" {
  found = words("a=а| =с-и-д|b=б| =-| =т |c=ц")
  expect found.map(word => word.spelling()) == ["ас", "дбт", "ц"]
}

// The changes at the beginning and the ending of a word that has a space on each side.
fn changes_from(alone: Str, beside: Str) -> List<Text> {
  require name_of(aligned(alone)) == name_of(aligned(beside)), not name_of(aligned(alone)).has(' ')

  word = words(" = |{beside}| = ")[0]
  word.edges
    .filter_map(edge => word.change(edge, aligned(alone), Separators(" ")))
    .map(change => "{Text.from_chars(change.from)}>{Text.from_chars(change.to)}")
}

test "a change is read from the edge to the nearest letter that differs" {
  expect changes_from("e=э|m=м|y=ий", "e=е|m=м|y=ы") == ["э>е", "йи>ы"]
  expect changes_from("r=р|i=и|a=я", "r=р|i=ь|a=я") == ["ри>рь", "яи>яь"]
  expect changes_from("a=а|n=н", "a=а|n=нъ")[1] == ">ъ"
  expect changes_from("i=и|a=я", "ia=ия").is_empty()
}

const one_word = ["a=а|n=н", "n=н|a=а|n=н", "b=б|a=а|n=н", "n=н|a=а|b=б", "n=н|a=я"]

// Whether these rows, and the one-word ones, bear out the first word's ending in this name.
fn is_borne_out(rows: [Str], name: Str, alone: Str, doubtful: [Str] = []) -> Bool {
  require words(name).first()?.text == name_of(aligned(alone))

  alignments = one_word.map(aligned) + rows.map(aligned)
  speller = Speller(Set.of(alignments.flat_map(each => each)).keys(), alignments)
  (word, separators) = (words(name)[0], Separators(" —"))
  Changes(alignments, doubtful.map(aligned), separators, speller, Lettered(alignments, separators))
    .bear_out(word, word.edges[0], aligned(alone), separators)
}

const dropped = "b=б|a=а|n=| = |a=а|n=н"
const also_dropped = "a=а|n=| = |a=а|n=н"

test "one row bears a change out for its own word, and two for any word" {
  expect is_borne_out([dropped], "b=б|a=а|n=| = ", "b=б|a=а|n=н")
  expect not is_borne_out([dropped], "b=б|n=| = ", "b=б|n=н")
  expect is_borne_out([dropped, also_dropped], "b=б|n=| = ", "b=б|n=н")
}

test "they don't bear out another change, or one beside another separator" {
  expect not is_borne_out([dropped, also_dropped], "n=н|b=| = ", "n=н|b=б")
  expect not is_borne_out([dropped, also_dropped], "b=б|n=|—=—", "b=б|n=н")
}

test "a row counts once, however many of its words have the change" {
  expect not is_borne_out(["b=б|a=а|n=| = |{also_dropped}"], "b=б|n=| = ", "b=б|n=н")
}

test "a word with one of its recorded spellings shows nothing" {
  rows = ["n=н|a=а", "n=н|a=я| = |a=а|n=н", "n=н|a=я| = |b=б|a=а|n=н"]
  expect not is_borne_out(rows, "b=б|a=я| = ", "b=б|a=а")
}

test "nor does one that's spelled as its own row is, even if that's flagged" {
  rows = [dropped, also_dropped]
  expect not is_borne_out(rows, "b=б|n=| = ", "b=б|n=н", doubtful: ["b=б|a=а|n="])
}

test "nor does a row that's aligned across its words, if they're spelled as they are alone" {
  rows = ["b=б|a=а|n=| =|a=н а|n=н", "a=а|n=| =|a=н а|n=н"]
  expect not is_borne_out(rows, "b=б|n=| = ", "b=б|n=н")
}
