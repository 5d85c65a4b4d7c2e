import ../tests/notation { aligned }

fn words(written: Str) -> List<Word> { words_of(aligned(written), Separators(" —")) }

test "each word gets its pieces' targets, and an edge for each separator beside it" {
  found = words("é=е|n =н-|a=а|—b=б|—=и")
  expect found.map(word => "{word.text}={word.targets.join("")}") == ["én=ен", "a=а", "b=би"]
  expect found[0].edges == [Edge { side: :ending, separator: ' ', is_in_group: true }]
  expect found[2].edges == [
    Edge { side: :beginning, separator: '—', is_in_group: true },
    Edge { side: :ending, separator: '—', is_in_group: false, added: "и" },
  ]

  expect words("a=а|b=б").is_empty()
}

test "a separator's letters go to the word that they're against, and not those between breaks" {
  found = words("a=а| =с-и-д|b=б| =-| =т |c=ц")
  expect found.map(word => word.spelling()) == ["ас", "дбт", "ц"]
}

// The changes at the beginning and the ending of a word that has a space on each side.
fn changes_from(alone: Str, beside: Str) -> List<Text> {
  require name_of(aligned(alone)) == name_of(aligned(beside)), not name_of(aligned(alone)).has(' ')

  word = words(" = |{beside}| = ")[0]
  word.edges
    .filter_map(edge => word.change(edge, aligned(alone), Separators(" ")))
    .map(change => "{Text.from_chars(change.from)}>{Text.from_chars(change.to)}")
}

test "a change is read from the edge to the nearest letter that differs" {
  expect changes_from("e=э|m=м|y=ий", "e=е|m=м|y=ы") == ["э>е", "йи>ы"]
  expect changes_from("r=р|i=и|a=я", "r=р|i=ь|a=я") == ["ри>рь", "яи>яь"]
  expect changes_from("a=а|n=н", "a=а|n=нъ")[1] == ">ъ"
  expect changes_from("i=и|a=я", "ia=ия").is_empty()
}
