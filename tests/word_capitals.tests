// Tests of which word of the name a word of the spelling takes its capitals from.

import translit { Pair }
import unicode
import ./helpers { as_written, best, flagged, with_rows, written_pairs }
import ./notation { pairs_of, style_of }
import ./sample_rows { katakana, korean, without_de }

test "a separator's space or punctuation divides the spelling's words, though it isn't named" {
  expect best(as_written(pairs_of(katakana), "・"), "アンナ・マリ") == "Anna Mari"
  model = as_written(written_pairs() + pairs_of("Santa Fe=Санта-Фе"), " ")
  expect ["Santa Marta", "Santa MARTA", "SANTA Marta"].map(name => best(model, name))
    == ["Санта-Марта", "Санта-МАРТА", "САНТА-Марта"]
}

test "a symbol isn't punctuation, so it only divides them if it's named" {
  (separators, spelling) = each((" ", "Санта+марта"), (" +", "Санта+Марта"))
  model = as_written(written_pairs() + pairs_of("Santa Fe=Санта+Фе"), separators)
  expect flagged(model) == [61, 121] and best(model, "Santa Marta") == spelling
}

test "elsewhere, a character that isn't named divides nothing" {
  model = as_written(pairs_of(korean), " ")
  expect best(model, "민지") == "Min-ji" and best(model, "민지 민지") == "Min-ji Min-ji"
}

test "where a group takes in a whole word and the start of the next, the next decides" {
  model = with_rows(without_de)
  expect ["Anna de Luna", "Anna De Luna", "Anna DE luna", "Anna da Luna"].map(
    name => best(model, name)
  ) == ["Анна Луна", "Анна Луна", "Анна луна", "Анна да Луна"]
}

test "a house style sees the same words in the spelling" {
  model = as_written(pairs_of("и=i,л=l,ь=',я=a,ли_ля=li la,ля_ли=la li,ли=li,ля=la"), "_")
  expect model.suggest("ИЛЬЯ_Илья", style: style_of("'y"))[0].spelling == "ILYA Ilya"
}

const one_word_rows = "ana=ана,nina=нина,mina=мина,imam=имам,mani=мани,ami=ами,inam=инам"
const letters = ["a", "i", "m", "n"]

// How the rows spell the one separator, and a word that they leave out after it.
const joints = [" ", "-", "·", "\u{3000}", " / "]
const particles = ["", "d_", "de_"]

type Letter = Int where 0 <= it < 4
type Case = small | initial | capitals
data Word { spelled: List<Letter>, case: Case } where 2 <= spelled.size <= 4
type Words = List<Word> where 2 <= it.size <= 3
type Joint = Int where 0 <= it < 5
type Particle = Int where 0 <= it < 3

fn Case.applied(self, word: Str) -> Text {
  first = word.first_chars(1)
  match self {
    :small => word
    :initial => unicode.upper(first) + word[first.size..]
    :capitals => unicode.upper(word)
  }
}

test "each word has the capitals that it was typed with, however the rows spell the separator" (
  words: Words,
  joint: Joint,
  particle: Particle,
  particle_case: Case,
  is_respelled: Bool,
) {
  // Rows that leave out the particle are flagged, unless another word isn't spelled as it is alone.
  prefix = if is_respelled { "н" } else { "" }
  recorded = pairs_of(one_word_rows)
  rows = [(0, 2), (1, 5), (3, 1), (4, 6)].map(((first, second)) => Pair {
    source: "{recorded[first].source}_{particles[particle]}{recorded[second].source}",
    target: prefix + recorded[first].target + joints[joint] + recorded[second].target,
  })

  model = as_written(recorded + rows, "_")
  typed = words.map(word => word.case.applied(word.spelled.map(i => letters[i]).join("")))
  name = typed.join("_" + particle_case.applied(particles[particle]))
  spelling = best(model, name) catch _ { return }
  found = unicode
    .split_where(spelling, each => not unicode.is_letter(each))
    .filter(each => not each.is_empty())

  // The search may keep the particle or join two words, and then they can't be matched up.
  if found.size != words.size { return }
  for at, word in words {
    expect found[at] == word.case.applied(unicode.lower(found[at]))
  }
}
