import unicode
import ../tests/notation { pairs_in_table }

const names_file: [u8] = embed "../demo/names.tsv"

fn latin_and_cyrillic() -> Scripts {
  var side_of_letter = Map<Char, Side>()
  for letter in "abcdefghijklmnopqrstuvwxyz".chars { side_of_letter[letter] = :source }
  for letter in "абвгдеёжзийклмнопрстуфхцчшщъыьэюя".chars { side_of_letter[letter] = :target }
  Scripts { side_of_letter }
}

// A law whose conditions no real list met would prove nothing.
test "a real list with swapped and copied rows meets the law's conditions" {
  set_max_claim_steps(50_000_000)
  added = "anna-vera 2\tанна-вера 2\nинна\tinna\nджо\tjoe\nquentin\tquentin\nиван\tиван"
  pairs = pairs_in_table(unicode.lower(names_file.utf8_lossy() + added))
  claim latin_and_cyrillic().are_spoiled(pairs)
}
