// Finds the characters that a list keeps as they are, such as spaces, hyphens and digits.

import ./pieces { Pair }

// Each character is a text of its own, as it would be in a piece.
pub type Kept { characters: Set<Text> }

// A character is kept if at least three quarters of the sources that have it have it in their
// target.
pub fn Kept.new(pairs: [Pair]) -> Kept {
  var balances = Map<Char, F64>()
  for pair in pairs {
    target = Set.of(pair.target.char_list())
    for character in Set.of(pair.source.char_list()) {
      balances.get_or_insert(character, 0.0) += if target.has(character) { 1.0 } else { -3.0 }
    }
  }

  balances.retain((_, balance) => balance >= 0.0)
  Kept { characters: Set.of(balances.keys().map(character => "{character}")) }
}

// Whether these groups are one of the kept characters, standing for itself.
pub fn Kept.has(self, source: Str, target: Str) -> Bool {
  source == target and @characters.has(source)
}
