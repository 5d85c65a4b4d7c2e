test "for every character, folding forgets case, and putting capitals back changes nothing else" {
  for code in 0..=0x1_ffff {
    character = Char.of(u32(code)) else continue
    small = folded_char(character)
    expect folded_char(small) == small and folded_char(unicode.lower_char(character)) == small

    // Unicode makes "I" the capital of "ı", but folds it to "i".
    if character == 'ı' { continue }
    expect folded_char(unicode.upper_char(character)) == small
    for written in [capital(small), initial(small)] {
      expect unicode.fold_full(written) == unicode.fold_full("{small}")
    }
  }
}
