test "a character looks blank just if it leaves no visible word" {
  for code in 0..=0x10_ffff {
    char = Char.of(u32(code)) else continue
    expect looks_blank("{char}") == visible_words("{char}").is_empty()
  }
}
