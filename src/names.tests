test "names are the same whatever their case, their spaces or the way that an accent is typed" {
  expect key_of(each("ré 1", "RÉ 1", " Ré 1\t", "\u{a0}Ré 1\u{3000}", "Re\u{301} 1"))
    == key_of("Ré 1")
  expect key_of(each("Re 1", "Ré1", "Ré  1", "Ré 2")) != key_of("Ré 1")
}

test "trimming first never changes which names are the same" {
  for code in 0..0x10000 {
    char = Char.of(u32(code)) else continue
    for name in ["{char}", "{char}a{char}", " {char} ", "{char}\u{301}"] {
      expect Str(key_of(name)) == unicode.name_key(name)
    }
  }
}

test "a name has something to see, and no control characters" {
  expect is_valid(each("A", " A ", "\u{a0}Ré 1", `"Bay", 2`))
  expect not is_valid(each("", " ", "\u{a0}", "\u{200b}", "a\nb", "a\tb", "\u{85}a", "a\u{202e}"))
}
