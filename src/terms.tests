test "i, ı, I and İ are one letter" {
  expect Term.of(each("ı", "I", "İ", "i\u{307}")) == Term.of("i")
}

test "a letter with a stroke isn't the plain letter, and punctuation counts" {
  (one, other) = each(("ø", "o"), ("Đ", "D"), ("fire-party", "fire party"), ("が", "か"))
  expect Term.of(one) != Term.of(other)
}

test "no character's case or normal form matters" {
  for code in 0..0x20000 {
    char = Char.of(u32(code)) else continue
    written = "{char}"
    for other in [unicode.upper(written), unicode.lower(written), unicode.nfd(written)] {
      if other != written { expect Term.of(other) == Term.of(written) }
    }
  }
}

test "whatever matches as a name does matches as a term" (written: Text) {
  expect Term.of(unicode.name_key(written)) == Term.of(written)
}
