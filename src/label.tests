test "a label has 1 to 40 characters" {
  size = each(0..=42)
  expect (Label.of("x".repeat(size)) is not none) == (1 <= size <= 40)
}

test "a label has only A to Z, digits, dots, dashes and underscores" {
  allowed = "ABCDEFGHIJKLMNOPQRSTUVWXYZabcdefghijklmnopqrstuvwxyz0123456789.-_".char_list()
  for code in 0..0x2200 {
    char = Char.of(u32(code)) else panic("these are all characters")
    expect (Label.of("a{char}1") is not none) == allowed.has(char)
  }
}
