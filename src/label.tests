test "a label has 1 to 40 characters" {
  size = each(0..=42)
  expect (Label.of("x".repeat(size)) is not none) == (1 <= size <= 40)
}

test "a label has only A to Z, digits, dots, dashes and underscores" {
  allowed = "ABCDEFGHIJKLMNOPQRSTUVWXYZabcdefghijklmnopqrstuvwxyz0123456789.-_".char_list()
  for code in 0..0x2200 {
    char = Char.of(u32(code)) else panic("these are all characters")
    expect (Label.of("a{char}1") is not none) == allowed.has(char)
  }
}

test "counting up adds one, and keeps the start and at least as many digits" {
  (start, width) = (each("", "web", "r9-", "1.", "é"), each(1..=4))
  for number in 0..1100 {
    expect count_up("{start}{number.zero_pad(width)}") == "{start}{(number + 1).zero_pad(width)}"
  }
}

expect count_up("9223372036854775807") == "9223372036854775808"
expect count_up("n8{"9".repeat(38)}") == "n9{"0".repeat(38)}"
