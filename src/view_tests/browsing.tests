// What the screen shows, and moving the cursor around it.
import system { FakeDisk }
import ../rack { Device }
import ../test_helpers/editor_bench { Bench }
import ../test_helpers/keyboard {
  down, edit_rack, end, find_key, home, label_key, left, new_rack, page_down, page_up, right,
  shift_tab, up,
}
import ../test_helpers/samples { panel, two_racks }
import ../test_helpers/screen_readers { status_of, text_of }

with Fs, Disk, FileInfo, FileControl = FakeDisk.new()

test "the screen shows both sides of each unit, and the depth between them" {
  var bench = Bench.new(two_racks(), (50, 14))
  expect bench.press("").starts_with("""
    ╭ A1: 6U, 1000 mm deep (rack 1 of 2) ────────────╮
    │     Front             Depth      Rear          │
    │U6                 │···········│                │
    │U5                 │···········│                │
    │U4                 │···········│                │
    │U3 ╶ Patch Panel   │█·······▓▓▓│╶ Short Switch  │
    │U2 ┌ Deep Server   │████████···│                │
    │U1 └ Deep Server   │████████···│                │
    """)
}

test "the status line describes what's under the cursor" {
  var bench = Bench.new(two_racks())
  expect bench.press("").contains("U1-U2: Deep Server (2U, 800 mm, front). U1 has 200 mm free.")
  expect bench.press(right).contains("U1 rear: empty, with 200 mm free.")
  expect bench.press("{up}{up}")
    .contains("U3: Short Switch (1U, 300 mm, rear). U3 has 600 mm free.")
}

test "a name with tabs or line breaks doesn't hide the depth or the status" {
  model: Text = each("Dell\tR640\t1U", "Dell\nR640\n1U")
  var bench = Bench.new(two_racks(), (50, 14), [Device { ..panel, model }])
  screen = bench.press("dell\r")
  expect screen.contains("│U4 ╶ Dell R640 1U  │▒··········│                │")
  expect screen.contains("Dell R640 1U fits at U4, its lowest fit.")
}

test "whatever is in a name, it stays in its column and leaves room for the status" (
  choices: List<(u8, Char)>,
) {
  awkward = ['\t', '\n', '\r', '\u{1b}', '\u{85}', '\u{2028}', '\u{202e}', '\u{301}', '交', 'W']
  chars = choices.first_items(20).map(((choice, other)) => awkward.get(choice % 12) else other)
  device = Device { ..panel, model: "X{text_of(chars)}" }
  var bench = Bench.new(two_racks(), (50, 14), [device])

  in_hand = bench.press(" \r")
  expect in_hand.lines()[4].ends_with("│▒··········│                │")
  expect status_of(in_hand).contains("fits at U4, its lowest fit.")

  placed = bench.press("\r")
  expect placed.lines()[4].ends_with("│█··········│                │")
  expect status_of(placed).contains("U4 has 900 mm free.")
}

test "the keys all fit on a screen of 80 columns" {
  var bench = Bench.new(two_racks())
  screen = bench.press("")
  expect screen.contains(
    "Type a model  Space catalog  Arrows cursor  Enter move  Del remove  ^E edit rack"
  )
    and screen.contains(
      "^T label  ^F find  Tab next rack  ^N new rack  ^X remove rack  ^S save  ^Q quit"
    )
}

test "a screen of any size can be drawn" {
  var bench = Bench.new(two_racks(), (each(0, 1, 5, 12, 300), each(0, 1, 4, 5, 100)))
  expect bench.press(
    each(
      "{home}\t",
      "ser",
      "blade\r",
      new_rack,
      "{edit_rack}\t1\r",
      "{label_key}?\r",
      "{label_key}a\r{find_key}",
      "swi\r{label_key}",
    )
  ) succeeds
}

test "the cursor stops at the top and the bottom" {
  var bench = Bench.new(two_racks())
  expect bench.press(up.repeat(9)).contains("U6 front")
  expect bench.press("{page_down}{down}").contains("U1 has")
}

test "Page Up, End and Left move the cursor" {
  var bench = Bench.new(two_racks())
  expect bench.press("\t{right}{page_up}").contains("U11 rear")
  expect bench.press("{end}{left}").contains("U1 front")
}

test "Tab goes round the racks, and a tall one scrolls with the cursor" {
  var bench = Bench.new(two_racks())
  screen = bench.press("\t")
  expect screen.contains("B1: 42U, 600 mm deep (rack 2 of 2)") and not screen.contains("U42")
  expect bench.press(home).contains("│U42")
  expect bench.press("\t").contains("U6 front")
  expect bench.press(shift_tab).contains("B1: 42U")
}
