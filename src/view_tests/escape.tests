// An Esc that arrives together with other keys. main.tests compares such keys with slow ones.
import system { FakeDisk }
import ../test_helpers/editor_bench { Bench, sample_bench }
import ../test_helpers/keyboard { delete, edit_rack, escape, label_key, replace_key, save_key, up }
import ../test_helpers/samples { rack_a, two_racks }
import ../test_helpers/screen_readers { status_of }

with Fs, Disk, FileInfo, FileControl = FakeDisk.new()

// README.md gives this limit.
const spelled_keys: List<(Text, Text)> = [("O", "ABCDFHMPQRSabcd~"), ("[", "ABCDEFGHIOPQRSZabcd~")]

test "Esc cancels before any two characters, unless they spell a special key" {
  first: Text = each("O", "[", "P", "]", "_", "X", "^")
  second = "{Char(u8(each(32..127)))}"
  var bench = Bench.new(two_racks())
  _ = bench.press("swi\r{escape}{first}{second}")
  if spelled_keys.any(((start, ends)) => start == first and ends.contains(second)) {
    expect bench.editor.mode is not :searching(_)
  } else {
    expect bench.editor.mode is :searching(search) and search.typed == first + second
  }
}

test "a special key that the editor has no use for, or a terminal's reply, cancels nothing" {
  var bench = Bench.new(two_racks())
  screen = bench.press(each("swi\r", edit_rack))
  sent = each("[E", "[G", "OP", "[15~", "[57363u", "[?62;4c", "]11;rgb:0/0/0\x07", "P>|xterm\x1b\\")
  expect bench.press("\x1b{sent}") == screen
}

test "an Esc that comes with the next keys cancels the question, so Ctrl-R then replaces nothing" {
  var bench = Bench.new(two_racks())
  Fs.files["plan.json"] = copy "theirs".bytes
  screen = bench.press("{delete}{save_key}{escape}{each("", "g", "O", "Op", "P1")}{replace_key}")
  expect not screen.contains("The file has changed") and Fs.files["plan.json"] == "theirs"
}

test "after the Esc that closes a series' form, text does nothing but snap at a space" {
  (text, status) = each(
    ("P24", "Patch Panel 24-port fits at U3. The lowest fit is U1."),
    ("P2 port", "Patch Panel 24-port fits at U1, its lowest fit."),
  )
  var bench = sample_bench([rack_a])
  _ = bench.press("Patch Panel 24-port\r{up}{up}{label_key}")
  expect status_of(bench.press("{escape}{text}")) == status and bench.editor.mode is :placing(_)
}

// README.md gives this limit too.
test "an Esc that ends what looks like the start of a terminal's reply leaves the search open" {
  var bench = Bench.new(two_racks())
  _ = bench.press("swi\r{escape}{each("P24", "]1", "_G")}{escape}")
  expect bench.editor.mode is :searching(_)
  _ = bench.press(escape)
  expect bench.editor.mode is :browsing
}
