// An Esc that arrives together with other keys. main.tests compares such keys with slow ones.
import system { FakeDisk }
import ../test_helpers/editor_bench { Bench }
import ../test_helpers/keyboard { delete, edit_rack, escape, replace_key, save_key }
import ../test_helpers/samples { two_racks }

with Fs, Disk, FileInfo, FileControl = FakeDisk.new()

// README.md gives this limit.
const spelled_keys: List<(Text, Text)> = [("O", "ABCDFHMPQRSabcd~"), ("[", "ABCDEFGHIOPQRSZabcd~")]

test "Esc cancels before any two characters, unless they spell a special key" {
  first: Text = each("O", "[", "P", "]", "_", "X", "^")
  second = "{Char(u8(each(32..127)))}"
  var bench = Bench.new(two_racks())
  _ = bench.press("swi\r{escape}{first}{second}")
  if spelled_keys.any(((start, ends)) => start == first and ends.contains(second)) {
    expect bench.editor.mode is not :searching(_)
  } else {
    expect bench.editor.mode is :searching(search) and search.typed == first + second
  }
}

test "a special key that the editor has no use for, or a terminal's reply, cancels nothing" {
  var bench = Bench.new(two_racks())
  screen = bench.press(each("swi\r", edit_rack))
  sent = each("[E", "[G", "OP", "[15~", "[57363u", "[?62;4c", "]11;rgb:0/0/0\x07", "P>|xterm\x1b\\")
  expect bench.press("\x1b{sent}") == screen
}

test "an Esc that comes with the next keys cancels the question, so Ctrl-R then replaces nothing" {
  var bench = Bench.new(two_racks())
  Fs.files["plan.json"] = copy "theirs".bytes
  screen = bench.press("{delete}{save_key}{escape}{each("", "g", "O", "Op", "P1")}{replace_key}")
  expect not screen.contains("The file has changed") and Fs.files["plan.json"] == "theirs"
}
