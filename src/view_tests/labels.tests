// Labeling a device, placing a series, and finding a label.
import system { FakeDisk }
import ../plan { Plan }
import ../test_helpers/editor_bench { Bench, bench_with_empty_rack, sample_bench, saved_plan }
import ../test_helpers/keyboard {
  backspace, clear_field, down, escape, find_key, home, label_key, left, right, save_key, up,
}
import ../test_helpers/samples { two_racks }
import ../test_helpers/screen_readers { listed }

with Fs, Disk, FileInfo, FileControl = FakeDisk.new()

test "Ctrl-T on an empty place, or on a device that's being moved, does nothing" {
  var bench = Bench.new(two_racks())
  screen = bench.press(each(right, "\r"))
  expect bench.press(label_key) == screen
}

test "a label's field starts with the label, to be edited, and a blank one removes it" {
  var bench = Bench.new(two_racks())
  expect bench.press("{label_key}db\r{label_key}-1\r").contains("U1-U2: [db-1] Deep Server")
  expect bench.press("{label_key}{home}x{escape}").contains("U1-U2: [db-1] Deep Server")
  expect bench.press("{label_key}{home}{escape}").contains("U1-U2: [db-1] Deep Server")
  expect bench.press("{label_key}{clear_field} \u{a0}\r").contains("U1-U2: Deep Server")
}

test "a label that hasn't changed leaves the plan saved, but a change of case doesn't" {
  var bench = Bench.new(two_racks())
  expect not bench.press("{label_key}db\r{save_key}{label_key} \r").contains("[unsaved]")
  screen = bench.press("{label_key}{backspace}B\r")
  expect screen.contains("[unsaved]") and screen.contains("U1-U2: [dB] Deep Server")
}

test "a label's refusal stays until its text changes" {
  var bench = Bench.new(two_racks())
  expect bench.press("{label_key}a b\r{left}").contains("A label has up to 40")
  expect not bench.press(backspace).contains("A label has up to 40")
}

test "a device is named with its label in hand, in the way and with no room" {
  var bench = Bench.new(two_racks(), (120, 14))
  screen = bench.press("{label_key}db-1\r{up}{up}{label_key}pp1\r{down}\r{up}")
  expect screen.contains("Can't go at U2-U3: [pp1] Patch Panel in U3 is on the same rails.")
    and screen.contains("U3 ┌ [db-1] Deep Server")
  expect bench.press("\t").contains("No room in B1 for [db-1] Deep Server: it's 800 mm deep")
}

test "a series is offered only where a device from the catalog fits" {
  var bench = Bench.new(two_racks())
  expect bench.press("swi\r").contains("Space snap  ^T series  Tab next rack  Esc cancel")
  _ = bench.press(escape)
  screen = bench.press(each("swi\r{down}", "blade\r"))
  expect not screen.contains("^T") and bench.press(label_key) == screen
}

test "Esc goes back from a series' form to the device in hand, where it was" {
  var bench = Bench.new(two_racks())
  screen = bench.press("swi\r{up}")
  expect bench.press("{label_key}a1\t9\r").contains("Only 2 of 9 fit from U5 up.")
  expect bench.press(escape) == screen
}

test "each series' form starts afresh with a count of 1, even if it's typed ahead" {
  var bench = bench_with_empty_rack()
  _ = bench.press("gen 1\r{label_key}a1\t{left}1\rgen 1\r{label_key}b1\t2\rgen 1\r{label_key}c\r")
  labels = bench.editor.plan.placed.values.map(placement => placement.label else "")
  expect labels.size == 14 and labels[10..] == ["a11", "b1", "b2", "c"]
}

test "a series' refusal stays until its text changes" {
  var bench = Bench.new(two_racks())
  expect bench.press("swi\r{label_key}a\t2\r\t{left}").contains("A series needs")
  expect not bench.press(each("b", "\t0")).contains("A series needs")
}

test "a series with a blank label has no labels, even in the file" {
  var bench = sample_bench()
  _ = bench.press("Blanking Panel 1U\r{label_key}\t3\r{save_key}")
  placements = saved_plan().placed.values
  expect placements.map(placement => placement.bottom).sorted() == [1, 2, 3]
  expect placements.all(placement => placement.device.model == "Blanking Panel 1U")
  expect not Fs.files["plan.json"].contains("label")
}

test "labels are listed with their places, the arrows choose, and typing goes back to the first" {
  var bench = Bench.new(two_racks())
  _ = bench.press("{label_key}db1\r\tswi\r{up}{label_key}sw1\t2\r\t")
  expect listed(bench.press(find_key))
    == ["db1 at U1-U2 of A1", "sw1 at U2 of B1", "sw2 at U3 of B1"]
  expect bench.press("{down}{down}{down}{up}\r").contains("U2: [sw1] Short Switch")
  expect bench.press("{find_key}{down}1\r").contains("U1-U2: [db1] Deep Server")
}

test "a long list of labels scrolls, and has room for the longest" {
  var bench = Bench.new(two_racks())
  stem = "x".repeat(38)
  _ = bench.press("\tswi\r{label_key}{stem}01\t42\r\t")
  expect bench.press("{find_key}{down.repeat(30)}").contains("{stem}31 at U31 of B1")
  expect bench.press("\r").contains("U31: [{stem}31] Short Switch")
}

test "with no label listed Enter does nothing, and Esc leaves the cursor where it was" {
  var bench = Bench.new(if each(true, false) { two_racks() } else { Plan.new() })
  _ = bench.press(escape)
  screen = bench.press("{label_key}db\r{up}{right}")
  expect bench.press("{find_key}{down}z\r").contains("No label matches.")
  expect bench.press("{backspace}{escape}") == screen
}
