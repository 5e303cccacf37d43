// Adding, removing and correcting a rack.
import system { FakeDisk }
import ../plan { Plan }
import ../rack { Rack }
import ../test_helpers/editor_bench { Bench, bench_with_empty_rack, sample_bench }
import ../test_helpers/keyboard {
  backspace, clear_field, delete, edit_rack, escape, home, label_key, left, new_rack, remove_rack,
  right, save_key, up,
}
import ../test_helpers/samples { rack_a, small_rack, two_racks }
import ../test_helpers/screen_readers { shown_in_field, status_of, title_of }

with Fs, Disk, FileInfo, FileControl = FakeDisk.new()

test "a plan with no racks begins by asking for one" {
  var bench = Bench.new(Plan.new())
  expect bench.press("").contains("New rack")
  expect bench.press("R7\t{clear_field}12\t{clear_field}900\r").contains("R7: 12U, 900 mm deep")
}

test "a new rack starts out like the one that's shown, and needs a name of its own" {
  var bench = Bench.new(two_racks())
  expect bench.press("{new_rack}\r").contains("Give the rack a name.")
  expect bench.press("b1\r").contains("Another rack has that name.")
  expect bench.press("0\r").contains("b10: 6U, 1000 mm deep (rack 3 of 3)")
}

test "a size that's typed replaces the one that's offered, unless that's being edited" {
  var bench = bench_with_empty_rack()
  expect bench.press("{new_rack}A2\t48\t1200\r").contains("A2: 48U, 1200 mm deep")
  expect bench.press("{new_rack}A3\t{backspace}5\t\r").contains("A3: 45U, 1200 mm deep")
}

test "each new form offers its sizes afresh, even if it's typed ahead" {
  var bench = bench_with_empty_rack()
  expect bench.press("{new_rack}A2\t{home}\t{left}\r{new_rack}A3\t48\t1200\r")
    .contains("A3: 48U, 1200 mm deep")
}

test "a mistake stays on the form until something is typed" {
  var bench = bench_with_empty_rack()
  expect bench.press("{new_rack}\r\t{left}").contains("Give the rack a name.")
  expect not bench.press("\t9").contains("Give the rack a name.")
}

test "a rack has at most 100 units, and a taller device is listed but has no room" {
  var bench = bench_with_empty_rack()
  screen = bench.press("{new_rack}B1\t101\r")
  expect screen.contains("New rack")
    and screen.contains("Units must be a whole number from 1 to 100.")
  expect bench.press("{backspace}0\r").contains("B1: 100U, 1000 mm deep")

  search = bench.press("tower")
  expect search.lines()[3].contains("Tower")
  expect status_of(search) == "No room in B1 for Tower: it's 101U, and the rack is 100U."
}

test "a rack's form names bad units before a bad depth" {
  var bench = bench_with_empty_rack()
  keys = each("{edit_rack}\t101\tx\r", "{new_rack}B\t0\t{clear_field}\r")
  expect bench.press(keys).contains("Units must be a whole number from 1 to 100.")
}

test "only an empty rack can be removed, and a plan can end up with none" {
  var bench = Bench.new(two_racks())
  expect bench.press(remove_rack).contains("Only an empty rack can be removed.")
  expect bench.press("\t{remove_rack}").contains("A1: 6U, 1000 mm deep (rack 1 of 1)")
  screen = bench.press("{delete}{up}{up}{delete}{right}{delete}{remove_rack}s\t\r{up}")
  expect screen.contains("This plan has no racks.")
  expect bench.press("{new_rack}C1\r").contains("C1: 42U, 1000 mm deep")
}

test "removing a rack shows the next one, or else the last, and the cursor stays in it" {
  var bench = sample_bench([
    rack_a,
    Rack { name: "B", units: 10, depth: 1000 },
    Rack { name: "C", units: 4, depth: 600 },
  ])
  next = bench.press("\t{home}{right}{remove_rack}")
  expect title_of(next) == "[unsaved] C: 4U, 600 mm deep (rack 2 of 2)"
  expect status_of(next) == "U4 rear: empty, with 600 mm free."

  last = bench.press(remove_rack)
  expect title_of(last) == "[unsaved] A: 6U, 1000 mm deep (rack 1 of 1)"
  expect status_of(last) == "U4 rear: empty, with 1000 mm free."
}

test "a correction that's too small for the devices is refused whole, and says which" {
  (size, refusal) = each(
    ("2\t1000", "Patch Panel in U3 would reach above the top unit."),
    ("1\t1000", "[db] Deep Server in U1-U2 would reach above the top unit."),
    ("6\t799", "[db] Deep Server in U1-U2 needs a depth of 800 mm."),
  )
  var bench = Bench.new(two_racks())
  screen = bench.press("{label_key}db\r{save_key}{home}")
  expect bench.press("{edit_rack}x\t{size}\r").contains(refusal)
  expect bench.press(escape) == screen
  expect bench.press("{edit_rack}\t3\t800\r").contains("[unsaved] A1: 3U, 800 mm deep")
}

test "a correction is refused if two devices could no longer share their unit" {
  var bench = Bench.new(two_racks())
  expect bench.press("\tpan\r\rswi\r\r{edit_rack}\t\t399\r")
    .contains("Patch Panel in U1 and Short Switch in U1 need 400 mm together.")
  expect bench.press("{clear_field}400\r").contains("U1 has 0 mm free.")
}

test "a correction's refusal stays until its text changes" {
  var bench = Bench.new(two_racks())
  expect bench.press("{edit_rack}\t\t0\r{left}").contains("Depth must be a whole number")
  expect not bench.press("9").contains("Depth must be a whole number")
}

test "each correction starts afresh from the rack, even if it's typed ahead" {
  var bench = Bench.new(two_racks())
  expect bench.press("{edit_rack}{home}z\t{left}1{escape}").contains("╭ A1: 6U")
  expect bench.press("{edit_rack}{home}x\t{home}1\r\t{edit_rack}y\t7\r{edit_rack}z\r")
    .contains("B1yz: 7U, 600 mm deep")
  expect bench.press("\t").contains("xA1: 16U, 1000 mm deep")
}

test "a name from a file is shown on one line, and is kept exactly unless it's edited" {
  name: Text = each(" A 1 ", "A\t1", "A\n1\r\n", "A\u{a0}1", "A\u{2028}1")
  var plan = Plan.new()
  _ = plan.add_rack(Rack { ..small_rack, name })
  var bench = Bench.new(plan)
  expect shown_in_field(bench.press(edit_rack), "Name") == "A 1"
  expect not bench.press("\r").contains("[unsaved]")
  _ = bench.press("{edit_rack}\t7\r")
  expect bench.editor.rack() == Rack { name, units: 7, depth: 1000 }
  _ = bench.press("{edit_rack} \r")
  expect bench.editor.rack().name == "A 1"
}

test "whatever a rack's name and size, Ctrl-E and Enter change nothing" (rack: Rack) {
  var plan = Plan.new()
  _ = plan.add_rack(rack)
  var bench = Bench.new(plan)
  _ = bench.press("{edit_rack}\r")
  expect bench.editor.mode is :browsing and bench.editor.rack() == rack
  expect not bench.editor.has_unsaved_changes
}

test "Ctrl-E does nothing with a device in hand, or with no racks" {
  (start, keys, status) = each(
    (sample_bench(), "Patch Panel 24-port\r", "Patch Panel 24-port fits at U1"),
    (sample_bench(), "Patch Panel 24-port\r\r\r", "Patch Panel 24-port fits at U1"),
    (Bench.new(Plan.new()), escape, "This plan has no racks."),
  )
  var bench = start
  screen = bench.press(keys)
  expect screen.contains(status) and bench.press(edit_rack) == screen
}
