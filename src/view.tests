import system { FakeDisk }
import ./plan { Plan }
import ./rack { Device, Rack }
import ./test_helpers/editor_bench { Bench, bench_with_empty_rack, sample_bench, saved_plan }
import ./test_helpers/keyboard {
  backspace, clear_field, delete, down, edit_rack, end, escape, find_key, home, label_key, left,
  new_rack, page_down, page_up, remove_rack, right, save_key, shift_tab, up,
}
import ./test_helpers/samples { at, panel, server, small_rack, switch, two_racks }
import ./test_helpers/screen_readers { listed, shown_in_field, status_of, text_of }

with Fs, Disk, FileInfo, FileControl = FakeDisk.new()

test "the screen shows both sides of each unit, and the depth between them" {
  var bench = Bench.new(two_racks(), (50, 14))
  expect bench.press("").starts_with("""
    ╭ A1: 6U, 1000 mm deep (rack 1 of 2) ────────────╮
    │     Front             Depth      Rear          │
    │U6                 │···········│                │
    │U5                 │···········│                │
    │U4                 │···········│                │
    │U3 ╶ Patch Panel   │█·······▓▓▓│╶ Short Switch  │
    │U2 ┌ Deep Server   │████████···│                │
    │U1 └ Deep Server   │████████···│                │
    """)
}

test "the status line describes what's under the cursor" {
  var bench = Bench.new(two_racks())
  expect bench.press("").contains("U1-U2: Deep Server (2U, 800 mm, front). U1 has 200 mm free.")
  expect bench.press(right).contains("U1 rear: empty, with 200 mm free.")
  expect bench.press("{up}{up}")
    .contains("U3: Short Switch (1U, 300 mm, rear). U3 has 600 mm free.")
}

test "a name with tabs or line breaks doesn't hide the depth or the status" {
  model: Text = each("Dell\tR640\t1U", "Dell\nR640\n1U")
  var bench = Bench.new(two_racks(), (50, 14), [Device { ..panel, model }])
  screen = bench.press("dell\r")
  expect screen.contains("│U4 ╶ Dell R640 1U  │▒··········│                │")
  expect screen.contains("Dell R640 1U fits at U4, its lowest fit.")
}

test "whatever is in a name, it stays in its column and leaves room for the status" (
  choices: List<(u8, Char)>,
) {
  awkward = ['\t', '\n', '\r', '\u{1b}', '\u{85}', '\u{2028}', '\u{202e}', '\u{301}', '交', 'W']
  chars = choices.first_items(20).map(((choice, other)) => awkward.get(choice % 12) else other)
  device = Device { ..panel, model: "X{text_of(chars)}" }
  var bench = Bench.new(two_racks(), (50, 14), [device])

  in_hand = bench.press(" \r")
  expect in_hand.lines()[4].ends_with("│▒··········│                │")
  expect status_of(in_hand).contains("fits at U4, its lowest fit.")

  placed = bench.press("\r")
  expect placed.lines()[4].ends_with("│█··········│                │")
  expect status_of(placed).contains("U4 has 900 mm free.")
}

test "however long the names are, a warning that the catalog differs is shown whole" {
  model = "Server{" with options".repeat(each(0..12))}"
  var plan = Plan.new()
  rack = plan.add_rack(small_rack)
  _ = plan.place(rack, at(1, Device { ..server, model }, each(none, "x".repeat(40))))
  var bench = Bench.new(plan, (each(40, 80), 24), [Device { ..switch, model }])
  opening = bench.press("").words().list().join(" ")
  expect opening.contains("differ from the catalog: 1.") and opening.contains("U2 of A1.")
  browsing = bench.press(left).words().list().join(" ")
  expect browsing.contains("mm free. The catalog now says 1U, 300 mm, rear.")
}

test "the keys all fit on a screen of 80 columns" {
  var bench = Bench.new(two_racks())
  screen = bench.press("")
  expect screen.contains(
    "Type a model  Space catalog  Arrows cursor  Enter move  Del remove  ^E edit rack"
  )
    and screen.contains(
      "^T label  ^F find  Tab next rack  ^N new rack  ^X remove rack  ^S save  ^Q quit"
    )
}

test "the cursor stops at the top and the bottom" {
  var bench = Bench.new(two_racks())
  expect bench.press(up.repeat(9)).contains("U6 front")
  expect bench.press("{page_down}{down}").contains("U1 has")
}

test "Page Up, End and Left move the cursor" {
  var bench = Bench.new(two_racks())
  expect bench.press("\t{right}{page_up}").contains("U11 rear")
  expect bench.press("{end}{left}").contains("U1 front")
}

test "Tab goes round the racks, and a tall one scrolls with the cursor" {
  var bench = Bench.new(two_racks())
  screen = bench.press("\t")
  expect screen.contains("B1: 42U, 600 mm deep (rack 2 of 2)") and not screen.contains("U42")
  expect bench.press(home).contains("│U42")
  expect bench.press("\t").contains("U6 front")
  expect bench.press(shift_tab).contains("B1: 42U")
}

test "a screen of any size can be drawn" {
  var bench = Bench.new(two_racks(), (each(0, 1, 5, 12, 300), each(0, 1, 4, 5, 100)))
  expect bench.press(
    each(
      "{home}\t",
      "ser",
      "blade\r",
      new_rack,
      "{edit_rack}\t1\r",
      "{label_key}?\r",
      "{label_key}a\r{find_key}",
      "swi\r{label_key}",
    )
  ) succeeds
}

test "the snap can be overridden, but not past the top, and Space goes back to it" {
  var bench = Bench.new(two_racks())
  expect bench.press("server\r{up.repeat(5)}").contains("fits at U5-U6. The lowest fit is U4.")
  expect bench.press(" ").contains("fits at U4-U5, its lowest fit.")
  _ = bench.press("{up}\r")
  expect bench.editor.plan.placed.values.last() == at(5, server)
}

test "an override onto another device is refused, with the reason" {
  var bench = Bench.new(two_racks(), (120, 14))
  expect bench.press("swi\r{down}\r")
    .contains("Can't go at U3: Short Switch in U3 is on the same rails.")
  screen = bench.press("{down}\r")
  expect screen.contains("Can't go at U2: it needs 300 mm, and Deep Server in U1-U2 leaves 200 mm.")
  expect screen.contains("xxx")
  _ = bench.press(escape)
  expect bench.editor.mode is :browsing and bench.editor.plan.placed.size() == 3
}

test "the editor says when there's no room, and Tab tries the next rack" {
  var bench = Bench.new(two_racks(), (120, 14))
  expect bench.press("blade").contains("10U, 500 mm, front, no room")
  expect bench.press("\r\r")
    .contains("No room in A1 for Blade Chassis: it's 10U, and the rack is 6U.")
  expect bench.press("\t").contains("Blade Chassis fits at U1-U10, its lowest fit.")
  _ = bench.press(escape)
  expect bench.press("server").contains("No room in B1 for Deep Server: it's 800 mm deep")
  expect bench.press("\t\r\rserver\r")
    .contains("no run of 2U has 800 mm free behind the front rails.")
}

test "Enter picks a device up by any of its units, and it isn't in its own way" {
  var bench = Bench.new(two_racks())
  expect bench.press("{up}\r").contains("Deep Server fits at U1-U2, its lowest fit.")
  expect bench.press("{up}\r").contains("Can't go at U2-U3: Patch Panel in U3")
  _ = bench.press("{up}{up}\r")
  expect bench.editor.plan.placed.values == [at(4, server), at(3, panel), at(3, switch)]
}

test "a device that's carried to another rack snaps there" {
  var bench = Bench.new(two_racks())
  expect bench.press("{up}{up}\r\t\r").contains("U1: Patch Panel")
  expect not bench.press("\t").contains("Patch Panel")
  expect bench.editor.plan.placed.size() == 3
}

test "with one rack, Tab carries a device nowhere, so it isn't snapped" {
  var bench = Bench.new(two_racks())
  _ = bench.press("\t{remove_rack}server\r{up}")
  expect bench.press(each("\t", shift_tab)).contains("fits at U5-U6. The lowest fit is U4.")
}

test "a move that's refused or canceled leaves the plan as it was" {
  var bench = Bench.new(two_racks())
  expect bench.press("\r\t\r").contains("No room in B1")
  _ = bench.press(escape)
  expect bench.editor.plan.placed.values == two_racks().placed.values
  expect bench.press("\t").contains("U1-U2: Deep Server")
}

test "Delete removes the device on the cursor's side, and its space can be used again" {
  var bench = Bench.new(two_racks())
  expect bench.press("{right}{delete}").contains("U1 rear: empty")
  expect bench.press("{up}{up}{delete}").contains("Removed Short Switch from U3.")
  expect bench.press(right).contains("U3 rear: empty, with 900 mm free.")
  expect bench.press("swi").contains("would snap to U3.")
}

test "a plan with no racks begins by asking for one" {
  var bench = Bench.new(Plan.new())
  expect bench.press("").contains("New rack")
  expect bench.press("R7\t{clear_field}12\t{clear_field}900\r").contains("R7: 12U, 900 mm deep")
}

test "a new rack starts out like the one that's shown, and needs a name of its own" {
  var bench = Bench.new(two_racks())
  expect bench.press("{new_rack}\r").contains("Give the rack a name.")
  expect bench.press("b1\r").contains("Another rack has that name.")
  expect bench.press("0\r").contains("b10: 6U, 1000 mm deep (rack 3 of 3)")
}

test "a size that's typed replaces the one that's offered, unless that's being edited" {
  var bench = bench_with_empty_rack()
  expect bench.press("{new_rack}A2\t48\t1200\r").contains("A2: 48U, 1200 mm deep")
  expect bench.press("{new_rack}A3\t{backspace}5\t\r").contains("A3: 45U, 1200 mm deep")
}

test "each new form offers its sizes afresh, even if it's typed ahead" {
  var bench = bench_with_empty_rack()
  expect bench.press("{new_rack}A2\t{home}\t{left}\r{new_rack}A3\t48\t1200\r")
    .contains("A3: 48U, 1200 mm deep")
}

test "a mistake stays on the form until something is typed" {
  var bench = bench_with_empty_rack()
  expect bench.press("{new_rack}\r\t{left}").contains("Give the rack a name.")
  expect not bench.press("\t9").contains("Give the rack a name.")
}

test "a rack has at most 100 units, and a taller device is listed but has no room" {
  var bench = bench_with_empty_rack()
  screen = bench.press("{new_rack}B1\t101\r")
  expect screen.contains("New rack")
    and screen.contains("Units must be a whole number from 1 to 100.")
  expect bench.press("{backspace}0\r").contains("B1: 100U, 1000 mm deep")

  search = bench.press("tower")
  expect search.lines()[3].contains("Tower")
  expect status_of(search) == "No room in B1 for Tower: it's 101U, and the rack is 100U."
}

test "a rack's form names bad units before a bad depth" {
  var bench = bench_with_empty_rack()
  keys = each("{edit_rack}\t101\tx\r", "{new_rack}B\t0\t{clear_field}\r")
  expect bench.press(keys).contains("Units must be a whole number from 1 to 100.")
}

test "only an empty rack can be removed, and a plan can end up with none" {
  var bench = Bench.new(two_racks())
  expect bench.press(remove_rack).contains("Only an empty rack can be removed.")
  expect bench.press("\t{remove_rack}").contains("A1: 6U, 1000 mm deep (rack 1 of 1)")
  screen = bench.press("{delete}{up}{up}{delete}{right}{delete}{remove_rack}s\t\r{up}")
  expect screen.contains("This plan has no racks.")
  expect bench.press("{new_rack}C1\r").contains("C1: 42U, 1000 mm deep")
}

test "a correction that's too small for the devices is refused whole, and says which" {
  (size, refusal) = each(
    ("2\t1000", "Patch Panel in U3 would reach above the top unit."),
    ("1\t1000", "[db] Deep Server in U1-U2 would reach above the top unit."),
    ("6\t799", "[db] Deep Server in U1-U2 needs a depth of 800 mm."),
  )
  var bench = Bench.new(two_racks())
  screen = bench.press("{label_key}db\r{save_key}{home}")
  expect bench.press("{edit_rack}x\t{size}\r").contains(refusal)
  expect bench.press(escape) == screen
  expect bench.press("{edit_rack}\t3\t800\r").contains("[unsaved] A1: 3U, 800 mm deep")
}

test "a correction is refused if two devices could no longer share their unit" {
  var bench = Bench.new(two_racks())
  expect bench.press("\tpan\r\rswi\r\r{edit_rack}\t\t399\r")
    .contains("Patch Panel in U1 and Short Switch in U1 need 400 mm together.")
  expect bench.press("{clear_field}400\r").contains("U1 has 0 mm free.")
}

test "a correction's refusal stays until its text changes" {
  var bench = Bench.new(two_racks())
  expect bench.press("{edit_rack}\t\t0\r{left}").contains("Depth must be a whole number")
  expect not bench.press("9").contains("Depth must be a whole number")
}

test "each correction starts afresh from the rack, even if it's typed ahead" {
  var bench = Bench.new(two_racks())
  expect bench.press("{edit_rack}{home}z\t{left}1{escape}").contains("╭ A1: 6U")
  expect bench.press("{edit_rack}{home}x\t{home}1\r\t{edit_rack}y\t7\r{edit_rack}z\r")
    .contains("B1yz: 7U, 600 mm deep")
  expect bench.press("\t").contains("xA1: 16U, 1000 mm deep")
}

test "a name from a file is shown on one line, and is kept exactly unless it's edited" {
  name: Text = each(" A 1 ", "A\t1", "A\n1\r\n", "A\u{a0}1", "A\u{2028}1")
  var plan = Plan.new()
  _ = plan.add_rack(Rack { ..small_rack, name })
  var bench = Bench.new(plan)
  expect shown_in_field(bench.press(edit_rack), "Name") == "A 1"
  expect not bench.press("\r").contains("[unsaved]")
  _ = bench.press("{edit_rack}\t7\r")
  expect bench.editor.rack() == Rack { name, units: 7, depth: 1000 }
  _ = bench.press("{edit_rack} \r")
  expect bench.editor.rack().name == "A 1"
}

test "whatever a rack's name and size, Ctrl-E and Enter change nothing" (rack: Rack) {
  var plan = Plan.new()
  _ = plan.add_rack(rack)
  var bench = Bench.new(plan)
  _ = bench.press("{edit_rack}\r")
  expect bench.editor.mode is :browsing and bench.editor.rack() == rack
  expect not bench.editor.has_unsaved_changes
}

test "Ctrl-T on an empty place, or on a device that's being moved, does nothing" {
  var bench = Bench.new(two_racks())
  screen = bench.press(each(right, "\r"))
  expect bench.press(label_key) == screen
}

test "a label's field starts with the label, to be edited, and a blank one removes it" {
  var bench = Bench.new(two_racks())
  expect bench.press("{label_key}db\r{label_key}-1\r").contains("U1-U2: [db-1] Deep Server")
  expect bench.press("{label_key}{home}x{escape}").contains("U1-U2: [db-1] Deep Server")
  expect bench.press("{label_key}{home}{escape}").contains("U1-U2: [db-1] Deep Server")
  expect bench.press("{label_key}{clear_field} \u{a0}\r").contains("U1-U2: Deep Server")
}

test "a label that hasn't changed leaves the plan saved, but a change of case doesn't" {
  var bench = Bench.new(two_racks())
  expect not bench.press("{label_key}db\r{save_key}{label_key} \r").contains("[unsaved]")
  screen = bench.press("{label_key}{backspace}B\r")
  expect screen.contains("[unsaved]") and screen.contains("U1-U2: [dB] Deep Server")
}

test "a label's refusal stays until its text changes" {
  var bench = Bench.new(two_racks())
  expect bench.press("{label_key}a b\r{left}").contains("A label has up to 40")
  expect not bench.press(backspace).contains("A label has up to 40")
}

test "a device is named with its label in hand, in the way and with no room" {
  var bench = Bench.new(two_racks(), (120, 14))
  screen = bench.press("{label_key}db-1\r{up}{up}{label_key}pp1\r{down}\r{up}")
  expect screen.contains("Can't go at U2-U3: [pp1] Patch Panel in U3 is on the same rails.")
    and screen.contains("U3 ┌ [db-1] Deep Server")
  expect bench.press("\t").contains("No room in B1 for [db-1] Deep Server: it's 800 mm deep")
}

test "a series is offered only where a device from the catalog fits" {
  var bench = Bench.new(two_racks())
  expect bench.press("swi\r").contains("Space snap  ^T series  Tab next rack  Esc cancel")
  _ = bench.press(escape)
  screen = bench.press(each("swi\r{down}", "blade\r"))
  expect not screen.contains("^T") and bench.press(label_key) == screen
}

test "Esc goes back from a series' form to the device in hand, where it was" {
  var bench = Bench.new(two_racks())
  screen = bench.press("swi\r{up}")
  expect bench.press("{label_key}a1\t9\r").contains("Only 2 of 9 fit from U5 up.")
  expect bench.press(escape) == screen
}

test "each series' form starts afresh with a count of 1, even if it's typed ahead" {
  var bench = bench_with_empty_rack()
  _ = bench.press("gen 1\r{label_key}a1\t{left}1\rgen 1\r{label_key}b1\t2\rgen 1\r{label_key}c\r")
  labels = bench.editor.plan.placed.values.map(placement => placement.label else "")
  expect labels.size == 14 and labels[10..] == ["a11", "b1", "b2", "c"]
}

test "a series' refusal stays until its text changes" {
  var bench = Bench.new(two_racks())
  expect bench.press("swi\r{label_key}a\t2\r\t{left}").contains("A series needs")
  expect not bench.press(each("b", "\t0")).contains("A series needs")
}

test "labels are listed with their places, the arrows choose, and typing goes back to the first" {
  var bench = Bench.new(two_racks())
  _ = bench.press("{label_key}db1\r\tswi\r{up}{label_key}sw1\t2\r\t")
  expect listed(bench.press(find_key))
    == ["db1 at U1-U2 of A1", "sw1 at U2 of B1", "sw2 at U3 of B1"]
  expect bench.press("{down}{down}{down}{up}\r").contains("U2: [sw1] Short Switch")
  expect bench.press("{find_key}{down}1\r").contains("U1-U2: [db1] Deep Server")
}

test "a long list of labels scrolls, and has room for the longest" {
  var bench = Bench.new(two_racks())
  stem = "x".repeat(38)
  _ = bench.press("\tswi\r{label_key}{stem}01\t42\r\t")
  expect bench.press("{find_key}{down.repeat(30)}").contains("{stem}31 at U31 of B1")
  expect bench.press("\r").contains("U31: [{stem}31] Short Switch")
}

test "with no label listed Enter does nothing, and Esc leaves the cursor where it was" {
  var bench = Bench.new(if each(true, false) { two_racks() } else { Plan.new() })
  _ = bench.press(escape)
  screen = bench.press("{label_key}db\r{up}{right}")
  expect bench.press("{find_key}{down}z\r").contains("No label matches.")
  expect bench.press("{backspace}{escape}") == screen
}

test "a series with a blank label has no labels, even in the file" {
  var bench = sample_bench()
  _ = bench.press("Blanking Panel 1U\r{label_key}\t3\r{save_key}")
  placements = saved_plan().placed.values
  expect placements.map(placement => placement.bottom).sorted() == [1, 2, 3]
  expect placements.all(placement => placement.device.model == "Blanking Panel 1U")
  expect not Fs.files["plan.json"].contains("label")
}

test "Ctrl-E does nothing with a device in hand, or with no racks" {
  (start, keys, status) = each(
    (sample_bench(), "Patch Panel 24-port\r", "Patch Panel 24-port fits at U1"),
    (sample_bench(), "Patch Panel 24-port\r\r\r", "Patch Panel 24-port fits at U1"),
    (Bench.new(Plan.new()), escape, "This plan has no racks."),
  )
  var bench = start
  screen = bench.press(keys)
  expect screen.contains(status) and bench.press(edit_rack) == screen
}
