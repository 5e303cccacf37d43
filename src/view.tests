import random
import system { FakeDisk }
import extra/tui { Frame }
import ./model { DrawnUnit, FieldKey, Key, Model, ModelField, ModelRack }
import ./plan { Plan }
import ./plan_json
import ./rack { Device, Placement, Rack, Side }
import ./test_helpers/editor_bench { Bench, bench_with_empty_rack, sample_bench, saved_plan }
import ./test_helpers/keyboard {
  backspace, clear_field, ctrl_c, delete, down, edit_rack, end, escape, find_key, home, label_key,
  left, new_rack, page_down, page_up, pasted, quit_key, remove_rack, replace_key, right, save_key,
  shift_tab, up,
}
import ./test_helpers/samples {
  at, chassis, contents, in_order, panel, server, small_rack, switch, two_racks,
}
import ./test_helpers/screen_readers {
  drawn_unit, listed, refusal_in_form, shown_in_field, status_of, text_of, title_of,
}

with Fs, Disk, FileInfo, FileControl = FakeDisk.new()

test "the screen shows both sides of each unit, and the depth between them" {
  var bench = Bench.new(two_racks(), (50, 14))
  expect bench.press("").starts_with("""
    ╭ A1: 6U, 1000 mm deep (rack 1 of 2) ────────────╮
    │     Front             Depth      Rear          │
    │U6                 │···········│                │
    │U5                 │···········│                │
    │U4                 │···········│                │
    │U3 ╶ Patch Panel   │█·······▓▓▓│╶ Short Switch  │
    │U2 ┌ Deep Server   │████████···│                │
    │U1 └ Deep Server   │████████···│                │
    """)
}

test "the status line describes what's under the cursor" {
  var bench = Bench.new(two_racks())
  expect bench.press("").contains("U1-U2: Deep Server (2U, 800 mm, front). U1 has 200 mm free.")
  expect bench.press(right).contains("U1 rear: empty, with 200 mm free.")
  expect bench.press("{up}{up}")
    .contains("U3: Short Switch (1U, 300 mm, rear). U3 has 600 mm free.")
}

test "a name with tabs or line breaks doesn't hide the depth or the status" {
  model: Text = each("Dell\tR640\t1U", "Dell\nR640\n1U")
  var bench = Bench.new(two_racks(), (50, 14), [Device { ..panel, model }])
  screen = bench.press("dell\r")
  expect screen.contains("│U4 ╶ Dell R640 1U  │▒··········│                │")
  expect screen.contains("Dell R640 1U fits at U4, its lowest fit.")
}

test "whatever is in a name, it stays in its column and leaves room for the status" (
  choices: List<(u8, Char)>,
) {
  awkward = ['\t', '\n', '\r', '\u{1b}', '\u{85}', '\u{2028}', '\u{202e}', '\u{301}', '交', 'W']
  chars = choices.first_items(20).map(((choice, other)) => awkward.get(choice % 12) else other)
  device = Device { ..panel, model: "X{text_of(chars)}" }
  var bench = Bench.new(two_racks(), (50, 14), [device])

  in_hand = bench.press(" \r")
  expect in_hand.lines()[4].ends_with("│▒··········│                │")
  expect status_of(in_hand).contains("fits at U4, its lowest fit.")

  placed = bench.press("\r")
  expect placed.lines()[4].ends_with("│█··········│                │")
  expect status_of(placed).contains("U4 has 900 mm free.")
}

test "however long the names are, a warning that the catalog differs is shown whole" {
  model = "Server{" with options".repeat(each(0..12))}"
  var plan = Plan.new()
  rack = plan.add_rack(small_rack)
  _ = plan.place(rack, at(1, Device { ..server, model }, each(none, "x".repeat(40))))
  var bench = Bench.new(plan, (each(40, 80), 24), [Device { ..switch, model }])
  opening = bench.press("").words().list().join(" ")
  expect opening.contains("differ from the catalog: 1.") and opening.contains("U2 of A1.")
  browsing = bench.press(left).words().list().join(" ")
  expect browsing.contains("mm free. The catalog now says 1U, 300 mm, rear.")
}

test "the keys all fit on a screen of 80 columns" {
  var bench = Bench.new(two_racks())
  screen = bench.press("")
  expect screen.contains(
    "Type a model  Space catalog  Arrows cursor  Enter move  Del remove  ^E edit rack"
  )
    and screen.contains(
      "^T label  ^F find  Tab next rack  ^N new rack  ^X remove rack  ^S save  ^Q quit"
    )
}

test "the cursor stops at the top and the bottom" {
  var bench = Bench.new(two_racks())
  expect bench.press(up.repeat(9)).contains("U6 front")
  expect bench.press("{page_down}{down}").contains("U1 has")
}

test "Page Up, End and Left move the cursor" {
  var bench = Bench.new(two_racks())
  expect bench.press("\t{right}{page_up}").contains("U11 rear")
  expect bench.press("{end}{left}").contains("U1 front")
}

test "Tab goes round the racks, and a tall one scrolls with the cursor" {
  var bench = Bench.new(two_racks())
  screen = bench.press("\t")
  expect screen.contains("B1: 42U, 600 mm deep (rack 2 of 2)") and not screen.contains("U42")
  expect bench.press(home).contains("│U42")
  expect bench.press("\t").contains("U6 front")
  expect bench.press(shift_tab).contains("B1: 42U")
}

test "a screen of any size can be drawn" {
  var bench = Bench.new(two_racks(), (each(0, 1, 5, 12, 300), each(0, 1, 4, 5, 100)))
  expect bench.press(
    each(
      "{home}\t",
      "ser",
      "blade\r",
      new_rack,
      "{edit_rack}\t1\r",
      "{label_key}?\r",
      "{label_key}a\r{find_key}",
      "swi\r{label_key}",
    )
  ) succeeds
}

test "typing finds a device, and picking it snaps to the lowest fit" {
  var bench = Bench.new(two_racks())
  screen = bench.press("swi")
  expect screen.contains("Short Switch would snap to U4.") and not screen.contains("Blade Chassis")
  expect bench.press("\r").contains("Short Switch fits at U4, its lowest fit.")
  expect bench.press("\r").contains("U4: Short Switch (1U, 300 mm, rear)")
  expect bench.editor.plan.placed.values.last() == at(4, switch)
}

test "the arrows choose among the matches, and more typing goes back to the best" {
  var bench = Bench.new(two_racks())
  expect bench.press(" {down}{down}").contains("Short Switch would snap")
  expect bench.press("p").contains("Patch Panel would snap")
}

test "a model that has the typed words is listed above one that only has their letters" {
  (keys, first, second, units) = each(
    ("gen 2", "Server 2U Gen 2", "Server 2U Gen 1", "U1-U2"),
    ("B SWITCH", "Brocade Switch B", "Brocade Switch A", "U1"),
    ("switch b", "Brocade Switch B", "Brocade Switch A", "U1"),
    ("2u gen", "Server 2U Gen 1", "Server 2U Gen 2", "U1-U2"),
  )
  var bench = bench_with_empty_rack()
  screen = bench.press(keys)
  expect screen.lines()[3].contains(first) and screen.lines()[5].contains(second)
  expect status_of(screen) == "{first} would snap to {units}."
}

test "Esc leaves the search with the cursor where it was" {
  var bench = Bench.new(two_racks())
  expect bench.press("{right}swi{escape}").contains("U1 rear: empty")
}

// README.md gives this limit.
const spelled_keys: List<(Text, Text)> = [("O", "ABCDFHMPQRSabcd~"), ("[", "ABCDEFGHIOPQRSZabcd~")]

test "Esc cancels before any two characters, unless they spell a special key" {
  first: Text = each("O", "[", "P", "]", "_", "X", "^")
  second = "{Char(u8(each(32..127)))}"
  var bench = Bench.new(two_racks())
  _ = bench.press("swi\r{escape}{first}{second}")
  if spelled_keys.any(((start, ends)) => start == first and ends.contains(second)) {
    expect bench.editor.mode is not :searching(_)
  } else {
    expect bench.editor.mode is :searching(search) and search.typed == first + second
  }
}

test "a special key that the editor has no use for, or a terminal's reply, cancels nothing" {
  var bench = Bench.new(two_racks())
  screen = bench.press(each("swi\r", edit_rack))
  sent = each("[E", "[G", "OP", "[15~", "[57363u", "[?62;4c", "]11;rgb:0/0/0\x07", "P>|xterm\x1b\\")
  expect bench.press("\x1b{sent}") == screen
}

test "a pasted name is searched for" {
  var bench = Bench.new(two_racks())
  expect bench.press(pasted("Deep\tServer\r")).contains("Deep Server would snap to U4-U5.")
}

test "with no match, Enter picks nothing" {
  var bench = Bench.new(two_racks())
  expect bench.press("z\r").contains("Nothing in the catalog matches.")
  expect bench.press("{backspace}pan").contains("Patch Panel would snap")
}

test "the snap can be overridden, but not past the top, and Space goes back to it" {
  var bench = Bench.new(two_racks())
  expect bench.press("server\r{up.repeat(5)}").contains("fits at U5-U6. The lowest fit is U4.")
  expect bench.press(" ").contains("fits at U4-U5, its lowest fit.")
  _ = bench.press("{up}\r")
  expect bench.editor.plan.placed.values.last() == at(5, server)
}

test "an override onto another device is refused, with the reason" {
  var bench = Bench.new(two_racks(), (120, 14))
  expect bench.press("swi\r{down}\r")
    .contains("Can't go at U3: Short Switch in U3 is on the same rails.")
  screen = bench.press("{down}\r")
  expect screen.contains("Can't go at U2: it needs 300 mm, and Deep Server in U1-U2 leaves 200 mm.")
  expect screen.contains("xxx")
  _ = bench.press(escape)
  expect bench.editor.mode is :browsing and bench.editor.plan.placed.size() == 3
}

test "the editor says when there's no room, and Tab tries the next rack" {
  var bench = Bench.new(two_racks(), (120, 14))
  expect bench.press("blade").contains("10U, 500 mm, front, no room")
  expect bench.press("\r\r")
    .contains("No room in A1 for Blade Chassis: it's 10U, and the rack is 6U.")
  expect bench.press("\t").contains("Blade Chassis fits at U1-U10, its lowest fit.")
  _ = bench.press(escape)
  expect bench.press("server").contains("No room in B1 for Deep Server: it's 800 mm deep")
  expect bench.press("\t\r\rserver\r")
    .contains("no run of 2U has 800 mm free behind the front rails.")
}

test "Enter picks a device up by any of its units, and it isn't in its own way" {
  var bench = Bench.new(two_racks())
  expect bench.press("{up}\r").contains("Deep Server fits at U1-U2, its lowest fit.")
  expect bench.press("{up}\r").contains("Can't go at U2-U3: Patch Panel in U3")
  _ = bench.press("{up}{up}\r")
  expect bench.editor.plan.placed.values == [at(4, server), at(3, panel), at(3, switch)]
}

test "a device that's carried to another rack snaps there" {
  var bench = Bench.new(two_racks())
  expect bench.press("{up}{up}\r\t\r").contains("U1: Patch Panel")
  expect not bench.press("\t").contains("Patch Panel")
  expect bench.editor.plan.placed.size() == 3
}

test "with one rack, Tab carries a device nowhere, so it isn't snapped" {
  var bench = Bench.new(two_racks())
  _ = bench.press("\t{remove_rack}server\r{up}")
  expect bench.press(each("\t", shift_tab)).contains("fits at U5-U6. The lowest fit is U4.")
}

test "a move that's refused or canceled leaves the plan as it was" {
  var bench = Bench.new(two_racks())
  expect bench.press("\r\t\r").contains("No room in B1")
  _ = bench.press(escape)
  expect bench.editor.plan.placed.values == two_racks().placed.values
  expect bench.press("\t").contains("U1-U2: Deep Server")
}

test "Delete removes the device on the cursor's side, and its space can be used again" {
  var bench = Bench.new(two_racks())
  expect bench.press("{right}{delete}").contains("U1 rear: empty")
  expect bench.press("{up}{up}{delete}").contains("Removed Short Switch from U3.")
  expect bench.press(right).contains("U3 rear: empty, with 900 mm free.")
  expect bench.press("swi").contains("would snap to U3.")
}

test "a plan with no racks begins by asking for one" {
  var bench = Bench.new(Plan.new())
  expect bench.press("").contains("New rack")
  expect bench.press("R7\t{clear_field}12\t{clear_field}900\r").contains("R7: 12U, 900 mm deep")
}

test "a new rack starts out like the one that's shown, and needs a name of its own" {
  var bench = Bench.new(two_racks())
  expect bench.press("{new_rack}\r").contains("Give the rack a name.")
  expect bench.press("b1\r").contains("Another rack has that name.")
  expect bench.press("0\r").contains("b10: 6U, 1000 mm deep (rack 3 of 3)")
}

test "a size that's typed replaces the one that's offered, unless that's being edited" {
  var bench = bench_with_empty_rack()
  expect bench.press("{new_rack}A2\t48\t1200\r").contains("A2: 48U, 1200 mm deep")
  expect bench.press("{new_rack}A3\t{backspace}5\t\r").contains("A3: 45U, 1200 mm deep")
}

test "each new form offers its sizes afresh, even if it's typed ahead" {
  var bench = bench_with_empty_rack()
  expect bench.press("{new_rack}A2\t{home}\t{left}\r{new_rack}A3\t48\t1200\r")
    .contains("A3: 48U, 1200 mm deep")
}

test "a mistake stays on the form until something is typed" {
  var bench = bench_with_empty_rack()
  expect bench.press("{new_rack}\r\t{left}").contains("Give the rack a name.")
  expect not bench.press("\t9").contains("Give the rack a name.")
}

test "a rack has at most 100 units, and a taller device is listed but has no room" {
  var bench = bench_with_empty_rack()
  screen = bench.press("{new_rack}B1\t101\r")
  expect screen.contains("New rack")
    and screen.contains("Units must be a whole number from 1 to 100.")
  expect bench.press("{backspace}0\r").contains("B1: 100U, 1000 mm deep")

  search = bench.press("tower")
  expect search.lines()[3].contains("Tower")
  expect status_of(search) == "No room in B1 for Tower: it's 101U, and the rack is 100U."
}

test "a rack's form names bad units before a bad depth" {
  var bench = bench_with_empty_rack()
  keys = each("{edit_rack}\t101\tx\r", "{new_rack}B\t0\t{clear_field}\r")
  expect bench.press(keys).contains("Units must be a whole number from 1 to 100.")
}

test "only an empty rack can be removed, and a plan can end up with none" {
  var bench = Bench.new(two_racks())
  expect bench.press(remove_rack).contains("Only an empty rack can be removed.")
  expect bench.press("\t{remove_rack}").contains("A1: 6U, 1000 mm deep (rack 1 of 1)")
  screen = bench.press("{delete}{up}{up}{delete}{right}{delete}{remove_rack}s\t\r{up}")
  expect screen.contains("This plan has no racks.")
  expect bench.press("{new_rack}C1\r").contains("C1: 42U, 1000 mm deep")
}

test "a correction that's too small for the devices is refused whole, and says which" {
  (size, refusal) = each(
    ("2\t1000", "Patch Panel in U3 would reach above the top unit."),
    ("1\t1000", "[db] Deep Server in U1-U2 would reach above the top unit."),
    ("6\t799", "[db] Deep Server in U1-U2 needs a depth of 800 mm."),
  )
  var bench = Bench.new(two_racks())
  screen = bench.press("{label_key}db\r{save_key}{home}")
  expect bench.press("{edit_rack}x\t{size}\r").contains(refusal)
  expect bench.press(escape) == screen
  expect bench.press("{edit_rack}\t3\t800\r").contains("[unsaved] A1: 3U, 800 mm deep")
}

test "a correction is refused if two devices could no longer share their unit" {
  var bench = Bench.new(two_racks())
  expect bench.press("\tpan\r\rswi\r\r{edit_rack}\t\t399\r")
    .contains("Patch Panel in U1 and Short Switch in U1 need 400 mm together.")
  expect bench.press("{clear_field}400\r").contains("U1 has 0 mm free.")
}

test "a correction's refusal stays until its text changes" {
  var bench = Bench.new(two_racks())
  expect bench.press("{edit_rack}\t\t0\r{left}").contains("Depth must be a whole number")
  expect not bench.press("9").contains("Depth must be a whole number")
}

test "each correction starts afresh from the rack, even if it's typed ahead" {
  var bench = Bench.new(two_racks())
  expect bench.press("{edit_rack}{home}z\t{left}1{escape}").contains("╭ A1: 6U")
  expect bench.press("{edit_rack}{home}x\t{home}1\r\t{edit_rack}y\t7\r{edit_rack}z\r")
    .contains("B1yz: 7U, 600 mm deep")
  expect bench.press("\t").contains("xA1: 16U, 1000 mm deep")
}

test "a name from a file is shown on one line, and is kept exactly unless it's edited" {
  name: Text = each(" A 1 ", "A\t1", "A\n1\r\n", "A\u{a0}1", "A\u{2028}1")
  var plan = Plan.new()
  _ = plan.add_rack(Rack { ..small_rack, name })
  var bench = Bench.new(plan)
  expect shown_in_field(bench.press(edit_rack), "Name") == "A 1"
  expect not bench.press("\r").contains("[unsaved]")
  _ = bench.press("{edit_rack}\t7\r")
  expect bench.editor.rack() == Rack { name, units: 7, depth: 1000 }
  _ = bench.press("{edit_rack} \r")
  expect bench.editor.rack().name == "A 1"
}

test "whatever a rack's name and size, Ctrl-E and Enter change nothing" (rack: Rack) {
  var plan = Plan.new()
  _ = plan.add_rack(rack)
  var bench = Bench.new(plan)
  _ = bench.press("{edit_rack}\r")
  expect bench.editor.mode is :browsing and bench.editor.rack() == rack
  expect not bench.editor.has_unsaved_changes
}

test "Ctrl-T on an empty place, or on a device that's being moved, does nothing" {
  var bench = Bench.new(two_racks())
  screen = bench.press(each(right, "\r"))
  expect bench.press(label_key) == screen
}

test "a label's field starts with the label, to be edited, and a blank one removes it" {
  var bench = Bench.new(two_racks())
  expect bench.press("{label_key}db\r{label_key}-1\r").contains("U1-U2: [db-1] Deep Server")
  expect bench.press("{label_key}{home}x{escape}").contains("U1-U2: [db-1] Deep Server")
  expect bench.press("{label_key}{home}{escape}").contains("U1-U2: [db-1] Deep Server")
  expect bench.press("{label_key}{clear_field} \u{a0}\r").contains("U1-U2: Deep Server")
}

test "a label that hasn't changed leaves the plan saved, but a change of case doesn't" {
  var bench = Bench.new(two_racks())
  expect not bench.press("{label_key}db\r{save_key}{label_key} \r").contains("[unsaved]")
  screen = bench.press("{label_key}{backspace}B\r")
  expect screen.contains("[unsaved]") and screen.contains("U1-U2: [dB] Deep Server")
}

test "a label's refusal stays until its text changes" {
  var bench = Bench.new(two_racks())
  expect bench.press("{label_key}a b\r{left}").contains("A label has up to 40")
  expect not bench.press(backspace).contains("A label has up to 40")
}

test "a device is named with its label in hand, in the way and with no room" {
  var bench = Bench.new(two_racks(), (120, 14))
  screen = bench.press("{label_key}db-1\r{up}{up}{label_key}pp1\r{down}\r{up}")
  expect screen.contains("Can't go at U2-U3: [pp1] Patch Panel in U3 is on the same rails.")
    and screen.contains("U3 ┌ [db-1] Deep Server")
  expect bench.press("\t").contains("No room in B1 for [db-1] Deep Server: it's 800 mm deep")
}

test "a series is offered only where a device from the catalog fits" {
  var bench = Bench.new(two_racks())
  expect bench.press("swi\r").contains("Space snap  ^T series  Tab next rack  Esc cancel")
  _ = bench.press(escape)
  screen = bench.press(each("swi\r{down}", "blade\r"))
  expect not screen.contains("^T") and bench.press(label_key) == screen
}

test "Esc goes back from a series' form to the device in hand, where it was" {
  var bench = Bench.new(two_racks())
  screen = bench.press("swi\r{up}")
  expect bench.press("{label_key}a1\t9\r").contains("Only 2 of 9 fit from U5 up.")
  expect bench.press(escape) == screen
}

test "each series' form starts afresh with a count of 1, even if it's typed ahead" {
  var bench = bench_with_empty_rack()
  _ = bench.press("gen 1\r{label_key}a1\t{left}1\rgen 1\r{label_key}b1\t2\rgen 1\r{label_key}c\r")
  labels = bench.editor.plan.placed.values.map(placement => placement.label else "")
  expect labels.size == 14 and labels[10..] == ["a11", "b1", "b2", "c"]
}

test "a series' refusal stays until its text changes" {
  var bench = Bench.new(two_racks())
  expect bench.press("swi\r{label_key}a\t2\r\t{left}").contains("A series needs")
  expect not bench.press(each("b", "\t0")).contains("A series needs")
}

test "labels are listed with their places, the arrows choose, and typing goes back to the first" {
  var bench = Bench.new(two_racks())
  _ = bench.press("{label_key}db1\r\tswi\r{up}{label_key}sw1\t2\r\t")
  expect listed(bench.press(find_key))
    == ["db1 at U1-U2 of A1", "sw1 at U2 of B1", "sw2 at U3 of B1"]
  expect bench.press("{down}{down}{down}{up}\r").contains("U2: [sw1] Short Switch")
  expect bench.press("{find_key}{down}1\r").contains("U1-U2: [db1] Deep Server")
}

test "a long list of labels scrolls, and has room for the longest" {
  var bench = Bench.new(two_racks())
  stem = "x".repeat(38)
  _ = bench.press("\tswi\r{label_key}{stem}01\t42\r\t")
  expect bench.press("{find_key}{down.repeat(30)}").contains("{stem}31 at U31 of B1")
  expect bench.press("\r").contains("U31: [{stem}31] Short Switch")
}

test "with no label listed Enter does nothing, and Esc leaves the cursor where it was" {
  var bench = Bench.new(if each(true, false) { two_racks() } else { Plan.new() })
  _ = bench.press(escape)
  screen = bench.press("{label_key}db\r{up}{right}")
  expect bench.press("{find_key}{down}z\r").contains("No label matches.")
  expect bench.press("{backspace}{escape}") == screen
}

test "saving and quitting work in each dialog as in a new rack's form" {
  keys = each(new_rack, edit_rack, label_key, "swi\r{label_key}", find_key)
  var bench = Bench.new(two_racks())
  screen = bench.press("{save_key}swi\r\r{keys}x")
  expect bench.press(save_key) == screen and saved_device_count() == 3
  _ = bench.press("{each(quit_key, ctrl_c)}\r")
  expect bench.session.has_quit() and saved_device_count() == 4
  expect not Fs.files["plan.json"].contains("label") and not Fs.files["plan.json"].contains("A1x")
}

fn saved_device_count() -> Size { saved_plan().placed.size() }

test "each kind of change is marked as unsaved, until it's saved" {
  var bench = Bench.new(two_racks())
  expect not bench.press("").contains("[unsaved]")
  change = each(
    "swi\r\r",
    "\r{home}\r",
    delete,
    "{new_rack}C1\r",
    "\t{remove_rack}",
    "{edit_rack}x\r",
    "{edit_rack}\t7\r",
    "{edit_rack}\t\t999\r",
    "{label_key}a\r",
    "swi\r{label_key}\r",
  )
  expect bench.press(change).contains("[unsaved]")
  screen = bench.press(save_key)
  expect screen.contains("Saved.") and not screen.contains("[unsaved]")
  expect saved_device_count() == bench.editor.plan.placed.size()
}

test "a save in the middle of a move has the device where it was" {
  var bench = Bench.new(two_racks())
  expect bench.press("\r\t{save_key}").contains("Saved.")
  expect saved_device_count() == 3
}

test "a save that fails says so, and can be tried again" {
  var bench = Bench.new(two_racks())
  Fs.free_bytes = 0
  screen = bench.press("{delete}{save_key}")
  expect screen.contains("Not saved: ") and screen.contains("[unsaved]")
  Fs.free_bytes = 1 << 20
  expect bench.press(save_key).contains("Saved.") and saved_device_count() == 2
}

test "someone else's save is replaced only if the technician says so" {
  var mine = Bench.new(two_racks()), theirs = Bench.new(two_racks())
  expect theirs.press("swi\r\r{save_key}").contains("Saved.")
  expect mine.press("{delete}{save_key}").contains("The file has changed")
  expect mine.press("\r").contains("The file has changed")
  screen = mine.press(escape)
  expect screen.contains("[unsaved]") and not screen.contains("The file has changed")
  expect mine.press(replace_key).contains("[unsaved]") and saved_device_count() == 4
  expect mine.press("{save_key}{replace_key}").contains("Saved.") and saved_device_count() == 2
  expect mine.press("swi\r\r{save_key}").contains("Saved.") and saved_device_count() == 3
}

test "keys that were meant for the next rack don't replace someone else's save" {
  var bench = Bench.new(two_racks())
  Fs.files["plan.json"] = copy "theirs".bytes
  _ = bench.press("{delete}{save_key}\tswi\r\r")
  expect Fs.files["plan.json"] == "theirs"
}

test "a replacement that fails says so, and leaves the other file" {
  var bench = Bench.new(two_racks())
  Fs.files["plan.json"] = copy "theirs".bytes
  _ = bench.press("{delete}{save_key}")
  Fs.free_bytes = 0
  screen = bench.press(replace_key)
  expect screen.contains("Not saved: ") and screen.contains("[unsaved]")
  expect Fs.files["plan.json"] == "theirs"
}

test "an Esc that comes with the next keys cancels the question, so Ctrl-R then replaces nothing" {
  var bench = Bench.new(two_racks())
  Fs.files["plan.json"] = copy "theirs".bytes
  screen = bench.press("{delete}{save_key}{escape}{each("", "g", "O", "Op", "P1")}{replace_key}")
  expect not screen.contains("The file has changed") and Fs.files["plan.json"] == "theirs"
}

test "quitting asks only if there are unsaved changes, even from a dialog" {
  key = each(quit_key, ctrl_c)
  var unchanged = Bench.new(two_racks()), changed = Bench.new(two_racks())
  _ = unchanged.press(key)
  expect unchanged.session.has_quit()

  expect changed.press(
    "{delete}{each("", "swi", new_rack, edit_rack, find_key, label_key, "swi\r{label_key}")}{key}"
  ).contains("aren't saved")
  expect changed.press(escape).contains("[unsaved]") and not changed.session.has_quit()
}

test "the changes can be saved or discarded on the way out" {
  (answer, device_count) = each(("\r", 2), ("\t\r", 3), (ctrl_c, 3))
  var bench = Bench.new(two_racks())
  _ = bench.press("{save_key}{delete}{quit_key}{answer}")
  expect bench.session.has_quit() and saved_device_count() == device_count
}

test "the editor stays open if the save on the way out doesn't happen" {
  var bench = Bench.new(two_racks())
  if each(true, false) { Fs.free_bytes = 0 } else { Fs.files["plan.json"] = copy "theirs".bytes }
  expect bench.press("{delete}{quit_key}\r").contains("Not saved") and not bench.session.has_quit()
}

test "whatever keys are pressed, the cursor is in the rack and no change passes for saved" (
  choices: List<u8>,
) {
  keys = [
    up,
    down,
    right,
    home,
    page_down,
    "\t",
    "\r",
    "\r",
    escape,
    delete,
    backspace,
    " ",
    "swi\r",
    "pan\r",
    "ser\r",
    "blade",
    "7",
    new_rack,
    edit_rack,
    label_key,
    find_key,
    remove_rack,
    save_key,
    quit_key,
  ]
  var bench = Bench.new(two_racks())
  _ = bench.press(save_key)
  for choice in choices.first_items(60) {
    _ = bench.press(keys[choice % keys.size])
    editor = bench.editor
    expect (editor.shown is none) == editor.plan.order.is_empty()
    expect editor.shown is none or editor.unit <= editor.rack().units
    expect editor.has_unsaved_changes or Fs.files["plan.json"] == plan_json.encode(editor.plan)
  }
}

// Nobody expects the question that a save may ask, so the keys after it may be meant for the
// editor.
test "no run of the editor's own keys replaces someone else's save" (choices: List<u8>) {
  keys = single_keys.map(key => typed(key)) + [
    backspace,
    clear_field,
    new_rack,
    edit_rack,
    label_key,
    find_key,
    quit_key,
    "r",
    "y",
    "swi",
    pasted("yes\r"),
  ]
  var bench = Bench.new(two_racks())
  Fs.files["plan.json"] = copy "theirs".bytes
  _ = bench.press("{delete}{each(save_key, "{quit_key}\r")}")
  for choice in choices.first_items(40) {
    if bench.session.has_quit() { break }
    _ = bench.press(keys[choice % keys.size])
    expect Fs.files["plan.json"] == "theirs"
  }
}

type Turn = save | save_and_quit | replace | cancel | their_save(u8) | their_removal

test "whenever others write, the file is replaced only as it was last seen here or asked about" (
  turns: List<Turn>,
) {
  var bench = Bench.new(two_racks())
  Fs.files["plan.json"] = copy "theirs".bytes
  _ = bench.press(delete)
  mine = plan_json.encode(bench.editor.plan).into_bytes()

  // `agreed` is the file that the editor may replace without asking.
  var agreed: List<u8>? = none, asked_about: List<u8>? = none, question: Str? = none
  for turn in [Turn.save] + turns.first_items(20) {
    before: List<u8>? = Fs.files.get("plan.json")
    var keys = "", is_written = false
    match turn {
      :their_save(version) => Fs.files["plan.json"] = concat(["theirs {version % 3}"])
      :their_removal => _ = Fs.files.swap_remove("plan.json")
      :cancel => (keys, question) = (escape, none)
      :save if question is not none => keys = save_key
      :save | :save_and_quit => {
        is_quitting = turn is :save_and_quit and bench.editor.has_unsaved_changes
        keys = if is_quitting { "{quit_key}\r" } else { "{escape}{save_key}" }
        (is_written, asked_about, question) = (before == agreed, before, "since")
      }
      :replace if question is none => keys = replace_key
      :replace => {
        keys = replace_key
        (is_written, asked_about, question) = (before == asked_about, before, "again.")
      }
    }

    if is_written { (agreed, question) = (mine, none) }
    screen = bench.press(keys)
    if keys != "" {
      expect Fs.files.get("plan.json") == if is_written { agreed } else { before }
    }

    if bench.session.has_quit() { break }
    expect screen.contains("The file has changed {question else ""}") == (question is not none)
  }
}

// Returns each labeled device, in the order that it was placed or read.
fn labeled(plan: Plan) -> List<Text> {
  plan.placed.ids()
    .filter(id => plan.placed.at(id).label is not none)
    .map(id => wording.label_and_place(plan, id))
}

fn label_two_devices(edit bench: Bench) {
  _ = bench.press("Compute Server 1U\r\r{save_key}")
  screen = bench.press("{label_key} db-1 \r")
  expect screen.contains("[unsaved]") and screen.contains("U1 ╶ [db-1] Compute Server 1U")
  expect status_of(screen)
    == "U1: [db-1] Compute Server 1U (1U, 750 mm, front). U1 has 250 mm free."

  _ = bench.press("Leaf Switch 25G\r{up}{up}\r{label_key}")
  expect bench.press("DB-1\r").contains("db-1 is already at U1 of A1.")
  for bad in ["leaf 1", "x".repeat(41)] {
    expect bench.press("{clear_field}{bad}\r")
      .contains("A label has up to 40 letters, digits, dots, dashes and underscores.")
  }

  expect status_of(bench.press("{clear_field}leaf-1\r")).starts_with("U4: [leaf-1] Leaf Switch 25G")
}

fn place_two_series(edit bench: Bench) {
  expect bench.press("Compute Server 2U\r").contains("fits at U2-U3, its lowest fit.")
  expect bench.press("{label_key}web09\t5\r").contains("Only 4 of 5 fit from U2 up.")
  expect bench.editor.plan.placed.size() == 2
  expect status_of(bench.press("{backspace}3\r"))
    == "U7-U8: [web11] Compute Server 2U (2U, 800 mm, front). U7 has 200 mm free."

  _ = bench.press("\tPatch Panel 24-port\r{up}{label_key}")
  expect bench.press("pp\t0\r").contains("How many must be a whole number from 1 to 100.")
  expect bench.press("{backspace}2\r").contains("A series needs a label that ends in a number.")
  expect bench.press("\t{clear_field}WEB08\r").contains("web09 is already at U2-U3 of A1.")
  _ = bench.press("{clear_field}pp99\r")
  expect bench.editor.plan.placed.size() == 7
  expect labeled(bench.editor.plan)[2..] == [
    "web09 at U2-U3 of A1",
    "web10 at U5-U6 of A1",
    "web11 at U7-U8 of A1",
    "pp99 at U2 of A2",
    "pp100 at U3 of A2",
  ]
}

fn find_and_move(edit bench: Bench) {
  expect bench.press("{find_key}zz").contains("No label matches.")
  expect listed(bench.press("{clear_field}1")).map(line => line.cut(' ').0)
    == ["db-1", "leaf-1", "web10", "web11", "pp100"]
  screen = bench.press("{clear_field}LEAF\r")
  expect screen.contains("A1: 10U")
  expect status_of(screen) == "U4: [leaf-1] Leaf Switch 25G (1U, 460 mm, rear). U4 has 540 mm free."

  expect status_of(bench.press("{find_key}web11\r\r\t"))
    == "[web11] Compute Server 2U fits at U4-U5, its lowest fit."
  expect status_of(bench.press("\r{delete}")) == "Removed [web11] Compute Server 2U from U4-U5."
  expect status_of(bench.press("{find_key}pp99\r{label_key}{clear_field}WEB11\r"))
    .starts_with("U2: [WEB11] Patch Panel 24-port")
}

test "two racks are labeled, filled with series, searched, saved and opened again" {
  var bench = sample_bench()
  label_two_devices(edit bench)
  place_two_series(edit bench)
  find_and_move(edit bench)

  _ = bench.press(save_key)
  expect Fs.files["plan.json"].contains(`{"unit":4,"rear":"Leaf Switch 25G","rear_label":"leaf-1"}`)
  expect Fs.files["plan.json"].contains(
    `{"bottom_unit":1,"model":"Compute Server 1U","height_u":1,"depth_mm":750,"mount":"front","label":"db-1"}`
  )

  reopened = labeled(saved_plan())
  expect reopened.size == 6 and reopened.sorted() == labeled(bench.editor.plan).sorted()
}

test "a series with a blank label has no labels, even in the file" {
  var bench = sample_bench()
  _ = bench.press("Blanking Panel 1U\r{label_key}\t3\r{save_key}")
  placements = saved_plan().placed.values
  expect placements.map(placement => placement.bottom).sorted() == [1, 2, 3]
  expect placements.all(placement => placement.device.model == "Blanking Panel 1U")
  expect not Fs.files["plan.json"].contains("label")
}

// Returns the matches after these keys, in a catalog of these models.
fn matches_after(models: [Text], keys: Str) -> List<Text> {
  var bench = Bench.new(two_racks(), devices: models.map(model => Device { ..panel, model }))
  _ = bench.press(keys)
  :searching(search) = bench.editor.mode else panic("no search is up")
  search.matches.map(at => models[at])
}

test "a whole name is listed first, whatever space the catalog has in it" {
  name = "Fiber Panel LC{each("  ", "\t", "\n", "\r\n", "\u{a0}")}to SC"
  keys = each(pasted(name), "Fiber Panel LC to SC")
  expect matches_after(["Fiber Panel SC to LC", name], keys).first() == name
}

test "of names that differ only in their spaces, the one that's spaced as typed is first" {
  models: List<Text> = ["Panel A B", "Panel A  B"]
  name = each(models)
  expect matches_after(models, each(name, pasted(name), " {pasted(name)}")).first() == name
}

test "a paste lists the same while browsing, in the open list, and when it's typed" {
  models: List<Text> = ["A B", "A  B", "A\tB", "A\u{a0}B", "A\n\nB", "B A", "AB"]
  spaces: List<Text> = ["", " ", "\u{a0}", "\u{3000}", "\t", "\n", "\r", "\r\n"]
  around = each("", " ", "\r\n")
  text = "{around}a{each(spaces)}{each(spaces)}b{around}"
  matches = matches_after(models, pasted(text))
  expect matches == matches_after(models, " {pasted(text)}")

  // A tab can't be typed, and a line break is typed as the space that's shown for it.
  keys = text.replace("\r\n", " ").replace("\r", " ").replace("\n", " ")
  if not text.contains("\t") { expect matches == matches_after(models, keys) }
}

test "a name that's pasted with no-break or wide spaces is found" {
  var bench = sample_bench()
  name = "GPU Server 4U".replace(" ", each("\u{a0}", "\u{3000}"))
  expect status_of(bench.press("{each("", " ")}{pasted(name)}"))
    == "GPU Server 4U would snap to U1-U4."
}

fn saved_models() -> List<Text> {
  saved_plan().placed.values.map(placement => placement.device.model).sorted()
}

test "a save that's made while the question is up is asked about too" {
  var first = sample_bench(), second = sample_bench()
  _ = second.press("UPS 3 kVA\r\r{save_key}")
  expect first.press("GPU Server 4U\r\r{save_key}").contains("The file has changed since")
  _ = second.press("Patch Panel 24-port\r\r{save_key}")

  screen = first.press(replace_key)
  expect saved_models() == ["Patch Panel 24-port", "UPS 3 kVA"]
  expect screen.contains("│ The file has changed again.") and screen.contains("[unsaved]")
  expect status_of(first.press(replace_key)) == "Saved." and saved_models() == ["GPU Server 4U"]
}

fn rename_and_enlarge(edit bench: Bench) {
  form = bench.press("GPU Server 4U\r\r{label_key}gpu1\r{save_key}{edit_rack}")
  expect ["Name", "Units", "Usable depth (mm)"].map(title => shown_in_field(form, title))
    == ["A1", "10", "1000"]
  expect title_of(bench.press("{backspace}{backspace}B7\r"))
    == "[unsaved] B7: 10U, 1000 mm deep (rack 1 of 2)"
  expect listed(bench.press(find_key)) == ["gpu1 at U1-U4 of B7"]
  _ = bench.press(escape)

  expect search_status(edit bench, "Storage Array 60-bay").starts_with("No room in B7")
  expect search_status(edit bench, "Leaf Switch 25G") == "Leaf Switch 25G would snap to U5."
  expect status_of(bench.press("{edit_rack}\t12\t1400\r"))
    == "U1-U4: [gpu1] GPU Server 4U (4U, 900 mm, front). U1 has 500 mm free."
  expect search_status(edit bench, "Storage Array 60-bay")
    == "Storage Array 60-bay would snap to U5-U8."
  expect search_status(edit bench, "Leaf Switch 25G") == "Leaf Switch 25G would snap to U1."
}

// Searches for the model, and places nothing.
fn search_status(edit bench: Bench, model: Str) -> Text {
  status = status_of(bench.press(model))
  _ = bench.press(escape)
  status
}

test "a rack is renamed, enlarged, saved and opened again, and another is made smaller" {
  var bench = sample_bench()
  rename_and_enlarge(edit bench)

  _ = bench.press(save_key)
  reopened = saved_plan()
  expect contents(reopened).map(((rack, placements)) => (rack, placements.size)) == [
    (Rack { name: "B7", units: 12, depth: 1400 }, 1),
    (Rack { name: "A2", units: 6, depth: 1000 }, 0),
  ]
  first_row =
    Fs.files["plan.json"].utf8_lossy().lines().first_where(line => line.contains(`{"unit"`))
  expect first_row?.trim() == `{"unit":12,"empty_down_to":5},`
  title = "B7: 12U, 1400 mm deep (rack 1 of 2)"
  var second = Bench.new(reopened)
  expect title_of(second.press("")) == title

  expect bench.press("{edit_rack}{clear_field}a2\r").contains("Another rack has that name.")
  expect bench.press("{clear_field}\r").contains("Give the rack a name.")
  expect bench.press("C1\t101\r").contains("Units must be a whole number from 1 to 100.")
  expect title_of(bench.press(escape)) == title

  expect title_of(bench.press("{edit_rack}\r")) == title and bench.editor.mode is :browsing
  expect title_of(bench.press("{edit_rack}{clear_field}b7\r"))
    == "[unsaved] b7: 12U, 1400 mm deep (rack 1 of 2)"

  screen = bench.press("\t{home}{right}{edit_rack}\t4\t600\r")
  expect title_of(screen) == "[unsaved] A2: 4U, 600 mm deep (rack 2 of 2)"
  expect status_of(screen) == "U4 rear: empty, with 600 mm free."
}

test "Ctrl-E does nothing with a device in hand, or with no racks" {
  (start, keys, status) = each(
    (sample_bench(), "Patch Panel 24-port\r", "Patch Panel 24-port fits at U1"),
    (sample_bench(), "Patch Panel 24-port\r\r\r", "Patch Panel 24-port fits at U1"),
    (Bench.new(Plan.new()), escape, "This plan has no racks."),
  )
  var bench = start
  screen = bench.press(keys)
  expect screen.contains(status) and bench.press(edit_rack) == screen
}

// The rest of this file presses drawn keys in both the editor and the model in model.tests.

const field_keys: List<(Text, FieldKey)> = [
  ("4", :insert("4")),
  ("2", :insert("2")),
  ("U", :insert("U")),
  (pasted("42"), :insert("42")),
  (pasted("90\r"), :insert("90")),
  (pasted(""), :nothing),
  (pasted("\r"), :nothing),
  (page_up, :nothing),
  (backspace, :backspace),
  (delete, :delete),
  (left, :left),
  (right, :right),
  (home, :home),
  (end, :end),

  // Ctrl with H, B, F, A and E are other ways to type those.
  ("\x08", :backspace),
  ("\x02", :left),
  ("\x06", :right),
  ("\x01", :home),
  ("\x05", :end),
]

test "after each key, the form's fields agree with a plain model" (choices: List<u8>) {
  var bench = if each(true, false) { bench_with_empty_rack() } else { Bench.new(Plan.new()) }
  (opening, name) = if bench.editor.shown is none {
    (new_rack, "")
  } else {
    each((new_rack, ""), (edit_rack, "A1"))
  }

  _ = bench.press(opening)
  var focus = 0
  var fields = [
    ModelField { before: name, is_offered: false },
    ModelField { before: "42", is_offered: true },
    ModelField { before: "1000", is_offered: true },
  ]

  // The fields are wide enough for this many keys.
  for choice in choices.first_items(12) {
    var keys = ""
    match choice % 8 {
      0 | 1 => (keys, focus) = ("\t", (focus + 1) % 3)
      2 => (keys, focus) = (shift_tab, (focus + 2) % 3)

      // With no name, the form stays up.
      3 if "{fields[0].before}{fields[0].after}".is_empty() => keys = "\r"
      else => {
        (sent, key) = field_keys[choice / 8 % field_keys.size]
        keys = sent
        fields[focus].press(key)
      }
    }

    screen = bench.press(keys)
    for at, title in ["Name", "Units", "Usable depth (mm)"] {
      expect shown_in_field(screen, title) == fields[at].before + fields[at].after
    }
  }
}

const power_strip = Device { model: "Power Strip", height: 3, depth: 200, side: :rear }
const drawn_devices = [server, panel, switch, chassis, power_strip]

// Most of these are exactly the depth of one device or of a pair.
const drawn_depths = [200, 299, 400, 800, 999, 1000]

// There are few of these, so that they're often taken.
const drawn_labels: List<Text> = [
  "", "a1", "A2", " a3 ", "a09", "a10", "A9", "9", "Db", "a 1", "é1",
]

const single_keys: List<Key> = [
  :up,
  :down,
  :page_up,
  :page_down,
  :home,
  :end,
  :left,
  :right,
  :tab,
  :shift_tab,
  :enter,
  :escape,
  :delete,
  :space,
  :remove_rack,
  :save,
]

// Single keys alone would seldom fill a rack or finish a move, so some choices are a few in a row.
fn keys_for(choice: u8, detail: u8, step: Int, model: Model) -> List<Key> {
  device = model.catalog[detail % model.catalog.size]
  key = single_keys[detail % single_keys.size]
  label = drawn_labels[detail % drawn_labels.size]
  match choice % 17 {
    0 => [:find(device), :enter, :enter]
    1 => [:find(device), :enter, :up, :enter]
    2 => [:find(device), :enter, :down]
    3 => [:enter, key, :enter]
    4 => [:enter, :tab, :enter, :escape]
    5 => [:escape, key]
    6 if detail % 3 == 0 => [
      :add_rack(Rack {
        name: "R{step}",
        units: detail / 3 % 12 + 1,
        depth: drawn_depths[choice / 17 % drawn_depths.size],
      }),
    ]
    7 | 8 => [:label(label), :escape]
    9 | 10 => [
      :find(device),
      :enter,
      if choice % 17 == 9 { :space } else { :up },
      :series(label, choice / 17 % 5),
      :escape,
      :escape,
    ]
    11 => [:go_to_label(["", "A", " a1", "9", "z"][detail % 5], choice / 17 % 3), :escape]
    12 | 13 if not model.racks.is_empty() => [
      correction_for(choice, detail, model.racks[model.shown]),
      :escape,
    ]
    14 if detail >= 128 => [:save, :reopen(revised_catalog(choice, detail))]
    else => [key]
  }
}

// Each model may be resized, written another way, renamed or left as it is.
fn revised_catalog(choice: u8, detail: u8) -> List<Device> {
  var rng = random.new(Int(choice) * 256 + detail), catalog = List<Device>()
  for device in drawn_devices {
    names: List<Text> = [
      device.model,
      device.model,
      device.model.upper_ascii(),
      device.model.replace(" ", "  "),
    ]
    sizes = [
      device,
      Device { ..device, height: device.height + 1 },
      Device { ..device, depth: device.depth - 1 },
      Device { ..device, side: if device.side is :front { :rear } else { :front } },
    ]
    catalog.push(Device { ..sizes[rng.below(sizes.size)], model: names[rng.below(names.size)] })
  }

  catalog
}

// Most of these sizes are just enough, or not quite enough, for what's in the rack.
fn correction_for(choice: u8, detail: u8, shown: ModelRack) -> Key {
  ModelRack { rack, placements } = shown
  var top = 1, deepest = 1
  for unit in 1..=rack.units {
    here = placements.filter(placement => placement.covers(unit))
    if not here.is_empty() { top = unit }
    deepest = max(deepest, here.sum(placement => Int(placement.device.depth)))
  }

  names: List<Text> = [rack.name, rack.name, rack.name, rack.name, "a1", " B1 ", "C1", " "]
  units: List<Int> = [rack.units, rack.units, top, top, top - 1, top + 3, 42, 100, 101]
  depths: List<Int> = [rack.depth, rack.depth, deepest, deepest - 1, deepest - 1, 1100, 0]
  :correct_rack(
    names[choice / 17 % names.size],
    units[detail % units.size],
    depths[detail % depths.size],
  )
}

fn typed(key: Key) -> Text {
  match key {
    :up => up
    :down => down
    :page_up => page_up
    :page_down => page_down
    :home => home
    :end => end
    :left => left
    :right => right
    :tab => "\t"
    :shift_tab => shift_tab
    :enter => "\r"
    :escape => escape
    :delete => delete
    :space => " "
    :remove_rack => remove_rack
    :save => save_key
    :reopen(_) => ""
    :find(device) => device.model
    :series(first, count) => "{label_key}{first}\t{count}\r"
    :go_to_label(text, downs) => "{find_key}{text}{down.repeat(downs)}\r"
    :label(text) => "{label_key}{clear_field}{text}\r"
    :correct_rack(name, units, depth) => "{edit_rack}{clear_field}{name}\t{units}\t{depth}\r"
    :add_rack(rack) =>
      "{new_rack}{rack.name}\t{clear_field}{rack.units}\t{clear_field}{rack.depth}\r"
  }
}

fn contents_of_model(racks: [ModelRack]) -> List<(Rack, List<Placement>)> {
  racks.map(modeled => (modeled.rack, in_order(modeled.placements)))
}

// The screen has room for seven units.
fn expect_drawing(frame: Frame, model: Model) {
  screen = frame.text()
  if model.racks.is_empty() {
    expect screen.contains("This plan has no racks.")
    return
  }

  expect screen.starts_with("╭ {model.title()} ─")
  var drawn = List<DrawnUnit>()
  for row in 0..min(model.rack().units, 7) { drawn.push(drawn_unit(frame, row + 2)) }
  top = drawn[0].unit
  bottom = top - drawn.size + 1
  expect 1 <= bottom <= (model.preview()?.bottom else model.unit) <= top <= model.rack().units
  for row, unit in drawn {
    expect unit == model.drawn_unit(top - row, unit.side_view.char_count())
  }

  if model.mode is :searching(matches, at) {
    device = matches[at]
    remark = "{device.height}U, {device.depth} mm, {device.side.name}, no room"
    expect screen.contains(remark) == (model.lowest_fit(device) is none)
  }
}

fn expect_agreement(choices: [(u8, u8)]) {
  var bench = Bench.new(two_racks(), (120, 14), drawn_devices)
  _ = bench.press(save_key)
  racks = contents(two_racks()).map(((rack, placements)) => ModelRack { rack, placements })
  var model = Model { catalog: copy drawn_devices[..], racks, saved: racks }
  for step, (choice, detail) in choices {
    for key in keys_for(choice, detail, step, model) {
      if not model.press(key) { continue }
      if key is :reopen(catalog) { bench = Bench.new(saved_plan(), (120, 14), catalog) }

      frame = bench.frame_after(typed(key))
      expect contents(bench.editor.plan) == contents_of_model(model.racks)
      expect contents(saved_plan()) == contents_of_model(model.saved)
      expect bench.editor.has_unsaved_changes == model.is_unsaved
      if not model.refusals.is_empty() {
        if key is :correct_rack(_, _, _) {
          expect model.refusals.has(refusal_in_form(frame.text()))
        } else {
          expect model.refusals.any(refusal => frame.text().contains("│ {refusal} "))
        }

        continue
      }

      expect model.statuses().has(status_of(frame.text()))
      expect_drawing(frame, model)
    }
  }
}

test "after each key, the plan, its file and the screen agree with a plain model" (
  choices: List<(u8, u8)>,
) {
  expect_agreement(choices.first_items(30))
}

test "they still agree in a long session, in which racks fill up" {
  var rng = random.new(each(0..4))
  expect_agreement(List.filled_by(200, _ => (u8(rng.below(256)), u8(rng.below(256)))))
}
