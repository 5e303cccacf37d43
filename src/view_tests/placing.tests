// Putting a device down, moving it and removing it.
import system { FakeDisk }
import ../test_helpers/editor_bench { Bench }
import ../test_helpers/keyboard { delete, down, escape, remove_rack, right, shift_tab, up }
import ../test_helpers/samples { at, panel, server, switch, two_racks }

with Fs, Disk, FileInfo, FileControl = FakeDisk.new()

test "the snap can be overridden, but not past the top, and Space goes back to it" {
  var bench = Bench.new(two_racks())
  expect bench.press("server\r{up.repeat(5)}").contains("fits at U5-U6. The lowest fit is U4.")
  expect bench.press(" ").contains("fits at U4-U5, its lowest fit.")
  _ = bench.press("{up}\r")
  expect bench.editor.plan.placed.values.last() == at(5, server)
}

test "an override onto another device is refused, with the reason" {
  var bench = Bench.new(two_racks(), (120, 14))
  expect bench.press("swi\r{down}\r")
    .contains("Can't go at U3: Short Switch in U3 is on the same rails.")
  screen = bench.press("{down}\r")
  expect screen.contains("Can't go at U2: it needs 300 mm, and Deep Server in U1-U2 leaves 200 mm.")
  expect screen.contains("xxx")
  _ = bench.press(escape)
  expect bench.editor.mode is :browsing and bench.editor.plan.placed.size() == 3
}

test "the editor says when there's no room, and Tab tries the next rack" {
  var bench = Bench.new(two_racks(), (120, 14))
  expect bench.press("blade").contains("10U, 500 mm, front, no room")
  expect bench.press("\r\r")
    .contains("No room in A1 for Blade Chassis: it's 10U, and the rack is 6U.")
  expect bench.press("\t").contains("Blade Chassis fits at U1-U10, its lowest fit.")
  _ = bench.press(escape)
  expect bench.press("server").contains("No room in B1 for Deep Server: it's 800 mm deep")
  expect bench.press("\t\r\rserver\r")
    .contains("no run of 2U has 800 mm free behind the front rails.")
}

test "Enter picks a device up by any of its units, and it isn't in its own way" {
  var bench = Bench.new(two_racks())
  expect bench.press("{up}\r").contains("Deep Server fits at U1-U2, its lowest fit.")
  expect bench.press("{up}\r").contains("Can't go at U2-U3: Patch Panel in U3")
  _ = bench.press("{up}{up}\r")
  expect bench.editor.plan.placed.values == [at(4, server), at(3, panel), at(3, switch)]
}

test "a device that's carried to another rack snaps there" {
  var bench = Bench.new(two_racks())
  expect bench.press("{up}{up}\r\t\r").contains("U1: Patch Panel")
  expect not bench.press("\t").contains("Patch Panel")
  expect bench.editor.plan.placed.size() == 3
}

test "with one rack, Tab carries a device nowhere, so it isn't snapped" {
  var bench = Bench.new(two_racks())
  _ = bench.press("\t{remove_rack}server\r{up}")
  expect bench.press(each("\t", shift_tab)).contains("fits at U5-U6. The lowest fit is U4.")
}

test "a move that's refused or canceled leaves the plan as it was" {
  var bench = Bench.new(two_racks())
  expect bench.press("\r\t\r").contains("No room in B1")
  _ = bench.press(escape)
  expect bench.editor.plan.placed.values == two_racks().placed.values
  expect bench.press("\t").contains("U1-U2: Deep Server")
}

test "Delete removes the device on the cursor's side, and its space can be used again" {
  var bench = Bench.new(two_racks())
  expect bench.press("{right}{delete}").contains("U1 rear: empty")
  expect bench.press("{up}{up}{delete}").contains("Removed Short Switch from U3.")
  expect bench.press(right).contains("U3 rear: empty, with 900 mm free.")
  expect bench.press("swi").contains("would snap to U3.")
}
