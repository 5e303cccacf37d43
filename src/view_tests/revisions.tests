// Placed devices whose size the catalog has since revised.
import system { FakeDisk }
import ../catalog { devices_in }
import ../plan { Plan }
import ../rack { Device }
import ../test_helpers/editor_bench { Bench, sample_bench, saved_plan }
import ../test_helpers/keyboard { clear_field, edit_rack, label_key, left, save_key, up }
import ../test_helpers/samples { at, rack_a, server, small_rack, switch }
import ../test_helpers/screen_readers { refusal_in_form, status_of }

with Fs, Disk, FileInfo, FileControl = FakeDisk.new()

// A has a server in U1 and a switch in U2. The server was placed as 450 mm, and is now listed as
// 650.
fn revised_bench() -> Bench {
  var bench = sample_bench([rack_a])
  _ = bench.press("Edge Server 1U Short\r\r{label_key}e1\rLeaf Switch 25G\r{up}\r{save_key}")
  revised = devices_in(bench.editor.catalog).map(device => {
    if device.model == "Edge Server 1U Short" { Device { ..device, depth: 650 } } else { device }
  })

  Bench.new(saved_plan(), (80, 24), revised)
}

test "a move and a rack's correction go by the size that a device was placed with" {
  var bench = revised_bench()
  expect status_of(bench.press("\r{up}\r"))
    == "U2: [e1] Edge Server 1U Short (1U, 450 mm, front). U2 has 90 mm free. The catalog now says 1U, 650 mm, front."
  expect refusal_in_form(bench.press("{edit_rack}\t\t909\r"))
    == "Leaf Switch 25G in U2 and [e1] Edge Server 1U Short in U2 need 910 mm together."
  expect status_of(bench.press("{clear_field}910\r")).contains("U2 has 0 mm free.")
}

test "a new series has the revised size, and no warning" {
  var bench = revised_bench()
  expect status_of(bench.press("edge\r")) == "Edge Server 1U Short fits at U3, its lowest fit."
  expect status_of(bench.press("{label_key}e2\t2\r"))
    == "U4: [e3] Edge Server 1U Short (1U, 650 mm, front). U4 has 350 mm free."
}

test "however long the names are, a warning that the catalog differs is shown whole" {
  model = "Server{" with options".repeat(each(0..12))}"
  var plan = Plan.new()
  rack = plan.add_rack(small_rack)
  _ = plan.place(rack, at(1, Device { ..server, model }, each(none, "x".repeat(40))))
  var bench = Bench.new(plan, (each(40, 80), 24), [Device { ..switch, model }])
  opening = bench.press("").words().list().join(" ")
  expect opening.contains("differ from the catalog: 1.") and opening.contains("U2 of A1.")
  browsing = bench.press(left).words().list().join(" ")
  expect browsing.contains("mm free. The catalog now says 1U, 300 mm, rear.")
}
