// Whole jobs, from the first key to opening the saved plan again.
import system { FakeDisk }
import ../plan { Plan }
import ../rack { Rack }
import ../test_helpers/editor_bench { Bench, sample_bench, saved_plan }
import ../test_helpers/keyboard {
  backspace, clear_field, delete, edit_rack, escape, find_key, home, label_key, right, save_key, up,
}
import ../test_helpers/samples { contents }
import ../test_helpers/screen_readers { listed, shown_in_field, status_of, title_of }
import ../wording

with Fs, Disk, FileInfo, FileControl = FakeDisk.new()

// Returns each labeled device, in the order that it was placed or read.
fn labeled(plan: Plan) -> List<Text> {
  plan.placed.ids()
    .filter(id => plan.placed.at(id).label is not none)
    .map(id => wording.label_and_place(plan, id))
}

fn label_two_devices(edit bench: Bench) {
  _ = bench.press("Compute Server 1U\r\r{save_key}")
  screen = bench.press("{label_key} db-1 \r")
  expect screen.contains("[unsaved]") and screen.contains("U1 ╶ [db-1] Compute Server 1U")
  expect status_of(screen)
    == "U1: [db-1] Compute Server 1U (1U, 750 mm, front). U1 has 250 mm free."

  _ = bench.press("Leaf Switch 25G\r{up}{up}\r{label_key}")
  expect bench.press("DB-1\r").contains("db-1 is already at U1 of A1.")
  for bad in ["leaf 1", "x".repeat(41)] {
    expect bench.press("{clear_field}{bad}\r")
      .contains("A label has up to 40 letters, digits, dots, dashes and underscores.")
  }

  expect status_of(bench.press("{clear_field}leaf-1\r")).starts_with("U4: [leaf-1] Leaf Switch 25G")
}

fn place_two_series(edit bench: Bench) {
  expect bench.press("Compute Server 2U\r").contains("fits at U2-U3, its lowest fit.")
  expect bench.press("{label_key}web09\t5\r").contains("Only 4 of 5 fit from U2 up.")
  expect bench.editor.plan.placed.size() == 2
  expect status_of(bench.press("{backspace}3\r"))
    == "U7-U8: [web11] Compute Server 2U (2U, 800 mm, front). U7 has 200 mm free."

  _ = bench.press("\tPatch Panel 24-port\r{up}{label_key}")
  expect bench.press("pp\t0\r").contains("How many must be a whole number from 1 to 100.")
  expect bench.press("{backspace}2\r").contains("A series needs a label that ends in a number.")
  expect bench.press("\t{clear_field}WEB08\r").contains("web09 is already at U2-U3 of A1.")
  _ = bench.press("{clear_field}pp99\r")
  expect bench.editor.plan.placed.size() == 7
  expect labeled(bench.editor.plan)[2..] == [
    "web09 at U2-U3 of A1",
    "web10 at U5-U6 of A1",
    "web11 at U7-U8 of A1",
    "pp99 at U2 of A2",
    "pp100 at U3 of A2",
  ]
}

fn find_and_move(edit bench: Bench) {
  expect bench.press("{find_key}zz").contains("No label matches.")
  expect listed(bench.press("{clear_field}1")).map(line => line.cut(' ').0)
    == ["db-1", "leaf-1", "web10", "web11", "pp100"]
  screen = bench.press("{clear_field}LEAF\r")
  expect screen.contains("A1: 10U")
  expect status_of(screen) == "U4: [leaf-1] Leaf Switch 25G (1U, 460 mm, rear). U4 has 540 mm free."

  expect status_of(bench.press("{find_key}web11\r\r\t"))
    == "[web11] Compute Server 2U fits at U4-U5, its lowest fit."
  expect status_of(bench.press("\r{delete}")) == "Removed [web11] Compute Server 2U from U4-U5."
  expect status_of(bench.press("{find_key}pp99\r{label_key}{clear_field}WEB11\r"))
    .starts_with("U2: [WEB11] Patch Panel 24-port")
}

test "two racks are labeled, filled with series, searched, saved and opened again" {
  var bench = sample_bench()
  label_two_devices(edit bench)
  place_two_series(edit bench)
  find_and_move(edit bench)

  _ = bench.press(save_key)
  expect Fs.files["plan.json"].contains(`{"unit":4,"rear":"Leaf Switch 25G","rear_label":"leaf-1"}`)
  expect Fs.files["plan.json"].contains(
    `{"bottom_unit":1,"model":"Compute Server 1U","height_u":1,"depth_mm":750,"mount":"front","label":"db-1"}`
  )

  reopened = labeled(saved_plan())
  expect reopened.size == 6 and reopened.sorted() == labeled(bench.editor.plan).sorted()
}

// Returns the status of a search for the model, which is then canceled.
fn try_search(edit bench: Bench, model: Str) -> Text {
  status = status_of(bench.press(model))
  _ = bench.press(escape)
  status
}

fn rename_and_enlarge(edit bench: Bench) {
  form = bench.press("GPU Server 4U\r\r{label_key}gpu1\r{save_key}{edit_rack}")
  expect ["Name", "Units", "Usable depth (mm)"].map(title => shown_in_field(form, title))
    == ["A1", "10", "1000"]
  expect title_of(bench.press("{backspace}{backspace}B7\r"))
    == "[unsaved] B7: 10U, 1000 mm deep (rack 1 of 2)"
  expect listed(bench.press(find_key)) == ["gpu1 at U1-U4 of B7"]
  _ = bench.press(escape)

  expect try_search(edit bench, "Storage Array 60-bay").starts_with("No room in B7")
  expect try_search(edit bench, "Leaf Switch 25G") == "Leaf Switch 25G would snap to U5."
  expect status_of(bench.press("{edit_rack}\t12\t1400\r"))
    == "U1-U4: [gpu1] GPU Server 4U (4U, 900 mm, front). U1 has 500 mm free."
  expect try_search(edit bench, "Storage Array 60-bay")
    == "Storage Array 60-bay would snap to U5-U8."
  expect try_search(edit bench, "Leaf Switch 25G") == "Leaf Switch 25G would snap to U1."
}

test "a rack is renamed, enlarged, saved and opened again, and another is made smaller" {
  var bench = sample_bench()
  rename_and_enlarge(edit bench)

  _ = bench.press(save_key)
  reopened = saved_plan()
  expect contents(reopened).map(((rack, placements)) => (rack, placements.size)) == [
    (Rack { name: "B7", units: 12, depth: 1400 }, 1),
    (Rack { name: "A2", units: 6, depth: 1000 }, 0),
  ]
  first_row =
    Fs.files["plan.json"].utf8_lossy().lines().first_where(line => line.contains(`{"unit"`))
  expect first_row?.trim() == `{"unit":12,"empty_down_to":5},`
  title = "B7: 12U, 1400 mm deep (rack 1 of 2)"
  var second = Bench.new(reopened)
  expect title_of(second.press("")) == title

  expect bench.press("{edit_rack}{clear_field}a2\r").contains("Another rack has that name.")
  expect bench.press("{clear_field}\r").contains("Give the rack a name.")
  expect bench.press("C1\t101\r").contains("Units must be a whole number from 1 to 100.")
  expect title_of(bench.press(escape)) == title

  expect title_of(bench.press("{edit_rack}\r")) == title and bench.editor.mode is :browsing
  expect title_of(bench.press("{edit_rack}{clear_field}b7\r"))
    == "[unsaved] b7: 12U, 1400 mm deep (rack 1 of 2)"

  screen = bench.press("\t{home}{right}{edit_rack}\t4\t600\r")
  expect title_of(screen) == "[unsaved] A2: 4U, 600 mm deep (rack 2 of 2)"
  expect status_of(screen) == "U4 rear: empty, with 600 mm free."
}
