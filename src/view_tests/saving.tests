// Saving, the question about someone else's file, and quitting.
import file_details
import io
import system { FakeDisk }
import ../plan_json
import ../test_helpers/editor_bench { Bench, sample_bench, saved_plan }
import ../test_helpers/keyboard {
  backspace, clear_field, ctrl_c, delete, down, edit_rack, escape, find_key, home, label_key,
  new_rack, page_down, pasted, quit_key, remove_rack, replace_key, right, save_key, single_keys,
  typed, up,
}
import ../test_helpers/samples { rack_a, two_racks }
import ../test_helpers/screen_readers { status_of, title_of }

with Fs, Disk, FileInfo, FileControl = FakeDisk.new()

fn saved_device_count() -> Size { saved_plan().placed.size() }

fn saved_models() -> List<Text> {
  saved_plan().placed.values.map(placement => placement.device.model).sorted()
}

test "each kind of change is marked as unsaved, until it's saved" {
  var bench = Bench.new(two_racks())
  expect not bench.press("").contains("[unsaved]")
  change = each(
    "swi\r\r",
    "\r{home}\r",
    delete,
    "{new_rack}C1\r",
    "\t{remove_rack}",
    "{edit_rack}x\r",
    "{edit_rack}\t7\r",
    "{edit_rack}\t\t999\r",
    "{label_key}a\r",
    "swi\r{label_key}\r",
  )
  expect bench.press(change).contains("[unsaved]")
  screen = bench.press(save_key)
  expect screen.contains("Saved.") and not screen.contains("[unsaved]")
  expect saved_device_count() == bench.editor.plan.placed.size()
}

test "whatever keys are pressed, the cursor is in the rack and no change passes for saved" (
  choices: List<u8>,
) {
  keys = [
    up,
    down,
    right,
    home,
    page_down,
    "\t",
    "\r",
    "\r",
    escape,
    delete,
    backspace,
    " ",
    "swi\r",
    "pan\r",
    "ser\r",
    "blade",
    "7",
    new_rack,
    edit_rack,
    label_key,
    find_key,
    remove_rack,
    save_key,
    quit_key,
  ]
  var bench = Bench.new(two_racks())
  _ = bench.press(save_key)
  for choice in choices.first_items(60) {
    _ = bench.press(keys[choice % keys.size])
    editor = bench.editor
    expect (editor.shown is none) == editor.plan.order.is_empty()
    expect editor.shown is none or editor.unit <= editor.rack().units
    expect editor.has_unsaved_changes or Fs.files["plan.json"] == plan_json.encode(editor.plan)
  }
}

test "a save in the middle of a move has the device where it was" {
  var bench = Bench.new(two_racks())
  expect bench.press("\r\t{save_key}").contains("Saved.")
  expect saved_device_count() == 3
}

test "a save writes through a link, and keeps the file's permissions" {
  io.save("target.json", `{"racks":[]}`)
  file_details.chmod("target.json", 0o640)
  file_details.make_symlink("target.json", "plan.json")
  var bench = sample_bench([rack_a])
  expect status_of(bench.press("UPS 3 kVA\r\r{save_key}")) == "Saved."

  expect file_details.link_target("plan.json") == "target.json"
  expect Fs.files["target.json"].contains("UPS 3 kVA")
  expect file_details.metadata("target.json", true)?.mode == 0o640
}

test "a save that fails says so, and can be tried again" {
  var bench = Bench.new(two_racks())
  Fs.free_bytes = 0
  screen = bench.press("{delete}{save_key}")
  expect screen.contains("Not saved: ") and screen.contains("[unsaved]")
  Fs.free_bytes = 1 << 20
  expect bench.press(save_key).contains("Saved.") and saved_device_count() == 2
}

test "someone else's save is replaced only if the technician says so" {
  var mine = Bench.new(two_racks()), theirs = Bench.new(two_racks())
  expect theirs.press("swi\r\r{save_key}").contains("Saved.")
  expect mine.press("{delete}{save_key}").contains("The file has changed")
  expect mine.press("\r").contains("The file has changed")
  screen = mine.press(escape)
  expect screen.contains("[unsaved]") and not screen.contains("The file has changed")
  expect mine.press(replace_key).contains("[unsaved]") and saved_device_count() == 4
  expect mine.press("{save_key}{replace_key}").contains("Saved.") and saved_device_count() == 2
  expect mine.press("swi\r\r{save_key}").contains("Saved.") and saved_device_count() == 3
}

test "keys that were meant for the next rack don't replace someone else's save" {
  var bench = Bench.new(two_racks())
  Fs.files["plan.json"] = copy "theirs".bytes
  _ = bench.press("{delete}{save_key}\tswi\r\r")
  expect Fs.files["plan.json"] == "theirs"
}

test "a replacement that fails says so, and leaves the other file" {
  var bench = Bench.new(two_racks())
  Fs.files["plan.json"] = copy "theirs".bytes
  _ = bench.press("{delete}{save_key}")
  Fs.free_bytes = 0
  screen = bench.press(replace_key)
  expect screen.contains("Not saved: ") and screen.contains("[unsaved]")
  expect Fs.files["plan.json"] == "theirs"
}

test "a save that's made while the question is up is asked about too" {
  var first = sample_bench(), second = sample_bench()
  _ = second.press("UPS 3 kVA\r\r{save_key}")
  expect first.press("GPU Server 4U\r\r{save_key}").contains("The file has changed since")
  _ = second.press("Patch Panel 24-port\r\r{save_key}")

  screen = first.press(replace_key)
  expect saved_models() == ["Patch Panel 24-port", "UPS 3 kVA"]
  expect screen.contains("│ The file has changed again.") and screen.contains("[unsaved]")
  expect status_of(first.press(replace_key)) == "Saved." and saved_models() == ["GPU Server 4U"]
}

test "a file that's removed while the question is up has changed again" {
  var bench = sample_bench([rack_a])
  _ = bench.press("{save_key}UPS 3 kVA\r\r")
  Fs.files["plan.json"].push('\n')
  expect bench.press(save_key).contains("The file has changed since")

  io.remove("plan.json")
  expect bench.press(replace_key).contains("The file has changed again.")
  expect not Fs.files.has("plan.json")
  expect status_of(bench.press(replace_key)) == "Saved."
  expect saved_plan().placed.values is [ups] and ups.device.model == "UPS 3 kVA" and ups.bottom == 1
}

// Nobody expects the question that a save may ask, so the keys after it may be meant for the
// editor.
test "no run of the editor's own keys replaces someone else's save" (choices: List<u8>) {
  keys = single_keys.map(key => typed(key)) + [
    backspace,
    clear_field,
    new_rack,
    edit_rack,
    label_key,
    find_key,
    quit_key,
    "r",
    "y",
    "swi",
    pasted("yes\r"),
  ]
  var bench = Bench.new(two_racks())
  Fs.files["plan.json"] = copy "theirs".bytes
  _ = bench.press("{delete}{each(save_key, "{quit_key}\r")}")
  for choice in choices.first_items(40) {
    if bench.session.has_quit() { break }
    _ = bench.press(keys[choice % keys.size])
    expect Fs.files["plan.json"] == "theirs"
  }
}

type Turn = save | save_and_quit | replace | cancel | their_save(u8) | their_removal

test "whenever others write, the file is replaced only as it was last seen here or asked about" (
  turns: List<Turn>,
) {
  var bench = Bench.new(two_racks())
  Fs.files["plan.json"] = copy "theirs".bytes
  _ = bench.press(delete)
  mine = plan_json.encode(bench.editor.plan).into_bytes()

  // `agreed` is the file that the editor may replace without asking.
  var agreed: List<u8>? = none, asked_about: List<u8>? = none, question: Str? = none
  for turn in [Turn.save] + turns.first_items(20) {
    before: List<u8>? = Fs.files.get("plan.json")
    var keys = "", is_written = false
    match turn {
      :their_save(version) => Fs.files["plan.json"] = concat(["theirs {version % 3}"])
      :their_removal => _ = Fs.files.swap_remove("plan.json")
      :cancel => (keys, question) = (escape, none)
      :save if question is not none => keys = save_key
      :save | :save_and_quit => {
        is_quitting = turn is :save_and_quit and bench.editor.has_unsaved_changes
        keys = if is_quitting { "{quit_key}\r" } else { "{escape}{save_key}" }
        (is_written, asked_about, question) = (before == agreed, before, "since")
      }
      :replace if question is none => keys = replace_key
      :replace => {
        keys = replace_key
        (is_written, asked_about, question) = (before == asked_about, before, "again.")
      }
    }

    if is_written { (agreed, question) = (mine, none) }
    screen = bench.press(keys)
    if keys != "" {
      expect Fs.files.get("plan.json") == if is_written { agreed } else { before }
    }

    if bench.session.has_quit() { break }
    expect screen.contains("The file has changed {question else ""}") == (question is not none)
  }
}

test "quitting asks only if there are unsaved changes, even from a dialog" {
  key = each(quit_key, ctrl_c)
  var unchanged = Bench.new(two_racks()), changed = Bench.new(two_racks())
  _ = unchanged.press(key)
  expect unchanged.session.has_quit()

  expect changed.press(
    "{delete}{each("", "swi", new_rack, edit_rack, find_key, label_key, "swi\r{label_key}")}{key}"
  ).contains("aren't saved")
  expect changed.press(escape).contains("[unsaved]") and not changed.session.has_quit()
}

test "the question whether to quit drops a series' form, and the device in hand" {
  var bench = sample_bench([rack_a])
  expect bench.press("UPS 3 kVA\r\rPatch Panel 24-port\r{label_key}pp1\t2{quit_key}")
    .contains("aren't saved")

  screen = bench.press(escape)
  expect bench.editor.mode is :browsing and bench.editor.plan.placed.size() == 1
  expect title_of(screen).starts_with("[unsaved]")
  expect status_of(screen) == "U3 front: empty, with 1000 mm free."
}

test "the changes can be saved or discarded on the way out" {
  (answer, device_count) = each(("\r", 2), ("\t\r", 3), (ctrl_c, 3))
  var bench = Bench.new(two_racks())
  _ = bench.press("{save_key}{delete}{quit_key}{answer}")
  expect bench.session.has_quit() and saved_device_count() == device_count
}

test "the editor stays open if the save on the way out doesn't happen" {
  var bench = Bench.new(two_racks())
  if each(true, false) { Fs.free_bytes = 0 } else { Fs.files["plan.json"] = copy "theirs".bytes }
  expect bench.press("{delete}{quit_key}\r").contains("Not saved") and not bench.session.has_quit()
}

test "saving and quitting work in each dialog as in a new rack's form" {
  keys = each(new_rack, edit_rack, label_key, "swi\r{label_key}", find_key)
  var bench = Bench.new(two_racks())
  screen = bench.press("{save_key}swi\r\r{keys}x")
  expect bench.press(save_key) == screen and saved_device_count() == 3
  _ = bench.press("{each(quit_key, ctrl_c)}\r")
  expect bench.session.has_quit() and saved_device_count() == 4
  expect not Fs.files["plan.json"].contains("label") and not Fs.files["plan.json"].contains("A1x")
}
