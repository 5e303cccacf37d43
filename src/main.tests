// These tests run the real main on a fake terminal. Time is simulated, so waiting takes no time.
import file_details
import io
import sockets { FakeSignals }
import system { FakeDisk, FakeEnv, FakeLog, FakeStdin, FakeStdout }
import unix { FakeTerminal }
import extra/tui
import ./rack { Rack }
import ./test_helpers/editor_bench { saved_plan }
import ./test_helpers/keyboard {
  application_down, backspace, ctrl_c, delete, edit_rack, escape, find_key, label_key, left,
  new_rack, pasted, quit_key, right, save_key, shift_tab, up,
}
import ./test_helpers/samples { sample_catalog }
import ./test_helpers/screen_readers { status_of }

const small_catalog = "model,height_u,depth_mm,mount\nDeep Server,2,800,front\n"

fn disk_with_catalog() -> FakeDisk {
  var disk = FakeDisk.new()
  disk.files["catalog.csv"] = copy small_catalog.bytes
  disk
}

with Env = FakeEnv { vars: Map(), arguments: ["catalog.csv", "plan.json"] },
  Fs, Disk, FileInfo, FileControl = disk_with_catalog(),
  Log = FakeLog.new(),
  Signals = FakeSignals.new(),
  Stdin = FakeStdin { input: [], stays_open: true },
  Stdout, Console = FakeStdout.new(),
  Terminal = FakeTerminal.new()

test "Ctrl-Q quits, and the terminal is put back" {
  // If the key were lost, the program would rightly keep running.
  run_as_written()
  Stdin.after(1s, escape)
  Stdin.after(2s, quit_key)
  expect main() == 0 and Terminal.mode is :normal
  expect Stdout.out.contains("racks.")  // Spaces are sent as moves of the cursor.
}

test "Ctrl-C isn't a success" {
  run_as_written()
  Stdin.after(1s, ctrl_c)
  expect main() == 130
}

test "the terminal is put back after SIGTERM" {
  run_as_written()  // If the signal were lost, the program would rightly keep running.
  Signals.after(1s, :term)
  _ = main()
  expect Terminal.mode is :normal and Signals.exit_signal == :term
}

test "it says so if there's no terminal" {
  Terminal.attached = false
  expect main() == 1 and Log.lines.any(line => line.contains("can't use the terminal"))
}

test "a file that isn't a plan is reported and left alone" {
  Fs.files["plan.json"] = copy "shopping list".bytes
  expect main() == 1 and Fs.files["plan.json"] == "shopping list"
  expect Log.lines.any(line => line.contains("can't open the plan"))
}

test "a mistake in the catalog is reported with its line" {
  Fs.files["catalog.csv"] = concat([small_catalog, "Fan,0,100,rear\n"])
  expect main() == 1
  expect Log.lines.any(line => line.contains("can't read the catalog") and line.contains("line 3"))
  expect not Fs.files.has("plan.json")
}

test "a plan that breaks the rules is reported with the device at fault" {
  device = `{"bottom_unit":2,"model":"Server","height_u":2,"depth_mm":800,"mount":"front"}`
  rack = "\{\"name\":\"A1\",\"units\":2,\"depth_mm\":1000,\"devices\":[{device}]}"
  Fs.files["plan.json"] = concat(["\{\"racks\":[{rack}]}"])
  expect main() == 1
  expect Log.lines.any(line => line.contains(`"Server" doesn't fit at U2 of rack A1`))
}

test "a plan with a bad label is reported with that label, and left alone" {
  device =
    `{"bottom_unit":1,"model":"Server","height_u":2,"depth_mm":800,"mount":"front","label":"db 1"}`
  contents =
    "\{\"racks\":[\{\"name\":\"A1\",\"units\":2,\"depth_mm\":1000,\"devices\":[{device}]}]}"
  io.save("plan.json", contents)
  expect main() == 1 and Fs.files["plan.json"] == contents
  expect Log.lines is [line] and line.contains(`the label "db 1" in rack A1 isn't 1 to 40 letters`)
}

test "a plan with one label in two racks is reported with that label, and left alone" {
  first = `{"bottom_unit":1,"model":"Compute Server 1U","height_u":1,"depth_mm":750,"mount":"front","label":"db-1"}`
  second = `{"bottom_unit":3,"model":"Patch Panel 24-port","height_u":1,"depth_mm":100,"mount":"front","label":"db-1"}`
  racks = [
    "\{\"name\":\"A1\",\"units\":10,\"depth_mm\":1000,\"devices\":[{first}]}",
    "\{\"name\":\"A2\",\"units\":6,\"depth_mm\":1000,\"devices\":[{second}]}",
  ]
  contents = "\{\"racks\":[{racks.join(",")}]}"
  io.save("plan.json", contents)
  expect main() == 1 and Fs.files["plan.json"] == contents
  expect Log.lines
    == ["rack-slots: can't open the plan: the label db-1 in rack A2 is already used in rack A1"]
}

test "a plan with a rack of more than 100 units is reported and left alone" {
  run_as_written()
  contents = `{"racks":[{"name":"A2","units":4248,"depth_mm":1000,"devices":[]}]}`
  io.save("plan.json", contents)
  Stdin.after(1s, quit_key)
  expect main() == 1 and Fs.files["plan.json"] == contents
  expect Log.lines
    == ["rack-slots: can't open the plan: rack A2 has 4248 units, and the limit is 100"]

  io.save("plan.json", contents.replace("4248", "100"))
  expect main() == 0 and Stdout.out.contains("100U")
}

test "a plan in a folder that doesn't exist is refused at the start" {
  run_as_written()
  Env.arguments = ["catalog.csv", "nosuch/plan.json"]
  Stdin.after(1s, ctrl_c)
  expect main() == 1 and not Fs.is_folder("nosuch")
  expect Log.lines
    == [`rack-slots: can't create the plan: "nosuch/plan.json": no such file or folder`]
}

test "a new plan is saved at the start, and then saves like any other" {
  run_as_written()
  Stdin.after(1s, escape)
  Stdin.after(2s, quit_key)
  expect main() == 0 and Fs.files["plan.json"] == "\{\n  \"racks\": []\n}\n"

  // This is the first start again, or else the second.
  if each(true, false) { io.remove("plan.json") }
  Stdin.after(3s, "A1\r{save_key}")
  Stdin.after(4s, quit_key)
  expect main() == 0 and Stdout.out.contains("Saved.") and not Stdout.out.contains("changed")
  expect saved_plan().racks.values == [Rack { name: "A1", units: 42, depth: 1000 }]
}

// Where a plan that doesn't exist yet may be asked for.
type Place =
  | usable_folder
  | link_to_usable_folder
  | missing_folder
  | link_to_missing_folder
  | read_only_folder
  | file_for_folder
  | full_disk

fn prepare(place: Place) {
  Env.arguments = ["catalog.csv", "plans/new.json"]
  if place is not :missing_folder | :file_for_folder { io.make_folders("plans") }
  match place {
    :usable_folder | :missing_folder => {}
    :link_to_usable_folder => file_details.make_symlink("../target.json", "plans/new.json")
    :link_to_missing_folder => file_details.make_symlink("nosuch/target.json", "plans/new.json")
    :read_only_folder => file_details.chmod("plans", 0o555)
    :file_for_folder => io.save("plans", "notes")
    :full_disk => Fs.free_bytes = 0
  }
}

test "wherever a new plan is, either the work can be saved or the editor doesn't start" {
  run_as_written()
  place = each(Place.all)
  prepare(place)
  (files, folders) = (copy Fs.files, copy Fs.folders)

  // This adds a rack and saves it. The second Ctrl-C would discard what wasn't saved.
  Stdin.after(1s, "A1\r{save_key}{ctrl_c}{ctrl_c}")
  exit_code = main()
  if place is :usable_folder | :link_to_usable_folder {
    expect plan_file.open("plans/new.json").1.racks.values.map(rack => rack.name) == ["A1"]
  } else {
    expect exit_code == 1 and not Terminal.has_set_mode
    expect Log.lines is [line] and line.contains(`can't create the plan: "plans/`)
    expect Fs.files == files and Fs.folders == folders
  }
}

test "a plan that exists isn't written at the start, and opens even if it's read-only" {
  run_as_written()
  contents = `{"racks":[{"name":"A1","units":6,"depth_mm":1000,"devices":[]}]}`
  io.make_folders("plans")
  io.save("plans/old.json", contents)
  if each(false, true) {
    file_details.chmod("plans/old.json", 0o444)
    file_details.chmod("plans", 0o555)
  }

  Env.arguments = ["catalog.csv", "plans/old.json"]
  changes = Fs.changes_tried
  Stdin.after(1s, quit_key)
  expect main() == 0 and Stdout.out.contains("A1:")
  expect Fs.changes_tried == changes and Fs.files["plans/old.json"] == contents
}

const empty_rack = `{"racks":[{"name":"A","units":6,"depth_mm":1000,"devices":[]}]}`

// Opens the plan and types each piece at once, with a pause before the next. Returns the last
// screen.
fn screen_after(pieces: [Text]) -> Text {
  Stdout.out = []
  Stdin.stays_open = false
  for at, piece in pieces { Stdin.after(2s * (at + 1), piece) }
  Stdin.after(2s * (pieces.size + 1), "\x1b[I")  // This report of focus keeps the input open.
  _ = main()

  var screen = tui.Pane.new(120, 24, 0)
  _ = screen.push(Stdout.out.cut_bytes("\x1b[?1049l").0)  // This leaves the full screen.
  screen.frame(0).text()
}

fn start_with_empty_rack() {
  run_as_written()
  Terminal.columns = 120
  io.save("catalog.csv", sample_catalog)
  io.save("plan.json", empty_rack)
}

test "a device in hand is canceled by an Esc that comes together with the next key" {
  start_with_empty_rack()
  screen = screen_after(["patch\r", "{escape}g", "pu\r\r"])
  expect status_of(screen) == "U1-U4: GPU Server 4U (4U, 900 mm, front). U1 has 100 mm free."
  expect not screen.contains("Patch Panel")
}

test "a correction and a move are canceled by an Esc that comes together with the next key" {
  start_with_empty_rack()
  correction: List<Text> = ["{edit_rack}2", "{escape}g", "pu\r"]
  screen = screen_after(correction)
  expect screen.starts_with("╭ A: 6U, 1000 mm deep (rack 1 of 1) ─")
  expect status_of(screen) == "GPU Server 4U fits at U1-U4, its lowest fit."

  moved = screen_after(correction + ["\r", "\r{up}{up}", "{escape}{save_key}"])
  expect status_of(moved) == "Saved." and moved.contains("Type a model")
  expect saved_plan().placed.values is [server]
    and server.device.model == "GPU Server 4U"
    and server.bottom == 1
}

test "a device that the catalog has since revised is pointed out, and keeps its size" {
  start_with_empty_rack()
  _ = screen_after(["Edge Server 1U Short\r\r", "Leaf Switch 25G\r\r", save_key])
  saved = copy Fs.files["plan.json"]
  io.save("catalog.csv", sample_catalog.replace("Short,1,450", "Short,1,650"))

  screen = screen_after([])
  expect status_of(screen)
    == "Placed devices that differ from the catalog: 1. The first is Edge Server 1U Short at U1 of A."
  expect not screen.contains("[unsaved]") and Fs.files["plan.json"] == saved
  expect status_of(screen_after([right]))
    == "U1: Leaf Switch 25G (1U, 460 mm, rear). U1 has 90 mm free."
  expect status_of(screen_after([right, left]))
    == "U1: Edge Server 1U Short (1U, 450 mm, front). U1 has 90 mm free. The catalog now says 1U, 650 mm, front."

  expect status_of(screen_after([delete, "Edge Server 1U Short\r\r", save_key, left]))
    == "U2: Edge Server 1U Short (1U, 650 mm, front). U2 has 350 mm free."
  expect status_of(screen_after([])) == "U1 front: empty, with 540 mm free."
}

test "devices that differ are counted in all racks, but not one whose model the catalog lacks" {
  start_with_empty_rack()
  _ = screen_after([
    "UPS 3 kVA\r\r",
    "GPU Server 4U\r\r{label_key}gpu1\r",
    "{new_rack}B\rpatch\r\r",
    save_key,
  ])
  rows = "gpu server 4u,5,900,front\nPatch Panel 24-port,1,100,rear\n"
  io.save("catalog.csv", "model,height_u,depth_mm,mount\n{rows}")
  expect status_of(screen_after([]))
    == "Placed devices that differ from the catalog: 2. The first is [gpu1] GPU Server 4U at U3-U6 of A."
}

// Each of these leaves something up that Esc cancels, apart from the first.
const openings: List<Text> = [
  "",
  "patch",
  "patch\r",
  "patch\r{up}{label_key}pp1\t2",         // a series, above the lowest fit
  "patch\r\r\r{up}",                      // a move
  "patch\r\r{label_key}pp1",              // a label
  "patch\r\r{label_key}pp1\r{find_key}",  // the list of labels
  "{new_rack}B",                          // a new rack
  "{edit_rack}2\t7",                      // a correction
  "patch\r\r{quit_key}",                  // the question whether to quit
]

// After an Esc, these begin as a special key or a terminal's reply does, but aren't one.
const lookalikes: List<Text> = [
  "O\r",
  "Outlet",
  "On",
  "O 2u",
  "[\r",
  "[gpu",
  "[ gpu",
  "[1\r",
  "PDU",
  "P24",
  "P2 port",
  "P3{backspace}",
  "]1",
  "_G",
]

const ordinary_keys: List<Text> = [
  "gpu",
  "é",
  " ",
  "2",
  "\r",
  "\t",
  backspace,
  escape,
  up,
  application_down,
  delete,
  shift_tab,
  edit_rack,
  find_key,
  new_rack,
  save_key,
  label_key,
  pasted("ups"),
]

const later_keys: List<Text> = ordinary_keys + lookalikes

fn expect_same_at_any_speed(opening: Str, later: [Text]) {
  var keys: List<Text> = [opening, escape]
  for text in later {
    keys.append(if text.starts_with(escape) { [text] } else { text.chars.map(char => "{char}") })
  }

  start_with_empty_rack()
  slow = (screen_after(keys), copy Fs.files["plan.json"])
  start_with_empty_rack()
  expect (screen_after([keys.join("")]), copy Fs.files["plan.json"]) == slow
}

test "whatever is up, Esc and the next key do the same together as they do apart" {
  expect_same_at_any_speed(each(openings), [each(later_keys)])
}

test "any run of keys and Escs does the same together as it does apart" (
  opening: u8,
  choices: List<(Bool, u8)>,
) {
  later = choices.first_items(8).flat_map(((is_canceled, choice)) => {
    key = later_keys[choice % later_keys.size]
    if is_canceled { [key, escape] } else { [key] }
  })

  expect_same_at_any_speed(openings[opening % openings.size], later + ["\r", save_key])
}
