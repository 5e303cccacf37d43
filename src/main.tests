// These tests run the real main on a fake terminal. Time is simulated, so waiting takes no time.
import sockets { FakeSignals }
import system { FakeDisk, FakeEnv, FakeLog, FakeStdin, FakeStdout }
import unix { FakeTerminal }

const catalog_csv = "model,height_u,depth_mm,mount\nDeep Server,2,800,front\n"

fn disk_with_catalog() -> FakeDisk {
  var disk = FakeDisk.new()
  disk.files["catalog.csv"] = copy catalog_csv.bytes
  disk
}

with Env = FakeEnv { vars: Map(), arguments: ["catalog.csv", "plan.json"] },
  Fs, Disk, FileInfo, FileControl = disk_with_catalog(),
  Log = FakeLog.new(),
  Signals = FakeSignals.new(),
  Stdin = FakeStdin { input: [], stays_open: true },
  Stdout, Console = FakeStdout.new(),
  Terminal = FakeTerminal.new()

test "Ctrl-Q quits, and the terminal is put back" {
  // If the key were lost, the program would rightly keep running.
  run_as_written()
  Stdin.after(1s, "\x1b")
  Stdin.after(2s, "\x11")
  expect main() == 0 and Terminal.mode is :normal
  expect Stdout.out.contains("racks.")  // Spaces are sent as moves of the cursor.
}

test "Ctrl-C isn't a success" {
  run_as_written()
  Stdin.after(1s, "\x03")
  expect main() == 130
}

test "the terminal is put back after SIGTERM" {
  run_as_written()  // If the signal were lost, the program would rightly keep running.
  Signals.after(1s, :term)
  _ = main()
  expect Terminal.mode is :normal and Signals.exit_signal == :term
}

test "it says so if there's no terminal" {
  Terminal.attached = false
  expect main() == 1 and Log.lines.any(line => line.contains("can't use the terminal"))
}

test "a file that isn't a plan is reported and left alone" {
  Fs.files["plan.json"] = copy "shopping list".bytes
  expect main() == 1 and Fs.files["plan.json"] == "shopping list"
  expect Log.lines.any(line => line.contains("can't open the plan"))
}

test "a mistake in the catalog is reported with its line" {
  Fs.files["catalog.csv"] = concat([catalog_csv, "Fan,0,100,rear\n"])
  expect main() == 1
  expect Log.lines.any(line => line.contains("can't read the catalog") and line.contains("line 3"))
}

test "a plan that breaks the rules is reported with the device at fault" {
  device = `{"bottom_unit":2,"model":"Server","height_u":2,"depth_mm":800,"mount":"front"}`
  rack = "\{\"name\":\"A1\",\"units\":2,\"depth_mm\":1000,\"devices\":[{device}]}"
  Fs.files["plan.json"] = concat(["\{\"racks\":[{rack}]}"])
  expect main() == 1
  expect Log.lines.any(line => line.contains(`"Server" doesn't fit at U2 of rack A1`))
}

test "a plan in a folder that doesn't exist is refused at the start" {
  run_as_written()
  Env.arguments = ["catalog.csv", "nosuch/plan.json"]
  Stdin.after(1s, "\x03")
  expect main() == 1 and not Fs.is_folder("nosuch")
  expect Log.lines
    == [`rack-slots: can't create the plan: "nosuch/plan.json": no such file or folder`]
}
