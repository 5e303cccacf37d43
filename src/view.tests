// A Session runs the view with no terminal.
import ./plan { Plan }
import ./rack { Rack }
import ./samples { at, panel, server, small_rack, switch }

const up = "\x1b[A"
const down = "\x1b[B"
const right = "\x1b[C"
const home = "\x1b[H"
const page_down = "\x1b[6~"
const shift_tab = "\x1b[Z"

// An editor, and the screen that it's on.
type Bench { editor: Editor, session: ui.Session }

fn Bench.new(take plan: Plan, size: (Int, Int) = (80, 14)) -> Bench {
  Bench { editor: Editor.new(plan), session: ui.Session.new(size) }
}

// Returns the text on the screen after these keys.
fn Bench.press(edit self, keys: Str) -> Text {
  @session.send_keys(keys)
  frame = @session.render((edit provider) => with ui.View = edit provider { show(edit @editor) })
  frame.text()
}

// A1 has a server in U1-U2, and a panel and a switch in U3. B1 is tall, shallow and empty.
fn two_racks() -> Plan {
  var plan = Plan.new()
  first = plan.add_rack(small_rack)
  for placement in [at(1, server), at(3, panel), at(3, switch)] { _ = plan.place(first, placement) }
  _ = plan.add_rack(Rack { name: "B1", units: 42, depth: 600 })
  plan
}

test "the screen shows both sides of each unit, and the depth between them" {
  var bench = Bench.new(two_racks(), (50, 14))
  expect bench.press("").starts_with("""
    ╭ A1: 6U, 1000 mm deep (rack 1 of 2) ────────────╮
    │     Front             Depth      Rear          │
    │U6                 │···········│                │
    │U5                 │···········│                │
    │U4                 │···········│                │
    │U3 ╶ Patch Panel   │█·······▓▓▓│╶ Short Switch  │
    │U2 ┌ Deep Server   │████████···│                │
    │U1 └ Deep Server   │████████···│                │
    """)
}

test "the status line describes what's under the cursor" {
  var bench = Bench.new(two_racks())
  expect bench.press("").contains("U1-U2: Deep Server (2U, 800 mm, front). U1 has 200 mm free.")
  expect bench.press(right).contains("U1 rear: empty, with 200 mm free.")
  expect bench.press("{up}{up}")
    .contains("U3: Short Switch (1U, 300 mm, rear). U3 has 600 mm free.")
}

test "the cursor stops at the top and the bottom" {
  var bench = Bench.new(two_racks())
  expect bench.press(up.repeat(9)).contains("U6 front")
  expect bench.press("{page_down}{down}").contains("U1 has")
}

test "Tab goes round the racks, and a tall one scrolls with the cursor" {
  var bench = Bench.new(two_racks())
  screen = bench.press("\t")
  expect screen.contains("B1: 42U, 600 mm deep (rack 2 of 2)") and not screen.contains("U42")
  expect bench.press(home).contains("│U42")
  expect bench.press("\t").contains("U6 front")
  expect bench.press(shift_tab).contains("B1: 42U")
}

test "a screen of any size can be drawn" {
  var bench = Bench.new(two_racks(), (each(0, 1, 5, 12, 300), each(0, 1, 4, 5, 100)))
  expect bench.press("{home}\t") succeeds
}
