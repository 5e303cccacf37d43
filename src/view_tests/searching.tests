// Finding a model in the catalog.
import system { FakeDisk }
import ../rack { Device, Rack }
import ../test_helpers/editor_bench { Bench, bench_with_empty_rack, sample_bench }
import ../test_helpers/keyboard { backspace, down, escape, pasted, right }
import ../test_helpers/samples { at, panel, rack_a, switch, two_racks }
import ../test_helpers/screen_readers { status_of, title_of }

with Fs, Disk, FileInfo, FileControl = FakeDisk.new()

test "typing finds a device, and picking it snaps to the lowest fit" {
  var bench = Bench.new(two_racks())
  screen = bench.press("swi")
  expect screen.contains("Short Switch would snap to U4.") and not screen.contains("Blade Chassis")
  expect bench.press("\r").contains("Short Switch fits at U4, its lowest fit.")
  expect bench.press("\r").contains("U4: Short Switch (1U, 300 mm, rear)")
  expect bench.editor.plan.placed.values.last() == at(4, switch)
}

test "the arrows choose among the matches, and more typing goes back to the best" {
  var bench = Bench.new(two_racks())
  expect bench.press(" {down}{down}").contains("Short Switch would snap")
  expect bench.press("p").contains("Patch Panel would snap")
}

test "a model that has the typed words is listed above one that only has their letters" {
  (keys, first, second, units) = each(
    ("gen 2", "Server 2U Gen 2", "Server 2U Gen 1", "U1-U2"),
    ("B SWITCH", "Brocade Switch B", "Brocade Switch A", "U1"),
    ("switch b", "Brocade Switch B", "Brocade Switch A", "U1"),
    ("2u gen", "Server 2U Gen 1", "Server 2U Gen 2", "U1-U2"),
  )
  var bench = bench_with_empty_rack()
  screen = bench.press(keys)
  expect screen.lines()[3].contains(first) and screen.lines()[5].contains(second)
  expect status_of(screen) == "{first} would snap to {units}."
}

test "Tab keeps the search open, and tries its match in the next rack" {
  var bench = sample_bench([rack_a, Rack { name: "B", units: 6, depth: 1100 }])
  expect status_of(bench.press("array"))
    == "No room in A for Storage Array 60-bay: it's 1050 mm deep, and the rack is 1000 mm."
  expect status_of(bench.press("\t")) == "Storage Array 60-bay would snap to U1-U4."

  screen = bench.press("\r\r")
  expect title_of(screen) == "[unsaved] B: 6U, 1100 mm deep (rack 2 of 2)"
  expect status_of(screen) == "U1-U4: Storage Array 60-bay (4U, 1050 mm, front). U1 has 50 mm free."
}

test "Esc leaves the search with the cursor where it was" {
  var bench = Bench.new(two_racks())
  expect bench.press("{right}swi{escape}").contains("U1 rear: empty")
}

test "with no match, Enter picks nothing" {
  var bench = Bench.new(two_racks())
  expect bench.press("z\r").contains("Nothing in the catalog matches.")
  expect bench.press("{backspace}pan").contains("Patch Panel would snap")
}

test "a pasted name is searched for" {
  var bench = Bench.new(two_racks())
  expect bench.press(pasted("Deep\tServer\r")).contains("Deep Server would snap to U4-U5.")
}

test "a name that's pasted with no-break or wide spaces is found" {
  var bench = sample_bench()
  name = "GPU Server 4U".replace(" ", each("\u{a0}", "\u{3000}"))
  expect status_of(bench.press("{each("", " ")}{pasted(name)}"))
    == "GPU Server 4U would snap to U1-U4."
}

// Returns the matches after these keys, in a catalog of these models.
fn matches_after(models: [Text], keys: Str) -> List<Text> {
  var bench = Bench.new(two_racks(), devices: models.map(model => Device { ..panel, model }))
  _ = bench.press(keys)
  :searching(search) = bench.editor.mode else panic("no search is up")
  search.matches.map(at => models[at])
}

test "a whole name is listed first, whatever space the catalog has in it" {
  name = "Fiber Panel LC{each("  ", "\t", "\n", "\r\n", "\u{a0}")}to SC"
  keys = each(pasted(name), "Fiber Panel LC to SC")
  expect matches_after(["Fiber Panel SC to LC", name], keys).first() == name
}

test "of names that differ only in their spaces, the one that's spaced as typed is first" {
  models: List<Text> = ["Panel A B", "Panel A  B"]
  name = each(models)
  expect matches_after(models, each(name, pasted(name), " {pasted(name)}")).first() == name
}

test "a paste lists the same while browsing, in the open list, and when it's typed" {
  models: List<Text> = ["A B", "A  B", "A\tB", "A\u{a0}B", "A\n\nB", "B A", "AB"]
  spaces: List<Text> = ["", " ", "\u{a0}", "\u{3000}", "\t", "\n", "\r", "\r\n"]
  around = each("", " ", "\r\n")
  text = "{around}a{each(spaces)}{each(spaces)}b{around}"
  matches = matches_after(models, pasted(text))
  expect matches == matches_after(models, " {pasted(text)}")

  // A tab can't be typed, and a line break is typed as the space that's shown for it.
  keys = text.replace("\r\n", " ").replace("\r", " ").replace("\n", " ")
  if not text.contains("\t") { expect matches == matches_after(models, keys) }
}
