// Presses drawn keys in both the editor and the plain model in model.tests, and compares the two.
import random
import system { FakeDisk }
import extra/tui { Frame }
import ../model { DrawnUnit, FieldKey, Key, Model, ModelField, ModelRack }
import ../plan { Plan }
import ../rack { Device, Placement, Rack }
import ../test_helpers/editor_bench { Bench, bench_with_empty_rack, saved_plan }
import ../test_helpers/keyboard {
  backspace, delete, edit_rack, end, home, left, new_rack, page_up, pasted, right, save_key,
  shift_tab, single_keys, typed,
}
import ../test_helpers/samples { at, chassis, contents, in_order, panel, server, switch, two_racks }
import ../test_helpers/screen_readers { drawn_unit, refusal_in_form, shown_in_field, status_of }

with Fs, Disk, FileInfo, FileControl = FakeDisk.new()

const power_strip = Device { model: "Power Strip", height: 3, depth: 200, side: :rear }
const drawn_devices = [server, panel, switch, chassis, power_strip]

// Most of these are exactly the depth of one device or of a pair.
const drawn_depths = [200, 299, 400, 800, 999, 1000]

// There are few of these, so that they're often taken.
const drawn_labels: List<Text> = [
  "", "a1", "A2", " a3 ", "a09", "a10", "A9", "9", "Db", "a 1", "é1",
]

// Each model may be resized, written another way, renamed or left as it is.
fn revised_catalog(choice: u8, detail: u8) -> List<Device> {
  var rng = random.new(Int(choice) * 256 + detail), catalog = List<Device>()
  for device in drawn_devices {
    names: List<Text> = [
      device.model,
      device.model,
      device.model.upper_ascii(),
      device.model.replace(" ", "  "),
    ]
    sizes = [
      device,
      Device { ..device, height: device.height + 1 },
      Device { ..device, depth: device.depth - 1 },
      Device { ..device, side: if device.side is :front { :rear } else { :front } },
    ]
    catalog.push(Device { ..sizes[rng.below(sizes.size)], model: names[rng.below(names.size)] })
  }

  catalog
}

// Most of these sizes are just enough, or not quite enough, for what's in the rack.
fn correction_for(choice: u8, detail: u8, shown: ModelRack) -> Key {
  ModelRack { rack, placements } = shown
  var top = 1, deepest = 1
  for unit in 1..=rack.units {
    here = placements.filter(placement => placement.covers(unit))
    if not here.is_empty() { top = unit }
    deepest = max(deepest, here.sum(placement => Int(placement.device.depth)))
  }

  names: List<Text> = [rack.name, rack.name, rack.name, rack.name, "a1", " B1 ", "C1", " "]
  units: List<Int> = [rack.units, rack.units, top, top, top - 1, top + 3, 42, 100, 101]
  depths: List<Int> = [rack.depth, rack.depth, deepest, deepest - 1, deepest - 1, 1100, 0]
  :correct_rack(
    names[choice / 17 % names.size],
    units[detail % units.size],
    depths[detail % depths.size],
  )
}

// Single keys alone would seldom fill a rack or finish a move, so some choices are a few in a row.
fn keys_for(choice: u8, detail: u8, step: Int, model: Model) -> List<Key> {
  device = model.catalog[detail % model.catalog.size]
  key = single_keys[detail % single_keys.size]
  label = drawn_labels[detail % drawn_labels.size]
  match choice % 17 {
    0 => [:find(device), :enter, :enter]
    1 => [:find(device), :enter, :up, :enter]
    2 => [:find(device), :enter, :down]
    3 => [:enter, key, :enter]
    4 => [:enter, :tab, :enter, :escape]
    5 => [:escape, key]
    6 if detail % 3 == 0 => [
      :add_rack(Rack {
        name: "R{step}",
        units: detail / 3 % 12 + 1,
        depth: drawn_depths[choice / 17 % drawn_depths.size],
      }),
    ]
    7 | 8 => [:label(label), :escape]
    9 | 10 => [
      :find(device),
      :enter,
      if choice % 17 == 9 { :space } else { :up },
      :series(label, choice / 17 % 5),
      :escape,
      :escape,
    ]
    11 => [:go_to_label(["", "A", " a1", "9", "z"][detail % 5], choice / 17 % 3), :escape]
    12 | 13 if not model.racks.is_empty() => [
      correction_for(choice, detail, model.racks[model.shown]),
      :escape,
    ]
    14 if detail >= 128 => [:save, :reopen(revised_catalog(choice, detail))]
    else => [key]
  }
}

fn contents_of_model(racks: [ModelRack]) -> List<(Rack, List<Placement>)> {
  racks.map(modeled => (modeled.rack, in_order(modeled.placements)))
}

// The screen has room for seven units.
fn expect_drawing(frame: Frame, model: Model) {
  screen = frame.text()
  if model.racks.is_empty() {
    expect screen.contains("This plan has no racks.")
    return
  }

  expect screen.starts_with("╭ {model.title()} ─")
  var drawn = List<DrawnUnit>()
  for row in 0..min(model.rack().units, 7) { drawn.push(drawn_unit(frame, row + 2)) }
  top = drawn[0].unit
  bottom = top - drawn.size + 1
  expect 1 <= bottom <= (model.preview()?.bottom else model.unit) <= top <= model.rack().units
  for row, unit in drawn {
    expect unit == model.drawn_unit(top - row, unit.side_view.char_count())
  }

  if model.mode is :searching(matches, at) {
    device = matches[at]
    remark = "{device.height}U, {device.depth} mm, {device.side.name}, no room"
    expect screen.contains(remark) == (model.lowest_fit(device) is none)
  }
}

fn expect_agreement(choices: [(u8, u8)]) {
  var bench = Bench.new(two_racks(), (120, 14), drawn_devices)
  _ = bench.press(save_key)
  racks = contents(two_racks()).map(((rack, placements)) => ModelRack { rack, placements })
  var model = Model { catalog: copy drawn_devices[..], racks, saved: racks }
  for step, (choice, detail) in choices {
    for key in keys_for(choice, detail, step, model) {
      if not model.press(key) { continue }
      if key is :reopen(catalog) { bench = Bench.new(saved_plan(), (120, 14), catalog) }

      frame = bench.frame_after(typed(key))
      expect contents(bench.editor.plan) == contents_of_model(model.racks)
      expect contents(saved_plan()) == contents_of_model(model.saved)
      expect bench.editor.has_unsaved_changes == model.is_unsaved
      if not model.refusals.is_empty() {
        if key is :correct_rack(_, _, _) {
          expect model.refusals.has(refusal_in_form(frame.text()))
        } else {
          expect model.refusals.any(refusal => frame.text().contains("│ {refusal} "))
        }

        continue
      }

      expect model.statuses().has(status_of(frame.text()))
      expect_drawing(frame, model)
    }
  }
}

test "after each key, the plan, its file and the screen agree with a plain model" (
  choices: List<(u8, u8)>,
) {
  expect_agreement(choices.first_items(30))
}

test "they still agree in a long session, in which racks fill up" {
  var rng = random.new(each(0..4))
  expect_agreement(List.filled_by(200, _ => (u8(rng.below(256)), u8(rng.below(256)))))
}

const field_keys: List<(Text, FieldKey)> = [
  ("4", :insert("4")),
  ("2", :insert("2")),
  ("U", :insert("U")),
  (pasted("42"), :insert("42")),
  (pasted("90\r"), :insert("90")),
  (pasted(""), :nothing),
  (pasted("\r"), :nothing),
  (page_up, :nothing),
  (backspace, :backspace),
  (delete, :delete),
  (left, :left),
  (right, :right),
  (home, :home),
  (end, :end),

  // Ctrl with H, B, F, A and E are other ways to type those.
  ("\x08", :backspace),
  ("\x02", :left),
  ("\x06", :right),
  ("\x01", :home),
  ("\x05", :end),
]

test "after each key, the form's fields agree with a plain model" (choices: List<u8>) {
  var bench = if each(true, false) { bench_with_empty_rack() } else { Bench.new(Plan.new()) }
  (opening, name) = if bench.editor.shown is none {
    (new_rack, "")
  } else {
    each((new_rack, ""), (edit_rack, "A1"))
  }

  _ = bench.press(opening)
  var focus = 0
  var fields = [
    ModelField { before: name, is_offered: false },
    ModelField { before: "42", is_offered: true },
    ModelField { before: "1000", is_offered: true },
  ]

  // The fields are wide enough for this many keys.
  for choice in choices.first_items(12) {
    var keys = ""
    match choice % 8 {
      0 | 1 => (keys, focus) = ("\t", (focus + 1) % 3)
      2 => (keys, focus) = (shift_tab, (focus + 2) % 3)

      // With no name, the form stays up.
      3 if "{fields[0].before}{fields[0].after}".is_empty() => keys = "\r"
      else => {
        (sent, key) = field_keys[choice / 8 % field_keys.size]
        keys = sent
        fields[focus].press(key)
      }
    }

    screen = bench.press(keys)
    for at, title in ["Name", "Units", "Usable depth (mm)"] {
      expect shown_in_field(screen, title) == fields[at].before + fields[at].after
    }
  }
}
