import ./test_helpers/samples { at, contents, panel, server, small_rack, switch }

const sample = """
  \{
    "racks": [
      \{
        "name": "A1",
        "units": 6,
        "depth_mm": 1000,
        "elevation": [
          \{"unit":6,"empty_down_to":4},
          \{"unit":3,"front":"Patch Panel","rear":"Short Switch"},
          \{"unit":2,"front":"Deep Server"},
          \{"unit":1,"front":"Deep Server"}
        ],
        "devices": [
          \{"bottom_unit":3,"model":"Patch Panel","height_u":1,"depth_mm":100,"mount":"front"},
          \{"bottom_unit":3,"model":"Short Switch","height_u":1,"depth_mm":300,"mount":"rear"},
          \{"bottom_unit":1,"model":"Deep Server","height_u":2,"depth_mm":800,"mount":"front"}
        ]
      }
    ]
  }

  """

test "the file shows the front and the rear of each unit" {
  var plan = Plan.new()
  home = plan.add_rack(small_rack)
  for placement in [at(1, server), at(3, switch), at(3, panel)] { _ = plan.place(home, placement) }
  expect encode(plan) == sample
  expect contents(decode(sample)) == contents(plan)
}

test "a file whose devices collide or stick out is refused" {
  bottom = each(2, 6)
  expect decode(
    sample.replace(`"bottom_unit":1`, "\"bottom_unit\":{bottom}")
  ) fails Inconsistency.no_room("A1", "Deep Server", bottom)
}

test "a device's line that's copied by hand is refused until its unit is changed" {
  entry = `{"bottom_unit":1,"model":"Patch Panel","height_u":1,"depth_mm":100,"mount":"front"}`
  start = "\{\"racks\":[\{\"name\":\"A1\",\"units\":6,\"depth_mm\":1000,\"devices\":[{entry}"
  refusal = Inconsistency.no_room("A1", "Patch Panel", 1)
  expect decode("{start},{entry}]}]}") fails Inconsistency.no_room("A1", "Patch Panel", 1)
  expect "{refusal}" == `"Patch Panel" doesn't fit at U1 of rack A1`

  moved = entry.replace(`"bottom_unit":1`, `"bottom_unit":2`)
  expect contents(decode("{start},{moved}]}]}")) == [(small_rack, [at(1, panel), at(2, panel)])]
}

test "a file that was changed only in its elevation is refused" {
  expect decode(sample.replace(`,"rear":"Short Switch"`, "")) fails Inconsistency.stale_elevation(
    "A1"
  )
}

test "a file may leave out the elevation, but not repeat a rack's name" {
  rack = `{"name":"A1","units":6,"depth_mm":1000,"devices":[]}`
  expect contents(decode("\{\"racks\":[{rack}]}")) == [(small_rack, [])]
  expect decode("\{\"racks\":[{rack},{rack}]}") fails Inconsistency.repeated_name("A1")
}

test "a refusal names the rack at fault" {
  expect "{Inconsistency.repeated_name("A1")}" == "two racks are named A1"
  expect "{Inconsistency.stale_elevation("A1")}"
    == "the elevation of rack A1 doesn't match its devices"
}

test "a number out of range, or a field that a save would erase, is refused" {
  expect decode(sample.replace(`"units": 6`, `"units": 0`)) fails json.Error { .. }
  expect decode(sample.replace(`"units": 6`, `"units": 6, "row": 3`)) fails json.Error { .. }
}

test "a rack opens exactly if it has at most 100 units, whatever its depth" {
  units = each(1, 99, 100, 101, 4248, Int.max_value())
  rack = "\{\"name\":\"A2\",\"units\":{units},\"depth_mm\":{Int.max_value()},\"devices\":[]}"
  source = "\{\"racks\":[{rack}]}"
  if units <= 100 {
    expect decode(source).racks.values[0].units == units
  } else {
    expect decode(source) fails Inconsistency.too_tall("A2", units)
  }
}

test "the tallest rack can be saved" {
  var plan = Plan.new()
  home = plan.add_rack(Rack { ..small_rack, units: 100 })
  _ = plan.place(home, at(100, panel))
  expect contents(decode(encode(plan))) == contents(plan)
}

// This is the sample, with a label on each device.
fn labeled_sample() -> Text {
  sample
    .replace(
      `"rear":"Short Switch"`,
      `"rear":"Short Switch","front_label":"pp1","rear_label":"Sw.1"`,
    )
    .replace(`"front":"Deep Server"`, `"front":"Deep Server","front_label":"db-1"`)
    .replace(`100,"mount":"front"`, `100,"mount":"front","label":"pp1"`)
    .replace(`300,"mount":"rear"`, `300,"mount":"rear","label":"Sw.1"`)
    .replace(`800,"mount":"front"`, `800,"mount":"front","label":"db-1"`)
}

test "a label comes last in its device's entry, and in each of its rows" {
  var plan = Plan.new()
  home = plan.add_rack(small_rack)
  for placement in [at(1, server, "db-1"), at(3, switch, "Sw.1"), at(3, panel, "pp1")] {
    _ = plan.place(home, placement)
  }

  expect encode(plan) == labeled_sample()
  expect contents(decode(labeled_sample())) == contents(plan)
}

test "a file with a bad label is refused, and the message gives it" {
  label: Text = each("", "db 1", " db-1", "dé1", "x".repeat(41))
  expect decode(labeled_sample().replace("db-1", label)) fails Inconsistency.bad_label("A1", label)

  refusal = Inconsistency.bad_label("A1", label)
  expect "{refusal}".contains(label)
}

test "a file with a repeated label is refused for that, even if the device doesn't fit either" {
  source = labeled_sample()
    .replace("db-1", "PP1")
    .replace(`"bottom_unit":1`, each(`"bottom_unit":1`, `"bottom_unit":2`))
  expect decode(source) fails Inconsistency.repeated_label("A1", "PP1", "A1")
}

test "a file whose elevation doesn't match its labels is refused" {
  (from, to) = each(
    (`,"rear_label":"Sw.1"`, ""),
    (`,"label":"pp1"`, ""),
    (`"front_label":"pp1"`, `"front_label":"PP1"`),
    (`"empty_down_to":4`, `"empty_down_to":4,"rear_label":"x"`),
  )
  expect decode(labeled_sample().replace(from, to)) fails Inconsistency.stale_elevation("A1")
}

type Small = Int where 1 <= it <= 9
type Attempt { model: Name, height: Small, depth: Small, side: Side, bottom: Small, number: u8? }

test "any plan reads back, and its file lists every unit truly" (
  racks: List<(Name, List<Attempt>)>,
) {
  var plan = Plan.new()
  for (name, attempts) in racks {
    home = plan.add_rack(Rack { name, units: 12, depth: 10 }) catch _ { continue }
    for Attempt { model, height, depth, side, bottom, number } in attempts {
      label = if number is some(n) { Label.of("Web{n}") } else { none }
      _ = plan.place(home, at(bottom, Device { model, height, depth, side }, label)) catch _ {
        continue
      }
    }
  }

  text = encode(plan)
  expect contents(decode(text)) == contents(plan)

  for index, (_, placements) in contents(plan) {
    var expected = List.filled_by(12, row => Row { unit: 12 - row }), listed = List<Row>()
    for Placement { device, bottom, label } in placements {
      for unit in bottom..bottom + device.height {
        edit row = expected[12 - unit]
        match device.side {
          :front => (row.front, row.front_label) = (device.model, label)
          :rear => (row.rear, row.rear_label) = (device.model, label)
        }
      }
    }

    for row in json.decode<SavedPlan>(text).racks[index].elevation else [] {
      for unit in reverse (row.empty_down_to else row.unit)..=row.unit {
        listed.push(Row { ..row, unit, empty_down_to: none })
      }
    }

    expect listed == expected
  }
}
