import ./rack { Device }
import ./test_helpers/samples { at, panel, server, small_rack, switch }

fn empty_rack() -> (Plan, RackId) {
  var plan = Plan.new()
  home = plan.add_rack(small_rack)
  (plan, home)
}

test "a placement that doesn't fit is refused, with the reason" {
  var (plan, home) = empty_rack()
  first = plan.place(home, at(2, server))
  expect plan.obstacle(home, at(3, switch)) == :device(first)
  expect plan.place(home, at(3, switch)) fails :device(_)
  expect plan.place(home, at(6, server)) fails :sticks_out(:above_top)
  expect plan.place(home, at(1, Device { ..panel, depth: 1001 })) fails :sticks_out(:too_deep)
  expect plan.placed.values == [at(2, server)]
}

test "devices in different racks aren't in each other's way" {
  var (plan, home) = empty_rack()
  other = plan.add_rack(Rack { ..small_rack, name: "A2" })
  _ = plan.place(home, at(1, server))
  expect plan.obstacle(other, at(1, server)) is none
}

test "removing a device from a shared unit frees its side, and not the other" {
  var (plan, home) = empty_rack()
  front = plan.place(home, at(1, panel))
  rear = plan.place(home, at(1, switch))
  plan.remove(front)
  expect plan.obstacle(home, at(1, Device { ..panel, depth: 700 })) is none
  expect plan.obstacle(home, at(1, Device { ..panel, depth: 701 })) == :device(rear)
}

test "the snap goes to the bottom of an empty rack" {
  (plan, home) = empty_rack()
  expect plan.lowest_fit(home, server) == 1
}

test "a rear switch snaps past a deep server, to a unit that it shares with a panel" {
  var (plan, home) = empty_rack()
  _ = plan.place(home, at(3, panel))
  _ = plan.place(home, at(1, server))
  expect plan.lowest_fit(home, switch) == 3
  expect plan.lowest_fit(home, panel) == 4
}

test "the snap skips a gap that's too short, and fills one that's just tall enough" {
  var (plan, home) = empty_rack()
  for unit in [5, 2] { _ = plan.place(home, at(unit, panel)) }
  expect plan.lowest_fit(home, server) == 3
  expect plan.lowest_fit(home, Device { ..server, height: 3 }) is none
}

test "there's no snap for a device that's taller or deeper than the rack" {
  (plan, home) = empty_rack()
  expect plan.lowest_fit(home, Device { ..server, height: 7 }) is none
  expect plan.lowest_fit(home, Device { ..server, depth: 1001 }) is none
}

test "the tallest rack can be filled" {
  var plan = Plan.new()
  most = 100
  home = plan.add_rack(Rack { ..small_rack, units: most })
  _ = plan.place(home, at(1, Device { ..server, height: most - 1 }))
  expect plan.lowest_fit(home, panel) == most
  _ = plan.place(home, at(most, panel))
  expect plan.lowest_fit(home, panel) is none
}

test "a device can move onto units that it holds itself" {
  var (plan, home) = empty_rack()
  id = plan.place(home, at(2, server))
  expect plan.lowest_fit(home, server, id) == 1
  plan.move(id, home, 3)
  expect plan.placed.values == [at(3, server)]
}

test "a move to a shallower rack is judged by that rack's depth" {
  var (plan, home) = empty_rack()
  shallow = plan.add_rack(Rack { name: "Wall", units: 6, depth: 600 })
  id = plan.place(home, at(1, server))
  expect plan.move(id, shallow, 1) fails :sticks_out(:too_deep)
  expect plan.homes.owner_of(id) == home
}

test "a unit has an occupant for each side" {
  var (plan, home) = empty_rack()
  front = plan.place(home, at(2, Device { ..panel, height: 2 }))
  rear = plan.place(home, at(3, switch))
  expect [1, 2, 3, 4].map(unit => plan.occupant(home, unit, :front)) == [none, front, front, none]
  expect [1, 2, 3, 4].map(unit => plan.occupant(home, unit, :rear)) == [none, none, rear, none]
}

test "two racks can't have one name" {
  var (plan, _) = empty_rack()
  expect plan.add_rack(Rack { ..small_rack, name: "a1" }) fails NameTaken {}
}

test "a rack's name is taken however its case, its accents and the spaces around it are typed" {
  (first, second) = each(("Straße 1", "STRASSE 1"), ("Café", "CAFE\u{301}"), ("A1 ", "A1"))
  var plan = Plan.new()
  _ = plan.add_rack(Rack { ..small_rack, name: first })
  expect plan.add_rack(Rack { ..small_rack, name: second }) fails NameTaken {}
}

test "only an empty rack can be removed, and the others keep their order" {
  var (plan, home) = empty_rack()
  others = ["B1", "C1"].map(name => plan.add_rack(Rack { ..small_rack, name }))
  id = plan.place(home, at(1, panel))
  expect plan.remove_rack(home) fails RackNotEmpty {}
  plan.remove(id)
  plan.remove_rack(home)
  expect plan.order == others
}

test "a corrected rack keeps its place and its devices, and the snap goes by its new size" {
  var (plan, home) = empty_rack()
  other = plan.add_rack(Rack { ..small_rack, name: "A2" })
  _ = plan.place(home, at(1, server, "db1"))
  rack = Rack { name: "B7", units: 8, depth: 1100 }
  plan.correct_rack(home, rack)
  expect plan.order == [home, other] and plan.racks.at(home) == rack
  expect plan.placed.values == [at(1, server, "db1")]
  expect plan.lowest_fit(home, switch) == 1
  expect plan.lowest_fit(home, Device { ..server, height: 6 }) == 3
}

test "a rack may keep its name or change its case, but can't take another's, and frees its own" {
  var (plan, home) = empty_rack()
  other = plan.add_rack(Rack { ..small_rack, name: "Café" })
  expect plan.correct_rack(home, Rack { ..small_rack, name: "CAFE\u{301}" }) fails NameTaken {}
  expect plan.correct_rack(home, Rack { ..small_rack, name: each("A1", "a1") }) succeeds
  plan.correct_rack(home, Rack { ..small_rack, name: "B7" })
  expect plan.correct_rack(other, small_rack) succeeds
}

test "a rack shrinks only as far as its highest and its deepest device" {
  var (plan, home) = empty_rack()
  _ = plan.place(home, at(1, panel))
  _ = plan.place(home, at(3, server))
  expect plan.correct_rack(home, Rack { name: "B7", units: 3, depth: 800 }) fails Misfit(
    :sticks_out(Placement { bottom: 3, .. }, :above_top)
  )
  expect plan.correct_rack(home, Rack { name: "B7", units: 4, depth: 799 }) fails Misfit(
    :sticks_out(Placement { bottom: 3, .. }, :too_deep)
  )
  expect plan.racks.at(home) == small_rack
  expect plan.correct_rack(home, Rack { name: "B7", units: 4, depth: 800 }) succeeds
}

test "two devices that share a unit need both their depths, but those of other racks don't count" {
  var (plan, home) = empty_rack()
  other = plan.add_rack(Rack { ..small_rack, name: "A2" })
  _ = plan.place(other, at(1, server))
  _ = plan.place(home, at(1, Device { ..panel, height: 2 }))
  _ = plan.place(home, at(2, switch))
  expect plan.correct_rack(home, Rack { ..small_rack, depth: 399 }) fails Misfit(:collision(_, _))
  expect plan.correct_rack(home, Rack { ..small_rack, depth: 400 }) succeeds
}

test "a label is taken in any case and in every rack, and a refusal changes nothing" {
  var (plan, home) = empty_rack()
  other = plan.add_rack(Rack { ..small_rack, name: "A2" })
  _ = plan.place(home, at(2, server, "Web09"))
  id = plan.place(other, at(1, panel, "pp1"))
  holder = at(2, server, "Web09")
  expect plan.set_label(id, "WEB09") fails LabelTaken { label: "WEB09", holder, rack: "A1" }
  expect plan.place(other, at(2, panel, "web09")) fails LabelTaken {
    label: "web09",
    holder,
    rack: "A1",
  }

  expect plan.placed.values == [holder, at(1, panel, "pp1")]
  expect plan.holder_of("PP1") == id
}

test "a device may keep its own label, or change its case" {
  var (plan, home) = empty_rack()
  id = plan.place(home, at(1, panel, "pp1"))
  label: Label = each("pp1", "PP1")
  plan.set_label(id, label)
  expect plan.placed.values == [at(1, panel, label)] and plan.holder_of("pp1") == id
}

test "a label follows its device, and is free once either is removed or it's replaced" {
  var (plan, home) = empty_rack()
  other = plan.add_rack(Rack { ..small_rack, name: "A2" })
  id = plan.place(home, at(1, panel, "PP1"))
  plan.move(id, other, 5)
  expect plan.check_free("pp1") fails LabelTaken {
    label: "pp1",
    holder: at(5, panel, "PP1"),
    rack: "A2",
  }

  match each(0..3) {
    0 => plan.remove(id)
    1 => plan.set_label(id, none)
    else => plan.set_label(id, "pp2")
  }

  expect plan.place(home, at(1, switch, "pp1")) succeeds
}

// The model is a grid with a cell for each millimeter of each unit of two tiny racks. A cell holds
// the device that fills it.
type Small = Int where 1 <= it <= 5
type Shape { height: Small, depth: Small, is_rear: Bool }
type Step = snap(Shape, Bool) | put(Shape, Bool, Small) | move(u8, Bool, Small) | remove(u8)
type Cell { rack: Int, unit: Int, offset: Int }

const tiny_racks = [Rack { name: "A", units: 5, depth: 4 }, Rack { name: "B", units: 3, depth: 5 }]

fn Shape.device(self) -> Device {
  Device {
    model: "Box",
    height: @height,
    depth: @depth,
    side: if @is_rear { :rear } else { :front },
  }
}

// Returns the cells that the device would fill, or none if any is taken or outside the rack.
fn free_cells(grid: Map<Cell, PlacedId>, rack: Int, device: Device, bottom: Int) -> List<Cell>? {
  size = tiny_racks[rack]
  var cells = List<Cell>()
  for unit in bottom..bottom + device.height {
    for distance in 0..device.depth {
      offset = if device.side is :front { distance } else { size.depth - 1 - distance }
      cell = Cell { rack, unit, offset }
      if unit > size.units or distance >= size.depth or grid.has(cell) { return none }
      cells.push(cell)
    }
  }

  cells
}

test "a plan agrees with a grid of cells" (steps: List<Step>) {
  var plan = Plan.new(), grid = Map<Cell, PlacedId>(), devices = List<(PlacedId, Device)>()
  homes = [plan.add_rack(tiny_racks[0]), plan.add_rack(tiny_racks[1])]
  for step in steps {
    match step {
      :snap(shape, is_second) => {
        rack = Int(is_second)
        lowest = [1, 2, 3, 4, 5].first_where(
          unit => free_cells(grid, rack, shape.device(), unit) is not none
        )
        expect plan.lowest_fit(homes[rack], shape.device()) == lowest
      }
      :put(shape, is_second, bottom) => {
        rack = Int(is_second)
        if free_cells(grid, rack, shape.device(), bottom) is some(cells) {
          id = plan.place(homes[rack], at(bottom, shape.device()))
          devices.push((id, shape.device()))
          for cell in cells { grid[cell] = id }
        } else {
          expect plan.place(homes[rack], at(bottom, shape.device())) fails _
        }
      }
      :move(choice, is_second, bottom) => {
        if devices.is_empty() { continue }
        rack = Int(is_second)
        (id, device) = devices[choice % devices.size]
        var lifted = copy grid
        lifted.retain((_, holder) => holder != id)
        if free_cells(lifted, rack, device, bottom) is some(cells) {
          plan.move(id, homes[rack], bottom)
          grid = lifted
          for cell in cells { grid[cell] = id }
        } else {
          expect plan.move(id, homes[rack], bottom) fails _
        }
      }
      :remove(choice) => {
        if devices.is_empty() { continue }
        (id, _) = devices.remove(choice % devices.size)
        plan.remove(id)
        grid.retain((_, holder) => holder != id)
      }
    }

    expect plan.placed.size() == devices.size
  }
}
