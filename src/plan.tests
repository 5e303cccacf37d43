import ./rack { Device }
import ./samples { at, panel, server, small_rack, switch }

fn empty_rack() -> (Plan, RackId) {
  var plan = Plan.new()
  home = plan.add_rack(small_rack)
  (plan, home)
}

test "a placement that doesn't fit is refused, with the reason" {
  var (plan, home) = empty_rack()
  first = plan.place(home, at(2, server))
  expect plan.obstacle(home, at(3, switch)) == :device(first)
  expect plan.place(home, at(3, switch)) fails :device(_)
  expect plan.place(home, at(6, server)) fails :above_top
  expect plan.place(home, at(1, Device { ..panel, depth: 1001 })) fails :too_deep
  expect plan.placed.values == [at(2, server)]
}

test "devices in different racks aren't in each other's way" {
  var (plan, home) = empty_rack()
  other = plan.add_rack(Rack { ..small_rack, name: "A2" })
  _ = plan.place(home, at(1, server))
  expect plan.obstacle(other, at(1, server)) is none
}

test "removing a device from a shared unit frees its side, and not the other" {
  var (plan, home) = empty_rack()
  front = plan.place(home, at(1, panel))
  rear = plan.place(home, at(1, switch))
  plan.remove(front)
  expect plan.obstacle(home, at(1, Device { ..panel, depth: 700 })) is none
  expect plan.obstacle(home, at(1, Device { ..panel, depth: 701 })) == :device(rear)
}

test "the snap goes to the bottom of an empty rack" {
  (plan, home) = empty_rack()
  expect plan.lowest_fit(home, server) == 1
}

test "a rear switch snaps past a deep server, to a unit that it shares with a panel" {
  var (plan, home) = empty_rack()
  _ = plan.place(home, at(3, panel))
  _ = plan.place(home, at(1, server))
  expect plan.lowest_fit(home, switch) == 3
  expect plan.lowest_fit(home, panel) == 4
}

test "the snap skips a gap that's too short, and fills one that's just tall enough" {
  var (plan, home) = empty_rack()
  for unit in [5, 2] { _ = plan.place(home, at(unit, panel)) }
  expect plan.lowest_fit(home, server) == 3
  expect plan.lowest_fit(home, Device { ..server, height: 3 }) is none
}

test "there's no snap for a device that's taller or deeper than the rack" {
  (plan, home) = empty_rack()
  expect plan.lowest_fit(home, Device { ..server, height: 7 }) is none
  expect plan.lowest_fit(home, Device { ..server, depth: 1001 }) is none
}

test "the tallest rack can be filled" {
  var plan = Plan.new()
  most = Int.max_value()
  home = plan.add_rack(Rack { ..small_rack, units: most })
  _ = plan.place(home, at(1, Device { ..server, height: most - 1 }))
  expect plan.lowest_fit(home, panel) == most
  _ = plan.place(home, at(most, panel))
  expect plan.lowest_fit(home, panel) is none
}
