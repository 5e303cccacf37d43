import ./rack { Device }
import ./samples { at, panel, server, small_rack, switch }

fn empty_rack() -> (Plan, RackId) {
  var plan = Plan.new()
  home = plan.add_rack(small_rack)
  (plan, home)
}

test "a placement that doesn't fit is refused, with the reason" {
  var (plan, home) = empty_rack()
  first = plan.place(home, at(2, server))
  expect plan.obstacle(home, at(3, switch)) == :device(first)
  expect plan.place(home, at(3, switch)) fails :device(_)
  expect plan.place(home, at(6, server)) fails :above_top
  expect plan.place(home, at(1, Device { ..panel, depth: 1001 })) fails :too_deep
  expect plan.placed.values == [at(2, server)]
}

test "devices in different racks aren't in each other's way" {
  var (plan, home) = empty_rack()
  other = plan.add_rack(Rack { ..small_rack, name: "A2" })
  _ = plan.place(home, at(1, server))
  expect plan.obstacle(other, at(1, server)) is none
}

test "removing a device from a shared unit frees its side, and not the other" {
  var (plan, home) = empty_rack()
  front = plan.place(home, at(1, panel))
  rear = plan.place(home, at(1, switch))
  plan.remove(front)
  expect plan.obstacle(home, at(1, Device { ..panel, depth: 700 })) is none
  expect plan.obstacle(home, at(1, Device { ..panel, depth: 701 })) == :device(rear)
}
