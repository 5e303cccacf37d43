import ./test_helpers/samples { at, panel, server, small_rack, switch }
import ./rack { Rack }

// A rack of 10 units, with a switch in U4 that leaves room for a panel but not for a server.
fn rack_with_switch() -> (Plan, RackId) {
  var plan = Plan.new()
  home = plan.add_rack(Rack { ..small_rack, units: 10 })
  _ = plan.place(home, at(4, switch, "leaf-1"))
  (plan, home)
}

test "a series starts where it's told to, and skips only what's in its way" {
  (plan, home) = rack_with_switch()
  expect Series { home, device: server, first: 2 }.bottoms(plan) == [2, 5, 7, 9]
  expect Series { home, device: server, first: 6 }.bottoms(plan) == [6, 8]
  expect Series { home, device: panel, first: 3 }.bottoms(plan) == [3, 4, 5, 6, 7, 8, 9, 10]
  expect Series { home, device: server, first: 3 }.bottoms(plan).is_empty()
}

test "a series has a device for each label, in order" {
  var (plan, home) = rack_with_switch()
  expect Series { home, device: server, first: 1 }.place(edit plan, ["a1", "a2"]) == 5
  expect plan.placed.values == [at(4, switch, "leaf-1"), at(1, server, "a1"), at(5, server, "a2")]
}

test "a series that's refused at its last device places nothing, and takes no label" {
  var (plan, home) = rack_with_switch()
  series = Series { home, device: server, first: 6 }
  expect series.place(edit plan, ["a1", "a2", "a3"]) fails :too_few_fit(2, 3, 6)
  expect series.place(edit plan, ["a1", each("LEAF-1", "A1")]) fails :label_taken(_)
  expect plan.placed.values == [at(4, switch, "leaf-1")] and plan.holder_of("a1") is none
}

test "a series can fill the tallest rack" {
  var plan = Plan.new()
  home = plan.add_rack(Rack { ..small_rack, units: 100 })
  labels = List<Label?>.filled(100, none)
  expect Series { home, device: panel, first: 1 }.place(edit plan, labels) == 100
  expect plan.placed.values == List.filled_by(100, below => at(below + 1, panel))
}
