import ./rack { Rack }
import ./test_helpers/samples { at, panel, small_rack, switch }

// Neither the racks nor the devices are stored in the order that they should be listed in.
fn labels_found(typed: Str) -> List<Text> {
  var plan = Plan.new()
  homes = ["gone", "Z", "A"].map(name => plan.add_rack(Rack { ..small_rack, name }))
  plan.remove_rack(homes[0])
  _ = plan.place(homes[2], at(2, panel, "K1"))
  _ = plan.place(homes[2], at(1, panel, "k10"))
  _ = plan.place(homes[1], at(5, switch, "rack1"))
  _ = plan.place(homes[1], at(5, panel, "b"))
  _ = plan.place(homes[1], at(3, panel))
  _ = plan.place(homes[1], at(4, switch, "c"))
  find_labeled(plan, typed).map(id => plan.placed.at(id).label else "")
}

expect labels_found("") == ["c", "b", "rack1", "k10", "K1"]
expect labels_found("k") == ["rack1", "k10", "K1"]
expect labels_found(" k1\u{a0}") == ["K1", "rack1", "k10"]
expect labels_found("RACK") == ["rack1"]
expect labels_found("k 1").is_empty()
expect labels_found("panel").is_empty()
