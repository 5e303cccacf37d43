// The racks, and the devices that are placed in them. Only this module can change a Plan, so the
// claims on it hold everywhere in the program.
must not panic

import idmap { Groups, Id, IdMap }
import unicode
import ./label { Label, is_same_label }
import ./rack {
  Device, Name, Overhang, Placement, Rack, Side, Units, collision_is_physical, is_same_name,
}

pub type RackId = Id<Rack>
pub type PlacedId = Id<Placement>

pub type Plan {
  pub readonly racks: IdMap<Rack> = IdMap.new(),
  // The racks in the order they were added, which an IdMap doesn't keep after a removal.
  pub readonly order: List<RackId> = [],
  pub readonly placed: IdMap<Placement> = IdMap.new(),
  pub readonly homes: Groups<Rack, Placement> = Groups.new(),
  // The labeled devices, by their labels in lowercase.
  holders: Map<Text, PlacedId> = Map(),
}
  claim @homes.joins(@racks, @placed)

  // The screen and the save go through `order`, so it has every rack exactly once.
  claim every id: RackId { @order.has(id) == @racks.has(id) }
  claim @order.all_distinct(id => id)

  // No two racks have one name.
  claim every a: RackId, b: RackId {
    if a != b and @racks.has(a) and @racks.has(b) {
      not is_same_name(@racks.at(a).name, @racks.at(b).name)
    }
  }

  // Every device is in a rack, and doesn't stick out of it.
  claim every id: PlacedId {
    if @placed.has(id) {
      @homes.owner_of(id) is some(home) and @racks.at(home).encloses(@placed.at(id))
    }
  }

  // No two devices in a rack collide.
  claim every a: PlacedId, b: PlacedId {
    if a != b and @homes.owner_of(a) is some(home) and @homes.owner_of(b) == home {
      not @racks.at(home).collides(@placed.at(a), @placed.at(b))
    }
  }

  // No two devices have one label.
  claim every a: PlacedId, b: PlacedId {
    if a != b and @placed.get(a)?.label is some(first) and @placed.get(b)?.label is some(second) {
      not is_same_label(first, second)
    }
  }

  // `holders` has every label, and no other.
  claim every id: PlacedId {
    if @placed.get(id)?.label is some(label) { @holders.get(label.lower_ascii()) == id }
  }

  claim every key, id in @holders {
    @placed.get(id)?.label is some(label) and label.lower_ascii() == key
  }

// Why a device can't go somewhere.
pub type Obstacle = sticks_out(Overhang) | device(PlacedId)

// Why a rack's devices wouldn't fit in it at another size.
pub type Misfit = sticks_out(Placement, Overhang) | collision(Placement, Placement)

pub data NameTaken {}
pub data RackNotEmpty {}

// The label that was asked for, the device that already has it, and that device's rack.
pub data LabelTaken { label: Label, holder: Placement, rack: Name }

pub fn Plan.new() -> Plan { Plan {} }

// Here and below, `owner` is a rack whose own name counts as free, since it's being corrected.
pub spec fn Plan.has_rack_named(self, name: Str, owner: RackId?) -> Bool {
  any id: RackId {
    id != owner and @racks.has(id) and is_same_name(@racks.at(id).name, name)
  }
}

fn Plan.check_name(self, name: Str, owner: RackId? = none) {
  claim fails == @has_rack_named(name, owner)

  key = unicode.name_key(name)
  if @order.any(id => id != owner and unicode.name_key(@racks.at(id).name) == key) {
    fail NameTaken {}
  }
}

pub spec fn Plan.is_empty_rack(self, home: RackId) -> Bool {
  every id: PlacedId { @homes.owner_of(id) != home }
}

pub fn Plan.add_rack(edit self, take rack: Rack) -> RackId {
  claim succeeds == not (old self).has_rack_named(rack.name, none)
  claim if fails { identical(self, old self) }
  claim if succeeds { @has_added_rack(old self, result, rack) }

  @check_name(rack.name)
  id = @racks.add(rack)
  @order.push(id)
  id
}

pub fn Plan.remove_rack(edit self, home: RackId) {
  claim succeeds == (old self).is_empty_rack(home)
  claim if fails { identical(self, old self) }
  claim if succeeds { @has_removed_rack(old self, home) }

  if not @homes.members_of(home).is_empty() { fail RackNotEmpty {} }
  _ = @racks.remove(home)
  @order.retain(id => id != home)
}

// True if all the devices in `home` would fit where they are, in a rack of this size.
spec fn Plan.would_fit_in(self, home: RackId, rack: Rack) -> Bool {
  every id: PlacedId {
    if @homes.owner_of(id) == home {
      rack.encloses(@placed.at(id)) and every other: PlacedId {
        if other != id and @homes.owner_of(other) == home {
          not rack.collides(@placed.at(id), @placed.at(other))
        }
      }
    }
  }
}

// Returns why they wouldn't, or none if they would.
fn Plan.misfit(self, home: RackId, rack: Rack) -> Misfit? {
  claim (result is none) == @would_fit_in(home, rack)

  members = @homes.members_of(home)
  for at, id in members {
    invariant every done in members[..at] { rack.encloses(@placed.at(done)) }

    placement = @placed.at(id)
    if rack.overhang(placement) is some(overhang) { return :sticks_out(placement, overhang) }
  }

  // A pair is blamed only if each would fit alone.
  for at, id in members {
    invariant every done in members[..at] {
      every other in members {
        other == done or not rack.collides(@placed.at(done), @placed.at(other))
      }
    }

    placement = @placed.at(id)
    other = members.first_where(
      other => other != id and rack.collides(placement, @placed.at(other))
    ) else continue
    return :collision(placement, @placed.at(other))
  }

  none
}

pub spec fn Plan.can_correct(self, home: RackId, rack: Rack) -> Bool {
  not @has_rack_named(rack.name, home) and @would_fit_in(home, rack)
}

// Gives a rack another name and size.
pub fn Plan.correct_rack(edit self, home: RackId, take rack: Rack) {
  require @racks.has(home)
  claim succeeds == (old self).can_correct(home, rack)
  claim if fails { identical(self, old self) }
  claim if succeeds { @has_corrected_rack(old self, home, rack) }

  @check_name(rack.name, home)
  if @misfit(home, rack) is some(misfit) { fail misfit }
  @racks.at(home) = rack
}

// True if the device is in this rack, on these rails, and takes up this unit.
pub spec fn Plan.is_mounted(self, id: PlacedId, home: RackId, unit: Int, side: Side) -> Bool {
  @homes.owner_of(id) == home
    and @placed.at(id).device.side == side
    and @placed.at(id).bottom <= unit < @placed.at(id).bottom + @placed.at(id).device.height
}

// Returns the device that's on these rails in this unit.
pub fn Plan.occupant(self, home: RackId, unit: Units, side: Side) -> PlacedId? {
  claim every id: PlacedId { (result == id) == @is_mounted(id, home, unit, side) }

  @homes.members_of(home)
    .first_where(id => @placed.at(id).device.side == side and @placed.at(id).covers(unit))
}

// Here and below, `moving` is a device whose own space counts as free, since it's being moved.
pub spec fn Plan.fits(self, home: RackId, placement: Placement, moving: PlacedId?) -> Bool {
  @racks.has(home) and @racks.at(home).encloses(placement) and every other: PlacedId {
    if @homes.owner_of(other) == home and other != moving {
      not @racks.at(home).collides(placement, @placed.at(other))
    }
  }
}

// True if the obstacle really stops this placement. A device does only if it's another one in this
// rack, and some point would be inside both.
pub spec fn Plan.is_stopped_by(
  self,
  obstacle: Obstacle,
  home: RackId,
  placement: Placement,
  moving: PlacedId?,
) -> Bool {
  @racks.has(home) and match obstacle {
    :sticks_out(:too_deep) => placement.device.depth > @racks.at(home).depth
    :sticks_out(:above_top) =>
      placement.bottom + placement.device.height - 1 > @racks.at(home).units
    :device(other) => other != moving
      and @homes.owner_of(other) == home
      and any unit: Int, offset: Int {
        @racks.at(home).is_filled_by(placement, unit, offset)
          and @racks.at(home).is_filled_by(@placed.at(other), unit, offset)
      }
  }
}

// Returns what's in the way of this placement, or none if it fits.
pub fn Plan.obstacle(
  self,
  home: RackId,
  placement: Placement,
  moving: PlacedId? = none,
) -> Obstacle? {
  require @racks.has(home)
  claim (result is none) == @fits(home, placement, moving)
  claim if result is some(obstacle) { @is_stopped_by(obstacle, home, placement, moving) }

  // A device is blamed only if the placement is otherwise possible, so moving it away would help.
  claim if result is :device(_) { @racks.at(home).encloses(placement) }

  rack = @racks.at(home)
  if rack.overhang(placement) is some(overhang) { return :sticks_out(overhang) }
  for other in @homes.members_of(home) {
    if other != moving and rack.collides(placement, @placed.at(other)) {
      proof collision_is_physical(rack, placement, @placed.at(other))
      return :device(other)
    }
  }

  none
}

// Returns the lowest unit from `from` up that the device's bottom can go in, or none if there's
// none.
pub fn Plan.lowest_fit(
  self,
  home: RackId,
  device: Device,
  moving: PlacedId? = none,
  from: Units = 1,
) -> Units? {
  require @racks.has(home)
  claim if result is some(bottom) {
    bottom >= from and @fits(home, Placement { device, bottom }, moving)
  }

  claim every bottom: Units {
    if bottom >= from and @fits(home, Placement { device, bottom }, moving) {
      result is some(lowest) and lowest <= bottom
    }
  }

  claim terminates

  rack = @racks.at(home)
  var bottom = from
  loop {
    // Nothing that has been skipped fits, so the first fit is the lowest.
    invariant every lower: Units {
      if from <= lower < bottom { not @fits(home, Placement { device, bottom: lower }, moving) }
    }

    decreases rack.units - bottom

    obstacle = @obstacle(home, Placement { device, bottom }, moving) else return bottom
    :device(other) = obstacle else return none

    // That device is also in the way of every position up to its own top.
    top = @placed.at(other).top()
    if top == rack.units { return none }
    bottom = top + 1
  }
}

// True if the device is in the plan, and has this label in any case.
pub spec fn Plan.is_labeled(self, id: PlacedId, text: Str) -> Bool {
  @placed.get(id)?.label is some(label) and is_same_label(label, text)
}

// Returns the device that has this label, in any case.
pub fn Plan.holder_of(self, text: Str) -> PlacedId? {
  claim every id: PlacedId { (result == id) == @is_labeled(id, text) }

  @holders.get(text.lower_ascii())
}

// Here and below, `owner` is a device whose own label counts as free, since it's being relabeled.
pub spec fn Plan.is_free(self, label: Label?, owner: PlacedId?) -> Bool {
  if label is some(text) {
    every id: PlacedId { id == owner or not @is_labeled(id, text) }
  } else {
    true
  }
}

pub fn Plan.check_free(self, label: Label?, owner: PlacedId? = none) {
  claim succeeds == @is_free(label, owner)
  claim if fails taken {
    label == taken.label and any id: PlacedId {
      id != owner
        and @is_labeled(id, taken.label)
        and taken.holder == @placed.at(id)
        and @homes.owner_of(id) is some(home)
        and taken.rack == @racks.at(home).name
    }
  }

  text = label else return
  if @holder_of(text) is some(id) and id != owner {
    fail LabelTaken { label: text, holder: @placed.at(id), rack: @racks.at(@home_of(id)).name }
  }
}

pub fn Plan.home_of(self, id: PlacedId) -> RackId {
  require @placed.has(id)
  claim @homes.owner_of(id) == result

  @homes.owner_of(id) else panic("every device is in a rack")
}

// Gives the device this label in place of any that it had, or with none removes that.
pub fn Plan.set_label(edit self, id: PlacedId, take label: Label?) {
  require @placed.has(id)
  claim succeeds == (old self).is_free(label, id)
  claim if fails { identical(self, old self) }
  claim if succeeds { @has_relabeled(old self, id, label) }

  @check_free(label, id)
  if @placed.at(id).label is some(previous) { _ = @holders.swap_remove(previous.lower_ascii()) }
  if label is some(text) { @holders[text.lower_ascii()] = id }
  @placed.at(id).label = label
}

pub fn Plan.place(edit self, home: RackId, take placement: Placement) -> PlacedId {
  require @racks.has(home)
  claim succeeds
    == ((old self).fits(home, placement, none) and (old self).is_free(placement.label, none))
  claim if fails { identical(self, old self) }
  claim if fails Obstacle(obstacle) { (old self).is_stopped_by(obstacle, home, placement, none) }
  claim if succeeds {
    not (old @placed).has(result)
      and @homes.owner_of(result) == home
      and @placed.at(result) == placement
      and @differs_only_in(old self, result)
  }

  claim if succeeds {
    every rack: RackId {
      @homes.members_of(rack).size == (old @homes).members_of(rack).size + Int(rack == home)
    }
  }

  @check_free(placement.label)
  if @obstacle(home, placement) is some(obstacle) { fail obstacle }
  id = @placed.add(placement)
  if @placed.at(id).label is some(label) { @holders[label.lower_ascii()] = id }
  @homes.put(home, id)
  id
}

// Moves a device within its rack, or to another.
pub fn Plan.move(edit self, id: PlacedId, home: RackId, bottom: Units) {
  require @placed.has(id) and @racks.has(home)
  claim succeeds == (old self).fits(home, Placement { ..(old @placed).at(id), bottom }, id)
  claim if fails { identical(self, old self) }
  claim if fails obstacle {
    (old self).is_stopped_by(obstacle, home, Placement { ..(old @placed).at(id), bottom }, id)
  }

  claim if succeeds {
    @homes.owner_of(id) == home
      and @placed.at(id) == Placement { ..(old @placed).at(id), bottom }
      and @differs_only_in(old self, id)
  }

  if @obstacle(home, Placement { ..@placed.at(id), bottom }, id) is some(obstacle) { fail obstacle }
  @placed.at(id).bottom = bottom
  @homes.put(home, id)
}

pub fn Plan.remove(edit self, id: PlacedId) {
  claim not @placed.has(id) and @differs_only_in(old self, id)

  // All the space that the device held is free, and no other space has changed.
  claim every home: RackId, unit: Int, offset: Int {
    @is_taken(home, unit, offset)
      == ((old self).is_taken(home, unit, offset) and not (old self).fills(id, home, unit, offset))
  }

  if @placed.get(id)?.label is some(label) { _ = @holders.swap_remove(label.lower_ascii()) }
  _ = @homes.remove_member(id)
  _ = @placed.remove(id)
}

// True if the only change is this new, empty rack, which comes last.
pub spec fn Plan.has_added_rack(self, before: Plan, home: RackId, rack: Rack) -> Bool {
  not before.racks.has(home)
    and @racks.get(home) == rack
    and @is_empty_rack(home)
    and @order == before.order + [home]
    and @differs_only_in_rack(before, home)
}

// True if the only change is that this rack is gone. The others keep their order.
pub spec fn Plan.has_removed_rack(self, before: Plan, home: RackId) -> Bool {
  not @racks.has(home)
    and @order == before.order.filter(id => id != home)
    and @differs_only_in_rack(before, home)
}

// True if the only change is to this rack's name and size.
pub spec fn Plan.has_corrected_rack(self, before: Plan, home: RackId, rack: Rack) -> Bool {
  @racks.get(home) == rack and @order == before.order and @differs_only_in_rack(before, home)
}

// True if the only change is to this device's label.
pub spec fn Plan.has_relabeled(self, before: Plan, id: PlacedId, label: Label?) -> Bool {
  before.placed.get(id) is some(placement)
    and @placed.get(id) == Placement { ..placement, label }
    and identical(@homes, before.homes)
    and @differs_only_in(before, id)
}

// True if the devices, and the names and sizes of all the racks but this one, are as they were.
pub spec fn Plan.differs_only_in_rack(self, before: Plan, changed: RackId) -> Bool {
  identical(@placed, before.placed) and identical(@homes, before.homes) and every id: RackId {
    if id != changed { @racks.get(id) == before.racks.get(id) }
  }
}

// True if the racks, their order, and all the devices but this one, are as they were.
pub spec fn Plan.differs_only_in(self, before: Plan, changed: PlacedId) -> Bool {
  identical(@racks, before.racks) and @order == before.order and every id: PlacedId {
    if id != changed {
      @homes.owner_of(id) == before.homes.owner_of(id) and @placed.get(id) == before.placed.get(id)
    }
  }
}

// True if the device is in this rack, and fills this millimeter of this unit.
spec fn Plan.fills(self, id: PlacedId, home: RackId, unit: Int, offset: Int) -> Bool {
  @homes.owner_of(id) == home and @racks.at(home).is_filled_by(@placed.at(id), unit, offset)
}

spec fn Plan.is_taken(self, home: RackId, unit: Int, offset: Int) -> Bool {
  any id: PlacedId { @fills(id, home, unit, offset) }
}

// Whatever the rules for fitting say, a technician is never sent to put a device where another one
// is, or outside the rack.
pub proof fn every_plan_can_be_built(
  plan: Plan,
  id: PlacedId,
  home: RackId,
  unit: Int,
  offset: Int,
) {
  require plan.fills(id, home, unit, offset)

  claim 1 <= unit <= plan.racks.at(home).units and 0 <= offset < plan.racks.at(home).depth
  claim every other: PlacedId { other == id or not plan.fills(other, home, unit, offset) }
}
