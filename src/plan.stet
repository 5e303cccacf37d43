// The racks, and the devices that are placed in them. Only this module can change a Plan, so the
// claims on it hold everywhere in the program.
must not panic

import idmap { Groups, Id, IdMap }
import ./rack { Device, Placement, Rack, Units }

pub type RackId = Id<Rack>
pub type PlacedId = Id<Placement>

pub type Plan {
  pub readonly racks: IdMap<Rack> = IdMap.new(),
  pub readonly placed: IdMap<Placement> = IdMap.new(),
  pub readonly homes: Groups<Rack, Placement> = Groups.new(),
}
  claim @homes.joins(@racks, @placed)

  // Every device is in a rack, and doesn't stick out of it.
  claim every id: PlacedId {
    if @placed.has(id) {
      @homes.owner_of(id) is some(home) and @racks.at(home).encloses(@placed.at(id))
    }
  }

  // No two devices in a rack collide.
  claim every a: PlacedId, b: PlacedId {
    if a != b and @homes.owner_of(a) is some(home) and @homes.owner_of(b) == home {
      not @racks.at(home).collides(@placed.at(a), @placed.at(b))
    }
  }

// Why a device can't go somewhere.
pub type Obstacle = too_deep | above_top | device(PlacedId)

pub fn Plan.new() -> Plan { Plan {} }

pub fn Plan.add_rack(edit self, take rack: Rack) -> RackId {
  claim @racks.has(result)

  @racks.add(rack)
}

pub spec fn Plan.fits(self, home: RackId, placement: Placement) -> Bool {
  @racks.has(home) and @racks.at(home).encloses(placement) and every other: PlacedId {
    if @homes.owner_of(other) == home { not @racks.at(home).collides(placement, @placed.at(other)) }
  }
}

// Returns what's in the way of this placement, or none if it fits.
pub fn Plan.obstacle(self, home: RackId, placement: Placement) -> Obstacle? {
  require @racks.has(home)
  claim (result is none) == @fits(home, placement)

  rack = @racks.at(home)
  if placement.device.depth > rack.depth { return :too_deep }
  if not rack.encloses(placement) { return :above_top }
  for other in @homes.members_of(home) {
    if rack.collides(placement, @placed.at(other)) { return :device(other) }
  }

  none
}

// Returns the lowest unit that the device's bottom can go in, or none if it fits nowhere.
pub fn Plan.lowest_fit(self, home: RackId, device: Device) -> Units? {
  require @racks.has(home)
  claim if result is some(bottom) { @fits(home, Placement { device, bottom }) }
  claim every bottom: Units {
    if @fits(home, Placement { device, bottom }) { result is some(lowest) and lowest <= bottom }
  }

  claim terminates

  rack = @racks.at(home)
  var bottom: Units = 1
  loop {
    invariant every lower: Units {
      if lower < bottom { not @fits(home, Placement { device, bottom: lower }) }
    }

    decreases rack.units - bottom

    obstacle = @obstacle(home, Placement { device, bottom }) else return bottom
    :device(other) = obstacle else return none

    // That device is also in the way of every position up to its own top.
    top = @placed.at(other).top()
    if top == rack.units { return none }
    bottom = top + 1
  }
}

pub fn Plan.place(edit self, home: RackId, take placement: Placement) -> PlacedId {
  require @racks.has(home)
  claim succeeds == (old self).fits(home, placement)
  claim if fails { identical(self, old self) }
  claim if succeeds {
    not (old @placed).has(result)
      and @homes.owner_of(result) == home
      and @placed.at(result) == placement
      and @differs_only_in(old self, result)
  }

  if @obstacle(home, placement) is some(obstacle) { fail obstacle }
  id = @placed.add(placement)
  @homes.put(home, id)
  id
}

pub fn Plan.remove(edit self, id: PlacedId) {
  claim not @placed.has(id) and @differs_only_in(old self, id)

  _ = @homes.remove_member(id)
  _ = @placed.remove(id)
}

// True if the racks, and all the devices but this one, are as they were.
spec fn Plan.differs_only_in(self, before: Plan, changed: PlacedId) -> Bool {
  identical(@racks, before.racks) and every id: PlacedId {
    if id != changed {
      @homes.owner_of(id) == before.homes.owner_of(id) and @placed.get(id) == before.placed.get(id)
    }
  }
}
