// Racks, devices, and the geometry that says whether a device fits.
must not panic

import unicode
import ./label { Label }

// A height in rack units, or the number of a unit. The bottom unit is 1.
pub type Units = Int where it >= 1, "must be at least 1"

pub const max_rack_units = 100

// A device in the catalog may be taller than this, and then has room nowhere.
pub type RackHeight = Int where 1 <= it <= max_rack_units

pub type Millimeters = Int where it >= 1, "must be at least 1"

pub type Name = Text where not it.is_blank(), "can't be blank"

// True if the names differ only in case, in the spaces around them, or in how an accent is typed.
pub spec fn is_same_name(a: Str, b: Str) -> Bool { unicode.name_key(a) == unicode.name_key(b) }

// The rails that a device mounts on.
pub type Side = front | rear

pub data Rack { name: Name, units: RackHeight, depth: Millimeters }

pub data Device { model: Name, height: Units, depth: Millimeters, side: Side }

// A device, the lowest unit that it takes, and its label if it has one.
pub data Placement { device: Device, bottom: Units, label: Label? = none }

pub fn Placement.covers(self, unit: Units) -> Bool {
  claim result == (@bottom <= unit < @bottom + @device.height)

  @bottom <= unit and unit - @bottom < @device.height
}

pub fn Placement.top(self) -> Units {
  require @bottom - 1 <= Int.max_value() - @device.height

  @bottom - 1 + @device.height
}

// A key that sorts a rack's devices from the bottom up, front before rear.
pub fn Placement.order_in_rack(self) -> (Units, Int) { (@bottom, Int(@device.side)) }

// Returns whether the placement is within the rack's units and its depth.
pub fn Rack.encloses(self, placement: Placement) -> Bool {
  claim result
    == (placement.bottom + placement.device.height - 1 <= @units
      and placement.device.depth <= @depth)

  placement.bottom - 1 <= @units - placement.device.height and placement.device.depth <= @depth
}

// How a device sticks out of a rack.
pub type Overhang = too_deep | above_top

// Returns none if the rack encloses the placement.
pub fn Rack.overhang(self, placement: Placement) -> Overhang? {
  if placement.device.depth > @depth { return :too_deep }
  if not @encloses(placement) { return :above_top }
  none
}

// Returns whether the two devices can be in the same unit of this rack.
pub fn Rack.can_share_unit(self, a: Device, b: Device) -> Bool {
  claim result == (a.side != b.side and a.depth + b.depth <= @depth)

  a.side != b.side and a.depth <= @depth - b.depth
}

pub fn Rack.collides(self, a: Placement, b: Placement) -> Bool {
  (a.covers(b.bottom) or b.covers(a.bottom)) and not @can_share_unit(a.device, b.device)
}

// The rack as a space, which claims use to judge the arithmetic above. This is true if the device
// fills the millimeter of this unit that starts `offset` behind the front rails.
pub spec fn Rack.is_filled_by(self, placement: Placement, unit: Int, offset: Int) -> Bool {
  start = if placement.device.side is :front { 0 } else { @depth - placement.device.depth }
  placement.bottom <= unit < placement.bottom + placement.device.height
    and start <= offset < start + placement.device.depth
}

// Two devices in a rack collide exactly when some point would be inside both.
pub proof fn collision_is_physical(rack: Rack, a: Placement, b: Placement) {
  require rack.encloses(a) and rack.encloses(b)

  claim rack.collides(a, b) == any unit: Int, offset: Int {
    rack.is_filled_by(a, unit, offset) and rack.is_filled_by(b, unit, offset)
  }

  spec unit = max(a.bottom, b.bottom)
  spec offset = if a.device.side is :rear and b.device.side is :rear {
    rack.depth - 1
  } else if a.device.side is :rear {
    rack.depth - a.device.depth
  } else if b.device.side is :rear {
    rack.depth - b.device.depth
  } else {
    0
  }

  prove if rack.collides(a, b) {
    rack.is_filled_by(a, unit, offset) and rack.is_filled_by(b, unit, offset)
  }
}
