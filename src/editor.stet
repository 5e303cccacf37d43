// The state of the editor, and what the technician can do to it. There are no ports here.
import ./plan { PlacedId, Plan, RackId }
import ./rack { Rack, Side, Units }

pub type Editor {
  pub readonly plan: Plan,
  // The rack on the screen, which is none only if the plan has no racks.
  pub readonly shown: RackId?,
  // The cursor is on one side of one unit of that rack.
  pub readonly unit: Units = 1,
  pub readonly side: Side = :front,
}

pub fn Editor.new(take plan: Plan) -> Editor {
  shown = plan.order.first()
  Editor { plan, shown }
}

pub fn Editor.home(self) -> RackId {
  @shown else panic("this is offered only while a rack is shown")
}

pub fn Editor.rack(self) -> read Rack { @plan.racks.at(@home()) }

// Returns where the rack that's shown comes among the plan's racks.
pub fn Editor.position(self) -> Size {
  @plan.order.find(@home()) else panic("the rack that's shown is in the plan")
}

pub fn Editor.under_cursor(self) -> PlacedId? { @plan.occupant(@home(), @unit, @side) }

// Moves the cursor up by this many units, or down if that's negative. It stops at the rack's ends.
pub fn Editor.step(edit self, units: Int) { @unit += units.clamp(1 - @unit, @rack().units - @unit) }

pub fn Editor.face(edit self, side: Side) { @side = side }

// Shows the rack that's this many places further on, and wraps around at the ends.
pub fn Editor.switch_rack(edit self, places: Int) {
  @show(@plan.order[(@position() + places).floor_mod(@plan.order.size)])
}

fn Editor.show(edit self, home: RackId) {
  @shown = home
  @unit = min(@unit, @rack().units)
}
