// The saved form of a plan. Each rack has its devices, from which the plan is rebuilt, and its
// elevation, which shows a reader what's on the front and the rear of each unit.
import json { Json }
import ./plan { NameTaken, PlacedId, Plan, RackId }
import ./rack { Device, Millimeters, Name, Placement, Rack, Side, Units }

data SavedPlan { racks: List<SavedRack> }
SavedPlan is Json { is_saved = true }

// Someone who edits the devices by hand can leave the elevation out.
data SavedRack {
  name: Name,
  units: Units,
  depth_mm: Millimeters,
  elevation: List<Row>? = none,
  devices: List<SavedDevice>,
}

SavedRack is Json

// An occupied unit, or a run of empty ones that starts at `unit`.
data Row { unit: Units, front: Text? = none, rear: Text? = none, empty_down_to: Units? = none }
Row is Json

data SavedDevice {
  bottom_unit: Units,
  model: Name,
  height_u: Units,
  depth_mm: Millimeters,
  mount: Side,
}

SavedDevice is Json

// A file that's well formed, but that the editor wouldn't have saved.
pub type Inconsistency =
  | repeated_name(rack: Text)
  | no_room(rack: Text, model: Text, bottom: Units)
  | stale_elevation(rack: Text)

Inconsistency is Shown {
  fn text(self) -> LogLine {
    match self {
      :repeated_name(rack) => "two racks are named {rack}"
      :no_room(rack, model, bottom) => "{model} doesn't fit at U{bottom} of rack {rack}"
      :stale_elevation(rack) => "the elevation of rack {rack} doesn't match its devices"
    }
  }
}

spec fn Row.lowest(self) -> Int { @empty_down_to else @unit }

// True if this is the model that's on these rails in this unit, or none if they're empty.
spec fn is_model_at(model: Text?, plan: Plan, home: RackId, unit: Int, side: Side) -> Bool {
  match model {
    some(name) => any id: PlacedId {
      plan.is_mounted(id, home, unit, side) and plan.placed.at(id).device.model == name
    }
    none => every id: PlacedId { not plan.is_mounted(id, home, unit, side) }
  }
}

// True if the row has the right front and rear for each of its units.
spec fn Row.is_true_of(self, plan: Plan, home: RackId) -> Bool {
  @lowest() <= @unit and every unit in @lowest()..=@unit {
    is_model_at(@front, plan, home, unit, :front) and is_model_at(@rear, plan, home, unit, :rear)
  }
}

// True if the rows go down from `top` to `bottom`, and neither skip a unit nor repeat one.
spec fn runs_down(rows: [Row], top: Int, bottom: Int) -> Bool {
  if rows.size == 0 { return bottom == top + 1 }
  rows[0].unit == top
    and rows[rows.size - 1].lowest() == bottom
    and every i in 1..rows.size { rows[i].unit == rows[i - 1].lowest() - 1 }
}

spec fn is_elevation_of(rows: [Row], plan: Plan, home: RackId) -> Bool {
  plan.racks.has(home)
    and runs_down(rows, plan.racks.at(home).units, 1)
    and every row in rows { row.is_true_of(plan, home) }
}

// Whatever unit a technician looks up, one row has it, and that row names just what's mounted
// there.
pub proof fn every_unit_is_shown_once(rows: [Row], plan: Plan, home: RackId, unit: Int) {
  require is_elevation_of(rows, plan, home) and 1 <= unit <= plan.racks.at(home).units

  claim rows.count(row => row.lowest() <= unit <= row.unit) == 1
  claim every row in rows {
    if row.lowest() <= unit <= row.unit {
      every id: PlacedId {
        (if plan.is_mounted(id, home, unit, :front) {
          row.front == plan.placed.at(id).device.model
        })
          and (if plan.is_mounted(id, home, unit, :rear) {
            row.rear == plan.placed.at(id).device.model
          })
      }
    }
  }

  count_rows(rows, plan.racks.at(home).units, 1, unit)
}

proof fn count_rows(rows: [Row], top: Int, bottom: Int, unit: Int) {
  require runs_down(rows, top, bottom), every row in rows { row.lowest() <= row.unit }

  claim bottom <= top + 1
  claim rows.count(row => row.lowest() <= unit <= row.unit) == Int(bottom <= unit <= top)

  if rows.last() is some(last) { count_rows(rows[..rows.size - 1], top, last.unit + 1, unit) }
}

fn model_at(plan: Plan, home: RackId, unit: Units, side: Side) -> Text? {
  claim is_model_at(result, plan, home, unit, side)

  plan.placed.at(try plan.occupant(home, unit, side)).device.model
}

// Returns the lowest unit of the run of empty ones that this unit is in.
fn bottom_of_gap(plan: Plan, home: RackId, unit: Units) -> Units {
  claim result <= unit
  claim every id: PlacedId {
    if plan.homes.owner_of(id) == home { not (result <= plan.placed.at(id).top() < unit) }
  }

  var bottom: Units = 1
  for id in plan.homes.members_of(home) {
    top = plan.placed.at(id).top()
    if bottom <= top < unit { bottom = top + 1 }
  }

  bottom
}

// Returns the rack's rows from the top down, as a technician sees them.
fn elevation(plan: Plan, home: RackId) -> List<Row> {
  require plan.racks.has(home)
  claim is_elevation_of(result, plan, home)
  claim terminates

  var rows = List<Row>(), unit: Int = plan.racks.at(home).units
  while unit >= 1 {
    invariant unit >= 0 and runs_down(rows, plan.racks.at(home).units, unit + 1)
    invariant every row in rows { row.is_true_of(plan, home) }
    decreases unit

    front = model_at(plan, home, unit, :front)
    rear = model_at(plan, home, unit, :rear)
    empty_down_to: Units? = if front is none and rear is none {
      bottom_of_gap(plan, home, unit)
    } else {
      none
    }

    rows.push(Row { unit, front, rear, empty_down_to })
    unit = (empty_down_to else unit) - 1
  }

  rows
}

fn saved_devices(plan: Plan, home: RackId) -> List<SavedDevice> {
  var devices = plan.homes.members_of(home).map(id => {
    Placement { device, bottom } = plan.placed.at(id)
    SavedDevice {
      bottom_unit: bottom,
      model: device.model,
      height_u: device.height,
      depth_mm: device.depth,
      mount: device.side,
    }
  })

  devices.sort_by(device => (-device.bottom_unit, Int(device.mount)))
  devices
}

// Lays out a JSON array with a line for each item. `json.pretty` would spread a unit over five.
fn array(items: [Text], indent: Str) -> Text {
  if items.is_empty() { return "[]" }
  lines = items.map(item => "{indent}  {item}").join(",\n")
  "[\n{lines}\n{indent}]"
}

fn encode_rack(plan: Plan, home: RackId) -> Text {
  rack = plan.racks.at(home)
  indent = "      "
  members = [
    "\"name\": {json.quote(rack.name)}",
    "\"units\": {rack.units}",
    "\"depth_mm\": {rack.depth}",
    "\"elevation\": {array(elevation(plan, home).map(row => json.encode(row)), indent)}",
    "\"devices\": {array(saved_devices(plan, home).map(device => json.encode(device)), indent)}",
  ]
  "\{\n{indent}{members.join(",\n{indent}")}\n    }"
}

pub fn encode(plan: Plan) -> Text {
  racks = plan.order.map(home => encode_rack(plan, home))
  "\{\n  \"racks\": {array(racks, "  ")}\n}\n"
}

// Each device is placed as the editor would place it, so a file can't get around the rules.
pub fn decode(source: [u8]) -> Plan {
  var plan = Plan.new()
  for saved in json.decode_saved<SavedPlan>(source).racks {
    rack = Rack { name: saved.name, units: saved.units, depth: saved.depth_mm }
    home = plan.add_rack(rack) catch NameTaken {} { fail Inconsistency.repeated_name(saved.name) }
    for entry in saved.devices {
      device = Device {
        model: entry.model,
        height: entry.height_u,
        depth: entry.depth_mm,
        side: entry.mount,
      }

      _ = plan.place(home, Placement { device, bottom: entry.bottom_unit }) catch _ {
        fail Inconsistency.no_room(saved.name, entry.model, entry.bottom_unit)
      }
    }

    // Otherwise a change that was made only to the elevation would be lost at the next save.
    if saved.elevation is some(rows) and rows != elevation(plan, home) {
      fail Inconsistency.stale_elevation(saved.name)
    }
  }

  plan
}
