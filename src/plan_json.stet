// The saved form of a plan. Each rack has its devices, from which the plan is rebuilt, and its
// elevation, which shows a reader what's on the front and the rear of each unit.
part plan_json_rules

import json { Json }
import ./label { Label, max_label_size }
import ./plan { LabelTaken, NameTaken, Obstacle, PlacedId, Plan, RackId }
import ./rack {
  Device, Millimeters, Name, Placement, Rack, RackHeight, Side, Units, max_rack_units,
}

data SavedPlan { racks: List<SavedRack> }
SavedPlan is Json { is_saved = true }

// Someone who edits the devices by hand can leave the elevation out.
data SavedRack {
  name: Name,
  units: Units,  // The limit is checked as it's opened, so that a refusal can name the rack.
  depth_mm: Millimeters,
  elevation: List<Row>? = none,
  devices: List<SavedDevice>,
}

SavedRack is Json

// An occupied unit, or a run of empty ones that starts at `unit`.
data Row {
  unit: Units,
  front: Text? = none,
  rear: Text? = none,
  empty_down_to: Units? = none,
  front_label: Text? = none,
  rear_label: Text? = none,
}

Row is Json

data SavedDevice {
  bottom_unit: Units,
  model: Name,
  height_u: Units,
  depth_mm: Millimeters,
  mount: Side,
  label: Text? = none,  // This is checked as it's opened, so that a refusal can give it.
}

SavedDevice is Json

// A file that's well formed, but that the editor wouldn't have saved.
pub type Inconsistency =
  | repeated_name(rack: Text)
  | too_tall(rack: Text, units: Units)
  | no_room(rack: Text, model: Text, bottom: Units)
  | bad_label(rack: Text, label: Text)
  | repeated_label(rack: Text, label: Text, first_rack: Text)
  | stale_elevation(rack: Text)

Inconsistency is Shown {
  fn text(self) -> LogLine {
    match self {
      :repeated_name(rack) => "two racks are named {rack}"
      :too_tall(rack, units) => "rack {rack} has {units} units, and the limit is {max_rack_units}"
      :no_room(rack, model, bottom) => "{model} doesn't fit at U{bottom} of rack {rack}"
      :bad_label(rack, label) => "the label {label} in rack {rack} isn't 1 to {max_label_size} letters, digits, dots, dashes and underscores"
      :repeated_label(rack, label, first_rack) =>
        "the label {label} in rack {rack} is already used in rack {first_rack}"
      :stale_elevation(rack) => "the elevation of rack {rack} doesn't match its devices"
    }
  }
}

// Returns the model and the label of what's on these rails in this unit.
fn names_at(plan: Plan, home: RackId, unit: Units, side: Side) -> (Text?, Text?) {
  claim are_names_at(result.0, result.1, plan, home, unit, side)

  id = plan.occupant(home, unit, side) else return (none, none)
  placement = plan.placed.at(id)
  (placement.device.model, placement.label)
}

// Returns the lowest unit of the run of empty ones that this unit is in.
fn bottom_of_gap(plan: Plan, home: RackId, unit: Units) -> Units {
  claim result <= unit
  claim every id: PlacedId {
    if plan.homes.owner_of(id) == home { not (result <= plan.placed.at(id).top() < unit) }
  }

  var bottom: Units = 1
  for id in plan.homes.members_of(home) {
    top = plan.placed.at(id).top()
    if bottom <= top < unit { bottom = top + 1 }
  }

  bottom
}

// Returns the rack's rows from the top down, as a technician sees them.
fn elevation(plan: Plan, home: RackId) -> List<Row> {
  require plan.racks.has(home)
  claim is_elevation_of(result, plan, home)
  claim terminates

  var rows = List<Row>(), unit: Int = plan.racks.at(home).units
  while unit >= 1 {
    invariant unit >= 0 and runs_down(rows, plan.racks.at(home).units, unit + 1)

    // A run of empty units is true because a device in it would have its top there, or cover
    // `unit`.
    invariant every row in rows { row.is_true_of(plan, home) }
    decreases unit

    (front, front_label) = names_at(plan, home, unit, :front)
    (rear, rear_label) = names_at(plan, home, unit, :rear)
    empty_down_to: Units? = if front is none and rear is none {
      bottom_of_gap(plan, home, unit)
    } else {
      none
    }

    rows.push(Row { unit, front, rear, empty_down_to, front_label, rear_label })
    unit = (empty_down_to else unit) - 1
  }

  rows
}

fn saved_devices(plan: Plan, home: RackId) -> List<SavedDevice> {
  claim has_devices_of(result, plan, home)

  var devices = plan.homes.members_of(home).map(id => {
    Placement { device, bottom, label } = plan.placed.at(id)
    SavedDevice {
      bottom_unit: bottom,
      model: device.model,
      height_u: device.height,
      depth_mm: device.depth,
      mount: device.side,
      label,
    }
  })

  devices.sort_by(device => (-device.bottom_unit, Int(device.mount)))
  devices
}

fn saved_rack(plan: Plan, home: RackId) -> SavedRack {
  require plan.racks.has(home)
  claim result.describes(plan, home)

  rack = plan.racks.at(home)
  SavedRack {
    name: rack.name,
    units: rack.units,
    depth_mm: rack.depth,
    elevation: elevation(plan, home),
    devices: saved_devices(plan, home),
  }
}

// Lays out a JSON array with a line for each item. `json.pretty` would spread a unit over five.
fn array(items: [Text], indent: Str) -> Text {
  if items.is_empty() { return "[]" }
  lines = items.map(item => "{indent}  {item}").join(",\n")
  "[\n{lines}\n{indent}]"
}

fn lay_out_rack(rack: SavedRack) -> Text {
  indent = "      "
  rows = rack.elevation else panic("a save always has an elevation")
  members = [
    "\"name\": {json.quote(rack.name)}",
    "\"units\": {rack.units}",
    "\"depth_mm\": {rack.depth_mm}",
    "\"elevation\": {array(rows.map(row => json.encode(row)), indent)}",
    "\"devices\": {array(rack.devices.map(device => json.encode(device)), indent)}",
  ]
  "\{\n{indent}{members.join(",\n{indent}")}\n    }"
}

fn lay_out(saved: SavedPlan) -> Text {
  racks = saved.racks.map(rack => lay_out_rack(rack))
  "\{\n  \"racks\": {array(racks, "  ")}\n}\n"
}

pub fn encode(plan: Plan) -> Text {
  claim is_file_of(result, plan)

  saved = SavedPlan { racks: plan.order.map(home => saved_rack(plan, home)) }
  text = lay_out(saved)

  // The layout isn't proved, so this keeps a slip in it from replacing a good file.
  read_back = json.decode_saved<SavedPlan>(text) catch _ { panic("a save is valid JSON") }
  if read_back != saved { panic("the layout keeps what a save says") }
  text
}

fn read_entry(entry: SavedDevice, rack: Str) -> Placement {
  claim if succeeds { entry.describes(result) }

  device = Device {
    model: entry.model,
    height: entry.height_u,
    depth: entry.depth_mm,
    side: entry.mount,
  }

  text = entry.label else return Placement { device, bottom: entry.bottom_unit }
  label = Label.of(text) else fail Inconsistency.bad_label(rack, text)
  Placement { device, bottom: entry.bottom_unit, label }
}

// Each device is placed as the editor would place it, so a file can't get around the rules.
fn restore_rack(edit plan: Plan, saved: SavedRack) {
  claim if succeeds {
    plan.order.last() is some(home)
      and plan.order == old plan.order + [home]
      and saved.is_opened_as(plan, home)
      and keeps_racks_of(plan, old plan)
  }

  units = RackHeight.of(saved.units) else fail Inconsistency.too_tall(saved.name, saved.units)
  rack = Rack { name: saved.name, units, depth: saved.depth_mm }
  home = plan.add_rack(rack) catch NameTaken {} { fail Inconsistency.repeated_name(saved.name) }
  for at, entry in saved.devices {
    invariant plan.racks.get(home) == Rack { name: saved.name, units, depth: saved.depth_mm }
    invariant plan.order == old plan.order + [home]
    invariant keeps_racks_of(plan, old plan) and not (old plan).racks.has(home)
    invariant has_devices_of(saved.devices[..at], plan, home)

    placement = read_entry(entry, saved.name)
    _ = plan.place(home, placement) catch e {
      match e {
        Obstacle(_) => fail Inconsistency.no_room(saved.name, entry.model, entry.bottom_unit)
        LabelTaken(taken) => fail Inconsistency.repeated_label(saved.name, taken.label, taken.rack)
      }
    }
  }

  // Otherwise a change that was made only to the elevation would be lost at the next save.
  if saved.elevation is some(rows) and rows != elevation(plan, home) {
    fail Inconsistency.stale_elevation(saved.name)
  }
}

pub fn decode(source: [u8]) -> Plan {
  claim if succeeds { is_opened_from(result, source) }

  racks = json.decode_saved<SavedPlan>(source).racks
  var plan = Plan.new()
  for at, saved in racks {
    invariant has_racks_of(racks[..at], plan)

    restore_rack(edit plan, saved)
  }

  plan
}
