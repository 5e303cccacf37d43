// The words that tell the technician what's under the cursor or in hand, what has just happened,
// and why a form was refused.
import ./editor { Editor, Held, Notice }
import ./form { Refusal }
import ./label { max_label_size }
import ./label_form { max_series_count }
import ./plan { PlacedId, Plan }
import ./rack { Device, Placement, Rack, Side, max_rack_units }

pub fn name_of(placement: Placement) -> Text {
  label = placement.label else return placement.device.model
  "[{label}] {placement.device.model}"
}

pub fn dimensions(device: Device) -> Text {
  "{device.height}U, {device.depth} mm, {device.side.name}"
}

pub fn span(placement: Placement) -> Text {
  if placement.device.height == 1 { return "U{placement.bottom}" }
  "U{placement.bottom}-U{placement.top()}"
}

fn name_and_span(placement: Placement) -> Text { "{name_of(placement)} in {span(placement)}" }

// A line in the list of labels.
pub fn label_and_place(plan: Plan, id: PlacedId) -> Text {
  placement = plan.placed.at(id)
  label = placement.label else panic("only labeled devices are listed")
  "{label} at {span(placement)} of {plan.racks.at(plan.home_of(id)).name}"
}

pub fn notice_status(notice: Notice) -> Text {
  match notice {
    :differences(found) => "Placed devices that differ from the catalog: {found.count}. The first is {name_of(found.first)} at {span(found.first)} of {found.rack}."
    :removed(placement) => "Removed {name_of(placement)} from {span(placement)}."
    :rack_not_empty => "Only an empty rack can be removed."
    :saved => "Saved."
    :not_saved(reason) => "Not saved: {reason}"
  }
}

pub fn refusal_message(refusal: Refusal) -> Text {
  match refusal {
    :no_name => "Give the rack a name."
    :name_taken => "Another rack has that name."
    :bad_units => "Units must be a whole number from 1 to {max_rack_units}."
    :bad_depth => "Depth must be a whole number of millimeters above 0."
    :misfit(:sticks_out(placement, :too_deep)) =>
      "{name_and_span(placement)} needs a depth of {placement.device.depth} mm."
    :misfit(:sticks_out(placement, :above_top)) =>
      "{name_and_span(placement)} would reach above the top unit."
    :misfit(:collision(a, b)) => "{name_and_span(a)} and {name_and_span(b)} need {a.device.depth + b.device.depth} mm together."
    :bad_count => "How many must be a whole number from 1 to {max_series_count}."
    :no_number => "A series needs a label that ends in a number."
    :bad_label =>
      "A label has up to {max_label_size} letters, digits, dots, dashes and underscores."
    :label_taken(taken) => {
      label = taken.holder.label else panic("a label's holder has it")
      "{label} is already at {span(taken.holder)} of {taken.rack}."
    }
    :too_few_fit(fitting, count, from) => "Only {fitting} of {count} fit from U{from} up."
  }
}

pub fn cursor_status(editor: Editor) -> Text {
  // A device that differs from the catalog is never shown as if it didn't.
  claim every id: PlacedId {
    if editor.points_at(id) and editor.catalog.differs_from(editor.plan.placed.at(id).device) {
      editor.catalog.listed_as(editor.plan.placed.at(id).device.model) is some(listed)
        and result.ends_with(" The catalog now says {dimensions(listed)}.")
    }
  }

  var free: Int = editor.rack().depth
  for side in Side.all {
    id = editor.plan.occupant(editor.home(), editor.unit, side) else continue
    free -= editor.plan.placed.at(id).device.depth
  }

  id = editor.under_cursor()
    else return "U{editor.unit} {editor.side.name}: empty, with {free} mm free."
  placement = editor.plan.placed.at(id)
  status = "{span(placement)}: {name_of(placement)} ({dimensions(placement.device)}). U{editor.unit} has {free} mm free."
  listed = editor.revision() else return status
  status + " The catalog now says {dimensions(listed)}."
}

pub fn search_status(editor: Editor) -> Text {
  claim if editor.selected_device() is some(device) {
    match editor.lowest_fit(device) {
      some(bottom) => result == "{device.model} would snap to {span(Placement { device, bottom })}."
      none => result.starts_with("No room in ")
    }
  }

  device = editor.selected_device() else return "Nothing in the catalog matches."
  placement = editor.preview() else return no_room(editor.rack(), device, device.model)
  "{device.model} would snap to {span(placement)}."
}

// Says where the held device is, and whether it can go there.
pub fn placing_status(editor: Editor, held: Held) -> Text {
  require editor.mode.held() == held

  // It says that the device fits exactly when Enter would put it down.
  claim if editor.fits_at(held.device(editor.plan), editor.unit) {
    result.starts_with("{name_of(held.at(editor.plan, editor.unit))} fits at ")
  } else if editor.has_room_for(held.device(editor.plan)) {
    result.starts_with("Can't go at ")
  } else {
    result.starts_with("No room in ")
  }

  placement = held.at(editor.plan, editor.unit)
  device = placement.device
  name = name_of(placement)
  lowest = editor.lowest_fit(device) else return no_room(editor.rack(), device, name)
  if editor.obstacle() is :device(id) {
    reason = collision(editor.rack(), device, editor.plan.placed.at(id))
    return "Can't go at {span(placement)}: {reason}. The lowest fit is U{lowest}."
  }

  if lowest == editor.unit { return "{name} fits at {span(placement)}, its lowest fit." }

  "{name} fits at {span(placement)}. The lowest fit is U{lowest}."
}

fn no_room(rack: Rack, device: Device, name: Str) -> Text {
  reason = if device.depth > rack.depth {
    "it's {device.depth} mm deep, and the rack is {rack.depth} mm"
  } else if device.height > rack.units {
    "it's {device.height}U, and the rack is {rack.units}U"
  } else {
    "no run of {device.height}U has {device.depth} mm free behind the {device.side.name} rails"
  }

  "No room in {rack.name} for {name}: {reason}."
}

fn collision(rack: Rack, device: Device, other: Placement) -> Text {
  name = name_and_span(other)
  if other.device.side == device.side { return "{name} is on the same rails" }
  "it needs {device.depth} mm, and {name} leaves {rack.depth - other.device.depth} mm"
}
