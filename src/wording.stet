// The sentences that tell the technician what's under the cursor.
import ./editor { Editor }
import ./rack { Device, Placement, Side }

pub fn dimensions(device: Device) -> Text {
  "{device.height}U, {device.depth} mm, {device.side.name}"
}

pub fn span(placement: Placement) -> Text {
  if placement.device.height == 1 { return "U{placement.bottom}" }
  "U{placement.bottom}-U{placement.top()}"
}

pub fn cursor_status(editor: Editor) -> Text {
  var free: Int = editor.rack().depth
  for side in Side.all {
    id = editor.plan.occupant(editor.home(), editor.unit, side) else continue
    free -= editor.plan.placed.at(id).device.depth
  }

  id = editor.under_cursor()
    else return "U{editor.unit} {editor.side.name}: empty, with {free} mm free."
  placement = editor.plan.placed.at(id)
  "{span(placement)}: {placement.device.model} ({dimensions(placement.device)}). U{editor.unit} has {free} mm free."
}
