// The state of the editor, and what the technician can do to it. There are no ports here.
import ./catalog { Catalog }
import ./plan { NameTaken, Obstacle, PlacedId, Plan, RackId, RackNotEmpty }
import ./rack { Device, Placement, Rack, Side, Units }
import ./rack_form { RackForm }

pub type Mode =
  | browsing
  | searching(Search)
  | placing(Held)
  | adding_rack(RackForm)
  | confirming_overwrite
  | confirming_quit

// `matches` are positions in the catalog, and `selected` is a position among those.
pub data Search { typed: Text, matches: List<Size>, selected: Size = 0 }

// The device that follows the cursor. The cursor's unit is the device's lowest.
pub data Held {
  device: Device,
  // A device that's being moved stays in the plan until it's put down, so it can't be lost.
  moving: PlacedId? = none,
}

// News of what the last key did.
pub type Notice = removed(Placement) | rack_not_empty | saved | not_saved(reason: Text)

pub type Editor {
  pub readonly catalog: Frozen<Catalog>,
  pub readonly mode: Mode = :browsing,
  pub readonly notice: Notice? = none,
  pub readonly plan: Plan,
  pub readonly has_unsaved_changes: Bool = false,
  // The rack on the screen, which is none only if the plan has no racks.
  pub readonly shown: RackId?,
  // The cursor is on one side of one unit of that rack.
  pub readonly unit: Units = 1,
  pub readonly side: Side = :front,
}
  // The cursor is in one of the plan's racks, whenever there is one.
  claim match @shown {
    some(home) => @plan.racks.has(home) and @unit <= @plan.racks.at(home).units
    none => @plan.order.is_empty() and @mode is not :searching(_) | :placing(_)
  }

  // The cursor is on a held device's side, and keeps its top in the rack unless it's too tall.
  claim if @mode is :placing(held) and @shown is some(home) {
    @side == held.device.side
      and (@unit == 1 or @unit + held.device.height - 1 <= @plan.racks.at(home).units)
  }

  // A device that's being moved is still in the plan, and is the one that's shown in hand.
  claim if @mode is :placing(held) and held.moving is some(id) {
    @plan.placed.has(id) and @plan.placed.at(id).device == held.device
  }

  // No change passes for saved.
  claim every method { @has_unsaved_changes or identical(@plan, old @plan) }

pub fn Editor.new(take catalog: Catalog, take plan: Plan) -> Editor {
  shown = plan.order.first()
  mode: Mode = if shown is none { :adding_rack(RackForm {}) } else { :browsing }
  Editor { catalog: Frozen.of(catalog), mode, plan, shown }
}

pub fn Editor.home(self) -> RackId {
  @shown else panic("this is offered only while a rack is shown")
}

pub fn Editor.rack(self) -> read Rack { @plan.racks.at(@home()) }

// Returns where the rack that's shown comes among the plan's racks.
pub fn Editor.position(self) -> Size {
  @plan.order.find(@home()) else panic("the rack that's shown is in the plan")
}

pub fn Editor.under_cursor(self) -> PlacedId? { @plan.occupant(@home(), @unit, @side) }

// Moves the cursor up by this many units, or down if that's negative. It stops at the rack's ends.
pub fn Editor.step(edit self, units: Int) {
  @unit += units.clamp(1 - @unit, highest_unit(@rack(), @mode) - @unit)
}

// The cursor goes only as high as keeps a held device's top in the rack.
fn highest_unit(rack: Rack, mode: Mode) -> Units {
  :placing(held) = mode else return rack.units
  max(rack.units - held.device.height + 1, 1)
}

pub fn Editor.face(edit self, side: Side) {
  require @mode is :browsing

  @side = side
}

// Shows the rack that's this many places further on, and wraps around at the ends.
pub fn Editor.switch_rack(edit self, places: Int) {
  home = @plan.order[(@position() + places).floor_mod(@plan.order.size)]
  if home == @shown { return }

  @shown = home
  @unit = min(@unit, highest_unit(@plan.racks.at(home), @mode))
  @snap()
}

pub fn Editor.open_rack_form(edit self) {
  @mode = :adding_rack(if @shown is none { RackForm {} } else { RackForm.like(@rack()) })
}

pub fn Editor.fill_rack_form(edit self, take form: RackForm) { @mode = :adding_rack(form) }

pub fn Editor.add_rack(edit self, form: RackForm) {
  rack = form.rack() catch mistake { return @fill_rack_form(RackForm { ..form, mistake }) }
  home = @plan.add_rack(rack) catch NameTaken {} {
    return @fill_rack_form(RackForm { ..form, mistake: :name_taken })
  }

  @has_unsaved_changes = true
  @mode = :browsing
  @shown = home
  @unit = 1
}

pub fn Editor.remove_rack(edit self) {
  require @mode is :browsing

  position = @position()
  @plan.remove_rack(@home()) catch RackNotEmpty {} {
    @notice = :rack_not_empty
    return
  }

  @has_unsaved_changes = true
  @shown = @plan.order.get(position) else @plan.order.last()
  if @shown is some(home) { @unit = min(@unit, @plan.racks.at(home).units) }
}

pub fn Editor.cancel(edit self) { @mode = :browsing }

pub fn Editor.search(edit self, typed: Str) {
  require @shown is not none

  @mode = :searching(Search { typed, matches: @catalog.search(typed) })
}

pub fn Editor.select_match(edit self, selected: Size) {
  if edit @mode is :searching(search) { search.selected = selected }
}

pub fn Editor.selected_device(self) -> Device? {
  :searching(search) = @mode else return none
  @catalog.devices[try search.matches.get(search.selected)]
}

// Takes the selected match in hand, at its lowest fit.
pub fn Editor.pick(edit self) {
  device = @selected_device() else return
  mode: Mode = :placing(Held { device })
  @unit = min(@unit, highest_unit(@rack(), mode))
  @side = device.side
  @mode = mode
  @snap()
}

// Takes the device under the cursor in hand, where it is.
pub fn Editor.pick_up(edit self) {
  id = @under_cursor() else return
  placement = @plan.placed.at(id)
  @unit = placement.bottom
  @mode = :placing(Held { device: placement.device, moving: id })
}

pub fn Editor.remove(edit self) {
  require @mode is :browsing

  id = @under_cursor() else return
  @notice = :removed(@plan.placed.at(id))
  @plan.remove(id)
  @has_unsaved_changes = true
}

pub fn Editor.dismiss_notice(edit self) { @notice = none }

pub fn Editor.moving(self) -> PlacedId? {
  if @mode is :placing(held) { held.moving } else { none }
}

pub fn Editor.lowest_fit(self, device: Device) -> Units? {
  @plan.lowest_fit(@home(), device, @moving())
}

// Moves the cursor to the held device's lowest fit. If it has none, the cursor stays where it is.
pub fn Editor.snap(edit self) {
  :placing(held) = @mode else return
  if @lowest_fit(held.device) is some(bottom) { @unit = bottom }
}

// Returns where the held device is, or where the selected match would snap to.
pub fn Editor.preview(self) -> Placement? {
  if @mode is :placing(held) { return Placement { device: held.device, bottom: @unit } }
  device = try @selected_device()
  Placement { device, bottom: try @lowest_fit(device) }
}

// Returns what's in the way of the preview.
pub fn Editor.obstacle(self) -> Obstacle? { @plan.obstacle(@home(), try @preview(), @moving()) }

// Puts the held device at the cursor. If something is in the way, it stays in hand, and the screen
// already says why.
pub fn Editor.put_down(edit self) {
  :placing(held) = @mode else return
  if held.moving is some(id) {
    @plan.move(id, @home(), @unit) catch _ { return }
  } else {
    _ = @plan.place(@home(), Placement { device: held.device, bottom: @unit }) catch _ { return }
  }

  @has_unsaved_changes = true
  @mode = :browsing
}

pub fn Editor.mark_saved(edit self) {
  @has_unsaved_changes = false
  @notice = :saved
}

pub fn Editor.mark_not_saved(edit self, reason: Str) { @notice = :not_saved(reason) }

pub fn Editor.ask_to_overwrite(edit self) { @mode = :confirming_overwrite }

pub fn Editor.ask_to_quit(edit self) { @mode = :confirming_quit }
