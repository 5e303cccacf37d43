// The state of the editor, and what the technician can do to it. There are no ports here.
must only panic explicitly

import file_changes { Snapshot }
import ./catalog { Catalog }
import ./differences { Differences, find_differences, has_differences }
import ./form { Field, Form, Refusal }
import ./label_form { label_form, read_label, read_series, series_form }
import ./label_search { find_labeled }
import ./plan { Misfit, NameTaken, Obstacle, PlacedId, Plan, RackId, RackNotEmpty }
import ./rack { Device, Placement, Rack, Side, Units }
import ./rack_form { correction_form, first_rack_form, next_rack_form, read_correction, read_rack }
import ./series { Series, are_free }

pub type Mode =
  | browsing
  | searching(Search)
  | placing(Held)
  | filling_in(Purpose, Form)
  | finding(LabelSearch)
  | confirming_overwrite(Conflict)
  | confirming_quit

// What the form that's up is for. A correction is to the rack that's shown.
pub type Purpose = new_rack | correction | label(PlacedId) | series(Device)

// `matches` are positions in the catalog, and `selected` is a position among those.
pub data Search { typed: Text, matches: List<Size>, selected: Size = 0 }

pub data LabelSearch { typed: Text, matches: List<PlacedId>, selected: Size = 0 }

// `theirs` is the file that the technician is being asked about, and the only one that Ctrl-R
// replaces.
pub data Conflict { theirs: Snapshot, has_changed_again: Bool }

// The device that follows the cursor. The cursor's unit is the device's lowest. One that's being
// moved stays in the plan until it's put down, so it can't be lost.
pub type Held = from_catalog(Device) | moving(PlacedId)

pub fn Held.device(self, plan: Plan) -> Device {
  require if self is :moving(id) { plan.placed.has(id) }

  match self {
    :from_catalog(device) => device
    :moving(id) => plan.placed.at(id).device
  }
}

pub fn Held.at(self, plan: Plan, bottom: Units) -> Placement {
  require if self is :moving(id) { plan.placed.has(id) }

  match self {
    :from_catalog(device) => Placement { device, bottom }
    :moving(id) => Placement { ..plan.placed.at(id), bottom }
  }
}

// A device stays in hand while the form for a series of it is up.
pub fn Mode.held(self) -> Held? {
  match self {
    :placing(held) => held
    :filling_in(:series(device), _) => :from_catalog(device)
    else => none
  }
}

// News of what the last key did, or before the first key, of what opening the plan found.
pub type Notice =
  | differences(Differences)
  | removed(Placement)
  | rack_not_empty
  | saved
  | not_saved(reason: Text)

pub type Editor {
  pub readonly catalog: Frozen<Catalog>,
  pub readonly mode: Mode = :browsing,
  pub readonly notice: Notice? = none,
  pub readonly plan: Plan,
  pub readonly has_unsaved_changes: Bool = false,
  // The plan as it was opened or last saved.
  last_saved: ProofOnly<Plan>,
  // The rack on the screen, which is none only if the plan has no racks.
  pub readonly shown: RackId?,
  // The cursor is on one side of one unit of that rack.
  pub readonly unit: Units = 1,
  pub readonly side: Side = :front,
}
  // The cursor is in one of the plan's racks, whenever there is one.
  claim match @shown {
    some(home) => @plan.racks.has(home) and @unit <= @plan.racks.at(home).units
    none => @plan.order.is_empty()
      and @mode is not :searching(_) | :placing(_) | :filling_in(:series(_) | :correction, _)
  }

  // A device that's being moved is still in the plan.
  claim if @mode is :placing(:moving(id)) { @plan.placed.has(id) }

  // The cursor is on a held device's side, and keeps its top in the rack unless it's too tall.
  claim if @mode.held() is some(held) and @shown is some(home) {
    device = held.device(@plan)
    @side == device.side and (@unit == 1 or @unit + device.height - 1 <= @plan.racks.at(home).units)
  }

  claim if @mode is :filling_in(:label(id), _) { @plan.placed.has(id) }
  claim if @mode is :finding(search) {
    every id in search.matches { @plan.placed.has(id) }
  }

  // No change passes for saved.
  claim @has_unsaved_changes or identical(@plan, @last_saved)

// True if the device fits in the rack that's shown, with its bottom in this unit.
pub spec fn Editor.fits_at(self, device: Device, bottom: Units) -> Bool {
  moving = if @mode is :placing(:moving(id)) { id } else { none }
  @shown is some(home) and @plan.fits(home, Placement { device, bottom }, moving)
}

pub spec fn Editor.has_room_for(self, device: Device) -> Bool {
  any bottom: Units { @fits_at(device, bottom) }
}

pub spec fn Editor.is_lowest_fit(self, device: Device, bottom: Units) -> Bool {
  @fits_at(device, bottom) and every lower: Units {
    if lower < bottom { not @fits_at(device, lower) }
  }
}

// True if the cursor is at the held device's lowest fit, or if that device fits nowhere.
pub spec fn Editor.is_snapped(self) -> Bool {
  @mode is :placing(held)
    and (@is_lowest_fit(held.device(@plan), @unit) or not @has_room_for(held.device(@plan)))
}

// True if the device is in the rack that's shown, on the cursor's side of the cursor's unit.
pub spec fn Editor.points_at(self, id: PlacedId) -> Bool {
  @shown is some(home) and @plan.is_mounted(id, home, @unit, @side)
}

pub fn Editor.new(take catalog: Catalog, take plan: Plan) -> Editor {
  claim identical(result.plan, plan) and not result.has_unsaved_changes
  claim (result.notice is some(:differences(_))) == has_differences(plan, catalog)

  notice = find_differences(plan, catalog).map(found => Notice.differences(found))
  shown = plan.order.first()
  mode: Mode = if shown is none { :filling_in(:new_rack, first_rack_form()) } else { :browsing }
  Editor { catalog: Frozen.of(catalog), mode, notice, last_saved: proof_only(plan), plan, shown }
}

pub fn Editor.home(self) -> RackId {
  @shown else panic("this is offered only while a rack is shown")
}

pub fn Editor.rack(self) -> read Rack { @plan.racks.at(@home()) }

// Returns where the rack that's shown comes among the plan's racks.
pub fn Editor.position(self) -> Size {
  @plan.order.find(@home()) else panic("the rack that's shown is in the plan")
}

pub fn Editor.under_cursor(self) -> PlacedId? {
  claim every id: PlacedId { (result == id) == @points_at(id) }

  @plan.occupant(@home(), @unit, @side)
}

// Returns what the catalog now says of the device under the cursor, if that differs.
pub fn Editor.revision(self) -> Device? {
  @catalog.revision_of(@plan.placed.at(try @under_cursor()).device)
}

fn Editor.held_device(self) -> Device? { (try @mode.held()).device(@plan) }

// Moves the cursor up by this many units, or down if that's negative. It stops at the rack's ends.
pub fn Editor.step(edit self, units: Int) {
  claim identical(self, Editor { ..old self, unit: @unit })
  claim @unit == min(max(old @unit + units, 1), highest_unit(@rack(), @held_device()))

  // An override can reach every position where the held device fits.
  claim every bottom: Units {
    if @mode is :placing(held)
        and @fits_at(held.device(@plan), bottom)
        and bottom == old @unit + units {
      @unit == bottom
    }
  }

  @unit += units.clamp(1 - @unit, highest_unit(@rack(), @held_device()) - @unit)
}

// The cursor goes only as high as keeps a held device's top in the rack.
fn highest_unit(rack: Rack, held: Device?) -> Units {
  device = held else return rack.units
  max(rack.units - device.height + 1, 1)
}

pub fn Editor.face(edit self, side: Side) {
  require @mode is :browsing

  @side = side
}

// Shows the rack that's this many places further on, and wraps around at the ends.
pub fn Editor.switch_rack(edit self, places: i32) {
  claim identical(self, Editor { ..old self, shown: @shown, unit: @unit })
  claim @shown == @plan.order[((old self).position() + places).floor_mod(@plan.order.size)]
  claim if @shown == old @shown { @unit == old @unit }
  claim if @shown != old @shown and @mode is :placing(_) { @is_snapped() }

  home = @plan.order[(@position() + places).floor_mod(@plan.order.size)]
  if home == @shown { return }

  @unit = min(@unit, highest_unit(@plan.racks.at(home), @held_device()))
  @shown = home
  @snap()
}

pub fn Editor.fill_form(edit self, take fields: List<Field>) {
  claim identical(self, Editor { ..old self, mode: @mode })

  if edit @mode is :filling_in(_, form) { form.fill(fields) }
}

// Does what the form asks for and closes it, or else shows a refusal in it.
pub fn Editor.submit_form(edit self) {
  :filling_in(purpose, form) = @mode else return
  match purpose {
    :new_rack => @add_rack(form)
    :correction => @correct_rack(form)
    :label(id) => @set_label(id, form)
    :series(device) => @add_series(device, form)
  }
}

fn Editor.refuse(edit self, take refusal: Refusal) {
  if edit @mode is :filling_in(_, form) { form.refusal = refusal }
}

// True if the same form is still up, with a refusal, and nothing else has changed.
spec fn Editor.has_only_refused(self, before: Editor) -> Bool {
  identical(self, Editor { ..before, mode: @mode })
    and before.mode is :filling_in(purpose, form)
    and @mode is :filling_in(same, again)
    and same == purpose
    and again.fields == form.fields
    and again.refusal is not none
}

pub fn Editor.open_rack_form(edit self) {
  form = if @shown is none { first_rack_form() } else { next_rack_form(@rack()) }
  @mode = :filling_in(:new_rack, form)
}

fn Editor.add_rack(edit self, form: Form) {
  proved require @mode == :filling_in(:new_rack, form)
  claim if read_rack(form) returns rack and not (old @plan).has_rack_named(rack.name, none) {
    @shown is some(home) and @plan.has_added_rack(old @plan, home, rack) and @mode is :browsing
  } else {
    @has_only_refused(old self)
  }

  rack = read_rack(form) catch refusal { return @refuse(refusal) }
  home = @plan.add_rack(rack) catch NameTaken {} { return @refuse(:name_taken) }

  @has_unsaved_changes = true
  @mode = :browsing
  @shown = home
  @unit = 1
}

pub fn Editor.open_correction_form(edit self) {
  claim identical(self, Editor { ..old self, mode: @mode })

  @mode = :filling_in(:correction, correction_form(@rack()))
}

// Gives the rack that's shown the name and size in the form.
fn Editor.correct_rack(edit self, form: Form) {
  proved require @mode == :filling_in(:correction, form)
  claim @shown == old @shown and @side == old @side
  claim if @shown is some(home) {
    before = (old @plan).racks.at(home)
    if read_correction(form, before) returns rack and (old @plan).can_correct(home, rack) {
      @plan.has_corrected_rack(old @plan, home, rack)
        and @mode is :browsing
        and @unit == min(old @unit, rack.units)
        and @has_unsaved_changes == (old @has_unsaved_changes or rack != before)
    } else {
      @has_only_refused(old self)
    }
  }

  // Whatever is typed, no device is moved, removed or relabeled, and no other rack changes.
  claim if @shown is some(home) { @plan.differs_only_in_rack(old @plan, home) }

  rack = read_correction(form, @rack()) catch refusal { return @refuse(refusal) }
  if rack != @rack() {
    @plan.correct_rack(@home(), rack) catch e {
      return match e {
        NameTaken(_) => @refuse(:name_taken)
        Misfit(misfit) => @refuse(:misfit(misfit))
      }
    }

    @has_unsaved_changes = true
    @unit = min(@unit, rack.units)
  }

  @mode = :browsing
}

pub fn Editor.remove_rack(edit self) {
  require @mode is :browsing
  claim old @shown is some(home)
    and if (old @plan).is_empty_rack(home) {
      @plan.has_removed_rack(old @plan, home)
    } else {
      identical(self, Editor { ..old self, notice: :rack_not_empty })
    }

  position = @position()
  @plan.remove_rack(@home()) catch RackNotEmpty {} {
    @notice = :rack_not_empty
    return
  }

  @has_unsaved_changes = true
  @shown = @plan.order.get(position) else @plan.order.last()
  if @shown is some(home) { @unit = min(@unit, @plan.racks.at(home).units) }
}

pub fn Editor.cancel(edit self) {
  claim identical(self, Editor { ..old self, mode: :browsing })

  @mode = :browsing
}

// Cancels one step, so closing the form for a series leaves the device in hand.
pub fn Editor.go_back(edit self) {
  claim identical(self, Editor { ..old self, mode: @mode })

  if @mode is :filling_in(:series(device), _) {
    @mode = :placing(:from_catalog(device))
  } else {
    @cancel()
  }
}

pub fn Editor.search(edit self, typed: Str) {
  require @shown is not none

  @mode = :searching(Search { typed, matches: @catalog.search(typed) })
}

pub fn Editor.select_match(edit self, selected: Size) {
  if edit @mode is :searching(search) { search.selected = selected }
  if edit @mode is :finding(search) { search.selected = selected }
}

pub fn Editor.selected_device(self) -> Device? {
  :searching(search) = @mode else return none
  @catalog.device_at(try search.matches.get(search.selected))
}

// Takes the selected match in hand, at its lowest fit.
pub fn Editor.pick(edit self) {
  claim identical(@plan, old @plan) and @shown == old @shown
  claim match (old self).selected_device() {
    some(device) => @mode == :placing(:from_catalog(device)) and @is_snapped()
    none => identical(self, old self)
  }

  device = @selected_device() else return
  @unit = min(@unit, highest_unit(@rack(), device))
  @side = device.side
  @mode = :placing(:from_catalog(device))
  @snap()
}

// Takes the device under the cursor in hand, where it is.
pub fn Editor.pick_up(edit self) {
  claim identical(@plan, old @plan) and @shown == old @shown
  claim match (old self).under_cursor() {
    some(id) =>
      @mode == :placing(:moving(id)) and Held.moving(id).at(@plan, @unit) == @plan.placed.at(id)
    none => identical(self, old self)
  }

  id = @under_cursor() else return
  @unit = @plan.placed.at(id).bottom
  @mode = :placing(:moving(id))
}

pub fn Editor.remove(edit self) {
  require @mode is :browsing
  claim @shown == old @shown and @unit == old @unit and @side == old @side
  claim match (old self).under_cursor() {
    some(id) => not @plan.placed.has(id)
      and @plan.differs_only_in(old @plan, id)
      and @notice == :removed((old @plan).placed.at(id))
    none => identical(self, old self)
  }

  id = @under_cursor() else return
  @notice = :removed(@plan.placed.at(id))
  @plan.remove(id)
  @has_unsaved_changes = true
}

// Opens the field for the label of the device under the cursor.
pub fn Editor.open_label_form(edit self) {
  claim identical(self, Editor { ..old self, mode: @mode })
  claim match (old self).under_cursor() {
    some(id) => @mode is :filling_in(:label(target), _) and target == id
    none => @mode == old @mode
  }

  id = @under_cursor() else return
  @mode = :filling_in(:label(id), label_form(@plan.placed.at(id).label))
}

fn Editor.set_label(edit self, id: PlacedId, form: Form) {
  proved require @mode == :filling_in(:label(id), form)
  claim @shown == old @shown and @unit == old @unit and @side == old @side
  claim if read_label(form.text_in(:label)) returns label and (old @plan).is_free(label, id) {
    @plan.has_relabeled(old @plan, id, label) and @mode is :browsing
  } else {
    @has_only_refused(old self)
  }

  label = read_label(form.text_in(:label)) catch refusal { return @refuse(refusal) }
  if label != @plan.placed.at(id).label {
    @plan.set_label(id, label) catch taken { return @refuse(:label_taken(taken)) }
    @has_unsaved_changes = true
  }

  @mode = :browsing
}

pub fn Editor.find_label(edit self, typed: Str) {
  claim identical(self, Editor { ..old self, mode: @mode })

  @mode = :finding(LabelSearch { typed, matches: find_labeled(@plan, typed) })
}

// Shows the selected label's device, with the cursor on its bottom unit.
pub fn Editor.go_to_found(edit self) {
  claim identical(@plan, old @plan)
  claim if old @mode is :finding(search) and search.matches.get(search.selected) is some(id) {
    @mode is :browsing and @points_at(id) and @unit == @plan.placed.at(id).bottom
  } else {
    identical(self, old self)
  }

  :finding(search) = @mode else return
  id = search.matches.get(search.selected) else return
  @shown = @plan.home_of(id)
  @unit = @plan.placed.at(id).bottom
  @side = @plan.placed.at(id).device.side
  @mode = :browsing
}

pub fn Editor.dismiss_notice(edit self) { @notice = none }

pub fn Editor.moving(self) -> PlacedId? {
  if @mode is :placing(:moving(id)) { id } else { none }
}

pub fn Editor.lowest_fit(self, device: Device) -> Units? {
  claim match result {
    some(bottom) => @is_lowest_fit(device, bottom)
    none => not @has_room_for(device)
  }

  @plan.lowest_fit(@home(), device, @moving())
}

// Moves the cursor to the held device's lowest fit. If it has none, the cursor stays where it is.
pub fn Editor.snap(edit self) {
  claim identical(self, Editor { ..old self, unit: @unit })
  claim if @mode is :placing(held) and @has_room_for(held.device(@plan)) {
    @is_lowest_fit(held.device(@plan), @unit)
  } else {
    @unit == old @unit
  }

  :placing(held) = @mode else return
  if @lowest_fit(held.device(@plan)) is some(bottom) { @unit = bottom }
}

// Returns where the held device is, or where the selected match would snap to.
pub fn Editor.preview(self) -> Placement? {
  claim if @mode.held() is some(held) {
    result == held.at(@plan, @unit)
  } else if @selected_device() is some(device) and @has_room_for(device) {
    result is some(placement)
      and placement.device == device
      and @is_lowest_fit(device, placement.bottom)
  } else {
    result is none
  }

  if @mode.held() is some(held) { return held.at(@plan, @unit) }
  device = try @selected_device()
  Placement { device, bottom: try @lowest_fit(device) }
}

// Returns what's in the way of the preview.
pub fn Editor.obstacle(self) -> Obstacle? { @plan.obstacle(@home(), try @preview(), @moving()) }

// Puts the held device at the cursor. If something is in the way, it stays in hand, and the screen
// already says why.
pub fn Editor.put_down(edit self) {
  claim @shown == old @shown and @unit == old @unit and @side == old @side
  claim if old @mode is :placing(held) and (old self).fits_at(held.device(old @plan), @unit) {
    @mode is :browsing
      and @under_cursor() is some(id)
      and @plan.placed.at(id) == held.at(old @plan, @unit)
      and @plan.differs_only_in(old @plan, id)
      // A move is of the same device, so it's neither lost nor copied.
      and if held is :moving(moved) { id == moved } else { not (old @plan).placed.has(id) }
  } else {
    identical(self, old self)
  }

  :placing(held) = @mode else return
  (home, bottom) = (@home(), @unit)
  match held {
    :from_catalog(device) => _ = @plan.place(home, Placement { device, bottom }) catch _ { return }
    :moving(id) => @plan.move(id, home, bottom) catch _ { return }
  }

  @has_unsaved_changes = true
  @mode = :browsing
}

// True if the device in hand is from the catalog, and fits where it is.
pub fn Editor.can_start_series(self) -> Bool {
  claim result == (@mode is :placing(:from_catalog(device)) and @fits_at(device, @unit))

  @mode is :placing(:from_catalog(_)) and @obstacle() is none
}

pub fn Editor.open_series_form(edit self) {
  if @mode is :placing(:from_catalog(device)) and @can_start_series() {
    @mode = :filling_in(:series(device), series_form())
  }
}

// Places the series that the form asks for, from the cursor up.
fn Editor.add_series(edit self, device: Device, form: Form) {
  proved require @mode == :filling_in(:series(device), form)
  claim @shown == old @shown and @side == old @side
  claim if @shown is some(home) {
    series = Series { home, device, first: old @unit }
    bottoms = series.bottoms(old @plan)
    if @mode is :browsing {
      read_series(form, old @plan) returns labels
        and series.is_added(@plan, old @plan, bottoms, labels)
        and @unit == bottoms[labels.size - 1]
    } else {
      @has_only_refused(old self)
        and not (read_series(form, @plan) returns labels
          and labels.size <= bottoms.size
          and are_free(@plan, labels))
    }
  }

  series = Series { home: @home(), device, first: @unit }
  labels = read_series(form, @plan) catch refusal { return @refuse(refusal) }
  @unit = series.place(edit @plan, labels) catch refusal { return @refuse(refusal) }
  @has_unsaved_changes = true
  @mode = :browsing
}

pub fn Editor.mark_saved(edit self) {
  @has_unsaved_changes = false
  @last_saved = proof_only(@plan)
  @notice = :saved
}

pub fn Editor.mark_not_saved(edit self, reason: Str) { @notice = :not_saved(reason) }

pub fn Editor.ask_to_overwrite(edit self, take conflict: Conflict) {
  @mode = :confirming_overwrite(conflict)
}

pub fn Editor.ask_to_quit(edit self) { @mode = :confirming_quit }
