// A plain model of the editor, written from README.md and NOTES.md. It tries every unit in turn,
// and calls none of the program's functions, so that a slip in one of those isn't in both.
import ./label { Label }
import ./rack { Device, Placement, Rack, Side }

pub type Key =
  | up
  | down
  | page_up
  | page_down
  | home
  | end
  | left
  | right
  | tab
  | shift_tab
  | enter
  | escape
  | delete
  | space
  | remove_rack
  | save
  | find(Device)  // Types the whole name.
  | add_rack(Rack)  // Fills in the whole form.
  | correct_rack(name: Text, units: Int, depth: Int)  // Replaces the whole form.
  | label(Text)  // Replaces the text of a label's field, and presses Enter.
  | series(first: Text, count: Int)  // Fills in the whole form.
  | go_to_label(text: Text, downs: Size)  // Types in the list, and presses Down and Enter.
  | reopen(catalog: List<Device>)  // Starts another editor on the saved plan.

pub data ModelRack { rack: Rack, placements: List<Placement> = [] }

// `origin` is the position of the rack that a device was picked up from, and its place there.
pub type ModelMode =
  | browsing
  | searching(matches: List<Device>, selected: Int)
  | placing(device: Device, origin: (Int, Placement)?)

pub data Model {
  catalog: List<Device>,
  racks: List<ModelRack>,
  saved: List<ModelRack>,
  mode: ModelMode = :browsing,
  shown: Int = 0,
  unit: Int = 1,
  side: Side = :front,
  is_unsaved: Bool = false,
  notice: Text? = none,
  // All that a dialog that's still up may say.
  refusals: List<Text> = [],
}

fn is_in(placement: Placement, unit: Int) -> Bool {
  placement.bottom <= unit < placement.bottom + placement.device.height
}

fn span(placement: Placement) -> Text {
  top = placement.bottom + placement.device.height - 1
  if top == placement.bottom { "U{top}" } else { "U{placement.bottom}-U{top}" }
}

fn named(placement: Placement) -> Text {
  prefix = if placement.label is some(label) { "[{label}] " } else { "" }
  prefix + placement.device.model
}

pub fn Model.rack(self) -> Rack { @racks[@shown].rack }

// Returns the devices in the rack that's shown, apart from one that's in hand.
fn Model.mounted(self) -> List<Placement> {
  lifted = if @mode is :placing(_, origin) { origin } else { none }
  @racks[@shown].placements.filter(placement => lifted != (@shown, placement))
}

fn Model.under_cursor(self) -> Placement? {
  @mounted().filter(other => other.device.side == @side and is_in(other, @unit)).first()
}

fn Model.blockers(self, placement: Placement) -> List<Placement> {
  device = placement.device
  var blockers = List<Placement>()
  for unit in placement.bottom..placement.bottom + device.height {
    for other in @mounted().filter(other => is_in(other, unit)) {
      if other.device.side == device.side or other.device.depth + device.depth > @rack().depth {
        blockers.push_unique(other)
      }
    }
  }

  blockers
}

fn Model.fits(self, placement: Placement) -> Bool {
  placement.bottom + placement.device.height - 1 <= @rack().units
    and placement.device.depth <= @rack().depth
    and @blockers(placement).is_empty()
}

pub fn Model.lowest_fit(self, device: Device) -> Int? {
  for bottom in 1..=@rack().units {
    if @fits(Placement { device, bottom }) { return bottom }
  }

  none
}

pub fn Model.preview(self) -> Placement? {
  match @mode {
    :browsing => none
    :searching(matches, selected) => Placement {
      device: matches[selected],
      bottom: try @lowest_fit(matches[selected]),
    }
    :placing(device, origin) => Placement { device, bottom: @unit, label: origin?.1.label }
  }
}

// Returns false, and does nothing, for a key that would edit the search or that needs a rack.
pub fn Model.press(edit self, key: Key) -> Bool {
  if not @refusals.is_empty() {
    if key is :escape { @refusals = [] }
    return key is :escape
  }

  is_modeled = match @mode {
    _ if key is :reopen(_) => not @saved.is_empty()
    :browsing if key is :label(_) => not @racks.is_empty() and @under_cursor() is not none
    :browsing if key is :series(_, _) => false
    :browsing => not @racks.is_empty() or key is :add_rack(_) | :save
    :searching(_, _) => key is :up | :down | :tab | :shift_tab | :enter | :escape | :save
    :placing(device, origin) if key is :series(_, _) =>
      origin is none and @fits(Placement { device, bottom: @unit })
    :placing(_, _) =>
      key is not :find(_) | :add_rack(_) | :correct_rack(_, _, _) | :label(_) | :go_to_label(_, _)
  }

  if not is_modeled { return false }
  @notice = none
  match (key, copy @mode) {
    (:save, _) => (@saved, @is_unsaved, @notice) = (@racks, false, "Saved.")
    (:reopen(catalog), _) => @reopen(catalog)
    (:escape, _) => @mode = :browsing
    (:tab, _) => @show((@shown + 1) % @racks.size)
    (:shift_tab, _) => @show((@shown + @racks.size - 1) % @racks.size)

    (:up, :searching(matches, at)) => @mode = :searching(matches, max(at - 1, 0))
    (:down, :searching(matches, at)) => @mode = :searching(matches, min(at + 1, matches.size - 1))
    (:enter, :searching(matches, at)) => {
      @mode = :placing(matches[at], none)
      @side = matches[at].side
      @snap()
    }

    (:up, _) => @go_to(@unit + 1)
    (:down, _) => @go_to(@unit - 1)
    (:page_up, _) => @go_to(@unit + 10)
    (:page_down, _) => @go_to(@unit - 10)
    (:home, _) => @go_to(@rack().units)
    (:end, _) => @go_to(1)

    (:space, :placing(_, _)) => @snap()
    (:enter, :placing(device, origin)) =>
      @put_down(Placement { device, bottom: @unit, label: origin?.1.label }, origin)
    (:series(first, count), :placing(device, _)) => if @add_series(device, first.trim(), count)
        is some(refusal) {
      @refusals = [refusal]
    }
    (:series(_, _), _) | (_, :placing(_, _)) => {}

    (:left, _) => @side = :front
    (:right, _) => @side = :rear
    (:space, _) => @mode = :searching(@catalog, 0)
    (:find(device), _) => @mode = :searching([device], 0)
    (:enter, _) => if @under_cursor() is some(placement) {
      @mode = :placing(placement.device, (@shown, placement))
      @unit = placement.bottom
    }
    (:delete, _) => if @under_cursor() is some(placement) {
      @racks[@shown].placements.retain(other => other != placement)
      @notice = "Removed {named(placement)} from {span(placement)}."
      @is_unsaved = true
    }
    (:add_rack(rack), _) => {
      @racks.push(ModelRack { rack })
      (@shown, @unit, @is_unsaved) = (@racks.size - 1, 1, true)
    }
    (:correct_rack(name, units, depth), _) => @refusals = @correct_rack(name.trim(), units, depth)
    (:remove_rack, _) => @remove_rack()
    (:go_to_label(text, downs), _) => @go_to_label(text.trim().upper_ascii(), downs)
    (:label(text), _) => @relabel(text.trim())
  }

  true
}

// Returns what the catalog says of this model, if that's another size. The drawn names are ASCII.
fn Model.revision_of(self, device: Device) -> Device? {
  for listed in @catalog {
    if listed.model.trim().upper_ascii() == device.model.trim().upper_ascii()
        and listed != Device { ..device, model: listed.model } {
      return listed
    }
  }

  none
}

fn Model.reopen(edit self, take catalog: List<Device>) {
  self = Model { catalog, racks: @saved, saved: @saved }
  var places = List<Text>()
  for ModelRack { rack, placements } in @racks {
    for unit in 1..=rack.units {
      for side in [Side.front, Side.rear] {
        for placement in placements {
          if placement.bottom == unit
              and placement.device.side == side
              and @revision_of(placement.device) is not none {
            places.push("{named(placement)} at {span(placement)} of {rack.name}")
          }
        }
      }
    }
  }

  if places.first() is some(first) {
    @notice = "Placed devices that differ from the catalog: {places.size}. The first is {first}."
  }
}

fn Model.go_to(edit self, unit: Int) {
  height = if @mode is :placing(device, _) { device.height } else { 1 }
  @unit = max(min(unit, @rack().units - height + 1), 1)
}

fn Model.snap(edit self) {
  lowest = if @mode is :placing(device, _) { @lowest_fit(device) } else { none }
  @go_to(lowest else @unit)
}

fn Model.show(edit self, position: Int) {
  if position == @shown { return }
  @shown = position
  @snap()
}

fn Model.put_down(edit self, placement: Placement, origin: (Int, Placement)?) {
  if not @fits(placement) { return }
  if origin is some((position, before)) {
    @racks[position].placements.retain(other => other != before)
  }

  @racks[@shown].placements.push(placement)
  @mode = :browsing
  @is_unsaved = true
}

fn Model.label_refusal(self, text: Str, owner: Placement?) -> Text? {
  allowed = "ABCDEFGHIJKLMNOPQRSTUVWXYZ0123456789.-_"
  if text.size > 40 or text.upper_ascii().char_list().any(char => not allowed.contains("{char}")) {
    return "A label has up to 40 letters, digits, dots, dashes and underscores."
  }

  for ModelRack { rack, placements } in @racks {
    for other in placements {
      if other != owner
          and other.label is some(label)
          and label.upper_ascii() == text.upper_ascii() {
        return "{label} is already at {span(other)} of {rack.name}."
      }
    }
  }

  none
}

fn Model.relabel(edit self, text: Str) {
  placement = @under_cursor() else panic("this key is modeled only on a device")
  if @label_refusal(text, placement) is some(refusal) { @refusals = [refusal] }
  if not @refusals.is_empty() or text == (placement.label else "") { return }
  @racks[@shown].placements.retain(other => other != placement)
  @racks[@shown].placements.push(Placement { ..placement, label: Label.of(text) })
  @is_unsaved = true
}

// Returns the refusal, if there is one.
fn Model.add_series(edit self, device: Device, first: Str, count: Int) -> Text? {
  if count < 1 or count > 100 { return "How many must be a whole number from 1 to 100." }
  digits = first[(first.bytes.find_last_where(byte => not byte.is_digit()) else -1) + 1..]
  if count > 1 and first != "" and digits == "" {
    return "A series needs a label that ends in a number."
  }

  labels = List<Text>.filled_by(count, at => match digits.to_int() {
    some(number) => first.trim_suffix(digits) + (number + at).zero_pad(digits.size)
    none => first
  })

  for label in labels {
    if @label_refusal(label, none) is some(refusal) { return refusal }
  }

  var after = copy self, placed = 0
  for bottom in @unit..=@rack().units {
    if placed < count and after.fits(Placement { device, bottom }) {
      after.unit = bottom
      after.put_down(Placement { device, bottom, label: Label.of(labels[placed]) }, none)
      placed += 1
    }
  }

  if placed < count { return "Only {placed} of {count} fit from U{@unit} up." }
  self = after
  none
}

fn Model.go_to_label(edit self, text: Str, downs: Size) {
  var listed = List<(Int, Placement)>()
  for position, ModelRack { rack, placements } in @racks {
    for unit in 1..=rack.units {
      for side in [Side.front, Side.rear] {
        placement = placements.first_where(
          other => other.bottom == unit and other.device.side == side
        ) else continue
        label = (placement.label else continue).upper_ascii()
        if label.contains(text) {
          listed.insert(if label == text { 0 } else { listed.size }, (position, placement))
        }
      }
    }
  }

  if listed.is_empty() {
    @refusals = ["No label matches."]
    return
  }

  (position, placement) = listed[min(downs, listed.size - 1)]
  (@shown, @unit, @side) = (position, placement.bottom, placement.device.side)
}

// Returns all that a refusal may say, which is nothing if there's none.
fn Model.correct_rack(edit self, name: Str, units: Int, depth: Int) -> List<Text> {
  if name == "" { return ["Give the rack a name."] }
  if units < 1 or units > 100 { return ["Units must be a whole number from 1 to 100."] }
  if depth < 1 {
    return ["Depth must be a whole number of millimeters above 0."]
  }

  for position, other in @racks {
    if position != @shown and other.rack.name.upper_ascii() == name.upper_ascii() {
      return ["Another rack has that name."]
    }
  }

  var refusals = List<Text>()
  for unit in 1..=@rack().units {
    here = @mounted().filter(placement => is_in(placement, unit))
    names = here.map(placement => "{named(placement)} in {span(placement)}")
    for at, placement in here {
      if unit > units { refusals.push("{names[at]} would reach above the top unit.") }
      if placement.device.depth > depth {
        refusals.push("{names[at]} needs a depth of {placement.device.depth} mm.")
      }
    }

    total = here.sum(placement => Int(placement.device.depth))
    if here.size == 2 and total > depth {
      for pair in [names, names.reversed()] {
        refusals.push("{pair.join(" and ")} need {total} mm together.")
      }
    }
  }

  if not refusals.is_empty() { return refusals }
  rack = Rack { name, units, depth }
  if rack != @rack() { @is_unsaved = true }
  @racks[@shown].rack = rack
  if @unit > units { @unit = units }
  []
}

fn Model.remove_rack(edit self) {
  if not @mounted().is_empty() {
    @notice = "Only an empty rack can be removed."
    return
  }

  _ = @racks.remove(@shown)
  @is_unsaved = true
  if @racks.is_empty() { return }
  @shown = min(@shown, @racks.size - 1)
  @go_to(@unit)
}

// Returns all that the status line may say. If several devices are in the way, it may name any.
pub fn Model.statuses(self) -> List<Text> {
  if @notice is some(notice) { return [notice] }
  if @racks.is_empty() { return [""] }
  match @mode {
    :browsing => [@cursor_status()]
    :searching(matches, at) => match @preview() {
      some(placement) => ["{matches[at].model} would snap to {span(placement)}."]
      none => [@no_room(matches[at], matches[at].model)]
    }
    :placing(device, origin) =>
      @placing_statuses(Placement { device, bottom: @unit, label: origin?.1.label })
  }
}

fn Model.cursor_status(self) -> Text {
  free = @rack().depth
    - @mounted().filter(other => is_in(other, @unit)).sum(other => Int(other.device.depth))
  placement = @under_cursor() else return "U{@unit} {@side.name}: empty, with {free} mm free."
  Device { model: _, height, depth, side } = placement.device
  warning = match @revision_of(placement.device) {
    some(now) => " The catalog now says {now.height}U, {now.depth} mm, {now.side.name}."
    none => ""
  }

  "{span(placement)}: {named(placement)} ({height}U, {depth} mm, {side.name}). U{@unit} has {free} mm free.{warning}"
}

fn Model.placing_statuses(self, placement: Placement) -> List<Text> {
  device = placement.device
  lowest = @lowest_fit(device) else return [@no_room(device, named(placement))]
  if lowest == @unit {
    return ["{named(placement)} fits at {span(placement)}, its lowest fit."]
  }

  if @fits(placement) {
    return ["{named(placement)} fits at {span(placement)}. The lowest fit is U{lowest}."]
  }

  @blockers(placement).map(other => {
    name = "{named(other)} in {span(other)}"
    reason = if other.device.side == device.side {
      "{name} is on the same rails"
    } else {
      "it needs {device.depth} mm, and {name} leaves {@rack().depth - other.device.depth} mm"
    }

    "Can't go at {span(placement)}: {reason}. The lowest fit is U{lowest}."
  })
}

fn Model.no_room(self, device: Device, name: Str) -> Text {
  rack = @rack()
  start = "No room in {rack.name} for {name}"
  if device.depth > rack.depth {
    "{start}: it's {device.depth} mm deep, and the rack is {rack.depth} mm."
  } else if device.height > rack.units {
    "{start}: it's {device.height}U, and the rack is {rack.units}U."
  } else {
    "{start}: no run of {device.height}U has {device.depth} mm free behind the {device.side.name} rails."
  }
}

pub fn Model.title(self) -> Text {
  Rack { name, units, depth } = @rack()
  mark = if @is_unsaved { "[unsaved] " } else { "" }
  "{mark}{name}: {units}U, {depth} mm deep (rack {@shown + 1} of {@racks.size})"
}

pub data DrawnUnit {
  unit: Int,
  front: Text = "",
  side_view: Text = "",
  rear: Text = "",
  highlighted: List<Side> = [],
}

// Returns what the unit's row should show, if its side view has this many columns.
pub fn Model.drawn_unit(self, unit: Int, columns: Size) -> DrawnUnit {
  var drawn = DrawnUnit { unit }, layers = List<(Placement, Text)>()
  for placement in @mounted().filter(placement => is_in(placement, unit)) {
    layers.push((placement, if placement.device.side is :front { "█" } else { "▓" }))
  }

  if @mode is :browsing and unit == @unit { drawn.highlighted = [@side] }
  if @preview() is some(placement) and is_in(placement, unit) {
    layers.push((placement, if @fits(placement) { "▒" } else { "x" }))
    drawn.highlighted = [placement.device.side]
  }

  var cells = List<Text>.filled(columns, "·")
  for (placement, texture) in layers {
    Placement { device, bottom, label: _ } = placement
    top = bottom + device.height - 1
    bracket = if top == bottom {
      "╶"
    } else if unit == top {
      "┌"
    } else if unit == bottom {
      "└"
    } else {
      "│"
    }

    name = "{bracket} {named(placement)}"
    if device.side is :front { drawn.front = name } else { drawn.rear = name }
    for cell in 0..columns {
      if cell == 0 or (cell + 1) * @rack().depth <= device.depth * columns {
        cells[if device.side is :front { cell } else { columns - 1 - cell }] = texture
      }
    }
  }

  DrawnUnit { ..drawn, side_view: cells.join("") }
}

// What a key does to a field of a rack's form.
pub type FieldKey = insert(Text) | backspace | delete | left | right | home | end | nothing

// The text on each side of the cursor.
pub data ModelField { before: Text, after: Text = "", is_offered: Bool }

pub fn ModelField.press(edit self, key: FieldKey) {
  match key {
    :nothing => return
    :insert(text) => @before = if @is_offered { text } else { @before + text }
    :backspace => _ = @before.pop()
    :delete => @after = @after.last_bytes(max(@after.size - 1, 0))
    :left => if @before.pop() is some(char) { @after = "{char}{@after}" }
    :right => if not @after.is_empty() { (@before, @after) = (@before + @after[..1], @after[1..]) }
    :home => (@before, @after) = ("", @before + @after)
    :end => (@before, @after) = (@before + @after, "")
  }

  @is_offered = false
}
