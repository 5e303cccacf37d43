// Draws a rack. Each unit is a row, with its number, the device on the front rails, a side view of
// the depth that's taken, and the device on the rear rails.
import unicode
import extra/tui { Color, Frame, Style }
import ./editor { Editor }
import ./one_line { on_one_line }
import ./rack { Millimeters, Placement, Rack, Side, Units }
import ./wording

const muted = Style { dim: true }

table color_of(side: Side) -> Color {
  :front => :cyan
  :rear  => :magenta
}

// The sides differ in texture too, for a terminal with no color.
table texture_of(side: Side) -> Str {
  :front => "█"
  :rear  => "▓"
}

// The widths of a row's parts.
data Layout { number: Int, name: Size, side_view: Int }

fn Layout.new(columns: Size, rack: Rack) -> Layout {
  number = "U{rack.units}".size + 1
  room = max(columns - number - 2, 3)  // The rails take two columns.
  name = room * 3 / 8
  Layout { number, name, side_view: room - 2 * name }
}

fn Layout.side_view_start(self) -> Int { @number + @name + 1 }

fn Layout.name_start(self, side: Side) -> Int {
  match side {
    :front => @number
    :rear => @side_view_start() + @side_view + 1
  }
}

// Cuts or pads a name to its column, by the widths that a frame draws with.
fn Layout.fit_name(self, name: Str) -> Text {
  shown = tui.truncate(on_one_line(name), @name)
  shown + " ".repeat(@name - tui.display_width(shown))
}

pub fn draw(edit frame: Frame, editor: Editor) {
  rack = editor.rack()
  layout = Layout.new(frame.columns, rack)
  draw_headings(edit frame, layout)

  // A rack that's taller than the screen scrolls, to keep the cursor near the middle.
  rows = min(frame.rows - 1, rack.units)
  if rows < 1 { return }
  preview = editor.preview()
  focus = preview?.bottom else editor.unit
  rows_below = max(rows - (preview?.device.height else 1), 0) / 2
  lowest = (focus - rows_below).clamp(1, rack.units - rows + 1)
  is_blocked = editor.obstacle() is not none

  for row in 1..=rows {
    unit = lowest + (rows - row)
    draw_unit(edit frame, layout, row, editor, unit)
    if preview is some(placement) and placement.covers(unit) {
      draw_preview(edit frame, layout, row, rack, placement, unit, is_blocked)
    }
  }
}

fn draw_headings(edit frame: Frame, layout: Layout) {
  frame.put(layout.name_start(:front), 0, "  Front", muted)
  frame.put(layout.side_view_start(), 0, unicode.center("Depth", layout.side_view), muted)
  frame.put(layout.name_start(:rear), 0, "  Rear", muted)
}

fn draw_unit(edit frame: Frame, layout: Layout, row: Int, editor: Editor, unit: Units) {
  has_cursor = editor.mode is :browsing and unit == editor.unit
  frame.put(
    0,
    row,
    "U{unit}".pad_start(layout.number - 1),
    if has_cursor { Style { bold: true } } else { muted },
  )
  frame.put(layout.side_view_start() - 1, row, "│{"·".repeat(layout.side_view)}│", muted)

  for side in Side.all {
    var name = ""
    if editor.plan.occupant(editor.home(), unit, side) is some(id) and id != editor.moving() {
      placement = editor.plan.placed.at(id)
      name = name_in(placement, unit)
      draw_depth(
        edit frame,
        layout,
        row,
        editor.rack().depth,
        placement,
        texture_of(side),
        color_of(side),
      )
    }

    style = Style { color: color_of(side), reverse: has_cursor and side == editor.side }
    frame.put(layout.name_start(side), row, layout.fit_name(name), style)
  }
}

fn draw_preview(
  edit frame: Frame,
  layout: Layout,
  row: Int,
  rack: Rack,
  placement: Placement,
  unit: Units,
  is_blocked: Bool,
) {
  color: Color = if is_blocked { :red } else { :green }
  name = layout.fit_name(name_in(placement, unit))
  frame.put(layout.name_start(placement.device.side), row, name, Style { color, reverse: true })
  texture = if is_blocked { "x" } else { "▒" }
  draw_depth(edit frame, layout, row, rack.depth, placement, texture, color)
}

// A bracket joins the units of one device, which tells it from a neighbor of the same model.
fn name_in(placement: Placement, unit: Units) -> Text {
  bracket = match (
    unit == placement.bottom,
    unit - placement.bottom == placement.device.height - 1,
  ) {
    (true, true) => "╶"
    (true, false) => "└"
    (false, true) => "┌"
    (false, false) => "│"
  }

  "{bracket} {wording.name_of(placement)}"
}

fn draw_depth(
  edit frame: Frame,
  layout: Layout,
  row: Int,
  rack_depth: Millimeters,
  placement: Placement,
  texture: Str,
  color: Color,
) {
  device = placement.device
  share = min(device.depth, rack_depth).mul_div(layout.side_view, rack_depth, :down)
    else panic("a share of the width is no more than the width")
  cells = max(share, 1)
  offset = if device.side is :front { 0 } else { layout.side_view - cells }
  frame.put(layout.side_view_start() + offset, row, texture.repeat(cells), Style { color })
}
