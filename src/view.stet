// What the screen shows, and what each key does.
import extra/term_ui as ui
import ./editor { Editor }
import ./elevation
import ./wording

const units_per_page = 10

// This runs again after every key, so it changes the editor only inside a handler.
pub fn show(edit editor: Editor) {
  if editor.shown is none {
    ui.text("This plan has no racks.")
  } else {
    rack_panel(editor)
    ui.column(height: :fixed(2), () => ui.text(wording.cursor_status(editor)))
    browsing_keys(edit editor)
  }

  if ui.is_pressed(:char('q'), mods: :ctrl) { ui.quit() }
}

fn rack_panel(editor: Editor) {
  rack = editor.rack()
  title = "{rack.name}: {rack.units}U, {rack.depth} mm deep (rack {editor.position() + 1} of {editor.plan.order.size})"
  ui.panel(title, width: :fill, height: :fill, () => {
    ui.canvas((edit frame) => elevation.draw(edit frame, editor))
  })
}

fn browsing_keys(edit editor: Editor) {
  unit_keys(edit editor)
  rack_keys(edit editor)
  if ui.is_pressed(:left) { editor.face(:front) }
  if ui.is_pressed(:right) { editor.face(:rear) }
}

fn unit_keys(edit editor: Editor) {
  if ui.is_pressed(:up) { editor.step(1) }
  if ui.is_pressed(:down) { editor.step(-1) }
  if ui.is_pressed(:page_up) { editor.step(units_per_page) }
  if ui.is_pressed(:page_down) { editor.step(-units_per_page) }
  if ui.is_pressed(:home) { editor.step(editor.rack().units) }
  if ui.is_pressed(:end) { editor.step(-editor.rack().units) }
}

fn rack_keys(edit editor: Editor) {
  if ui.is_pressed(:tab) { editor.switch_rack(1) }
  if ui.is_pressed(:tab, mods: :shift) { editor.switch_rack(-1) }
}
