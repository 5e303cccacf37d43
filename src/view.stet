// What the screen shows, and what each key does.
import extra/term_ui as ui
import extra/tui { Event }
import ./editor { Conflict, Editor, LabelSearch, Purpose, Search }
import ./elevation
import ./footer
import ./form { Form }
import ./one_line { on_one_line }
import ./plan_file { PlanFile }
import ./quick_escape { text_after_escape }
import ./saving
import ./text_field
import ./wording

const units_per_page = 10
const narrow_dialog_width = 50
const wide_dialog_width = 72  // This has room for any label, and for the rule on one line.

// This runs again after every key, so it changes the editor only inside a handler.
pub fn show(edit editor: Editor, edit file: PlanFile) {
  // Someone else's changes are replaced only at Ctrl-R, and only those that were asked about.
  claim before PlanFile.overwrite(_, _, theirs) {
    last ui.is_pressed(key: :char('r'), mods: :ctrl) returned true
      and (old editor).mode is :confirming_overwrite(conflict)
      and theirs.bytes == conflict.theirs.bytes
  }

  // The question is about the file as it was when that came up.
  claim before Editor.ask_to_overwrite(_, conflict) {
    last PlanFile.current returned theirs and theirs.bytes == conflict.theirs.bytes
  }

  // The plan counts as saved only once it has been written.
  claim before Editor.mark_saved(saved) {
    (last PlanFile.save(_, plan) returned _ and identical(plan, saved.plan))
      or (last PlanFile.overwrite(_, plan, _) returned _ and identical(plan, saved.plan))
  }

  ui.intercept_keys(event => {
    // A notice lasts until the next key, which then does what it usually does.
    editor.dismiss_notice()
    quit_keys(edit editor, event)
  })

  match editor.mode {
    :browsing => browsing(edit editor)
    :searching(search) => searching(edit editor, search)
    :placing(_) => placing(edit editor)
    :filling_in(purpose, form) => filling_in(edit editor, purpose, form)
    :finding(search) => finding(edit editor, search)
    :confirming_overwrite(conflict) => confirming_overwrite(edit editor, edit file, conflict)
    :confirming_quit => confirming_quit(edit editor, edit file)
  }

  if ui.is_pressed(:char('s'), mods: :ctrl) { saving.save(edit editor, edit file) }
}

// These have to work inside dialogs too, where Ctrl-C would otherwise quit without asking. Returns
// whether it took the event.
fn quit_keys(edit editor: Editor, event: Event) -> Bool {
  match event {
    :key(:char('q'), :ctrl) => if editor.has_unsaved_changes {
      editor.ask_to_quit()
    } else {
      ui.quit()
    }
    :key(:char('c'), :ctrl) if editor.has_unsaved_changes and editor.mode is not :confirming_quit =>
      editor.ask_to_quit()
    else => return false
  }

  true
}

fn rack_panel(editor: Editor) {
  rack = editor.rack()
  title = "{rack.name}: {rack.units}U, {rack.depth} mm deep (rack {editor.position() + 1} of {editor.plan.order.size})"
  mark = if editor.has_unsaved_changes { "[unsaved] " } else { "" }
  ui.panel(on_one_line("{mark}{title}"), width: :fill, height: :fill, () => {
    ui.canvas((edit frame) => elevation.draw(edit frame, editor))
  })
}

// The screen for browsing, which also stays behind each dialog.
fn overview(editor: Editor) {
  if editor.shown is none {
    ui.panel("Rack Slot Picker", height: :fill, () => ui.text("This plan has no racks."))
    footer.show(editor, "^N new rack  ^S save  ^Q quit")
  } else {
    rack_panel(editor)
    footer.show(editor, """
      Type a model  Space catalog  Arrows cursor  Enter move  Del remove  ^E edit rack
      ^T label  ^F find  Tab next rack  ^N new rack  ^X remove rack  ^S save  ^Q quit
      """)
  }
}

fn browsing(edit editor: Editor) {
  overview(editor)
  escape_key(edit editor)
  if ui.is_pressed(:char('n'), mods: :ctrl) { editor.open_rack_form() }
  if ui.is_pressed(:char('f'), mods: :ctrl) { editor.find_label("") }
  if editor.shown is none { return }

  unit_keys(edit editor)
  switch_rack_keys(edit editor)
  if ui.is_pressed(:left) { editor.face(:front) }
  if ui.is_pressed(:right) { editor.face(:rear) }
  if ui.is_pressed(:enter) { editor.pick_up() }
  if ui.is_pressed(:delete) { editor.remove() }
  if ui.is_pressed(:char('t'), mods: :ctrl) { editor.open_label_form() }
  if ui.is_pressed(:char('e'), mods: :ctrl) { editor.open_correction_form() }
  if ui.is_pressed(:char('x'), mods: :ctrl) { editor.remove_rack() }

  // Space searches for nothing, which lists the whole catalog. A paste lists the same matches as it
  // would if the search were open.
  ui.on_event(event => {
    match event {
      :key(:char(char), :plain) => type_text(edit editor, "{char}".trim())
      :paste(text) => type_text(edit editor, text_field.as_pasted(text))
      else => return false
    }

    true
  })
}

fn searching(edit editor: Editor, search: Search) {
  ui.row(height: :fill, () => {
    rack_panel(editor)
    ui.panel("Catalog", width: :percent(40), () => catalog_picker(edit editor, search))
  })

  footer.show(editor, "↑↓ choose  Enter pick  Tab next rack  Esc cancel")
  switch_rack_keys(edit editor)
  escape_key(edit editor)
}

fn catalog_picker(edit editor: Editor, search: Search) {
  var typed = search.typed
  is_picked = ui.text_input("model", edit typed, placeholder: "Part of a model name")
  ui.separator()
  selected = ui.list("matches", search.matches.size, search.selected, takes_focus: false, row => {
    device = editor.catalog.device_at(search.matches[row])
    remark = if editor.lowest_fit(device) is none { ", no room" } else { "" }
    ui.label(on_one_line(device.model))
    ui.label(" {wording.dimensions(device)}{remark}", ui.theme().muted)
  })

  if typed != search.typed { editor.search(typed) } else { editor.select_match(selected) }
  if is_picked { editor.pick() }
}

// The screen for a device in hand, which also stays behind the form for a series.
fn in_hand(editor: Editor) {
  rack_panel(editor)
  series_key = if editor.can_start_series() { "^T series  " } else { "" }
  footer.show(editor, "Enter place  ↑↓ override  Space snap  {series_key}Tab next rack  Esc cancel")
}

fn placing(edit editor: Editor) {
  in_hand(editor)
  unit_keys(edit editor)
  switch_rack_keys(edit editor)
  if ui.is_pressed(:char(' ')) { type_text(edit editor, " ") }
  if ui.is_pressed(:enter) { editor.put_down() }
  if ui.is_pressed(:char('t'), mods: :ctrl) { editor.open_series_form() }
  escape_key(edit editor)
}

// Returns the title, the width and the key hints of a form's dialog.
table dialog_for(purpose: Purpose) -> (Str, Size, Str) {
  :new_rack   => ("New rack", narrow_dialog_width, "Enter add  Tab next field  Esc cancel")
  :correction => ("Edit the rack", wide_dialog_width, "Enter apply  Tab next field  Esc cancel")
  :label(_)   => ("Label the device", wide_dialog_width, "Enter set, or remove if blank  Esc cancel")
  :series(_)  => ("Place a series", wide_dialog_width, "Enter place  Tab next field  Esc back")
}

fn filling_in(edit editor: Editor, purpose: Purpose, form: Form) {
  if purpose is :series(_) { in_hand(editor) } else { overview(editor) }
  (title, width, keys) = dialog_for(purpose)
  ui.dialog(title, title, width: :fixed(width), () => {
    var draft = form.fields, is_submitted = false
    for edit field in draft {
      if text_field.show(edit field) { is_submitted = true }
    }

    message = form.refusal.map(refusal => wording.refusal_message(refusal)) else ""
    ui.text(on_one_line(message), ui.theme().error)
    ui.text(keys, ui.theme().muted)

    if draft != form.fields { editor.fill_form(draft) }
    if is_submitted { editor.submit_form() }
    escape_key(edit editor)
  })
}

fn finding(edit editor: Editor, search: LabelSearch) {
  overview(editor)
  ui.dialog("find", "Find a label", width: :fixed(wide_dialog_width), height: :percent(70), () => {
    var typed = search.typed
    is_picked = ui.text_input("label", edit typed, placeholder: "Part of a label")
    ui.separator()
    if search.matches.is_empty() { ui.text("No label matches.") }
    selected = ui.list("labels", search.matches.size, search.selected, takes_focus: false, row => {
      ui.label(on_one_line(wording.label_and_place(editor.plan, search.matches[row])))
    })

    ui.text("↑↓ choose  Enter show  Esc cancel", ui.theme().muted)

    if typed != search.typed { editor.find_label(typed) } else { editor.select_match(selected) }
    if is_picked { editor.go_to_found() }
    escape_key(edit editor)
  })
}

// This opens unexpectedly, so the next keys may be meant for the editor. It has no buttons, which
// those would press, and Ctrl-R means nothing anywhere else.
fn confirming_overwrite(edit editor: Editor, edit file: PlanFile, conflict: Conflict) {
  overview(editor)
  ui.dialog("overwrite", "Not saved", () => ui.column(gap: 1, () => {
    if conflict.has_changed_again {
      ui.text("The file has changed again.")
    } else {
      ui.text("The file has changed since it was opened or last saved here.")
    }

    ui.text("^R replace it with this plan  Esc cancel")
    if ui.is_pressed(:char('r'), mods: :ctrl) { saving.overwrite(edit editor, edit file, conflict) }
    escape_key(edit editor)
  }))
}

fn confirming_quit(edit editor: Editor, edit file: PlanFile) {
  overview(editor)
  ui.dialog("quit", "Quit", () => ui.column(gap: 1, () => {
    ui.text("This plan has changes that aren't saved.")
    ui.row(gap: 1, () => {
      if ui.button("save", "Save and quit") {
        editor.cancel()
        saving.save(edit editor, edit file)
        if not editor.has_unsaved_changes { ui.quit() }
      }

      if ui.button("discard", "Discard them") { ui.quit() }
      if ui.button("cancel", "Cancel") { editor.cancel() }
    })

    escape_key(edit editor)
  }))
}

// Every screen and dialog takes Esc here, since `ui.is_pressed` misses one that's joined to the
// text after it. `ui.intercept_keys` misses most of those too, so this also ends any notice.
fn escape_key(edit editor: Editor) {
  ui.on_event(event => {
    text = text_after_escape(event) else return false
    editor.dismiss_notice()
    editor.go_back()
    if not text.is_empty() { type_text(edit editor, text) }
    true
  })
}

// What typing does when there's no field to take it. With a device in hand, Space is the key that
// snaps, and other characters do nothing. While browsing, the text starts a search.
fn type_text(edit editor: Editor, text: Str) {
  if editor.mode is :placing(_) {
    if text.contains(" ") { editor.snap() }
  } else if editor.shown is not none {
    editor.search(text)
  }
}

fn unit_keys(edit editor: Editor) {
  if ui.is_pressed(:up) { editor.step(1) }
  if ui.is_pressed(:down) { editor.step(-1) }
  if ui.is_pressed(:page_up) { editor.step(units_per_page) }
  if ui.is_pressed(:page_down) { editor.step(-units_per_page) }
  if ui.is_pressed(:home) { editor.step(editor.rack().units) }
  if ui.is_pressed(:end) { editor.step(-editor.rack().units) }
}

fn switch_rack_keys(edit editor: Editor) {
  if ui.is_pressed(:tab) { editor.switch_rack(1) }
  if ui.is_pressed(:tab, mods: :shift) { editor.switch_rack(-1) }
}
