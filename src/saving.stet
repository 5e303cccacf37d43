// The course of a save: writing the plan, and telling the editor how that went.
import io
import ./editor { Conflict, Editor }
import ./plan_file { PlanFile }

pub fn save(edit editor: Editor, edit file: PlanFile) {
  file.save(editor.plan) catch e { return not_saved(edit editor, file, e, was_asked: false) }
  editor.mark_saved()
}

pub fn overwrite(edit editor: Editor, edit file: PlanFile, conflict: Conflict) {
  editor.cancel()
  file.overwrite(editor.plan, conflict.theirs) catch e {
    return not_saved(edit editor, file, e, was_asked: true)
  }

  editor.mark_saved()
}

// Asks about the file if it has changed, and otherwise says what went wrong.
fn not_saved(edit editor: Editor, file: PlanFile, error: io.Error, was_asked: Bool) {
  if error.reason is not :changed { return editor.mark_not_saved("{error}") }
  theirs = file.current() catch e { return editor.mark_not_saved("{e}") }
  editor.ask_to_overwrite(Conflict { theirs, has_changed_again: was_asked })
}
