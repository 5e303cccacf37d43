// The rows below the rack: the status, and then the key hints.
import extra/term_ui as ui
import extra/tui { Run, Style }
import ./editor { Editor }
import ./one_line { on_one_line }
import ./wording

const notice_style = Style { color: :yellow, bold: true }

// `is_warning` is for a status which says that the catalog differs.
data Status { text: Text, style: Style = Style {}, is_warning: Bool = false }

pub fn show(editor: Editor, keys: Str) {
  status_line(current_status(editor))
  ui.column(height: :fixed(2), () => ui.text(keys, ui.theme().muted))
}

fn current_status(editor: Editor) -> Status {
  if editor.notice is some(notice) {
    text = wording.notice_status(notice)
    Status { text, style: notice_style, is_warning: notice is :differences(_) }
  } else if editor.shown is none {
    Status { text: "" }
  } else if editor.mode.held() is some(held) {
    style = Style { color: if editor.obstacle() is none { :green } else { :red } }
    Status { text: wording.placing_status(editor, held), style }
  } else if editor.mode is :searching(_) {
    Status { text: wording.search_status(editor) }
  } else {
    Status { text: wording.cursor_status(editor), is_warning: editor.revision() is not none }
  }
}

// This has two rows, so that the rack doesn't jump about as its words change. Only a warning may
// take more, since a long name would otherwise cut it off.
fn status_line(status: Status) {
  text = on_one_line(status.text)
  ui.with_size(height: :fit, (columns, _) => {
    rows = if status.is_warning { max(tui.wrap([Run { text }], columns).size, 2) } else { 2 }
    ui.column(height: :fixed(rows), () => ui.text(text, status.style))
  })
}
