// The widget for a form's field, and what any text input makes of a paste.
import extra/term_ui as ui
import extra/tui { Event, Style }
import ./form { Field }

const line_breaks = ascii_set("\r\n")

// Shows the field beside its title. Returns true at Enter.
pub fn show(edit field: Field) -> Bool {
  title = field.name.title
  ui.intercept_keys(event => {
    if field.is_offered and ui.has_focus(title) { settle_offer(edit field, event) }
    false
  })

  var is_submitted = false
  ui.row(() => {
    ui.label(title, Style { bold: ui.has_focus(title) }, width: :fixed(19))
    is_submitted = ui.text_input(title, edit field.text)
  })

  is_submitted
}

// Clears an offered value for text that's about to reach its input, or keeps it to be edited.
fn settle_offer(edit field: Field, event: Event) {
  cleared = Field { name: field.name }
  match event {
    :key(:char(_), :plain) => field = cleared
    :paste(text) if not text.trim_chars(line_breaks).is_empty() => field = cleared
    :key(:backspace | :delete | :left | :right | :home | :end, _) => field.is_offered = false

    // The input also takes readline's keys for moving and deleting.
    :key(:char('a' | 'b' | 'e' | 'f' | 'h' | 'k' | 'u' | 'w'), :ctrl) => field.is_offered = false
    else => {}
  }
}

// Returns the text that an input of one row takes from this paste.
pub fn as_pasted(text: Str) -> Text {
  text.trim_chars(line_breaks).replace("\r\n", " ").replace("\r", " ").replace("\n", " ")
}
