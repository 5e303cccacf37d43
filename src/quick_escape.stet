// A terminal sends a special key as Esc and some characters. So if the technician types those
// quickly after Esc, as with the "Op" of "Optical", they reach the view as one event and not as
// keys.
import extra/tui { Event }

// Returns what was typed after an Esc that's hidden in this event, or none if there's no such Esc.
pub fn text_after_escape(event: Event) -> Text? {
  if event is :key(:char(char), :alt) and char is 'O' | '[' { return "{char}" }
  :unknown(bytes) = event else return none
  rest = try bytes.utf8()?.strip_prefix("\x1b")
  if is_special_key(rest) or is_reply(rest) { return none }

  var text = ""
  for char in rest.chars {
    if char == '\x7f' { _ = text.pop() } else { text.push_char(char) }  // That's Backspace.
  }

  text
}

// These are the keypad's middle key, and a whole sequence with parameters, such as [57363u for
// Menu.
fn is_special_key(rest: Str) -> Bool {
  rest is "[E" | "[G"
    or (rest.bytes is ['[', '0'..='?', ..] and rest.bytes.last() is some('@'..='~'))
}

fn is_reply(rest: Str) -> Bool { rest.ends_with("\x07") or rest.ends_with("\x1b\\") }
