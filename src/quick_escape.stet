// A terminal sends a special key, or its reply to a query, as Esc and some characters. So if the
// technician types those quickly after Esc, as with the "Op" of "Optical", they reach the view as
// one event and not as keys.
import extra/tui { Event }

// A terminal ends a reply with one of these.
const bell = "\x07"
const string_terminator = "\x1b\\"

const backspace = '\x7f'

// Returns none unless the event is an Esc, or begins with one that was typed. Otherwise it returns
// the text that came in the same event, which may be empty.
pub fn text_after_escape(event: Event) -> Text? {
  match event {
    :key(:escape, :plain) => ""

    // Even with Alt keys off, the parser takes Esc and O or [ for the start of a special key. If
    // the rest doesn't come, it reports those two as an Alt key.
    :key(:char(char), :alt) if char is 'O' | '[' => "{char}"
    :unknown(bytes) => {
      rest = try bytes.utf8()?.strip_prefix("\x1b")
      if is_special_key(rest) or is_reply(rest) { none } else { after_backspaces(rest) }
    }
    else => none
  }
}

// These are the keypad's middle key, and a whole sequence with parameters, such as [57363u for
// Menu.
fn is_special_key(rest: Str) -> Bool {
  rest is "[E" | "[G"
    or (rest.bytes is ['[', '0'..='?', ..] and rest.bytes.last() is some('@'..='~'))
}

fn is_reply(rest: Str) -> Bool { rest.ends_with(bell) or rest.ends_with(string_terminator) }

fn after_backspaces(keys: Str) -> Text {
  var text = ""
  for char in keys.chars {
    if char == backspace { _ = text.pop() } else { text.push_char(char) }
  }

  text
}
