// Puts text from a file on one line of the screen.
must not panic

// A name from a file may have tabs or line breaks, which would push other text out of its place.
pub fn on_one_line(text: Str) -> Text {
  var line = ""
  for char in text.chars {
    line.push_char(if char.is_space() { ' ' } else { char })
  }

  line
}
