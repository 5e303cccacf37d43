// The name that an installer knows a placed device by, such as web07.
must not panic

pub const max_label_size = 40

fn is_label(text: Str) -> Bool {
  1 <= text.size <= max_label_size
    and text.bytes.all(byte => byte is 'a'..='z' | 'A'..='Z' | '0'..='9' | '.' | '-' | '_')
}

pub type Label = Text where is_label(it)

// True if they differ at most in case.
pub spec fn is_same_label(a: Str, b: Str) -> Bool { a.lower_ascii() == b.lower_ascii() }

pub fn ends_in_number(text: Str) -> Bool { text.bytes.last() is some('0'..='9') }

// Adds one to the number at the end. It works on the digits, since they may not fit in an Int.
pub fn count_up(text: Str) -> Text {
  var stem: Text = text, zeros = ""
  while stem.ends_with("9") {
    _ = stem.pop()
    zeros.push('0')
  }

  digit = stem.bytes.last()?.to_digit(10) else return "{stem}1{zeros}"
  _ = stem.pop()
  "{stem}{digit + 1}{zeros}"
}
