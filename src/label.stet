// The name that an installer knows a placed device by, such as web07.
must not panic

const max_label_size = 40

fn is_label(text: Str) -> Bool {
  1 <= text.size <= max_label_size
    and text.bytes.all(byte => byte is 'a'..='z' | 'A'..='Z' | '0'..='9' | '.' | '-' | '_')
}

pub type Label = Text where is_label(it)

// True if they differ at most in case.
pub spec fn is_same_label(a: Str, b: Str) -> Bool { a.lower_ascii() == b.lower_ascii() }
