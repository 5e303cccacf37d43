// What's typed to label a device.
import unicode
import ./label { Label }
import ./plan { LabelTaken }
import ./rack { Units }
import ./rack_form { Field }

pub data LabelForm { label: Field, refusal: Refusal? = none }

pub type Refusal =
  | bad_label
  | label_taken(LabelTaken)
  | too_few_fit(fitting: Size, count: Size, from: Units)

// A blank text asks for no label.
pub fn read_label(typed: Str) -> Label? {
  text = unicode.trim(typed)
  if text.is_empty() { return none }
  label = Label.of(text) else fail Refusal.bad_label
  label
}
