// What's typed to label a device, or a series of them.
import unicode
import ./label { Label, count_up, ends_in_number }
import ./plan { LabelTaken, Plan }
import ./rack { Units }
import ./rack_form { Field }

const max_count = 100

pub data LabelForm { label: Field, refusal: Refusal? = none }

pub data SeriesForm {
  first_label: Field = Field { text: "" },
  count: Field = Field { text: "1", is_offered: true },
  refusal: Refusal? = none,
}

pub type Refusal =
  | bad_count
  | no_number
  | bad_label
  | label_taken(LabelTaken)
  | too_few_fit(fitting: Size, count: Size, from: Units)

// A blank text asks for no label.
pub fn read_label(typed: Str) -> Label? {
  text = unicode.trim(typed)
  if text.is_empty() { return none }
  label = Label.of(text) else fail Refusal.bad_label
  label
}

pub fn SeriesForm.has_same_text(self, other: SeriesForm) -> Bool {
  @first_label.text == other.first_label.text and @count.text == other.count.text
}

// Returns the label of each device in the series.
pub fn SeriesForm.labels(self, plan: Plan) -> List<Label?> {
  claim if succeeds {
    1 <= result.size <= 100 and @count.text.trim().to_int() == result.size
  }

  count = @count.text.trim().to_int() else fail Refusal.bad_count
  if not 1 <= count <= max_count { fail Refusal.bad_count }
  var text: Text = unicode.trim(@first_label.text)
  if text.is_empty() { return List.filled(count, none) }
  if count > 1 and not ends_in_number(text) { fail Refusal.no_number }

  // Each is checked in turn, since one that's taken may come before one that has grown too long.
  var labels = List<Label?>()
  for _ in 0..count {
    label = read_label(text)
    plan.check_free(label) catch taken { fail Refusal.label_taken(taken) }
    labels.push(label)
    text = count_up(text)
  }

  labels
}
