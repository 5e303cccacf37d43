// The forms that label a device, or a series of them.
import unicode
import ./form { Field, Form, Refusal }
import ./label { Label, count_up, ends_in_number }
import ./plan { Plan }

pub const max_series_count = 100

pub fn label_form(label: Label?) -> Form {
  Form { fields: [Field { name: :label, text: label else "" }] }
}

pub fn series_form() -> Form {
  Form {
    fields: [Field { name: :first_label }, Field { name: :count, text: "1", is_offered: true }],
  }
}

// A blank text asks for no label.
pub fn read_label(typed: Str) -> Label? {
  text = unicode.trim(typed)
  if text.is_empty() { return none }
  label = Label.of(text) else fail Refusal.bad_label
  label
}

// Returns the label of each device in the series.
pub fn read_series(form: Form, plan: Plan) -> List<Label?> {
  claim if succeeds {
    1 <= result.size <= 100 and form.text_in(:count).trim().to_int() == result.size
  }

  count = form.text_in(:count).trim().to_int() else fail Refusal.bad_count
  if not 1 <= count <= max_series_count { fail Refusal.bad_count }
  var text: Text = unicode.trim(form.text_in(:first_label))
  if text.is_empty() { return List.filled(count, none) }
  if count > 1 and not ends_in_number(text) { fail Refusal.no_number }

  // Each is checked in turn, since one that's taken may come before one that has grown too long.
  var labels = List<Label?>()
  for _ in 0..count {
    label = read_label(text)
    plan.check_free(label) catch taken { fail Refusal.label_taken(taken) }
    labels.push(label)
    text = count_up(text)
  }

  labels
}
