// What every form is made of. rack_form.stet and label_form.stet make the forms, and read them.
import ./plan { LabelTaken, Misfit }
import ./rack { Units }

pub table FieldName | title: Str {
  rack_name         | "Name"
  units             | "Units"
  depth             | "Usable depth (mm)"
  label             | "Label"
  first_label       | "First label"
  count             | "How many"
}

// A text that's offered hasn't been touched yet, so what's typed takes its place.
pub data Field { name: FieldName, text: Text = "", is_offered: Bool = false }

pub data Form { fields: List<Field>, refusal: Refusal? = none }

// Why Enter didn't do what a form asks for.
pub type Refusal =
  | no_name
  | name_taken
  | bad_units
  | bad_depth
  | misfit(Misfit)
  | bad_count
  | no_number
  | bad_label
  | label_taken(LabelTaken)
  | too_few_fit(fitting: Size, count: Size, from: Units)

pub fn Form.text_in(self, name: FieldName) -> Str {
  @fields.first_where(field => field.name == name)?.text
    else panic("a form is read only for the fields that it was made with")
}

// A refusal stays until a text changes.
pub fn Form.fill(edit self, take fields: List<Field>) {
  if fields.any(field => field.text != @text_in(field.name)) { @refusal = none }
  @fields = fields
}
