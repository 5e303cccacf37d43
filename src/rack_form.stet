// The forms that describe a new rack, or correct one.
import unicode
import ./form { Field, Form, Refusal }
import ./one_line { on_one_line }
import ./rack { Millimeters, Name, Rack, RackHeight }

fn offering(name: Str, units: RackHeight, depth: Millimeters) -> Form {
  Form {
    fields: [
      Field { name: :rack_name, text: name },
      Field { name: :units, text: "{units}", is_offered: true },
      Field { name: :depth, text: "{depth}", is_offered: true },
    ],
  }
}

pub fn first_rack_form() -> Form { offering("", 42, 1000) }

// The racks in a room tend to be alike.
pub fn next_rack_form(like: Rack) -> Form { offering("", like.units, like.depth) }

pub fn correction_form(rack: Rack) -> Form {
  offering(on_one_line(rack.name), rack.units, rack.depth)
}

pub fn read_rack(form: Form) -> Rack {
  // The refusal is for the first field that has a mistake.
  claim if unicode.trim(form.text_in(:rack_name)).is_blank() {
    fails :no_name
  } else if not (form.text_in(:units).trim().to_int() is some(units) and 1 <= units <= 100) {
    fails :bad_units
  } else if not (form.text_in(:depth).trim().to_int() is some(depth) and depth >= 1) {
    fails :bad_depth
  } else {
    succeeds
  }

  name = Name.of(unicode.trim(form.text_in(:rack_name))) else fail Refusal.no_name
  typed_units = form.text_in(:units).trim().to_int() else fail Refusal.bad_units
  units = RackHeight.of(typed_units) else fail Refusal.bad_units
  typed_depth = form.text_in(:depth).trim().to_int() else fail Refusal.bad_depth
  depth = Millimeters.of(typed_depth) else fail Refusal.bad_depth
  Rack { name, units, depth }
}

// A name from a file may have tabs or spaces around it, which it keeps unless it's been edited.
pub fn read_correction(form: Form, before: Rack) -> Rack {
  rack = read_rack(form)
  is_edited = form.text_in(:rack_name) != on_one_line(before.name)
  if is_edited { rack } else { Rack { ..rack, name: before.name } }
}
