// What's typed to describe a new rack.
import unicode
import ./rack { Millimeters, Name, Rack, Units }

pub data RackForm {
  name: Text = "",
  units: Text = "42",
  depth: Text = "1000",
  mistake: Mistake? = none,
}

pub table Mistake | message: Str {
  no_name         | "Give the rack a name."
  name_taken      | "Another rack has that name."
  bad_units       | "Units must be a whole number above 0."
  bad_depth       | "Depth must be a whole number of millimeters above 0."
}

// The racks in a room tend to be alike.
pub fn RackForm.like(rack: Rack) -> RackForm {
  RackForm { units: "{rack.units}", depth: "{rack.depth}" }
}

pub fn RackForm.rack(self) -> Rack {
  name = Name.of(unicode.trim(@name)) else fail Mistake.no_name
  units = @units.trim().to_int() else fail Mistake.bad_units
  depth = @depth.trim().to_int() else fail Mistake.bad_depth
  Rack {
    name,
    units: Units.of(units) else fail Mistake.bad_units,
    depth: Millimeters.of(depth) else fail Mistake.bad_depth,
  }
}

test "a form is read with the spaces around its fields ignored" {
  expect RackForm { name: " A1 ", units: "48 ", depth: " 1200" }.rack()
    == Rack { name: "A1", units: 48, depth: 1200 }
}

test "each field is checked" {
  bad = each("", "0", "-4", "4.5", "42U", "9223372036854775808")
  expect RackForm { name: " " }.rack() fails :no_name
  expect RackForm { name: "A1", units: bad }.rack() fails :bad_units
  expect RackForm { name: "A1", depth: bad }.rack() fails :bad_depth
}
