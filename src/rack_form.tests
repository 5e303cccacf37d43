fn filled_in(name: Str, units: Str = "42", depth: Str = "1000") -> RackForm {
  RackForm {
    name: Field { text: name },
    units: Field { text: units },
    depth: Field { text: depth },
  }
}

test "a form is read with the spaces around its fields ignored" {
  expect filled_in(" A1 ", "48 ", " 1200").rack() == Rack { name: "A1", units: 48, depth: 1200 }
}

test "each field is checked" {
  bad = each("", "0", "-4", "4.5", "42U", "9223372036854775808")
  expect filled_in(" ").rack() fails :no_name
  expect filled_in("A1", units: bad).rack() fails :bad_units
  expect filled_in("A1", depth: bad).rack() fails :bad_depth
}

test "a form takes exactly 1 to 100 units, and any depth" {
  units = each(-1..=102)
  form = filled_in("A1", "{units}", "{Int.max_value()}")
  if 1 <= units <= 100 {
    expect form.rack() == Rack { name: "A1", units, depth: Int.max_value() }
  } else {
    expect form.rack() fails :bad_units
  }
}
