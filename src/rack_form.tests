fn filled_in(name: Str, units: Str = "42", depth: Str = "1000") -> Form {
  Form {
    fields: [
      Field { name: :rack_name, text: name },
      Field { name: :units, text: units },
      Field { name: :depth, text: depth },
    ],
  }
}

test "a form is read with the spaces around its fields ignored" {
  expect read_rack(filled_in(" A1 ", "48 ", " 1200")) == Rack { name: "A1", units: 48, depth: 1200 }
}

test "each field is checked" {
  bad = each("", "0", "-4", "4.5", "42U", "9223372036854775808")
  expect read_rack(filled_in(" ")) fails :no_name
  expect read_rack(filled_in("A1", units: bad)) fails :bad_units
  expect read_rack(filled_in("A1", depth: bad)) fails :bad_depth
}

test "a form takes exactly 1 to 100 units, and any depth" {
  units = each(-1..=102)
  form = filled_in("A1", "{units}", "{Int.max_value()}")
  if 1 <= units <= 100 {
    expect read_rack(form) == Rack { name: "A1", units, depth: Int.max_value() }
  } else {
    expect read_rack(form) fails :bad_units
  }
}
