import ./plan { LabelTaken }
import ./test_helpers/samples { at, panel, small_rack }

// Returns a series' labels, in a plan that has these already.
fn labels_for(first: Str, count: Str, taken: [Label] = []) -> List<Label?> {
  var plan = Plan.new()
  home = plan.add_rack(small_rack)
  for below, label in taken { _ = plan.place(home, at(below + 1, panel, label)) }
  fields = [Field { name: :first_label, text: first }, Field { name: :count, text: count }]
  read_series(Form { fields }, plan)
}

expect labels_for(" web09 ", " 3 ") == ["web09", "web10", "web11"]
expect labels_for("pp99", "2") == ["pp99", "pp100"]
expect labels_for("core", "1") == ["core"]
expect labels_for(" ", "2") == [none, none]
expect labels_for("n1", "100").last() == "n100"

test "the count is checked first" {
  count = each("", "0", "-1", "101", "2.0", "two", "9223372036854775808")
  expect labels_for(each("", "a1", "a b"), count) fails :bad_count
}

test "a label with no number is refused for that, even if it's also bad or taken" {
  expect labels_for(each("pp", "1a", "a b", "a٣"), "2", ["pp"]) fails :no_number
  expect labels_for("pp", "1", ["pp"]) fails :label_taken(_)
  expect labels_for("a 1", each("1", "2")) fails :bad_label
}

test "the refusal is for the earliest label that's bad or taken" {
  expect labels_for("A1", "4", ["a3", "a2"]) fails :label_taken(LabelTaken { label: "A2", .. })

  stem = "x".repeat(39)
  longest = Label.of("{stem}9") else panic("it has 40 characters")
  expect labels_for("{stem}8", "2").last() == longest
  expect labels_for("{stem}8", "3") fails :bad_label
  expect labels_for("{stem}8", "3", [longest]) fails :label_taken(_)
}
