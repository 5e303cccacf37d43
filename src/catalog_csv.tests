import ./catalog { devices_in }
import ./test_helpers/samples { switch }

const header = "model,height_u,depth_mm,mount\n"

fn complaint(text: Str) -> Text {
  _ = decode(text) catch e { return "{e}" }
  panic("the catalog was accepted")
}

test "a catalog is read by its columns' names, and other columns are ignored" {
  text = "mount, model, watts, height_u, depth_mm\r\nrear, Short Switch, 90, 1, 300\r\n"
  expect devices_in(decode(text)) == [switch]
}

test "other columns are ignored even if two have one heading" {
  text = "model,height_u,depth_mm,mount,weight,unit,power,unit\nShort Switch,1,300,rear,5,kg,90,W\n"
  expect devices_in(decode(text)) == [switch]
}

test "whatever other columns there are, and wherever, the devices are the same" (
  extras: List<(u8, u8, Text)>,
) {
  var headings: List<Text> = ["model", "height_u", "depth_mm", "mount"]
  var cells: List<Text> = ["Short Switch", "1", "300", "rear"]
  others: List<Text> = ["", "unit", " unit", "Notes", "two\nlines"]
  for (place, heading, cell) in extras {
    at = place % (headings.size + 1)
    headings.insert(at, others[heading % others.size])
    cells.insert(at, cell)
  }

  var writer = csv.Writer.for_programs(',')
  writer.write_row(headings)
  writer.write_row(cells)
  expect devices_in(decode(writer.take_text())) == [switch]
}

test "a column that the editor reads can't be there twice" {
  again = each("depth_mm", " depth_mm")
  expect complaint("model,height_u,depth_mm,mount,{again}\nFan,1,100,front,900\n")
    .contains("depth_mm")
}

test "a spreadsheet's byte-order mark, line endings and blank lines are read" {
  ending = each("", "\r\n", "\r\n\r\n")
  text = "\u{feff}model,height_u,depth_mm,mount\r\n\r\n\"Short Switch\",1,300,rear{ending}"
  expect devices_in(decode(text)) == [switch]
}

test "a row that isn't CSV is refused, with its line" {
  row = each("Fan,1,100", "Fan,1,100,front,5", "19\" Fan,1,100,front", "\"Fan,1,100,front")
  expect complaint("{header}\"Two\nlines\",1,100,front\n{row}\n").contains("line 4")
}

test "a bad row is refused, with its line and column" {
  (row, column) = each(
    (" ,1,100,front", "model"),
    ("Fan,0,100,front", "height_u"),
    ("Fan,1.5,100,front", "height_u"),
    ("Fan,1,-100,front", "depth_mm"),
    ("Fan,1,100,top", "mount"),
  )
  message = complaint("{header}Panel,1,100,front\n{row}\n")
  expect message.contains("line 3") and message.contains(column)
}

test "a model can't be listed twice" {
  expect complaint("{header}Fan,1,100,front\nFAN,1,100,rear\n")
    == "line 3: FAN is already in the catalog"
}
