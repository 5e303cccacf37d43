// Reads a catalog from CSV.
import csv
import ./catalog { Catalog }
import ./rack { Device, Millimeters, Name, Side, Units }

data Row is csv.Csv { model: Name, height_u: Units, depth_mm: Millimeters, mount: Side }

// The picker couldn't tell two devices with one name apart.
pub data RepeatedModel { model: Text, line: Int }

RepeatedModel is Shown {
  fn text(self) -> LogLine { "line {@line}: {@model} is already in the catalog" }
}

pub data RepeatedColumn { column: Text }

RepeatedColumn is Shown {
  fn text(self) -> LogLine { "two columns are named {@column}" }
}

pub fn decode(text: Str) -> Catalog {
  var catalog = Catalog.new([])
  for (line, row) in numbered_rows(text) {
    if catalog.position_of(row.model) is not none { fail RepeatedModel { model: row.model, line } }
    catalog.add(Device {
      model: row.model,
      height: row.height_u,
      depth: row.depth_mm,
      side: row.mount,
    })
  }

  catalog
}

// Returns each row with the line that it starts on. Only the columns that aren't read may have the
// same heading, which `csv.named_reader` wouldn't allow.
fn numbered_rows(text: Str) -> List<(Int, Row)> {
  options = csv.Options { header_rules: csv.HeaderRules { duplicate_names: :first } }
  var reader = csv.named_line_reader_with(options), rows = List<(Int, Row)>()
  for line in text.split_inclusive('\n') {
    match reader.add_line(line) {
      :row => rows.push((reader.line, reader.decode<Row>(csv.RecordOptions { trim_cells: true })))
      :need_input => {}
      :invalid(kind) => fail csv.ParseError { line: reader.error_line(), kind }
    }
  }

  if reader.end() is :invalid(kind) { fail csv.ParseError { line: reader.error_line(), kind } }
  for column in csv.column_names<Row>() {
    if reader.names.count(name => name.trim() == column) > 1 { fail RepeatedColumn { column } }
  }

  rows
}
