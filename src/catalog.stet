// The devices that can be placed, and the search for them by name.
import csv
import unicode
import extra/fuzzy
import ./rack { Device, Millimeters, Name, Side, Units, is_same_name }

pub type Catalog { pub readonly devices: List<Device>, models: List<Text>, keys: List<Text> }
  where models.size == devices.size and keys.size == devices.size
  claim every at in 0..@devices.size { @keys[at] == unicode.name_key(@devices[at].model) }

data Row is csv.Csv { model: Name, height_u: Units, depth_mm: Millimeters, mount: Side }

// The picker couldn't tell two devices with one name apart.
pub data RepeatedModel { model: Text, line: Int }

RepeatedModel is Shown {
  fn text(self) -> LogLine { "line {@line}: {@model} is already in the catalog" }
}

pub fn Catalog.new(take devices: List<Device>) -> Catalog {
  models: List<Text> = devices.map(device => device.model)
  keys = devices.map(device => unicode.name_key(device.model))
  Catalog { devices, models, keys }
}

pub fn Catalog.from_csv(text: Str) -> Catalog {
  var reader = csv.named_reader(text, ','), devices = List<Device>(), seen = Set<Text>()
  while reader.next() {
    row = reader.decode<Row>(csv.RecordOptions { trim_cells: true })
    key = unicode.name_key(row.model)
    if seen.has(key) { fail RepeatedModel { model: row.model, line: reader.line } }
    seen.add(key)
    devices.push(Device {
      model: row.model,
      height: row.height_u,
      depth: row.depth_mm,
      side: row.mount,
    })
  }

  Catalog.new(devices)
}

// Returns the positions in `devices` of all that match, with the best first.
pub fn Catalog.search(self, typed: Str) -> List<Size> {
  // Typing a model's whole name and pressing Enter never picks another model.
  claim every at in 0..@devices.size {
    if is_same_name(@devices[at].model, typed) {
      result.first() is some(best) and is_same_name(@devices[best].model, typed)
    }
  }

  // A capital letter would make the search match by case, and "DELL" should find "Dell".
  var matches = fuzzy.query(unicode.lower_simple(typed)).best_match_indexes(@models, @models.size)

  // Each word is scored by itself, so "2U Gen 2" would match "2U Gen 1" just as well.
  if @keys.find(unicode.name_key(typed)) is some(named) {
    matches.retain(at => at != named)
    matches.insert(0, named)
  }

  matches
}
