// The devices that can be placed, and the search for them by name.
import csv
import unicode
import extra/fuzzy
import ./rack { Device, Millimeters, Name, Side, Units, is_same_name, on_one_line }

pub type Catalog {
  pub readonly devices: List<Device>,
  // The names with single spaces, their keys, and the words of each key.
  models: List<Text>,
  keys: List<Text>,
  words: List<List<Text>>,
  // Where each key is, since every device in a plan is looked up as that's opened.
  positions: Map<Text, Size>,
} where models.size == devices.size and keys.size == devices.size and words.size == devices.size
  claim every at in 0..@devices.size { @keys[at] == unicode.name_key(@devices[at].model) }
  claim every at in 0..@devices.size { @words[at] == words_of(@keys[at]) }
  claim every key: Text { @positions.get(key) == @keys.find(key) }

data Row is csv.Csv { model: Name, height_u: Units, depth_mm: Millimeters, mount: Side }

// The picker couldn't tell two devices with one name apart.
pub data RepeatedModel { model: Text, line: Int }

RepeatedModel is Shown {
  fn text(self) -> LogLine { "line {@line}: {@model} is already in the catalog" }
}

pub data RepeatedColumn { column: Text }

RepeatedColumn is Shown {
  fn text(self) -> LogLine { "two columns are named {@column}" }
}

fn words_of(text: Str) -> List<Text> { unicode.words(text).map(word => copy word) }

fn single_spaced(text: Str) -> Text { unicode.words(text).join(" ") }

pub fn Catalog.new(take devices: List<Device>) -> Catalog {
  models = devices.map(device => single_spaced(device.model))
  keys = devices.map(device => unicode.name_key(device.model))
  words = keys.map(key => words_of(key))
  var positions = Map<Text, Size>()
  for at, key in keys {
    if not positions.has(key) { positions[key] = at }
  }

  Catalog { devices, models, keys, words, positions }
}

pub fn Catalog.from_csv(text: Str) -> Catalog {
  var devices = List<Device>(), seen = Set<Text>()
  for (line, row) in numbered_rows(text) {
    key = unicode.name_key(row.model)
    if seen.has(key) { fail RepeatedModel { model: row.model, line } }
    seen.add(key)
    devices.push(Device {
      model: row.model,
      height: row.height_u,
      depth: row.depth_mm,
      side: row.mount,
    })
  }

  Catalog.new(devices)
}

// Returns each row with the line that it starts on. Only the columns that aren't read may have the
// same heading, which `csv.named_reader` wouldn't allow.
fn numbered_rows(text: Str) -> List<(Int, Row)> {
  options = csv.Options { header_rules: csv.HeaderRules { duplicate_names: :first } }
  var reader = csv.named_line_reader_with(options), rows = List<(Int, Row)>()
  for line in text.split_inclusive('\n') {
    match reader.add_line(line) {
      :row => rows.push((reader.line, reader.decode<Row>(csv.RecordOptions { trim_cells: true })))
      :need_input => {}
      :invalid(kind) => fail csv.ParseError { line: reader.error_line(), kind }
    }
  }

  if reader.end() is :invalid(kind) { fail csv.ParseError { line: reader.error_line(), kind } }
  for column in csv.column_names<Row>() {
    if reader.names.count(name => name.trim() == column) > 1 { fail RepeatedColumn { column } }
  }

  rows
}

pub spec fn Catalog.listed_as(self, model: Str) -> Device? {
  @devices.first_where(device => is_same_name(device.model, model))
}

// True if the catalog has this device's model, with another height, depth or mount.
pub spec fn Catalog.differs_from(self, device: Device) -> Bool {
  @listed_as(device.model) is some(listed)
    and (listed.height != device.height
      or listed.depth != device.depth
      or listed.side != device.side)
}

// Returns what the catalog now says of this device's model, if that differs.
pub fn Catalog.revision_of(self, device: Device) -> Device? {
  claim result == if @differs_from(device) { @listed_as(device.model) } else { none }

  listed = @devices[try @positions.get(unicode.name_key(device.model))]
  if listed == Device { ..device, model: listed.model } { none } else { listed }
}

// True if each typed word is a whole word of the model's name, in any order and any case.
spec fn Catalog.has_typed_words(self, at: Int, typed: Str) -> Bool {
  @devices.get(at) is some(device) and every word in unicode.words(unicode.name_key(typed)) {
    unicode.words(unicode.name_key(device.model)).has(word)
  }
}

// True if the model's name is the typed text, with any run of spaces taken for any other.
spec fn Catalog.is_whole_match(self, at: Int, typed: Str) -> Bool {
  @devices.get(at) is some(device)
    and unicode.words(unicode.name_key(device.model)) == unicode.words(unicode.name_key(typed))
}

// Returns the positions in `devices` of all that match, with the best first.
pub fn Catalog.search(self, typed: Str) -> List<Size> {
  // Typing a model's whole name and pressing Enter never picks another model.
  claim every at in 0..@devices.size {
    if is_same_name(@devices[at].model, typed) {
      result.first() is some(best) and is_same_name(@devices[best].model, typed)
    }
  }

  // However the name or the text is spaced, a whole match is listed, and above every other model.
  claim every at in 0..@devices.size {
    if @is_whole_match(at, typed) { result.has(at) }
  }

  claim every lower in 0..result.size {
    every upper in 0..lower {
      if @is_whole_match(result[lower], typed) { @is_whole_match(result[upper], typed) }
    }
  }

  // A model that has the typed words is never listed below one that only has their letters.
  claim every lower in 0..result.size {
    every upper in 0..lower {
      if @has_typed_words(result[lower], typed) { @has_typed_words(result[upper], typed) }
    }
  }

  key = unicode.name_key(typed)
  typed_words = words_of(key)

  // Of the whole matches, one that's spaced as typed is first, and then those that only look so.
  var whole = List<Size>(), respaced = List<Size>()
  named = @positions.get(key)
  if named is some(at) { whole.push(at) }
  for at, words in @words {
    invariant every earlier in whole { @is_whole_match(earlier, typed) }
    invariant every earlier in respaced { @is_whole_match(earlier, typed) }
    invariant if named is some(first) { whole.first() == first }
    invariant every done in 0..at {
      if @is_whole_match(done, typed) { whole.has(done) or respaced.has(done) }
    }

    if at == named or words != typed_words { continue }
    if on_one_line(@keys[at]) == on_one_line(key) { whole.push(at) } else { respaced.push(at) }
  }

  // A capital letter would make the search match by case, and "DELL" should find "Dell".
  query = fuzzy.query(unicode.lower_simple(single_spaced(typed)))

  // Each word is scored by its letters, so "Gen 2" would match "2U Gen 1" as well as "2U Gen 2".
  var preferred = List<Size>(), others = List<Size>()
  for at in query.best_match_indexes(@models, @models.size) {
    invariant every earlier in preferred {
      @has_typed_words(earlier, typed) and not @is_whole_match(earlier, typed)
    }

    invariant every earlier in others { not @has_typed_words(earlier, typed) }

    words = @words[at]
    if words == typed_words { continue }
    if typed_words.all(word => words.has(word)) { preferred.push(at) } else { others.push(at) }
  }

  whole + respaced + preferred + others
}
