// The devices that can be placed, and the search for them by name.
import unicode
import extra/fuzzy
import ./one_line { on_one_line }
import ./rack { Device, is_same_name }

// A device, and its name's words as the search compares them.
type Entry { device: Device, words: List<Text> }
  claim @words == words_of(unicode.name_key(@device.model))

pub type Catalog {
  entries: List<Entry> = [],
  // Each entry's name with single spaces. The fuzzy search takes these as a list of their own.
  respaced_names: List<Text> = [],
  // Where each name's key is, since every device in a plan is looked up as that's opened.
  positions: Map<Text, Size> = Map(),
} where respaced_names.size == entries.size
  claim every key: Text {
    @positions.get(key) == @entries.find_where(entry => unicode.name_key(entry.device.model) == key)
  }

fn words_of(text: Str) -> List<Text> { unicode.words(text).map(word => copy word) }

fn single_spaced(text: Str) -> Text { unicode.words(text).join(" ") }

pub fn Catalog.new(devices: [Device]) -> Catalog {
  var catalog = Catalog {}
  for device in devices { catalog.add(device) }
  catalog
}

pub fn Catalog.add(edit self, take device: Device) {
  key = unicode.name_key(device.model)
  words = words_of(key)
  if not @positions.has(key) { @positions[key] = @entries.size }
  @respaced_names.push(single_spaced(device.model))
  @entries.push(Entry { device, words })
}

pub fn Catalog.device_at(self, at: Int) -> read Device {
  @entries.get(at)?.device else panic("only the catalog's own positions are used")
}

// Returns where the model with this name is.
pub fn Catalog.position_of(self, model: Str) -> Size? {
  claim match result {
    some(at) => at < @entries.size and is_same_name(@entries[at].device.model, model)
    none => every entry in @entries { not is_same_name(entry.device.model, model) }
  }

  @positions.get(unicode.name_key(model))
}

pub spec fn Catalog.listed_as(self, model: Str) -> Device? {
  @entries.first_where(entry => is_same_name(entry.device.model, model))?.device
}

// True if the catalog has this device's model, with another height, depth or mount.
pub spec fn Catalog.differs_from(self, device: Device) -> Bool {
  @listed_as(device.model) is some(listed)
    and (listed.height != device.height
      or listed.depth != device.depth
      or listed.side != device.side)
}

// Returns what the catalog now says of this device's model, if that differs.
pub fn Catalog.revision_of(self, device: Device) -> Device? {
  claim result == if @differs_from(device) { @listed_as(device.model) } else { none }

  listed = @device_at(try @position_of(device.model))
  if listed == Device { ..device, model: listed.model } { none } else { listed }
}

// True if each typed word is a whole word of the model's name, in any order and any case.
spec fn Catalog.has_typed_words(self, at: Int, typed: Str) -> Bool {
  @entries.get(at)?.device is some(device)
    and every word in unicode.words(unicode.name_key(typed)) {
      unicode.words(unicode.name_key(device.model)).has(word)
    }
}

// True if the model's name is the typed text, with any run of spaces taken for any other.
spec fn Catalog.is_whole_match(self, at: Int, typed: Str) -> Bool {
  @entries.get(at)?.device is some(device)
    and unicode.words(unicode.name_key(device.model)) == unicode.words(unicode.name_key(typed))
}

// Returns the positions of all that match, with the best first.
pub fn Catalog.search(self, typed: Str) -> List<Size> {
  // Typing a model's whole name and pressing Enter never picks another model.
  claim every at in 0..@entries.size {
    if is_same_name(@entries[at].device.model, typed) {
      result.first() is some(best) and is_same_name(@entries[best].device.model, typed)
    }
  }

  // However the name or the text is spaced, a whole match is listed, and above every other model.
  claim every at in 0..@entries.size {
    if @is_whole_match(at, typed) { result.has(at) }
  }

  claim every lower in 0..result.size {
    every upper in 0..lower {
      if @is_whole_match(result[lower], typed) { @is_whole_match(result[upper], typed) }
    }
  }

  // A model that has the typed words is never listed below one that only has their letters.
  claim every lower in 0..result.size {
    every upper in 0..lower {
      if @has_typed_words(result[lower], typed) { @has_typed_words(result[upper], typed) }
    }
  }

  @whole_matches(typed) + @partial_matches(typed)
}

// Returns the models whose name is the typed text: the one that's spaced as typed, then those that
// only look so, and then the rest. Each group is in the catalog's order.
fn Catalog.whole_matches(self, typed: Str) -> List<Size> {
  claim every at: Size { result.has(at) == @is_whole_match(at, typed) }
  claim if @position_of(typed) is some(named) { result.first() == named }

  exact = @position_of(typed)
  typed_words = words_of(unicode.name_key(typed))
  var respaced = List<Size>()
  for at, entry in @entries {
    invariant every other: Size {
      respaced.has(other) == (other < at and other != exact and @is_whole_match(other, typed))
    }

    if entry.words == typed_words and at != exact { respaced.push(at) }
  }

  respaced.sort_by(at => not @looks_as_typed(at, typed))
  if exact is some(at) { [at] + respaced } else { respaced }
}

// True if the model's name looks like the typed text on the screen, where any space is a plain one.
fn Catalog.looks_as_typed(self, at: Size, typed: Str) -> Bool {
  on_one_line(unicode.name_key(@device_at(at).model)) == on_one_line(unicode.name_key(typed))
}

// Returns the other matches: those that have every typed word, and then those that only have the
// letters. Each group is in order of how well its letters match.
fn Catalog.partial_matches(self, typed: Str) -> List<Size> {
  claim every at in result { not @is_whole_match(at, typed) }
  claim every lower in 0..result.size {
    every upper in 0..lower {
      if @has_typed_words(result[lower], typed) { @has_typed_words(result[upper], typed) }
    }
  }

  typed_words = words_of(unicode.name_key(typed))

  // A capital letter would make the search match by case, and "DELL" should find "Dell".
  query = fuzzy.query(unicode.lower_simple(single_spaced(typed)))

  // Each word is scored by its letters, so "Gen 2" would match "2U Gen 1" as well as "2U Gen 2".
  var with_words = List<Size>(), with_letters = List<Size>()
  for at in query.best_match_indexes(@respaced_names, @respaced_names.size) {
    invariant every earlier in with_words {
      @has_typed_words(earlier, typed) and not @is_whole_match(earlier, typed)
    }

    invariant every earlier in with_letters { not @has_typed_words(earlier, typed) }

    words = @entries[at].words
    if words == typed_words { continue }
    if typed_words.all(word => words.has(word)) {
      with_words.push(at)
    } else {
      with_letters.push(at)
    }
  }

  with_words + with_letters
}
