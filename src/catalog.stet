// The devices that can be placed, and the search for them by name.
import unicode
import extra/fuzzy
import ./rack { Device, is_same_name, on_one_line }

pub type Catalog {
  pub readonly devices: List<Device>,
  // The names with single spaces, their keys, and the words of each key.
  models: List<Text>,
  keys: List<Text>,
  words: List<List<Text>>,
  // Where each key is, since every device in a plan is looked up as that's opened.
  positions: Map<Text, Size>,
} where models.size == devices.size and keys.size == devices.size and words.size == devices.size
  claim every at in 0..@devices.size { @keys[at] == unicode.name_key(@devices[at].model) }
  claim every at in 0..@devices.size { @words[at] == words_of(@keys[at]) }
  claim every key: Text { @positions.get(key) == @keys.find(key) }

fn words_of(text: Str) -> List<Text> { unicode.words(text).map(word => copy word) }

fn single_spaced(text: Str) -> Text { unicode.words(text).join(" ") }

pub fn Catalog.new(devices: [Device]) -> Catalog {
  var catalog = Catalog { devices: [], models: [], keys: [], words: [], positions: Map() }
  for device in devices { catalog.add(device) }
  catalog
}

pub fn Catalog.add(edit self, take device: Device) {
  key = unicode.name_key(device.model)
  if not @positions.has(key) { @positions[key] = @devices.size }
  @models.push(single_spaced(device.model))
  @words.push(words_of(key))
  @keys.push(key)
  @devices.push(device)
}

// Returns where the model with this name is.
pub fn Catalog.position_of(self, model: Str) -> Size? { @positions.get(unicode.name_key(model)) }

pub spec fn Catalog.listed_as(self, model: Str) -> Device? {
  @devices.first_where(device => is_same_name(device.model, model))
}

// True if the catalog has this device's model, with another height, depth or mount.
pub spec fn Catalog.differs_from(self, device: Device) -> Bool {
  @listed_as(device.model) is some(listed)
    and (listed.height != device.height
      or listed.depth != device.depth
      or listed.side != device.side)
}

// Returns what the catalog now says of this device's model, if that differs.
pub fn Catalog.revision_of(self, device: Device) -> Device? {
  claim result == if @differs_from(device) { @listed_as(device.model) } else { none }

  listed = @devices[try @position_of(device.model)]
  if listed == Device { ..device, model: listed.model } { none } else { listed }
}

// True if each typed word is a whole word of the model's name, in any order and any case.
spec fn Catalog.has_typed_words(self, at: Int, typed: Str) -> Bool {
  @devices.get(at) is some(device) and every word in unicode.words(unicode.name_key(typed)) {
    unicode.words(unicode.name_key(device.model)).has(word)
  }
}

// True if the model's name is the typed text, with any run of spaces taken for any other.
spec fn Catalog.is_whole_match(self, at: Int, typed: Str) -> Bool {
  @devices.get(at) is some(device)
    and unicode.words(unicode.name_key(device.model)) == unicode.words(unicode.name_key(typed))
}

// Returns the positions in `devices` of all that match, with the best first.
pub fn Catalog.search(self, typed: Str) -> List<Size> {
  // Typing a model's whole name and pressing Enter never picks another model.
  claim every at in 0..@devices.size {
    if is_same_name(@devices[at].model, typed) {
      result.first() is some(best) and is_same_name(@devices[best].model, typed)
    }
  }

  // However the name or the text is spaced, a whole match is listed, and above every other model.
  claim every at in 0..@devices.size {
    if @is_whole_match(at, typed) { result.has(at) }
  }

  claim every lower in 0..result.size {
    every upper in 0..lower {
      if @is_whole_match(result[lower], typed) { @is_whole_match(result[upper], typed) }
    }
  }

  // A model that has the typed words is never listed below one that only has their letters.
  claim every lower in 0..result.size {
    every upper in 0..lower {
      if @has_typed_words(result[lower], typed) { @has_typed_words(result[upper], typed) }
    }
  }

  key = unicode.name_key(typed)
  typed_words = words_of(key)

  // Of the whole matches, one that's spaced as typed is first, and then those that only look so.
  var whole = List<Size>(), respaced = List<Size>()
  named = @positions.get(key)
  if named is some(at) { whole.push(at) }
  for at, words in @words {
    invariant every earlier in whole { @is_whole_match(earlier, typed) }
    invariant every earlier in respaced { @is_whole_match(earlier, typed) }
    invariant if named is some(first) { whole.first() == first }
    invariant every done in 0..at {
      if @is_whole_match(done, typed) { whole.has(done) or respaced.has(done) }
    }

    if at == named or words != typed_words { continue }
    if on_one_line(@keys[at]) == on_one_line(key) { whole.push(at) } else { respaced.push(at) }
  }

  // A capital letter would make the search match by case, and "DELL" should find "Dell".
  query = fuzzy.query(unicode.lower_simple(single_spaced(typed)))

  // Each word is scored by its letters, so "Gen 2" would match "2U Gen 1" as well as "2U Gen 2".
  var preferred = List<Size>(), others = List<Size>()
  for at in query.best_match_indexes(@models, @models.size) {
    invariant every earlier in preferred {
      @has_typed_words(earlier, typed) and not @is_whole_match(earlier, typed)
    }

    invariant every earlier in others { not @has_typed_words(earlier, typed) }

    words = @words[at]
    if words == typed_words { continue }
    if typed_words.all(word => words.has(word)) { preferred.push(at) } else { others.push(at) }
  }

  whole + respaced + preferred + others
}
