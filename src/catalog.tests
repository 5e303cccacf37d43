import random
import ./test_helpers/samples { panel, server, switch }

pub fn devices_in(catalog: Catalog) -> List<Device> { catalog.entries.map(entry => entry.device) }

fn models_found(typed: Str) -> List<Text> {
  catalog = Catalog.new([server, panel, switch])
  catalog.search(typed).map(index => catalog.device_at(index).model)
}

test "a device differs only from the model with its name, by the catalog's rule for that" {
  listed = Device { ..panel, model: "Café Panel" }
  catalog = Catalog.new([server, listed])
  deeper = Device { ..listed, depth: 101 }
  expect catalog.revision_of(Device { ..deeper, model: each("CAFÉ PANEL", " Cafe\u{301} Panel\t") })
    == listed
  expect catalog.revision_of(Device { ..deeper, model: each("Cafe Panel", "Café  Panel") }) is none
  expect catalog.revision_of(Device { ..listed, model: "café panel" }) is none
}

test "part of a name finds a device, in any case and any order of words" {
  expect models_found(each("swi", "SWITCH", "shsw", "switch short")) == ["Short Switch"]
  expect models_found("router").is_empty()
}

test "a no-break hyphen isn't a hyphen" {
  catalog = Catalog.new([Device { ..switch, model: "C9300\u{2011}48P" }])
  expect catalog.search("c9300-48p").is_empty() and catalog.search("c9300\u{2011}48p") == [0]
}

test "the best match comes first, and an empty search lists the whole catalog" {
  expect models_found("p") == ["Patch Panel", "Deep Server"]
  expect models_found("") == ["Deep Server", "Patch Panel", "Short Switch"]
}

test "a model's whole name finds it first, though an earlier one has the same letters" {
  catalog = Catalog.new([
    Device { ..server, model: "Server 2U Gen 1" },
    Device { ..server, model: "Server 2U Gen 2" },
  ])
  expect catalog.search(each("Server 2U Gen 2", "server 2u gen 2 ")) == [1, 0]
}

// Many of these have another inside them. Punctuation is part of a word.
const vocabulary: List<Text> = ["2", "2u", "g2", "b", "2-b", "b/2", "b_2", "b.", "é", "ée"]

const separators: List<Text> = [" ", "  ", "\t", "\n", "\r\n", "\u{a0}", "\u{2028}", " \u{3000}"]

// Returns a text with these words, each in either case.
fn written(words: [Text], edit rng: random.Rng) -> Text {
  var text = ""
  for at, word in words {
    if at > 0 { text.add(separators[rng.below(separators.size)]) }
    text.add(if rng.below(2) == 0 { word } else { unicode.upper(word) })
  }

  text
}

fn drawn_words(count: Size, edit rng: random.Rng) -> List<Text> {
  List.filled_by(count, _ => vocabulary[rng.below(vocabulary.size)])
}

fn as_shown(text: Str) -> Text {
  var shown = unicode.lower(text)
  for space in ["\t", "\r", "\n", "\u{a0}", "\u{2028}", "\u{3000}"] {
    shown = shown.replace(space, " ")
  }

  shown
}

test "whole names come first, then whole words, then the rest, however either is spaced" {
  var rng = random.new(each(0..300))

  // Many of the models have the same words.
  word_lists = List.filled_by(16, at => drawn_words(at % 4 + 1, edit rng))
  words_of = List.filled_by(40, _ => word_lists[rng.below(word_lists.size)])
  models = words_of.map(words => written(words, edit rng))
  typed_words = if rng.below(2) == 0 { words_of[0] } else { drawn_words(rng.below(4), edit rng) }
  typed = written(typed_words, edit rng)

  // The fuzzy order is that of the names with single spaces.
  plain = models.map(model => unicode.words(model).join(" "))
  matches = fuzzy.query(typed_words.join(" ")).best_match_indexes(plain, plain.size)
  named = models.find_where(model => unicode.lower(model) == unicode.lower(typed))
  var first = List<Size>(), lookalikes = List<Size>(), respaced = List<Size>()
  for at, model in models {
    if at == named {
      first.push(at)
    } else if as_shown(model) == as_shown(typed) {
      lookalikes.push(at)
    } else if words_of[at] == typed_words {
      respaced.push(at)
    }
  }

  var whole = List<Size>(), others = List<Size>()
  for at in matches.filter(at => words_of[at] != typed_words) {
    if typed_words.all(word => words_of[at].has(word)) { whole.push(at) } else { others.push(at) }
  }

  catalog = Catalog.new(models.map(model => Device { ..panel, model }))
  expect catalog.search(typed) == first + lookalikes + respaced + whole + others
}
