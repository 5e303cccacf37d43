// What a terminal sends for each key that isn't a plain character.
import ../model { Key }

pub const up = "\x1b[A"
pub const down = "\x1b[B"
pub const application_down = "\x1bOB"  // Down, from a terminal that's in application mode.
pub const right = "\x1b[C"
pub const home = "\x1b[H"
pub const left = "\x1b[D"
pub const end = "\x1b[F"
pub const page_up = "\x1b[5~"
pub const page_down = "\x1b[6~"
pub const escape = "\x1b"
pub const backspace = "\x7f"
pub const delete = "\x1b[3~"
pub const clear_field = "\x15"
pub const new_rack = "\x0e"
pub const edit_rack = "\x05"
pub const label_key = "\x14"
pub const find_key = "\x06"
pub const remove_rack = "\x18"
pub const save_key = "\x13"
pub const replace_key = "\x12"
pub const quit_key = "\x11"
pub const ctrl_c = "\x03"
pub const shift_tab = "\x1b[Z"

pub fn pasted(text: Str) -> Text { "\x1b[200~{text}\x1b[201~" }

pub const single_keys: List<Key> = [
  :up,
  :down,
  :page_up,
  :page_down,
  :home,
  :end,
  :left,
  :right,
  :tab,
  :shift_tab,
  :enter,
  :escape,
  :delete,
  :space,
  :remove_rack,
  :save,
]

// Returns what's typed for one of the model's keys.
pub fn typed(key: Key) -> Text {
  match key {
    :up => up
    :down => down
    :page_up => page_up
    :page_down => page_down
    :home => home
    :end => end
    :left => left
    :right => right
    :tab => "\t"
    :shift_tab => shift_tab
    :enter => "\r"
    :escape => escape
    :delete => delete
    :space => " "
    :remove_rack => remove_rack
    :save => save_key
    :reopen(_) => ""
    :find(device) => device.model
    :series(first, count) => "{label_key}{first}\t{count}\r"
    :go_to_label(text, downs) => "{find_key}{text}{down.repeat(downs)}\r"
    :label(text) => "{label_key}{clear_field}{text}\r"
    :correct_rack(name, units, depth) => "{edit_rack}{clear_field}{name}\t{units}\t{depth}\r"
    :add_rack(rack) =>
      "{new_rack}{rack.name}\t{clear_field}{rack.units}\t{clear_field}{rack.depth}\r"
  }
}
