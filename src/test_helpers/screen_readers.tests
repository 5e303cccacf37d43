// Reads the parts of a screen back from its text.
import extra/tui { Frame }
import ../model { DrawnUnit }
import ../rack { Side }

pub fn text_of(chars: [Char]) -> Text { chars.map(char => "{char}").join("") }

pub fn title_of(screen: Str) -> Text { screen.lines()[0].trim_prefix("╭").cut_text("─").0.trim() }

// Returns the status, which has the two rows above the two of key hints.
pub fn status_of(screen: Str) -> Text {
  [first, second, _, _] = screen.split('\n').list().last_items(4) else panic("there's no footer")
  "{first.trim()} {second.trim()}".trim_end()
}

// Returns the lines in the list of labels.
pub fn listed(screen: Str) -> List<Text> {
  screen.lines()
    .flat_map(line => line.split_text("│").filter(part => part.contains(" at U")))
    .map(part => part.trim())
}

// Returns what the form shows beside this title.
pub fn shown_in_field(screen: Str, title: Str) -> Text {
  line = screen.lines().first_where(line => line.contains(title)) else panic("a field is missing")
  (_, some(rest)) = line.cut_text(title) else panic("the line has the title")
  rest.cut_text("│").0.trim()
}

// Returns what a correction's form says below its fields, which may take several lines.
pub fn refusal_in_form(screen: Str) -> Text {
  lines = screen.lines()
  depth = lines.find_where(line => line.contains("Usable depth")) else panic("no form is up")
  hints = lines.find_where(line => line.contains("Enter apply")) else panic("the form has no hints")
  column = lines[depth].cut_text("Usable depth").0.char_count()
  lines[depth + 1..hints]
    .map(line => "{text_of(line.char_list()[column..]).cut_text("│").0.trim()}")
    .join(" ")
}

// Returns the unit that's drawn on this row of the screen.
pub fn drawn_unit(frame: Frame, row: Int) -> DrawnUnit {
  var chars = List<Char>(), is_reversed = List<Bool>()
  for run in frame.runs()[row] {
    for char in run.text.chars {
      chars.push(char)
      is_reversed.push(run.style.reverse)
    }
  }

  // A name starts with a bracket, which may look like a rail or the panel's edge.
  headings = frame.text().lines()[1]
  front = (headings.cut_text("Front").0).char_count() - 2
  rear = (headings.cut_text("Rear").0).char_count() - 2
  width = chars[front + 1..].find('│') else panic("the row has no front rail")
  rail = front + 1 + width
  DrawnUnit {
    unit: text_of(chars[1..front]).trim().trim_prefix("U").to_int()
      else panic("the row has no unit"),
    front: text_of(chars[front..rail]).trim(),
    side_view: text_of(chars[rail + 1..rear - 1]),
    rear: text_of(chars[rear..=rear + width]).trim(),
    highlighted: Side.all.filter(side => is_reversed[if side is :front { front } else { rear }]),
  }
}
