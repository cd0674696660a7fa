// Lines up a table's cells in columns. `unicode.format_table` can't be used for this, since it
// leaves out the direction marks that a right-to-left name needs.
import printf
import unicode

const left_to_right_mark = '\u{200e}'

// A cell as it's printed, and how many of a terminal's columns it takes.
data Cell { text: Text, width: Size }

// The first column is aligned left and the others right, with two spaces between them.
pub fn aligned(rows: [List<Text>]) -> Text {
  claim never panics
  claim terminates

  printed = rows.map(row => row.map(text => Cell.of(text)))
  var widths = List<Size>()
  for at, row in printed {
    invariant every above in 0..at { printed[above].size <= widths.size }

    widths.grow_to(row.size, 0)
    for column, cell in row { widths[column] = max(widths[column], cell.width) }
  }

  var lines = ""
  for row in printed {
    for column, cell in row {
      padding = " ".repeat(widths[column] - cell.width)
      lines.add(if column == 0 { "{cell.text}{padding}" } else { "  {padding}{cell.text}" })
    }

    lines.add("\n")
  }

  lines
}

// A viewer reverses right-to-left text together with any names and figures that run on from it. A
// mark on each side keeps that within the one cell.
fn Cell.of(text: Str) -> Cell {
  // Nearly every cell is a figure, so plain ASCII takes a short cut.
  if text.bytes.all(byte => byte is ' '..='~') { return Cell { text, width: text.size } }

  shown = printf.replace_control_chars(without_direction_marks(text))
  width = unicode.display_width(shown)
  if not shown.chars.any(is_right_to_left) { return Cell { text: shown, width } }
  Cell { text: "{left_to_right_mark}{shown}{left_to_right_mark}", width }
}

fn without_direction_marks(text: Str) -> Text {
  var kept = ""
  for char in text.chars {
    if char is not '\u{200e}' | '\u{200f}' | '\u{61c}' { kept.push_char(char) }
  }

  kept
}

table is_right_to_left(char: Char) -> Bool {
  '\u{590}'..='\u{8ff}'     => true
  '\u{fb1d}'..='\u{fdff}'   => true
  '\u{fe70}'..='\u{fefc}'   => true
  '\u{10800}'..='\u{10fff}' => true
  '\u{1e800}'..='\u{1efff}' => true
  else                      => false
}
