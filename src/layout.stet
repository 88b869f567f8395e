// Lines up rows of cells as plain text, in columns that no name can disturb.
import unicode

pub type Rows = List<List<Text>>

// The body is already lined up, since rows of cells take several times the memory of their text.
pub data Section { title: Text, body: Text = "" }

// Whether the cell has just this number, in plain digits.
pub spec fn shows(cell: Str, number: Int) -> Bool { cell.bytes == signed_decimal(number) }

// Lines up the rows, with the first `label_count` columns on the left and the rest on the right.
// unicode.format_table can't be used, since it drops the marks around a right-to-left name.
pub fn aligned(rows: [List<Text>], label_count: Int) -> Text {
  var widths = List.filled(rows[0].size, 0)
  for row in rows {
    for at, cell in row { widths[at] = max(widths[at], printed_width(cell)) }
  }

  var lines = ""
  for row in rows {
    var spaces = 0  // They wait for a cell that isn't empty, so that no line ends in padding.
    for at, cell in row {
      padding = widths[at] - printed_width(cell)
      if at >= label_count { spaces += padding }
      if not cell.is_empty() {
        for _ in 0..spaces { lines.push(' ') }
        if is_plain(cell) { lines.add(cell) } else { lines.add(printed(cell)) }
        spaces = 0
      }

      spaces += if at < label_count { padding + 2 } else { 2 }
    }

    lines.push('\n')
  }

  lines
}

// Whether the cell is printed as it is. Nearly all are, and it saves time not to copy them.
fn is_plain(cell: Str) -> Bool {
  cell.chars.all(char => not char.is_unsafe_to_print() and not is_right_to_left(char))
}

fn printed_width(cell: Str) -> Int {
  if cell.bytes.all(byte => byte.is_digit()) { return cell.size }  // Most cells are numbers.
  if is_plain(cell) { unicode.display_width(cell) } else { unicode.display_width(printed(cell)) }
}

// Returns a cell as it's printed, so that it can't control the terminal or move another cell.
fn printed(cell: Str) -> Text {
  var shown = ""
  for char in cell.chars {
    if char is '\u{61c}' | '\u{200e}' | '\u{200f}' { continue }  // These are direction marks.
    shown.push_char(if char.is_unsafe_to_print() { '\u{fffd}' } else { char })
  }

  // A viewer turns around whatever is between right-to-left characters and the numbers that follow
  // them. A left-to-right mark, which takes no width, stops that at each end of the cell.
  if shown.chars.any(is_right_to_left) { "\u{200e}{shown}\u{200e}" } else { shown }
}

fn is_right_to_left(char: Char) -> Bool {
  Int(char) is 0x590..=0x8ff | 0xfb1d..=0xfdff | 0xfe70..=0xfefc | 0x10800..=0x10fff
    | 0x1e800..=0x1efff
}
