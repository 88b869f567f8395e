// Lines up rows of cells as plain text, in columns that no name can disturb.
import unicode

pub type Rows = List<List<Text>>

// The body is already lined up, since rows of cells take several times the memory of their text.
pub data Section { title: Text, body: Text = "" }

// Whether the cell has just this number, in plain digits.
pub spec fn shows(cell: Str, number: Int) -> Bool { cell.bytes == signed_decimal(number) }

// Lines up the rows, with the first `label_count` columns on the left and the rest on the right.
// unicode.format_table can't be used, since it drops the marks around a right-to-left name.
pub fn aligned(take rows: Rows, label_count: Int) -> Text {
  var widths = List.filled(rows[0].size, 0)
  for edit row in rows {
    for at, edit cell in row {
      if not is_plain(cell) { cell = printed(cell) }
      widths[at] = max(widths[at], width_of(cell))
    }
  }

  var lines = ""
  for row in rows {
    var spaces = 0  // They wait for a cell that isn't empty, so that no line ends in padding.
    for at, cell in row {
      padding = widths[at] - width_of(cell)
      if at >= label_count { spaces += padding }
      if not cell.is_empty() {
        for _ in 0..spaces { lines.push(' ') }
        lines.add(cell)
        spaces = 0
      }

      spaces += if at < label_count { padding + 2 } else { 2 }
    }

    lines.push('\n')
  }

  lines
}

fn width_of(cell: Str) -> Int {
  if cell.bytes.all(byte => byte.is_digit()) { return cell.size }  // Most cells are numbers.
  unicode.display_width(cell)
}

// Whether `printed` would leave the cell as it is, so this has a test for each change that it
// makes. Nearly all cells are plain, and it saves time not to copy them.
fn is_plain(cell: Str) -> Bool {
  not cell.chars.any(char => {
    is_direction_mark(char) or char.is_unsafe_to_print() or is_right_to_left(char)
  })
}

// Returns a cell as it's printed, so that it can't control the terminal or move another cell.
fn printed(cell: Str) -> Text {
  var shown = ""
  for char in cell.chars {
    if is_direction_mark(char) { continue }
    shown.push_char(if char.is_unsafe_to_print() { '\u{fffd}' } else { char })
  }

  // A viewer turns around whatever is between right-to-left characters and the numbers that follow
  // them. A left-to-right mark, which takes no width, stops that at each end of the cell.
  if shown.chars.any(is_right_to_left) { "\u{200e}{shown}\u{200e}" } else { shown }
}

fn is_direction_mark(char: Char) -> Bool { char is '\u{61c}' | '\u{200e}' | '\u{200f}' }

fn is_right_to_left(char: Char) -> Bool {
  Int(char) is 0x590..=0x8ff | 0xfb1d..=0xfdff | 0xfe70..=0xfefc | 0x10800..=0x10fff
    | 0x1e800..=0x1efff
}
