// Lays out tables as plain text.
import unicode { Align }
import ./factory { Table }
import ./order { Order }

// Lines up the rows, with the first `label_count` columns on the left and the rest on the right.
fn aligned(rows: [List<Text>], label_count: Int) -> Text {
  sides =
    List.filled_by(rows[0].size, at => if at < label_count { Align.left } else { Align.right })
  unicode.format_table(rows, sides)
}

// The totals are i128s because the allowance can take them past an Int.
fn totaled_row(label: Str, cells: [i128]) -> List<Text> {
  var row: List<Text> = [label]
  for cell in cells { row.push("{cell}") }
  row.push("{cells.sum()}")
  row
}

// Shows a table with each color's total on the right, and each size's below.
pub fn grid(order: Order, cells: Table) -> Text {
  var rows: List<List<Text>> = [["Color"] + order.sizes + ["Total"]]
  for color, name in order.colors {
    rows.push(totaled_row(name, cells[color].map(cell => i128(cell))))
  }

  size_totals = List.filled_by(order.sizes.size, size => cells.sum(row => i128(row[size])))
  rows.push(totaled_row("Total", size_totals))
  aligned(rows, 1)
}
