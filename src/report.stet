// Writes a comparison as plain text, for a merchandiser to read.
import unicode { Align }
import ./comparison { Comparison, Difference }
import ./factory { Table }
import ./order { Order }
import ./rules { Share, color_total, share, size_total }

type Rows = List<List<Text>>

pub fn text(comparison: Comparison) -> Text {
  order = comparison.order
  allowance = "{comparison.allowance.text().without_trailing_zeros()}% allowance"
  var sections: List<Text> = [
    "New table\n{grid(order, comparison.new_cells)}",
    "New cutting quantities, with {allowance}\n{grid(order, comparison.new_cut)}",
  ]

  if comparison.new_cells == comparison.old_cells {
    sections.push("The old table already balances, so it's kept.\n")
  } else {
    sections.push("Old cutting quantities, with {allowance}\n{grid(order, comparison.old_cut)}")
    sections.push(
      "Surpluses and shortages in the old cut\n{aligned(difference_rows(comparison), 2)}"
    )
    sections.push("Totals that the old table missed, before the allowance\n{misses(comparison)}")
  }

  sections.join("\n")
}

// Shows a table with each color's total on the right, and each size's below.
fn grid(order: Order, cells: Table) -> Text {
  var rows: List<List<Text>> = [["Color"] + order.sizes + ["Total"]]
  for color, name in order.colors {
    rows.push(totaled_row(name, cells[color].map(cell => i128(cell))))
  }

  rows.push(totaled_row("Total", List.filled_by(order.sizes.size, size => size_total(cells, size))))
  aligned(rows, 1)
}

fn totaled_row(label: Str, cells: [i128]) -> List<Text> {
  var row: List<Text> = [label]
  for cell in cells { row.push("{cell}") }
  row.push("{cells.sum()}")
  row
}

fn difference_rows(comparison: Comparison) -> Rows {
  claim result.size == comparison.differences.size + 2
  claim result[0] == ["Color", "Size", "Old", "New", "Surplus", "Shortage"]
  claim every at, cell in comparison.differences {
    shows_difference(result[at + 1], comparison, cell.color, cell.size)
  }

  claim shows_sums(result[result.size - 1], comparison.differences)

  var rows: Rows = [["Color", "Size", "Old", "New", "Surplus", "Shortage"]]
  var surplus: i128 = 0, shortage: i128 = 0
  for cell in comparison.differences {
    labels: List<Text> = [
      comparison.order.colors[cell.color],
      comparison.order.sizes[cell.size],
      "{comparison.old_cut[cell.color][cell.size]}",
      "{comparison.new_cut[cell.color][cell.size]}",
    ]

    rows.push(labels + surplus_or_shortage(cell.surplus))
    if cell.surplus > 0 { surplus += cell.surplus } else { shortage -= cell.surplus }
  }

  rows.push(["Total", "", "", "", "{surplus}", "{shortage}"])
  rows
}

spec fn shows_difference(row: [Text], comparison: Comparison, color: Int, size: Int) -> Bool {
  was = comparison.old_cut[color][size]
  now = comparison.new_cut[color][size]
  row.size == 6
    and row[0] == comparison.order.colors[color]
    and row[1] == comparison.order.sizes[size]
    and shows(row[2], was)
    and shows(row[3], now)
    and shows_excess(row[4], was, now)
    and shows_excess(row[5], now, was)
}

spec fn shows_sums(row: [Text], differences: [Difference]) -> Bool {
  row.size == 6
    and row[..4] == ["Total", "", "", ""]
    and shows(row[4], differences.sum(cell => max(cell.surplus, 0)))
    and shows(row[5], differences.sum(cell => max(-cell.surplus, 0)))
}

spec fn shows(cell: Str, number: Int) -> Bool { cell.bytes == signed_decimal(number) }

// Whether the cell says how far `count` is above `limit`, and is blank if it isn't above.
spec fn shows_excess(cell: Str, count: Int, limit: Int) -> Bool {
  if count > limit { shows(cell, count - limit) } else { cell == "" }
}

// Lists the colors and sizes whose old totals broke the order.
fn misses(comparison: Comparison) -> Text {
  order = comparison.order
  var rows: List<List<Text>> = [["Kind", "Name", "Ordered", "Old", "Surplus", "Shortage"]]
  for color, quantity in order.quantities {
    ordered = Share { low: quantity, high: quantity }
    total = color_total(comparison.old_cells, color)
    if not ordered.allows(total) {
      rows.push(miss("Color", order.colors[color], ordered, total))
    }
  }

  for size, name in order.sizes {
    ordered = share(order, order.total_pieces, size)
    total = size_total(comparison.old_cells, size)
    if not ordered.allows(total) { rows.push(miss("Size", name, ordered, total)) }
  }

  aligned(rows, 2)
}

// A size may have two right totals, so a miss is counted from the nearer one.
fn miss(kind: Str, name: Str, ordered: Share, total: i128) -> List<Text> {
  wanted = if ordered.low == ordered.high {
    "{ordered.low}"
  } else {
    "{ordered.low} or {ordered.high}"
  }

  labels: List<Text> = [kind, name, wanted, "{total}"]
  labels + surplus_or_shortage(total - total.clamp(ordered.low, ordered.high))
}

// Returns the cells for the Surplus and Shortage columns.
fn surplus_or_shortage(surplus: i128) -> List<Text> {
  if surplus > 0 { ["{surplus}", ""] } else { ["", "{-surplus}"] }
}

// Lines up the rows, with the first `label_count` columns on the left and the rest on the right.
fn aligned(rows: [List<Text>], label_count: Int) -> Text {
  sides =
    List.filled_by(rows[0].size, at => if at < label_count { Align.left } else { Align.right })
  unicode.format_table(rows, sides)
}
