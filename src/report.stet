// Writes a comparison as plain text, for a merchandiser to read. Each section is first made as rows
// of cells, which claims describe, and then lined up.
import ./comparison { Comparison, Difference }
import ./layout { Rows, Section, aligned, shows }
import ./order { Order }
import ./packing { PackingList }
import ./packing_report { packing_section }
import ./pieces { Table }
import ./rules {
  Share, balances, color_total, count_gaps, fits, gaps, is_rounded_share, share, size_total,
}

// The headings of the columns that hold names. The other columns hold numbers.
const grid_labels: List<Text> = ["Color"]
const difference_labels: List<Text> = ["Color", "Size"]
const miss_labels: List<Text> = ["Kind", "Name"]

pub fn text(comparison: Comparison, packing_list: PackingList? = none) -> Text {
  var found = sections(comparison)
  if packing_list is some(list) { found.push(packing_section(comparison.order, list)) }
  found.map(section => "{section.title}\n{section.body}").join("\n")
}

// Says why the new table doesn't give each color every size, or returns none if it does.
pub fn gap_warning(comparison: Comparison) -> Text? {
  claim (result is none) == (gaps(comparison.order, comparison.new_cells) == 0)

  count = count_gaps(comparison.order, comparison.new_cells)
  if count == 0 { return none }
  reason = if comparison.keeps_old_table() {
    "the old table already balances and is kept"
  } else {
    "the table has to balance"
  }

  "--every-size left {Int(count).with_noun("cell", "cells")} empty, since {reason}"
}

fn sections(comparison: Comparison) -> List<Section> {
  claim result.size == if balances(comparison.order, comparison.old_cells) { 3 } else { 5 }
  claim result[0].title == "New table"
    and result[0].body == aligned(grid_rows(comparison.order, comparison.new_cells), label_count: 1)
  claim result[1].title.starts_with("New cutting")
    and result[1].body == aligned(grid_rows(comparison.order, comparison.new_cut), label_count: 1)

  // The report only says that the old table is kept if it balances.
  claim if balances(comparison.order, comparison.old_cells) {
    result[2].title == "The old table already balances, so it's kept." and result[2].body == ""
  } else {
    result[2].title.starts_with("Old cutting")
      and result[2].body == aligned(grid_rows(comparison.order, comparison.old_cut), label_count: 1)
      and result[3].title.starts_with("Surpluses and shortages")
      and result[3].body == aligned(difference_rows(comparison), label_count: 2)
      and result[4].title.starts_with("Totals that the old table missed")
      and result[4].body == aligned(miss_rows(comparison), label_count: 2)
  }

  order = comparison.order
  allowance = "{comparison.allowance.text().without_trailing_zeros()}% allowance"
  var found: List<Section> = [
    grid_section("New table", order, comparison.new_cells),
    grid_section("New cutting quantities, with {allowance}", order, comparison.new_cut),
  ]

  if comparison.keeps_old_table() {
    found.push(Section { title: "The old table already balances, so it's kept." })
    return found
  }

  found.push(grid_section("Old cutting quantities, with {allowance}", order, comparison.old_cut))
  found.push(difference_section(comparison))
  found.push(miss_section(comparison))
  found
}

fn grid_section(title: Str, order: Order, cells: Table) -> Section {
  require fits(order, cells)

  Section { title, body: aligned(grid_rows(order, cells), grid_labels.size) }
}

// Shows a table with each color's total on the right, and each size's below.
fn grid_rows(order: Order, cells: Table) -> Rows {
  require fits(order, cells)
  claim result.size == order.colors.size + 2
  claim result[0] == ["Color"] + order.sizes + ["Total"]
  claim every color, name in order.colors { shows_totaled(result[color + 1], name, cells[color]) }

  claim shows_totaled(
    result[result.size - 1],
    "Total",
    range_list(0, order.sizes.size).map(size => cells.sum(row => row[size])),
  )

  var rows: Rows = [grid_labels + order.sizes + ["Total"]]
  for color, name in order.colors {
    rows.push(totaled_row(name, cells[color].map(cell => i128(cell))))
  }

  rows.push(totaled_row("Total", List.filled_by(order.sizes.size, size => size_total(cells, size))))
  rows
}

fn totaled_row(label: Str, cells: [i128]) -> List<Text> {
  claim shows_totaled(result, label, cells)

  var row: List<Text> = [label]
  for cell in cells { row.push("{cell}") }
  row.push("{cells.sum()}")
  row
}

fn difference_section(comparison: Comparison) -> Section {
  Section {
    title: "Surpluses and shortages in the old cut",
    body: aligned(difference_rows(comparison), difference_labels.size),
  }
}

fn difference_rows(comparison: Comparison) -> Rows {
  claim result.size == comparison.differences.size + 2
  claim result[0] == ["Color", "Size", "Old", "New", "Surplus", "Shortage"]
  claim every at, cell in comparison.differences {
    shows_difference(result[at + 1], comparison, cell.color, cell.size)
  }

  claim shows_sums(result[result.size - 1], comparison.differences)

  var rows: Rows = [difference_labels + ["Old", "New", "Surplus", "Shortage"]]
  var surplus: i128 = 0, shortage: i128 = 0
  for cell in comparison.differences {
    labels: List<Text> = [
      comparison.order.colors[cell.color],
      comparison.order.sizes[cell.size],
      "{comparison.old_cut[cell.color][cell.size]}",
      "{comparison.new_cut[cell.color][cell.size]}",
    ]

    rows.push(labels + surplus_or_shortage(cell.surplus))
    if cell.surplus > 0 { surplus += cell.surplus } else { shortage -= cell.surplus }
  }

  rows.push(["Total", "", "", "", "{surplus}", "{shortage}"])
  rows
}

fn miss_section(comparison: Comparison) -> Section {
  Section {
    title: "Totals that the old table missed, before the allowance",
    body: aligned(miss_rows(comparison), miss_labels.size),
  }
}

// Lists the colors and sizes whose old totals broke the order.
fn miss_rows(comparison: Comparison) -> Rows {
  spec colors = color_misses(comparison.order, comparison.old_cells)
  spec sizes = size_misses(comparison.order, comparison.old_cells)
  claim result == [["Kind", "Name", "Ordered", "Old", "Surplus", "Shortage"]] + colors + sizes

  header: Rows = [miss_labels + ["Ordered", "Old", "Surplus", "Shortage"]]
  header
    + color_misses(comparison.order, comparison.old_cells)
    + size_misses(comparison.order, comparison.old_cells)
}

fn color_misses(order: Order, cells: Table) -> Rows {
  require fits(order, cells)
  spec missed =
    range_list(0, cells.size).filter(color => cells[color].sum() != order.quantities[color])
  claim result.size == missed.size
  claim every at, color in missed {
    ordered = order.quantities[color]
    shows_miss(result[at], "Color", order.colors[color], ordered, ordered, cells[color].sum())
  }

  var rows: Rows = []
  for color, quantity in order.quantities {
    ordered = Share { low: quantity, high: quantity }
    total = color_total(cells, color)
    if not ordered.allows(total) {
      rows.push(miss("Color", order.colors[color], ordered, total))
    }
  }

  rows
}

fn size_misses(order: Order, cells: Table) -> Rows {
  require fits(order, cells)
  spec missed = range_list(0, order.sizes.size).filter(size => size_is_missed(order, cells, size))
  claim result.size == missed.size
  claim every at, size in missed { shows_size_miss(result[at], order, cells, size) }

  var rows: Rows = []
  for size, name in order.sizes {
    invariant rows.size
      == range_list(0, size).filter(each => size_is_missed(order, cells, each)).size
    invariant every at, each in range_list(0, size)
        .filter(each => size_is_missed(order, cells, each)) {
      shows_size_miss(rows[at], order, cells, each)
    }

    ordered = share(order, order.total_pieces, size)
    total = size_total(cells, size)
    if not ordered.allows(total) { rows.push(miss("Size", name, ordered, total)) }
  }

  rows
}

// A size may have two right totals, so a miss is counted from the nearer one.
fn miss(kind: Str, name: Str, ordered: Share, total: i128) -> List<Text> {
  require not ordered.allows(total)
  claim shows_miss(result, kind, name, ordered.low, ordered.high, total)

  wanted = if ordered.low == ordered.high {
    "{ordered.low}"
  } else {
    "{ordered.low} or {ordered.high}"
  }

  labels: List<Text> = [kind, name, wanted, "{total}"]
  labels + surplus_or_shortage(total - total.clamp(ordered.low, ordered.high))
}

// Returns the cells for the Surplus and Shortage columns.
fn surplus_or_shortage(surplus: i128) -> List<Text> {
  if surplus > 0 { ["{surplus}", ""] } else { ["", "{-surplus}"] }
}

// What each kind of row has to say. Only the claims above use these.

// Whether the cell says how far `count` is above `limit`, and is blank if it isn't above.
spec fn shows_excess(cell: Str, count: Int, limit: Int) -> Bool {
  if count > limit { shows(cell, count - limit) } else { cell == "" }
}

spec fn shows_totaled(row: [Text], label: Str, numbers: [Int]) -> Bool {
  row.size == numbers.size + 2
    and row[0] == label
    and shows(row[row.size - 1], numbers.sum())
    and every at, number in numbers { shows(row[at + 1], number) }
}

spec fn shows_difference(row: [Text], comparison: Comparison, color: Int, size: Int) -> Bool {
  was = comparison.old_cut[color][size]
  now = comparison.new_cut[color][size]
  row.size == 6
    and row[0] == comparison.order.colors[color]
    and row[1] == comparison.order.sizes[size]
    and shows(row[2], was)
    and shows(row[3], now)
    and shows_excess(row[4], was, now)
    and shows_excess(row[5], now, was)
}

spec fn shows_sums(row: [Text], differences: [Difference]) -> Bool {
  row.size == 6
    and row[..4] == ["Total", "", "", ""]
    and shows(row[4], differences.sum(cell => max(cell.surplus, 0)))
    and shows(row[5], differences.sum(cell => max(-cell.surplus, 0)))
}

// Whether the row shows a total that should have been `low` or `high`, and how far off it is.
spec fn shows_miss(row: [Text], kind: Str, name: Str, low: Int, high: Int, total: Int) -> Bool {
  or_high = if high == low { [] } else { " or ".bytes + signed_decimal(high) }
  row.size == 6
    and row[0] == kind
    and row[1] == name
    and row[2].bytes == signed_decimal(low) + or_high
    and shows(row[3], total)
    and shows_excess(row[4], total, high)
    and shows_excess(row[5], low, total)
}

spec fn size_is_missed(order: Order, cells: Table, size: Int) -> Bool {
  not is_rounded_share(order, order.total_pieces, size, cells.sum(row => row[size]))
}

spec fn shows_size_miss(row: [Text], order: Order, cells: Table, size: Int) -> Bool {
  scaled = order.total_pieces * order.ratios[size]
  down = scaled / order.ratio_total
  up = scaled.ceil_div(order.ratio_total)
  shows_miss(row, "Size", order.sizes[size], down, up, cells.sum(each => each[size]))
}
