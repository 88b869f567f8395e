// Writes the packing list's section of the report. It's first made as rows of cells, which claims
// describe, and then lined up.
import ./layout { Rows, Section, aligned, shows }
import ./order { Order }
import ./packing { Batch, PackingList, load }

// The headings of the columns that say which cartons a row is about. The others hold amounts.
const labels: List<Text> = ["Cartons", "Kind", "Color"]

pub fn packing_section(order: Order, list: PackingList) -> Section {
  claim result.title.starts_with("Packing list")
    and result.body == aligned(packing_rows(order, list.batches), label_count: 3)

  Section {
    title: "Packing list, up to {list.packing.capacity} in a carton",
    body: aligned(packing_rows(order, list.batches), labels.size),
  }
}

fn packing_rows(order: Order, batches: [Batch]) -> Rows {
  claim result.size == line_count(batches) + 2
  claim result[0] == ["Cartons", "Kind", "Color"] + order.sizes + ["Each", "Count", "Pieces"]
  claim shows_batches(result, order, batches)
  claim shows_packed_totals(result[result.size - 1], order, batches)

  var rows: Rows = [labels + order.sizes + ["Each", "Count", "Pieces"]]
  var cartons = 0, pieces = 0
  for done, batch in batches {
    invariant rows.size == line_count(batches[..done]) + 1
    invariant shows_batches(rows, order, batches[..done])
    invariant cartons == carton_count(batches[..done])
    invariant pieces == batches[..done].sum(each => each.count * load(each.parts))

    rows.append(List.filled_by(batch.parts.size, at => part_row(order, batch, at, cartons)))
    cartons += batch.count
    pieces += batch.count * batch.parts.sum(part => part.pieces.sum())
  }

  blanks = List.filled(order.sizes.size + 3, Text(""))
  rows.push(["Total"] + blanks + ["{cartons}", "{pieces}"])
  rows
}

// Shows one color of a batch, whose cartons are numbered after `earlier` others.
fn part_row(order: Order, batch: Batch, at: Size, earlier: Int) -> List<Text> {
  claim shows_part(result, order, batch, at, earlier)

  part = batch.parts[at]
  per_carton = part.pieces.sum()
  numbers = if batch.count == 1 { "{earlier + 1}" } else { "{earlier + 1}-{earlier + batch.count}" }
  var row: List<Text> = [numbers, batch.kind.title, order.colors[part.color]]
  for pieces in part.pieces { row.push("{pieces}") }
  row.push("{per_carton}")
  row.push(if at == 0 { "{batch.count}" } else { "" })
  row.push("{batch.count * per_carton}")
  row
}

// What each kind of row has to say. Only the claims above use these.

spec fn line_count(batches: [Batch]) -> Int { batches.sum(batch => batch.parts.size) }
spec fn carton_count(batches: [Batch]) -> Int { batches.sum(batch => batch.count) }

// Whether the rows below the header show each batch in turn, with a row for each of its colors.
spec fn shows_batches(rows: [List<Text>], order: Order, batches: [Batch]) -> Bool {
  every done, batch in batches {
    every at in 0..batch.parts.size {
      line = 1 + line_count(batches[..done]) + at
      line < rows.size and shows_part(rows[line], order, batch, at, carton_count(batches[..done]))
    }
  }
}

spec fn shows_part(row: [Text], order: Order, batch: Batch, at: Int, earlier: Int) -> Bool {
  part = batch.parts[at]
  to_last = if batch.count == 1 { [] } else { "-".bytes + signed_decimal(earlier + batch.count) }
  row.size == part.pieces.size + 6
    and row[0].bytes == signed_decimal(earlier + 1) + to_last
    and row[1] == batch.kind.title
    and part.color < order.colors.size
    and row[2] == order.colors[part.color]
    and (every size, pieces in part.pieces { shows(row[size + 3], pieces) })
    and shows(row[row.size - 3], part.pieces.sum())
    and (if at == 0 { shows(row[row.size - 2], batch.count) } else { row[row.size - 2] == "" })
    and shows(row[row.size - 1], batch.count * part.pieces.sum())
}

spec fn shows_packed_totals(row: [Text], order: Order, batches: [Batch]) -> Bool {
  row.size == order.sizes.size + 6
    and row[0] == "Total"
    and (every at in 1..row.size - 2 { row[at] == "" })
    and shows(row[row.size - 2], carton_count(batches))
    and shows(row[row.size - 1], batches.sum(batch => batch.count * load(batch.parts)))
}
