import ./order { Order }

// Makes an order whose colors are named c0, c1 and so on, and whose sizes are s0, s1 and so on.
pub fn order_of(quantities: [Int], ratios: [Int]) -> Order {
  var text = "kind,name,amount\n"
  for color, quantity in quantities { text.add("color,c{color},{quantity}\n") }
  for size, ratio in ratios { text.add("size,s{size},{ratio}\n") }
  Order.parse(text)
}

// A plain model of how a section is lined up, for cells that are all ASCII.
pub fn model_section(title: Str, rows: [List<Text>], label_count: Int) -> Text {
  var section = "{title}\n"
  for row in rows {
    var line = ""
    for column, cell in row {
      width = rows.map(other => other[column].size).max() else panic("there's a header")
      line.add(if column < label_count { cell.pad_end(width) } else { cell.pad_start(width) })
      line.add("  ")
    }

    section.add("{line.trim_end()}\n")
  }

  section
}
