const header = "kind,name,amount\n"

test "colors and sizes keep the order that they're listed in" {
  order = Order.parse("{header}color,White,50\nsize,S,1\ncolor,Navy,100\nsize,M,2\nsize,L,0\n")
  expect order.colors == ["White", "Navy"] and order.quantities == [50, 100]
  expect order.sizes == ["S", "M", "L"] and order.ratios == [1, 2, 0]
  expect order.total_pieces == 150 and order.ratio_total == 3
}

test "a spreadsheet's export is read" {
  order = Order.parse(
    "\u{feff}Kind,Name,Amount\r\nColor,\"Red, dark\", 7\r\n,,\r\n\r\nSIZE, Größe 38 ,1\r\n"
  )

  expect order.colors == ["Red, dark"] and order.quantities == [7] and order.sizes == ["Größe 38"]
}

test "a color and a size may have the same name" {
  expect Order.parse("{header}color,10,5\nsize,10,1").sizes == ["10"]
}

fn expect_refused(text: Str, line: Int?, problem: Problem) {
  _ = Order.parse(text) catch InvalidOrder(refusal) {
    expect refusal == InvalidOrder { line, problem }
    return
  }

  panic("the order was accepted")
}

test "a bad line is refused by its number" {
  (row, problem) = each(
    ("shade,Red,1", Problem.unknown_kind),
    ("color, ,1", Problem.blank_name),
    ("color,NAVY ,1", Problem.repeated_name),
    ("size,m,1", Problem.repeated_name),
    ("color,Red,", Problem.bad_amount),
    ("color,Red,-1", Problem.bad_amount),
    ("size,L,1.5", Problem.bad_amount),
    ("color,Red,\"1,000\"", Problem.bad_amount),
    ("color,Red,9223372036854775808", Problem.too_large),
    ("color,Red,9223372036854775807", Problem.too_large),
    ("size,L,9223372036854775807", Problem.too_large),
  )

  expect_refused("{header}color,Navy,1\n\nsize,M,1\n{row}\n", 5, problem)
}

test "an order needs a header, a color and a ratio" {
  expect_refused("", none, :wrong_header)
  expect_refused("color,Navy,1\nsize,M,2\n", none, :wrong_header)
  expect_refused("{header}size,M,1\n", none, :no_colors)
  expect_refused("{header}color,Navy,1\n", none, :no_ratio)
  expect_refused("{header}color,Navy,1\nsize,M,0\n", none, :no_ratio)
}

test "a row with too few or too many cells is refused" {
  row = each("color,Navy", "color,Navy,1,000")
  expect Order.parse("{header}{row}\n") fails csv.ParseError { line: 2, kind: :wrong_cell_count }
}

test "a damaged order is read or refused, with no panic" (position: u8, new_byte: u8?) {
  var bytes = copy "{header}color,\"Navy\",100\nsize,S,1\nsize,M,2\n".bytes
  index = Int(position) % bytes.size
  if new_byte is some(byte) { bytes[index] = byte } else { bytes.truncate(index) }
  order = Order.parse(bytes.utf8_lossy()) catch _ { return }
  expect order.ratio_total > 0
}
