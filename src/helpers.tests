import ./order { Order }

// Makes an order whose colors are named c0, c1 and so on, and whose sizes are s0, s1 and so on.
pub fn order_of(quantities: [Int], ratios: [Int]) -> Order {
  var text = "kind,name,amount\n"
  for color, quantity in quantities { text.add("color,c{color},{quantity}\n") }
  for size, ratio in ratios { text.add("size,s{size},{ratio}\n") }
  Order.parse(text)
}
