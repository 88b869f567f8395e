import ./helpers { order_of }

// Each old row is 2 and 1, so the sizes get 12 and 6 where their shares are 10.8 and 7.2.
test "a size's miss is counted from its nearer right total" {
  expect misses(Comparison.of(order_of([3, 3, 3, 3, 3, 3], [3, 2]), 3)) == """
    Kind  Name   Ordered  Old  Surplus  Shortage
    Size  s0    10 or 11   12        1
    Size  s1      7 or 8    6                  1

    """
}

test "totals past the largest Int are shown exactly" {
  report = text(Comparison.of(order_of([Int.max_value()], [1, 1]), 50))
  expect report.contains("9223372036854775807  9223372036854775808        1\n")
  expect report.contains("6917529027641081856  6917529027641081856  13835058055282163712\n")
}

test "a name can't break the table or control the terminal" {
  order = Order.parse("kind,name,amount\ncolor,\"a\nb\u{1b}c\",1\ncolor,紺,2\nsize,M,1\n")
  expect grid(order, [[1], [2]]) == """
    Color  M  Total
    a\u{fffd}b\u{fffd}c  1      1
    紺     2      2
    Total  3      3

    """
}
