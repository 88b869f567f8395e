import ./helpers { order_of }

test "a share is rounded both ways, unless it's a whole number" {
  order = order_of([1], [1, 2, 0])
  expect share(order, 100, 0) == Share { low: 33, high: 34 }
  expect share(order, 99, 1) == Share { low: 66, high: 66 }
  expect share(order, 100, 2) == Share { low: 0, high: 0 }
}

test "a share of the largest order is exact" {
  most = Int.max_value()
  expect share(order_of([most], [most - 1, 1]), most - 1, 0)
    == Share { low: most - 2, high: most - 1 }
}

// Each cell's share is 2.5, and each size's is 5.
test "a table balances only if it meets every rule" {
  order = order_of([5, 5], [1, 1])
  expect is_balanced(order, [[3, 2], [2, 3]])
  expect not is_balanced(order, [[3, 3], [2, 2]])  // Only the colors are wrong.
  expect not is_balanced(order, [[3, 2], [3, 2]])  // Only the sizes are wrong.
  expect not is_balanced(order, [[4, 1], [1, 4]])  // Only the cells are wrong.
}

test "a table of another shape doesn't balance" {
  order = order_of([2], [1, 1])
  expect not is_balanced(order, each([], [[2]], [[1, 1, 0]], [[1, 1], [0, 0]]))
}

test "an empty cell is a gap, unless its color's quantity or its size's ratio is 0" {
  order = order_of([2, 0, 1], [1, 0, 1])
  expect count_gaps(order, [[1, 0, 1], [0, 0, 0], [1, 0, 1]]) == 0
  expect count_gaps(order, [[2, 0, 0], [0, 0, 0], [0, 0, 1]]) == 2
}
