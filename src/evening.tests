// In these tests a piece has 10 parts.

test "sizes that are less than a piece off are left alone" {
  expect even_out([[5, -5], [4, -4]], 2, 10) == [[5, -5], [4, -4]]
}

test "a piece moves from a size that has too many" {
  expect even_out([[5, -5], [5, -5]], 2, 10) == [[-5, 5], [5, -5]]
}

// The first size is 12 parts under, and the others are each 6 over.
test "a size that has too few gets a piece, though no other has a whole one to spare" {
  expect even_out([[-6, 6, 0], [-6, 0, 6]], 3, 10) == [[4, -4, 0], [-6, 0, 6]]
}

// No color has both the first size over its share and the last one under.
test "a piece passes through a size whose total is right" {
  expect even_out([[5, -5, 0], [5, -5, 0], [0, 5, -5], [0, 5, -5]], 3, 10)
    == [[-5, 5, 0], [5, -5, 0], [0, -5, 5], [0, 5, -5]]
}
