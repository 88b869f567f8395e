import random
import ./helpers { between, order_of, pick, random_order }
import ./rules { is_balanced }

// Splitting each color by itself would give every odd piece to the second size.
test "odd pieces are shared among the sizes" {
  expect balanced_table(order_of([1, 3, 5, 7], [1, 1])) == [[1, 0], [2, 1], [2, 3], [3, 4]]
}

test "the largest numbers, and none at all, get a table" {
  most = Int.max_value()
  order = order_of(
    each([0], [most], [most - 5, 5], [most / 2, most / 2]),
    each([1], [0, most], [most - 1, 1], [most / 3, most / 3, most / 3]),
  )

  expect is_balanced(order, balanced_table(order))
}

test "a random order gets a table" (seed: u64) {
  var rng = random.new(seed)
  largest = pick(edit rng, [3, 30, 100_000])
  (quantities, ratios) =
    random_order(edit rng, between(1, 20, below: [largest]), between(0, 9, below: [largest]))
  order = order_of(quantities, ratios)
  expect is_balanced(order, balanced_table(order))
}
