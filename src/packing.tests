import ./helpers { order_of }

// Packs the cells, and writes each batch as its count, its kind, and each color with its pieces.
fn packed(cells: Table, ratios: [Int], packing: Packing) -> List<Text> {
  order = order_of(cells.map(row => row.sum()), ratios)
  PackingList.of(order, cells, packing).batches.map(batch => {
    parts = batch.parts.map(part => "c{part.color} {part.pieces}")
    "{batch.count} {batch.kind.name} {parts.join(" ")}"
  })
}

fn solid(capacity: Capacity) -> Packing { Packing { capacity, method: :solid } }
fn ratio(capacity: Capacity) -> Packing { Packing { capacity, method: :ratio } }

test "each cell gets as many solid cartons as it fills, and mixed ones take the rest" {
  expect packed([[25, 9], [0, 0], [3, 10]], [1, 1], solid(10)) == [
    "2 solid c0 [10, 0]",
    "1 solid c2 [0, 10]",
    "1 mixed c0 [5, 5]",
    "1 mixed c0 [0, 4] c2 [3, 0]",
  ]
}

test "with one color to a carton, each color's leftovers begin a new one" {
  expect packed([[5, 9], [5, 5], [0, 0], [3, 0]], [1, 1], Packing { ..solid(10), one_color: true })
    == ["1 mixed c0 [5, 5]", "1 mixed c0 [0, 4]", "1 mixed c1 [5, 5]", "1 mixed c3 [3, 0]"]
}

test "leftovers that just fill a carton don't begin another" {
  expect packed([[4], [6]], [1], solid(10)) == ["1 mixed c0 [4] c1 [6]"]
}

test "a table with no pieces has no cartons" {
  expect packed([[0, 0]], [1, 0], each(solid(1), ratio(1))).is_empty()
}

test "the most pieces go in the smallest carton or the largest" {
  most = Int.max_value()
  expect packed([[most]], [1], solid(1)) == ["{most} solid c0 [1]"]
  expect packed([[most]], [most], ratio(1)) == ["{most} ratio c0 [1]"]
  expect packed([[most - 1, 1]], [most - 1, 1], ratio(most)) == ["1 ratio c0 [{most - 1}, 1]"]
  expect packed([[most - 1], [1]], [1], each(solid(most), ratio(most)))
    == ["1 mixed c0 [{most - 1}] c1 [1]"]
}

test "a ratio carton holds as many packs as fit, with the ratio in its lowest terms" {
  order = order_of([1], [2, 6, 0, 10, 4])
  expect ratio_carton(order, each(11, 21)) == [1, 3, 0, 5, 2]
  expect ratio_carton(order, each(22, 24, 32)) == [2, 6, 0, 10, 4]
  expect ratio_carton(order, 33) == [3, 9, 0, 15, 6]

  // Each two of these have a common divisor, but all three have none.
  expect ratio_carton(order_of([1], [6, 10, 15]), 31) == [6, 10, 15]
}

test "each color gets as many ratio cartons as its pieces fill" {
  expect packed([[0, 7, 13], [0, 1, 1], [0, 2, 4]], [0, 1, 2], ratio(7))
    == ["3 ratio c0 [0, 2, 4]", "1 ratio c2 [0, 2, 4]", "1 mixed c0 [0, 1, 1] c1 [0, 1, 1]"]
}

test "a carton that's too small for a pack is refused, even if there are no pieces" {
  cells: Table = each([[10, 30, 50, 20]], [[0, 0, 0, 0]])
  expect packed(cells, [2, 6, 10, 4], ratio(10)) fails PackTooLarge { pieces: 11 }
  expect packed(cells, [2, 6, 10, 4], solid(10)) succeeds
}
