// Writes each batch as its count, its kind, and each color's number and pieces.
fn summary(list: PackingList) -> List<Text> {
  list.batches.map(batch => {
    parts = batch.parts.map(part => "c{part.color} {part.pieces}")
    "{batch.count} {batch.kind.name} {parts.join(" ")}"
  })
}

test "each cell gets as many solid cartons as it fills, and mixed ones take the rest" {
  expect summary(PackingList.of([[25, 9], [0, 0], [3, 10]], Packing { capacity: 10 })) == [
    "2 solid c0 [10, 0]",
    "1 solid c2 [0, 10]",
    "1 mixed c0 [5, 5]",
    "1 mixed c0 [0, 4] c2 [3, 0]",
  ]
}

test "with one color to a carton, each color's leftovers begin a new one" {
  packing = Packing { capacity: 10, one_color: true }
  expect summary(PackingList.of([[5, 9], [5, 5], [0, 0], [3, 0]], packing))
    == ["1 mixed c0 [5, 5]", "1 mixed c0 [0, 4]", "1 mixed c1 [5, 5]", "1 mixed c3 [3, 0]"]
}

test "leftovers that just fill a carton don't begin another" {
  expect summary(PackingList.of([[4], [6]], Packing { capacity: 10 })) == ["1 mixed c0 [4] c1 [6]"]
}

test "a table with no pieces has no cartons" {
  expect PackingList.of([[0, 0]], Packing { capacity: 1 }).batches.is_empty()
}

test "the most pieces go in the smallest carton or the largest" {
  most = Int.max_value()
  expect summary(PackingList.of([[most]], Packing { capacity: 1 })) == ["{most} solid c0 [1]"]
  expect summary(PackingList.of([[most - 1], [1]], Packing { capacity: most }))
    == ["1 mixed c0 [{most - 1}] c1 [1]"]
}
