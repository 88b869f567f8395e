import ./factory { Factory }
import ./helpers { order_of }

test "a balanced old table has no differences" {
  comparison = Comparison.of(order_of([120], [1, 2, 2, 1]), 3)
  expect comparison.new_cut == [[21, 42, 42, 21]] and comparison.old_cut == comparison.new_cut
  expect comparison.keeps_old_table() and comparison.differences.is_empty()
}

// The shares are 0.25, 0.4 and 0.35. One piece and its allowance are two to cut.
test "a shortage is counted after the allowance" {
  comparison = Comparison.of(order_of([1], [5, 8, 7]), 3)
  expect comparison.old_cells == [[0, 0, 0]] and comparison.new_cells == [[0, 1, 0]]
  expect not comparison.keeps_old_table()
  expect comparison.differences == [Difference { color: 0, size: 1, surplus: -2 }]
}

// The second color's shares are 1.75, 0.7 and 0.55.
test "a surplus is found in its own cell" {
  comparison = Comparison.of(order_of([60, 3], [35, 14, 11]), 0)
  expect comparison.differences == [Difference { color: 1, size: 2, surplus: 1 }]
}

test "the allowance is whatever the factory's module says" {
  Factory.with_allowance.answer_next([[7, 9]])
  Factory.with_allowance.answer_next([[8, 5]])
  expect Comparison.of(order_of([2], [1, 1]), 3).differences
    == [Difference { color: 0, size: 0, surplus: -1 }, Difference { color: 0, size: 1, surplus: 4 }]
}

type Small = Int where 0 <= it <= 500

test "the cutting quantities match a plain model" (
  quantities: [Small; 3],
  ratios: [Small; 3],
  hundredths: u16,
) {
  order = order_of(quantities.map(it => Int(it)), ratios.map(it => Int(it)) + [1])
  comparison = Comparison.of(order, Percent.units(hundredths))
  var expected = List<Difference>()
  for color in 0..3 {
    for size in 0..4 {
      old_cut = (comparison.old_cells[color][size] * (10_000 + Int(hundredths))).ceil_div(10_000)
      new_cut = (comparison.new_cells[color][size] * (10_000 + Int(hundredths))).ceil_div(10_000)
      expect comparison.old_cut[color][size] == old_cut
      expect comparison.new_cut[color][size] == new_cut
      if old_cut != new_cut {
        expected.push(Difference { color, size, surplus: old_cut - new_cut })
      }
    }
  }

  expect comparison.differences == expected
}
