import random
import ./factory { old_table }
import ./helpers { between, exactly, order_of, pick, random_order }

const bell = [2, 25, 40, 30, 3]

fn old_table_of(quantities: [Int], ratios: [Int]) -> Table {
  order = order_of(quantities, ratios)
  old_table(order.quantities, order.ratios)
}

// The fallback would cover up a flow that doesn't balance, so these tests don't accept its table.
fn mended(quantities: [Int], ratios: [Int], old_cells: Table, every_size: Bool = false) -> Table {
  order = order_of(quantities, ratios)
  cells = rebalance(order, old_cells, every_size)
  expect cells == shift_pieces(order, old_cells)
    or (every_size and cells == shift_pieces(order, old_cells, every_size: true))
  cells
}

// Mends the table that the factory's module gives.
fn rebalanced(quantities: [Int], ratios: [Int], every_size: Bool = false) -> Table {
  mended(quantities, ratios, old_table_of(quantities, ratios), every_size)
}

test "a balanced old table is kept, even where another would be closer to the shares" {
  expect rebalanced([120, 10], [1, 2, 2, 1]) == [[20, 40, 40, 20], [2, 3, 3, 2]]
  expect rebalance(order_of([1], [1, 9]), [[1, 0]]) == [[1, 0]]
}

// The shares are 0.25, 0.4 and 0.35, and then 1.75, 0.7 and 0.55.
test "the cell that changes is the one that ends up closest to its share" {
  expect rebalanced([1], [5, 8, 7]) == [[0, 1, 0]]
  expect rebalanced([3], [35, 14, 11]) == [[2, 1, 0]]
}

// Each color's old row is 2 and 1, so the sizes get 10 and 5 where their shares are 9 and 6.
test "pieces shift between sizes even if every color adds up" {
  expect rebalanced([3, 3, 3, 3, 3], [3, 2]).sorted() == [[1, 2], [2, 1], [2, 1], [2, 1], [2, 1]]
}

test "a color or a size with nothing ordered gets nothing" {
  expect rebalanced([0, 1], [0, 3, 2, 2]) == [[0, 0, 0, 0], [0, 1, 0, 0]]
  expect rebalanced([0], [1, 1]) == [[0, 0]]
}

test "the largest numbers balance" {
  most = Int.max_value()
  expect rebalanced([most], [1, 1])[0].sorted() == [most / 2, most / 2 + 1]
  for quantities in [[most - 5, 5], [most / 2, most / 2]] {
    ratios = [most / 3, most / 3, most / 3]
    expect model_balances(quantities, ratios, rebalanced(quantities, ratios))
  }
}

// The model is written from SPEC.md, and calls none of the program's code.

fn model_roundings(pieces: Int, ratios: [Int], size: Int) -> List<Int> {
  down = pieces.mul_div(ratios[size], ratios.sum(), :floor) else panic("a share fits")
  up = pieces.mul_div(ratios[size], ratios.sum(), :ceiling) else panic("a share fits")
  if down == up { [down] } else { [down, up] }
}

fn model_balances(quantities: [Int], ratios: [Int], cells: Table) -> Bool {
  if cells.map(row => row.sum()) != quantities { return false }
  for size in 0..ratios.size {
    total = cells.sum(row => row[size])
    if not model_roundings(quantities.sum(), ratios, size).has(total) { return false }
    for color, row in cells {
      if not model_roundings(quantities[color], ratios, size).has(row[size]) { return false }
    }
  }

  true
}

// Lists every way to round one color's cells that adds up to its quantity.
fn model_rows(quantity: Int, ratios: [Int]) -> List<List<Pieces>> {
  var rows: List<List<Pieces>> = [[]]
  for size in 0..ratios.size {
    choices = model_roundings(quantity, ratios, size)
    rows = rows.flat_map(row => choices.map(cell => row + [Pieces(cell)]))
  }

  rows.filter(row => row.sum() == quantity)
}

fn model_tables(quantities: [Int], ratios: [Int]) -> List<Table> {
  var tables: List<Table> = [[]]
  for quantity in quantities {
    rows = model_rows(quantity, ratios)
    tables = tables.flat_map(cells => rows.map(row => cells + [row]))
  }

  tables.filter(cells => model_balances(quantities, ratios, cells))
}

// Returns the pieces that are added or removed, and then the changed cells' distance from their
// shares in thousandths of a piece.
fn model_cost(quantities: [Int], ratios: [Int], old_cells: Table, cells: Table) -> (Int, Int) {
  var moved = 0, distance = 0
  for color, row in cells {
    for size, cell in row {
      if cell == old_cells[color][size] { continue }
      moved += (cell - old_cells[color][size]).abs()
      distance += (cell * ratios.sum() - quantities[color] * ratios[size]).abs() * 1000
        / ratios.sum()
    }
  }

  (moved, distance)
}

fn expect_best_table(quantities: [Int], ratios: [Int]) {
  old_cells = old_table_of(quantities, ratios)
  cells = mended(quantities, ratios, old_cells)
  tables = model_tables(quantities, ratios)
  expect tables.has(cells)
  expect model_cost(quantities, ratios, old_cells, cells)
    == tables.map(other => model_cost(quantities, ratios, old_cells, other)).min()
}

test "every small order gets the best of its balanced tables" {
  ratios = [each(0..4), each(0..4), each(1..4)]
  for first in 0..6 {
    for second in 0..=first {
      for third in 0..=second { expect_best_table([second, first, third], ratios) }
    }
  }
}

test "a random order gets the best of its balanced tables" (seed: u64) {
  var rng = random.new(seed)
  last_ratios = [1 + rng.below(12)]
  (quantities, ratios) =
    random_order(edit rng, exactly(4, below: [200]), exactly(3, below: [12]), last_ratios)
  expect_best_table(quantities, ratios)
}

// The factory may change its module, so nothing depends on how the old table was rounded.
test "any old table is mended by moving the fewest pieces" (seed: u64) {
  var rng = random.new(seed)
  (quantities, ratios) = random_order(edit rng, exactly(3, below: [12]), exactly(3, below: [4]))
  old_cells = quantities.map(_ => ratios.map(_ => Pieces(rng.below(5))))
  cells = mended(quantities, ratios, old_cells)
  tables = model_tables(quantities, ratios)
  expect tables.has(cells)
  expect model_cost(quantities, ratios, old_cells, cells).0
    == tables.map(other => model_cost(quantities, ratios, old_cells, other).0).min()
}

// Listing every table only works on small orders. But any two balanced tables differ by rounds of
// changes that each keep the balance: a color adds a piece in one size, which takes one from
// another color, and so on back to the first. So a table is the best if no such round lowers its
// cost, and Bellman-Ford's search finds one if there is one.
fn model_can_improve(
  quantities: [Int],
  ratios: [Int],
  old_cells: Table,
  cells: Table,
  every_size: Bool = false,
) -> Bool {
  first_size = quantities.size
  spare = first_size + ratios.size  // A round passes through here to change two sizes' totals.
  var changes = List<(Int, Int, Int)>()
  for size in 0..ratios.size {
    total = cells.sum(row => row[size])
    totals = model_roundings(quantities.sum(), ratios, size)
    if totals.has(total + 1) { changes.push((first_size + size, spare, 0)) }
    if totals.has(total - 1) { changes.push((spare, first_size + size, 0)) }
    for color, quantity in quantities {
      was = old_cells[color][size]
      now = cells[color][size]
      for other in model_roundings(quantity, ratios, size) {
        var cost = model_cell_cost(quantity, ratios, size, was, other)
          - model_cell_cost(quantity, ratios, size, was, now)
        if every_size and other == 0 { cost += model_gap_cost }
        if every_size and now == 0 { cost -= model_gap_cost }
        if other > now { changes.push((color, first_size + size, cost)) }
        if other < now { changes.push((first_size + size, color, cost)) }
      }
    }
  }

  var least = List.filled(spare + 1, 0)
  for _ in 0..=spare {
    before = copy least
    for (from, to, cost) in changes { least[to] = min(least[to], least[from] + cost) }
    if least == before { return false }
  }

  true
}

const model_gap_cost = 1_000_000_000_000_000  // This outweighs any changes.

// A cell's part of `model_cost`, as one number in which a piece outweighs any distance.
fn model_cell_cost(quantity: Int, ratios: [Int], size: Int, was: Int, now: Int) -> Int {
  if now == was { return 0 }
  (now - was).abs() * 1_000_000_000
    + (now * ratios.sum() - quantity * ratios[size]).abs() * 1000 / ratios.sum()
}

test "the search for a better table agrees with the list of all tables" (seed: u64) {
  var rng = random.new(seed)
  (quantities, ratios) = random_order(edit rng, exactly(3, below: [30]), exactly(3, below: [6]))
  old_cells = old_table_of(quantities, ratios)
  tables = model_tables(quantities, ratios)
  costs = tables.map(cells => model_cost(quantities, ratios, old_cells, cells))
  for at, cells in tables {
    expect model_can_improve(quantities, ratios, old_cells, cells) == (costs[at] != costs.min())
  }
}

test "a larger order gets the best of its balanced tables" (seed: u64) {
  var rng = random.new(seed)
  largest = pick(edit rng, [3, 30, 100_000])
  (quantities, ratios) =
    random_order(edit rng, between(1, 40, below: [largest]), between(0, 19, below: [largest]))
  old_cells = old_table_of(quantities, ratios)
  cells = mended(quantities, ratios, old_cells)
  expect model_balances(quantities, ratios, cells)
  expect not model_can_improve(quantities, ratios, old_cells, cells)
}

fn rounded_at_random(edit rng: random.Rng, quantities: [Int], ratios: [Int]) -> Table {
  quantities.map(quantity => List.filled_by(ratios.size, size => {
    Pieces(pick(edit rng, model_roundings(quantity, ratios, size)))
  }))
}

// With the real module, a changed cell always ends up at least half a piece from its share.
test "a larger old table that's rounded at random gets the best table too" (seed: u64) {
  var rng = random.new(seed)
  (quantities, ratios) =
    random_order(edit rng, exactly(12, below: [1000]), exactly(11, below: [100]))
  old_cells = rounded_at_random(edit rng, quantities, ratios)
  cells = mended(quantities, ratios, old_cells)
  expect model_balances(quantities, ratios, cells)
  expect not model_can_improve(quantities, ratios, old_cells, cells)
}

// The rest is about --every-size.

test "a gap is filled from the same color, or from another" {
  expect rebalanced([120, 16], bell, every_size: true) == [[2, 30, 48, 36, 4], [1, 4, 6, 4, 1]]
  expect rebalanced([130, 12, 20], [3, 22, 35, 28, 12], every_size: true)
    == [[3, 29, 46, 36, 16], [1, 3, 4, 3, 1], [1, 4, 7, 6, 2]]
}

test "a balanced old table is kept, though its gap could be filled" {
  expect model_balances([120, 17], bell, [[2, 30, 48, 36, 4], [1, 4, 6, 5, 1]])
  expect rebalanced([120, 17], bell, every_size: true) == [[2, 30, 48, 36, 4], [0, 4, 7, 5, 1]]
}

test "a color that's too small for every size doesn't stop another from getting them" {
  expect rebalanced([120, 16, 2], bell, every_size: true)[1..] == [[1, 4, 6, 4, 1], [0, 0, 1, 1, 0]]
}

// The shares are 0.22, 0.33 and 10.45.
test "a gap stays if filling it would take another cell below its share" {
  expect rebalanced([11], [2, 3, 95], every_size: true) == [[0, 1, 10]]
}

// The first size's share is 0.96, and the last one's is 1.44.
test "a gap stays if filling it would take a size past its share" {
  cells = rebalanced([16, 16, 16], bell, every_size: true)
  expect model_balances([16, 16, 16], bell, cells)
  expect cells.sum(row => row[0]) == 1 and cells.sum(row => row[4]) == 2
}

fn model_gaps(quantities: [Int], ratios: [Int], cells: Table) -> Int {
  var count = 0
  for color, row in cells {
    for size, cell in row {
      if cell < 1 and quantities[color] != 0 and ratios[size] != 0 { count += 1 }
    }
  }

  count
}

// Also checks the search for a better table, and that `rebalance` isn't covering up for the flow.
fn expect_fullest_table(quantities: [Int], ratios: [Int], old_cells: Table) {
  order = order_of(quantities, ratios)
  tables = model_tables(quantities, ratios)
  costs = tables.map(cells => {
    (model_gaps(quantities, ratios, cells), model_cost(quantities, ratios, old_cells, cells))
  })

  var best = List<Table>()
  for at, cells in tables {
    if costs[at] == costs.min() { best.push(cells) }
  }

  expect best.has(shift_pieces(order, old_cells, every_size: true))
  cells = rebalance(order, old_cells, every_size: true)
  if tables.has(old_cells) { expect cells == old_cells } else { expect best.has(cells) }
  for other in tables {
    expect model_can_improve(quantities, ratios, old_cells, other, true) != best.has(other)
  }
}

test "every small order gets the best of its tables with the fewest gaps" {
  ratios = [each(0..3), each(1..4), each(1, 3, 8)]
  for first in 0..7 {
    for second in 0..=first {
      for third in 0..=second {
        quantities = [second, first, third]
        expect_fullest_table(quantities, ratios, old_table_of(quantities, ratios))
      }
    }
  }
}

test "an old table that's rounded at random gets the fewest gaps too" (seed: u64) {
  var rng = random.new(seed)
  last_ratios = [rng.below(30), 17]
  (quantities, ratios) =
    random_order(edit rng, exactly(3, below: [25]), exactly(2, below: [4]), last_ratios)
  expect_fullest_table(quantities, ratios, rounded_at_random(edit rng, quantities, ratios))
}

test "a larger order gets the best of its tables with the fewest gaps" (seed: u64) {
  var rng = random.new(seed)
  (quantities, ratios) =
    random_order(edit rng, between(1, 40, below: [10, 100, 1000]), between(0, 19, below: [4, 60]))
  old_cells = old_table_of(quantities, ratios)
  if model_balances(quantities, ratios, old_cells) { return }
  cells = mended(quantities, ratios, old_cells, every_size: true)
  expect model_balances(quantities, ratios, cells)
  expect not model_can_improve(quantities, ratios, old_cells, cells, every_size: true)
}
