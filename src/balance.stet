// The new rounding, which shifts spare pieces around the old table until it balances.
//
// Mending one total can break another, so the shifts are found together, as a flow of pieces
// through a network with a node for each color and each size. A piece that flows from a color to a
// size is added to their cell, and one that flows the other way is taken out of it. One more node,
// the pool, lets each size's total settle on its share rounded either way.
//
// The exact shares are such a flow in fractions of a piece. The capacities are whole numbers, so
// there's always a flow in whole pieces too. Nothing is proved about the flow that the library
// finds, so its table is checked, and fallback.stet makes one if that doesn't balance.
//
// To give each color every size, a second flow starts from a table with no gaps. It may take a
// piece back out and so leave one, but that costs more than any other changes that would do
// instead.
import graph
import ./factory { Table }
import ./fallback
import ./network { Network, TooLarge }
import ./order { Order }
import ./rules {
  balances, color_total, count_gaps, fits, gaps, is_balanced, is_rounded_share, share, size_total,
}

// Distances from an exact share are compared in thousandths of a piece.
const steps_per_piece = 1000

// Returns the balanced table that's the fewest added or removed pieces away from the old one.
// With `every_size`, it chooses among those with the fewest gaps, unless the old table is kept.
// That they're the fewest is only tested, and needn't be so of a fallback.
pub fn rebalance(order: Order, old_cells: Table, every_size: Bool = false) -> Table {
  require fits(order, old_cells)
  claim balances(order, result)
  claim if balances(order, old_cells) { result == old_cells }

  // The factory makes as many pieces as the buyer ordered, and none in a size that isn't wanted.
  claim result.sum(row => row.sum()) == order.quantities.sum()
  claim every row in result {
    every size, ratio in order.ratios {
      if ratio == 0 { row[size] == 0 }
    }
  }

  // Every order gets a table. The exceptions are the insides of the library's min_cost_flow.
  claim succeeds
  claim never panics except [
    graph.to_potential,
    graph.Network.edge_of_arc,
    graph.ResidualNetwork.of,
    graph.ResidualNetwork.levels,
    graph.ResidualNetwork.push,
    graph.ResidualNetwork.push_flow,
    graph.ResidualNetwork.send_round,
  ]

  if is_balanced(order, old_cells) { return old_cells }
  usual = balanced_by_flow(order, old_cells, every_size: false) else fallback.balanced_table(order)
  if not every_size or count_gaps(order, usual) == 0 { return usual }
  filled = balanced_by_flow(order, old_cells, every_size: true) else return usual
  if count_gaps(order, filled) < count_gaps(order, usual) { filled } else { usual }
}

// Asking for every size never leaves more gaps, and only changes the table if that leaves fewer.
pub proof fn every_size_only_fills_gaps(order: Order, old_cells: Table) {
  require fits(order, old_cells)

  spec usual = rebalance(order, old_cells)
  spec filled = rebalance(order, old_cells, every_size: true)
  claim filled == usual or gaps(order, filled) < gaps(order, usual)
}

fn balanced_by_flow(order: Order, old_cells: Table, every_size: Bool) -> Table? {
  proved require fits(order, old_cells)
  claim if result is some(cells) { balances(order, cells) }

  cells = shift_pieces(order, within_shares(order, old_cells), every_size) catch TooLarge(_) {
    return none
  }

  if is_balanced(order, cells) { cells } else { none }
}

// Moves any cell that isn't its share rounded up or down to the nearer of those.
fn within_shares(order: Order, take cells: Table) -> Table {
  proved require fits(order, cells)
  claim never panics
  claim fits(order, result)

  for color, quantity in order.quantities {
    for size in 0..order.ratios.size {
      allowed = share(order, quantity, size)
      cells[color][size] = cells[color][size].clamp(allowed.low, allowed.high)
    }
  }

  cells
}

// Rounds up each cell whose share is under one piece.
fn without_gaps(order: Order, take cells: Table) -> Table {
  proved require fits(order, cells)
  claim never panics
  claim fits(order, result)

  for color, quantity in order.quantities {
    for size in 0..order.ratios.size {
      allowed = share(order, quantity, size)
      if allowed.low == 0 { cells[color][size] = allowed.high }
    }
  }

  cells
}

// A cell that could be rounded the other way, and the edge whose flow says that it should be.
data Flip { color: Size, size: Size, pieces: factory.Pieces, edge: Size }

spec fn is_in_range(flip: Flip, order: Order, network: Network) -> Bool {
  flip.color < order.colors.size and flip.size < order.sizes.size and flip.edge < network.edges.size
}

fn shift_pieces(order: Order, old_cells: Table, every_size: Bool = false) -> Table {
  proved require fits(order, old_cells)

  var cells = if every_size { without_gaps(order, old_cells) } else { old_cells }
  var network = Network()
  color_nodes = order.quantities.map(_ => network.add_node())
  size_nodes = order.ratios.map(_ => network.add_node())
  pool = network.add_node()

  var flips = List<Flip>()
  for color, quantity in order.quantities {
    invariant every flip in flips { is_in_range(flip, order, network) }

    network.add_spare(color_nodes[color], quantity - color_total(cells, color))
    for size in 0..order.ratios.size {
      allowed = share(order, quantity, size)
      if allowed.low == allowed.high { continue }
      (pieces, from, to) = if cells[color][size] == allowed.low {
        (allowed.high, color_nodes[color], size_nodes[size])
      } else {
        (allowed.low, size_nodes[size], color_nodes[color])
      }

      edge = if every_size and pieces == 0 {
        network.add_costly_edge(from, to, gap_cost(order, quantity, size, old_cells[color][size]))
      } else {
        network.add_edge(from, to, cost: flip_cost(order, quantity, size, pieces))
      }

      flips.push(Flip { color, size, pieces, edge })
    }
  }

  // Each size aims for its share rounded down. The pieces that this leaves over have to reach the
  // pool, and a size whose share has a fraction can hold one of them.
  var left_over = order.total_pieces
  for size, node in size_nodes {
    invariant left_over * order.ratio_total >= order.total_pieces * order.ratios[size..].sum()

    allowed = share(order, order.total_pieces, size)
    network.add_spare(node, size_total(cells, size) - allowed.low)
    if allowed.low < allowed.high { _ = network.add_edge(node, pool) }
    left_over -= allowed.low
  }

  network.add_spare(pool, -left_over)
  flows = network.cheapest_flows()
  for flip in flips {
    if flows[flip.edge] == 1 { cells[flip.color][flip.size] = flip.pieces }
  }

  cells
}

// The cost of changing a cell to `pieces`. The fixed part makes the flow change the fewest cells,
// and the rest breaks ties by how far the changed cells end up from their exact shares. Two flows
// differ by cycles that flip at most two cells of any color or size, so the distances never add up
// to the cost of one more change.
fn flip_cost(order: Order, quantity: Int, size: Size, pieces: Int) -> u32 {
  proved require size < order.ratios.size and is_rounded_share(order, quantity, size, pieces)
  claim never panics

  // A distance is under one piece, and the fixed part is worth that for each cell of a cycle.
  spec longest_cycle = 2 * min(order.quantities.size, order.ratios.size)
  claim if succeeds {
    longest_cycle * steps_per_piece <= result < (longest_cycle + 1) * steps_per_piece
  }

  scaled_distance = (i128(pieces) * order.ratio_total - i128(quantity) * order.ratios[size]).abs()
  fixed = 2 * min(order.quantities.size, order.ratios.size) * steps_per_piece
  u32.of(fixed + scaled_distance * steps_per_piece / order.ratio_total) else fail TooLarge {}
}

// The cost of emptying a cell whose share is under one piece. The fixed part is more than a whole
// cycle of flips can cost, so the flow leaves the fewest gaps. Besides that, emptying the cell is a
// change if the old table had a piece there, and undoes one if it didn't.
fn gap_cost(order: Order, quantity: Int, size: Size, old_pieces: Int) -> i128 {
  proved require size < order.ratios.size, not order.quantities.is_empty()
  proved require is_rounded_share(order, quantity, size, 0),
    is_rounded_share(order, quantity, size, 1)
  claim never panics
  claim if succeeds { result > 0 }

  longest_cycle = 2 * i128(min(order.quantities.size, order.ratios.size))
  fixed = longest_cycle * (longest_cycle + 1) * steps_per_piece
  if old_pieces == 0 {
    fixed - flip_cost(order, quantity, size, 1)
  } else {
    fixed + flip_cost(order, quantity, size, 0)
  }
}
