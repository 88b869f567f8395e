// The new rounding, which shifts spare pieces around the old table until it balances.
//
// Mending one total can break another, so the shifts are found together, as a flow of pieces
// through a network with a node for each color and each size. A piece that flows from a color to a
// size is added to their cell, and one that flows the other way is taken out of it. One more node,
// the pool, lets each size's total settle on its share rounded either way.
//
// The exact shares are such a flow in fractions of a piece. The capacities are whole numbers, so
// there's always a flow in whole pieces too. Nothing is proved about the flow that the library
// finds, so its table is checked, and fallback.stet makes one if that doesn't balance.
//
// To give each color every size, a second flow starts from a table with no gaps. It may take a
// piece back out and so leave one, but that costs more than any other changes that would do
// instead.
import graph
import ./fallback
import ./network { Network, TooLarge }
import ./order { Order }
import ./pieces { Pieces, Table }
import ./rules {
  Share, balances, color_total, count_gaps, fits, gaps, is_balanced, is_rounded_share, share,
  size_total,
}

// Distances from an exact share are compared in thousandths of a piece.
const steps_per_piece = 1000

// Returns the balanced table that's the fewest added or removed pieces away from the old one.
// With `every_size`, it chooses among those with the fewest gaps, unless the old table is kept.
// That they're the fewest is only tested, and needn't be so of a fallback.
pub fn rebalance(order: Order, old_cells: Table, every_size: Bool = false) -> Table {
  require fits(order, old_cells)
  claim balances(order, result)
  claim if balances(order, old_cells) { result == old_cells }

  // The factory makes as many pieces as the buyer ordered, and none in a size that isn't wanted.
  claim result.sum(row => row.sum()) == order.quantities.sum()
  claim every row in result {
    every size, ratio in order.ratios {
      if ratio == 0 { row[size] == 0 }
    }
  }

  // Every order gets a table. The exceptions are the insides of the library's min_cost_flow.
  claim succeeds
  claim never panics except [
    graph.to_potential,
    graph.Network.edge_of_arc,
    graph.ResidualNetwork.of,
    graph.ResidualNetwork.levels,
    graph.ResidualNetwork.push,
    graph.ResidualNetwork.push_flow,
    graph.ResidualNetwork.send_round,
  ]

  if is_balanced(order, old_cells) { return old_cells }
  usual = balanced_by_flow(order, old_cells, every_size: false) else fallback.balanced_table(order)
  if not every_size or count_gaps(order, usual) == 0 { return usual }
  filled = balanced_by_flow(order, old_cells, every_size: true) else return usual
  if count_gaps(order, filled) < count_gaps(order, usual) { filled } else { usual }
}

// Asking for every size never leaves more gaps, and only changes the table if that leaves fewer.
pub proof fn every_size_only_fills_gaps(order: Order, old_cells: Table) {
  require fits(order, old_cells)

  spec usual = rebalance(order, old_cells)
  spec filled = rebalance(order, old_cells, every_size: true)
  claim filled == usual or gaps(order, filled) < gaps(order, usual)
}

fn balanced_by_flow(order: Order, old_cells: Table, every_size: Bool) -> Table? {
  proved require fits(order, old_cells)
  claim if result is some(cells) { balances(order, cells) }

  cells = shift_pieces(order, old_cells, every_size) catch TooLarge(_) { return none }
  if is_balanced(order, cells) { cells } else { none }
}

// A cell starts with `start` pieces, and the flow may flip it to `other` for `cost`. The two are
// the same if the cell's share is a whole number.
data Choice { start: Pieces, other: Pieces, cost: i128 } where cost >= 0

// A row for each color, and in it a choice for each size.
type Choices = List<List<Choice>>

spec fn has_every_cell(choices: Choices, order: Order) -> Bool {
  choices.size == order.colors.size and every row in choices { row.size == order.sizes.size }
}

data Nodes { colors: List<Size>, sizes: List<Size>, pool: Size }

// A cell that could be rounded the other way, and the edge whose flow says that it should be.
data Flip { color: Size, size: Size, pieces: Pieces, edge: Size }

spec fn is_in_range(flip: Flip, order: Order, edge_count: Int) -> Bool {
  flip.color < order.colors.size and flip.size < order.sizes.size and flip.edge < edge_count
}

// The order in which edges are added decides which of two equally good tables the flow gives.
fn shift_pieces(order: Order, old_cells: Table, every_size: Bool = false) -> Table {
  proved require fits(order, old_cells)

  choices = choices_for(order, old_cells, every_size)
  start = choices.map(row => row.map(choice => choice.start))
  var network = Network()
  nodes = add_nodes(edit network, order)
  flips = add_cell_edges(edit network, nodes, order, start, choices)
  add_size_edges(edit network, nodes, order, start)
  flipped(start, flips, network.cheapest_flows())
}

fn choices_for(order: Order, old_cells: Table, every_size: Bool) -> Choices {
  proved require fits(order, old_cells)
  claim never panics
  claim if succeeds { has_every_cell(result, order) }

  List.filled_by(order.colors.size, color => List.filled_by(order.sizes.size, size => {
    choice_for(order, order.quantities[color], size, old_cells[color][size], every_size)
  }))
}

// A cell starts at whichever rounding of its share is nearer to the old table's. But with
// `every_size`, one that could be a gap starts with a piece.
fn choice_for(
  order: Order,
  quantity: Pieces,
  size: Size,
  old_pieces: Pieces,
  every_size: Bool,
) -> Choice {
  proved require size < order.ratios.size, not order.quantities.is_empty()
  claim never panics
  claim if succeeds {
    is_rounded_share(order, quantity, size, result.start)
      and is_rounded_share(order, quantity, size, result.other)
  }

  Share { low, high } = share(order, quantity, size)
  if low == high { return Choice { start: low, other: low, cost: 0 } }
  if every_size and low == 0 {
    return Choice { start: 1, other: 0, cost: gap_cost(order, quantity, size, old_pieces) }
  }

  (start, other) = if old_pieces <= low { (low, high) } else { (high, low) }
  Choice { start, other, cost: flip_cost(order, quantity, size, other) }
}

fn add_nodes(edit network: Network, order: Order) -> Nodes {
  claim if succeeds {
    result.colors.size == order.colors.size and result.sizes.size == order.sizes.size
  }

  Nodes {
    colors: order.colors.map(_ => network.add_node()),
    sizes: order.sizes.map(_ => network.add_node()),
    pool: network.add_node(),
  }
}

// Gives each color the pieces that it has yet to place, and an edge for each cell that can flip. It
// takes the choices so that their memory is free again before the flow is found.
fn add_cell_edges(
  edit network: Network,
  nodes: Nodes,
  order: Order,
  start: Table,
  take choices: Choices,
) -> List<Flip> {
  proved require nodes.colors.size == order.colors.size, nodes.sizes.size == order.sizes.size
  proved require fits(order, start), has_every_cell(choices, order)
  claim if succeeds {
    every flip in result { is_in_range(flip, order, network.edges.size) }
  }

  var flips = List<Flip>()
  for color, node in nodes.colors {
    invariant every flip in flips { is_in_range(flip, order, network.edges.size) }

    network.add_spare(node, order.quantities[color] - color_total(start, color))
    for size, choice in choices[color] {
      if choice.other == choice.start { continue }
      edge = if choice.other > choice.start {
        network.add_costly_edge(node, nodes.sizes[size], choice.cost)
      } else {
        network.add_costly_edge(nodes.sizes[size], node, choice.cost)
      }

      flips.push(Flip { color, size, pieces: choice.other, edge })
    }
  }

  flips
}

// Each size aims for its share rounded down. The pieces that this leaves over have to reach the
// pool, and a size whose share has a fraction can hold one of them.
fn add_size_edges(edit network: Network, nodes: Nodes, order: Order, start: Table) {
  proved require nodes.sizes.size == order.sizes.size, fits(order, start)

  var left_over = order.total_pieces
  for size, node in nodes.sizes {
    invariant left_over * order.ratio_total >= order.total_pieces * order.ratios[size..].sum()

    allowed = share(order, order.total_pieces, size)
    network.add_spare(node, size_total(start, size) - allowed.low)
    if allowed.low < allowed.high { _ = network.add_edge(node, nodes.pool) }
    left_over -= allowed.low
  }

  network.add_spare(nodes.pool, -left_over)
}

// Flips each cell whose edge carries a piece.
fn flipped(take cells: Table, flips: [Flip], flows: [u32]) -> Table {
  for flip in flips {
    if flows[flip.edge] == 1 { cells[flip.color][flip.size] = flip.pieces }
  }

  cells
}

// Two flows differ by cycles that flip at most two cells of any color or size. Returns the most
// cells that such a cycle can flip.
fn longest_cycle(order: Order) -> Int { 2 * min(order.quantities.size, order.ratios.size) }

// The cost of changing a cell to `pieces`. The fixed part makes the flow change the fewest cells,
// and the rest breaks ties by how far the changed cells end up from their exact shares. The
// distances in a cycle never add up to the cost of one more change.
fn flip_cost(order: Order, quantity: Int, size: Size, pieces: Int) -> u32 {
  proved require size < order.ratios.size and is_rounded_share(order, quantity, size, pieces)
  claim never panics

  // A distance is under one piece, and the fixed part is worth that for each cell of a cycle.
  spec cycle_cells = 2 * min(order.quantities.size, order.ratios.size)
  claim if succeeds {
    cycle_cells * steps_per_piece <= result < (cycle_cells + 1) * steps_per_piece
  }

  scaled_distance = (i128(pieces) * order.ratio_total - i128(quantity) * order.ratios[size]).abs()
  fixed = longest_cycle(order) * steps_per_piece
  u32.of(fixed + scaled_distance * steps_per_piece / order.ratio_total) else fail TooLarge {}
}

// The cost of emptying a cell whose share is under one piece. The fixed part is more than a whole
// cycle of flips can cost, so the flow leaves the fewest gaps. Besides that, emptying the cell is a
// change if the old table had a piece there, and undoes one if it didn't.
fn gap_cost(order: Order, quantity: Int, size: Size, old_pieces: Int) -> i128 {
  proved require size < order.ratios.size, not order.quantities.is_empty()
  proved require is_rounded_share(order, quantity, size, 0),
    is_rounded_share(order, quantity, size, 1)
  claim never panics
  claim if succeeds { result > 0 }

  cycle_cells = i128(longest_cycle(order))
  fixed = cycle_cells * (cycle_cells + 1) * steps_per_piece
  if old_pieces == 0 {
    fixed - flip_cost(order, quantity, size, 1)
  } else {
    fixed + flip_cost(order, quantity, size, 0)
  }
}
