// The new rounding, which shifts spare pieces around the old table until it balances.
//
// Mending one total can break another, so the shifts are found together, as a flow of pieces
// through a network with a node for each color and each size. A piece that flows from a color to a
// size is added to their cell, and one that flows the other way is taken out of it. One more node,
// the pool, lets each size's total settle on its share rounded either way.
//
// The exact shares are such a flow in fractions of a piece. The capacities are whole numbers, so
// there's always a flow in whole pieces too.
import graph
import ./factory { Table }
import ./order { Order }
import ./rules { balances, color_total, fits, is_balanced, share, size_total }

// Distances from an exact share are compared in thousandths of a piece.
const steps_per_piece = 1000

// Returns the balanced table that's the fewest added or removed pieces away from the old one.
pub fn rebalance(order: Order, old_cells: Table) -> Table {
  require fits(order, old_cells)
  claim balances(order, result)
  claim if balances(order, old_cells) { result == old_cells }

  // The factory makes as many pieces as the buyer ordered, and none in a size that isn't wanted.
  claim result.sum(row => row.sum()) == order.quantities.sum()
  claim every row in result {
    every size, ratio in order.ratios {
      if ratio == 0 { row[size] == 0 }
    }
  }

  if is_balanced(order, old_cells) { return old_cells }
  cells = shift_pieces(order, within_shares(order, old_cells))
  if not is_balanced(order, cells) { panic("every order has a balanced table") }
  cells
}

// Moves any cell that isn't its share rounded up or down to the nearer of those.
fn within_shares(order: Order, take cells: Table) -> Table {
  for color, quantity in order.quantities {
    for size in 0..order.ratios.size {
      allowed = share(order, quantity, size)
      cells[color][size] = cells[color][size].clamp(allowed.low, allowed.high)
    }
  }

  cells
}

// A cell that could be rounded the other way, and the edge whose flow says that it should be.
data Flip { color: Size, size: Size, pieces: factory.Pieces, edge: Size }

fn shift_pieces(order: Order, take cells: Table) -> Table {
  var network = Network {}
  color_nodes = order.quantities.map(_ => network.add_node())
  size_nodes = order.ratios.map(_ => network.add_node())
  pool = network.add_node()

  var flips = List<Flip>()
  for color, quantity in order.quantities {
    network.add_spare(color_nodes[color], quantity - color_total(cells, color))
    for size in 0..order.ratios.size {
      allowed = share(order, quantity, size)
      if allowed.low == allowed.high { continue }
      (pieces, from, to) = if cells[color][size] == allowed.low {
        (allowed.high, color_nodes[color], size_nodes[size])
      } else {
        (allowed.low, size_nodes[size], color_nodes[color])
      }

      edge = network.add_edge(from, to, cost: flip_cost(order, quantity, size, pieces))
      flips.push(Flip { color, size, pieces, edge })
    }
  }

  // Each size aims for its share rounded down. The pieces that this leaves over have to reach the
  // pool, and a size whose share has a fraction can hold one of them.
  var left_over = order.total_pieces
  for size, node in size_nodes {
    allowed = share(order, order.total_pieces, size)
    network.add_spare(node, size_total(cells, size) - allowed.low)
    if allowed.low < allowed.high { _ = network.add_edge(node, pool) }
    left_over -= allowed.low
  }

  network.add_spare(pool, -left_over)
  flows = network.cheapest_flows()
  for flip in flips {
    if flows[flip.edge] == 1 { cells[flip.color][flip.size] = flip.pieces }
  }

  cells
}

// The cost of changing a cell to `pieces`. The fixed part makes the flow change the fewest cells,
// and the rest breaks ties by how far the changed cells end up from their exact shares. Two flows
// differ by cycles that flip at most two cells of any color or size, so the distances never add up
// to the cost of one more change.
fn flip_cost(order: Order, quantity: Int, size: Size, pieces: Int) -> u32 {
  scaled_distance = (i128(pieces) * order.ratio_total - i128(quantity) * order.ratios[size]).abs()
  fixed = 2 * min(order.quantities.size, order.ratios.size) * steps_per_piece
  u32(fixed + scaled_distance * steps_per_piece / order.ratio_total)
}

const source = 0
const sink = 1

type Network {
  node_count: Size = 2,  // The source and the sink are always there.
  edges: List<(Int, Int)> = [],
  capacities: List<u32> = [],
  costs: List<u32> = [],
}

fn Network.add_node(edit self) -> Size {
  @node_count += 1
  @node_count - 1
}

// Returns the edge's number.
fn Network.add_edge(edit self, from: Size, to: Size, capacity: u32 = 1, cost: u32 = 0) -> Size {
  @edges.push((from, to))
  @capacities.push(capacity)
  @costs.push(cost)
  @edges.size - 1
}

// Gives a node pieces that it has to pass on, or if `count` is negative, a need for that many.
fn Network.add_spare(edit self, node: Size, count: i128) {
  if count > 0 { _ = @add_edge(source, node, capacity: u32(count)) }
  if count < 0 { _ = @add_edge(node, sink, capacity: u32(-count)) }
}

// Returns how many pieces each edge carries, when the spare ones meet the needs at the least cost.
fn Network.cheapest_flows(self) -> List<u32> {
  network =
    graph.Network.from_edges(@node_count, @edges) else panic("the table has fewer than 2^30 cells")
  network.min_cost_flow(source, sink, @capacities, @costs, Int.max_value()).edge_flows
}
