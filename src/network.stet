// A network in which some nodes have units to spare and others need them. The graph library finds
// the cheapest way for the units to flow.
import graph

// The library's networks have up to 2^30 nodes and edges, and 32-bit capacities and costs.
pub data TooLarge {}

const source = 0
const sink = 1
const max_nodes = 1 << 30
const max_capacity = Int(u32.max_value())
const max_cost = u32.max_value()

pub type Network {
  node_count: Size = 2,  // The source and the sink are always there.
  pub readonly edges: List<(Int, Int)> = [],
  capacities: List<u32> = [],
  costs: List<u32> = [],
}
  claim @node_count >= 2 and @capacities.size == @edges.size and @costs.size == @edges.size

pub fn Network.new() -> Network { Network {} }

pub fn Network.add_node(edit self) -> Size {
  if @node_count >= max_nodes { fail TooLarge {} }
  @node_count += 1
  @node_count - 1
}

// Returns the edge's number.
pub fn Network.add_edge(edit self, from: Size, to: Size, capacity: u32 = 1, cost: u32 = 0) -> Size {
  @edges.push((from, to))
  @capacities.push(capacity)
  @costs.push(cost)
  @edges.size - 1
}

// Adds an edge for one unit, as several in a row if one can't hold the cost. Returns the last.
pub fn Network.add_costly_edge(edit self, from: Size, to: Size, cost: i128) -> Size {
  proved require cost >= 0

  var start = from, left = cost
  while left > max_cost {
    end = @add_node()
    _ = @add_edge(start, end, cost: max_cost)
    start = end
    left -= max_cost
  }

  @add_edge(start, to, cost: u32(left))
}

// Gives a node units that it has to pass on, or if `count` is negative, a need for that many.
pub fn Network.add_spare(edit self, node: Size, count: i128) {
  if count < -max_capacity or count > max_capacity { fail TooLarge {} }
  if count > 0 { _ = @add_edge(source, node, capacity: u32(count)) }
  if count < 0 { _ = @add_edge(node, sink, capacity: u32(-count)) }
}

// Returns how many units each edge carries, when the spare ones meet the needs at the least cost.
pub fn Network.cheapest_flows(self) -> List<u32> {
  network = graph.Network.from_edges(@node_count, @edges) else fail TooLarge {}
  network.min_cost_flow(source, sink, @capacities, @costs, Int.max_value()).edge_flows
}
