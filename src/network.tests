test "a network that's too large for the library is refused, and not cut down" {
  var network = Network()
  expect network.add_spare(source, 1 << 32) fails TooLarge {}
}

test "an edge's cost can be past 32 bits" {
  (cost, other_cost) = each((1 << 32, (1 << 32) - 1), (3 << 32, 2 << 32), ((3 << 32) + 1, 3 << 32))
  var network = Network()
  start = network.add_node()
  network.add_spare(start, 1)
  dearer = network.add_costly_edge(start, sink, cost)
  cheaper = network.add_costly_edge(start, sink, other_cost)
  flows = network.cheapest_flows()
  expect flows[dearer] == 0 and flows[cheaper] == 1
}
