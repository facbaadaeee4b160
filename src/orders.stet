// The orders in which a lamp's switches can be chained.
import graph
import ./plan { Switch }

// Every order is tried for up to this many switches, which is 120 orders.
pub const max_permuted_switches = 5

pub fn permutations(switches: [Switch]) -> List<List<Switch>> {
  if switches.is_empty() { return [[]] }
  var orders = List<List<Switch>>()
  for at, first in switches {
    for rest in permutations(switches[..at] + switches[at + 1..]) { orders.push([first] + rest) }
  }

  orders
}

// The chain that begins at `first`, and always goes on to the nearest switch that's left.
pub fn nearest_first(
  switches: [Switch],
  distances: [graph.ShortestPaths],
  first: Int,
) -> List<Switch> {
  var left = List.filled_by(switches.size, at => at)
  var chain = List<Switch>()
  var at = left.remove(first)
  loop {
    chain.push(switches[at])
    nearest = left.find_min_by(other => {
      distances[at].cost(switches[other].box) else panic("the supply reaches every switch")
    }) else return chain

    at = left.remove(nearest)
  }
}
