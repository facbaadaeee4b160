// The orders in which a lamp's switches can be chained.
import graph
import ./plan { Switch }

// Every order is tried for up to this many switches, which is 120 orders.
pub const max_permuted_switches = 5

pub fn permutations(switches: [Switch]) -> List<List<Switch>> {
  if switches.is_empty() { return [[]] }
  var orders = List<List<Switch>>()
  for at, first in switches {
    for rest in permutations(switches[..at] + switches[at + 1..]) { orders.push([first] + rest) }
  }

  orders
}

// The chain that begins at `first`, and always goes on to the nearest switch that's left.
pub fn nearest_first(
  switches: [Switch],
  distances: [graph.ShortestPaths],
  first: Int,
) -> List<Switch> {
  var left = List.filled_by(switches.size, at => at)
  var chain = List<Switch>()
  var at = left.remove(first)
  loop {
    chain.push(switches[at])
    nearest = left.find_min_by(other => {
      distances[at].cost(switches[other].box) else panic("the supply reaches every switch")
    }) else return chain

    at = left.remove(nearest)
  }
}

// An order that's as good as any from `first` to `last`, where no ring lies between the switches.
// `trails` has the cables from the first switch to each. The tour finishes each branch before the
// next, and leaves the branch to the last switch until the end. So its links pass once through each
// cable on the way there, and twice through the rest, and no order can do with less in any cable.
pub fn tour(switches: [Switch], trails: [List<u32>], first: Int, last: Int) -> List<Switch> {
  spine = Set.of(trails[last])
  between = List
    .filled_by(switches.size, at => at)
    .filter(at => at != first and at != last)
    .sorted_by(at => trails[at].map(cable => (spine.has(cable), cable)))
  ([first] + between + [last]).map(at => switches[at])
}
