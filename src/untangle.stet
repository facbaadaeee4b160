// Sorts what's in a box so that few of its wires cross.
//
// Each wire runs from a part at one side to a joint in the middle. A cable may enter at either side
// and fan its cores out in any order. A device stays on the right, with its terminals in order.
import random
import ./wiring { OpenBox, Part, Side, Wiring }

// `part` and `joint` are positions in the box as it was given. `row` is a terminal's position on
// its device. A cable's cores all have row 0, since they never have to cross each other.
data Wire { part: Int, row: Int, joint: Int }

// Where a wire ends. Heights only matter for their order.
data Spot { side: Side, height: (Int, Int) }

// How many wires cross if one thing is put above another, given where the wires of each lead.
fn crossings_between(upper: [Spot], lower: [Spot]) -> Int {
  upper.sum(a => lower.count(b => a.side == b.side and a.height > b.height))
}

// The place in a column where an item's wires cross the fewest others, and how many they cross.
fn best_place(item: Int, column: [Int], spots: [List<Spot>]) -> (Int, Int) {
  var crossings = column.sum(other => crossings_between(spots[item], spots[other]))
  var best = (0, crossings)
  for at, other in column {
    crossings += crossings_between(spots[other], spots[item])
      - crossings_between(spots[item], spots[other])
    if crossings < best.1 { best = (at + 1, crossings) }
  }

  best
}

// The parts and the joints of each column, from top to bottom.
data Order { left: List<Int>, right: List<Int>, joints: List<Int> }

type Tangle { parts: List<Part>, wires: List<Wire> }

fn Tangle.new(wiring: Wiring, box: OpenBox) -> Tangle {
  joint_of = box.joint_of_each_end()
  parts = box.left + box.right
  var wires = List<Wire>()
  for at, part in parts {
    for row, end in wiring.ends_of(part) {
      wires.push(Wire {
        part: at,
        row: if part is :cable(_) { 0 } else { row },
        joint: joint_of[end],
      })
    }
  }

  Tangle { parts, wires }
}

// For each joint, where its wires lead.
fn Tangle.spots_of_joints(self, order: Order) -> List<List<Spot>> {
  var places = List.filled(@parts.size, (Side.left, 0))
  for rank, part in order.left { places[part] = (:left, rank) }
  for rank, part in order.right { places[part] = (:right, rank) }

  var spots = List.filled(order.joints.size, List<Spot>())
  for wire in @wires {
    (side, rank) = places[wire.part]
    spots[wire.joint].push(Spot { side, height: (rank, wire.row) })
  }

  spots
}

// For each part, where its wires lead. Parts are only compared within one side.
fn Tangle.spots_of_parts(self, order: Order) -> List<List<Spot>> {
  var ranks = List.filled(order.joints.size, 0)
  for rank, joint in order.joints { ranks[joint] = rank }

  var spots = List.filled(@parts.size, List<Spot>())
  for wire in @wires {
    spots[wire.part].push(Spot { side: :left, height: (ranks[wire.joint], 0) })
  }

  spots
}

fn Tangle.crossings(self, order: Order) -> Int {
  spots = @spots_of_joints(order)
  var total = 0
  for at, upper in order.joints {
    total += order.joints[at + 1..].sum(lower => crossings_between(spots[upper], spots[lower]))
  }

  total
}

fn Tangle.sift_joints(self, edit order: Order) {
  spots = @spots_of_joints(order)
  for joint in 0..spots.size {
    order.joints.retain(other => other != joint)
    order.joints.insert(best_place(joint, order.joints, spots).0, joint)
  }
}

fn Tangle.sift_parts(self, edit order: Order) {
  spots = @spots_of_parts(order)
  for part in 0..@parts.size {
    order.left.retain(other => other != part)
    order.right.retain(other => other != part)
    (left_at, left_crossings) = best_place(part, order.left, spots)
    (right_at, right_crossings) = best_place(part, order.right, spots)
    if @parts[part] is :cable(_) and left_crossings <= right_crossings {
      order.left.insert(left_at, part)
    } else {
      order.right.insert(right_at, part)
    }
  }
}

// Moves each joint and each part to its best place in turn, for as long as that helps.
fn Tangle.sift(self, take order: Order) -> Order {
  loop {
    before = @crossings(order)
    @sift_joints(edit order)
    @sift_parts(edit order)
    if @crossings(order) >= before { return order }
  }
}

// Less is better. After crossings, it counts joints whose wires all turn back to one side, and then
// the wires at the fuller side, which set the height of the box.
fn Tangle.untidiness(self, order: Order) -> (Int, Int, Int) {
  spots = @spots_of_joints(order)
  turns = spots.count(ends => ends.all(end => end.side == ends[0].side))
  on_left = spots.sum(ends => ends.count(end => end.side == :left))
  (@crossings(order), turns, max(on_left, @wires.size - on_left))
}

fn Tangle.shuffle(self, edit order: Order, edit rng: random.Rng) {
  var parts = order.left + order.right
  rng.shuffle(edit parts)
  rng.shuffle(edit order.joints)
  order.left.clear()
  order.right.clear()
  for part in parts {
    is_left = @parts[part] is :cable(_) and rng.chance(0.5)
    if is_left { order.left.push(part) } else { order.right.push(part) }
  }
}

// Sifting can get stuck, so it's also started from this many shuffled orders.
const shuffled_starts = 24

pub fn untangle(wiring: Wiring, box: OpenBox) -> OpenBox {
  tangle = Tangle(wiring, box)
  var start = Order {
    left: List.filled_by(box.left.size, at => at),
    right: List.filled_by(box.right.size, at => box.left.size + at),
    joints: List.filled_by(box.joints.size, at => at),
  }

  var best = start, rng = random.new(1)
  for _ in 0..=shuffled_starts {
    sifted = tangle.sift(start)
    if tangle.untidiness(sifted) < tangle.untidiness(best) { best = sifted }
    tangle.shuffle(edit start, edit rng)
  }

  OpenBox {
    left: best.left.map(at => tangle.parts[at]),
    right: best.right.map(at => tangle.parts[at]),
    joints: best.joints.map(at => box.joints[at]),
  }
}
