import ./boats
import ./model { every_order }
import ./reader
import ./routing
import ./wiring { connect }

// Counts crossings the slow way: it lists a side's wires from the top, each by the joint that it
// leads to, and counts the pairs that are out of order.
fn count_crossings(wiring: Wiring, box: OpenBox) -> Int {
  var total = 0
  for side in [box.left, box.right] {
    targets = side.flat_map(part => {
      joints = wiring.ends_of(part).filter_map(end => box.joints.find_where(j => j.ends.has(end)))
      if part is :cable(_) { joints.sorted() } else { joints }
    })

    for at, target in targets { total += targets[..at].count(above => above > target) }
  }

  total
}

test "wires pass straight through a junction box, and go straight to a switch" {
  wiring = connect(routing.route(reader.read("""
    box panel junction cabin
    supply in panel
    cable A from panel to junction
    cable B from junction to cabin
    switch first in panel
    switch second in cabin
    lamp hall in panel by first second
    """)))
  for box in wiring.boxes[1..] {
    expect count_crossings(wiring, box) > 0
    expect count_crossings(wiring, untangle(wiring, box)) == 0
  }
}

test "sorting keeps every joint, and adds no crossings" (seed: u32) {
  wiring = connect(routing.route(boats.random_boat(seed, max_lamps: 3, max_switches: 4)))
  for box in wiring.boxes {
    sorted = untangle(wiring, box)
    expect sorted.joints.sorted_by(joint => joint.net.rank()) == box.joints
    expect sorted.left.all(part => part is :cable(_))
    expect count_crossings(wiring, sorted) <= count_crossings(wiring, box)
  }
}

test "sorting removes most crossings" {
  var before = 0, after = 0
  for seed in u32(0)..40 {
    wiring = connect(routing.route(boats.random_boat(seed, max_lamps: 3, max_switches: 4)))
    before += wiring.boxes.sum(box => count_crossings(wiring, box))
    after += wiring.boxes.sum(box => count_crossings(wiring, untangle(wiring, box)))
  }

  expect after * 2 < before
}

fn fewest_crossings(wiring: Wiring, box: OpenBox) -> Int {
  var fewest = count_crossings(wiring, box)
  for parts in every_order(box.left + box.right) {
    for split in 0..=parts.size {
      if parts[..split].any(part => part is :device(_)) { break }
      for joints in every_order(box.joints) {
        candidate = OpenBox { left: parts[..split], right: parts[split..], joints }
        fewest = min(fewest, count_crossings(wiring, candidate))
      }
    }
  }

  fewest
}

test "these small boxes get the fewest crossings that are possible" {
  for seed in u32(0)..40 {
    wiring = connect(routing.route(boats.random_boat(seed, max_lamps: 2, max_switches: 3)))
    for box in wiring.boxes {
      if box.joints.size > 5 or box.left.size + box.right.size > 4 { continue }
      expect count_crossings(wiring, untangle(wiring, box)) == fewest_crossings(wiring, box)
    }
  }
}
