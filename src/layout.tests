import ./boats
import ./design { design }

// Each span is a top and a height.
fn is_stacked(spans: [(Int, Int)], room: Int) -> Bool {
  var bottom = 0
  for (top, height) in spans {
    if top < bottom { return false }
    bottom = top + height
  }

  bottom <= room
}

test "items that wish for one place share it evenly" {
  expect settle([40, 40], [20, 20], 100) == [30, 50]
  expect settle([-5, 95], [20, 20], 100) == [0, 80]
}

test "nothing overlaps or leaves its box, and each wire has its own hole" (seed: u32) {
  wiring = design(boats.random_boat(seed, max_lamps: 3, max_switches: 4))
  for box in wiring.boxes {
    layout = lay_out(wiring, box)
    expect is_stacked(layout.joints.map(joint => (joint.top, joint.height())), layout.height)
    for side in Side.all {
      parts = layout.parts.filter(part => part.side == side)
      expect is_stacked(parts.map(part => (part.top, part.height())), layout.height)
    }

    for at, joint in layout.joints {
      expect Set.of(joint.wires.map(wire => wire.end)) == Set.of(box.joints[at].ends)
      expect Set.of(joint.wires.map(wire => (wire.side, wire.row))).size == joint.wires.size
      expect joint.wires.all(wire => wire.row < joint.rows())
    }
  }
}
