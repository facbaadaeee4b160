// Works out a plan's wiring, and inspects it before anyone sees it.
import graph
import ./circuit { Net }
import ./plan { Plan }
import ./routing
import ./untangle { untangle }
import ./wiring { End, OpenBox, Part, Wiring, connect }

pub fn design(plan: Plan) -> Wiring {
  claim is_sound(result)

  var wiring = connect(routing.route(plan))
  wiring.boxes = wiring.boxes.map(box => untangle(wiring, box))
  if not is_sound(wiring) {
    panic("the wiring that was worked out failed its inspection")
  }

  wiring
}

// Whether two ends are connected exactly when they belong to the same net. That's what carries the
// rules in current.stet, which are about nets, over to the real wires.
fn is_sound(wiring: Wiring) -> Bool {
  for id, parts in wiring.parts_by_box() {
    if not is_box_sound(wiring, wiring.boxes[id], parts) { return false }
  }

  is_each_net_in_one_piece(wiring)
}

// Each end in the box is in one joint, along with at least one other end, and only its own net.
fn is_box_sound(wiring: Wiring, box: OpenBox, parts: [Part]) -> Bool {
  ends = parts.flat_map(part => wiring.ends_of(part))
  has_each_once(box.left + box.right, parts)
    and has_each_once(box.joints.flat_map(joint => joint.ends), ends)
    and box.joints.all(joint => {
      joint.ends.size >= 2 and joint.ends.all(end => wiring.net_at(end) == joint.net)
    })
}

fn has_each_once<T: Key + Copy + Owned>(items: [T], expected: [T]) -> Bool {
  items.size == expected.size and Set.of(items) == Set.of(expected)
}

// A core is in a joint at each end of its cable, and so connects the two.
fn is_each_net_in_one_piece(wiring: Wiring) -> Bool {
  joints = wiring.boxes.flat_map(box => box.joints)
  var pieces = graph.UnionFind(), first_joint = Map<End, Size>()
  for at, joint in joints {
    for end in joint.ends { _ = pieces.union(at, first_joint.get_or_insert(end, at)) }
  }

  var piece_of = Map<Net, Size>()
  for at, joint in joints {
    piece = pieces.find(at)
    if piece_of.get_or_insert(joint.net, piece) != piece { return false }
  }

  true
}
