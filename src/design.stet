// Works out a plan's wiring, and inspects it before anyone sees it.
import graph
import ./circuit { Net, Pin, Place }
import ./fill { Core }
import ./plan { BoxId, Plan }
import ./routing
import ./untangle { untangle }
import ./wiring { Device, End, Joint, OpenBox, Part, Wiring, connect }

pub fn design(plan: Plan) -> Wiring {
  claim is_same_boat(plan, result.plan) and is_sound(result)
  claim is_faithful(result)
  claim joins_second_returns(result)
  claim result.is_sized_as_planned()
  claim if plan.colors.clash_with_return(plan.has_links()) is none {
    has_distinct_return(result.plan)
  }

  var wiring = connect(routing.route(plan))
  wiring.boxes = wiring.boxes.map(box => untangle(wiring, box))
  if not (is_same_boat(plan, wiring.plan) and is_sound(wiring)) {
    panic("the wiring that was worked out failed its inspection")
  }

  wiring
}

// Routing may change the order of a lamp's switches, and nothing else.
fn is_same_boat(listed: Plan, routed: Plan) -> Bool {
  claim if result and listed.colors.clash_with_return(listed.has_links()) is none {
    has_distinct_return(routed)
  }

  unordered(listed) == unordered(routed)
}

fn unordered(take plan: Plan) -> Plan {
  for edit lamp in plan.lamps {
    lamp.switches.sort_by(switch => (switch.name[..], switch.box))
  }

  plan
}

pub spec fn joints_of(wiring: Wiring) -> [Joint] { wiring.boxes.flat_map(box => box.joints) }

// Whether two ends are connected exactly when they belong to the same net, with no terminal left
// out. That's what carries the rules in live_nets.stet, which are about nets, over to the real
// wires.
pub spec fn is_faithful(wiring: Wiring) -> Bool {
  joints = joints_of(wiring)
  keeps_nets_apart(wiring, joints) and keeps_nets_whole(joints) and wires_all(wiring.plan, joints)
}

pub spec fn keeps_nets_apart(wiring: Wiring, joints: [Joint]) -> Bool {
  every joint in joints {
    every end in joint.ends { wiring.net_at(end) == joint.net }
  }
}

pub spec fn keeps_nets_whole(joints: [Joint]) -> Bool {
  every a in 0..joints.size {
    every b in 0..joints.size {
      if joints[a].net == joints[b].net { are_connected(joints, a, b) }
    }
  }
}

pub spec data Marks { of_joint: List<Bool> }

// Two joints are connected if no way of marking the joints can tell them apart without a core
// having a different mark at each end.
pub spec fn are_connected(joints: [Joint], a: Int, b: Int) -> Bool {
  every marks: Marks {
    if follows_cores(joints, marks) { marks.of_joint.get(a) == marks.of_joint.get(b) }
  }
}

pub spec fn follows_cores(joints: [Joint], marks: Marks) -> Bool {
  every a in 0..joints.size {
    every b in 0..joints.size {
      every end in joints[a].ends {
        if joints[b].ends.has(end) { marks.of_joint.get(a) == marks.of_joint.get(b) }
      }
    }
  }
}

pub spec fn is_wired(joints: [Joint], end: End) -> Bool {
  any joint in joints { joint.ends.has(end) }
}

pub spec fn wires_all(plan: Plan, joints: [Joint]) -> Bool {
  every device: Device {
    every pin: Pin {
      if is_mounted(plan, device) and has_pin(plan, device, pin) {
        is_wired(joints, :pin(device, pin))
      }
    }
  }
}

pub spec fn is_mounted(plan: Plan, device: Device) -> Bool {
  match device {
    :supply => true
    :switch(place) => plan.lamps.get(place.lamp) is some(lamp) and place.count == lamp.switches.size
    :fitting(id, box) => plan.lamps.get(id) is some(lamp) and lamp.boxes.has(box)
  }
}

pub fn has_pin(plan: Plan, device: Device, pin: Pin) -> Bool {
  device.net_at(pin) is not none and (pin != :earth or plan.supply.is_earthed)
}

// Whether the wire on each of the boat's terminals looks like the return only if it is the return.
pub spec fn has_distinct_return(plan: Plan) -> Bool {
  every device: Device {
    every pin: Pin {
      if is_mounted(plan, device) and device.net_at(pin) is some(net) and net != :supply_return {
        not plan.colors.of_net(net).looks_like(plan.colors.of_net(:supply_return))
      }
    }
  }
}

// Any two cores of a cable that carry the return are in one joint, in each of its two boxes.
spec fn joins_second_returns(wiring: Wiring) -> Bool {
  every id in 0..wiring.plan.cables.size { joins_returns_of(wiring, id) }
}

spec fn joins_returns_of(wiring: Wiring, id: Size) -> Bool {
  cable = wiring.plan.cables.get(id) else return false
  every first: Core {
    every second: Core {
      if wiring.net_at(:core(id, first)) == :supply_return
          and wiring.net_at(:core(id, second)) == :supply_return {
        are_joined(wiring, cable.from, :core(id, first), :core(id, second))
          and are_joined(wiring, cable.to, :core(id, first), :core(id, second))
      }
    }
  }
}

spec fn are_joined(wiring: Wiring, id: BoxId, a: End, b: End) -> Bool {
  wiring.boxes.get(id) is some(box)
    and any joint in box.joints { joint.ends.has(a) and joint.ends.has(b) }
}

fn is_sound(wiring: Wiring) -> Bool {
  claim if result { is_faithful(wiring) }
  claim if result { joins_second_returns(wiring) }

  for id, parts in wiring.parts_by_box() {
    if not is_box_sound(wiring, wiring.boxes[id], parts) { return false }
  }

  for id in 0..wiring.plan.cables.size {
    if not are_returns_joined(wiring, id) { return false }
  }

  joints = wiring.boxes.flat_map(box => box.joints)
  joints.all(joint => joint.ends.all(end => wiring.net_at(end) == joint.net))
    and is_each_net_in_one_piece(joints)
    and is_each_terminal_wired(wiring.plan, joints)
}

// Each end in the box is in one joint, along with at least one other end.
fn is_box_sound(wiring: Wiring, box: OpenBox, parts: [Part]) -> Bool {
  ends = parts.flat_map(part => wiring.ends_of(part))
  has_each_once(box.left + box.right, parts)
    and has_each_once(box.joints.flat_map(joint => joint.ends), ends)
    and box.joints.all(joint => joint.ends.size >= 2)
}

fn are_returns_joined(wiring: Wiring, id: Size) -> Bool {
  claim if result { joins_returns_of(wiring, id) }

  (cable, fill) = (wiring.plan.cables[id], wiring.fills[id])
  returns = fill.cores_in_use().filter(core => fill.net_in(core) == :supply_return)
  returns.is_empty() or [cable.from, cable.to].all(box => {
    wiring.boxes[box].joints.any(joint => returns.all(core => joint.ends.has(:core(id, core))))
  })
}

fn has_each_once<T: Key + Copy + Owned>(items: [T], expected: [T]) -> Bool {
  items.size == expected.size and Set.of(items) == Set.of(expected)
}

// A core is in a joint at each end of its cable, and so connects the two.
fn is_each_net_in_one_piece(joints: [Joint]) -> Bool {
  claim if result { keeps_nets_whole(joints) }

  var pieces = graph.UnionFind(), first_joint = Map<End, Size>()
  for at, joint in joints {
    // Joints are only put in one piece if cores connect them.
    invariant every k in 0..joints.size { are_connected(joints, k, pieces.smallest_in_set(k)) }
    invariant every end, first in first_joint {
      first < joints.size and joints[first].ends.has(end)
    }

    for end in joint.ends {
      first = first_joint.get_or_insert(end, at)
      _ = pieces.union(at, first)
    }
  }

  var piece_of = Map<Net, Size>()
  for at, joint in joints {
    invariant every k in 0..joints.size { are_connected(joints, k, pieces.smallest_in_set(k)) }
    invariant every k in 0..at {
      piece_of.get(joints[k].net) is some(piece) and are_connected(joints, k, piece)
    }

    piece = pieces.find(at)
    if piece_of.get_or_insert(joint.net, piece) != piece { return false }
  }

  true
}

fn is_each_terminal_wired(plan: Plan, joints: [Joint]) -> Bool {
  claim if result { wires_all(plan, joints) }

  wired = Set.of(joints.flat_map(joint => joint.ends))
  prove every end: End {
    if wired.has(end) { is_wired(joints, end) }
  }

  devices_of(plan).all(device => {
    Pin.all.all(pin => not has_pin(plan, device, pin) or wired.has(:pin(device, pin)))
  })
}

// This goes by the plan, and not by the parts that were put in the boxes.
fn devices_of(plan: Plan) -> List<Device> {
  claim every device: Device {
    if is_mounted(plan, device) { result.has(device) }
  }

  var devices: List<Device> = [:supply]
  for id, lamp in plan.lamps {
    count = lamp.switches.size
    switches = List.filled_by(count, index => Device.switch(Place { lamp: id, index, count }))
    fittings = lamp.boxes.map(box => Device.fitting(id, box))
    prove every place: Place {
      if place.lamp == id and place.count == count {
        switches[place.index] == :switch(place) and switches.has(:switch(place))
      }
    }

    devices.extend(switches)
    devices.extend(fittings)
  }

  devices
}
