import sim
import ./boats
import ./plan { Switch }
import ./reader

// A test bench, which knows nothing of nets. It follows the joints and the switches' contacts, as a
// continuity tester would, and tells a switch's kind from the terminals that are wired.
fn ends_reached(wiring: Wiring, flipped: [Device], start: End) -> Set<End> {
  joints = wiring.boxes.flat_map(box => box.joints)
  wired = Set.of(joints.flat_map(joint => joint.ends))
  graph.reachable([start], end => {
    var next = joints.filter(joint => joint.ends.has(end)).flat_map(joint => joint.ends)
    if end is :pin(device, pin) and device is :switch(_) {
      for (a, b) in closed_contacts(wired, device, flipped.has(device)) {
        if pin == a { next.push(:pin(device, b)) }
        if pin == b { next.push(:pin(device, a)) }
      }
    }

    next
  })
}

fn closed_contacts(wired: Set<End>, switch: Device, is_flipped: Bool) -> List<(Pin, Pin)> {
  if wired.has(:pin(switch, :l3)) {
    if is_flipped { [(:l1, :l4), (:l2, :l3)] } else { [(:l1, :l3), (:l2, :l4)] }
  } else if wired.has(:pin(switch, :l2)) {
    if is_flipped { [(:common, :l2)] } else { [(:common, :l1)] }
  } else {
    if is_flipped { [(:common, :l1)] } else { [] }
  }
}

// Finds the switch in the box where the electrician put it.
fn switch_named(wiring: Wiring, name: Str, box: Int) -> Device {
  for part in wiring.boxes[box].left + wiring.boxes[box].right {
    :device(device) = part else continue
    :switch(place) = device else continue
    if wiring.plan.lamps[place.lamp].switches[place.index].name == name { return device }
  }

  panic("the switch {name} isn't in its box")
}

test "on the bench, each switch works just its lamp, and nothing is shorted" (seed: u32) {
  plan = boats.random_boat(seed, max_lamps: 3, max_switches: 6)
  wiring = design(plan)
  returned = ends_reached(wiring, [], :pin(:supply, :neutral))
  earthed = ends_reached(wiring, [], :pin(:supply, :earth))
  expect not returned.has_any(earthed)
  for end in wiring.boxes.flat_map(box => box.joints).flat_map(joint => joint.ends) {
    expect earthed.has(end) == (end is :core(_, :protective) | :pin(_, :earth))
  }

  // Every lamp begins dark, and then the switches are flipped at random.
  var flipped = List<Device>(), should_be_lit = List.filled(plan.lamps.size, false)
  for _ in 0..12 {
    live = ends_reached(wiring, flipped, :pin(:supply, :line))
    expect not live.has_any(returned) and not live.has_any(earthed)
    for id, lamp in plan.lamps {
      for box in lamp.boxes {
        expect returned.has(:pin(:fitting(id, box), :neutral))
        expect live.has(:pin(:fitting(id, box), :line)) == should_be_lit[id]
      }
    }

    chosen = Sim.below(plan.lamps.size)
    switches = plan.lamps[chosen].switches
    switch = switches[Sim.below(switches.size)]
    device = switch_named(wiring, switch.name, switch.box)
    if flipped.has(device) {
      flipped.retain(other => other != device)
    } else {
      flipped.push(device)
    }

    should_be_lit[chosen] = not should_be_lit[chosen]
  }
}

fn hall() -> Wiring {
  design(reader.read("""
    box panel ceiling door
    supply in panel
    cable A from panel to ceiling
    cable B from ceiling to door
    switch entry in door
    lamp hall in ceiling by entry
    """))
}

test "the inspection rejects a loose wire" {
  var wiring = hall()
  edit joint = wiring.boxes[each(0..3)].joints[each(0..3)]
  _ = joint.ends.pop()
  expect not is_sound(wiring)
}

test "the inspection rejects two wires that were swapped" {
  var wiring = hall()
  wiring.boxes[1].joints.edit_two(0, each(1..4), (a, b) => swap(edit a.ends[0], edit b.ends[0]))
  expect not is_sound(wiring)
}

test "the inspection rejects a device that's left out of its box" {
  var wiring = hall()
  wiring.boxes[2].right.clear()
  expect not is_sound(wiring)
}

test "the inspection rejects a net that's in two pieces" {
  var wiring = hall()
  _ = wiring.boxes.remove(1)
  expect not is_each_net_in_one_piece(wiring.boxes.flat_map(box => box.joints))
}

test "the inspection rejects a terminal that has no wire" {
  wiring = hall()
  var joints = wiring.boxes.flat_map(box => box.joints)
  expect is_each_terminal_wired(wiring.plan, joints)
  dropped = each(joints.flat_map(joint => joint.ends).filter(end => end is :pin(_, _)))
  for edit joint in joints { joint.ends.retain(end => end != dropped) }
  expect not is_each_terminal_wired(wiring.plan, joints)
}

test "the inspection rejects a second return that's parted from the first at either end" {
  var wiring = design(reader.read("""
    box panel saloon
    supply in panel
    double return
    cable A from panel to saloon cores 4+E
    switch s in panel
    switch t in saloon
    lamp hall in panel saloon by s
    lamp desk in saloon by t
    """))
  edit joints = wiring.boxes[each(0, 1)].joints
  at = joints.find_where(joint => joint.net == :supply_return) else panic("it has a return")
  [first, second, one, other] = copy joints[at].ends else panic("it has two cores and two pins")

  // Each core still has a terminal, and the return is still in one piece through the other box.
  joints[at].ends = [first, one]
  joints.push(Joint { net: :supply_return, ends: [second, other] })
  expect not is_sound(wiring)
}

test "the inspection lets routing reorder a lamp's switches, but not lose, repeat or move one" {
  var listed = hall().plan
  listed.lamps[0].switches.push(Switch { name: "exit", box: 0 })
  [entry, exit] = listed.lamps[0].switches else panic("it has two switches")
  (switches, is_allowed): (List<Switch>, Bool) = each(
    ([exit, entry], true),
    ([entry], false),
    ([entry, entry], false),
    ([entry, exit, exit], false),
    ([entry, Switch { name: "exit", box: 1 }], false),
  )
  var routed = copy listed
  routed.lamps[0].switches = switches
  expect is_same_boat(listed, routed) == is_allowed
}
