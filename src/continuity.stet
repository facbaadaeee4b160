// Where current can flow in the real wires of any wiring that passed its inspection: from joint to
// joint along the cores, and through closed contacts. Nothing here runs. In each claim,
// flips[lamp][index] is the position of that switch.
import ./circuit { Net }
import ./design { Marks, follows_cores, is_faithful, is_mounted, is_wired, joints_of }
import ./live_nets { Step, Walk, is_closed, is_live, leads_from_feed }
import ./plan { BoxId, Plan }
import ./wiring { Device, End, Wiring }

spec fn conducts(wiring: Wiring, flips: [List<Bool>], from: End, to: End) -> Bool {
  if any joint in joints_of(wiring) { joint.ends.has(from) and joint.ends.has(to) } { return true }
  :pin(:switch(place), from_pin) = from else return false
  :pin(:switch(other), to_pin) = to else return false
  other == place and is_closed(flips, Step { place, from: from_pin, to: to_pin })
}

spec fn leads(wiring: Wiring, flips: [List<Bool>], start: End, path: [End], end: End) -> Bool {
  previous = path.last() else return end == start
  conducts(wiring, flips, previous, end)
    and leads(wiring, flips, start, path[..path.size - 1], previous)
}

// A path of any length.
spec data Trace { ends: List<End> }

// Whether a continuity tester would beep between the two.
pub spec fn reaches(wiring: Wiring, flips: [List<Bool>], start: End, end: End) -> Bool {
  any trace: Trace { leads(wiring, flips, start, trace.ends, end) }
}

const supply_line = End.pin(:supply, :line)
const supply_neutral = End.pin(:supply, :neutral)
const supply_earth = End.pin(:supply, :earth)

// Whether the lamp's fitting in this box has the supply across it.
pub spec fn is_lit(wiring: Wiring, flips: [List<Bool>], lamp: Int, box: BoxId) -> Bool {
  reaches(wiring, flips, supply_line, :pin(:fitting(lamp, box), :line))
    and reaches(wiring, flips, supply_neutral, :pin(:fitting(lamp, box), :neutral))
}

spec fn is_protective(end: End) -> Bool { end is :core(_, :protective) | :pin(_, :earth) }

spec fn sets_each_switch(plan: Plan, flips: [List<Bool>]) -> Bool {
  flips.size == plan.lamps.size
    and every lamp in 0..flips.size { flips[lamp].size == plan.lamps[lamp].switches.size }
}

pub proof fn the_wires_never_short_the_supply(wiring: Wiring, flips: [List<Bool>], end: End) {
  require is_faithful(wiring), end == supply_neutral or is_protective(end)

  claim not reaches(wiring, flips, supply_line, end)

  // Current gets only to live nets, and neither of these is ever live.
  powered_is_live(wiring, flips, end)
  live_nets.the_supply_is_never_shorted(flips)  // That's the rule for nets.
}

pub proof fn a_switch_changes_its_fittings_and_no_others(
  wiring: Wiring,
  before: [List<Bool>],
  after: [List<Bool>],
  lamp: Int,
  index: Int,
  watched: Int,
  box: BoxId,
) {
  require is_faithful(wiring), is_mounted(wiring.plan, :fitting(watched, box))
  require sets_each_switch(wiring.plan, before)
  require 0 <= lamp < before.size, 0 <= index < before[lamp].size, after.size == before.size
  require every other in 0..before.size { other == lamp or after[other] == before[other] }
  require after[lamp] == before[lamp].with_item_at(index, not before[lamp][index])

  claim (is_lit(wiring, after, watched, box) != is_lit(wiring, before, watched, box))
    == (watched == lamp)

  // Both before and after, the fitting follows its lamp's net, and so the rule for nets carries
  // over.
  lit_when_live(wiring, before, watched, box)
  lit_when_live(wiring, after, watched, box)  // It's the same rule, for the new positions.
  live_nets.a_switch_changes_its_lamp_and_no_other(before, after, lamp, index, watched)
}

pub proof fn a_lamp_is_off_until_a_switch_is_flipped(
  wiring: Wiring,
  flips: [List<Bool>],
  lamp: Int,
  box: BoxId,
) {
  require is_faithful(wiring), is_mounted(wiring.plan, :fitting(lamp, box))
  require sets_each_switch(wiring.plan, flips), not flips[lamp].has(true)

  claim not is_lit(wiring, flips, lamp, box)

  lit_when_live(wiring, flips, lamp, box)
  live_nets.lit_when_odd(flips, lamp)
}

pub proof fn the_earth_reaches_each_device(wiring: Wiring, flips: [List<Bool>], device: Device) {
  require is_faithful(wiring), wiring.plan.supply.is_earthed, is_mounted(wiring.plan, device)

  claim reaches(wiring, flips, supply_earth, :pin(device, :earth))

  reaches_own_net(wiring, flips, supply_earth, :pin(device, :earth))
}

// A protective conductor is never borrowed: it leads to no working core and no working terminal.
pub proof fn the_earth_reaches_nothing_else(
  wiring: Wiring,
  flips: [List<Bool>],
  start: End,
  path: [End],
  end: End,
) {
  require is_faithful(wiring), is_protective(start)

  claim if leads(wiring, flips, start, path, end) { is_protective(end) }

  if path.last() is some(previous) {
    the_earth_reaches_nothing_else(wiring, flips, start, path[..path.size - 1], previous)
  }
}

proof fn lit_when_live(wiring: Wiring, flips: [List<Bool>], lamp: Int, box: BoxId) {
  require is_faithful(wiring), is_mounted(wiring.plan, :fitting(lamp, box))
  require sets_each_switch(wiring.plan, flips)

  claim is_lit(wiring, flips, lamp, box) == is_live(flips, :switched(lamp))

  spec line = End.pin(:fitting(lamp, box), :line)
  reaches_own_net(wiring, flips, supply_neutral, :pin(:fitting(lamp, box), :neutral))
  powered_is_live(wiring, flips, line)
  prove every walk: Walk {
    if leads_from_feed(flips, walk.steps, :switched(lamp)) {
      reaches(wiring, flips, supply_line, line)
    }
  } by {
    live_is_powered(wiring, flips, walk.steps, :switched(lamp), line)
  }
}

// Current gets only to the ends of live nets.
proof fn powered_is_live(wiring: Wiring, flips: [List<Bool>], end: End) {
  require is_faithful(wiring)

  claim if reaches(wiring, flips, supply_line, end) { is_on_live_net(wiring, flips, end) }

  prove every trace: Trace {
    if leads(wiring, flips, supply_line, trace.ends, end) { is_on_live_net(wiring, flips, end) }
  } by {
    path_is_live(wiring, flips, trace.ends, end)
  }
}

spec fn is_on_live_net(wiring: Wiring, flips: [List<Bool>], end: End) -> Bool {
  wiring.net_at(end) is some(net) and is_live(flips, net)
}

proof fn path_is_live(wiring: Wiring, flips: [List<Bool>], path: [End], end: End) {
  require is_faithful(wiring), leads(wiring, flips, supply_line, path, end)

  claim is_on_live_net(wiring, flips, end)

  previous = path.last() else {
    prove leads_from_feed(flips, Walk { steps: [] }.steps, :feed)
    return
  }

  path_is_live(wiring, flips, path[..path.size - 1], previous)
  if previous is :pin(:switch(place), from) and end is :pin(_, to) {
    live_nets.live_past_a_contact(flips, Step { place, from, to })
  }
}

// Current gets to every end of a live net.
proof fn live_is_powered(wiring: Wiring, flips: [List<Bool>], path: [Step], net: Net, end: End) {
  require is_faithful(wiring), sets_each_switch(wiring.plan, flips)
  require leads_from_feed(flips, path, net)
  require is_wired(joints_of(wiring), end), wiring.net_at(end) == net

  claim reaches(wiring, flips, supply_line, end)

  step = path.last() else {
    reaches_own_net(wiring, flips, supply_line, end)
    return
  }

  previous = step.place.net_at(step.from) else return
  spec from = End.pin(:switch(step.place), step.from)
  spec to = End.pin(:switch(step.place), step.to)
  live_is_powered(wiring, flips, path[..path.size - 1], previous, from)
  one_step_further(wiring, flips, supply_line, from, to)
  spreads_over_net(wiring, flips, supply_line, to, end)
}

proof fn reaches_own_net(wiring: Wiring, flips: [List<Bool>], start: End, end: End) {
  require is_faithful(wiring), wiring.net_at(start) == wiring.net_at(end)
  require is_wired(joints_of(wiring), start), is_wired(joints_of(wiring), end)

  claim reaches(wiring, flips, start, end)

  prove leads(wiring, flips, start, Trace { ends: [] }.ends, start)

  spreads_over_net(wiring, flips, start, start, end)
}

proof fn spreads_over_net(wiring: Wiring, flips: [List<Bool>], start: End, from: End, to: End) {
  require is_faithful(wiring), reaches(wiring, flips, start, from)
  require is_wired(joints_of(wiring), from), is_wired(joints_of(wiring), to)
  require wiring.net_at(from) == wiring.net_at(to)

  claim reaches(wiring, flips, start, to)

  // Mark the joints that are reached. A joint is reached at all of its ends or at none.
  spec joints = joints_of(wiring)
  spec marks =
    joints.map(joint => joint.ends.first() is some(end) and reaches(wiring, flips, start, end))
  prove every at in 0..joints.size {
    every end in joints[at].ends { marks[at] == reaches(wiring, flips, start, end) }
  } by {
    one_step_further(wiring, flips, start, joints[at].ends[0], end)
    one_step_further(wiring, flips, start, end, joints[at].ends[0])
  }

  // So both ends of a core have one mark, and a net that's whole has one mark throughout.
  spec marking = Marks { of_joint: marks }
  prove follows_cores(joints, marking)
}

proof fn one_step_further(wiring: Wiring, flips: [List<Bool>], start: End, from: End, to: End) {
  require conducts(wiring, flips, from, to)

  claim if reaches(wiring, flips, start, from) { reaches(wiring, flips, start, to) }

  prove every trace: Trace {
    if leads(wiring, flips, start, trace.ends, from) { reaches(wiring, flips, start, to) }
  } by {
    spec longer = Trace { ends: trace.ends + [from] }
    prove leads(wiring, flips, start, longer.ends, to)
  }
}
