// Small random boats for tests. Their routes often have rings, and their cables are often tight.
import random
import ./colors { Colors }
import ./gauge { Amps, Gauge }
import ./plan { Cable, Cores, Lamp, Meters, Percent, Plan, Power, Supply, Switch, Volts, Watts }

pub fn random_boat(
  seed: u32,
  max_lamps: Int,
  max_switches: Int,
  max_boxes: Int = 6,
  max_rings: Int = 3,
) -> Plan {
  var rng = random.new(seed)
  box_count = rng.between(1, max_boxes)
  var cables = List<Cable>()
  for to in 1..box_count {
    from = rng.below(to)
    cables.push(random_cable(edit rng, cables.size, from, to))
  }

  for _ in 0..rng.below(max_rings + 1) {
    from = rng.below(box_count)
    to = rng.below(box_count)
    if from != to { cables.push(random_cable(edit rng, cables.size, from, to)) }
  }

  all_boxes = List<Size>.filled_by(box_count, box => box)
  var lamps = List<Lamp>()
  for id in 0..rng.between(1, max_lamps) {
    fittings = min(rng.between(1, 2), box_count)
    boxes = rng.sample(all_boxes, fittings)
    var switches = List<Switch>()
    for n in 0..rng.between(1, max_switches) {
      switches.push(Switch { name: "s{id}.{n}", box: rng.below(box_count) })
    }

    lamps.push(Lamp { name: "lamp{id}", boxes, switches })
  }

  Plan {
    boxes: all_boxes.map(box => "box{box}"),
    supply: Supply { box: rng.below(box_count), is_earthed: rng.chance(0.7) },
    colors: Colors(Map()),
    cables,
    lamps,
  }
}

fn random_cable(edit rng: random.Rng, id: Int, from: Size, to: Size) -> Cable {
  cores = Cores { working: rng.between(1, 5), has_protective: rng.chance(0.9) }
  Cable {
    name: "c{id}",
    from,
    to,
    cores: if rng.chance(0.9) { cores } else { none },
    length: Meters.units(rng.between(50, 900)),
  }
}

// Adds a cable between any two boxes, which makes a ring.
pub fn with_another_cable(take plan: Plan, seed: u32) -> Plan {
  if plan.boxes.size < 2 { return plan }
  var rng = random.new(seed)
  ends = rng.sample(List<Size>.filled_by(plan.boxes.size, box => box), 2)
  id = plan.cables.size
  plan.cables.push(random_cable(edit rng, id, ends[0], ends[1]))
  plan
}

// Adds a fuse and watts that are often too much, and sizes for some of the cables.
pub fn with_power(take plan: Plan, seed: u32, share_sized: F64 = 0.4) -> Plan {
  var rng = random.new(seed)
  plan.power = Power {
    volts: Volts.units([1200, 1200, 1380, 2400][rng.below(4)]),
    fuse: Amps.units(if rng.chance(0.7) { 100 * rng.between(5, 18) } else { rng.between(1, 5400) }),
    allowed_drop: Percent.units(if rng.chance(0.5) { 300 } else { rng.between(50, 1000) }),
  }

  for edit lamp in plan.lamps { lamp.watts = Watts.units(rng.between(100, 6000)) }
  for edit cable in plan.cables {
    if rng.chance(share_sized) { cable.gauge = Gauge.all[rng.below(Gauge.all.size)] }
  }

  plan
}

// The plan as the electrician would write it, with the usual colors.
pub fn written(plan: Plan) -> Text {
  boxes = plan.boxes
  earthing = if plan.supply.is_earthed { "" } else { " unearthed" }
  var text = "box {boxes.join(" ")}\nsupply in {boxes[plan.supply.box]}{earthing}\n"
  if plan.power is some(power) {
    text.add("power {power.volts} fuse {power.fuse} drop {power.allowed_drop}\n")
  }

  if plan.doubles_return { text.add("double return\n") }
  for cable in plan.cables {
    text.add("cable {cable.name} from {boxes[cable.from]} to {boxes[cable.to]}")
    if cable.cores is some(cores) { text.add(" cores {cores.label()}") }
    if cable.length is some(length) { text.add(" length {length}") }
    if cable.gauge is some(gauge) { text.add(" size {gauge.label()}") }
    text.add("\n")
  }

  for lamp in plan.lamps {
    for switch in lamp.switches { text.add("switch {switch.name} in {boxes[switch.box]}\n") }
    places = lamp.boxes.map(box => boxes[box]).join(" ")
    switches = lamp.switches.map(switch => switch.name).join(" ")
    text.add("lamp {lamp.name} in {places} by {switches}\n")
    if lamp.watts is some(watts) { text.add("watts {lamp.name} {watts}\n") }
  }

  text
}
