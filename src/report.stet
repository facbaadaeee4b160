// The lists that the command prints.
import unicode
import ./circuit { Net, Place }
import ./design { has_distinct_return, is_faithful }
import ./fill { shortage }
import ./flags {
  cables_with, dim_lamps, is_missing, is_overloaded, is_short, is_too_dim, lacks_a_core,
  short_cables, size_flag,
}
import ./losses { is_at_most_percent, percent_lost, volts_lost }
import ./plan { Cores, Plan }
import ./sizing { Sizing }
import ./wiring { Device, End, OpenBox, Wiring }

// Whether no cable is too thin, no fitting is too dim and the fuse isn't overloaded.
pub spec fn meets_its_ratings(wiring: Wiring) -> Bool {
  sizing = wiring.sizing else return true
  power = sizing.power
  100 * sizing.load.units <= power.fuse.units * power.volts.units
    and (every drop in sizing.drops {
      is_at_most_percent(drop.loss, power, power.allowed_drop.units)
    })
    and every id in 0..wiring.plan.cables.size {
      if wiring.fills.get(id) is some(fill) and not fill.working.is_empty() {
        sizing.gauges.get(id) is some(gauge) and power.fuse <= gauge.largest_fuse
      }
    }
}

// Whether each cable that's aboard and carries a wire has a size from the plan that takes the fuse.
// It doesn't go by the sizes that were worked out, since those can't change a cable that's aboard.
pub spec fn protects_cables_aboard(wiring: Wiring) -> Bool {
  power = wiring.plan.power else return true
  every id, cable in wiring.plan.cables {
    if cable.cores is not none
        and wiring.fills.get(id) is some(fill)
        and not fill.working.is_empty() {
      cable.gauge is some(given) and power.fuse <= given.largest_fuse
    }
  }
}

const might_fit = "another wiring might fit"

// What standard error says of each kind of flag that was raised.
pub fn complaints(wiring: Wiring) -> List<Text> {
  claim if result.is_empty() {
    every id in 0..wiring.plan.cables.size { not lacks_a_core(wiring, id) }
  }

  claim if result.is_empty() { meets_its_ratings(wiring) }
  claim if result.is_empty() and wiring.is_sized_as_planned() { protects_cables_aboard(wiring) }

  // Nobody is told that a cable has too few as if that were sure, unless every wiring was tried.
  claim every id in 0..wiring.plan.cables.size {
    if lacks_a_core(wiring, id) { wiring.is_best or result.has(might_fit) }
  }

  var found = List<Text>()
  short = short_cables(wiring)
  if not short.is_empty() {
    found.push("too few conductors in {short.join(", ")}")
    if not wiring.is_best { found.push(might_fit) }
  }

  sizing = wiring.sizing else return found
  thin = cables_with(wiring, :too_thin)
  if not thin.is_empty() { found.push("too thin for the fuse: {thin.join(", ")}") }
  unsized = cables_with(wiring, :not_given)
  if not unsized.is_empty() { found.push("size not given for {unsized.join(", ")}") }
  dim = dim_lamps(wiring.plan, sizing)
  if not dim.is_empty() { found.push("too dim: {dim.join(", ")}") }
  if is_overloaded(sizing) { found.push("the fuse is overloaded") }
  found
}

fn describe_shortage(missing: Cores) -> Text {
  var parts = List<Text>()
  if missing.working > 0 { parts.push(missing.working.with_noun("core", "cores")) }
  if missing.has_protective { parts.push("a protective core") }
  "TOO FEW: lacks {parts.join(" and ")}"
}

fn verdict(wiring: Wiring, id: Size) -> Text {
  fill = wiring.fills[id]
  if not fill.is_used() { return "not used" }
  cores = wiring.plan.cables[id].cores else return "to be chosen"
  if is_short(wiring, id) { return describe_shortage(shortage(fill.needs(), cores)) }
  doubled = if fill.has_second_return { ", return doubled" } else { "" }
  spare = cores.working - fill.takes().working
  if spare == 0 { "ok{doubled}" } else { "ok{doubled}, {spare} spare" }
}

pub type RowKind = heading | plain | flagged
pub data Row { cells: List<Text>, kind: RowKind }

fn heading(take cells: List<Text>) -> Row { Row { cells, kind: :heading } }

fn row(take cells: List<Text>, is_flagged: Bool) -> Row {
  Row { cells, kind: if is_flagged { :flagged } else { :plain } }
}

// A section that both the list and the drawing show. Its remark goes below its rows.
pub data Table {
  title: Text,
  alignments: List<unicode.Align>,
  rows: List<Row>,
  remark: Text? = none,
}

const too_many_wirings =
  "There are too many wirings to try them all, so another might need fewer conductors."

pub fn cable_table(wiring: Wiring) -> Table {
  boxes = wiring.plan.boxes
  var rows: List<Row> = [heading(["cable", "from", "to", "conductors", "needs", "has", "verdict"])]
  for id, cable in wiring.plan.cables {
    fill = wiring.fills[id]
    cells: List<Text> = [
      cable.name,
      boxes[cable.from],
      boxes[cable.to],
      "{fill.needs().count()}",
      fill.needs().label(),
      cable.cores?.label() else "-",
      verdict(wiring, id),
    ]
    rows.push(row(cells, is_short(wiring, id)))
  }

  Table {
    title: "Cables",
    alignments: [:left, :left, :left, :right, :left, :left, :left],
    rows,
    remark: if wiring.is_best { none } else { too_many_wirings },
  }
}

const too_many_sizes = "There are too many sizes to try them all, so others might take less copper."

fn size_table(wiring: Wiring, sizing: Sizing) -> Table {
  var rows: List<Row> = [heading(["cable", "mm2", "verdict"])]
  for id, cable in wiring.plan.cables {
    if not wiring.fills[id].is_used() { continue }
    flag = size_flag(wiring, id)
    said = match flag {
      some(:too_thin) => "TOO THIN"
      some(:not_given) => "CHECK: size not given"
      none => if cable.gauge is none { "chosen" } else { "ok" }
    }

    rows.push(row([cable.name, sizing.gauges[id].label(), said], flag is not none))
  }

  Table {
    title: "Sizes",
    alignments: [:left, :right, :left],
    rows,
    remark: if sizing.is_best { none } else { too_many_sizes },
  }
}

// A Decimal is too small for the drop that the largest numbers in a plan can give.
fn with_two_decimals(hundredths: i128) -> Text {
  "{hundredths / 100}.{Int(hundredths % 100).zero_pad(2)}"
}

fn drop_table(plan: Plan, sizing: Sizing) -> Table {
  var rows: List<Row> = [heading(["lamp", "box", "volts", "percent", "verdict"])]
  for drop in sizing.drops {
    is_dim = is_too_dim(sizing, drop)
    cells: List<Text> = [
      plan.lamps[drop.lamp].name,
      plan.boxes[drop.box],
      with_two_decimals(volts_lost(drop.loss, sizing.power)),
      with_two_decimals(percent_lost(drop.loss, sizing.power)),
      if is_dim { "TOO DIM" } else { "ok" },
    ]
    rows.push(row(cells, is_dim))
  }

  Table { title: "Drops", alignments: [:left, :left, :right, :right, :left], rows }
}

fn fuse_table(sizing: Sizing) -> Table {
  said = if is_overloaded(sizing) { "OVERLOADED" } else { "ok" }
  line = "load {with_two_decimals(sizing.amps())} A, fuse {sizing.power.fuse} A: {said}"
  Table { title: "Fuse", alignments: [:left], rows: [row([line], is_overloaded(sizing))] }
}

// A plan without power has none of these.
pub fn power_tables(wiring: Wiring) -> List<Table> {
  sizing = wiring.sizing else return []
  [size_table(wiring, sizing), drop_table(wiring.plan, sizing), fuse_table(sizing)]
}

pub fn net_name(plan: Plan, net: Net) -> Text {
  match net {
    :feed => "feed"
    :supply_return => "return"
    :protective => "protective"
    :switched(lamp) => "{plan.lamps[lamp].name} switched"
    :link(lamp, gap, link) => "{plan.lamps[lamp].name} link {gap}{link.name}"
  }
}

pub fn device_name(plan: Plan, device: Device) -> Text {
  match device {
    :supply => "supply"
    :switch(place) => "switch {plan.lamps[place.lamp].switches[place.index].name}"
    :fitting(lamp, _) => "lamp {plan.lamps[lamp].name}"
  }
}

fn end_name(plan: Plan, end: End) -> Text {
  note = if is_missing(plan, end) { " (MISSING)" } else { "" }
  match end {
    :core(cable, core) => "{plan.cables[cable].name}:{core.label()}{note}"
    :pin(device, pin) => "{device_name(plan, device)}:{pin.label}"
  }
}

fn lamp_table(plan: Plan) -> List<Text> {
  var rows = List<List<Text>>()
  for id, lamp in plan.lamps {
    var stops: List<Text> = ["feed"]
    for index, switch in lamp.switches {
      place = Place { lamp: id, index, count: lamp.switches.size }
      stops.push("{switch.name} ({place.kind().label})")
    }

    stops.push("lamp in {lamp.boxes.map(box => plan.boxes[box]).join(", ")}")
    rows.push([lamp.name, stops.join(" > ")])
  }

  aligned(rows, [])
}

fn joint_table(plan: Plan, box: OpenBox) -> List<Text> {
  if box.joints.is_empty() { return ["nothing to connect"] }
  connectors = box.connector_names()
  var rows = List<List<Text>>()
  for at, joint in box.joints {
    rows.push([
      connectors[at] else "direct",
      net_name(plan, joint.net),
      plan.colors.of_net(joint.net).label(),
      joint.ends.map(end => end_name(plan, end)).join(", "),
    ])
  }

  aligned(rows, [])
}

fn aligned(rows: [List<Text>], alignments: [unicode.Align]) -> List<Text> {
  unicode.format_table(rows, alignments).lines().map(line => Text(line))
}

fn section(title: Str, lines: [Text]) -> Text {
  "{title}\n" + lines.map(line => "  {line}\n").join("")
}

fn Table.section(self) -> Text {
  var lines = aligned(@rows.map(row => row.cells), @alignments)
  if @remark is some(remark) { lines.push(remark) }
  section(@title, lines)
}

pub fn report(wiring: Wiring) -> Text {
  proved require is_faithful(wiring), has_distinct_return(wiring.plan)

  plan = wiring.plan
  var sections: List<Text> = [cable_table(wiring).section(), section("Lamps", lamp_table(plan))]
  for table in power_tables(wiring) { sections.push(table.section()) }
  for id, box in wiring.boxes {
    sections.push(section("Box {plan.boxes[id]}", joint_table(plan, box)))
  }

  sections.join("\n")
}
