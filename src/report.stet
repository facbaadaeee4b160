// The lists that the command prints.
import unicode
import ./circuit { Net, Place }
import ./design { has_distinct_return, is_faithful }
import ./fill { Core, Fill, has_core, shortage }
import ./losses { is_at_most_percent, percent_lost, volts_lost }
import ./plan { Cable, Cores, Plan }
import ./sizing { Sizing }
import ./wiring { Device, End, OpenBox, Wiring }

pub fn is_short(cable: Cable, fill: Fill) -> Bool {
  cable.cores is some(cores) and fill.is_too_much_for(cores)
}

// Whether some wire has been given a core that this cable doesn't have.
pub spec fn lacks_a_core(wiring: Wiring, id: Size) -> Bool {
  any core: Core {
    wiring.net_at(:core(id, core)) is not none and is_missing(wiring.plan, :core(id, core))
  }
}

pub fn short_cables(wiring: Wiring) -> List<Text> {
  spec cables = wiring.plan.cables
  claim every id in 0..cables.size {
    if lacks_a_core(wiring, id) { result.has(cables[id].name) }
  }

  claim every name in result {
    any id in 0..cables.size { cables[id].name == name and lacks_a_core(wiring, id) }
  }

  var names = List<Text>()
  for id, cable in wiring.plan.cables {
    fill = wiring.fills[id]
    if is_short(cable, fill) { names.push(cable.name) }
  }

  names
}

fn thin_cables(wiring: Wiring, sizing: Sizing) -> List<Text> {
  var names = List<Text>()
  for id, cable in wiring.plan.cables {
    if wiring.fills[id].is_used() and sizing.is_too_thin(id) { names.push(cable.name) }
  }

  names
}

fn unsized_cables(wiring: Wiring) -> List<Text> {
  var names = List<Text>()
  for id, cable in wiring.plan.cables {
    if wiring.needs_size_checked(id) { names.push(cable.name) }
  }

  names
}

fn dim_lamps(plan: Plan, sizing: Sizing) -> List<Text> {
  var names = List<Text>()
  for drop in sizing.drops {
    if sizing.is_too_dim(drop) { names.push_unique(plan.lamps[drop.lamp].name) }
  }

  names
}

// Whether no cable is too thin, no fitting is too dim and the fuse isn't overloaded.
pub spec fn meets_its_ratings(wiring: Wiring) -> Bool {
  sizing = wiring.sizing else return true
  power = sizing.power
  100 * sizing.load.units <= power.fuse.units * power.volts.units
    and (every drop in sizing.drops {
      is_at_most_percent(drop.loss, power, power.allowed_drop.units)
    })
    and every id in 0..wiring.plan.cables.size {
      if wiring.fills.get(id) is some(fill) and not fill.working.is_empty() {
        sizing.gauges.get(id) is some(gauge) and power.fuse <= gauge.largest_fuse
      }
    }
}

// Whether each cable that's aboard and carries a wire has a size from the plan that takes the fuse.
// It doesn't go by the sizes that were worked out, since those can't change a cable that's aboard.
pub spec fn protects_cables_aboard(wiring: Wiring) -> Bool {
  power = wiring.plan.power else return true
  every id, cable in wiring.plan.cables {
    if cable.cores is not none
        and wiring.fills.get(id) is some(fill)
        and not fill.working.is_empty() {
      cable.gauge is some(given) and power.fuse <= given.largest_fuse
    }
  }
}

const might_fit = "another wiring might fit"

// What standard error says of each kind of flag that was raised.
pub fn complaints(wiring: Wiring) -> List<Text> {
  claim if result.is_empty() {
    every id in 0..wiring.plan.cables.size { not lacks_a_core(wiring, id) }
  }

  claim if result.is_empty() { meets_its_ratings(wiring) }
  claim if result.is_empty() and wiring.is_sized_as_planned() { protects_cables_aboard(wiring) }

  // Nobody is told that a cable has too few as if that were sure, unless every wiring was tried.
  claim every id in 0..wiring.plan.cables.size {
    if lacks_a_core(wiring, id) { wiring.is_best or result.has(might_fit) }
  }

  var found = List<Text>()
  short = short_cables(wiring)
  if not short.is_empty() {
    found.push("too few conductors in {short.join(", ")}")
    if not wiring.is_best { found.push(might_fit) }
  }

  sizing = wiring.sizing else return found
  thin = thin_cables(wiring, sizing)
  if not thin.is_empty() { found.push("too thin for the fuse: {thin.join(", ")}") }
  unsized = unsized_cables(wiring)
  if not unsized.is_empty() { found.push("size not given for {unsized.join(", ")}") }
  dim = dim_lamps(wiring.plan, sizing)
  if not dim.is_empty() { found.push("too dim: {dim.join(", ")}") }
  if sizing.is_overloaded() { found.push("the fuse is overloaded") }
  found
}

fn describe_shortage(missing: Cores) -> Text {
  var parts = List<Text>()
  if missing.working > 0 { parts.push(missing.working.with_noun("core", "cores")) }
  if missing.has_protective { parts.push("a protective core") }
  "TOO FEW: lacks {parts.join(" and ")}"
}

fn verdict(cable: Cable, fill: Fill) -> Text {
  if not fill.is_used() { return "not used" }
  cores = cable.cores else return "to be chosen"
  if is_short(cable, fill) { return describe_shortage(shortage(fill.needs(), cores)) }
  doubled = if fill.has_second_return { ", return doubled" } else { "" }
  spare = cores.working - fill.takes().working
  if spare == 0 { "ok{doubled}" } else { "ok{doubled}, {spare} spare" }
}

pub type RowKind = heading | plain | flagged
pub data Row { cells: List<Text>, kind: RowKind }

fn heading(take cells: List<Text>) -> Row { Row { cells, kind: :heading } }

fn row(take cells: List<Text>, is_flagged: Bool) -> Row {
  Row { cells, kind: if is_flagged { :flagged } else { :plain } }
}

// A section that both the list and the drawing show. Its remark goes below its rows.
pub data Table {
  title: Text,
  alignments: List<unicode.Align>,
  rows: List<Row>,
  remark: Text? = none,
}

const too_many_wirings =
  "There are too many wirings to try them all, so another might need fewer conductors."

pub fn cable_table(wiring: Wiring) -> Table {
  boxes = wiring.plan.boxes
  var rows: List<Row> = [heading(["cable", "from", "to", "conductors", "needs", "has", "verdict"])]
  for id, cable in wiring.plan.cables {
    fill = wiring.fills[id]
    cells: List<Text> = [
      cable.name,
      boxes[cable.from],
      boxes[cable.to],
      "{fill.needs().count()}",
      fill.needs().label(),
      cable.cores?.label() else "-",
      verdict(cable, fill),
    ]
    rows.push(row(cells, is_short(cable, fill)))
  }

  Table {
    title: "Cables",
    alignments: [:left, :left, :left, :right, :left, :left, :left],
    rows,
    remark: if wiring.is_best { none } else { too_many_wirings },
  }
}

const too_many_sizes = "There are too many sizes to try them all, so others might take less copper."

fn size_table(wiring: Wiring, sizing: Sizing) -> Table {
  var rows: List<Row> = [heading(["cable", "mm2", "verdict"])]
  for id, cable in wiring.plan.cables {
    if not wiring.fills[id].is_used() { continue }
    (said, is_flagged) = if sizing.is_too_thin(id) {
      ("TOO THIN", true)
    } else if wiring.needs_size_checked(id) {
      ("CHECK: size not given", true)
    } else {
      (if cable.gauge is none { "chosen" } else { "ok" }, false)
    }

    rows.push(row([cable.name, sizing.gauges[id].label(), said], is_flagged))
  }

  Table {
    title: "Sizes",
    alignments: [:left, :right, :left],
    rows,
    remark: if sizing.is_best { none } else { too_many_sizes },
  }
}

// A Decimal is too small for the drop that the largest numbers in a plan can give.
fn with_two_decimals(hundredths: i128) -> Text {
  "{hundredths / 100}.{Int(hundredths % 100).zero_pad(2)}"
}

fn drop_table(plan: Plan, sizing: Sizing) -> Table {
  var rows: List<Row> = [heading(["lamp", "box", "volts", "percent", "verdict"])]
  for drop in sizing.drops {
    is_dim = sizing.is_too_dim(drop)
    cells: List<Text> = [
      plan.lamps[drop.lamp].name,
      plan.boxes[drop.box],
      with_two_decimals(volts_lost(drop.loss, sizing.power)),
      with_two_decimals(percent_lost(drop.loss, sizing.power)),
      if is_dim { "TOO DIM" } else { "ok" },
    ]
    rows.push(row(cells, is_dim))
  }

  Table { title: "Drops", alignments: [:left, :left, :right, :right, :left], rows }
}

fn fuse_table(sizing: Sizing) -> Table {
  said = if sizing.is_overloaded() { "OVERLOADED" } else { "ok" }
  line = "load {with_two_decimals(sizing.amps())} A, fuse {sizing.power.fuse} A: {said}"
  Table { title: "Fuse", alignments: [:left], rows: [row([line], sizing.is_overloaded())] }
}

// A plan without power has none of these.
pub fn power_tables(wiring: Wiring) -> List<Table> {
  sizing = wiring.sizing else return []
  [size_table(wiring, sizing), drop_table(wiring.plan, sizing), fuse_table(sizing)]
}

pub fn net_name(plan: Plan, net: Net) -> Text {
  match net {
    :feed => "feed"
    :supply_return => "return"
    :protective => "protective"
    :switched(lamp) => "{plan.lamps[lamp].name} switched"
    :link(lamp, gap, link) => "{plan.lamps[lamp].name} link {gap}{link.name}"
  }
}

pub fn device_name(plan: Plan, device: Device) -> Text {
  match device {
    :supply => "supply"
    :switch(place) => "switch {plan.lamps[place.lamp].switches[place.index].name}"
    :fitting(lamp, _) => "lamp {plan.lamps[lamp].name}"
  }
}

// Whether this is the end of a core that its cable doesn't have.
pub fn is_missing(plan: Plan, end: End) -> Bool {
  end is :core(cable, core)
    and plan.cables[cable].cores is some(cores)
    and not has_core(cores, core)
}

fn end_name(plan: Plan, end: End) -> Text {
  note = if is_missing(plan, end) { " (MISSING)" } else { "" }
  match end {
    :core(cable, core) => "{plan.cables[cable].name}:{core.label()}{note}"
    :pin(device, pin) => "{device_name(plan, device)}:{pin.label}"
  }
}

fn lamp_table(plan: Plan) -> List<Text> {
  var rows = List<List<Text>>()
  for id, lamp in plan.lamps {
    var stops: List<Text> = ["feed"]
    for index, switch in lamp.switches {
      place = Place { lamp: id, index, count: lamp.switches.size }
      stops.push("{switch.name} ({place.kind().label})")
    }

    stops.push("lamp in {lamp.boxes.map(box => plan.boxes[box]).join(", ")}")
    rows.push([lamp.name, stops.join(" > ")])
  }

  aligned(rows, [])
}

fn joint_table(plan: Plan, box: OpenBox) -> List<Text> {
  if box.joints.is_empty() { return ["nothing to connect"] }
  connectors = box.connector_names()
  var rows = List<List<Text>>()
  for at, joint in box.joints {
    rows.push([
      connectors[at] else "direct",
      net_name(plan, joint.net),
      plan.colors.of_net(joint.net).label(),
      joint.ends.map(end => end_name(plan, end)).join(", "),
    ])
  }

  aligned(rows, [])
}

fn aligned(rows: [List<Text>], alignments: [unicode.Align]) -> List<Text> {
  unicode.format_table(rows, alignments).lines().map(line => Text(line))
}

fn section(title: Str, lines: [Text]) -> Text {
  "{title}\n" + lines.map(line => "  {line}\n").join("")
}

fn Table.section(self) -> Text {
  var lines = aligned(@rows.map(row => row.cells), @alignments)
  if @remark is some(remark) { lines.push(remark) }
  section(@title, lines)
}

pub fn report(wiring: Wiring) -> Text {
  proved require is_faithful(wiring), has_distinct_return(wiring.plan)

  plan = wiring.plan
  var sections: List<Text> = [cable_table(wiring).section(), section("Lamps", lamp_table(plan))]
  for table in power_tables(wiring) { sections.push(table.section()) }
  for id, box in wiring.boxes {
    sections.push(section("Box {plan.boxes[id]}", joint_table(plan, box)))
  }

  sections.join("\n")
}
