// The tables that both the list and the drawing show: Cables, Sizes, Drops and Fuse.
import unicode
import ./fill { shortage }
import ./flags { is_overloaded, is_short, is_too_dim, size_flag }
import ./loss_unit { percent_lost, volts_lost }
import ./plan { Cores, Plan }
import ./sizing { Sizing }
import ./wiring { Wiring }

fn describe_shortage(missing: Cores) -> Text {
  var parts = List<Text>()
  if missing.working > 0 { parts.push(missing.working.with_noun("core", "cores")) }
  if missing.has_protective { parts.push("a protective core") }
  "TOO FEW: lacks {parts.join(" and ")}"
}

fn verdict(wiring: Wiring, id: Size) -> Text {
  fill = wiring.fills[id]
  if not fill.is_used() { return "not used" }
  cores = wiring.plan.cables[id].cores else return "to be chosen"
  if is_short(wiring, id) { return describe_shortage(shortage(fill.needs(), cores)) }
  doubled = if fill.has_second_return { ", return doubled" } else { "" }
  spare = cores.working - fill.takes().working
  if spare == 0 { "ok{doubled}" } else { "ok{doubled}, {spare} spare" }
}

pub type RowKind = heading | plain | flagged
pub data Row { cells: List<Text>, kind: RowKind }

fn heading(take cells: List<Text>) -> Row { Row { cells, kind: :heading } }

fn row(take cells: List<Text>, is_flagged: Bool) -> Row {
  Row { cells, kind: if is_flagged { :flagged } else { :plain } }
}

// A section that both the list and the drawing show. Its remark goes below its rows.
pub data Table {
  title: Text,
  alignments: List<unicode.Align>,
  rows: List<Row>,
  remark: Text? = none,
}

const too_many_wirings =
  "There are too many wirings to try them all, so another might need fewer conductors."

pub fn cable_table(wiring: Wiring) -> Table {
  boxes = wiring.plan.boxes
  var rows: List<Row> = [heading(["cable", "from", "to", "conductors", "needs", "has", "verdict"])]
  for id, cable in wiring.plan.cables {
    fill = wiring.fills[id]
    cells: List<Text> = [
      cable.name,
      boxes[cable.from],
      boxes[cable.to],
      "{fill.needs().count()}",
      fill.needs().label(),
      cable.cores?.label() else "-",
      verdict(wiring, id),
    ]
    rows.push(row(cells, is_short(wiring, id)))
  }

  Table {
    title: "Cables",
    alignments: [:left, :left, :left, :right, :left, :left, :left],
    rows,
    remark: if wiring.is_best { none } else { too_many_wirings },
  }
}

const too_many_sizes = "There are too many sizes to try them all, so others might take less copper."

fn size_table(wiring: Wiring, sizing: Sizing) -> Table {
  var rows: List<Row> = [heading(["cable", "mm2", "verdict"])]
  for id, cable in wiring.plan.cables {
    if not wiring.fills[id].is_used() { continue }
    flag = size_flag(wiring, id)
    said = match flag {
      some(:too_thin) => "TOO THIN"
      some(:not_given) => "CHECK: size not given"
      none => if cable.gauge is none { "chosen" } else { "ok" }
    }

    rows.push(row([cable.name, sizing.gauges[id].label(), said], flag is not none))
  }

  Table {
    title: "Sizes",
    alignments: [:left, :right, :left],
    rows,
    remark: if sizing.is_best { none } else { too_many_sizes },
  }
}

// A Decimal is too small for the drop that the largest numbers in a plan can give.
fn with_two_decimals(hundredths: i128) -> Text {
  "{hundredths / 100}.{Int(hundredths % 100).zero_pad(2)}"
}

fn drop_table(plan: Plan, sizing: Sizing) -> Table {
  var rows: List<Row> = [heading(["lamp", "box", "volts", "percent", "verdict"])]
  for drop in sizing.drops {
    is_dim = is_too_dim(sizing, drop)
    cells: List<Text> = [
      plan.lamps[drop.lamp].name,
      plan.boxes[drop.box],
      with_two_decimals(volts_lost(drop.loss, sizing.power)),
      with_two_decimals(percent_lost(drop.loss, sizing.power)),
      if is_dim { "TOO DIM" } else { "ok" },
    ]
    rows.push(row(cells, is_dim))
  }

  Table { title: "Drops", alignments: [:left, :left, :right, :right, :left], rows }
}

fn fuse_table(sizing: Sizing) -> Table {
  said = if is_overloaded(sizing) { "OVERLOADED" } else { "ok" }
  line = "load {with_two_decimals(sizing.amps())} A, fuse {sizing.power.fuse} A: {said}"
  Table { title: "Fuse", alignments: [:left], rows: [row([line], is_overloaded(sizing))] }
}

// A plan without power has none of these.
pub fn power_tables(wiring: Wiring) -> List<Table> {
  sizing = wiring.sizing else return []
  [size_table(wiring, sizing), drop_table(wiring.plan, sizing), fuse_table(sizing)]
}
