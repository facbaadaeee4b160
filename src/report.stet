// Lays out the list that the command prints.
import unicode
import ./circuit { Place }
import ./design { has_distinct_return, is_faithful }
import ./flags { is_missing }
import ./names { device_name, net_name }
import ./plan { Plan }
import ./tables { Table, cable_table, power_tables }
import ./wiring { End, OpenBox, Wiring }

fn end_name(plan: Plan, end: End) -> Text {
  note = if is_missing(plan, end) { " (MISSING)" } else { "" }
  match end {
    :core(cable, core) => "{plan.cables[cable].name}:{core.label()}{note}"
    :pin(device, pin) => "{device_name(plan, device)}:{pin.label}"
  }
}

fn lamp_lines(plan: Plan) -> List<Text> {
  var rows = List<List<Text>>()
  for id, lamp in plan.lamps {
    var stops: List<Text> = ["feed"]
    for index, switch in lamp.switches {
      place = Place { lamp: id, index, count: lamp.switches.size }
      stops.push("{switch.name} ({place.kind().label})")
    }

    stops.push("lamp in {lamp.boxes.map(box => plan.boxes[box]).join(", ")}")
    rows.push([lamp.name, stops.join(" > ")])
  }

  aligned(rows, [])
}

fn joint_lines(plan: Plan, box: OpenBox) -> List<Text> {
  if box.joints.is_empty() { return ["nothing to connect"] }
  connectors = box.connector_names()
  var rows = List<List<Text>>()
  for at, joint in box.joints {
    rows.push([
      connectors[at] else "direct",
      net_name(plan, joint.net),
      plan.colors.of_net(joint.net).label(),
      joint.ends.map(end => end_name(plan, end)).join(", "),
    ])
  }

  aligned(rows, [])
}

fn aligned(rows: [List<Text>], alignments: [unicode.Align]) -> List<Text> {
  unicode.format_table(rows, alignments).lines().map(line => Text(line))
}

fn section(title: Str, lines: [Text]) -> Text {
  "{title}\n" + lines.map(line => "  {line}\n").join("")
}

fn table_section(table: Table) -> Text {
  var lines = aligned(table.rows.map(row => row.cells), table.alignments)
  if table.remark is some(remark) { lines.push(remark) }
  section(table.title, lines)
}

pub fn report(wiring: Wiring) -> Text {
  proved require is_faithful(wiring), has_distinct_return(wiring.plan)

  plan = wiring.plan
  var sections: List<Text> = [
    table_section(cable_table(wiring)),
    section("Lamps", lamp_lines(plan)),
  ]
  for table in power_tables(wiring) { sections.push(table_section(table)) }
  for id, box in wiring.boxes {
    sections.push(section("Box {plan.boxes[id]}", joint_lines(plan, box)))
  }

  sections.join("\n")
}
