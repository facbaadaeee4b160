// The lists that the command prints.
import unicode
import ./fill { Fill, shortage }
import ./plan { Cable, Cores }
import ./wiring { Wiring }

pub fn is_short(cable: Cable, fill: Fill) -> Bool {
  cable.cores is some(cores) and fill.is_too_much_for(cores)
}

pub fn short_cables(wiring: Wiring) -> List<Text> {
  var names = List<Text>()
  for id, cable in wiring.plan.cables {
    if is_short(cable, wiring.fills[id]) { names.push(cable.name) }
  }

  names
}

fn describe_shortage(missing: Cores) -> Text {
  var parts = List<Text>()
  if missing.working > 0 { parts.push(missing.working.with_noun("core", "cores")) }
  if missing.has_protective { parts.push("a protective core") }
  "TOO FEW: lacks {parts.join(" and ")}"
}

fn verdict(cable: Cable, fill: Fill) -> Text {
  needs = fill.needs()
  if needs.count() == 0 { return "not used" }
  cores = cable.cores else return "to be chosen"
  if is_short(cable, fill) { return describe_shortage(shortage(needs, cores)) }
  spare = cores.working - needs.working
  if spare == 0 { "ok" } else { "ok, {spare} spare" }
}

// A heading, and then a line for each cable.
pub fn cable_table(wiring: Wiring) -> List<Text> {
  boxes = wiring.plan.boxes
  var rows: List<List<Text>> = [["cable", "from", "to", "conductors", "needs", "has", "verdict"]]
  for id, cable in wiring.plan.cables {
    fill = wiring.fills[id]
    rows.push([
      cable.name,
      boxes[cable.from],
      boxes[cable.to],
      "{fill.needs().count()}",
      fill.needs().label(),
      cable.cores?.label() else "-",
      verdict(cable, fill),
    ])
  }

  unicode.format_table(rows, [:left, :left, :left, :right]).lines().map(line => Text(line))
}

fn section(title: Str, lines: [Text]) -> Text {
  "{title}\n" + lines.map(line => "  {line}\n").join("")
}

pub fn report(wiring: Wiring) -> Text { section("Cables", cable_table(wiring)) }
