// An electrician who has only the text of his plan and the printed list. He wires the boat as the
// list says, and then tries it. Nothing here uses the program's own code.
import graph
import random
import server/scenarios { CommandResult }

pub data Cable { name: Text, from: Text, to: Text, cores: Text? }
pub data Lamp { name: Text, boxes: List<Text>, switches: List<Text> }

pub data Boat {
  boxes: List<Text> = [],
  supply_box: Text = "",
  is_earthed: Bool = true,
  has_power: Bool = false,
  doubles_return: Bool = false,
  colors: Map<Text, Text>,
  cables: List<Cable> = [],
  box_of_switch: Map<Text, Text> = Map(),
  lamps: List<Lamp> = [],
}

pub const usual_colors: Map<Text, Text> = Map.of_pairs([
  ("feed", "brown"),
  ("return", "blue"),
  ("switched", "orange"),
  ("link-a", "black"),
  ("link-b", "gray"),
  ("protective", "green/yellow"),
])

pub fn read_boat(plan: Str) -> Boat {
  var boat = Boat { colors: usual_colors }
  for line in plan.lines() {
    words = line.cut('#').0.words().map(word => Text(word))
    match words {
      [] => {}
      ["box", ..] => boat.boxes.extend(words[1..])
      ["supply", "in", box, ..] => {
        boat.supply_box = box
        boat.is_earthed = words.size == 3
      }
      ["color", role, color] => boat.colors[role] = color
      ["cable", name, "from", from, "to", to, ..] => {
        cores = words.find("cores").map(at => Text(words[at + 1]))
        boat.cables.push(Cable { name, from, to, cores })
      }
      ["power" | "watts", ..] => boat.has_power = true
      ["double", "return"] => boat.doubles_return = true
      ["switch", name, "in", box] => boat.box_of_switch[name] = box
      ["lamp", name, "in", ..] => {
        by_at = words.find("by") else panic("a lamp has switches")
        boat.lamps.push(Lamp { name, boxes: words[3..by_at], switches: words[by_at + 1..] })
      }
      else => panic("the bench can't read '{line}'")
    }
  }

  boat
}

// One end of a core, such as "A:2", or a terminal, such as "switch entry:L1".
pub data End { box: Text, name: Text }

// A line in a box's list.
pub data Joint { box: Text, connector: Text, job: Text, color: Text, ends: List<End> }

// `chains` has each lamp's switches from the feed, and `kinds` says what to buy for each of those.
// `power_rows` has the rows of Sizes, Drops and Fuse, if the boat has power.
pub data Listing {
  cable_rows: List<List<Text>>,
  power_rows: List<List<List<Text>>>,
  chains: Map<Text, List<Text>> = Map(),
  kinds: Map<Text, Text> = Map(),
  joints: List<Joint> = [],
  marked_missing: Set<End> = Set(),
}

fn rows_of(section: Str) -> List<List<Text>> {
  section.lines()[1..].map(line => {
    line.split_text("  ").filter(cell => not cell.is_blank()).map(cell => Text(cell.trim()))
  })
}

pub fn read_listing(printed: Str, boat: Boat) -> Listing {
  sections = printed.split_text("\n\n").map(section => Text(section))
  power_titles: List<Text> = if boat.has_power { ["Sizes", "Drops", "Fuse"] } else { [] }
  first_box = 2 + power_titles.size
  expect sections.map(section => Text(section.cut('\n').0))
    == ["Cables", "Lamps"] + power_titles + boat.boxes.map(box => "Box {box}")

  cable_rows = rows_of(sections[0])[1..].filter(row => not row[0].starts_with("There are too many"))
  var listing = Listing {
    cable_rows,
    power_rows: sections[2..first_box].map(section => rows_of(section)),
  }

  lamp_rows = rows_of(sections[1])
  expect lamp_rows.map(row => row[0]) == boat.lamps.map(lamp => lamp.name)
  for at, lamp in boat.lamps { listing.read_chain(lamp, lamp_rows[at][1]) }
  for at, box in boat.boxes {
    for row in rows_of(sections[first_box + at]) {
      if row != ["nothing to connect"] { listing.read_joint(box, row) }
    }
  }

  listing
}

fn Listing.read_chain(edit self, lamp: Lamp, line: Str) {
  stops = line.split_text(" > ").map(stop => Text(stop))
  expect stops.first() == "feed" and stops.last() == "lamp in {lamp.boxes.join(", ")}"
  var chain = List<Text>()
  for stop in stops[1..stops.size - 1] {
    [name, kind] = stop.words().list() else panic("a switch has a name and a kind")
    chain.push(name)
    @kinds[name] = kind.trim_prefix("(").trim_suffix(")")
  }

  expect chain.sorted() == lamp.switches.sorted()
  @chains[lamp.name] = chain
}

fn Listing.read_joint(edit self, box: Str, row: [Text]) {
  [connector, job, color, names] = row else panic("a joint's line has four columns")
  var ends = List<End>()
  for name in names.split_text(", ") {
    end = End { box, name: name.trim_suffix(" (MISSING)") }
    if end.name != name { @marked_missing.add(end) }
    ends.push(end)
  }

  @joints.push(Joint { box, connector, job, color, ends })
}

// The labels of the cores in a cable such as "3+E".
fn cores_of(size: Str) -> List<Text> {
  count = size.trim_suffix("+E").to_int() else panic("'{size}' is the size of a cable")
  var labels = List.filled_by(count, at => "{at + 1}")
  if size.ends_with("+E") { labels.push("E") }
  labels
}

fn Cable.ends(self, core: Str) -> List<End> {
  [End { box: @from, name: "{@name}:{core}" }, End { box: @to, name: "{@name}:{core}" }]
}

// The cores that the list says a cable needs.
pub fn Listing.needs(self, cable: Int) -> List<Text> { cores_of(@cable_rows[cable][4]) }

fn lacking(cable: Cable, needs: [Text]) -> List<Text> {
  size = cable.cores else return []
  needs.filter(core => not cores_of(size).has(core))
}

// The cores that should be a cable's return and its second return, or none if it's to be left
// alone. The protective core is never borrowed, even where it's idle.
fn doubled_pair(boat: Boat, listing: Listing, at: Int) -> (Text, Text)? {
  (cable, needs) = (boat.cables[at], listing.needs(at))
  if not boat.doubles_return or not lacking(cable, needs).is_empty() { return none }
  returns = listing.joints.filter(joint => joint.job == "return").flat_map(joint => joint.ends)
  first = try needs.first_where(core => returns.has(cable.ends(core)[0]))
  second = try cores_of(try cable.cores).first_where(core => core != "E" and not needs.has(core))
  (first, second)
}

fn verdict(cable: Cable, needs: [Text], is_doubled: Bool) -> Text {
  if needs.is_empty() { return "not used" }
  size = cable.cores else return "to be chosen"
  lacks = lacking(cable, needs)
  spare = cores_of(size).count(core => core != "E" and not needs.has(core)) - Int(is_doubled)
  ok = if is_doubled { "ok, return doubled" } else { "ok" }
  working = lacks.count(core => core != "E")
  match (working, lacks.has("E")) {
    (0, false) => if spare == 0 { ok } else { "{ok}, {spare} spare" }
    (0, true) => "TOO FEW: lacks a protective core"
    (_, false) => "TOO FEW: lacks {working.with_noun("core", "cores")}"
    (_, true) => "TOO FEW: lacks {working.with_noun("core", "cores")} and a protective core"
  }
}

// The table, the marks in the boxes, the message and the exit code all flag just what's lacking.
// `others` has what else the message should say.
pub fn check_flags(boat: Boat, listing: Listing, ran: CommandResult, take others: List<Text> = []) {
  expect listing.cable_rows.size == boat.cables.size
  var missing = Set<End>(), short = List<Text>()
  for at, cable in boat.cables {
    needs = listing.needs(at)
    [name, from, to, count, _, has, said] = listing.cable_rows[at] else panic("it has 7 columns")
    expect name == cable.name and from == cable.from and to == cable.to
    expect count == "{needs.size}" and has == (cable.cores else "-")
    expect said == verdict(cable, needs, doubled_pair(boat, listing, at) is not none)
    expect needs.has("E") == (boat.is_earthed and not needs.is_empty())
    for core in lacking(cable, needs) {
      missing.extend(cable.ends(core))
      short.push_unique(cable.name)
    }
  }

  expect listing.marked_missing == missing
  var complaints = others
  if not short.is_empty() {
    doubt = if ran.stdout.contains("too many wirings") { "; another wiring might fit" } else { "" }
    complaints.insert(0, "too few conductors in {short.join(", ")}{doubt}")
  }

  expect ran.exit_code == u8(not complaints.is_empty())
  expect ran.stderr
    == if complaints.is_empty() { "" } else { "houseboat: {complaints.join("; ")}\n" }
}

// The switches that he buys, whatever the program believes of them.
fn closed_contacts(kind: Str, is_flipped: Bool) -> List<(Text, Text)> {
  match (kind, is_flipped) {
    ("one-way", false) => []
    ("one-way", true) => [("C", "L1")]
    ("two-way", false) => [("C", "L1")]
    ("two-way", true) => [("C", "L2")]
    ("intermediate", false) => [("L1", "L3"), ("L2", "L4")]
    ("intermediate", true) => [("L1", "L4"), ("L2", "L3")]
    else => panic("nobody sells a switch that's {kind}")
  }
}

pub fn Boat.supply(self, pin: Str) -> End { End { box: @supply_box, name: "supply:{pin}" } }

fn Boat.switch(self, name: Str, pin: Str) -> End {
  End { box: @box_of_switch[name], name: "switch {name}:{pin}" }
}

pub fn Lamp.fitting(self, box: Str, pin: Str) -> End { End { box, name: "lamp {@name}:{pin}" } }

// Every terminal of what the plan mounts, in the box where the plan puts it.
fn terminals(boat: Boat, listing: Listing) -> Set<End> {
  earth: List<Text> = if boat.is_earthed { ["E"] } else { [] }
  var ends = Set.of((earth + ["L", "N"]).map(pin => boat.supply(pin)))
  for lamp in boat.lamps {
    for box in lamp.boxes {
      ends.extend((earth + ["L", "N"]).map(pin => lamp.fitting(box, pin)))
    }
  }

  for name, kind in listing.kinds {
    contacts = closed_contacts(kind, false) + closed_contacts(kind, true)
    for (a, b) in contacts { ends.extend([boat.switch(name, a), boat.switch(name, b)]) }
    ends.extend(earth.map(pin => boat.switch(name, pin)))
  }

  ends
}

// For each end, the others that a joint or a core connects it to.
pub type Wires = Map<End, List<End>>

// Each terminal and each end of each needed core or second return is in one joint, and nothing else
// is in any. A second return comes straight after the first, in both of its boxes.
pub fn install(boat: Boat, listing: Listing) -> Wires {
  var wires = Wires()
  devices = terminals(boat, listing)
  for joint in listing.joints {
    expect joint.ends.size >= 2
    if joint.connector == "direct" {
      expect joint.ends.size == 2 and joint.ends.any(end => devices.has(end))
    } else {
      expect listing.joints.count(j => j.box == joint.box and j.connector == joint.connector) == 1
    }

    for end in joint.ends {
      expect not wires.has(end)
      wires[end] = joint.ends
    }
  }

  var cores = List<List<End>>()
  for at, cable in boat.cables {
    cores.extend(listing.needs(at).map(core => cable.ends(core)))
    (first, second) = doubled_pair(boat, listing, at) else continue
    cores.push(cable.ends(second))
    for side, end in cable.ends(first) {
      joined = wires[end]
      expect joined.find(cable.ends(second)[side]) == joined.find(end).map(place => place + 1)
    }
  }

  expect Set.of(wires.keys()) == devices.union(Set.of(cores.flat_map(ends => ends)))
  for ends in cores {
    for end in ends { wires[end].extend(ends) }
  }

  wires
}

fn reached(wires: Wires, start: End) -> Set<End> { graph.reachable([start], end => wires[end]) }

// Each wire's job and color are those of what it's really connected to.
fn check_labels(boat: Boat, listing: Listing, wires: Wires) {
  var labeled = Set<End>()
  for (job, role, start) in jobs(boat, listing) {
    joints = listing.joints.filter(joint => joint.job == job)
    expect joints.all(joint => joint.color == boat.colors[role])
    ends = Set.of(joints.flat_map(joint => joint.ends))
    expect ends == reached(wires, start)
    labeled.add_all(ends)
  }

  expect labeled.size == wires.size
}

// Each job that the boat should have, with its role and one terminal that it must reach.
fn jobs(boat: Boat, listing: Listing) -> List<(Text, Text, End)> {
  var all: List<(Text, Text, End)> = [
    ("feed", "feed", boat.supply("L")),
    ("return", "return", boat.supply("N")),
  ]
  if boat.is_earthed { all.push(("protective", "protective", boat.supply("E"))) }
  for lamp in boat.lamps {
    all.push(("{lamp.name} switched", "switched", lamp.fitting(lamp.boxes[0], "L")))
    chain = listing.chains[lamp.name]
    for gap in 1..chain.size {
      (a, b) = if gap == 1 { ("L1", "L2") } else { ("L3", "L4") }
      all.push(("{lamp.name} link {gap}a", "link-a", boat.switch(chain[gap - 1], a)))
      all.push(("{lamp.name} link {gap}b", "link-b", boat.switch(chain[gap - 1], b)))
    }
  }

  all
}

// Adds the contacts that are closed.
pub fn switched(boat: Boat, listing: Listing, take wires: Wires, flipped: Set<Text>) -> Wires {
  for name, kind in listing.kinds {
    for (a, b) in closed_contacts(kind, flipped.has(name)) {
      wires[boat.switch(name, a)].push(boat.switch(name, b))
      wires[boat.switch(name, b)].push(boat.switch(name, a))
    }
  }

  wires
}

// Turns the power on, and says which lamps are lit. Nothing may be shorted.
fn lit_lamps(boat: Boat, listing: Listing, installed: Wires, flipped: Set<Text>) -> List<Bool> {
  wires = switched(boat, listing, installed, flipped)
  live = reached(wires, boat.supply("L"))
  returned = reached(wires, boat.supply("N"))
  earthed = if boat.is_earthed { reached(wires, boat.supply("E")) } else { Set<End>() }
  expect not live.has_any(returned)
  expect earthed == Set.of(wires.keys().filter(end => end.name.ends_with(":E")))
  boat.lamps.map(lamp => {
    expect lamp.boxes.all(box => returned.has(lamp.fitting(box, "N")))
    lit = lamp.boxes.count(box => live.has(lamp.fitting(box, "L")))
    expect lit == 0 or lit == lamp.boxes.size
    lit > 0
  })
}

// Flips each switch three times, in a shuffled order.
fn try_switches(boat: Boat, listing: Listing, wires: Wires) {
  var flips = boat.lamps.flat_map(lamp => lamp.switches + lamp.switches + lamp.switches)
  var rng = random.new(wires.size)
  rng.shuffle(edit flips)
  var flipped = Set<Text>(), lit = List.filled(boat.lamps.size, false)
  expect lit_lamps(boat, listing, wires, flipped) == lit
  for switch in flips {
    if flipped.has(switch) { _ = flipped.swap_remove(switch) } else { flipped.add(switch) }
    for at, lamp in boat.lamps {
      if lamp.switches.has(switch) { lit[at] = not lit[at] }
    }

    expect lit_lamps(boat, listing, wires, flipped) == lit
  }
}

pub fn wire_and_try(plan: Str, ran: CommandResult) {
  boat = read_boat(plan)
  listing = read_listing(ran.stdout, boat)
  check_flags(boat, listing, ran)
  wires = install(boat, listing)
  check_labels(boat, listing, wires)
  try_switches(boat, listing, wires)
}
