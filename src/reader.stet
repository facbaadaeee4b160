// Reads a plan from its text. README.md describes the format.
import unicode
import ./colors { Clash, Color, Colors, Insulation, Role }
import ./gauge { Amps, Fuse, Gauge }
import ./plan {
  AllowedDrop, BoxId, Cable, Cores, Lamp, Length, Meters, Percent, Plan, Power, Supply, Switch,
  Voltage, Volts, Wattage, Watts, network,
}

// `line` is none if the mistake is something that the whole plan lacks.
pub data Mistake { line: Int?, message: Text }

table Keyword | form: Str {
  box         | "box NAME..."
  supply      | "supply in BOX [unearthed]"
  color       | "color ROLE COLOR"
  cable       | "cable NAME from BOX to BOX [cores N+E] [length METERS] [size MM2]"
  switch      | "switch NAME in BOX"
  lamp        | "lamp NAME in BOX... by SWITCH..."
  power       | "power VOLTS fuse AMPS [drop PERCENT]"
  watts       | "watts LAMP WATTS"
  double      | "double return"
}

// A line of the plan, with the words that follow its keyword.
type Line { number: Int, keyword: Keyword, words: List<Str> }

fn Line.mistake(self, message: Str) -> Mistake { Mistake { line: @number, message } }

fn Line.malformed(self) -> Mistake { @mistake("expected: {@keyword.form}") }

// Some editors begin a new line at these and others don't, so we can't tell which was meant.
fn is_stray_break(c: Char) -> Bool {
  c is '\r' | '\u{b}' | '\u{c}' | '\u{85}' | '\u{2028}' | '\u{2029}'
}

// A comment begins with a word, and never inside one.
fn words_before_comment(line: Str) -> List<Str> {
  var words = unicode.words(line)
  if words.find_where(word => word.starts_with("#")) is some(comment) { words.truncate(comment) }
  words
}

fn split_lines(text: Str) -> List<Line> {
  var lines = List<Line>()
  for index, line in text.trim_prefix("\u{feff}").lines() {
    number = index + 1
    if unicode.trim(line).char_list().any(is_stray_break) {
      fail Mistake { line: number, message: "the line has a line break that isn't LF or CR LF" }
    }

    words = words_before_comment(line)
    first = words.first() else continue
    if words.any(word => word.has('#')) {
      message = "a name can't contain '#', and a comment needs a space before it"
      fail Mistake { line: number, message }
    }

    if words.any(word => word.char_list().any(c => c.is_unsafe_to_print())) {
      fail Mistake { line: number, message: "the line has a control character" }
    }

    keyword = Keyword.from_name(first) else {
      known = Keyword.all.map(keyword => keyword.name).join(", ")
      fail Mistake { line: number, message: "a line begins with one of {known}, and not '{first}'" }
    }

    lines.push(Line { number, keyword, words: copy words[1..] })
  }

  lines
}

// The names of one kind of thing, each with its position in the plan.
type Names { kind: Keyword, positions: Map<Text, Size> = Map() }

fn Names.declare(edit self, name: Str, line: Line) {
  if @positions.has(name) {
    fail line.mistake("there's already a {@kind.name} named '{name}'")
  }

  @positions[name] = @positions.size
}

fn Names.find(self, name: Str, line: Line) -> Size {
  @positions.get(name) else fail line.mistake("there's no {@kind.name} named '{name}'")
}

// The things of one kind, in the order of their lines.
type Declared<T> { names: Names, items: List<T> = [], line_numbers: List<Int> = [] }

fn Declared.add(edit self, name: Str, take item: T, line: Line) {
  @names.declare(name, line)
  @items.push(item)
  @line_numbers.push(line.number)
}

fn Declared.mistake(self, at: Int, message: Str) -> Mistake {
  Mistake { line: @line_numbers[at], message }
}

// Of several mistakes, the one that's reported is the first that these steps come to.
pub fn read(text: Str) -> Plan {
  claim if succeeds { result.colors.clash_with_return(result.has_links()) is none }

  lines = split_lines(text)
  boxes = read_boxes(lines)
  power = read_power(lines)
  cables = read_cables(lines, boxes, power)
  supply = read_supply(lines, boxes)

  routes = network(boxes.positions.size, cables)

  // allow(slow-guard): The guard looks at the one starting box.
  site = Site { boxes, is_supplied: routes.graph.reached([supply.box]) }
  colors = read_colors(lines)
  switches = read_switches(lines, site)
  var lamps = read_lamps(lines, site, switches)
  read_watts(lines, power, edit lamps)
  plan = Plan {
    boxes: boxes.positions.keys(),
    supply,
    colors,
    cables,
    lamps: lamps.items,
    power,
    doubles_return: read_doubling(lines),
  }

  if plan.colors.clash_with_return(plan.has_links()) is some(clash) {
    fail clash_mistake(lines, clash)
  }

  plan
}

fn read_boxes(lines: [Line]) -> Names {
  var boxes = Names { kind: :box }
  for line in lines.filter(line => line.keyword == :box) {
    if line.words.is_empty() { fail line.malformed() }
    for name in line.words { boxes.declare(name, line) }
  }

  boxes
}

fn read_supply(lines: [Line], boxes: Names) -> Supply {
  supplies = lines.filter(line => line.keyword == :supply)
  line = supplies.first() else fail Mistake { line: none, message: "the plan has no supply" }
  if supplies.get(1) is some(second) { fail second.mistake("the plan already has a supply") }
  match line.words {
    ["in", box] => Supply { box: boxes.find(box, line), is_earthed: true }
    ["in", box, "unearthed"] => Supply { box: boxes.find(box, line), is_earthed: false }
    else => fail line.malformed()
  }
}

const usual_drop: AllowedDrop = 3

fn read_power(lines: [Line]) -> Power? {
  powers = lines.filter(line => line.keyword == :power)
  line = try powers.first()
  if powers.get(1) is some(second) { fail second.mistake("the plan already has a power line") }
  [volts_word, "fuse", fuse_word, ..] = line.words else fail line.malformed()
  volts = parse_voltage(volts_word)
    else fail line.mistake("a voltage is from 0.01 to 10000 volts, as in 12")

  fuse = parse_fuse(fuse_word) else fail line.mistake("a fuse is from 0.01 to 54 amps, as in 7.5")
  allowed_drop = match line.words[3..] {
    [] => usual_drop
    ["drop", word] =>
      parse_drop(word) else fail line.mistake("a drop is from 0.01 to 100 percent, as in 3")
    else => fail line.malformed()
  }

  Power { volts, fuse, allowed_drop }
}

fn parse_voltage(word: Str) -> Voltage? { Voltage.of(try Volts.read(word)) }

fn parse_fuse(word: Str) -> Fuse? { Fuse.of(try Amps.read(word)) }

fn parse_drop(word: Str) -> AllowedDrop? { AllowedDrop.of(try Percent.read(word)) }

fn read_doubling(lines: [Line]) -> Bool {
  doubles = lines.filter(line => line.keyword == :double)
  line = doubles.first() else return false
  if line.words is not ["return"] { fail line.malformed() }
  if doubles.get(1) is some(second) { fail second.mistake("the plan already doubles the return") }
  true
}

fn read_colors(lines: [Line]) -> Colors {
  var chosen = Map<Role, Insulation>()
  for line in lines.filter(line => line.keyword == :color) {
    [role_word, color_word] = line.words else fail line.malformed()
    role = Role.all.first_where(role => role.label == role_word)
      else fail line.mistake("a role is one of {Role.all.map(role => role.label).join(", ")}")

    if chosen.has(role) { fail line.mistake("{role.label} already has a color") }
    chosen[role] = Insulation.parse(color_word) else {
      known = Color.all.map(color => color.label).join(", ")
      fail line.mistake("a color is one of {known}, or two as in green/yellow")
    }
  }

  Colors(chosen) catch clash { fail clash_mistake(lines, clash) }
}

// If the role has its usual color, the line to blame is the one that gave that color to the other.
fn clash_mistake(lines: [Line], clash: Clash) -> Mistake {
  match clash {
    :with_protective(role) => Mistake {
      line: color_line(lines, role) else color_line(lines, :protective),
      message: "{role.label} can't have the color of the protective conductor",
    }
    :with_earth_colors(role) => Mistake {
      line: color_line(lines, role),
      message: "{role.label} can't be green or green/yellow, which only a protective conductor may be",
    }
    :with_return(role) => Mistake {
      line: color_line(lines, role) else color_line(lines, :supply_return),
      message: "{role.label} can't have the color of the return",
    }
  }
}

// The number of the line that gives this role its color, or none if it has its usual one.
fn color_line(lines: [Line], role: Role) -> Int? {
  lines.first_where(line => line.keyword == :color and line.words.first() == role.label)?.number
}

fn read_cables(lines: [Line], boxes: Names, power: Power?) -> List<Cable> {
  var names = Names { kind: :cable }, cables = List<Cable>()
  for line in lines.filter(line => line.keyword == :cable) {
    cable = read_cable(line, boxes)
    names.declare(cable.name, line)
    if power is none and cable.gauge is not none { fail line.mistake("a size needs a power line") }
    if power is not none and cable.length is none {
      fail line.mistake("with power, the cable '{cable.name}' needs a length")
    }

    cables.push(cable)
  }

  cables
}

fn read_cable(line: Line, boxes: Names) -> Cable {
  [name, "from", from_name, "to", to_name, ..] = line.words else fail line.malformed()

  // The list couldn't tell its cores from the supply's terminals.
  if name == "supply" {
    fail line.mistake("a cable can't be named 'supply', which is the supply's own name")
  }

  from = boxes.find(from_name, line)
  to = boxes.find(to_name, line)
  if from == to { fail line.mistake("a cable has to join two different boxes") }

  var cable = Cable { name, from, to, cores: none, length: none }
  for option in line.words[5..].chunks(2) {
    match option {
      ["cores", word] if cable.cores is none => {
        cable.cores = parse_cores(word)
          else fail line.mistake("write cores as 2+E, or as 2 if none of them is protective")
      }
      ["length", word] if cable.length is none => {
        cable.length = parse_length(word)
          else fail line.mistake("a length is from 0.01 to 10000 meters, as in 2.5")
      }
      ["size", word] if cable.gauge is none => {
        cable.gauge = Gauge.parse(word) else fail line.mistake(
          "a size is one of {Gauge.all.map(gauge => gauge.label()).join(", ")}"
        )
      }
      else => fail line.malformed()
    }
  }

  cable
}

fn parse_cores(word: Str) -> Cores? {
  digits = word.strip_suffix("+E") else word.strip_suffix("+e")
  working = try Size.of(try (digits else word).parse_digits(10))
  Cores { working, has_protective: digits is not none }
}

fn parse_length(word: Str) -> Length? { Length.of(try Meters.read(word)) }

// The boxes, and whether cables lead to each from the supply.
type Site { boxes: Names, is_supplied: List<Bool> }

fn Site.find_supplied(self, name: Str, line: Line) -> BoxId {
  box = @boxes.find(name, line)
  if not @is_supplied[box] {
    fail line.mistake("no cables lead from the supply to '{name}'")
  }

  box
}

fn read_switches(lines: [Line], site: Site) -> Declared<Switch> {
  var switches = Declared<Switch> { names: Names { kind: :switch } }
  for line in lines.filter(line => line.keyword == :switch) {
    [name, "in", box] = line.words else fail line.malformed()
    switches.add(name, Switch { name, box: site.find_supplied(box, line) }, line)
  }

  switches
}

// Each switch has to work exactly one lamp.
fn read_lamps(lines: [Line], site: Site, switches: Declared<Switch>) -> Declared<Lamp> {
  var lamps = Declared<Lamp> { names: Names { kind: :lamp } }, lamp_of = Map<Text, Text>()
  for line in lines.filter(line => line.keyword == :lamp) {
    lamp = read_lamp(line, site, switches)
    lamps.add(lamp.name, lamp, line)
    for switch in lamp.switches {
      if lamp_of.get(switch.name) is some(other) {
        fail line.mistake("the switch '{switch.name}' already works the lamp '{other}'")
      }

      lamp_of[switch.name] = lamp.name
    }
  }

  if switches.items.find_where(switch => not lamp_of.has(switch.name)) is some(idle) {
    fail switches.mistake(idle, "the switch '{switches.items[idle].name}' works no lamp")
  }

  if lamps.items.is_empty() { fail Mistake { line: none, message: "the plan has no lamp" } }
  lamps
}

fn read_lamp(line: Line, site: Site, switches: Declared<Switch>) -> Lamp {
  [name, "in", ..] = line.words else fail line.malformed()
  rest = line.words[2..]
  by_at = rest.find("by") else fail line.malformed()
  if by_at == 0 or by_at == rest.size - 1 { fail line.malformed() }

  var lamp = Lamp { name, boxes: [], switches: [] }
  for word in rest[..by_at] {
    box = site.find_supplied(word, line)
    if lamp.boxes.has(box) { fail line.mistake("the box '{word}' is listed twice") }
    lamp.boxes.push(box)
  }

  for word in rest[by_at + 1..] {
    lamp.switches.push(switches.items[switches.names.find(word, line)])
  }

  lamp
}

// With power each lamp has watts, and without it none has.
fn read_watts(lines: [Line], power: Power?, edit lamps: Declared<Lamp>) {
  for line in lines.filter(line => line.keyword == :watts) {
    if power is none { fail line.mistake("watts need a power line") }
    [name, word] = line.words else fail line.malformed()
    id = lamps.names.find(name, line)
    edit lamp = lamps.items[id]
    if lamp.watts is not none { fail line.mistake("the lamp '{name}' already has watts") }
    lamp.watts =
      parse_wattage(word) else fail line.mistake("watts are from 0.01 to 10000, as in 18")
  }

  if power is not none and lamps.items.find_where(lamp => lamp.watts is none) is some(unrated) {
    fail lamps.mistake(unrated, "with power, the lamp '{lamps.items[unrated].name}' needs watts")
  }
}

fn parse_wattage(word: Str) -> Wattage? { Wattage.of(try Watts.read(word)) }
