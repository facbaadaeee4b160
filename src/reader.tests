import random
import ./boats

const hall = """
  box panel ceiling door
  supply in panel
  cable A from panel to ceiling cores 2+E length 4.5
  cable B from ceiling to door  # not bought yet
  switch entry in door
  lamp hall in ceiling by entry
  """

test "reads each part of a plan" {
  expect read(hall) == Plan {
    boxes: ["panel", "ceiling", "door"],
    supply: Supply { box: 0, is_earthed: true },
    colors: Colors(Map()),
    cables: [
      Cable {
        name: "A",
        from: 0,
        to: 1,
        cores: Cores { working: 2, has_protective: true },
        length: 4.5,
      },
      Cable { name: "B", from: 1, to: 2, cores: none, length: none },
    ],
    lamps: [Lamp { name: "hall", boxes: [1], switches: [Switch { name: "entry", box: 2 }] }],
  }
}

test "any boat reads back as it was written" (seed: u32) {
  plan = boats.random_boat(seed, max_lamps: 4, max_switches: 4)
  expect read(boats.written(plan)) == plan

  powered = boats.with_power(plan, seed)
  expect read(boats.written(powered)) == powered

  doubled = Plan { ..each(plan, powered), doubles_return: true }
  expect read(boats.written(doubled)) == doubled
}

test "a name can be used before its line, in a file from any editor" {
  expect read(hall.lines().reversed().join("\n")).lamps == read(hall).lamps
  expect read("\u{feff}" + hall.replace("\n", "\r\n\r\n").replace(" ", "\t")) == read(hall)
}

test "a supply can be unearthed, and a cable can lack a protective core" {
  plan = read(hall.replace("in panel", "in panel unearthed").replace("2+E", "3"))
  expect not plan.supply.is_earthed
  expect plan.cables[0].cores == Cores { working: 3, has_protective: false }
}

test "the electrician's colors replace the usual ones" {
  colors = read("{hall}\ncolor feed black\ncolor link-b red/white\ncolor protective green").colors
  expect Role.all.map(role => colors.of_role(role).label())
    == ["black", "blue", "orange", "black", "red/white", "green"]
}

test "a role takes one color, which has to be known" {
  expect read("{hall}\ncolor feed red\ncolor feed red") fails Mistake {
    line: 8,
    message: "feed already has a color",
  }

  expect read("{hall}\ncolor feed {each("mauve", "red/", "red/white/blue")}") fails Mistake {
    line: 7,
    ..,
  }
}

const cable_form = "expected: cable NAME from BOX to BOX [cores N+E] [length METERS] [size MM2]"
const lamp_form = "expected: lamp NAME in BOX... by SWITCH..."
const double_form = "expected: double return"
const cores_form = "write cores as 2+E, or as 2 if none of them is protective"
const length_form = "a length is from 0.01 to 10000 meters, as in 2.5"

test "a mistake is reported with its line" {
  (line, message) = each(
    ("box", "expected: box NAME..."),
    ("box door", "there's already a box named 'door'"),
    ("box a\u{1b}b", "the line has a control character"),
    ("supply in door", "the plan already has a supply"),
    ("color feed", "expected: color ROLE COLOR"),
    ("color live red", "a role is one of feed, return, switched, link-a, link-b, protective"),
    ("color switched yellow/green", "switched can't have the color of the protective conductor"),
    ("color protective grey", "link-b can't have the color of the protective conductor"),
    ("cable A from panel to door", "there's already a cable named 'A'"),
    ("cable C from panel to roof", "there's no box named 'roof'"),
    ("cable C from door to door", "a cable has to join two different boxes"),
    ("cable C panel door", cable_form),
    ("cable C from panel to door cores", cable_form),
    ("cable C from panel to door cores 2 cores 3", cable_form),
    ("cable C from panel to door cores -1", cores_form),
    ("cable C from panel to door cores 99999999999999999999+E", cores_form),
    ("cable C from panel to door length 0", length_form),
    ("cable C from panel to door length 10000.01", length_form),
    ("switch entry in panel", "there's already a switch named 'entry'"),
    ("switch spare in panel", "the switch 'spare' works no lamp"),
    ("switch far in shed\nbox shed", "no cables lead from the supply to 'shed'"),
    ("lamp far in shed by entry\nbox shed", "no cables lead from the supply to 'shed'"),
    ("lamp hall in door by entry", "there's already a lamp named 'hall'"),
    ("lamp porch in door by entry", "the switch 'entry' already works the lamp 'hall'"),
    ("lamp porch in door by exit", "there's no switch named 'exit'"),
    ("lamp porch in door door by entry", "the box 'door' is listed twice"),
    ("lamp porch in door", lamp_form),
    ("lamp porch in door by", lamp_form),
    ("lamp porch in by entry", lamp_form),
    ("double", double_form),
    ("double feed", double_form),
    ("double return twice", double_form),
    ("double feed\ndouble return", double_form),
  )
  expect read("{hall}\n{line}") fails Mistake { line: 7, message }
}

test "of two mistakes, the same one is reported whichever is written first" {
  // They're in the order in which they're looked for.
  mistakes: List<(Text, Text)> = [
    ("box door", "there's already a box named 'door'"),
    ("power 12", power_form),
    ("cable C panel door", cable_form),
    ("supply in door", "the plan already has a supply"),
    ("color feed", "expected: color ROLE COLOR"),
    ("color protective gray", "link-b can't have the color of the protective conductor"),
    (
      "color switched green",
      "switched can't be green or green/yellow, which only a protective conductor may be",
    ),
    ("switch entry in panel", "there's already a switch named 'entry'"),
    ("lamp porch in door", lamp_form),
    ("switch spare in panel", "the switch 'spare' works no lamp"),
    ("watts hall 10", "watts need a power line"),
    ("double feed", double_form),
    ("color feed blue", "feed can't have the color of the return"),
  ]
  for at, (first, message) in mistakes {
    expect read("{hall}\n{first}") fails Mistake { line: 7, message }
    for (second, _) in mistakes[at + 1..] {
      expect read("{hall}\n{first}\n{second}") fails Mistake { line: 7, message }
      expect read("{hall}\n{second}\n{first}") fails Mistake { line: 8, message }
    }
  }
}

const tunnel = """
  watts tunnel 24
  box panel bow
  supply in panel
  cable A from panel to bow size 2.5 cores 2+E length 9
  switch s in panel
  lamp tunnel in bow by s
  power 12 fuse 7.5
  """

test "reads the power, watts and sizes, and allows a drop of 3% unless it's given" {
  plan = read(tunnel)
  expect plan.power == Power { volts: 12, fuse: 7.5, allowed_drop: 3 }
  expect plan.lamps[0].watts == 24 and plan.cables[0].gauge == :mm2_5
  expect read("{tunnel} drop 3.5").power == Power { volts: 12, fuse: 7.5, allowed_drop: 3.5 }
  expect read(tunnel.replace("size 2.5 cores 2+E", "cores 2+E size 2.50")) == plan
}

test "each number may be at either of its limits" {
  (line, power) = each(
    ("0.01 fuse 0.01 drop 0.01", Power { volts: 0.01, fuse: 0.01, allowed_drop: 0.01 }),
    ("10000 fuse 54 drop 100", Power { volts: 10_000, fuse: 54, allowed_drop: 100 }),
  )
  watts = each("0.01", "10000.00")
  plan = read(tunnel.replace("12 fuse 7.5", line).replace("24", watts))
  expect plan.power == power and plan.lamps[0].watts?.text() == watts
}

const power_form = "expected: power VOLTS fuse AMPS [drop PERCENT]"
const volts_form = "a voltage is from 0.01 to 10000 volts, as in 12"
const fuse_form = "a fuse is from 0.01 to 54 amps, as in 7.5"
const drop_form = "a drop is from 0.01 to 100 percent, as in 3"
const watts_form = "watts are from 0.01 to 10000, as in 18"
const size_form = "a size is one of 0.75, 1, 1.5, 2.5, 4, 6, 10, 16"

test "a mistake in the power, watts or sizes is reported with its line" {
  (right, wrong, line, message) = each(
    ("12 fuse 7.5", "12", 7, power_form),
    ("12 fuse 7.5", "12 drop 3 fuse 7.5", 7, power_form),
    ("7.5", "7.5 drop", 7, power_form),
    ("7.5", "7.5 drop 3 drop 3", 7, power_form),
    ("7.5", "7.5\npower 12 fuse 7.5", 8, "the plan already has a power line"),
    ("12", "0", 7, volts_form),
    ("12", "12V", 7, volts_form),
    ("12", "10000.01", 7, volts_form),
    ("7.5", "0", 7, fuse_form),
    ("7.5", "7.501", 7, fuse_form),
    ("7.5", "54.01", 7, fuse_form),
    ("7.5", "7.5 drop 0", 7, drop_form),
    ("7.5", "7.5 drop 3%", 7, drop_form),
    ("7.5", "7.5 drop 100.01", 7, drop_form),
    ("24", "", 1, "expected: watts LAMP WATTS"),
    ("24", "24 24", 1, "expected: watts LAMP WATTS"),
    ("24", "0", 1, watts_form),
    ("24", "-24", 1, watts_form),
    ("24", "10000.01", 1, watts_form),
    ("24", "24\nwatts tunnel 24", 2, "the lamp 'tunnel' already has watts"),
    ("watts tunnel", "watts bow", 1, "there's no lamp named 'bow'"),
    ("watts tunnel 24", "", 6, "with power, the lamp 'tunnel' needs watts"),
    ("size 2.5", "size 2", 4, size_form),
    ("size 2.5", "size 25", 4, size_form),
    ("size 2.5", "size 2.5 size 2.5", 4, cable_form),
    ("length 9", "", 4, "with power, the cable 'A' needs a length"),
    ("7.5", "7.5\ncable idle from bow to panel", 8, "with power, the cable 'idle' needs a length"),
    ("power 12 fuse 7.5", "", 4, "a size needs a power line"),
  )
  expect read(tunnel.replace(right, wrong)) fails Mistake { line, message }
}

test "watts need a power line" {
  expect read("{hall}\nwatts hall 10") fails Mistake { line: 7, message: "watts need a power line" }
}

test "a plan needs a supply and a lamp" {
  expect read("") fails Mistake { line: none, message: "the plan has no supply" }
  expect read("box a\nsupply in a") fails Mistake { line: none, message: "the plan has no lamp" }
}

test "a line has to begin with a keyword" { expect read("socket a") fails Mistake { line: 1, .. } }

test "a line that follows a comment and a lone CR isn't lost" {
  expect read("{hall}\n# my colors\rcolor feed red") fails Mistake { line: 7, .. }
}

test "a line that follows a line separator isn't read as more boxes" {
  expect read("{hall}\nbox shed\u{2028}color feed red") fails Mistake { line: 7, .. }
}

// All that Unicode counts as the end of a line.
const line_breaks: List<Text> = [
  "\n",
  "\r\n",
  "\r",
  "\u{b}",
  "\u{c}",
  "\u{85}",
  "\u{2028}",
  "\u{2029}",
]

test "however its lines end, a plan is read as it looks or is refused" (seed: u32) {
  written = boats.written(boats.random_boat(seed, max_lamps: 2, max_switches: 2))
  var lines = written.lines().map(line => Text(line)) + ["color feed red", "", "# a remark"]
  var rng = random.new(seed)
  rng.shuffle(edit lines)
  for edit line in lines {
    if rng.chance(0.5) { line.add(" # a remark") }
  }

  plan = read(lines.join("\n"))
  for at in 1..lines.size {
    (above, below) = (lines[..at].join("\n"), lines[at..].join("\n"))
    for line_break in line_breaks {
      // Next to an LF, as a page break or a doubled CR is, it hides nothing.
      expect read("{above}{line_break}\n{line_break}{below}") == plan

      again = read("{above}{line_break}{below}") catch mistake {
        expect mistake.line == at and not line_break.ends_with("\n")
        continue
      }

      expect again == plan
    }
  }
}

// Some of what Unicode counts as white space, which also parts the words of a line.
const spaces: List<Text> = [" ", "\t", "\u{a0}", "\u{2003}", "\u{3000}"]

const hash_form = "a name can't contain '#', and a comment needs a space before it"

test "wherever a # is put, it drops only whole words or is refused" (seed: u32) {
  written = boats.written(boats.random_boat(seed, max_lamps: 2, max_switches: 2))
  var rng = random.new(seed)
  space = spaces[rng.below(spaces.size)]
  mark = ["#", "##", "#1", "# no#2"][rng.below(4)]
  plan = written.replace("box1", "kajutå").replace(" ", space)
  var above = "", number = 1
  for c in plan.chars {
    marked = "{above}{mark}{plan[above.size..]}"
    if above.is_empty() or above.ends_with("\n") or above.ends_with(space) {
      (_, some(below)) = plan[above.size..].cut('\n') else panic("each line has an end")
      expect split_lines(marked) == split_lines("{above}\n{below}")
    } else {
      expect read(marked) fails Mistake { line: number, message: hash_form }
    }

    above.push_char(c)
    if c == '\n' { number += 1 }
  }
}
