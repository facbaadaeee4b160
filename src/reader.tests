import random
import ./boats

const hall = """
  box panel ceiling door
  supply in panel
  cable A from panel to ceiling cores 2+E length 4.5
  cable B from ceiling to door  # not bought yet
  switch entry in door
  lamp hall in ceiling by entry
  """

test "reads each part of a plan" {
  expect read(hall) == Plan {
    boxes: ["panel", "ceiling", "door"],
    supply: Supply { box: 0, is_earthed: true },
    colors: Colors(Map()),
    cables: [
      Cable {
        name: "A",
        from: 0,
        to: 1,
        cores: Cores { working: 2, has_protective: true },
        length: 4.5,
      },
      Cable { name: "B", from: 1, to: 2, cores: none, length: none },
    ],
    lamps: [Lamp { name: "hall", boxes: [1], switches: [Switch { name: "entry", box: 2 }] }],
  }
}

test "any boat reads back as it was written" (seed: u32) {
  plan = boats.random_boat(seed, max_lamps: 4, max_switches: 4)
  expect read(boats.written(plan)) == plan
}

test "a name can be used before its line, in a file from any editor" {
  expect read(hall.lines().reversed().join("\n")).lamps == read(hall).lamps
  expect read("\u{feff}" + hall.replace("\n", "\r\n\r\n").replace(" ", "\t")) == read(hall)
}

test "a supply can be unearthed, and a cable can lack a protective core" {
  plan = read(hall.replace("in panel", "in panel unearthed").replace("2+E", "3"))
  expect not plan.supply.is_earthed
  expect plan.cables[0].cores == Cores { working: 3, has_protective: false }
}

test "the electrician's colors replace the usual ones" {
  colors = read("{hall}\ncolor feed black\ncolor link-b red/white\ncolor protective green").colors
  expect Role.all.map(role => colors.of_role(role).label())
    == ["black", "blue", "orange", "black", "red/white", "green"]
}

test "a role takes one color, which has to be known" {
  expect read("{hall}\ncolor feed red\ncolor feed red") fails Mistake {
    line: 8,
    message: "feed already has a color",
  }

  expect read("{hall}\ncolor feed {each("mauve", "red/", "red/white/blue")}") fails Mistake {
    line: 7,
    ..,
  }
}

const cable_form = "expected: cable NAME from BOX to BOX [cores N+E] [length METERS]"
const lamp_form = "expected: lamp NAME in BOX... by SWITCH..."
const cores_form = "write cores as 2+E, or as 2 if none of them is protective"
const length_form = "a length is from 0.01 to 10000 meters, as in 2.5"

test "a mistake is reported with its line" {
  (line, message) = each(
    ("box", "expected: box NAME..."),
    ("box door", "there's already a box named 'door'"),
    ("box a\u{1b}b", "the line has a control character"),
    ("supply in door", "the plan already has a supply"),
    ("color feed", "expected: color ROLE COLOR"),
    ("color live red", "a role is one of feed, return, switched, link-a, link-b, protective"),
    ("color switched yellow/green", "switched can't have the color of the protective conductor"),
    ("color protective grey", "link-b can't have the color of the protective conductor"),
    ("cable A from panel to door", "there's already a cable named 'A'"),
    ("cable C from panel to roof", "there's no box named 'roof'"),
    ("cable C from door to door", "a cable has to join two different boxes"),
    ("cable C panel door", cable_form),
    ("cable C from panel to door cores", cable_form),
    ("cable C from panel to door cores 2 cores 3", cable_form),
    ("cable C from panel to door cores -1", cores_form),
    ("cable C from panel to door cores 99999999999999999999+E", cores_form),
    ("cable C from panel to door length 0", length_form),
    ("cable C from panel to door length 10000.01", length_form),
    ("switch entry in panel", "there's already a switch named 'entry'"),
    ("switch spare in panel", "the switch 'spare' works no lamp"),
    ("switch far in shed\nbox shed", "no cables lead from the supply to 'shed'"),
    ("lamp far in shed by entry\nbox shed", "no cables lead from the supply to 'shed'"),
    ("lamp hall in door by entry", "there's already a lamp named 'hall'"),
    ("lamp porch in door by entry", "the switch 'entry' already works the lamp 'hall'"),
    ("lamp porch in door by exit", "there's no switch named 'exit'"),
    ("lamp porch in door door by entry", "the box 'door' is listed twice"),
    ("lamp porch in door", lamp_form),
    ("lamp porch in door by", lamp_form),
    ("lamp porch in by entry", lamp_form),
  )
  expect read("{hall}\n{line}") fails Mistake { line: 7, message }
}

test "a plan needs a supply and a lamp" {
  expect read("") fails Mistake { line: none, message: "the plan has no supply" }
  expect read("box a\nsupply in a") fails Mistake { line: none, message: "the plan has no lamp" }
}

test "a line has to begin with a keyword" { expect read("socket a") fails Mistake { line: 1, .. } }

test "a line that follows a comment and a lone CR isn't lost" {
  expect read("{hall}\n# my colors\rcolor feed red") fails Mistake { line: 7, .. }
}

test "a line that follows a line separator isn't read as more boxes" {
  expect read("{hall}\nbox shed\u{2028}color feed red") fails Mistake { line: 7, .. }
}

// All that Unicode counts as the end of a line.
const line_breaks: List<Text> = [
  "\n",
  "\r\n",
  "\r",
  "\u{b}",
  "\u{c}",
  "\u{85}",
  "\u{2028}",
  "\u{2029}",
]

test "however its lines end, a plan is read as it looks or is refused" (seed: u32) {
  written = boats.written(boats.random_boat(seed, max_lamps: 2, max_switches: 2))
  var lines = written.lines().map(line => Text(line)) + ["color feed red", "", "# a remark"]
  var rng = random.new(seed)
  rng.shuffle(edit lines)
  for edit line in lines {
    if rng.chance(0.5) { line.add(" # a remark") }
  }

  plan = read(lines.join("\n"))
  for at in 1..lines.size {
    (above, below) = (lines[..at].join("\n"), lines[at..].join("\n"))
    for line_break in line_breaks {
      // Next to an LF, as a page break or a doubled CR is, it hides nothing.
      expect read("{above}{line_break}\n{line_break}{below}") == plan

      again = read("{above}{line_break}{below}") catch mistake {
        expect mistake.line == at and not line_break.ends_with("\n")
        continue
      }

      expect again == plan
    }
  }
}

// Some of what Unicode counts as white space, which also parts the words of a line.
const spaces: List<Text> = [" ", "\t", "\u{a0}", "\u{2003}", "\u{3000}"]

const hash_form = "a name can't contain '#', and a comment needs a space before it"

test "wherever a # is put, it drops only whole words or is refused" (seed: u32) {
  written = boats.written(boats.random_boat(seed, max_lamps: 2, max_switches: 2))
  var rng = random.new(seed)
  space = spaces[rng.below(spaces.size)]
  mark = ["#", "##", "#1", "# no#2"][rng.below(4)]
  plan = written.replace("box1", "kajutå").replace(" ", space)
  var above = "", number = 1
  for c in plan.chars {
    marked = "{above}{mark}{plan[above.size..]}"
    if above.is_empty() or above.ends_with("\n") or above.ends_with(space) {
      (_, some(below)) = plan[above.size..].cut('\n') else panic("each line has an end")
      expect split_lines(marked) == split_lines("{above}\n{below}")
    } else {
      expect read(marked) fails Mistake { line: number, message: hash_form }
    }

    above.push_char(c)
    if c == '\n' { number += 1 }
  }
}
