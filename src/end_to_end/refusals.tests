// Plans that are refused, and the comments and names that come close. reader.tests has each
// message.
import server/scenarios { read_file, run_command, write_file }
import /src/bench
import /src/main { refusal, with_tool }
import ./plans { hall, tunnel }

test "a plan that can't be read exits with 2" with scenarios {
  with_tool(() => {
    write_file("binary", [u8(255)])
    expect run_command("x") == refusal("\"x\": no such file or folder")
    expect run_command("binary") == refusal("the plan isn't UTF-8 text")
    expect run_command("-", input: "box a") == refusal("the plan has no supply")
    expect run_command("-", input: "box a\nsupply in b")
      == refusal("line 2: there's no box named 'b'")
    expect run_command("--help").stdout.contains("usage")
  })
}

test "a color comes before a lamp's mistake, unless it's only like the return's" with scenarios {
  one_lamp = "switch s in a\nlamp l in a by s\n"
  two_lamps = "switch s in a\nlamp one in a by s\nlamp two in a by s\n"
  (lines, message) = each(
    ("color feed blue\n{two_lamps}", "line 6: the switch 's' already works the lamp 'one'"),
    (
      "color feed green\n{two_lamps}",
      "line 3: feed can't be green or green/yellow, which only a protective conductor may be",
    ),
    (
      "color feed green\ncolor protective gray\n{one_lamp}",
      "line 4: link-b can't have the color of the protective conductor",
    ),
  )
  with_tool(() => {
    expect run_command("-", input: "box a\nsupply in a\n{lines}") == refusal(message)
  })
}

test "power needs each cable's length, and watts need power" with scenarios {
  unmeasured = tunnel(["power 12 fuse 10"], "size 1.5", watts: "10", is_earthed: true)
  unpowered = tunnel([], "length 3", watts: "10", is_earthed: true)
  with_tool(() => {
    expect run_command("-", input: unmeasured)
      == refusal("line 4: with power, the cable 'A' needs a length")
    expect run_command("-", input: unpowered) == refusal("line 6: watts need a power line")
  })
}

test "only the return can be doubled, and only once" with scenarios {
  plan = tunnel(["double return"], "cores 3+E", is_earthed: true)
  with_tool(() => {
    expect run_command("-", input: "{plan}double return\n")
      == refusal("line 7: the plan already doubles the return")
    expect run_command("-", input: plan.replace("return", "feed"))
      == refusal("line 3: expected: double return")
  })
}

test "a cable can't be named supply" with scenarios {
  plan = tunnel([], "cores 2+E", is_earthed: true, cable_name: "supply")
  with_tool(() => {
    expect run_command("-", input: plan)
      == refusal("line 3: a cable can't be named 'supply', which is the supply's own name")
  })
}

// A name could only be mistaken for something else that the list says, so he tries each of its
// words.
test "whatever a cable is named, no two ends in a box are listed alike" with scenarios {
  with_tool(() => {
    words = run_command("hall").stdout.words().map(word => Text(word))
    names = Set.of(words + words.map(word => Text(word.cut(':').0)) + ["Supply", "supply2"])
    for name in names.keys().filter(name => name is not "B" | "C" | "D") {
      ran = run_command("-", input: hall.replace("cable A", "cable {name}"))
      if ran.exit_code == 2 {
        expect name == "supply"
        continue
      }

      ends =
        bench.read_listing(ran.stdout, bench.read_boat(hall)).joints.flat_map(joint => joint.ends)
      expect (name, Set.of(ends).size) == (name, ends.size)
    }
  })
}

const berth = """
  box hall berth
  supply in hall
  cable B from hall to berth cores 1+E
  switch s in berth
  lamp l in hall by s
  """

test "a # in a word is refused, and doesn't hide a cable that's too small" with scenarios {
  message = "a name can't contain '#', and a comment needs a space before it"
  with_tool(() => {
    write_file("boat.plan", berth.replace("berth", "berth#1"))
    expect run_command("boat.plan --svg boat.svg") == refusal("line 1: {message}")
    expect read_file("boat.svg") is none
    expect run_command("-", input: berth.replace("1+E", "2+E#note")) == refusal("line 3: {message}")
  })
}

test "a # begins a comment after white space, and is free inside one" with scenarios {
  plan = """
    #refit no#2
    box hall berth #1
      # berth#1 is forward
    supply in hall\t#shore
    cable B from hall to berth cores 1+E # drum#4
    switch s in berth
    lamp l in hall by s
    """
  expected = """
    Cables
      cable  from  to     conductors  needs  has  verdict
      B      hall  berth           3  2+E    1+E  TOO FEW: lacks 1 core

    Lamps
      l  feed > s (one-way) > lamp in hall

    Box hall
      direct  feed        brown         B:1, supply:L
      direct  return      blue          supply:N, lamp l:N
      direct  l switched  orange        B:2 (MISSING), lamp l:L
      X1      protective  green/yellow  B:E, supply:E, lamp l:E

    Box berth
      direct  feed        brown         B:1, switch s:C
      direct  l switched  orange        B:2 (MISSING), switch s:L1
      direct  protective  green/yellow  B:E, switch s:E

    """
  with_tool(() => {
    ran = run_command("-", input: plan)
    expect ran.exit_code == 1 and ran.stdout == expected
  })
}

test "a damaged plan is worked out or refused" (position: u16, new_byte: u8?) with scenarios {
  var input = copy hall.bytes
  index = Int(position) % input.size
  if new_byte is some(byte) { input[index] = byte } else { input.truncate(index) }
  with_tool(() => {
    write_file("damaged", input)
    ran = run_command("damaged")
    expect ran.exit_code
      == if ran.stdout.is_empty() { 2 } else { u8(ran.stdout.contains("TOO FEW")) }
  })
}
