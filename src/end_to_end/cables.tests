// The conductors and connections that are listed, and the flag for a cable with too few.
import server/scenarios { CommandResult, read_file, run_command }
import /src/bench
import /src/boats
import /src/main { with_tool }
import /src/model
import ./plans { hall }

test "lists what each cable needs, and the terminals in each box" with scenarios {
  expected = """
    Cables
      cable  from     to       conductors  needs  has  verdict
      A      panel    ceiling           3  2+E    3+E  ok, 1 spare
      B      ceiling  door              4  3+E    3+E  ok
      C      ceiling  bed               4  3+E    -    to be chosen
      D      panel    bed               0  0      -    not used

    Lamps
      hall  feed > entry (two-way) > bedside (two-way) > lamp in ceiling

    Box panel
      direct  feed        brown         A:1, supply:L
      direct  return      blue          A:2, supply:N
      direct  protective  green/yellow  A:E, supply:E

    Box ceiling
      direct  hall switched  orange        C:1, lamp hall:L
      direct  return         blue          A:2, lamp hall:N
      X1      protective     green/yellow  A:E, B:E, C:E, lamp hall:E
      X2      feed           brown         A:1, B:1
      X3      hall link 1b   gray          B:3, C:3
      X4      hall link 1a   black         B:2, C:2

    Box door
      direct  hall link 1a  black         B:2, switch entry:L1
      direct  feed          brown         B:1, switch entry:C
      direct  hall link 1b  gray          B:3, switch entry:L2
      direct  protective    green/yellow  B:E, switch entry:E

    Box bed
      direct  hall link 1b   gray          C:3, switch bedside:L1
      direct  hall switched  orange        C:1, switch bedside:C
      direct  hall link 1a   black         C:2, switch bedside:L2
      direct  protective     green/yellow  C:E, switch bedside:E

    """
  with_tool(() => {
    expect run_command("hall") == CommandResult { stdout: expected }
    expect run_command("-", input: hall) == CommandResult { stdout: expected }
  })
}

test "flags a cable with too few conductors, and exits with 1" with scenarios {
  (cores, verdict) = each(
    ("2+E", "TOO FEW: lacks 1 core"),
    ("4", "TOO FEW: lacks a protective core"),
    ("1", "TOO FEW: lacks 2 cores and a protective core"),
  )
  with_tool(() => {
    ran = run_command("-", input: hall.replace("door cores 3+E", "door cores {cores}"))
    expect ran.exit_code == 1 and ran.stderr == "houseboat: too few conductors in B\n"
    expect ran.stdout.lines()
        .filter(line => line.contains("TOO FEW"))
        .map(line => line.words().get(0))
      == ["B"]
    expect ran.stdout.contains("  {verdict}\n")
  })
}

test "a missing core is marked in both its boxes, and E stays protective" with scenarios {
  with_tool(() => {
    lines = run_command("-", input: hall.replace("door cores 3+E", "door cores 2+E")).stdout.lines()
    expect lines.count(line => line.contains("MISSING")) == 2
    expect lines.count(line => line.contains("B:3 (MISSING)")) == 2
    expect lines.count(line => line.contains("B:E") and line.contains("protective")) == 2
  })
}

test "a boat that's wired from the printed list works as planned" (seed: u32) with scenarios {
  var boat = boats.random_boat(seed, max_lamps: 3, max_switches: 6)
  boat.doubles_return = each(false, true)
  plan = boats.written(boat)
  with_tool(() => bench.wire_and_try(plan, run_command("-", input: plan)))
}

const kingfisher: Str = embed "../../examples/kingfisher.plan"

test "the example works when it's wired from the printed list" with scenarios {
  with_tool(() => bench.wire_and_try(kingfisher, run_command("-", input: kingfisher)))
}

// Any two of its boxes have a cable between them.
fn cobweb(boxes: Int) -> Text {
  var plan = "supply in b0\nswitch s in b1\nswitch t in b2\nlamp hall in b3 by s t\n"
  for to in 0..boxes {
    plan.add("box b{to}\n")
    for from in 0..to { plan.add("cable c{from}.{to} from b{from} to b{to}\n") }
  }

  plan
}

test "the list and the drawing say so if there were too many wirings to try" with scenarios {
  remark = "There are too many wirings to try them all, so another might need fewer conductors."
  (boxes, has_remark) = each((4, false), (8, true))
  with_tool(() => {
    ran = run_command("- --svg web.svg", input: cobweb(boxes))
    bench.wire_and_try(cobweb(boxes), ran)
    expect ran.stdout.contains("\n  {remark}\n\nLamps") == has_remark
    expect read_file("web.svg")?.contains(">{remark}</text>") == has_remark
  })
}

// `old` makes a ring, and the lamp has too many switches for each order to be tried around one.
fn six_switches(listed: [Int]) -> Text {
  """
    box panel hall aft bow
    supply in panel unearthed
    cable A from panel to hall cores 3 length 8
    cable B from hall to aft cores 4 length 8.5
    cable C from hall to bow cores 3 length 6
    cable old from panel to hall cores 2 length 9
    switch s1 in aft
    switch s2 in bow
    switch s3 in hall
    switch s4 in panel
    switch s5 in bow
    switch s6 in bow
    lamp l in panel by {listed.map(n => "s{n}").join(" ")}
    """
}

test "an unneeded cable gets no other flagged, however the switches are listed" with scenarios {
  set_time_limit(120s)
  with_tool(() => {
    for listed in model.every_order([1, 2, 3, 4, 5, 6]) {
      ran = run_command("-", input: six_switches(listed))
      expect (listed, ran.exit_code, ran.stderr) == (listed, 0, "")
      if listed.is_sorted() { bench.wire_and_try(six_switches(listed), ran) }
    }
  })
}

test "standard error says if a flag may only be for want of trying every wiring" with scenarios {
  (listed, doubt): (List<Int>, Str) =
    each(([1, 2, 3, 4, 5], ""), ([1, 2, 3, 4, 5, 6], "; another wiring might fit"))
  plan = six_switches(listed).replace("cores 4", "cores 1").replace("cores 3", "cores 9")
  with_tool(() => {
    ran = run_command("-", input: if listed.has(6) { plan } else { plan.replace("switch s6", "#") })
    expect ran.exit_code == 1 and ran.stderr == "houseboat: too few conductors in B{doubt}\n"
  })
}
