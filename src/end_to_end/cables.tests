// The conductors and connections that are listed, and the flag for a cable with too few.
import server/scenarios { CommandResult, read_file, run_command }
import /src/bench
import /src/boats
import /src/main { expect_list, with_tool }
import /src/model
import ./plans { hall }

test "lists what each cable needs, and the terminals in each box" with scenarios {
  expected = """
    Cables
      cable  from     to       conductors  needs  has  verdict
      A      panel    ceiling           3  2+E    3+E  ok, 1 spare
      B      ceiling  door              4  3+E    3+E  ok
      C      ceiling  bed               4  3+E    -    to be chosen
      D      panel    bed               0  0      -    not used

    Lamps
      hall  feed > entry (two-way) > bedside (two-way) > lamp in ceiling

    Box panel
      direct  feed        brown         A:1, supply:L
      direct  return      blue          A:2, supply:N
      direct  protective  green/yellow  A:E, supply:E

    Box ceiling
      direct  hall switched  orange        C:1, lamp hall:L
      direct  return         blue          A:2, lamp hall:N
      X1      protective     green/yellow  A:E, B:E, C:E, lamp hall:E
      X2      feed           brown         A:1, B:1
      X3      hall link 1b   gray          B:3, C:3
      X4      hall link 1a   black         B:2, C:2

    Box door
      direct  hall link 1a  black         B:2, switch entry:L1
      direct  feed          brown         B:1, switch entry:C
      direct  hall link 1b  gray          B:3, switch entry:L2
      direct  protective    green/yellow  B:E, switch entry:E

    Box bed
      direct  hall link 1b   gray          C:3, switch bedside:L1
      direct  hall switched  orange        C:1, switch bedside:C
      direct  hall link 1a   black         C:2, switch bedside:L2
      direct  protective     green/yellow  C:E, switch bedside:E

    """
  with_tool(() => {
    expect run_command("hall") == CommandResult { stdout: expected }
    expect run_command("-", input: hall) == CommandResult { stdout: expected }
  })
}

test "three switches are chained along the cables, with an intermediate between" with scenarios {
  plan = """
    box b0 b1 b2 b3
    supply in b0
    cable c1 from b0 to b1 cores 2+E
    cable c2 from b1 to b2 cores 3+E
    cable c3 from b2 to b3 cores 3+E
    switch fore in b3
    switch aft in b1
    switch mid in b2
    lamp passage in b3 by fore aft mid
    """
  expected = """
    Cables
      cable  from  to  conductors  needs  has  verdict
      c1     b0    b1           3  2+E    2+E  ok
      c2     b1    b2           4  3+E    3+E  ok
      c3     b2    b3           4  3+E    3+E  ok

    Lamps
      passage  feed > aft (two-way) > mid (intermediate) > fore (two-way) > lamp in b3

    Box b0
      direct  feed        brown         c1:1, supply:L
      direct  return      blue          c1:2, supply:N
      direct  protective  green/yellow  c1:E, supply:E

    Box b1
      direct  passage link 1a  black         c2:2, switch aft:L1
      direct  passage link 1b  gray          c2:3, switch aft:L2
      direct  feed             brown         c1:1, switch aft:C
      X1      protective       green/yellow  c1:E, c2:E, switch aft:E
      X2      return           blue          c1:2, c2:1

    Box b2
      direct  passage link 1a  black         c2:2, switch mid:L1
      direct  passage link 1b  gray          c2:3, switch mid:L2
      X1      protective       green/yellow  c2:E, c3:E, switch mid:E
      X2      return           blue          c2:1, c3:1
      direct  passage link 2a  black         c3:2, switch mid:L3
      direct  passage link 2b  gray          c3:3, switch mid:L4

    Box b3
      direct  passage link 2b   gray          c3:3, switch fore:L1
      direct  passage link 2a   black         c3:2, switch fore:L2
      direct  passage switched  orange        switch fore:C, lamp passage:L
      X1      protective        green/yellow  c3:E, switch fore:E, lamp passage:E
      direct  return            blue          c3:1, lamp passage:N

    """
  expect_list(plan, expected)
}

test "flags a cable with too few conductors, and exits with 1" with scenarios {
  (cores, verdict) = each(
    ("2+E", "TOO FEW: lacks 1 core"),
    ("4", "TOO FEW: lacks a protective core"),
    ("1", "TOO FEW: lacks 2 cores and a protective core"),
  )
  with_tool(() => {
    ran = run_command("-", input: hall.replace("door cores 3+E", "door cores {cores}"))
    expect ran.exit_code == 1 and ran.stderr == "houseboat: too few conductors in B\n"
    expect ran.stdout.lines()
        .filter(line => line.contains("TOO FEW"))
        .map(line => line.words().get(0))
      == ["B"]
    expect ran.stdout.contains("  {verdict}\n")
  })
}

test "a missing core is marked in both its boxes, and E stays protective" with scenarios {
  with_tool(() => {
    lines = run_command("-", input: hall.replace("door cores 3+E", "door cores 2+E")).stdout.lines()
    expect lines.count(line => line.contains("MISSING")) == 2
    expect lines.count(line => line.contains("B:3 (MISSING)")) == 2
    expect lines.count(line => line.contains("B:E") and line.contains("protective")) == 2
  })
}

test "a boat that's wired from the printed list works as planned" (seed: u32) with scenarios {
  var boat = boats.random_boat(seed, max_lamps: 3, max_switches: 6)
  boat.doubles_return = each(false, true)
  plan = boats.written(boat)
  with_tool(() => bench.wire_and_try(plan, run_command("-", input: plan)))
}

const readme: Str = embed "../../README.md"
const cabin: Str = embed "../../examples/cabin.plan"

fn as_code_block(text: Str) -> Text {
  lines = text.lines().map(line => if line.is_empty() { "" } else { "    {line}" })
  "\n\n{lines.join("\n")}\n\n"
}

test "the README's first example gives the list that's shown there, and works" with scenarios {
  with_tool(() => {
    ran = run_command("-", input: cabin)
    expect readme.contains(as_code_block(cabin)) and readme.contains(as_code_block(ran.stdout))
    bench.wire_and_try(cabin, ran)
  })
}

const kingfisher: Str = embed "../../examples/kingfisher.plan"

test "the larger example works when it's wired from the printed list" with scenarios {
  with_tool(() => bench.wire_and_try(kingfisher, run_command("-", input: kingfisher)))
}

// Any two of its boxes have a cable between them.
fn cobweb(boxes: Int) -> Text {
  var plan = "supply in b0\nswitch s in b1\nswitch t in b2\nlamp hall in b3 by s t\n"
  for to in 0..boxes {
    plan.add("box b{to}\n")
    for from in 0..to { plan.add("cable c{from}.{to} from b{from} to b{to}\n") }
  }

  plan
}

test "the list and the drawing say so if there were too many wirings to try" with scenarios {
  remark = "There are too many wirings to try them all, so another might need fewer conductors."
  (boxes, has_remark) = each((4, false), (8, true))
  with_tool(() => {
    ran = run_command("- --svg web.svg", input: cobweb(boxes))
    bench.wire_and_try(cobweb(boxes), ran)
    expect ran.stdout.contains("\n  {remark}\n\nLamps") == has_remark
    expect read_file("web.svg")?.contains(">{remark}</text>") == has_remark
  })
}

// `old` makes a ring, and the lamp has too many switches for each order to be tried around one.
fn six_switches(listed: [Int]) -> Text {
  """
    box panel hall aft bow
    supply in panel unearthed
    cable A from panel to hall cores 3 length 8
    cable B from hall to aft cores 4 length 8.5
    cable C from hall to bow cores 3 length 6
    cable old from panel to hall cores 2 length 9
    switch s1 in aft
    switch s2 in bow
    switch s3 in hall
    switch s4 in panel
    switch s5 in bow
    switch s6 in bow
    lamp l in panel by {listed.map(n => "s{n}").join(" ")}
    """
}

test "an unneeded cable gets no other flagged, however the switches are listed" with scenarios {
  set_time_limit(120s)
  with_tool(() => {
    for listed in model.every_order([1, 2, 3, 4, 5, 6]) {
      ran = run_command("-", input: six_switches(listed))
      expect (listed, ran.exit_code, ran.stderr) == (listed, 0, "")
      if listed.is_sorted() { bench.wire_and_try(six_switches(listed), ran) }
    }
  })
}

test "standard error says if a flag may only be for want of trying every wiring" with scenarios {
  (listed, doubt): (List<Int>, Str) =
    each(([1, 2, 3, 4, 5], ""), ([1, 2, 3, 4, 5, 6], "; another wiring might fit"))
  plan = six_switches(listed).replace("cores 4", "cores 1").replace("cores 3", "cores 9")
  with_tool(() => {
    ran = run_command("-", input: if listed.has(6) { plan } else { plan.replace("switch s6", "#") })
    expect ran.exit_code == 1 and ran.stderr == "houseboat: too few conductors in B{doubt}\n"
  })
}

test "a boat that can't fit is listed with the least shortage that was found" with scenarios {
  plan = """
    box b0 b1 b2 b3
    supply in b0 unearthed
    cable A from b0 to b1 cores 9 length 8
    cable B from b1 to b2 cores 1 length 8
    cable C from b1 to b3 cores 9 length 6
    cable old from b0 to b1 cores 2 length 9
    switch s1 in b2
    switch s2 in b3
    switch s3 in b1
    switch s4 in b0
    switch s5 in b3
    switch s6 in b3
    lamp l in b0 by s1 s2 s3 s4 s5 s6
    """
  expected = """
    Cables
      cable  from  to  conductors  needs  has  verdict
      A      b0    b1           3  3      9    ok, 6 spare
      B      b1    b2           3  3      1    TOO FEW: lacks 2 cores
      C      b1    b3           4  4      9    ok, 5 spare
      old    b0    b1           0  0      2    not used
      There are too many wirings to try them all, so another might need fewer conductors.

    Lamps
      l  feed > s1 (two-way) > s3 (intermediate) > s2 (intermediate) > s5 (intermediate) > s6 (intermediate) > s4 (two-way) > lamp in b0

    Box b0
      direct  l link 5b   gray    A:3, switch s4:L1
      direct  l link 5a   black   A:2, switch s4:L2
      direct  l switched  orange  switch s4:C, lamp l:L
      direct  return      blue    supply:N, lamp l:N
      direct  feed        brown   A:1, supply:L

    Box b1
      direct  l link 1a  black  B:2 (MISSING), switch s3:L1
      direct  l link 1b  gray   B:3 (MISSING), switch s3:L2
      direct  l link 2a  black  C:1, switch s3:L3
      direct  l link 2b  gray   C:2, switch s3:L4
      X1      feed       brown  A:1, B:1
      X2      l link 5b  gray   A:3, C:4
      X3      l link 5a  black  A:2, C:3

    Box b2
      direct  l link 1a  black  B:2 (MISSING), switch s1:L1
      direct  feed       brown  B:1, switch s1:C
      direct  l link 1b  gray   B:3 (MISSING), switch s1:L2

    Box b3
      direct  l link 2a  black  C:1, switch s2:L1
      direct  l link 2b  gray   C:2, switch s2:L2
      direct  l link 3a  black  switch s2:L3, switch s5:L1
      direct  l link 3b  gray   switch s2:L4, switch s5:L2
      direct  l link 4a  black  switch s5:L3, switch s6:L1
      direct  l link 4b  gray   switch s5:L4, switch s6:L2
      direct  l link 5a  black  C:3, switch s6:L3
      direct  l link 5b  gray   C:4, switch s6:L4

    """
  expect_list(plan, expected, "too few conductors in B; another wiring might fit")
}
