// These tests run the real main on a simulated machine.
import server/scenarios { CommandResult, read_file, run_command, start_command, write_file }
import ./bench
import ./boats
import ./model
import ./end_to_end/plans { hall, tunnel }

pub fn with_files(files: [(Str, [u8])], scene: fn()) {
  scenarios.run(main, autostart: false, files: files, scene)
}

pub fn with_tool(scene: fn()) { with_files([("hall", hall)], scene) }

test "lists what each cable needs, and the terminals in each box" with scenarios {
  expected = """
    Cables
      cable  from     to       conductors  needs  has  verdict
      A      panel    ceiling           3  2+E    3+E  ok, 1 spare
      B      ceiling  door              4  3+E    3+E  ok
      C      ceiling  bed               4  3+E    -    to be chosen
      D      panel    bed               0  0      -    not used

    Lamps
      hall  feed > entry (two-way) > bedside (two-way) > lamp in ceiling

    Box panel
      direct  feed        brown         A:1, supply:L
      direct  return      blue          A:2, supply:N
      direct  protective  green/yellow  A:E, supply:E

    Box ceiling
      direct  hall switched  orange        C:1, lamp hall:L
      direct  return         blue          A:2, lamp hall:N
      X1      protective     green/yellow  A:E, B:E, C:E, lamp hall:E
      X2      feed           brown         A:1, B:1
      X3      hall link 1b   gray          B:3, C:3
      X4      hall link 1a   black         B:2, C:2

    Box door
      direct  hall link 1a  black         B:2, switch entry:L1
      direct  feed          brown         B:1, switch entry:C
      direct  hall link 1b  gray          B:3, switch entry:L2
      direct  protective    green/yellow  B:E, switch entry:E

    Box bed
      direct  hall link 1b   gray          C:3, switch bedside:L1
      direct  hall switched  orange        C:1, switch bedside:C
      direct  hall link 1a   black         C:2, switch bedside:L2
      direct  protective     green/yellow  C:E, switch bedside:E

    """
  with_tool(() => {
    expect run_command("hall") == CommandResult { stdout: expected }
    expect run_command("-", input: hall) == CommandResult { stdout: expected }
  })
}

test "flags a cable with too few conductors, and exits with 1" with scenarios {
  (cores, verdict) = each(
    ("2+E", "TOO FEW: lacks 1 core"),
    ("4", "TOO FEW: lacks a protective core"),
    ("1", "TOO FEW: lacks 2 cores and a protective core"),
  )
  with_tool(() => {
    ran = run_command("-", input: hall.replace("door cores 3+E", "door cores {cores}"))
    expect ran.exit_code == 1 and ran.stderr == "houseboat: too few conductors in B\n"
    expect ran.stdout.lines()
        .filter(line => line.contains("TOO FEW"))
        .map(line => line.words().get(0))
      == ["B"]
    expect ran.stdout.contains("  {verdict}\n")
  })
}

test "a missing core is marked in both its boxes, and E stays protective" with scenarios {
  with_tool(() => {
    lines = run_command("-", input: hall.replace("door cores 3+E", "door cores 2+E")).stdout.lines()
    expect lines.count(line => line.contains("MISSING")) == 2
    expect lines.count(line => line.contains("B:3 (MISSING)")) == 2
    expect lines.count(line => line.contains("B:E") and line.contains("protective")) == 2
  })
}

test "a boat that's wired from the printed list works as planned" (seed: u32) with scenarios {
  var boat = boats.random_boat(seed, max_lamps: 3, max_switches: 6)
  boat.doubles_return = each(false, true)
  plan = boats.written(boat)
  with_tool(() => bench.wire_and_try(plan, run_command("-", input: plan)))
}

const kingfisher: Str = embed "../examples/kingfisher.plan"

test "the example works when it's wired from the printed list" with scenarios {
  with_tool(() => bench.wire_and_try(kingfisher, run_command("-", input: kingfisher)))
}

// Any two of its boxes have a cable between them.
fn cobweb(boxes: Int) -> Text {
  var plan = "supply in b0\nswitch s in b1\nswitch t in b2\nlamp hall in b3 by s t\n"
  for to in 0..boxes {
    plan.add("box b{to}\n")
    for from in 0..to { plan.add("cable c{from}.{to} from b{from} to b{to}\n") }
  }

  plan
}

test "the list and the drawing say so if there were too many wirings to try" with scenarios {
  remark = "There are too many wirings to try them all, so another might need fewer conductors."
  (boxes, has_remark) = each((4, false), (8, true))
  with_tool(() => {
    ran = run_command("- --svg web.svg", input: cobweb(boxes))
    bench.wire_and_try(cobweb(boxes), ran)
    expect ran.stdout.contains("\n  {remark}\n\nLamps") == has_remark
    expect read_file("web.svg")?.contains(">{remark}</text>") == has_remark
  })
}

// `old` makes a ring, and the lamp has too many switches for each order to be tried around one.
fn six_switches(listed: [Int]) -> Text {
  """
    box panel hall aft bow
    supply in panel unearthed
    cable A from panel to hall cores 3 length 8
    cable B from hall to aft cores 4 length 8.5
    cable C from hall to bow cores 3 length 6
    cable old from panel to hall cores 2 length 9
    switch s1 in aft
    switch s2 in bow
    switch s3 in hall
    switch s4 in panel
    switch s5 in bow
    switch s6 in bow
    lamp l in panel by {listed.map(n => "s{n}").join(" ")}
    """
}

test "an unneeded cable gets no other flagged, however the switches are listed" with scenarios {
  set_time_limit(120s)
  with_tool(() => {
    for listed in model.every_order([1, 2, 3, 4, 5, 6]) {
      ran = run_command("-", input: six_switches(listed))
      expect (listed, ran.exit_code, ran.stderr) == (listed, 0, "")
      if listed.is_sorted() { bench.wire_and_try(six_switches(listed), ran) }
    }
  })
}

test "standard error says if a flag may only be for want of trying every wiring" with scenarios {
  (listed, doubt): (List<Int>, Str) =
    each(([1, 2, 3, 4, 5], ""), ([1, 2, 3, 4, 5, 6], "; another wiring might fit"))
  plan = six_switches(listed).replace("cores 4", "cores 1").replace("cores 3", "cores 9")
  with_tool(() => {
    ran = run_command("-", input: if listed.has(6) { plan } else { plan.replace("switch s6", "#") })
    expect ran.exit_code == 1 and ran.stderr == "houseboat: too few conductors in B{doubt}\n"
  })
}

pub fn refusal(message: Str) -> CommandResult {
  CommandResult { exit_code: 2, stderr: "houseboat: {message}\n" }
}

pub fn expect_list(plan: Str, expected: Str, complaint: Str = "") {
  with_tool(() => {
    write_file("boat.plan", plan)
    expect run_command("boat.plan") == CommandResult {
      exit_code: u8(not complaint.is_empty()),
      stdout: expected,
      stderr: if complaint.is_empty() { "" } else { "houseboat: {complaint}\n" },
    }
  })
}

test "an idle core doubles the return, in just the cables that carry it" with scenarios {
  plan = """
    box panel ceiling door
    supply in panel
    cable A from panel to ceiling cores 4+E
    cable B from ceiling to door cores 3+E
    switch s in door
    lamp cabin in ceiling by s
    double return
    """
  expected = """
    Cables
      cable  from     to       conductors  needs  has  verdict
      A      panel    ceiling           3  2+E    4+E  ok, return doubled, 1 spare
      B      ceiling  door              3  2+E    3+E  ok, 1 spare

    Lamps
      cabin  feed > s (one-way) > lamp in ceiling

    Box panel
      direct  feed        brown         A:1, supply:L
      X1      return      blue          A:2, A:3, supply:N
      direct  protective  green/yellow  A:E, supply:E

    Box ceiling
      direct  cabin switched  orange        B:2, lamp cabin:L
      X1      return          blue          A:2, A:3, lamp cabin:N
      X2      protective      green/yellow  A:E, B:E, lamp cabin:E
      X3      feed            brown         A:1, B:1

    Box door
      direct  feed            brown         B:1, switch s:C
      direct  cabin switched  orange        B:2, switch s:L1
      direct  protective      green/yellow  B:E, switch s:E

    """
  expect_list(plan, expected)
}

test "an idle protective core never doubles the return" with scenarios {
  plan = tunnel(["power 12 fuse 2 drop 3.5"], "size 1.5 cores 2+E length 9", watts: "24")
  with_tool(() => {
    expect run_command("-", input: "{plan}double return") == run_command("-", input: plan)
  })
}

test "a doubled return loses half as much" with scenarios {
  plan = tunnel(["power 12 fuse 5", "double return"], "cores 3 length 9 size 1.5", watts: "24")
  expected = """
    Cables
      cable  from   to   conductors  needs  has  verdict
      A      panel  bow           2  2      3    ok, return doubled

    Lamps
      tunnel  feed > s (one-way) > lamp in bow

    Sizes
      cable  mm2  verdict
      A      1.5  ok

    Drops
      lamp    box  volts  percent  verdict
      tunnel  bow   0.32     2.63  ok

    Fuse
      load 2.00 A, fuse 5.00 A: ok

    Box panel
      direct  feed             brown   supply:L, switch s:C
      X1      return           blue    A:1, A:3, supply:N
      direct  tunnel switched  orange  A:2, switch s:L1

    Box bow
      direct  tunnel switched  orange  A:2, lamp tunnel:L
      X1      return           blue    A:1, A:3, lamp tunnel:N

    """
  expect_list(plan, expected)
}

test "a full cable and one that's to be chosen keep a single return" with scenarios {
  plan = """
    box panel galley saloon cabin
    supply in panel unearthed
    power 12 fuse 10
    double return
    cable A from panel to galley cores 4 length 3 size 2.5
    cable B from galley to saloon cores 2 length 4 size 1.5
    cable C from saloon to cabin length 2
    switch g in galley
    switch c in panel
    lamp galley in galley by g
    lamp cabin in cabin by c
    watts galley 12
    watts cabin 18
    """
  expected = """
    Cables
      cable  from    to      conductors  needs  has  verdict
      A      panel   galley           3  3      4    ok, return doubled
      B      galley  saloon           2  2      2    ok
      C      saloon  cabin            2  2      -    to be chosen

    Lamps
      galley  feed > g (one-way) > lamp in galley
      cabin   feed > c (one-way) > lamp in cabin

    Sizes
      cable  mm2  verdict
      A      2.5  ok
      B      1.5  ok
      C      1.5  chosen

    Drops
      lamp    box     volts  percent  verdict
      galley  galley   0.05     0.40  ok
      cabin   cabin    0.27     2.24  ok

    Fuse
      load 2.50 A, fuse 10.00 A: ok

    Box panel
      X1      feed            brown   A:1, supply:L, switch c:C
      X2      return          blue    A:2, A:4, supply:N
      direct  cabin switched  orange  A:3, switch c:L1

    Box galley
      direct  feed             brown   A:1, switch g:C
      direct  galley switched  orange  switch g:L1, lamp galley:L
      X1      return           blue    A:2, A:4, B:1, lamp galley:N
      X2      cabin switched   orange  A:3, B:2

    Box saloon
      X1  cabin switched  orange  B:2, C:2
      X2  return          blue    B:1, C:1

    Box cabin
      direct  cabin switched  orange  C:2, lamp cabin:L
      direct  return          blue    C:1, lamp cabin:N

    """
  expect_list(plan, expected)
}

test "a size is chosen by the drop with the return doubled" with scenarios {
  settings: List<Str> = ["power 12 fuse 10 drop 3.5", "double return"]
  plan = tunnel(settings, "cores 3+E length 12", watts: "24", is_earthed: true)
  expected = """
    Cables
      cable  from   to   conductors  needs  has  verdict
      A      panel  bow           3  2+E    3+E  ok, return doubled

    Lamps
      tunnel  feed > s (one-way) > lamp in bow

    Sizes
      cable  mm2  verdict
      A      1.5  CHECK: size not given

    Drops
      lamp    box  volts  percent  verdict
      tunnel  bow   0.42     3.50  ok

    Fuse
      load 2.00 A, fuse 10.00 A: ok

    Box panel
      direct  feed             brown         supply:L, switch s:C
      X1      return           blue          A:1, A:3, supply:N
      direct  tunnel switched  orange        A:2, switch s:L1
      X2      protective       green/yellow  A:E, supply:E, switch s:E

    Box bow
      direct  tunnel switched  orange        A:2, lamp tunnel:L
      X1      return           blue          A:1, A:3, lamp tunnel:N
      direct  protective       green/yellow  A:E, lamp tunnel:E

    """
  expect_list(plan, expected, "size not given for A")
}

test "a doubled cable can be too thin, and one with too few isn't doubled" with scenarios {
  plan = """
    box panel saloon bow store
    supply in panel
    power 12 fuse 10
    double return
    cable A from panel to saloon cores 3+E length 4 size 1
    cable B from saloon to bow cores 3 length 5 size 1.5
    cable C from panel to store cores 4+E length 2
    switch s in panel
    lamp deck in saloon bow by s
    watts deck 6
    """
  expected = """
    Cables
      cable  from    to      conductors  needs  has  verdict
      A      panel   saloon           3  2+E    3+E  ok, return doubled
      B      saloon  bow              3  2+E    3    TOO FEW: lacks a protective core
      C      panel   store            0  0      4+E  not used

    Lamps
      deck  feed > s (one-way) > lamp in saloon, bow

    Sizes
      cable  mm2  verdict
      A        1  TOO THIN
      B      1.5  ok

    Drops
      lamp  box     volts  percent  verdict
      deck  saloon   0.11     0.88  ok
      deck  bow      0.17     1.37  ok

    Fuse
      load 1.00 A, fuse 10.00 A: ok

    Box panel
      direct  feed           brown         supply:L, switch s:C
      X1      return         blue          A:1, A:3, supply:N
      direct  deck switched  orange        A:2, switch s:L1
      X2      protective     green/yellow  A:E, supply:E, switch s:E

    Box saloon
      X1  deck switched  orange        A:2, B:2, lamp deck:L
      X2  return         blue          A:1, A:3, B:1, lamp deck:N
      X3  protective     green/yellow  A:E, B:E (MISSING), lamp deck:E

    Box bow
      direct  deck switched  orange        B:2, lamp deck:L
      direct  return         blue          B:1, lamp deck:N
      direct  protective     green/yellow  B:E (MISSING), lamp deck:E

    Box store
      nothing to connect

    """
  expect_list(plan, expected, "too few conductors in B; too thin for the fuse: A")
}

test "half of an odd loss is exact" with scenarios {
  // The return loses 0.0175 × 0.01 m × 3 A ÷ 16 ÷ 2, and the switched conductor twice that.
  settings: List<Str> = ["power 0.01 fuse 3 drop 0.5", "double return"]
  plan = tunnel(settings, "cores 3 length 0.01 size 16", watts: "0.03")
  with_tool(() => {
    expect run_command("-", input: plan).stdout.contains("  0.01     0.50  ok\n")
    expect run_command("-", input: plan.replace("0.5", "0.49")).stdout.contains("0.50  TOO DIM\n")
  })
}

test "prints its help, and refuses an unknown option" with scenarios {
  expected = """
    usage: houseboat [options] PLAN
    Works out the wiring of a houseboat's lamps and switches.
      PLAN        the boxes, cables, switches and lamps, or - for standard input
      --svg FILE  also save a drawing of the opened boxes
      -h, --help

    """
  with_tool(() => {
    expect run_command("--help") == CommandResult { stdout: expected }
    expect run_command("hall --png") == refusal("unknown option --png (see --help)")
  })
}

test "a reader that goes away ends the tool with 141" with scenarios {
  arguments = each("hall", "--help")
  with_tool(() => {
    process = start_command(arguments)
    process.close_output()
    expect process.wait_for_exit(1m) == 141
  })
}
