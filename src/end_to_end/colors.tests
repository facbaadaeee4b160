// Which colors a plan may give its wires.
import random
import server/scenarios { run_command }
import /src/bench
import /src/boats
import /src/main { expect_list, refusal, with_tool }
import ./plans { hall, tunnel }

test "live wires may share a color, and links don't count if no lamp has any" with scenarios {
  plan = tunnel(["color feed red", "color return black", "color switched red"], "cores 2")
  expected = """
    Cables
      cable  from   to   conductors  needs  has  verdict
      A      panel  bow           2  2      2    ok

    Lamps
      tunnel  feed > s (one-way) > lamp in bow

    Box panel
      direct  feed             red    supply:L, switch s:C
      direct  return           black  A:1, supply:N
      direct  tunnel switched  red    A:2, switch s:L1

    Box bow
      direct  tunnel switched  red    A:2, lamp tunnel:L
      direct  return           black  A:1, lamp tunnel:N

    """
  expect_list(plan, expected)
}

test "purple and grey are listed as violet and gray, from a plan with CR LF" with scenarios {
  plan = """
    box cabin
    supply in cabin unearthed
    color feed purple
    color switched grey/red
    switch s in cabin
    lamp reading in cabin by s

    """
  expected = """
    Cables
      cable  from  to  conductors  needs  has  verdict

    Lamps
      reading  feed > s (one-way) > lamp in cabin

    Box cabin
      direct  feed              violet    supply:L, switch s:C
      direct  reading switched  gray/red  switch s:L1, lamp reading:L
      direct  return            blue      supply:N, lamp reading:N

    """
  expect_list(plan.replace("\n", "\r\n"), expected)
}

test "a live wire can't have the return's color, even by default or swapped" with scenarios {
  two_way = """
    box panel bed
    supply in panel unearthed
    color feed red
    color return black
    cable A from panel to bed cores 3
    switch door in panel
    switch bed in bed
    lamp cabin in bed by door bed
    """
  striped = tunnel(["color switched white/blue", "color return blue/white"], is_earthed: true)
  clash = "can't have the color of the return"
  with_tool(() => {
    expect run_command("-", input: two_way) == refusal("line 4: link-a {clash}")
    expect run_command("-", input: striped) == refusal("line 3: switched {clash}")
    expect run_command("-", input: "{hall}\ncolor feed blue") == refusal("line 10: feed {clash}")
  })
}

test "only a protective wire can be green or green/yellow, on any supply" with scenarios {
  striped = tunnel(["color protective green", "color feed green/yellow"], is_earthed: true)
  unearthed = tunnel(["color feed yellow", "color switched green/white", "color return green"])
  reserved = "can't be green or green/yellow, which only a protective conductor may be"
  with_tool(() => {
    expect run_command("-", input: striped) == refusal("line 4: feed {reserved}")
    expect run_command("-", input: unearthed) == refusal("line 5: return {reserved}")
    expect run_command("-", input: "{hall}\ncolor feed green")
      == refusal("line 10: feed {reserved}")
  })
}

const palette: List<Text> = [
  "brown", "blue", "orange", "black", "gray", "yellow", "green", "green/yellow", "yellow/green",
  "green/white", "white/green", "blue/white", "white/blue",
]

fn look_alike(a: Str, b: Str) -> Bool { Set.of(a.split('/').list()) == Set.of(b.split('/').list()) }

// Each role that he mustn't give its color, and the role whose line counts if it has none itself.
// `wired` has the roles that the boat's wires have.
fn misleading_roles(colors: Map<Text, Text>, wired: [Text]) -> List<(Text, Text)> {
  var found = List<(Text, Text)>()
  for role, color in colors {
    if role == "protective" { continue }
    if look_alike(color, colors["protective"]) { found.push((role, "protective")) }
    if color is "green" | "green/yellow" | "yellow/green" { found.push((role, role)) }
    if role != "return" and wired.has(role) and look_alike(color, colors["return"]) {
      found.push((role, "return"))
    }
  }

  found
}

test "a plan's colors are refused just if they would mislead" (seed: u32) with scenarios {
  boat = boats.written(boats.random_boat(seed, max_lamps: 2, max_switches: 2, max_boxes: 3))
  with_tool(() => {
    usual = bench.read_listing(run_command("-", input: boat).stdout, bench.read_boat(boat))
    roles = bench.usual_colors.keys()
    wired = roles.filter(role => usual.joints.any(joint => joint.color == bench.usual_colors[role]))
    var rng = random.new(seed)
    for count in 1..=roles.size {
      chosen = rng.sample(roles, count)
      plan = chosen.map(role => "color {role} {palette[rng.below(palette.size)]}\n").join("") + boat
      ran = run_command("-", input: plan)
      misleading = misleading_roles(bench.read_boat(plan).colors, wired)
      if misleading.is_empty() {
        bench.wire_and_try(plan, ran)
        continue
      }

      expect ran.exit_code == 2 and ran.stdout == ""
      expect misleading.any(((role, other)) => {
        at = chosen.find(role) else chosen.find(other) else panic("the usual colors don't clash")
        ran.stderr.starts_with("houseboat: line {at + 1}: {role} can't ")
      })
    }
  })
}
