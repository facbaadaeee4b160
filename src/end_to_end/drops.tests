// The Drops and Fuse sections.
import server/scenarios { run_command }
import /src/boats
import /src/main { expect_list, with_tool }
import /src/meter
import ./plans { tunnel }

test "a drop and a load that are just at their limits are ok" with scenarios {
  plan = tunnel(["power 12 fuse 2 drop 3.5"], "size 1.5 cores 2 length 9", watts: "24")
  expected = """
    Cables
      cable  from   to   conductors  needs  has  verdict
      A      panel  bow           2  2      2    ok

    Lamps
      tunnel  feed > s (one-way) > lamp in bow

    Sizes
      cable  mm2  verdict
      A      1.5  ok

    Drops
      lamp    box  volts  percent  verdict
      tunnel  bow   0.42     3.50  ok

    Fuse
      load 2.00 A, fuse 2.00 A: ok

    Box panel
      direct  feed             brown   supply:L, switch s:C
      direct  return           blue    A:1, supply:N
      direct  tunnel switched  orange  A:2, switch s:L1

    Box bow
      direct  tunnel switched  orange  A:2, lamp tunnel:L
      direct  return           blue    A:1, lamp tunnel:N

    """
  expect_list(plan, expected)
}

test "a drop that's only just over its limit is rounded up, and flagged" with scenarios {
  plan = tunnel(["power 1200 fuse 2 drop 3.5"], "size 1.5 cores 2 length 900", watts: "2400.01")
  with_tool(() => {
    ran = run_command("-", input: plan)
    expect ran.stdout.contains("\n  tunnel  bow  42.01     3.51  TOO DIM\n")
    expect ran.exit_code == 1
      and ran.stderr == "houseboat: too dim: tunnel; the fuse is overloaded\n"
  })
}

test "a load that's only just over the fuse is rounded up, and flagged" with scenarios {
  plan = tunnel(["power 12 fuse 2 drop 3.5"], "size 1.5 cores 2 length 1", watts: "24.01")
  with_tool(() => {
    ran = run_command("-", input: plan)
    expect ran.stdout.contains("\nFuse\n  load 2.01 A, fuse 2.00 A: OVERLOADED\n\nBox panel")
    expect ran.exit_code == 1 and ran.stderr == "houseboat: the fuse is overloaded\n"
  })
}

test "a drop counts one link of each pair, and the other lamps in a shared core" with scenarios {
  plan = """
    box panel saloon door bed
    supply in panel
    power 12 fuse 12
    cable A from panel to saloon cores 2+E length 3 size 2.5
    cable B from saloon to door cores 3+E length 4 size 1.5
    cable C from saloon to bed cores 3+E length 5 size 1.5
    switch door in door
    switch bed in bed
    switch pull in saloon
    lamp main in saloon by door bed
    lamp reading in saloon by pull
    watts main 18
    watts reading 6
    """
  expected = """
    Cables
      cable  from    to      conductors  needs  has  verdict
      A      panel   saloon           3  2+E    2+E  ok
      B      saloon  door             4  3+E    3+E  ok
      C      saloon  bed              4  3+E    3+E  ok

    Lamps
      main     feed > door (two-way) > bed (two-way) > lamp in saloon
      reading  feed > pull (one-way) > lamp in saloon

    Sizes
      cable  mm2  verdict
      A      2.5  ok
      B      1.5  ok
      C      1.5  ok

    Drops
      lamp     box     volts  percent  verdict
      main     saloon   0.40     3.33  TOO DIM
      reading  saloon   0.09     0.70  ok

    Fuse
      load 2.00 A, fuse 12.00 A: ok

    Box panel
      direct  feed        brown         A:1, supply:L
      direct  return      blue          A:2, supply:N
      direct  protective  green/yellow  A:E, supply:E

    Box saloon
      X1      feed              brown         A:1, B:1, switch pull:C
      direct  reading switched  orange        switch pull:L1, lamp reading:L
      X2      return            blue          A:2, lamp main:N, lamp reading:N
      X3      protective        green/yellow  A:E, B:E, C:E, lamp main:E, switch pull:E, lamp reading:E
      direct  main switched     orange        C:1, lamp main:L
      X4      main link 1b      gray          B:3, C:3
      X5      main link 1a      black         B:2, C:2

    Box door
      direct  main link 1a  black         B:2, switch door:L1
      direct  feed          brown         B:1, switch door:C
      direct  main link 1b  gray          B:3, switch door:L2
      direct  protective    green/yellow  B:E, switch door:E

    Box bed
      direct  main link 1b   gray          C:3, switch bed:L1
      direct  main switched  orange        C:1, switch bed:C
      direct  main link 1a   black         C:2, switch bed:L2
      direct  protective     green/yellow  C:E, switch bed:E

    """
  expect_list(plan, expected, "too dim: main")
}

test "a current may return by another cable, and an unused one has no size" with scenarios {
  plan = """
    box aft fore store
    supply in aft unearthed
    power 24 fuse 10
    cable P from aft to fore cores 1 length 4 size 1.5
    cable Q from aft to fore cores 1 length 6 size 2.5
    cable U from aft to store cores 2 length 2 size 0.75
    switch s in aft
    lamp bow in fore by s
    watts bow 48
    """
  expected = """
    Cables
      cable  from  to     conductors  needs  has  verdict
      P      aft   fore            1  1      1    ok
      Q      aft   fore            1  1      1    ok
      U      aft   store           0  0      2    not used

    Lamps
      bow  feed > s (one-way) > lamp in fore

    Sizes
      cable  mm2  verdict
      P      1.5  ok
      Q      2.5  ok

    Drops
      lamp  box   volts  percent  verdict
      bow   fore   0.18     0.74  ok

    Fuse
      load 2.00 A, fuse 10.00 A: ok

    Box aft
      direct  return        blue    Q:1, supply:N
      direct  feed          brown   supply:L, switch s:C
      direct  bow switched  orange  P:1, switch s:L1

    Box fore
      direct  bow switched  orange  P:1, lamp bow:L
      direct  return        blue    Q:1, lamp bow:N

    Box store
      nothing to connect

    """
  expect_list(plan, expected)
}

test "standard error has each kind of flag in turn, and names a dim lamp once" with scenarios {
  plan = """
    box panel mid bow
    supply in panel unearthed
    power 12 fuse 10
    cable A from panel to mid cores 1 length 6 size 1
    cable B from mid to bow cores 2 length 2
    switch s in panel
    lamp flood in mid bow by s
    watts flood 66
    """
  expected = """
    Cables
      cable  from   to   conductors  needs  has  verdict
      A      panel  mid           2  2      1    TOO FEW: lacks 1 core
      B      mid    bow           2  2      2    ok

    Lamps
      flood  feed > s (one-way) > lamp in mid, bow

    Sizes
      cable  mm2  verdict
      A        1  TOO THIN
      B      1.5  CHECK: size not given

    Drops
      lamp   box  volts  percent  verdict
      flood  mid   2.31    19.25  TOO DIM
      flood  bow   2.57    21.39  TOO DIM

    Fuse
      load 11.00 A, fuse 10.00 A: OVERLOADED

    Box panel
      direct  feed            brown   supply:L, switch s:C
      direct  return          blue    A:1, supply:N
      direct  flood switched  orange  A:2 (MISSING), switch s:L1

    Box mid
      X1  flood switched  orange  A:2 (MISSING), B:2, lamp flood:L
      X2  return          blue    A:1, B:1, lamp flood:N

    Box bow
      direct  flood switched  orange  B:2, lamp flood:L
      direct  return          blue    B:1, lamp flood:N

    """
  expect_list(
    plan,
    expected,
    "too few conductors in A; too thin for the fuse: A; size not given for B; too dim: flood; the fuse is overloaded",
  )
}

const dabchick: Str = embed "../../examples/dabchick.plan"

test "the 12 V example measures as its list says" with scenarios {
  with_tool(() => {
    ran = run_command("-", input: dabchick)
    meter.wire_and_measure(dabchick, ran)
    expect ran.stderr == "houseboat: too thin for the fuse: D; too dim: tunnel\n"
  })
}

test "a boat that's wired from the printed list measures as it says" (seed: u32) with scenarios {
  var boat = boats.with_power(boats.random_boat(seed, max_lamps: 3, max_switches: 4), seed)
  boat.doubles_return = each(false, true)
  plan = boats.written(boat)
  with_tool(() => meter.wire_and_measure(plan, run_command("-", input: plan)))
}

test "power changes no route and no connection" (seed: u32) with scenarios {
  boat = boats.random_boat(seed, max_lamps: 3, max_switches: 4)
  with_tool(() => {
    plain = run_command("-", input: boats.written(boat)).stdout
    powered = run_command("-", input: boats.written(boats.with_power(boat, seed))).stdout
    sections = powered.split_text("\n\n").list()
    expect (sections[..2] + sections[5..]).join("\n\n") == plain
  })
}
