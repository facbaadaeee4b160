// The Sizes section: sizes that are given, chosen or to be checked.
import server/scenarios { read_file, run_command }
import /src/main { expect_list, with_tool }
import /src/meter
import ./plans { aboard, tunnel }

test "each size takes its largest fuse, and is too thin for any more" with scenarios {
  (size, fuse) =
    each(("0.75", 6), ("1", 8), ("1.5", 12), ("2.5", 17), ("4", 22), ("6", 29), ("10", 40))
  cable = "size {size} cores 2 length 1"
  with_tool(() => {
    safe = run_command("-", input: tunnel(["power 12 fuse {fuse} drop 3.5"], cable, watts: "24"))
    expect safe.exit_code == 0 and safe.stdout.contains(" {size}  ok\n")

    thin = run_command("-", input: tunnel(["power 12 fuse {fuse}.01 drop 3.5"], cable, watts: "24"))
    expect thin.exit_code == 1 and thin.stdout.contains(" {size}  TOO THIN\n")
    expect thin.stderr == "houseboat: too thin for the fuse: A\n"
  })
}

test "a chosen size is at least 1.5, and takes the fuse" with scenarios {
  (fuse, size) = each(("2", "1.5"), ("12", "1.5"), ("12.01", "2.5"), ("40", "10"), ("54", "16"))
  (cores, exit_code, said) =
    each(("", u8(0), "chosen"), ("cores 2", u8(1), "CHECK: size not given"))
  plan = tunnel(["power 12 fuse {fuse} drop 3.5"], "{cores} length 1", watts: "24")
  with_tool(() => {
    ran = run_command("-", input: plan)
    expect ran.exit_code == exit_code and ran.stdout.contains(" {size}  {said}\n")
  })
}

test "the sizes that are chosen take the least copper" with scenarios {
  plan = """
    box panel mid fore side
    supply in panel unearthed
    power 12 fuse 10
    cable T from panel to mid length 6
    cable F from mid to fore length 8
    cable S from mid to side length 1
    switch s in panel
    switch t in mid
    lamp deck in fore mid by s
    lamp locker in side by t
    watts deck 18
    watts locker 6
    """
  expected = """
    Cables
      cable  from   to    conductors  needs  has  verdict
      T      panel  mid            3  3      -    to be chosen
      F      mid    fore           2  2      -    to be chosen
      S      mid    side           2  2      -    to be chosen

    Lamps
      deck    feed > s (one-way) > lamp in fore, mid
      locker  feed > t (one-way) > lamp in side

    Sizes
      cable  mm2  verdict
      T        4  chosen
      F      2.5  chosen
      S      1.5  chosen

    Drops
      lamp    box   volts  percent  verdict
      deck    fore   0.34     2.83  ok
      deck    mid    0.18     1.43  ok
      locker  side   0.12     0.98  ok

    Fuse
      load 3.50 A, fuse 10.00 A: ok

    Box panel
      X1      feed           brown   T:1, supply:L, switch s:C
      direct  return         blue    T:2, supply:N
      direct  deck switched  orange  T:3, switch s:L1

    Box mid
      X1      deck switched    orange  T:3, F:2, lamp deck:L
      X2      return           blue    T:2, F:1, S:1, lamp deck:N
      direct  feed             brown   T:1, switch t:C
      direct  locker switched  orange  S:2, switch t:L1

    Box fore
      direct  deck switched  orange  F:2, lamp deck:L
      direct  return         blue    F:1, lamp deck:N

    Box side
      direct  locker switched  orange  S:2, lamp locker:L
      direct  return           blue    S:1, lamp locker:N

    """
  expect_list(plan, expected)
}

test "a fitting that no choice could cure is left out of account" with scenarios {
  plan = """
    box panel mid mast
    supply in panel unearthed
    power 12 fuse 15
    cable A from panel to mid length 1
    cable B from mid to mast cores 2 length 10 size 0.75
    switch s in mid
    switch t in mid
    lamp anchor in mast by s
    lamp flood in mid by t
    watts anchor 12
    watts flood 174
    """
  expected = """
    Cables
      cable  from   to    conductors  needs  has  verdict
      A      panel  mid            2  2      -    to be chosen
      B      mid    mast           2  2      2    ok

    Lamps
      anchor  feed > s (one-way) > lamp in mast
      flood   feed > t (one-way) > lamp in mid

    Sizes
      cable   mm2  verdict
      A       2.5  chosen
      B      0.75  TOO THIN

    Drops
      lamp    box   volts  percent  verdict
      anchor  mast   0.69     5.70  TOO DIM
      flood   mid    0.22     1.81  ok

    Fuse
      load 15.50 A, fuse 15.00 A: OVERLOADED

    Box panel
      direct  feed    brown  A:1, supply:L
      direct  return  blue   A:2, supply:N

    Box mid
      X1      feed             brown   A:1, switch s:C, switch t:C
      direct  anchor switched  orange  B:2, switch s:L1
      direct  flood switched   orange  switch t:L1, lamp flood:L
      X2      return           blue    A:2, B:1, lamp flood:N

    Box mast
      direct  anchor switched  orange  B:2, lamp anchor:L
      direct  return           blue    B:1, lamp anchor:N

    """
  expect_list(plan, expected, "too thin for the fuse: B; too dim: anchor; the fuse is overloaded")
}

test "missing cores count as present, and the first of two alike is the smaller" with scenarios {
  plan = """
    box panel mid bow
    supply in panel unearthed
    power 12 fuse 5
    cable A from panel to mid length 5
    cable B from mid to bow cores 1 length 5
    switch s in panel
    lamp bow in bow by s
    watts bow 21
    """
  expected = """
    Cables
      cable  from   to   conductors  needs  has  verdict
      A      panel  mid           2  2      -    to be chosen
      B      mid    bow           2  2      1    TOO FEW: lacks 1 core

    Lamps
      bow  feed > s (one-way) > lamp in bow

    Sizes
      cable  mm2  verdict
      A      1.5  chosen
      B      2.5  CHECK: size not given

    Drops
      lamp  box  volts  percent  verdict
      bow   bow   0.33     2.73  ok

    Fuse
      load 1.75 A, fuse 5.00 A: ok

    Box panel
      direct  feed          brown   supply:L, switch s:C
      direct  return        blue    A:1, supply:N
      direct  bow switched  orange  A:2, switch s:L1

    Box mid
      X1  bow switched  orange  A:2, B:2 (MISSING)
      X2  return        blue    A:1, B:1

    Box bow
      direct  bow switched  orange  B:2 (MISSING), lamp bow:L
      direct  return        blue    B:1, lamp bow:N

    """
  expect_list(plan, expected, "too few conductors in B; size not given for B")
}

test "a cable that's aboard is flagged if its size isn't given" with scenarios {
  expected = """
    Cables
      cable  from   to   conductors  needs  has  verdict
      old    panel  bow           2  2      2    ok

    Lamps
      tunnel  feed > s (one-way) > lamp in bow

    Sizes
      cable  mm2  verdict
      old      4  CHECK: size not given

    Drops
      lamp    box  volts  percent  verdict
      tunnel  bow   0.16     1.32  ok

    Fuse
      load 2.00 A, fuse 20.00 A: ok

    Box panel
      direct  feed             brown   supply:L, switch s:C
      direct  return           blue    old:1, supply:N
      direct  tunnel switched  orange  old:2, switch s:L1

    Box bow
      direct  tunnel switched  orange  old:2, lamp tunnel:L
      direct  return           blue    old:1, lamp tunnel:N

    """
  expect_list(aboard(), expected, "size not given for old")
}

test "a cable that's unused or still to be bought needs no size" with scenarios {
  plan = """
    box panel saloon cabin bow store
    supply in panel
    power 12 fuse 10
    cable main from panel to saloon cores 3+E length 3 size 2.5
    cable found from saloon to cabin cores 2+E length 4
    cable new from saloon to bow length 10
    cable spare from panel to store cores 2+E length 2
    switch c in saloon
    switch helm in panel
    lamp cabin in cabin by c
    lamp tunnel in bow by helm
    watts cabin 12
    watts tunnel 18
    """
  expected = """
    Cables
      cable  from    to      conductors  needs  has  verdict
      main   panel   saloon           4  3+E    3+E  ok
      found  saloon  cabin            3  2+E    2+E  ok
      new    saloon  bow              3  2+E    -    to be chosen
      spare  panel   store            0  0      2+E  not used

    Lamps
      cabin   feed > c (one-way) > lamp in cabin
      tunnel  feed > helm (one-way) > lamp in bow

    Sizes
      cable  mm2  verdict
      main   2.5  ok
      found  1.5  CHECK: size not given
      new    2.5  chosen

    Drops
      lamp    box    volts  percent  verdict
      cabin   cabin   0.17     1.40  ok
      tunnel  bow     0.30     2.45  ok

    Fuse
      load 2.50 A, fuse 10.00 A: ok

    Box panel
      X1      feed             brown         main:1, supply:L, switch helm:C
      direct  return           blue          main:2, supply:N
      direct  tunnel switched  orange        main:3, switch helm:L1
      X2      protective       green/yellow  main:E, supply:E, switch helm:E

    Box saloon
      direct  feed             brown         main:1, switch c:C
      direct  cabin switched   orange        found:2, switch c:L1
      X1      protective       green/yellow  main:E, found:E, new:E, switch c:E
      X2      return           blue          main:2, found:1, new:1
      X3      tunnel switched  orange        main:3, new:2

    Box cabin
      direct  cabin switched  orange        found:2, lamp cabin:L
      direct  return          blue          found:1, lamp cabin:N
      direct  protective      green/yellow  found:E, lamp cabin:E

    Box bow
      direct  tunnel switched  orange        new:2, lamp tunnel:L
      direct  return           blue          new:1, lamp tunnel:N
      direct  protective       green/yellow  new:E, lamp tunnel:E

    Box store
      nothing to connect

    """
  expect_list(plan, expected, "size not given for found")
}

// A row of cables with these lengths, which are all to be sized, and a lamp at its far end.
fn far_lamp(lengths: [Int], power: Str, watts: Int) -> Text {
  var plan = "box b0\nsupply in b0\npower {power}\nswitch s in b0\n"
  for at, length in lengths {
    plan.add("box b{at + 1}\ncable c{at + 1} from b{at} to b{at + 1} length {length}\n")
  }

  "{plan}lamp far in b{lengths.size} by s\nwatts far {watts}\n"
}

test "the list and the drawing say so if there were too many sizes to try" with scenarios {
  set_time_limit(120s)
  remark = "There are too many sizes to try them all, so others might take less copper."
  (cables, has_remark) = each((8, false), (40, true))
  plan = far_lamp(List.filled(cables, 1), "12 fuse 10", watts: 600 / cables)
  with_tool(() => {
    ran = run_command("- --svg far.svg", input: plan)
    meter.wire_and_measure(plan, ran)
    expect ran.exit_code == 0
    expect ran.stdout.contains("  chosen\n  {remark}\n\nDrops") == has_remark
    expect read_file("far.svg")?.contains(">{remark}</text>") == has_remark
  })
}

// The lamp is allowed an odd loss, but any sizes give it an even one (see `usable_room`). The
// search is cut short, and would end with other sizes if it counted on that last unit.
test "room that no sizes could use doesn't sway a search that's cut short" with scenarios {
  set_time_limit(120s)
  lengths = [2, 1, 2, 2, 2, 1, 1, 3, 1, 1, 2, 1, 1, 3, 1, 2, 3, 1, 1, 2, 3, 3, 3, 1, 3, 3]
  plan = far_lamp(lengths, "24 fuse 10 drop 4", watts: 25)
  with_tool(() => {
    listed = run_command("-", input: plan).stdout
    thicker = listed.lines().filter(line => line.ends_with(" 2.5  chosen"))
    expect thicker.map(line => line.trim().cut(' ').0).join(" ")
      == "c16 c17 c19 c20 c21 c22 c23 c24 c25 c26"
    expect listed.count(" 1.5  chosen\n") == 16
  })
}
