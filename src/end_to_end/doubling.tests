// What `double return` does to the cores, the drops and the sizes.
import server/scenarios { run_command }
import /src/main { expect_list, with_tool }
import ./plans { tunnel }

test "an idle core doubles the return, in just the cables that carry it" with scenarios {
  plan = """
    box panel ceiling door
    supply in panel
    cable A from panel to ceiling cores 4+E
    cable B from ceiling to door cores 3+E
    switch s in door
    lamp cabin in ceiling by s
    double return
    """
  expected = """
    Cables
      cable  from     to       conductors  needs  has  verdict
      A      panel    ceiling           3  2+E    4+E  ok, return doubled, 1 spare
      B      ceiling  door              3  2+E    3+E  ok, 1 spare

    Lamps
      cabin  feed > s (one-way) > lamp in ceiling

    Box panel
      direct  feed        brown         A:1, supply:L
      X1      return      blue          A:2, A:3, supply:N
      direct  protective  green/yellow  A:E, supply:E

    Box ceiling
      direct  cabin switched  orange        B:2, lamp cabin:L
      X1      return          blue          A:2, A:3, lamp cabin:N
      X2      protective      green/yellow  A:E, B:E, lamp cabin:E
      X3      feed            brown         A:1, B:1

    Box door
      direct  feed            brown         B:1, switch s:C
      direct  cabin switched  orange        B:2, switch s:L1
      direct  protective      green/yellow  B:E, switch s:E

    """
  expect_list(plan, expected)
}

test "an idle protective core never doubles the return" with scenarios {
  plan = tunnel(["power 12 fuse 2 drop 3.5"], "size 1.5 cores 2+E length 9", watts: "24")
  with_tool(() => {
    expect run_command("-", input: "{plan}double return") == run_command("-", input: plan)
  })
}

test "a full cable and one that's to be chosen keep a single return" with scenarios {
  plan = """
    box panel galley saloon cabin
    supply in panel unearthed
    power 12 fuse 10
    double return
    cable A from panel to galley cores 4 length 3 size 2.5
    cable B from galley to saloon cores 2 length 4 size 1.5
    cable C from saloon to cabin length 2
    switch g in galley
    switch c in panel
    lamp galley in galley by g
    lamp cabin in cabin by c
    watts galley 12
    watts cabin 18
    """
  expected = """
    Cables
      cable  from    to      conductors  needs  has  verdict
      A      panel   galley           3  3      4    ok, return doubled
      B      galley  saloon           2  2      2    ok
      C      saloon  cabin            2  2      -    to be chosen

    Lamps
      galley  feed > g (one-way) > lamp in galley
      cabin   feed > c (one-way) > lamp in cabin

    Sizes
      cable  mm2  verdict
      A      2.5  ok
      B      1.5  ok
      C      1.5  chosen

    Drops
      lamp    box     volts  percent  verdict
      galley  galley   0.05     0.40  ok
      cabin   cabin    0.27     2.24  ok

    Fuse
      load 2.50 A, fuse 10.00 A: ok

    Box panel
      X1      feed            brown   A:1, supply:L, switch c:C
      X2      return          blue    A:2, A:4, supply:N
      direct  cabin switched  orange  A:3, switch c:L1

    Box galley
      direct  feed             brown   A:1, switch g:C
      direct  galley switched  orange  switch g:L1, lamp galley:L
      X1      return           blue    A:2, A:4, B:1, lamp galley:N
      X2      cabin switched   orange  A:3, B:2

    Box saloon
      X1  cabin switched  orange  B:2, C:2
      X2  return          blue    B:1, C:1

    Box cabin
      direct  cabin switched  orange  C:2, lamp cabin:L
      direct  return          blue    C:1, lamp cabin:N

    """
  expect_list(plan, expected)
}

test "a doubled cable can be too thin, and one with too few isn't doubled" with scenarios {
  plan = """
    box panel saloon bow store
    supply in panel
    power 12 fuse 10
    double return
    cable A from panel to saloon cores 3+E length 4 size 1
    cable B from saloon to bow cores 3 length 5 size 1.5
    cable C from panel to store cores 4+E length 2
    switch s in panel
    lamp deck in saloon bow by s
    watts deck 6
    """
  expected = """
    Cables
      cable  from    to      conductors  needs  has  verdict
      A      panel   saloon           3  2+E    3+E  ok, return doubled
      B      saloon  bow              3  2+E    3    TOO FEW: lacks a protective core
      C      panel   store            0  0      4+E  not used

    Lamps
      deck  feed > s (one-way) > lamp in saloon, bow

    Sizes
      cable  mm2  verdict
      A        1  TOO THIN
      B      1.5  ok

    Drops
      lamp  box     volts  percent  verdict
      deck  saloon   0.11     0.88  ok
      deck  bow      0.17     1.37  ok

    Fuse
      load 1.00 A, fuse 10.00 A: ok

    Box panel
      direct  feed           brown         supply:L, switch s:C
      X1      return         blue          A:1, A:3, supply:N
      direct  deck switched  orange        A:2, switch s:L1
      X2      protective     green/yellow  A:E, supply:E, switch s:E

    Box saloon
      X1  deck switched  orange        A:2, B:2, lamp deck:L
      X2  return         blue          A:1, A:3, B:1, lamp deck:N
      X3  protective     green/yellow  A:E, B:E (MISSING), lamp deck:E

    Box bow
      direct  deck switched  orange        B:2, lamp deck:L
      direct  return         blue          B:1, lamp deck:N
      direct  protective     green/yellow  B:E (MISSING), lamp deck:E

    Box store
      nothing to connect

    """
  expect_list(plan, expected, "too few conductors in B; too thin for the fuse: A")
}

test "a doubled return loses half as much" with scenarios {
  plan = tunnel(["power 12 fuse 5", "double return"], "cores 3 length 9 size 1.5", watts: "24")
  expected = """
    Cables
      cable  from   to   conductors  needs  has  verdict
      A      panel  bow           2  2      3    ok, return doubled

    Lamps
      tunnel  feed > s (one-way) > lamp in bow

    Sizes
      cable  mm2  verdict
      A      1.5  ok

    Drops
      lamp    box  volts  percent  verdict
      tunnel  bow   0.32     2.63  ok

    Fuse
      load 2.00 A, fuse 5.00 A: ok

    Box panel
      direct  feed             brown   supply:L, switch s:C
      X1      return           blue    A:1, A:3, supply:N
      direct  tunnel switched  orange  A:2, switch s:L1

    Box bow
      direct  tunnel switched  orange  A:2, lamp tunnel:L
      X1      return           blue    A:1, A:3, lamp tunnel:N

    """
  expect_list(plan, expected)
}

test "a lamp stays dim if the only idle core is protective" with scenarios {
  plan = tunnel(["power 12 fuse 5", "double return"], "cores 2+E length 9 size 1.5", watts: "24")
  expected = """
    Cables
      cable  from   to   conductors  needs  has  verdict
      A      panel  bow           2  2      2+E  ok

    Lamps
      tunnel  feed > s (one-way) > lamp in bow

    Sizes
      cable  mm2  verdict
      A      1.5  ok

    Drops
      lamp    box  volts  percent  verdict
      tunnel  bow   0.42     3.50  TOO DIM

    Fuse
      load 2.00 A, fuse 5.00 A: ok

    Box panel
      direct  feed             brown   supply:L, switch s:C
      direct  return           blue    A:1, supply:N
      direct  tunnel switched  orange  A:2, switch s:L1

    Box bow
      direct  tunnel switched  orange  A:2, lamp tunnel:L
      direct  return           blue    A:1, lamp tunnel:N

    """
  expect_list(plan, expected, "too dim: tunnel")
}

test "half of an odd loss is exact" with scenarios {
  // The return loses 0.0175 × 0.01 m × 3 A ÷ 16 ÷ 2, and the switched conductor twice that.
  settings: List<Str> = ["power 0.01 fuse 3 drop 0.5", "double return"]
  plan = tunnel(settings, "cores 3 length 0.01 size 16", watts: "0.03")
  with_tool(() => {
    expect run_command("-", input: plan).stdout.contains("  0.01     0.50  ok\n")
    expect run_command("-", input: plan.replace("0.5", "0.49")).stdout.contains("0.50  TOO DIM\n")
  })
}

test "a size is chosen by the drop with the return doubled" with scenarios {
  settings: List<Str> = ["power 12 fuse 10 drop 3.5", "double return"]
  plan = tunnel(settings, "cores 3+E length 12", watts: "24", is_earthed: true)
  expected = """
    Cables
      cable  from   to   conductors  needs  has  verdict
      A      panel  bow           3  2+E    3+E  ok, return doubled

    Lamps
      tunnel  feed > s (one-way) > lamp in bow

    Sizes
      cable  mm2  verdict
      A      1.5  CHECK: size not given

    Drops
      lamp    box  volts  percent  verdict
      tunnel  bow   0.42     3.50  ok

    Fuse
      load 2.00 A, fuse 10.00 A: ok

    Box panel
      direct  feed             brown         supply:L, switch s:C
      X1      return           blue          A:1, A:3, supply:N
      direct  tunnel switched  orange        A:2, switch s:L1
      X2      protective       green/yellow  A:E, supply:E, switch s:E

    Box bow
      direct  tunnel switched  orange        A:2, lamp tunnel:L
      X1      return           blue          A:1, A:3, lamp tunnel:N
      direct  protective       green/yellow  A:E, lamp tunnel:E

    """
  expect_list(plan, expected, "size not given for A")
}
