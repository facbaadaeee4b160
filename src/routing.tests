import random
import ./boats
import ./flags
import ./model
import ./orders { max_permuted_switches }
import ./plan { Meters }
import ./reader
import ./wiring { connect }

fn needs(text: Str) -> List<Text> {
  route(reader.read(text)).fills.map(fill => fill.needs().label())
}

fn short_cables(routed: Routed) -> List<Text> { flags.short_cables(connect(routed)) }

const hall = """
  box panel ceiling door bed
  supply in panel
  cable A from panel to ceiling
  cable B from ceiling to door
  cable C from ceiling to bed
  switch entry in door
  """

test "a switch drop takes the feed down and the switched conductor back" {
  routed = route(reader.read("{hall}\nlamp hall in ceiling by entry"))
  expect routed.fills.map(fill => fill.working)
    == [[:feed, :supply_return], [:feed, :switched(0)], []]
  expect routed.fills.map(fill => fill.has_protective) == [true, true, false]
}

test "two-way switching takes a pair of links" {
  expect needs("{hall}\nswitch bedside in bed\nlamp hall in ceiling by entry bedside")
    == ["2+E", "3+E", "3+E"]
}

test "lamps share the feed and the return" {
  expect needs("{hall}\nswitch b in door\nlamp hall in ceiling by entry\nlamp bunk in bed by b")
    == ["2+E", "3+E", "2+E"]
}

test "a lamp's fittings share its switched conductor" {
  expect needs("{hall}\nlamp hall in ceiling bed by entry") == ["2+E", "2+E", "2+E"]
}

test "an unearthed supply has no protective conductors" {
  expect needs("{hall}\nlamp hall in ceiling by entry".replace("in panel", "in panel unearthed"))
    == ["2", "2", "0"]
}

// The direct cable is the short way to the lamp.
fn ring(direct_cores: Str) -> Text {
  """
    box panel middle bow
    supply in panel
    cable direct from panel to bow length 3 {direct_cores}
    cable aft from panel to middle length 2
    cable fore from middle to bow length 2
    switch s in panel
    lamp bow in bow by s
    """
}

test "conductors take the shortest way" { expect needs(ring("")) == ["2+E", "0", "0"] }

test "a conductor goes around a cable that's full" {
  expect needs(ring("cores 1+E")) == ["0", "2+E", "2+E"]

  // Now the detour is long enough to be worth a second protective conductor in the direct cable.
  expect needs(ring("cores 1+E").replace("length 2", "length 9")) == ["1+E", "1+E", "1+E"]
}

test "conductors go around a cable that has no protective core" {
  expect needs(ring("cores 4")) == ["0", "2+E", "2+E"]
}

// A cable from each box to the next, a switch in each, and the lamp in the last.
fn row_of_switches(listed: [Int]) -> Text {
  var text = "box b0\nsupply in b0\n"
  for n in 1..=listed.size {
    text.add("box b{n}\ncable c{n} from b{n - 1} to b{n}\nswitch s{n} in b{n}\n")
  }

  text + "lamp hall in b{listed.size} by " + listed.map(n => "s{n}").join(" ")
}

test "switches are chained so that their links don't double back" {
  listed: List<Int> = each([2, 1], [2, 4, 1, 3], [7, 2, 5, 8, 1, 4, 6, 3])
  routed = route(reader.read(row_of_switches(listed)))
  expect routed.plan.lamps[0].switches.map(switch => switch.name)
    == listed.sorted().map(n => "s{n}")
  expect needs(row_of_switches(listed))
    == List<Text>.filled_by(listed.size, n => if n == 0 { "2+E" } else { "3+E" })
}

test "switches stay in the listed order when no other is better" {
  routed =
    route(reader.read("{hall}\nswitch bedside in bed\nlamp hall in ceiling by bedside entry"))
  expect routed.plan.lamps[0].switches.map(switch => switch.name) == ["bedside", "entry"]
}

test "an earlier lamp makes room for a later one that has no other way" {
  expect needs("""
    box panel a b c
    supply in panel
    cable narrow from panel to a cores 2+E
    cable ab from a to b cores 2+E
    cable around from panel to b cores 1+E length 9
    cable ac from a to c cores 2+E
    switch first in panel
    switch second in panel
    lamp first in b by first
    lamp second in c by second
    """)
    == ["2+E", "1+E", "1+E", "2+E"]
}

fn twins(cores: Str) -> Text {
  """
    box aft fore
    supply in aft
    cable C from aft to fore {cores}
    switch a1 in fore
    switch a2 in aft
    lamp a in aft fore by a1 a2
    switch b1 in fore
    switch b2 in aft
    lamp b in aft fore by b1 b2
    """
}

test "two lamps are both rechained to save a feed that neither could save alone" {
  expect needs(twins(each("", "cores 7+E", "cores 9+E"))) == ["7+E"]
}

test "another lamp's switches stay as listed when the search rechains those two" {
  plan = reader.read("""
    {twins("")}
    box stern port starboard deck
    cable T from aft to stern
    cable P from aft to port
    cable S from aft to starboard
    cable D from aft to deck
    switch first in stern
    switch p in port
    switch s in starboard
    switch last in deck
    lamp deck in deck by first {each("p s", "s p")} last
    """)
  routed = route(plan)
  expect routed.fills[0].needs().label() == "7+E" and routed.plan.lamps[2] == plan.lamps[2]
}

test "six lamps are chained so that they all fit, though no one change gets there" {
  plan = reader.read("""
    box b0 b1 b2 b3 b4 b5 b6 b7
    supply in b3 unearthed
    cable c0 from b0 to b1 cores 13+E length 9
    cable c1 from b0 to b2 cores 3+E length 1
    cable c2 from b1 to b3 cores 15+E length 9
    cable c3 from b3 to b4 cores 8+E length 5
    cable c4 from b1 to b5 cores 10+E length 9
    cable c5 from b4 to b6 cores 5+E
    cable c6 from b0 to b7 cores 9+E length 9
    switch s0_0 in b3
    switch s0_1 in b7
    switch s0_2 in b5
    lamp l0 in b5 by s0_0 s0_1 s0_2
    switch s1_0 in b2
    switch s1_1 in b7
    switch s1_2 in b3
    lamp l1 in b1 by s1_0 s1_1 s1_2
    switch s2_0 in b1
    switch s2_1 in b6
    lamp l2 in b1 by s2_0 s2_1
    switch s3_0 in b1
    switch s3_1 in b5
    lamp l3 in b0 by s3_0 s3_1
    switch s4_0 in b7
    switch s4_1 in b7
    switch s4_2 in b4
    lamp l4 in b5 by s4_0 s4_1 s4_2
    switch s5_0 in b7
    lamp l5 in b6 by s5_0
    """)
  expect short_cables(route(plan)) == []
}

test "the two links between a pair of switches stay in one cable" {
  expect needs("""
    box aft fore
    supply in aft unearthed
    cable port from aft to fore cores 1
    cable starboard from aft to fore cores 1
    cable keel from aft to fore cores 1
    switch a in aft
    switch b in fore
    lamp hall in aft by a b
    """)
      .sorted()
    == ["0", "1", "2"]
}

test "these small boats are flagged only if no wiring fits their cables" {
  seeds = List.filled_by(1000, seed => u32(seed)) + [1676, 2000, 2044, 2152, 13950]
  var fitting = 0
  for seed in seeds {
    plan = boats.random_boat(seed, max_lamps: 2, max_switches: 3)
    fits = model.can_wire(plan, under: (1, 0, 0))
    expect (seed, short_cables(route(plan)).is_empty()) == (seed, fits)

    // A boat that's too large to search is routed like this. The listed seeds need a fresh start.
    expect (seed, short_cables(route(plan, no_search)).is_empty()) == (seed, fits)
    fitting += Int(fits)
  }

  expect 300 < fitting < 700
}

const no_search = Budget { steps: 0 }

fn score_of(routed: Routed, listed: Plan) -> model.Score {
  model.score(listed, routed.fills.map(fill => fill.working.size), routed.plan.lamps)
}

// No wiring lacks fewer conductors, takes less wire or reorders fewer lamps, and the model has one
// that's as good.
fn expect_best(plan: Plan) {
  routed = route(plan)
  (missing, wire, reordered) = score_of(routed, plan)
  expect routed.is_best
  expect not model.can_wire(plan, under: (missing, wire, reordered))
  expect model.can_wire(plan, under: (missing, wire, reordered + 1))
}

test "with up to three rings, two lamps get the best wiring" (seed: u32) {
  expect_best(boats.random_boat(seed, max_lamps: 2, max_switches: 3))
}

test "with a ring, four lamps get the best wiring" {
  set_time_limit(120s)
  var crowded = 0
  for seed in u32(0)..100 {
    plan = boats.random_boat(seed, max_lamps: 4, max_switches: 2, max_boxes: 5, max_rings: 1)
    expect_best(plan)
    crowded += Int(plan.lamps.size > 2 and plan.cables.size == plan.boxes.size)
  }

  expect crowded >= 10
}

test "with rings, a chain of up to five switches gets the best wiring" {
  set_time_limit(120s)
  for seed in u32(0)..150 {
    expect_best(boats.random_boat(seed, max_lamps: 1, max_switches: 5, max_rings: 2))
  }
}

test "a longer chain around a ring isn't said to be the best" {
  (listed, is_best): (List<Int>, Bool) = each(([1, 2, 3, 4, 5], true), ([1, 2, 3, 4, 5, 6], false))
  plan = reader.read("{row_of_switches(listed)}\ncable back from b{listed.size} to b0")
  expect route(plan).is_best == is_best
}

test "with no rings, many lamps get the best wiring" (seed: u32) {
  plan = boats.random_boat(seed, max_lamps: 7, max_switches: 3, max_boxes: 8, max_rings: 0)
  routed = route(plan)
  expect routed.is_best and score_of(routed, plan) == model.best_without_rings(plan)
}

test "with no rings, long chains of switches get the best wiring" {
  set_time_limit(120s)
  var long_chains = 0
  for seed in u32(0)..60 {
    plan = boats.random_boat(seed, max_lamps: 2, max_switches: 7, max_boxes: 12, max_rings: 0)
    routed = route(plan)
    expect routed.is_best
    expect (seed, score_of(routed, plan)) == (seed, model.best_without_rings(plan))
    long_chains += plan.lamps.count(lamp => lamp.switches.size > max_permuted_switches)
  }

  expect long_chains > 20
}

// Buys just the cables for a wiring that's good by other lengths, and that's known to exist.
fn fitted_tightly(take plan: Plan, seed: u32) -> Plan {
  var other = copy plan, rng = random.new(seed)
  for edit cable in other.cables {
    cable.cores = none
    cable.length = Meters.units(rng.between(1, 30).pow(3))
  }

  for edit lamp in other.lamps { rng.shuffle(edit lamp.switches) }
  for id, fill in route(other, no_search).fills { plan.cables[id].cores = fill.needs() }
  plan
}

fn tight_boat(seed: u32) -> Plan {
  boat = boats.random_boat(seed, max_lamps: 15, max_switches: 8, max_boxes: 30, max_rings: 0)
  fitted_tightly(boat, seed)
}

// No budget is enough for every boat, so this one is ten times the usual.
test "a large boat with no rings isn't flagged if it has just enough cores" (seed: u32) {
  routed = route(tight_boat(seed), Budget { steps: 10 * usual_budget.steps })
  expect routed.is_best and short_cables(routed) == []
}

// The listed seeds ran out of budget until the search looked for a fit first. One still does, but
// only after it has found a fit.
test "the usual budget finds a fit for these large boats with just enough cores" {
  set_time_limit(120s)
  for seed in List.filled_by(100, seed => u32(seed)) + [633, 1280, 1316, 2495, 1213923868] {
    routed = route(tight_boat(seed))
    expect (seed, routed.is_best) == (seed, seed != 633)
    expect short_cables(routed) == []
  }
}

test "a boat with rings that has just enough cores is never flagged as its best" (seed: u32) {
  boat = boats.random_boat(seed, max_lamps: 6, max_switches: 4, max_boxes: 10, max_rings: 2)
  routed = route(fitted_tightly(boat, seed))
  expect not routed.is_best or short_cables(routed) == []
}

// Many of these have too many wirings to try, so the seeds are fixed: no search fits every boat.
test "these boats with just enough cores still fit when they're given one more cable" {
  set_time_limit(120s)
  (count, max_lamps, max_boxes, max_rings) = each((600, 1, 9, 0), (300, 4, 9, 2), (30, 10, 30, 1))
  var flagged = List<u32>(), cut_short = 0
  for seed in u32(0)..u32(count) {
    boat = boats.random_boat(seed, max_lamps, max_switches: 8, max_boxes, max_rings)
    plan = boats.with_another_cable(fitted_tightly(boat, seed), seed)
    routed = route(boats.with_power(plan, seed))
    if not short_cables(routed).is_empty() { flagged.push(seed) }
    cut_short += Int(not routed.is_best)
  }

  expect flagged == [] and cut_short > count / 5
}

// On the listed seeds, a lamp is reordered and later has no need to be.
test "without the search too, a lamp is only reordered if its listed order is worse" {
  seeds = List.filled_by(60, seed => u32(seed)) + [478, 1042, 1189]
  plan = boats.random_boat(each(seeds), max_lamps: 4, max_switches: 4, max_rings: 0)
  routed = route(plan, no_search)
  expect not routed.is_best
  expect score_of(routed, plan) == model.score_without_rings(plan, routed.plan.lamps)
  for id, listed in plan.lamps {
    var relisted = copy routed.plan.lamps
    relisted[id] = listed
    expect model.score_without_rings(plan, relisted) >= score_of(routed, plan)
  }
}
