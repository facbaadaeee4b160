import ./boats
import ./reader
import ./report
import ./wiring { connect }

fn needs(text: Str) -> List<Text> {
  route(reader.read(text)).fills.map(fill => fill.needs().label())
}

const hall = """
  box panel ceiling door bed
  supply in panel
  cable A from panel to ceiling
  cable B from ceiling to door
  cable C from ceiling to bed
  switch entry in door
  """

test "a switch drop takes the feed down and the switched conductor back" {
  routed = route(reader.read("{hall}\nlamp hall in ceiling by entry"))
  expect routed.fills.map(fill => fill.working)
    == [[:feed, :supply_return], [:feed, :switched(0)], []]
  expect routed.fills.map(fill => fill.has_protective) == [true, true, false]
}

test "two-way switching takes a pair of links" {
  expect needs("{hall}\nswitch bedside in bed\nlamp hall in ceiling by entry bedside")
    == ["2+E", "3+E", "3+E"]
}

test "lamps share the feed and the return" {
  expect needs("{hall}\nswitch b in door\nlamp hall in ceiling by entry\nlamp bunk in bed by b")
    == ["2+E", "3+E", "2+E"]
}

test "a lamp's fittings share its switched conductor" {
  expect needs("{hall}\nlamp hall in ceiling bed by entry") == ["2+E", "2+E", "2+E"]
}

test "an unearthed supply has no protective conductors" {
  expect needs("{hall}\nlamp hall in ceiling by entry".replace("in panel", "in panel unearthed"))
    == ["2", "2", "0"]
}

// The direct cable is the short way to the lamp.
fn ring(direct_cores: Str) -> Text {
  """
    box panel middle bow
    supply in panel
    cable direct from panel to bow length 3 {direct_cores}
    cable aft from panel to middle length 2
    cable fore from middle to bow length 2
    switch s in panel
    lamp bow in bow by s
    """
}

test "conductors take the shortest way" { expect needs(ring("")) == ["2+E", "0", "0"] }

test "a conductor goes around a cable that's full" {
  expect needs(ring("cores 1+E")) == ["0", "2+E", "2+E"]

  // Now the detour is long enough to be worth a second protective conductor in the direct cable.
  expect needs(ring("cores 1+E").replace("length 2", "length 9")) == ["1+E", "1+E", "1+E"]
}

test "conductors go around a cable that has no protective core" {
  expect needs(ring("cores 4")) == ["0", "2+E", "2+E"]
}

// A cable from each box to the next, a switch in each, and the lamp in the last.
fn corridor(listed: [Int]) -> Text {
  var text = "box b0\nsupply in b0\n"
  for n in 1..=listed.size {
    text.add("box b{n}\ncable c{n} from b{n - 1} to b{n}\nswitch s{n} in b{n}\n")
  }

  text + "lamp hall in b{listed.size} by " + listed.map(n => "s{n}").join(" ")
}

test "switches are chained so that their links don't double back" {
  listed: List<Int> = each([2, 1], [2, 4, 1, 3], [7, 2, 5, 8, 1, 4, 6, 3])
  routed = route(reader.read(corridor(listed)))
  expect routed.plan.lamps[0].switches.map(switch => switch.name)
    == listed.sorted().map(n => "s{n}")
  expect needs(corridor(listed))
    == List<Text>.filled_by(listed.size, n => if n == 0 { "2+E" } else { "3+E" })
}

test "switches stay in the listed order when no other is better" {
  routed =
    route(reader.read("{hall}\nswitch bedside in bed\nlamp hall in ceiling by bedside entry"))
  expect routed.plan.lamps[0].switches.map(switch => switch.name) == ["bedside", "entry"]
}

test "an earlier lamp makes room for a later one that has no other way" {
  expect needs("""
    box panel a b c
    supply in panel
    cable narrow from panel to a cores 2+E
    cable ab from a to b cores 2+E
    cable around from panel to b cores 1+E length 9
    cable ac from a to c cores 2+E
    switch first in panel
    switch second in panel
    lamp first in b by first
    lamp second in c by second
    """)
    == ["2+E", "1+E", "1+E", "2+E"]
}

// A slow model that tries every order of the switches, and every way for every conductor. A wish is
// for some named conductors to run from one box to another.
data Wish { conductors: List<Text>, from: Int, to: Int }

fn can_wire(plan: Plan, wishes: [Wish], lamp: Int) -> Bool {
  if lamp == plan.lamps.size {
    return can_grant(plan, wishes, List.filled(plan.cables.size, Set<Text>()))
  }

  can_chain(plan, wishes, lamp, plan.supply.box, plan.lamps[lamp].switches)
}

fn can_chain(plan: Plan, wishes: [Wish], lamp: Int, from: Int, left: [Switch]) -> Bool {
  if left.is_empty() {
    var all = copy wishes
    for to in plan.lamps[lamp].boxes {
      all.push(Wish { conductors: ["switched {lamp}"], from, to })
      all.push(Wish { conductors: ["return"], from: plan.supply.box, to })
    }

    return can_wire(plan, all, lamp + 1)
  }

  is_first = left.size == plan.lamps[lamp].switches.size
  left.any(next => {
    conductors: List<Text> = if is_first { ["feed"] } else { ["{next.name} a", "{next.name} b"] }
    rest = left.filter(switch => switch != next)
    can_chain(plan, wishes + [Wish { conductors, from, to: next.box }], lamp, next.box, rest)
  })
}

fn can_grant(plan: Plan, wishes: [Wish], inside: [Set<Text>]) -> Bool {
  wish = wishes.first() else return true
  can_extend(plan, wishes, inside, [wish.from])
}

fn can_extend(plan: Plan, wishes: [Wish], inside: [Set<Text>], path: [Int]) -> Bool {
  here = path[path.size - 1]
  if here == wishes[0].to { return can_grant(plan, wishes[1..], inside) }
  for id, cable in plan.cables {
    if cable.from != here and cable.to != here { continue }
    there = if cable.from == here { cable.to } else { cable.from }
    if path.has(there) { continue }
    var fuller = copy inside
    fuller[id].extend(wishes[0].conductors)
    if cable.cores is some(cores) {
      if fuller[id].size > cores.working { continue }
      if plan.supply.is_earthed and not cores.has_protective { continue }
    }

    if can_extend(plan, wishes, fuller, path + [there]) { return true }
  }

  false
}

// The router doesn't try everything, so these seeds are fixed. The listed ones need a fresh start.
test "these small boats are flagged only if no wiring fits their cables" {
  seeds = List.filled_by(1000, seed => u32(seed)) + [1676, 2000, 2044, 2152, 13950]
  var fitting = 0
  for seed in seeds {
    plan = boats.random_boat(seed, max_lamps: 2, max_switches: 3)
    fits = can_wire(plan, [], 0)
    expect (seed, report.short_cables(connect(route(plan))).is_empty()) == (seed, fits)
    fitting += Int(fits)
  }

  expect 300 < fitting < 700
}
