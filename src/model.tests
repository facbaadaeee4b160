// A slow model of routing, which tries every order of the switches and every way for every
// conductor.
import graph
import ./plan { Lamp, Plan }

// The missing conductors, the centimeters of wire, and the lamps that aren't chained as listed.
pub type Score = (Int, Int, Int)

// `counts` has the working conductors in each cable.
pub fn score(plan: Plan, counts: [Int], chained: [Lamp]) -> Score {
  var missing = 0, wire = 0
  for id, cable in plan.cables {
    is_protected = plan.supply.is_earthed and counts[id] > 0
    wire += (counts[id] + Int(is_protected)) * (cable.length?.units else 100)
    if cable.cores is some(cores) {
      missing += max(counts[id] - cores.working, 0) + Int(is_protected and not cores.has_protective)
    }
  }

  (missing, wire, reordered_in(plan, chained))
}

fn reordered_in(plan: Plan, chained: [Lamp]) -> Int {
  chained.count(lamp => not plan.lamps.has(lamp))
}

pub fn every_order<T: Copy + Owned>(items: [T]) -> List<List<T>> {
  if items.is_empty() { return [[]] }
  var orders = List<List<T>>()
  for at, first in items {
    for rest in every_order(items[..at] + items[at + 1..]) { orders.push([first] + rest) }
  }

  orders
}

// A wish is for some named conductors to run from one box to another.
data Wish { conductors: List<Text>, from: Int, to: Int }

fn wishes_of(lamp: Lamp, supply: Int) -> List<Wish> {
  var wishes = List<Wish>(), from = supply
  for at, next in lamp.switches {
    conductors: List<Text> = if at == 0 { ["feed"] } else { ["{next.name} a", "{next.name} b"] }
    wishes.push(Wish { conductors, from, to: next.box })
    from = next.box
  }

  for to in lamp.boxes {
    wishes.push(Wish { conductors: ["switched {lamp.name}"], from, to })
    wishes.push(Wish { conductors: ["return"], from: supply, to })
  }

  wishes
}

// Whether any wiring scores under the limit.
pub fn can_wire(plan: Plan, under: Score) -> Bool {
  Trial { plan, limit: under }.can_grant([], [], List.filled(plan.cables.size, Set<Text>()))
}

type Trial { plan: read Plan, limit: Score }

// `inside` has the conductors in each cable so far. More of them never lower the score.
fn Trial.can_grant(self, chained: [Lamp], wishes: [Wish], inside: [Set<Text>]) -> Bool {
  if score(@plan, inside.map(names => names.size), chained) >= @limit { return false }
  if wishes.first() is some(wish) { return @can_extend(chained, wishes, inside, [wish.from]) }
  listed = @plan.lamps.get(chained.size) else return true
  every_order(listed.switches).any(switches => {
    lamp = Lamp { ..listed, switches }
    @can_grant(chained + [lamp], wishes_of(lamp, @plan.supply.box), inside)
  })
}

fn Trial.can_extend(
  self,
  chained: [Lamp],
  wishes: [Wish],
  inside: [Set<Text>],
  path: [Int],
) -> Bool {
  here = path[path.size - 1]
  if here == wishes[0].to { return @can_grant(chained, wishes[1..], inside) }
  for id, cable in @plan.cables {
    if cable.from != here and cable.to != here { continue }
    there = if cable.from == here { cable.to } else { cable.from }
    if path.has(there) { continue }
    var fuller = copy inside
    fuller[id].extend(wishes[0].conductors)
    if score(@plan, fuller.map(names => names.size), chained) >= @limit { continue }
    if @can_extend(chained, wishes, fuller, path + [there]) { return true }
  }

  false
}

// With no rings, each cable cuts the boat in two, and holds the conductors that have ends on both
// sides. That's quick enough to try every order of the switches for more lamps, or longer chains.
pub fn best_without_rings(plan: Plan) -> Score {
  sides = List.filled_by(plan.cables.size, id => side_of(plan, id))
  var totals = Map<List<Held>, List<Lamp>>()
  totals[List.filled(sides.size, Held {})] = []
  for listed in plan.lamps {
    var options = Map<List<Held>, Lamp>()
    for switches in every_order(listed.switches) {
      lamp = Lamp { ..listed, switches }
      wishes = wishes_of(lamp, plan.supply.box)
      _ = options.get_or_insert(sides.map(side => held_between(side, wishes)), lamp)
    }

    totals = with_each(plan, totals, options)
  }

  totals.map((held, chained) => score(plan, held.map(cable => cable.count()), chained)).min()
    else panic("a boat has a wiring")
}

// The score of these orders of the switches, on a boat with no rings.
pub fn score_without_rings(plan: Plan, chained: [Lamp]) -> Score {
  wishes = chained.flat_map(lamp => wishes_of(lamp, plan.supply.box))
  counts = List.filled_by(plan.cables.size, id => held_between(side_of(plan, id), wishes).count())
  score(plan, counts, chained)
}

data Held { feed: Bool = false, back: Bool = false, others: Int = 0 }

fn Held.count(self) -> Int { Int(@feed) + Int(@back) + @others }

// The boxes that are still joined to a cable's first box when that cable is cut.
fn side_of(plan: Plan, cut: Int) -> Set<Size> {
  others = plan.cables[..cut] + plan.cables[cut + 1..]
  graph.reachable([plan.cables[cut].from], box => {
    others
      .filter(cable => cable.from == box or cable.to == box)
      .flat_map(cable => [cable.from, cable.to])
  })
}

fn held_between(side: Set<Size>, wishes: [Wish]) -> Held {
  crossing = wishes.filter(wish => side.has(wish.from) != side.has(wish.to))
  names = Set.of(crossing.flat_map(wish => wish.conductors))
  Held {
    feed: names.has("feed"),
    back: names.has("return"),
    others: names.count(name => name != "feed" and name != "return"),
  }
}

// Adds a lamp to each total in each way. Of two that fill the cables alike, it keeps the better.
fn with_each(
  plan: Plan,
  totals: Map<List<Held>, List<Lamp>>,
  options: Map<List<Held>, Lamp>,
) -> Map<List<Held>, List<Lamp>> {
  var fuller = Map<List<Held>, List<Lamp>>()
  for total, earlier in totals {
    for option, lamp in options {
      held = List.filled_by(total.size, id => {
        (a, b) = (total[id], option[id])
        Held { feed: a.feed or b.feed, back: a.back or b.back, others: a.others + b.others }
      })

      chained = earlier + [lamp]
      edit kept = fuller.get_or_insert(held, chained)
      if reordered_in(plan, chained) < reordered_in(plan, kept) { kept = chained }
    }
  }

  fuller
}
