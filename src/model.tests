// A slow model of routing, which tries every order of the switches and every way for every
// conductor.
import ./plan { Lamp, Plan }

// The missing conductors, the centimeters of wire, and the lamps that aren't chained as listed.
pub type Score = (Int, Int, Int)

// `counts` has the working conductors in each cable.
pub fn score(plan: Plan, counts: [Int], chained: [Lamp]) -> Score {
  var missing = 0, wire = 0, reordered = 0
  for id, cable in plan.cables {
    is_protected = plan.supply.is_earthed and counts[id] > 0
    wire += (counts[id] + Int(is_protected)) * (cable.length?.units else 100)
    if cable.cores is some(cores) {
      missing += max(counts[id] - cores.working, 0) + Int(is_protected and not cores.has_protective)
    }
  }

  for id, lamp in chained { reordered += Int(lamp.switches != plan.lamps[id].switches) }
  (missing, wire, reordered)
}

pub fn every_order<T: Copy + Owned>(items: [T]) -> List<List<T>> {
  if items.is_empty() { return [[]] }
  var orders = List<List<T>>()
  for at, first in items {
    for rest in every_order(items[..at] + items[at + 1..]) { orders.push([first] + rest) }
  }

  orders
}

// A wish is for some named conductors to run from one box to another.
data Wish { conductors: List<Text>, from: Int, to: Int }

fn wishes_of(lamp: Lamp, supply: Int) -> List<Wish> {
  var wishes = List<Wish>(), from = supply
  for at, next in lamp.switches {
    conductors: List<Text> = if at == 0 { ["feed"] } else { ["{next.name} a", "{next.name} b"] }
    wishes.push(Wish { conductors, from, to: next.box })
    from = next.box
  }

  for to in lamp.boxes {
    wishes.push(Wish { conductors: ["switched {lamp.name}"], from, to })
    wishes.push(Wish { conductors: ["return"], from: supply, to })
  }

  wishes
}

// Whether any wiring scores under the limit.
pub fn can_wire(plan: Plan, under: Score) -> Bool {
  Trial { plan, limit: under }.can_grant([], [], List.filled(plan.cables.size, Set<Text>()))
}

type Trial { plan: read Plan, limit: Score }

// `inside` has the conductors in each cable so far. More of them never lower the score.
fn Trial.can_grant(self, chained: [Lamp], wishes: [Wish], inside: [Set<Text>]) -> Bool {
  if score(@plan, inside.map(names => names.size), chained) >= @limit { return false }
  if wishes.first() is some(wish) { return @can_extend(chained, wishes, inside, [wish.from]) }
  listed = @plan.lamps.get(chained.size) else return true
  every_order(listed.switches).any(switches => {
    lamp = Lamp { ..listed, switches }
    @can_grant(chained + [lamp], wishes_of(lamp, @plan.supply.box), inside)
  })
}

fn Trial.can_extend(
  self,
  chained: [Lamp],
  wishes: [Wish],
  inside: [Set<Text>],
  path: [Int],
) -> Bool {
  here = path[path.size - 1]
  if here == wishes[0].to { return @can_grant(chained, wishes[1..], inside) }
  for id, cable in @plan.cables {
    if cable.from != here and cable.to != here { continue }
    there = if cable.from == here { cable.to } else { cable.from }
    if path.has(there) { continue }
    var fuller = copy inside
    fuller[id].extend(wishes[0].conductors)
    if score(@plan, fuller.map(names => names.size), chained) >= @limit { continue }
    if @can_extend(chained, wishes, fuller, path + [there]) { return true }
  }

  false
}
