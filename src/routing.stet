// Derives the conductors that each lamp needs, and chooses the cables that they run in.
//
// It lays each lamp in turn, and then takes up parts and lays them again for as long as that helps.
// That gives the search in route_search.stet a good cost to beat, and a wiring to fall back on.
// Both look first for the fewest missing conductors, and then for the least wire. If the search
// can't finish and conductors are still missing, it tries random changes too.
import random
import ./budget { Budget }
import ./cost { Cost }
import ./fill { Fill }
import ./laying { Change, Laying, lay_at_random, lay_in_order }
import ./legs { Bundle, Chain, Run }
import ./orders { max_permuted_switches, nearest_first, permutations }
import ./plan { Plan, Switch, network }
import ./route_search { find_better }

// Moves each bundle that has a better way, now that the others are in place.
fn reroute_bundles(edit laying: Laying) {
  var bundles = Map<Bundle, List<Int>>()
  for at, run in laying.runs { bundles.get_or_insert(run.leg.bundle, []).push(at) }
  for _, positions in bundles {
    legs = positions.map(at => laying.runs[at].leg)
    laying.try_change(Change { positions, legs }, laying.tariffs)
  }
}

// Puts a lamp's switches in the best order that's found, since any order works the lamp alike.
fn rechain(edit laying: Laying, lamp: Int) {
  positions = laying.positions_of(lamp)
  orders = orders_to_try(laying, laying.plan.lamps[lamp].switches)
  for switches in take orders {
    chain = Chain { lamp, switches }
    laying.try_change(Change { positions, legs: laying.legs_for(chain), chain }, laying.tariffs)
  }
}

fn orders_to_try(laying: Laying, switches: [Switch]) -> List<List<Switch>> {
  if switches.size <= max_permuted_switches { return permutations(switches) }
  lengths = laying.tariffs.map(tariff => u32(tariff.length))

  // allow(slow-guard): The guard looks at the one starting box.
  distances = switches.map(switch => laying.network.shortest_paths([switch.box], lengths))
  List.filled_by(switches.size, first => nearest_first(switches, distances, first))
}

fn improve(edit laying: Laying) {
  loop {
    before = laying.cost()
    for lamp in 0..laying.plan.lamps.size { rechain(edit laying, lamp) }
    reroute_bundles(edit laying)
    if laying.cost() == before { return }
  }
}

// Puts each lamp's switches back as they were listed, where that's no worse.
fn relist(edit laying: Laying, listed: Plan) {
  loop {
    before = laying.cost_against(listed)
    for id, lamp in listed.lamps {
      if laying.plan.lamps[id] == lamp { continue }
      chain = Chain { lamp: id, switches: lamp.switches }
      change = Change {
        positions: laying.positions_of(id),
        legs: laying.legs_for(chain),
        chain,
        slack: Cost { reordered: 1 },
      }

      laying.try_change(change, laying.tariffs)
    }

    if laying.cost_against(listed) == before { return }
  }
}

// One way to lay a whole boat can block itself where another fits. So while conductors are missing,
// it's tried again from nothing, up to this many times.
const max_fresh_starts = 24

fn start_afresh(edit best: Laying, listed: Plan) {
  var rng = random.new(1)
  for _ in 0..max_fresh_starts {
    if best.cost().missing == 0 { return }
    var shuffled = listed
    for edit lamp in shuffled.lamps { rng.shuffle(edit lamp.switches) }
    var fresh = lay_at_random(shuffled, edit rng)
    improve(edit fresh)
    if fresh.cost_against(listed) < best.cost_against(listed) { best = fresh }
  }
}

// The work of laying a leg, apart from looking at each box and cable.
const leg_steps = 30

// Reverses a stretch of one lamp's chain, and lays it again by random lengths, often with a few
// other lamps that may be in its way. A change for the worse is sometimes kept, since the way to a
// fit can lead through wirings that lack more.
fn stir(edit laying: Laying, edit rng: random.Rng, edit budget: Budget) {
  var ids = List.filled_by(laying.plan.lamps.size, id => id), count = 1, slack = Cost {}
  while count < ids.size and rng.chance(0.5) { count += 1 }
  while rng.chance(0.15) { slack.missing += 1 }
  ids = rng.sample(ids, count)

  var chain = Chain { lamp: ids[0], switches: laying.plan.lamps[ids[0]].switches }
  (a, b) = (rng.below(chain.switches.size), rng.below(chain.switches.size))
  chain.switches[min(a, b)..=max(a, b)].reverse()

  others = ids[1..].flat_map(id => laying.positions_of(id))
  var legs = laying.legs_for(chain)
  legs.extend(others.map(at => laying.runs[at].leg))
  rng.shuffle(edit legs)

  steps_per_leg = laying.plan.boxes.size + laying.plan.cables.size + leg_steps
  budget.spend(legs.size * steps_per_leg + count * laying.runs.size)
  change = Change { positions: laying.positions_of(ids[0]) + others, legs, chain, slack }
  laying.try_change(change, laying.random_tariffs(edit rng))
}

// Stirring gets this many budgets, which take about half a second.
const stir_effort = 10

// If the budget runs out first, it keeps the wiring that lacked the fewest conductors.
fn stir_until_it_fits(edit best: Laying, budget: Budget) {
  var stirred = copy best, rng = random.new(1), left = Budget { steps: stir_effort * budget.steps }
  at_first = best.cost().missing
  var fewest = at_first
  while fewest > 0 {
    stir(edit stirred, edit rng, edit left) catch _ { break }
    missing = stirred.cost().missing
    if missing < fewest {
      fewest = missing
      best = copy stirred
    }
  }

  // Ways that were chosen by random lengths may waste wire.
  if fewest < at_first { improve(edit best) }
}

// `plan` has each lamp's switches in their order from the feed, `runs` has each of its legs, and
// `fills` has an item for each of its cables. If it `is_best`, no other wiring costs less.
// Otherwise there were too many to try.
pub data Routed { plan: Plan, runs: List<Run>, fills: List<Fill>, is_best: Bool }

const usual_budget = Budget { steps: 3_000_000 }

pub fn route(plan: Plan, budget: Budget = usual_budget) -> Routed {
  var best = lay_in_order(plan)
  improve(edit best)
  finding = find_better(plan, best.cost_against(plan), budget)
  if take finding.better is some(better) { best = better }
  if not finding.is_best {
    improve(edit best)
    start_afresh(edit best, plan)
    stir_until_it_fits(edit best, budget)
    relist(edit best, plan)
  }

  fills = best.fills()
  Routed { plan: best.plan, runs: best.runs, fills, is_best: finding.is_best }
}
