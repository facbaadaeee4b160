// Derives the conductors that each lamp needs, and chooses the cables that they run in.
//
// It lays each lamp in turn, and then takes up parts and lays them again for as long as that helps.
// That gives the search in route_search.stet a good cost to beat, and a wiring to fall back on.
// Both look first for the fewest missing conductors, and then for the least wire. If the search
// can't finish and conductors are still missing, it tries random changes too.
import graph
import random
import ./budget { Budget }
import ./cost { Cost, Tariff }
import ./fill { Fill }
import ./legs { Bundle, Leg, Run, legs_of }
import ./orders { max_permuted_switches, nearest_first, permutations }
import ./plan { BoxId, Lamp, Plan, Switch, network }
import ./route_search { Laying, find_better }

// A path is searched for by a single price, in centimeters of conductor. A missing conductor costs
// more than any detour, and the three that one leg can add to a cable still fit in a u32.
const missing_conductor_price = 1_000_000_000

// What has been laid in one cable: how many runs of each bundle, and the working cores they take.
type Load { tariff: Tariff, runs: Map<Bundle, Int> = Map(), working: Size = 0 }

fn Load.cost(self) -> Cost { @tariff.cost(@working) }

fn Load.price(self, bundle: Bundle, width: Size) -> u32 {
  if @runs.has(bundle) { return 0 }
  extra = @tariff.cost(@working + width).minus(@cost())
  u32(extra.missing * missing_conductor_price + extra.wire)
}

fn Load.add(edit self, bundle: Bundle) {
  if not @runs.has(bundle) { @working += bundle.nets().size }
  @runs.increment(bundle)
}

fn Load.remove(edit self, bundle: Bundle) {
  edit count = @runs.get(bundle) else panic("only a run that was laid is taken up")
  count -= 1
  if count > 0 { return }
  _ = @runs.swap_remove(bundle)
  @working -= bundle.nets().size
}

fn Load.fill(self) -> Fill {
  var fill = Fill()
  for net in @runs.keys().flat_map(bundle => bundle.nets()).sorted_by(net => net.rank()) {
    fill.add(net)
  }

  if @tariff.needs(@working).has_protective { fill.add(:protective) }
  fill
}

type Router { network: graph.Network, loads: List<Load>, runs: List<Run> }

// It begins with a run for each leg, and none of them laid.
fn Router.new(plan: Plan) -> Router {
  var runs = List<Run>()
  for id, lamp in plan.lamps {
    for leg in legs_of(id, lamp.switches, lamp.boxes, plan.supply.box) {
      runs.push(Run { leg, cables: [] })
    }
  }

  loads = plan.cables.map(cable => Load { tariff: Tariff(cable, plan.supply.is_earthed) })
  Router { network: network(plan.boxes.size, plan.cables), loads, runs }
}

// The cheapest way to add a leg to what has been laid.
fn Router.find_run(self, leg: Leg) -> Run {
  width = leg.bundle.nets().size
  prices = @loads.map(load => load.price(leg.bundle, width))
  path = @network.shortest_path(leg.from, leg.to, prices)
    else panic("the reader refuses a box that the supply can't reach")
  Run { leg, cables: path.edges }
}

fn Router.lay(edit self, run: Run) {
  for cable in run.cables { @loads[cable].add(run.leg.bundle) }
}

fn Router.take_up(edit self, run: Run) {
  for cable in run.cables { @loads[cable].remove(run.leg.bundle) }
}

fn Router.lay_cheapest(edit self, leg: Leg) -> Run {
  run = @find_run(leg)
  @lay(run)
  run
}

fn Router.cost(self) -> Cost {
  var total = Cost {}
  for load in @loads { total = total.plus(load.cost()) }
  total
}

// Replaces the runs at these positions by runs for these legs, if that lowers the cost. `slack` is
// what the change is worth apart from the cables.
fn Router.try_instead(edit self, positions: [Int], legs: [Leg], slack: Cost = Cost {}) -> Bool {
  before = @cost().plus(slack)
  old_runs = positions.map(at => @runs[at])
  for run in old_runs { @take_up(run) }
  new_runs = legs.map(leg => @lay_cheapest(leg))
  if @cost() < before {
    for index, at in positions { @runs[at] = new_runs[index] }
    return true
  }

  for run in new_runs { @take_up(run) }
  for run in old_runs { @lay(run) }
  false
}

// Moves each bundle that has a better way, now that the others are in place.
fn Router.reroute_bundles(edit self) {
  var bundles = Map<Bundle, List<Int>>()
  for at, run in @runs { bundles.get_or_insert(run.leg.bundle, []).push(at) }
  for _, positions in bundles {
    _ = @try_instead(positions, positions.map(at => @runs[at].leg))
  }
}

fn Router.positions_of(self, lamp: Int) -> List<Int> {
  List.filled_by(@runs.size, at => at).filter(at => @runs[at].leg.lamp == lamp)
}

// Puts a lamp's switches in the best order that's found, since any order works the lamp alike.
fn Router.rechain(edit self, edit lamp: Lamp, id: Int, supply: BoxId) {
  positions = @positions_of(id)
  for switches in @chains_to_try(lamp.switches) {
    if @try_instead(positions, legs_of(id, switches, lamp.boxes, supply)) {
      lamp.switches = switches
    }
  }
}

fn Router.chains_to_try(self, switches: [Switch]) -> List<List<Switch>> {
  if switches.size <= max_permuted_switches { return permutations(switches) }
  lengths = @loads.map(load => u32(load.tariff.length))

  // allow(slow-guard): The guard looks at the one starting box.
  distances = switches.map(switch => @network.shortest_paths([switch.box], lengths))
  List.filled_by(switches.size, first => nearest_first(switches, distances, first))
}

fn Router.lay_at(edit self, at: Int) { @runs[at] = @lay_cheapest(@runs[at].leg) }

fn Router.lay_in_order(edit self) {
  for at in 0..@runs.size { @lay_at(at) }
}

fn Router.scramble_lengths(edit self, edit rng: random.Rng) {
  for edit load in @loads { load.tariff.length = rng.between(1, 1000) }
}

// Lays the legs in a random order, and by random lengths, so that long ways are tried too.
fn Router.lay_at_random(edit self, edit rng: random.Rng) {
  var order = List.filled_by(@runs.size, at => at)
  rng.shuffle(edit order)
  lengths = @loads.map(load => load.tariff.length)
  @scramble_lengths(edit rng)
  for at in order { @lay_at(at) }
  for id, edit load in @loads { load.tariff.length = lengths[id] }
}

// A whole boat as it has been laid. `plan` has each lamp's switches in their order from the feed.
data Attempt { plan: Plan, router: Router }

fn Attempt.new(laying: Laying) -> Attempt {
  var router = Router(laying.plan)
  router.runs = laying.runs
  for run in laying.runs { router.lay(run) }
  Attempt { plan: laying.plan, router }
}

fn Attempt.cost(self, listed: Plan) -> Cost {
  reordered = List.filled_by(listed.lamps.size, id => @plan.lamps[id] != listed.lamps[id])
  Cost { ..@router.cost(), reordered: reordered.count(is_reordered => is_reordered) }
}

fn Router.improve(take self, take plan: Plan) -> Attempt {
  loop {
    before = @cost()
    for id, edit lamp in plan.lamps { @rechain(edit lamp, id, plan.supply.box) }
    @reroute_bundles()
    if @cost() == before { return Attempt { plan, router: self } }
  }
}

// Puts each lamp's switches back as they were listed, where that's no worse.
fn Attempt.relist(edit self, listed: Plan) {
  loop {
    before = @cost(listed)
    for id, lamp in listed.lamps {
      if @plan.lamps[id] == lamp { continue }
      legs = legs_of(id, lamp.switches, lamp.boxes, listed.supply.box)
      if @router.try_instead(@router.positions_of(id), legs, Cost { reordered: 1 }) {
        @plan.lamps[id] = lamp
      }
    }

    if @cost(listed) == before { return }
  }
}

// One way to lay a whole boat can block itself where another fits. So while conductors are missing,
// it's tried again from nothing, up to this many times.
const max_fresh_starts = 24

fn start_afresh(plan: Plan, take best: Attempt) -> Attempt {
  var rng = random.new(1)
  for _ in 0..max_fresh_starts {
    if best.router.cost().missing == 0 { break }
    var shuffled = plan
    for edit lamp in shuffled.lamps { rng.shuffle(edit lamp.switches) }
    var fresh = Router(shuffled)
    fresh.lay_at_random(edit rng)
    another = fresh.improve(shuffled)
    if another.cost(plan) < best.cost(plan) { best = another }
  }

  best
}

// The work of laying a leg, apart from looking at each box and cable.
const leg_steps = 30

// Reverses a stretch of one lamp's chain, and lays it again by random lengths, often with a few
// other lamps that may be in its way. A change for the worse is sometimes kept, since the way to a
// fit can lead through wirings that lack more.
fn Attempt.stir(edit self, edit rng: random.Rng, edit budget: Budget) {
  var ids = List.filled_by(@plan.lamps.size, id => id), count = 1, slack = Cost {}
  while count < ids.size and rng.chance(0.5) { count += 1 }
  while rng.chance(0.15) { slack.missing += 1 }
  ids = rng.sample(ids, count)

  var lamp = copy @plan.lamps[ids[0]]
  (a, b) = (rng.below(lamp.switches.size), rng.below(lamp.switches.size))
  lamp.switches[min(a, b)..=max(a, b)].reverse()

  others = ids[1..].flat_map(id => @router.positions_of(id))
  var legs = legs_of(ids[0], lamp.switches, lamp.boxes, @plan.supply.box)
  legs.extend(others.map(at => @router.runs[at].leg))
  rng.shuffle(edit legs)

  steps_per_leg = @plan.boxes.size + @plan.cables.size + leg_steps
  budget.spend(legs.size * steps_per_leg + count * @router.runs.size)
  @router.scramble_lengths(edit rng)
  if @router.try_instead(@router.positions_of(ids[0]) + others, legs, slack) {
    @plan.lamps[ids[0]] = lamp
  }
}

// Stirring gets this many budgets, which take about half a second.
const stir_effort = 10

// If the budget runs out first, it returns the wiring that lacked the fewest conductors.
fn stir_until_it_fits(take best: Attempt, budget: Budget) -> Attempt {
  var stirred = copy best
  var rng = random.new(1)
  var left = Budget { steps: stir_effort * budget.steps }
  var fewest = best.router.cost().missing, found: Laying? = none
  while fewest > 0 {
    stirred.stir(edit rng, edit left) catch _ { break }
    missing = stirred.router.cost().missing
    if missing < fewest {
      fewest = missing
      found = Laying { plan: stirred.plan, runs: stirred.router.runs }
    }
  }

  // The stirred copy's lengths are scrambled, so its runs are laid anew to go by the true ones.
  better = Attempt(found else return best)
  better.router.improve(better.plan)
}

// `plan` has each lamp's switches in their order from the feed, `runs` has each of its legs, and
// `fills` has an item for each of its cables. If it `is_best`, no other wiring costs less.
// Otherwise there were too many to try.
pub data Routed { plan: Plan, runs: List<Run>, fills: List<Fill>, is_best: Bool }

const usual_budget = Budget { steps: 3_000_000 }

pub fn route(plan: Plan, budget: Budget = usual_budget) -> Routed {
  var router = Router(plan)
  router.lay_in_order()
  var best = router.improve(plan)
  finding = find_better(plan, best.cost(plan), budget)
  if finding.better is some(laying) { best = Attempt(laying) }
  if not finding.is_best {
    best = start_afresh(plan, best.router.improve(best.plan))
    best = stir_until_it_fits(best, budget)
    best.relist(plan)
  }

  fills = best.router.loads.map(load => load.fill())
  Routed { plan: best.plan, runs: best.router.runs, fills, is_best: finding.is_best }
}
