// Derives the conductors that each lamp needs, and chooses the cables that they run in.
//
// It lays each lamp in turn, and then takes up parts and lays them again for as long as that helps.
// It looks first for the fewest missing conductors, and then for the least wire.
import graph
import random
import ./circuit { Net }
import ./fill { Fill, shortage }
import ./plan { BoxId, Cable, Cores, Lamp, Plan, Switch, network }

// Nets that run side by side. Lamps share the feed and the return, and a lamp's fittings share its
// switched conductor, so a cable holds each bundle only once.
type Bundle = feed | supply_return | switched(lamp: Int) | links(lamp: Int, gap: Int)

fn Bundle.nets(self) -> List<Net> {
  match self {
    :feed => [:feed]
    :supply_return => [:supply_return]
    :switched(lamp) => [:switched(lamp)]
    :links(lamp, gap) => [:link(lamp, gap, :a), :link(lamp, gap, :b)]
  }
}

// A connection that a lamp needs between two boxes, which may be the same box.
data Leg { lamp: Int, bundle: Bundle, from: BoxId, to: BoxId }

fn legs_of(lamp: Lamp, id: Int, supply: BoxId) -> List<Leg> {
  stops = lamp.switches.map(switch => switch.box)
  var legs: List<Leg> = [Leg { lamp: id, bundle: :feed, from: supply, to: stops[0] }]
  for gap in 1..stops.size {
    legs.push(Leg { lamp: id, bundle: :links(id, gap), from: stops[gap - 1], to: stops[gap] })
  }

  for box in lamp.boxes {
    legs.push(Leg { lamp: id, bundle: :switched(id), from: stops[stops.size - 1], to: box })
    legs.push(Leg { lamp: id, bundle: :supply_return, from: supply, to: box })
  }

  legs
}

// A leg, and the cables that it passes through.
data Run { leg: Leg, cables: List<u32> }

// Costs are in centimeters of conductor. A missing conductor costs more than any detour, and the
// three that one leg can add to a cable still fit in the u32 that the search takes.
const missing_conductor_cost = 1_000_000_000
const unmeasured_length = 100

fn length_of(cable: Cable) -> Int { cable.length?.units else unmeasured_length }

// What has been laid in one cable: how many runs of each bundle, and the working cores they take.
type Load {
  cable: Cable,
  length: Int,
  is_earthed: Bool,
  runs: Map<Bundle, Int> = Map(),
  working: Size = 0,
}

// On an earthed supply, each cable that's used has a protective conductor too.
fn Load.needs(self, working: Size) -> Cores {
  Cores { working, has_protective: @is_earthed and working > 0 }
}

fn Load.missing_with(self, working: Size) -> Int {
  if @cable.cores is some(cores) { shortage(@needs(working), cores).count() } else { 0 }
}

fn Load.cost_with(self, working: Size) -> Int {
  @missing_with(working) * missing_conductor_cost + @needs(working).count() * @length
}

fn Load.cost(self) -> Int { @cost_with(@working) }

fn Load.extra_cost(self, bundle: Bundle, width: Size) -> u32 {
  if @runs.has(bundle) { 0 } else { u32(@cost_with(@working + width) - @cost()) }
}

fn Load.add(edit self, bundle: Bundle) {
  if not @runs.has(bundle) { @working += bundle.nets().size }
  @runs.increment(bundle)
}

fn Load.remove(edit self, bundle: Bundle) {
  edit count = @runs.get(bundle) else panic("only a run that was laid is taken up")
  count -= 1
  if count > 0 { return }
  _ = @runs.swap_remove(bundle)
  @working -= bundle.nets().size
}

fn Load.fill(self) -> Fill {
  var fill = Fill()
  for net in @runs.keys().flat_map(bundle => bundle.nets()).sorted_by(net => net.rank()) {
    fill.add(net)
  }

  if @needs(@working).has_protective { fill.add(:protective) }
  fill
}

type Router { network: graph.Network, loads: List<Load>, runs: List<Run> }

// It begins with a run for each leg, and none of them laid.
fn Router.new(plan: Plan) -> Router {
  var runs = List<Run>()
  for id, lamp in plan.lamps {
    for leg in legs_of(lamp, id, plan.supply.box) { runs.push(Run { leg, cables: [] }) }
  }

  is_earthed = plan.supply.is_earthed
  loads = plan.cables.map(cable => Load { cable, length: length_of(cable), is_earthed })
  Router { network: network(plan.boxes.size, plan.cables), loads, runs }
}

// The cheapest way to add a leg to what has been laid.
fn Router.find_run(self, leg: Leg) -> Run {
  width = leg.bundle.nets().size
  costs = @loads.map(load => load.extra_cost(leg.bundle, width))
  path = @network.shortest_path(leg.from, leg.to, costs)
    else panic("the reader refuses a box that the supply can't reach")
  Run { leg, cables: path.edges }
}

fn Router.lay(edit self, run: Run) {
  for cable in run.cables { @loads[cable].add(run.leg.bundle) }
}

fn Router.take_up(edit self, run: Run) {
  for cable in run.cables { @loads[cable].remove(run.leg.bundle) }
}

fn Router.lay_cheapest(edit self, leg: Leg) -> Run {
  run = @find_run(leg)
  @lay(run)
  run
}

fn Router.cost(self) -> Int { @loads.sum(load => load.cost()) }

// Replaces the runs at these positions by runs for these legs, if that lowers the cost.
fn Router.try_instead(edit self, positions: [Int], legs: [Leg]) -> Bool {
  before = @cost()
  old_runs = positions.map(at => @runs[at])
  for run in old_runs { @take_up(run) }
  new_runs = legs.map(leg => @lay_cheapest(leg))
  if @cost() < before {
    for index, at in positions { @runs[at] = new_runs[index] }
    return true
  }

  for run in new_runs { @take_up(run) }
  for run in old_runs { @lay(run) }
  false
}

// Moves each bundle that has a better way, now that the others are in place.
fn Router.reroute_bundles(edit self) {
  var bundles = Map<Bundle, List<Int>>()
  for at, run in @runs { bundles.get_or_insert(run.leg.bundle, []).push(at) }
  for _, positions in bundles {
    _ = @try_instead(positions, positions.map(at => @runs[at].leg))
  }
}

// Puts a lamp's switches in the best order that's found, since any order works the lamp alike.
fn Router.rechain(edit self, edit lamp: Lamp, id: Int, supply: BoxId) {
  positions = List.filled_by(@runs.size, at => at).filter(at => @runs[at].leg.lamp == id)
  for switches in @chains_to_try(lamp.switches) {
    rechained = Lamp { ..lamp, switches }
    if @try_instead(positions, legs_of(rechained, id, supply)) { lamp = rechained }
  }
}

// Every order is tried for up to this many switches, which is 120 orders.
const max_permuted_switches = 5

fn Router.chains_to_try(self, switches: [Switch]) -> List<List<Switch>> {
  if switches.size <= max_permuted_switches { return permutations(switches) }
  lengths = @loads.map(load => u32(load.length))

  // allow(slow-guard): The guard looks at the one starting box.
  distances = switches.map(switch => @network.shortest_paths([switch.box], lengths))
  List.filled_by(switches.size, first => nearest_first(switches, distances, first))
}

fn permutations(switches: [Switch]) -> List<List<Switch>> {
  if switches.is_empty() { return [[]] }
  var orders = List<List<Switch>>()
  for at, first in switches {
    for rest in permutations(switches[..at] + switches[at + 1..]) { orders.push([first] + rest) }
  }

  orders
}

// The chain that begins at `first`, and always goes on to the nearest switch that's left.
fn nearest_first(switches: [Switch], distances: [graph.ShortestPaths], first: Int) -> List<Switch> {
  var left = List.filled_by(switches.size, at => at)
  var chain = List<Switch>()
  var at = left.remove(first)
  loop {
    chain.push(switches[at])
    nearest = left.find_min_by(other => {
      distances[at].cost(switches[other].box) else panic("the supply reaches every switch")
    }) else return chain

    at = left.remove(nearest)
  }
}

// `plan` has each lamp's switches in their order from the feed, and `fills` has an item for each of
// its cables.
pub data Routed { plan: Plan, fills: List<Fill> }

fn Router.lay_at(edit self, at: Int) { @runs[at] = @lay_cheapest(@runs[at].leg) }

fn Router.lay_in_order(edit self) {
  for at in 0..@runs.size { @lay_at(at) }
}

// Lays the legs in a random order, and by random lengths, so that long ways are tried too.
fn Router.lay_at_random(edit self, edit rng: random.Rng) {
  var order = List.filled_by(@runs.size, at => at)
  rng.shuffle(edit order)
  for edit load in @loads { load.length = rng.between(1, 1000) }
  for at in order { @lay_at(at) }
  for edit load in @loads { load.length = length_of(load.cable) }
}

data Attempt { routed: Routed, missing: Int }

fn Router.improve(take self, take plan: Plan) -> Attempt {
  loop {
    before = @cost()
    for id, edit lamp in plan.lamps { @rechain(edit lamp, id, plan.supply.box) }
    @reroute_bundles()
    if @cost() == before { break }
  }

  Attempt {
    routed: Routed { plan, fills: @loads.map(load => load.fill()) },
    missing: @loads.sum(load => load.missing_with(load.working)),
  }
}

// One way to lay a whole boat can block itself where another fits. So while conductors are missing,
// it's tried again from nothing, up to this many times.
const max_fresh_starts = 24

pub fn route(plan: Plan) -> Routed {
  var router = Router(plan), rng = random.new(1)
  router.lay_in_order()
  var best = router.improve(plan)
  for _ in 0..max_fresh_starts {
    if best.missing == 0 { break }
    var shuffled = plan
    for edit lamp in shuffled.lamps { rng.shuffle(edit lamp.switches) }
    var fresh = Router(shuffled)
    fresh.lay_at_random(edit rng)
    another = fresh.improve(shuffled)
    if another.missing < best.missing { best = another }
  }

  best.routed
}
