// A boat's wires as they've been laid along its cables, and how to take some up and lay them again.
import graph
import random
import ./cost { Cost, Tariff, tariffs_of }
import ./fill { Fill }
import ./legs { Bundle, Chain, Leg, Run, legs_of }
import ./plan { Plan, network }

// A path is searched for by a single price, in centimeters of conductor. A missing conductor costs
// more than any detour, and the three that one leg can add to a cable still fit in a u32.
const missing_conductor_price = 1_000_000_000

// What has been laid in one cable: how many runs of each bundle, and the working cores they take.
type Load { runs: Map<Bundle, Int> = Map(), working: Size = 0 }

fn Load.price(self, tariff: Tariff, bundle: Bundle, width: Size) -> u32 {
  if @runs.has(bundle) { return 0 }
  extra = tariff.cost(@working + width).minus(tariff.cost(@working))
  u32(extra.missing * missing_conductor_price + extra.wire)
}

fn Load.add(edit self, bundle: Bundle) {
  edit count = @runs.get_or_insert(bundle, 0)
  count += 1
  if count == 1 { @working += bundle.nets().size }
}

fn Load.remove(edit self, bundle: Bundle) {
  edit count = @runs.get(bundle) else panic("only a run that was laid is taken up")
  count -= 1
  if count > 0 { return }
  _ = @runs.swap_remove(bundle)
  @working -= bundle.nets().size
}

fn Load.fill(self, tariff: Tariff) -> Fill {
  var fill = Fill()
  for net in @runs.keys().flat_map(bundle => bundle.nets()).sorted_by(net => net.rank()) {
    fill.add(net)
  }

  if tariff.needs(@working).has_protective { fill.add(:protective) }
  fill
}

// `plan` has each lamp's switches in their order from the feed, and `runs` has each of its legs.
// `tariffs` always has the cables' true lengths. To go by others, pass them to a method.
pub type Laying {
  pub readonly plan: Plan,
  pub readonly runs: List<Run>,
  pub readonly network: graph.Network,
  pub readonly tariffs: List<Tariff>,
  loads: List<Load>,
}

pub fn Laying.new(take plan: Plan, take runs: List<Run>) -> Laying {
  var loads = List.filled(plan.cables.size, Load {})
  for run in runs { lay(edit loads, run) }
  routes = network(plan.boxes.size, plan.cables)
  tariffs = tariffs_of(plan)
  Laying { plan, runs, network: routes, tariffs, loads }
}

fn lay(edit loads: [Load], run: Run) {
  for cable in run.cables { loads[cable].add(run.leg.bundle) }
}

fn take_up(edit loads: [Load], run: Run) {
  for cable in run.cables { loads[cable].remove(run.leg.bundle) }
}

// It has a run for each leg, and none of them passes through a cable yet.
fn unlaid(take plan: Plan) -> Laying {
  var runs = List<Run>()
  for id, lamp in plan.lamps {
    for leg in legs_of(id, lamp.switches, lamp.boxes, plan.supply.box) {
      runs.push(Run { leg, cables: [] })
    }
  }

  Laying(plan, runs)
}

// Adds a leg to what has been laid, by the way that's cheapest at these tariffs.
fn Laying.lay_cheapest(edit self, leg: Leg, tariffs: [Tariff]) -> Run {
  require tariffs.size == @loads.size

  width = leg.bundle.nets().size
  var prices = List.filled(@loads.size, u32(0))
  for id, load in @loads { prices[id] = load.price(tariffs[id], leg.bundle, width) }
  path = @network.shortest_path(leg.from, leg.to, prices)
    else panic("the reader refuses a box that the supply can't reach")
  run = Run { leg, cables: path.edges }
  lay(edit @loads, run)
  run
}

fn Laying.lay_each(edit self, order: [Int], tariffs: [Tariff]) {
  for at in order { @runs[at] = @lay_cheapest(@runs[at].leg, tariffs) }
}

pub fn lay_in_order(take plan: Plan) -> Laying {
  var laying = unlaid(plan)
  laying.lay_each(laying.positions(), laying.tariffs)
  laying
}

// Lays the legs in a random order, and by random lengths.
pub fn lay_at_random(take plan: Plan, edit rng: random.Rng) -> Laying {
  var laying = unlaid(plan), order = laying.positions()
  rng.shuffle(edit order)
  laying.lay_each(order, laying.random_tariffs(edit rng))
  laying
}

// The same cables with made-up lengths, so that the longer ways get tried too.
pub fn Laying.random_tariffs(self, edit rng: random.Rng) -> List<Tariff> {
  @tariffs.map(tariff => Tariff { ..tariff, length: rng.between(1, 1000) })
}

fn Laying.positions(self) -> List<Int> { List.filled_by(@runs.size, at => at) }

// Where a lamp's runs are among all the runs.
pub fn Laying.positions_of(self, lamp: Int) -> List<Int> {
  @positions().filter(at => @runs[at].leg.lamp == lamp)
}

pub fn Laying.legs_for(self, chain: Chain) -> List<Leg> {
  legs_of(chain.lamp, chain.switches, @plan.lamps[chain.lamp].boxes, @plan.supply.box)
}

pub fn Laying.fills(self) -> List<Fill> {
  List.filled_by(@loads.size, id => @loads[id].fill(@tariffs[id]))
}

fn Laying.cost_at(self, tariffs: [Tariff]) -> Cost {
  require tariffs.size == @loads.size

  var total = Cost {}
  for id, load in @loads { total = total.plus(tariffs[id].cost(load.working)) }
  total
}

// The missing conductors and the wire.
pub fn Laying.cost(self) -> Cost { @cost_at(@tariffs) }

// The same, and the lamps whose switches aren't chained as they were listed.
pub fn Laying.cost_against(self, listed: Plan) -> Cost {
  reordered = List.filled_by(listed.lamps.size, id => @plan.lamps[id] != listed.lamps[id])
  Cost { ..@cost(), reordered: reordered.count(is_reordered => is_reordered) }
}

// Takes up the runs at `positions`, and lays `legs` in turn in their place. If those are the legs
// of another order of a lamp's switches, that's its `chain`. It's worth making if the new cost is
// less than the old cost plus its `slack`.
pub data Change {
  positions: List<Int>,
  legs: List<Leg>,
  chain: Chain? = none,
  slack: Cost = Cost {},
}

// Makes the change if it's worth making at these tariffs.
pub fn Laying.try_change(edit self, take change: Change, tariffs: [Tariff]) {
  to_beat = @cost_at(tariffs).plus(change.slack)
  for at in change.positions { take_up(edit @loads, @runs[at]) }
  new_runs = change.legs.map(leg => @lay_cheapest(leg, tariffs))
  if @cost_at(tariffs) < to_beat {
    for index, at in change.positions { @runs[at] = new_runs[index] }
    if change.chain is some(chain) { @plan.lamps[chain.lamp].switches = chain.switches }
  } else {
    for run in new_runs { take_up(edit @loads, run) }
    for at in change.positions { lay(edit @loads, @runs[at]) }
  }
}
