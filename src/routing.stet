// Derives the conductors that each lamp needs, and chooses the cables that they run in.
import graph
import ./circuit { Net }
import ./fill { Fill, shortage }
import ./plan { BoxId, Cable, Cores, Lamp, Plan, network }

// Nets that run side by side. Lamps share the feed and the return, and a lamp's fittings share its
// switched conductor, so a cable holds each bundle only once.
type Bundle = feed | supply_return | switched(lamp: Int) | links(lamp: Int, gap: Int)

fn Bundle.nets(self) -> List<Net> {
  match self {
    :feed => [:feed]
    :supply_return => [:supply_return]
    :switched(lamp) => [:switched(lamp)]
    :links(lamp, gap) => [:link(lamp, gap, :a), :link(lamp, gap, :b)]
  }
}

// A connection that a lamp needs between two boxes, which may be the same box.
data Leg { bundle: Bundle, from: BoxId, to: BoxId }

fn legs_of(lamp: Lamp, id: Int, supply: BoxId) -> List<Leg> {
  stops = lamp.switches.map(switch => switch.box)
  var legs: List<Leg> = [Leg { bundle: :feed, from: supply, to: stops[0] }]
  for gap in 1..stops.size {
    legs.push(Leg { bundle: :links(id, gap), from: stops[gap - 1], to: stops[gap] })
  }

  for box in lamp.boxes {
    legs.push(Leg { bundle: :switched(id), from: stops[stops.size - 1], to: box })
    legs.push(Leg { bundle: :supply_return, from: supply, to: box })
  }

  legs
}

// A leg, and the cables that it passes through.
data Run { leg: Leg, cables: List<u32> }

// Costs are in centimeters of conductor. A missing conductor costs more than any detour, and the
// three that one leg can add to a cable still fit in the u32 that the search takes.
const missing_conductor_cost = 1_000_000_000
const unmeasured_length = 100

// What has been laid in one cable: how many runs of each bundle, and the working cores they take.
type Load { cable: Cable, is_earthed: Bool, runs: Map<Bundle, Int> = Map(), working: Size = 0 }

// On an earthed supply, each cable that's used has a protective conductor too.
fn Load.needs(self, working: Size) -> Cores {
  Cores { working, has_protective: @is_earthed and working > 0 }
}

fn Load.cost_with(self, working: Size) -> Int {
  needs = @needs(working)
  missing = if @cable.cores is some(cores) { shortage(needs, cores).count() } else { 0 }
  missing * missing_conductor_cost + needs.count() * (@cable.length?.units else unmeasured_length)
}

fn Load.extra_cost(self, bundle: Bundle, width: Size) -> u32 {
  if @runs.has(bundle) { 0 } else { u32(@cost_with(@working + width) - @cost_with(@working)) }
}

fn Load.add(edit self, bundle: Bundle) {
  if not @runs.has(bundle) { @working += bundle.nets().size }
  @runs.increment(bundle)
}

fn Load.fill(self) -> Fill {
  var fill = Fill()
  for net in @runs.keys().flat_map(bundle => bundle.nets()).sorted_by(net => net.rank()) {
    fill.add(net)
  }

  if @needs(@working).has_protective { fill.add(:protective) }
  fill
}

type Router { network: graph.Network, loads: List<Load>, runs: List<Run> = [] }

fn Router.new(plan: Plan) -> Router {
  Router {
    network: network(plan.boxes.size, plan.cables),
    loads: plan.cables.map(cable => Load { cable, is_earthed: plan.supply.is_earthed }),
  }
}

// The cheapest way to add a leg to what has been laid.
fn Router.find_run(self, leg: Leg) -> Run {
  width = leg.bundle.nets().size
  costs = @loads.map(load => load.extra_cost(leg.bundle, width))
  path = @network.shortest_path(leg.from, leg.to, costs)
    else panic("the reader refuses a box that the supply can't reach")
  Run { leg, cables: path.edges }
}

fn Router.lay(edit self, run: Run) {
  for cable in run.cables { @loads[cable].add(run.leg.bundle) }
}

fn Router.add_lamp(edit self, legs: [Leg]) {
  for leg in legs {
    run = @find_run(leg)
    @lay(run)
    @runs.push(run)
  }
}

// `fills` has an item for each of the plan's cables.
pub data Routed { plan: Plan, fills: List<Fill> }

pub fn route(plan: Plan) -> Routed {
  var router = Router(plan)
  for id, lamp in plan.lamps { router.add_lamp(legs_of(lamp, id, plan.supply.box)) }
  Routed { plan, fills: router.loads.map(load => load.fill()) }
}
