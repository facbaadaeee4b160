// Searches all the wirings of a boat: each order of a lamp's switches, and each path for each leg.
import graph
import ./budget { Budget, OutOfBudget }
import ./cost { Cost, Tariff, tariffs_of }
import ./laying { Laying }
import ./legs { Bundle, Chain, Leg, Run, legs_of }
import ./orders { max_permuted_switches, permutations, tour }
import ./plan { BoxId, Plan, Switch, network }
import ./way_choice { Usage, Way, WayChoice, choose_ways }

// The cables along a path.
type Trail = List<u32>

type Survey {
  plan: read Plan,
  network: graph.Network,
  budget: Budget,
  trails: Map<BoxId, List<List<Trail>>> = Map(),
}

// For each box, every path to it from this one that enters no box twice.
fn Survey.trails_from(edit self, from: BoxId) -> List<List<Trail>> {
  @budget.spend(@plan.boxes.size)
  var found = List.filled(@plan.boxes.size, List<Trail>())
  var begun: List<(List<Int>, Trail)> = [([from], [])]
  while begun.pop() is some((boxes, trail)) {
    here = boxes[boxes.size - 1]
    for at, next in @network.successors(here) {
      @budget.spend(boxes.size)
      if boxes.has(next) { continue }
      begun.push((boxes + [Int(next)], trail + [@network.out_edges(here)[at]]))
    }

    found[here].push(trail)
  }

  found
}

fn Survey.trails_between(edit self, from: BoxId, to: BoxId) -> List<Trail> {
  if not @trails.has(from) { @trails[from] = @trails_from(from) }
  @trails[from][to]
}

// The legs that would meet a demand, each with all the paths that it could take.
data Sketch { chain: Chain?, legs: List<(Leg, List<Trail>)> }

// It pays now for the options that will be made of the sketch, so that little work is wasted on a
// boat that has too many.
fn Survey.sketch(edit self, take chain: Chain?, legs: [Leg]) -> Sketch {
  var sketch = Sketch { chain, legs: [] }, options = 1
  for leg in legs {
    trails = @trails_between(leg.from, leg.to)
    options *= trails.size
    @budget.spend(options * legs.size)
    sketch.legs.push((leg, trails))
  }

  @budget.spend(options * @plan.cables.size)
  sketch
}

// The listed order, and enough others that no order does better than all of them.
fn Survey.chains(edit self, switches: [Switch]) -> List<List<Switch>> {
  has_ring = switches.any(switch => @trails_between(switches[0].box, switch.box).size > 1)
  if has_ring {
    if switches.size > max_permuted_switches { fail OutOfBudget {} }
    return permutations(switches)
  }

  var chains = List.filled(1, copy switches)
  for first, start in switches {
    @budget.spend(switches.size * switches.size)
    trails = switches.map(switch => @trails_between(start.box, switch.box)[0])
    for last in 0..switches.size {
      if last != first { chains.push(tour(switches, trails, first, last)) }
    }
  }

  chains
}

// A lamp is one demand. Each of its returns is another, since the order of switches can't move it.
fn Survey.demands(edit self) -> List<List<Sketch>> {
  var demands = List<List<Sketch>>()
  supply = @plan.supply.box
  for id, lamp in @plan.lamps {
    demands.push(@chains(lamp.switches).map(switches => {
      legs = legs_of(id, switches, lamp.boxes, supply).filter(leg => leg.bundle != :supply_return)
      @sketch(Chain { lamp: id, switches }, legs)
    }))

    for leg in legs_of(id, lamp.switches, lamp.boxes, supply) {
      if leg.bundle == :supply_return { demands.push([@sketch(none, [leg])]) }
    }
  }

  demands
}

// One way to meet a demand.
data Option { chain: Chain?, runs: List<Run> }

fn Sketch.options(self) -> List<Option> {
  var layings: List<List<Run>> = [[]]
  for (leg, trails) in @legs {
    layings = layings.flat_map(runs => trails.map(cables => runs + [Run { leg, cables }]))
  }

  layings.map(runs => Option { chain: @chain, runs })
}

fn usage_of(runs: [Run], cable_count: Size) -> List<Usage> {
  var usage = List.filled(cable_count, Usage {}), laid = Set<(u32, Bundle)>()
  for run in runs {
    for cable in run.cables {
      bundle = run.leg.bundle
      if laid.has((cable, bundle)) { continue }
      laid.add((cable, bundle))
      match bundle {
        :feed => usage[cable].has_feed = true
        :supply_return => usage[cable].has_return = true
        :switched(_) | :links(_, _) => usage[cable].own += u32(bundle.nets().size)
      }
    }
  }

  usage
}

fn Option.way(self, plan: Plan) -> Way {
  Way {
    usage: usage_of(@runs, plan.cables.size),
    is_reordered: @chain is some(chain) and chain.switches != plan.lamps[chain.lamp].switches,
  }
}

// A cable that's flagged needlessly matters more than some extra wire, so a fit gets this many
// budgets.
const fit_effort = 4

// Asking for a wiring that fits rules out far more at once. Otherwise the budget can all go on
// saving wire among wirings that lack conductors.
fn choose_fit_first(
  tariffs: [Tariff],
  ways: [List<Way>],
  to_beat: Cost,
  budget: Budget,
) -> WayChoice {
  if to_beat.missing > 0 {
    fitting =
      choose_ways(tariffs, ways, Cost { missing: 1 }, Budget { steps: fit_effort * budget.steps })
    if fitting.ways is not none { return fitting }
  }

  choose_ways(tariffs, ways, to_beat, budget)
}

// If the finding `is_best`, no wiring costs less than `better`, or than the given cost if that's
// none. Otherwise there were too many to try.
pub data Finding { better: Laying?, is_best: Bool }

pub fn find_better(plan: Plan, to_beat: Cost, budget: Budget) -> Finding {
  var survey = Survey { plan, network: network(plan.boxes.size, plan.cables), budget }
  sketches = survey.demands() catch _ { return Finding { better: none, is_best: false } }
  demands = sketches.map(demand => demand.flat_map(sketch => sketch.options()))
  ways = demands.map(options => options.map(option => option.way(plan)))
  choice = choose_fit_first(tariffs_of(plan), ways, to_beat, survey.budget)
  better = choice.ways.map(picks => {
    var chained = plan, runs = List<Run>()
    for demand, pick in picks {
      option = demands[demand][pick]
      if option.chain is some(chain) { chained.lamps[chain.lamp].switches = chain.switches }
      runs.extend(option.runs)
    }

    Laying(chained, runs)
  })

  Finding { better, is_best: choice.is_best }
}
