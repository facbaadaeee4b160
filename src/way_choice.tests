import random
import ./budget { Budget }
import ./plan { Cores }

data Problem { tariffs: List<Tariff>, demands: List<List<Way>> }

fn random_problem(seed: u32) -> Problem {
  var rng = random.new(seed)
  cables = rng.between(0, 4)
  is_earthed = rng.chance(0.7)
  tariffs = List<Tariff>.filled_by(cables, _ => {
    cores = Cores { working: rng.between(0, 6), has_protective: rng.chance(0.7) }
    Tariff {
      cores: if rng.chance(0.8) { cores } else { none },
      length: rng.between(1, 3),
      is_earthed,
    }
  })

  demand_count = rng.between(1, 5)
  demands = List.filled_by(demand_count, _ => {
    way_count = rng.between(1, 4)
    List.filled_by(way_count, _ => random_way(edit rng, cables))
  })

  Problem { tariffs, demands }
}

fn random_way(edit rng: random.Rng, cables: Int) -> Way {
  usage = List.filled_by(cables, _ => {
    if rng.chance(0.4) { return Usage {} }
    Usage { own: u32(rng.below(3)), has_feed: rng.chance(0.4), has_return: rng.chance(0.2) }
  })

  Way { usage, is_reordered: rng.chance(0.5) }
}

fn Problem.cost(self, picks: [Int]) -> Cost {
  ways = List.filled_by(picks.size, demand => @demands[demand][picks[demand]])
  var total = Cost { reordered: ways.count(way => way.is_reordered) }
  for id, tariff in @tariffs {
    shared =
      Int(ways.any(way => way.usage[id].has_feed)) + Int(ways.any(way => way.usage[id].has_return))
    total = total.plus(tariff.cost(shared + ways.sum(way => Int(way.usage[id].own))))
  }

  total
}

// Tries every choice that begins with these picks.
fn Problem.least_cost(self, picks: [Int] = []) -> Cost {
  ways = @demands.get(picks.size) else return @cost(picks)
  List.filled_by(ways.size, way => @least_cost(picks + [way])).min() else panic("it has a way")
}

const dear = Cost { missing: 1000 }
const ample = Budget { steps: 1_000_000 }

test "it makes the cheapest choice, and knows when there's none cheaper" (seed: u32) {
  problem = random_problem(seed)
  least = problem.least_cost()
  for to_beat in [dear, least.plus(Cost { reordered: 1 })] {
    choice = choose_ways(problem.tariffs, problem.demands, to_beat, ample)
    expect choice.is_best
    expect choice.ways.map(picks => problem.cost(picks)) == least
  }

  expect choose_ways(problem.tariffs, problem.demands, least, ample)
    == WayChoice { ways: none, is_best: true }
}

test "a search that runs out of budget says so, and keeps what it found" {
  var cut_short = 0
  for seed in u32(0)..60 {
    problem = random_problem(seed)
    least = problem.least_cost()
    for steps in 0..400 by 20 {
      choice = choose_ways(problem.tariffs, problem.demands, dear, Budget { steps })
      found = choice.ways.map(picks => problem.cost(picks))
      if choice.is_best { expect found == least } else { cut_short += Int(found is not none) }
    }
  }

  expect cut_short > 0
}
