import random
import ./budget { Budget }

// Its numbers are few and small, so that ties and fittings just at their limits are common.
fn random_job(seed: u32, cables: Size, sizes: Size) -> Job {
  var rng = random.new(seed)
  first = rng.between(2, Gauge.all.size - sizes)
  offered = copy Gauge.all[first..first + sizes]
  limits = List.filled_by(rng.below(6), _ => {
    burdens = List.filled_by(cables, _ => rng.below(3))
    room = burdens.sum(burden => burden * resistance_of(offered[rng.below(sizes)]))
    Limit { burdens, room }
  })

  Job { offered, strands: List.filled_by(cables, _ => rng.between(1, 3)), limits }
}

fn is_enough(job: Job, picks: [Int]) -> Bool {
  job.limits.all(limit => {
    var loss = 0
    for cable, pick in picks {
      loss += limit.burdens[cable] * 24_000 / job.offered[pick].area.units
    }

    loss <= limit.room
  })
}

fn best_of_all(job: Job) -> Picks {
  var all: List<Picks> = [[]]
  for _ in job.strands {
    all = all.flat_map(picks => List.filled_by(job.offered.size, pick => picks + [pick]))
  }

  best = all.filter(picks => is_enough(job, picks)).min_by(picks => {
    var copper = 0
    for cable, pick in picks { copper += job.strands[cable] * job.offered[pick].area.units }
    (copper, picks[..])
  })

  best else panic("the thickest sizes are enough")
}

test "the choice is the best of all, and the first of a tie" (seed: u32) {
  for (cables, sizes) in [(0, 6), (1, 6), (3, 1), (4, 6), (6, 3), (11, 2)] {
    job = random_job(seed, cables, sizes)
    expect choose_sizes(job) == SizeChoice { picks: best_of_all(job), is_best: true }
  }
}

test "eight cables are never too many" (seed: u32) {
  job = random_job(seed, cables: 8, sizes: 3)
  expect choose_sizes(job, Budget { steps: 0 })
    == SizeChoice { picks: best_of_all(job), is_best: true }
}

test "wherever the search runs out, the sizes are enough and none could be smaller" (seed: u32) {
  job = random_job(seed, cables: 14, sizes: 6)
  for steps in [0, 3000, 30_000, 300_000] {
    choice = choose_sizes(job, Budget { steps })
    expect is_enough(job, choice.picks)
    if choice.is_best { expect choice == choose_sizes(job) }
    for cable, pick in choice.picks {
      var thinner = copy choice.picks
      thinner[cable] -= 1
      expect pick == 0 or not is_enough(job, thinner)
    }
  }
}
