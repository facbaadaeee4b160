// Chooses a size for each cable that has none, so that each fitting is within its limit.
import ./gauge { Gauge }

// A fitting is within its limit if the sum of each cable's burden × its resistance is at most
// `room`.
pub data Limit { burdens: List<Int>, room: Int }

// `offered` has the sizes from the thinnest up, and the thickest has to meet every limit. `strands`
// has the centimeters of conductor in each cable.
pub data Job { offered: List<Gauge>, strands: List<Int>, limits: List<Limit> }

// For each cable, the position of its size among those offered.
pub type Picks = List<Int>

// The copper and the resistance that one size more for a cable adds and takes away.
data Step { cable: Int, copper: Int, resistance: Int }

fn Job.step_up_to(self, cable: Int, pick: Int) -> Step {
  (thin, thick) = (@offered[pick - 1], @offered[pick])
  Step {
    cable,
    copper: @strands[cable] * (thick.area - thin.area).units,
    resistance: thin.resistance() - thick.resistance(),
  }
}

// How much more each fitting could lose. It's negative for one that's over its limit.
fn Job.slacks(self, picks: [Int]) -> List<Int> {
  @limits.map(limit => {
    var slack = limit.room
    for cable, burden in limit.burdens { slack -= burden * @offered[picks[cable]].resistance() }
    slack
  })
}

// The shares of the fittings' slacks that undoing a step would use, or none if one has too little.
fn Job.strain(self, step: Step, slacks: [Int]) -> F64? {
  var total = 0.0
  for at, limit in @limits {
    loss = limit.burdens[step.cable] * step.resistance
    if loss > slacks[at] { return none }
    if loss > 0 { total += F64(loss) / F64(slacks[at]) }
  }

  total
}

// Makes a cable thinner for as long as any can be, taking the one that saves the most for its
// strain. Of two alike, that's the first.
fn Job.trimmed(self, take picks: Picks) -> Picks {
  var slacks = @slacks(picks)
  loop {
    options = List.filled_by(picks.size, cable => cable).filter_map(cable => {
      if picks[cable] == 0 { return none }
      step = @step_up_to(cable, picks[cable])
      (step, (try @strain(step, slacks)) / F64(step.copper))
    })

    (undone, _) = options.min_by(option => option.1) else return picks
    picks[undone.cable] -= 1
    for at, limit in @limits {
      slacks[at] -= limit.burdens[undone.cable] * undone.resistance
    }
  }
}

pub fn choose(job: Job) -> Picks {
  job.trimmed(List.filled(job.strands.size, job.offered.size - 1))
}
