// Chooses a size for each cable that has none, so that each fitting is within its limit with the
// least copper.
//
// Trimming the thickest sizes gives a good choice, and a branch and bound then tries to beat it.
import ./budget { Budget }
import ./gauge { Gauge }
import ./loss_unit { resistance_of }

// A fitting is within its limit if the sum of each cable's burden × its resistance is at most
// `room`. loss_unit.stet says what those count.
pub data Limit { burdens: List<Int>, room: Int }

// `offered` has the sizes from the thinnest up, and the thickest has to meet every limit. `strands`
// has the centimeters of conductor in each cable.
pub data Job { offered: List<Gauge>, strands: List<Int>, limits: List<Limit> }

// For each cable, the position of its size among those offered.
pub type Picks = List<Int>

// The copper and the resistance that one size more for a cable adds and takes away.
data Step { cable: Int, copper: Int, resistance: Int }

fn Job.step_up_to(self, cable: Int, pick: Int) -> Step {
  (thin, thick) = (@offered[pick - 1], @offered[pick])
  Step {
    cable,
    copper: @strands[cable] * (thick.area - thin.area).units,
    resistance: resistance_of(thin) - resistance_of(thick),
  }
}

// How much more each fitting could lose. It's negative for one that's over its limit.
fn Job.slacks(self, picks: [Int]) -> List<Int> {
  @limits.map(limit => {
    var slack = limit.room
    for cable, burden in limit.burdens { slack -= burden * resistance_of(@offered[picks[cable]]) }
    slack
  })
}

// The shares of the fittings' slacks that undoing a step would use, or none if one has too little.
fn Job.strain(self, step: Step, slacks: [Int]) -> F64? {
  var total = 0.0
  for at, limit in @limits {
    loss = limit.burdens[step.cable] * step.resistance
    if loss > slacks[at] { return none }
    if loss > 0 { total += F64(loss) / F64(slacks[at]) }
  }

  total
}

// Makes a cable thinner for as long as any can be, taking the one that saves the most for its
// strain. Of two alike, that's the first.
fn Job.trimmed(self, take picks: Picks) -> Picks {
  var slacks = @slacks(picks)
  loop {
    options = List.filled_by(picks.size, cable => cable).filter_map(cable => {
      if picks[cable] == 0 { return none }
      step = @step_up_to(cable, picks[cable])
      (step, (try @strain(step, slacks)) / F64(step.copper))
    })

    (undone, _) = options.min_by(option => option.1) else return picks
    picks[undone.cable] -= 1
    for at, limit in @limits {
      slacks[at] -= limit.burdens[undone.cable] * undone.resistance
    }
  }
}

// Less is better, so of two with the same copper, it's the one whose first different size is
// smaller.
data Candidate { copper: Int, picks: Picks }

Candidate is Ordered

// `copper` counts only what it takes beyond the thinnest sizes.
fn Job.candidate(self, take picks: Picks) -> Candidate {
  var copper = 0
  for cable, pick in picks { copper += @added_copper(cable, pick) }
  Candidate { copper, picks }
}

fn Job.added_copper(self, cable: Int, pick: Int) -> Int {
  @strands[cable] * (@offered[pick].area - @offered[0].area).units
}

// A step up, and how much less a fitting loses for it.
data Remedy { cable: Int, copper: Int, relief: Int }

// The steps that help a fitting, with the most relief for their copper first.
fn Job.remedies(self, limit: Limit) -> List<Remedy> {
  var found = List<Remedy>()
  for cable, burden in limit.burdens {
    if burden == 0 { continue }
    for pick in 1..@offered.size {
      step = @step_up_to(cable, pick)
      found.push(Remedy { cable, copper: step.copper, relief: burden * step.resistance })
    }
  }

  found.sort_with((a, b) => i128(a.relief) * b.copper > i128(b.relief) * a.copper)
  found
}

// A fitting that's over its limit while the cables that aren't fixed have the thinnest size.
data Excess { limit: Int, loss: Int }

// `remedies` has an item for each limit. `current` has the thinnest size for each cable that isn't
// fixed, so no choice that follows from it is less.
type Search {
  job: read Job,
  remedies: List<List<Remedy>>,
  is_fixed: List<Bool>,
  current: Candidate,
  best: Candidate,
  budget: Budget?,
}

// No choice for the remaining cables cures the fitting with less copper, since this may take part
// of a step. It's none if they can't cure it.
fn Search.least_cure(self, excess: Excess) -> Int? {
  var left = excess.loss, copper = 0
  for remedy in @remedies[excess.limit] {
    if @is_fixed[remedy.cable] { continue }
    if remedy.relief >= left {
      return copper + Int(i128(remedy.copper) * left / remedy.relief)
    }

    left -= remedy.relief
    copper += remedy.copper
  }

  none
}

fn Search.could_win(self, excesses: [Excess]) -> Bool {
  excesses.all(excess => {
    @least_cure(excess) is some(cure)
      and (@current.copper + cure, @current.picks[..]) < (@best.copper, @best.picks[..])
  })
}

// The cable to fix next, which is most often one that many fittings share.
fn Search.most_burdened(self, excesses: [Excess]) -> Int {
  var totals = List.filled(@is_fixed.size, i128(0))
  for excess in excesses {
    for cable, burden in @job.limits[excess.limit].burdens {
      if not @is_fixed[cable] { totals[cable] += burden }
    }
  }

  totals.find_max_by(total => total) else panic("a fitting that can be cured has a cable")
}

fn Search.explore(edit self, excesses: [Excess]) {
  if excesses.is_empty() {
    if @current < @best { @best = @current }
    return
  }

  if edit @budget is some(budget) { budget.spend((excesses.size + 2) * (@is_fixed.size + 10)) }
  if not @could_win(excesses) { return }
  cable = @most_burdened(excesses)
  before = @current.copper
  @is_fixed[cable] = true
  for pick, gauge in @job.offered {
    @current.picks[cable] = pick
    @current.copper = before + @job.added_copper(cable, pick)
    relief = resistance_of(@job.offered[0]) - resistance_of(gauge)
    left = excesses.filter_map(excess => {
      loss = excess.loss - @job.limits[excess.limit].burdens[cable] * relief
      if loss > 0 { Excess { ..excess, loss } } else { none }
    })

    @explore(left)

    // A thicker size would help no fitting that's still over its limit.
    if left.all(excess => @job.limits[excess.limit].burdens[cable] == 0) { break }
  }

  @is_fixed[cable] = false
  @current.picks[cable] = 0
  @current.copper = before
}

// If it `is_best`, no other choice is less. Otherwise there were too many to try, but no single
// cable could be a size smaller.
pub data SizeChoice { picks: Picks, is_best: Bool }

// With this many cables or fewer, the search has no budget.
const max_always_tried = 8

const usual_budget = Budget { steps: 200_000_000 }

pub fn choose_sizes(job: Job, budget: Budget = usual_budget) -> SizeChoice {
  count = job.strands.size
  thinnest = List.filled(count, 0)
  var excesses = List<Excess>()
  for limit, slack in job.slacks(thinnest) {
    if slack < 0 { excesses.push(Excess { limit, loss: -slack }) }
  }

  var search = Search {
    job,
    remedies: job.limits.map(limit => job.remedies(limit)),
    is_fixed: List.filled(count, false),
    current: job.candidate(thinnest),
    best: job.candidate(job.trimmed(List.filled(count, job.offered.size - 1))),
    budget: if count <= max_always_tried { none } else { budget },
  }

  search.explore(excesses) catch _ {
    return SizeChoice { picks: job.trimmed(search.best.picks), is_best: false }
  }

  SizeChoice { picks: search.best.picks, is_best: true }
}
