// Looks for a fit by making many small random changes to a laying that lacks conductors.
import random
import ./budget { Budget }
import ./cost { Cost }
import ./improving { improve }
import ./laying { Change, Laying }
import ./legs { Chain }
import ./plan { Switch }

// Other lamps may be in the way of the one that's rechained, so each further lamp is laid again
// with this chance.
const chance_of_another_lamp = 0.5

// The way to a fit can lead through wirings that lack more. So with this chance a change may lack
// one more conductor, and with the same chance again another.
const chance_of_more_slack = 0.15

// The first of the `lamps` is rechained, and the others are only laid again.
data Stir { lamps: List<Int>, slack: Cost }

fn draw_stir(lamp_count: Size, edit rng: random.Rng) -> Stir {
  var count = 1, slack = Cost {}
  while count < lamp_count and rng.chance(chance_of_another_lamp) { count += 1 }
  while rng.chance(chance_of_more_slack) { slack.missing += 1 }
  Stir { lamps: rng.sample(List.filled_by(lamp_count, id => id), count), slack }
}

fn reverse_a_stretch(take switches: List<Switch>, edit rng: random.Rng) -> List<Switch> {
  (a, b) = (rng.below(switches.size), rng.below(switches.size))
  switches[min(a, b)..=max(a, b)].reverse()
  switches
}

// It lays all the legs of the stirred lamps, in a random order.
fn Stir.change(self, laying: Laying, edit rng: random.Rng) -> Change {
  lamp = @lamps[0]
  chain = Chain { lamp, switches: reverse_a_stretch(laying.plan.lamps[lamp].switches, edit rng) }
  others = @lamps[1..].flat_map(other => laying.positions_of(other))
  var legs = laying.legs_for(chain)
  legs.extend(others.map(at => laying.runs[at].leg))
  rng.shuffle(edit legs)
  Change { positions: laying.positions_of(lamp) + others, legs, chain, slack: @slack }
}

// The work of laying a leg, apart from looking at each box and cable.
const leg_steps = 30

// The work of laying the legs, and of finding each lamp's runs among all of them.
fn steps_for(laying: Laying, legs: Size, lamps: Size) -> Int {
  legs * (laying.plan.boxes.size + laying.plan.cables.size + leg_steps) + lamps * laying.runs.size
}

fn stir_once(edit laying: Laying, edit rng: random.Rng, edit budget: Budget) {
  stir = draw_stir(laying.plan.lamps.size, edit rng)
  change = stir.change(laying, edit rng)
  budget.spend(steps_for(laying, legs: change.legs.size, lamps: stir.lamps.size))
  tariffs = laying.random_tariffs(edit rng)
  laying.try_change(change, tariffs)
}

// Stirring gets this many budgets, which take about half a second.
const stir_effort = 10

// If the budget runs out first, it keeps the wiring that lacked the fewest conductors.
pub fn stir_until_it_fits(edit best: Laying, budget: Budget) {
  var stirred = copy best, rng = random.new(1), left = Budget { steps: stir_effort * budget.steps }
  at_first = best.cost().missing
  var fewest = at_first
  while fewest > 0 {
    stir_once(edit stirred, edit rng, edit left) catch _ { break }
    missing = stirred.cost().missing
    if missing < fewest {
      fewest = missing
      best = copy stirred
    }
  }

  // Ways that were chosen by random lengths may waste wire.
  if fewest < at_first { improve(edit best) }
}
