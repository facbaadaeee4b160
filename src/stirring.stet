// Looks for a fit by making many small random changes to a laying that lacks conductors.
import random
import ./budget { Budget }
import ./cost { Cost }
import ./improving { improve }
import ./laying { Change, Laying }
import ./legs { Chain }

// The work of laying a leg, apart from looking at each box and cable.
const leg_steps = 30

// Reverses a stretch of one lamp's chain, and lays it again by random lengths, often with a few
// other lamps that may be in its way. A change for the worse is sometimes kept, since the way to a
// fit can lead through wirings that lack more.
fn stir(edit laying: Laying, edit rng: random.Rng, edit budget: Budget) {
  var ids = List.filled_by(laying.plan.lamps.size, id => id), count = 1, slack = Cost {}
  while count < ids.size and rng.chance(0.5) { count += 1 }
  while rng.chance(0.15) { slack.missing += 1 }
  ids = rng.sample(ids, count)

  var chain = Chain { lamp: ids[0], switches: laying.plan.lamps[ids[0]].switches }
  (a, b) = (rng.below(chain.switches.size), rng.below(chain.switches.size))
  chain.switches[min(a, b)..=max(a, b)].reverse()

  others = ids[1..].flat_map(id => laying.positions_of(id))
  var legs = laying.legs_for(chain)
  legs.extend(others.map(at => laying.runs[at].leg))
  rng.shuffle(edit legs)

  steps_per_leg = laying.plan.boxes.size + laying.plan.cables.size + leg_steps
  budget.spend(legs.size * steps_per_leg + count * laying.runs.size)
  change = Change { positions: laying.positions_of(ids[0]) + others, legs, chain, slack }
  laying.try_change(change, laying.random_tariffs(edit rng))
}

// Stirring gets this many budgets, which take about half a second.
const stir_effort = 10

// If the budget runs out first, it keeps the wiring that lacked the fewest conductors.
pub fn stir_until_it_fits(edit best: Laying, budget: Budget) {
  var stirred = copy best, rng = random.new(1), left = Budget { steps: stir_effort * budget.steps }
  at_first = best.cost().missing
  var fewest = at_first
  while fewest > 0 {
    stir(edit stirred, edit rng, edit left) catch _ { break }
    missing = stirred.cost().missing
    if missing < fewest {
      fewest = missing
      best = copy stirred
    }
  }

  // Ways that were chosen by random lengths may waste wire.
  if fewest < at_first { improve(edit best) }
}
