// One way to lay a whole boat can block itself where another fits. So while conductors are missing,
// this lays the boat again from nothing, at random.
import random
import ./improving { improve }
import ./laying { Laying, lay_at_random }
import ./plan { Plan }

const max_fresh_starts = 24

pub fn start_afresh(edit best: Laying, listed: Plan) {
  var rng = random.new(1)
  for _ in 0..max_fresh_starts {
    if best.cost().missing == 0 { return }
    var shuffled = listed
    for edit lamp in shuffled.lamps { rng.shuffle(edit lamp.switches) }
    var fresh = lay_at_random(shuffled, edit rng)
    improve(edit fresh)
    if fresh.cost_against(listed) < best.cost_against(listed) { best = fresh }
  }
}
