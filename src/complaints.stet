// What standard error says of the flags. A run succeeds only if there's nothing to say.
import ./flags { cables_with, dim_lamps, is_overloaded, lacks_a_core, short_cables }
import ./loss_unit { is_at_most_percent }
import ./wiring { Wiring }

// Whether no cable is too thin, no fitting is too dim and the fuse isn't overloaded.
pub spec fn meets_its_ratings(wiring: Wiring) -> Bool {
  sizing = wiring.sizing else return true
  power = sizing.power
  100 * sizing.load.units <= power.fuse.units * power.volts.units
    and (every drop in sizing.drops {
      is_at_most_percent(drop.loss, power, power.allowed_drop.units)
    })
    and every id in 0..wiring.plan.cables.size {
      if wiring.fills.get(id) is some(fill) and not fill.working.is_empty() {
        sizing.gauges.get(id) is some(gauge) and power.fuse <= gauge.largest_fuse
      }
    }
}

// Whether each cable that's aboard and carries a wire has a size from the plan that takes the fuse.
// It doesn't go by the sizes that were worked out, since those can't change a cable that's aboard.
pub spec fn protects_cables_aboard(wiring: Wiring) -> Bool {
  power = wiring.plan.power else return true
  every id, cable in wiring.plan.cables {
    if cable.cores is not none
        and wiring.fills.get(id) is some(fill)
        and not fill.working.is_empty() {
      cable.gauge is some(given) and power.fuse <= given.largest_fuse
    }
  }
}

const might_fit = "another wiring might fit"

// What standard error says of each kind of flag that was raised.
pub fn complaints_of(wiring: Wiring) -> List<Text> {
  claim if result.is_empty() {
    every id in 0..wiring.plan.cables.size { not lacks_a_core(wiring, id) }
  }

  claim if result.is_empty() { meets_its_ratings(wiring) }
  claim if result.is_empty() and wiring.is_sized_as_planned() { protects_cables_aboard(wiring) }

  // Nobody is told that a cable has too few as if that were sure, unless every wiring was tried.
  claim every id in 0..wiring.plan.cables.size {
    if lacks_a_core(wiring, id) { wiring.is_best or result.has(might_fit) }
  }

  var found = List<Text>()
  short = short_cables(wiring)
  if not short.is_empty() {
    found.push("too few conductors in {short.join(", ")}")
    if not wiring.is_best { found.push(might_fit) }
  }

  sizing = wiring.sizing else return found
  thin = cables_with(wiring, :too_thin)
  if not thin.is_empty() { found.push("too thin for the fuse: {thin.join(", ")}") }
  unsized = cables_with(wiring, :not_given)
  if not unsized.is_empty() { found.push("size not given for {unsized.join(", ")}") }
  dim = dim_lamps(wiring.plan, sizing)
  if not dim.is_empty() { found.push("too dim: {dim.join(", ")}") }
  if is_overloaded(sizing) { found.push("the fuse is overloaded") }
  found
}
