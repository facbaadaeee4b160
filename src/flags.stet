// Decides what's flagged. The list, the drawing and standard error all go by these answers.
import ./fill { Core, has_core }
import ./loss_unit { allowed_loss, is_at_most_percent }
import ./plan { Plan }
import ./sizing { Drop, Sizing }
import ./wiring { End, Wiring }

// Whether this is the end of a core that its cable doesn't have.
pub fn is_missing(plan: Plan, end: End) -> Bool {
  end is :core(cable, core)
    and plan.cables[cable].cores is some(cores)
    and not has_core(cores, core)
}

// Whether some wire has been given a core that this cable doesn't have.
pub spec fn lacks_a_core(wiring: Wiring, id: Size) -> Bool {
  any core: Core {
    wiring.net_at(:core(id, core)) is not none and is_missing(wiring.plan, :core(id, core))
  }
}

pub fn is_short(wiring: Wiring, id: Size) -> Bool {
  wiring.plan.cables[id].cores is some(cores) and wiring.fills[id].is_too_much_for(cores)
}

// A cable that has cores is already aboard. If its size is `not_given`, the one that's worked out
// is only what it should be.
pub type SizeFlag = too_thin | not_given

// A size that's worked out takes the fuse, so no cable could have both flags.
pub fn size_flag(wiring: Wiring, id: Size) -> SizeFlag? {
  sizing = try wiring.sizing
  cable = wiring.plan.cables[id]
  if not wiring.fills[id].is_used() { return none }
  if sizing.gauges[id].largest_fuse < sizing.power.fuse { return :too_thin }
  if cable.cores is not none and cable.gauge is none { :not_given } else { none }
}

pub fn is_too_dim(sizing: Sizing, drop: Drop) -> Bool {
  claim result == not is_at_most_percent(drop.loss, sizing.power, sizing.power.allowed_drop.units)

  drop.loss > allowed_loss(sizing.power)
}

pub fn is_overloaded(sizing: Sizing) -> Bool {
  claim result == (100 * sizing.load.units > sizing.power.fuse.units * sizing.power.volts.units)

  sizing.amps() > sizing.power.fuse.units
}

fn cables_where(plan: Plan, is_flagged: fn(Size) -> Bool) -> List<Text> {
  var names = List<Text>()
  for id, cable in plan.cables {
    if is_flagged(id) { names.push(cable.name) }
  }

  names
}

pub fn short_cables(wiring: Wiring) -> List<Text> {
  spec cables = wiring.plan.cables
  claim every id in 0..cables.size {
    if lacks_a_core(wiring, id) { result.has(cables[id].name) }
  }

  claim every name in result {
    any id in 0..cables.size { cables[id].name == name and lacks_a_core(wiring, id) }
  }

  cables_where(wiring.plan, id => is_short(wiring, id))
}

pub fn cables_with(wiring: Wiring, flag: SizeFlag) -> List<Text> {
  cables_where(wiring.plan, id => size_flag(wiring, id) == flag)
}

pub fn dim_lamps(plan: Plan, sizing: Sizing) -> List<Text> {
  var names = List<Text>()
  for drop in sizing.drops {
    if is_too_dim(sizing, drop) { names.push_unique(plan.lamps[drop.lamp].name) }
  }

  names
}
