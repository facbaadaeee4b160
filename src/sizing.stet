// Sizes the cables of a plan that has power, and works out its drops and its load.
import ./copper { Job, Limit }
import ./cost { length_of }
import ./gauge { Gauge, offered_for }
import ./loss_unit { allowed_loss, is_at_most_percent, resistance_of }
import ./losses { Currents, loss_with }
import ./plan { BoxId, Cable, Power, Watts }
import ./routing { Routed }
import ./tracing { Fitting, trace_fittings }

// What a lamp's fitting in one box loses, with every lamp on.
pub data Drop { lamp: Size, box: BoxId, loss: i128 }

// `gauges` has an item for each of the plan's cables, and `load` is what all the fittings take.
// Unless it `is_best`, there were too many sizes to try them all.
pub data Sizing { power: Power, gauges: List<Gauge>, is_best: Bool, drops: List<Drop>, load: Watts }

// In hundredths of an amp, rounded up.
pub fn Sizing.amps(self) -> Int { (100 * @load.units).ceil_div(@power.volts.units) }

fn thickest(cables: [Cable]) -> List<Gauge> { cables.map(cable => cable.gauge else :mm16) }

// What a fitting asks of the open cables, which are those to be sized. Its loss with the thickest
// sizes has to be within the limit, so these numbers fit in an Int.
fn limit_of(
  fitting: Fitting,
  currents: Currents,
  cables: [Cable],
  open: [Size],
  power: Power,
) -> Limit {
  var burdens = List.filled(cables.size, 0), room = Int(allowed_loss(power))
  for core in fitting.way {
    burden = Int(currents.burden(core))
    burdens[core.cable] += burden
    if cables[core.cable].gauge is some(given) { room -= burden * resistance_of(given) }
  }

  Limit { burdens: open.map(id => burdens[id]), room: usable_room(room, fitting) }
}

// A core that isn't doubled carries both halves of its current, so its loss is even. If that goes
// for a fitting's whole way, no sizes can use an odd last unit of its room, and so the same sizes
// fit without it. But the search ranks its steps by the share of the room that they take, and it
// should go by room that can be used. That can decide the sizes when the search is cut short.
fn usable_room(room: Int, fitting: Fitting) -> Int {
  if fitting.way.any(core => core.is_doubled) { room } else { room - room % 2 }
}

pub spec fn keeps_given_sizes(cables: [Cable], gauges: [Gauge]) -> Bool {
  gauges.size == cables.size and every id in 0..cables.size {
    if cables[id].gauge is some(given) { gauges[id] == given }
  }
}

spec fn chooses_safely(cables: [Cable], gauges: [Gauge], power: Power) -> Bool {
  keeps_given_sizes(cables, gauges) and every id in 0..cables.size {
    if cables[id].gauge is none {
      gauges[id].area >= 1.5 and power.fuse <= gauges[id].largest_fuse
    }
  }
}

spec fn is_bright(fittings: [Fitting], gauges: [Gauge], fitting: Fitting, power: Power) -> Bool {
  is_at_most_percent(loss_with(fittings, [], gauges, fitting), power, power.allowed_drop.units)
}

// Any size for each cable.
spec data Alternative { gauges: List<Gauge> }

spec fn could_be_bright(
  cables: [Cable],
  fittings: [Fitting],
  fitting: Fitting,
  power: Power,
) -> Bool {
  any other: Alternative {
    keeps_given_sizes(cables, other.gauges) and is_bright(fittings, other.gauges, fitting, power)
  }
}

fn is_curable(cables: [Cable], currents: Currents, fitting: Fitting, power: Power) -> Bool {
  claim if could_be_bright(cables, currents.fittings, fitting, power) { result }

  // No choice gives any fitting a lower drop than this one.
  gauges = thickest(cables)
  prove every other: Alternative {
    if keeps_given_sizes(cables, other.gauges) {
      loss_with(currents.fittings, [], gauges, fitting)
        <= loss_with(currents.fittings, [], other.gauges, fitting)
    }
  } by {
    losses.thicker_never_adds_loss(currents.fittings, other.gauges, gauges, fitting)
  }

  currents.loss(fitting, gauges) <= allowed_loss(power)
}

// Returns a size for each cable, and whether no others take less copper.
fn choose_gauges(routed: Routed, currents: Currents, power: Power) -> (List<Gauge>, Bool) {
  claim chooses_safely(routed.plan.cables, result.0, power)

  cables = routed.plan.cables
  open = List<Size>
    .filled_by(cables.size, id => id)
    .filter(id => cables[id].gauge is none and routed.fills[id].is_used())

  curable = currents.fittings.filter(fitting => is_curable(cables, currents, fitting, power))
  job = Job {
    offered: offered_for(power.fuse),
    strands: open.map(id => length_of(cables[id]) * routed.fills[id].needs().count()),
    limits: curable.map(fitting => limit_of(fitting, currents, cables, open, power)),
  }

  choice = copper.choose_sizes(job)
  var gauges = thickest(cables)
  for at, pick in choice.picks { gauges[open[at]] = job.offered[pick] }
  (gauges, choice.is_best)
}

pub fn size_cables(routed: Routed, power: Power) -> Sizing {
  spec fittings = trace_fittings(routed.plan, routed.runs, routed.fills)
  claim result.power == power and result.load == fittings.sum(fitting => fitting.watts)
  claim result.drops.size == fittings.size and every at, drop in result.drops {
    drop.lamp == fittings[at].lamp
      and drop.box == fittings[at].box
      and drop.loss == loss_with(fittings, [], result.gauges, fittings[at])
  }

  claim chooses_safely(routed.plan.cables, result.gauges, power)
  claim every fitting in fittings {
    if could_be_bright(routed.plan.cables, fittings, fitting, power) {
      is_bright(fittings, result.gauges, fitting, power)
    }
  }

  currents = Currents(trace_fittings(routed.plan, routed.runs, routed.fills))
  (gauges, is_best) = choose_gauges(routed, currents, power)
  var drops = List<Drop>()
  for fitting in currents.fittings {
    loss = currents.loss(fitting, gauges)
    if loss > allowed_loss(power) and is_curable(routed.plan.cables, currents, fitting, power) {
      panic("the sizes that were chosen leave a fitting dim that others would cure")
    }

    drops.push(Drop { lamp: fitting.lamp, box: fitting.box, loss })
  }

  Sizing { power, gauges, is_best, drops, load: currents.fittings.sum(fitting => fitting.watts) }
}
