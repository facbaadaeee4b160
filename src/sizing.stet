// Sizes the cables of a plan that has power, and works out its drops and its load.
import ./copper { Job, Limit }
import ./cost { length_of }
import ./gauge { Gauge, offered_for }
import ./losses { Currents, Fitting, allowed_loss, is_at_most_percent, loss_with, trace_fittings }
import ./plan { BoxId, Cable, Power, Watts }
import ./routing { Routed }

// What a lamp's fitting in one box loses, with every lamp on.
pub data Drop { lamp: Size, box: BoxId, loss: i128 }

// `gauges` has an item for each of the plan's cables, and `load` is what all the fittings take.
// Unless it `is_best`, there were too many sizes to try them all.
pub data Sizing { power: Power, gauges: List<Gauge>, is_best: Bool, drops: List<Drop>, load: Watts }

// In hundredths of an amp, rounded up.
pub fn Sizing.amps(self) -> Int { (100 * @load.units).ceil_div(@power.volts.units) }

pub fn Sizing.is_overloaded(self) -> Bool {
  claim result == (100 * @load.units > @power.fuse.units * @power.volts.units)

  @amps() > @power.fuse.units
}

pub fn Sizing.is_too_thin(self, cable: Size) -> Bool { @gauges[cable].largest_fuse < @power.fuse }

pub fn Sizing.is_too_dim(self, drop: Drop) -> Bool {
  claim result == not is_at_most_percent(drop.loss, @power, @power.allowed_drop.units)

  drop.loss > allowed_loss(@power)
}

// No choice gives any fitting a lower drop than this one.
fn thickest(cables: [Cable]) -> List<Gauge> { cables.map(cable => cable.gauge else :mm16) }

// What a fitting asks of the open cables, which are those to be sized. Its loss with the thickest
// sizes has to be within the limit, so these numbers fit in an Int.
fn limit_of(
  fitting: Fitting,
  currents: Currents,
  cables: [Cable],
  open: [Size],
  power: Power,
) -> Limit {
  var burdens = List.filled(cables.size, 0), room = Int(allowed_loss(power))
  for core in fitting.way {
    burden = Int(currents.burden(core))
    burdens[core.cable] += burden
    if cables[core.cable].gauge is some(given) { room -= burden * given.resistance() }
  }

  Limit { burdens: open.map(id => burdens[id]), room }
}

// Returns a size for each cable, and whether no others take less copper.
fn choose_gauges(routed: Routed, currents: Currents, power: Power) -> (List<Gauge>, Bool) {
  cables = routed.plan.cables
  conductors = routed.fills.map(fill => fill.needs().count())
  open = List<Size>
    .filled_by(cables.size, id => id)
    .filter(id => cables[id].gauge is none and conductors[id] > 0)

  var gauges = thickest(cables), limits = List<Limit>()
  for fitting in currents.fittings {
    is_curable = currents.loss(fitting, gauges) <= allowed_loss(power)
    if is_curable {
      limits.push(limit_of(fitting, currents, cables, open, power))
    }
  }

  job = Job {
    offered: offered_for(power.fuse),
    strands: open.map(id => length_of(cables[id]) * conductors[id]),
    limits,
  }

  choice = copper.choose(job)
  for at, pick in choice.picks { gauges[open[at]] = job.offered[pick] }
  (gauges, choice.is_best)
}

pub fn size_cables(routed: Routed, power: Power) -> Sizing {
  currents = Currents(trace_fittings(routed.plan, routed.runs))
  (gauges, is_best) = choose_gauges(routed, currents, power)
  drops = currents.fittings.map(fitting => {
    Drop { lamp: fitting.lamp, box: fitting.box, loss: currents.loss(fitting, gauges) }
  })

  Sizing { power, gauges, is_best, drops, load: currents.fittings.sum(fitting => fitting.watts) }
}
