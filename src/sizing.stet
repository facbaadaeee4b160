// Sizes the cables of a plan that has power, and works out its drops and its load.
import ./gauge { Gauge, thinnest_for }
import ./losses { Currents, allowed_loss, trace_fittings }
import ./plan { BoxId, Power, Watts }
import ./routing { Routed }

// What a lamp's fitting in one box loses, with every lamp on.
pub data Drop { lamp: Size, box: BoxId, loss: i128 }

// `gauges` has an item for each of the plan's cables, and `load` is what all the fittings take.
pub data Sizing { power: Power, gauges: List<Gauge>, drops: List<Drop>, load: Watts }

// In hundredths of an amp, rounded up.
pub fn Sizing.amps(self) -> Int { (100 * @load.units).ceil_div(@power.volts.units) }

pub fn Sizing.is_overloaded(self) -> Bool { @amps() > @power.fuse.units }

pub fn Sizing.is_too_thin(self, cable: Size) -> Bool { @gauges[cable].largest_fuse < @power.fuse }

pub fn Sizing.is_too_dim(self, drop: Drop) -> Bool { drop.loss > allowed_loss(@power) }

pub fn size_cables(routed: Routed, power: Power) -> Sizing {
  currents = Currents(trace_fittings(routed.plan, routed.runs))
  gauges = routed.plan.cables.map(cable => cable.gauge else thinnest_for(power.fuse))
  drops = currents.fittings.map(fitting => {
    Drop { lamp: fitting.lamp, box: fitting.box, loss: currents.loss(fitting, gauges) }
  })

  Sizing { power, gauges, drops, load: currents.fittings.sum(fitting => fitting.watts) }
}
