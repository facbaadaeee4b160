// Sizes the cables of a plan that has power, and checks them and its load against the fuse.
import ./gauge { Gauge, thinnest_for }
import ./plan { Lamp, Plan, Power, Wattage, Watts }

// `gauges` has an item for each of the plan's cables, and `load` is what all the fittings take.
pub data Sizing { power: Power, gauges: List<Gauge>, load: Watts }

// In hundredths of an amp, rounded up.
pub fn Sizing.amps(self) -> Int { (100 * @load.units).ceil_div(@power.volts.units) }

pub fn Sizing.is_overloaded(self) -> Bool { @amps() > @power.fuse.units }

pub fn Sizing.is_too_thin(self, cable: Size) -> Bool { @gauges[cable].largest_fuse < @power.fuse }

fn watts_of(lamp: Lamp) -> Wattage { lamp.watts else panic("with power, each lamp has watts") }

pub fn size_cables(plan: Plan, power: Power) -> Sizing {
  Sizing {
    power,
    gauges: plan.cables.map(cable => cable.gauge else thinnest_for(power.fuse)),
    load: plan.lamps.sum(lamp => watts_of(lamp) * lamp.boxes.size),
  }
}
