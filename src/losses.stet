// The voltage that each fitting loses on its current's way, with every lamp on.
//
// A loss is a whole number, so that it's exact: the sum over the cores of centimeters × hundredths
// of a watt × Gauge.resistance.
import ./gauge { Gauge }
import ./legs { Bundle, Run }
import ./plan { BoxId, Length, Plan, Power, Wattage }

// A core of a cable. A pair of links counts as one, since current takes just one of the two.
pub data Conductor { cable: Size, length: Length, bundle: Bundle }

// `way` has each core that the fitting's current passes through.
pub data Fitting { lamp: Size, box: BoxId, watts: Wattage, way: List<Conductor> }

// `watts` has what each core carries, in hundredths of a watt.
pub type Currents { pub readonly fittings: List<Fitting>, watts: Map<Conductor, Int> }

pub fn Currents.new(take fittings: List<Fitting>) -> Currents {
  var watts = Map<Conductor, Int>()
  for fitting in fittings {
    for core in fitting.way { watts.get_or_insert(core, 0) += fitting.watts.units }
  }

  Currents { fittings, watts }
}

// What a core loses for each unit of its resistance.
pub fn Currents.burden(self, core: Conductor) -> i128 { i128(core.length.units) * @watts[core] }

// `gauges` has an item for each cable.
pub fn Currents.loss(self, fitting: Fitting, gauges: [Gauge]) -> i128 {
  var total = i128(0)
  for core in fitting.way { total += @burden(core) * gauges[core.cable].resistance() }
  total
}

// The loss that's one volt, which is 24,000 ÷ 0.0175 for each hundredth of a volt of the supply.
// It's multiplied by 7 to keep it whole.
fn seven_volts(power: Power) -> i128 { 9_600_000 * i128(power.volts.units) }

fn divide_up(dividend: i128, divisor: i128) -> i128 { (dividend + divisor - 1) / divisor }

// In hundredths of a volt, rounded up.
pub fn volts_lost(loss: i128, power: Power) -> i128 { divide_up(700 * loss, seven_volts(power)) }

// In hundredths of a percent, rounded up.
pub fn percent_lost(loss: i128, power: Power) -> i128 {
  divide_up(7_000_000 * loss, seven_volts(power) * power.volts.units)
}

// The largest loss that's within the limit.
pub fn allowed_loss(power: Power) -> i128 {
  seven_volts(power) * power.volts.units * power.allowed_drop.units / 7_000_000
}

// Each fitting of a plan that has power, in the plan's order.
pub fn trace_fittings(plan: Plan, runs: [Run]) -> List<Fitting> {
  if has_loop(plan, runs) {
    panic("a current has two ways to go, so its drop isn't a sum")
  }

  runs_by_lamp = runs.group_by(run => run.leg.lamp)
  var fittings = List<Fitting>()
  for id, lamp in plan.lamps {
    watts = lamp.watts else panic("with power, each lamp has watts")
    for box in lamp.boxes {
      var way = List<Conductor>()
      for run in runs_by_lamp[id] {
        if run.leg.bundle is :feed | :links(_, _) or run.leg.to == box {
          way.extend(cores_of(plan, run))
        }
      }

      fittings.push(Fitting { lamp: id, box, watts, way })
    }
  }

  fittings
}

fn cores_of(plan: Plan, run: Run) -> List<Conductor> {
  run.cables.map(cable => {
    length = plan.cables[cable].length else panic("with power, each cable has a length")
    Conductor { cable, length, bundle: run.leg.bundle }
  })
}

// Whether a bundle goes all the way around a ring. That would waste wire, so routing never does it.
// A bundle is in one piece, so without a loop it enters one box more than it has cables.
pub fn has_loop(plan: Plan, runs: [Run]) -> Bool {
  var bundles = Set<Bundle>(), cables = Set<(Bundle, u32)>(), boxes = Set<(Bundle, BoxId)>()
  for run in runs {
    bundle = run.leg.bundle
    for id in run.cables {
      bundles.add(bundle)
      cables.add((bundle, id))
      boxes.extend([(bundle, plan.cables[id].from), (bundle, plan.cables[id].to)])
    }
  }

  boxes.size != cables.size + bundles.size
}
