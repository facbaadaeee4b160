// The voltage that each fitting loses on its current's way, with every lamp on. It's the sum of
// what each core loses, in the unit of loss_unit.stet.
import ./gauge { Gauge }
import ./loss_unit { burden_of, resistance_of }
import ./tracing { Conductor, Fitting }

// `watts` has what each core carries, in hundredths of a watt.
pub type Currents { pub readonly fittings: List<Fitting>, watts: Map<Conductor, Int> }
  claim every core: Conductor {
    (@watts.get(core) else 0) == watts_through(@fittings, [], core)
  }

// What a core carries while the lamps in `off` are off, and the others are on.
pub spec fn watts_through(fittings: [Fitting], off: [Size], core: Conductor) -> Int {
  fittings.sum(fitting => {
    if off.has(fitting.lamp) {
      0
    } else {
      fitting.watts.units * fitting.way.count(other => other == core)
    }
  })
}

pub spec fn core_loss(fittings: [Fitting], off: [Size], gauges: [Gauge], core: Conductor) -> Int {
  gauge = gauges.get(core.cable) else return 0
  half = core.length.units * watts_through(fittings, off, core) * resistance_of(gauge)
  if core.is_doubled { half } else { 2 * half }
}

pub spec fn loss_with(fittings: [Fitting], off: [Size], gauges: [Gauge], fitting: Fitting) -> Int {
  fitting.way.sum(core => core_loss(fittings, off, gauges, core))
}

// The worst case is the one that's listed, with every lamp on.
pub proof fn switching_off_never_adds_loss(
  fittings: [Fitting],
  off: [Size],
  gauges: [Gauge],
  fitting: Fitting,
) {
  claim loss_with(fittings, off, gauges, fitting) <= loss_with(fittings, [], gauges, fitting)
}

pub proof fn thicker_never_adds_loss(
  fittings: [Fitting],
  thin: [Gauge],
  thick: [Gauge],
  fitting: Fitting,
) {
  require thin.size == thick.size, every id in 0..thin.size { thin[id].area <= thick[id].area }

  claim loss_with(fittings, [], thick, fitting) <= loss_with(fittings, [], thin, fitting)
}

spec fn single(core: Conductor) -> Conductor { Conductor { ..core, is_doubled: false } }

spec fn undoubled(fitting: Fitting) -> Fitting {
  Fitting { ..fitting, way: fitting.way.map(core => single(core)) }
}

pub proof fn doubling_never_adds_loss(
  fittings: [Fitting],
  off: [Size],
  gauges: [Gauge],
  fitting: Fitting,
) {
  claim loss_with(fittings, off, gauges, fitting)
    <= loss_with(fittings.map(other => undoubled(other)), off, gauges, undoubled(fitting))

  way_loses_no_more(fittings, off, gauges, fitting.way)
}

proof fn way_loses_no_more(fittings: [Fitting], off: [Size], gauges: [Gauge], way: [Conductor]) {
  spec singles = fittings.map(other => undoubled(other))
  claim way.sum(core => core_loss(fittings, off, gauges, core))
    <= way.map(core => single(core)).sum(core => core_loss(singles, off, gauges, core))

  last = way.last() else return
  way_loses_no_more(fittings, off, gauges, way[..way.size - 1])
  core_carries_no_more(fittings, off, last)
}

proof fn core_carries_no_more(fittings: [Fitting], off: [Size], core: Conductor) {
  claim 0
    <= watts_through(fittings, off, core)
    <= watts_through(fittings.map(other => undoubled(other)), off, single(core))

  last = fittings.last() else return
  core_carries_no_more(fittings[..fittings.size - 1], off, core)
  prove last.way.count(other => other == core)
    <= undoubled(last).way.count(other => other == single(core))
}

pub fn Currents.new(take fittings: List<Fitting>) -> Currents {
  claim result.fittings == old fittings

  var watts = Map<Conductor, Int>()
  for fitting in fittings {
    for core in fitting.way { watts.get_or_insert(core, 0) += fitting.watts.units }
  }

  Currents { fittings, watts }
}

// What a core loses for each unit of its resistance.
pub fn Currents.burden(self, core: Conductor) -> i128 {
  burden_of(core.length, @watts[core], core.is_doubled)
}

// `gauges` has an item for each cable.
pub fn Currents.loss(self, fitting: Fitting, gauges: [Gauge]) -> i128 {
  claim result == loss_with(@fittings, [], gauges, fitting)

  var total = i128(0)
  for core in fitting.way { total += @burden(core) * resistance_of(gauges[core.cable]) }
  total
}
