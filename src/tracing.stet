// Follows each fitting's current from the supply and back, to find the cores that it passes
// through.
import ./fill { Fill }
import ./legs { Bundle, Run }
import ./plan { BoxId, Length, Plan, Wattage }

// A core of a cable. A pair of links counts as one, since current takes just one of the two. So
// does a return that `is_doubled`, whose two cores share the current equally.
pub data Conductor { cable: Size, length: Length, bundle: Bundle, is_doubled: Bool }

// `way` has each core that the fitting's current passes through.
pub data Fitting { lamp: Size, box: BoxId, watts: Wattage, way: List<Conductor> }

// Each fitting of a plan that has power, in the plan's order.
pub fn trace_fittings(plan: Plan, runs: [Run], fills: [Fill]) -> List<Fitting> {
  if has_loop(plan, runs) {
    panic("a current has two ways to go, so its drop isn't a sum")
  }

  runs_by_lamp = runs.group_by(run => run.leg.lamp)
  var fittings = List<Fitting>()
  for id, lamp in plan.lamps {
    watts = lamp.watts else panic("with power, each lamp has watts")
    for box in lamp.boxes {
      var way = List<Conductor>()
      for run in runs_by_lamp[id] {
        if run.leg.bundle is :feed | :links(_, _) or run.leg.to == box {
          way.extend(cores_of(plan, run, fills))
        }
      }

      fittings.push(Fitting { lamp: id, box, watts, way })
    }
  }

  fittings
}

fn cores_of(plan: Plan, run: Run, fills: [Fill]) -> List<Conductor> {
  run.cables.map(cable => {
    length = plan.cables[cable].length else panic("with power, each cable has a length")
    is_doubled = run.leg.bundle == :supply_return and fills[cable].has_second_return
    Conductor { cable, length, bundle: run.leg.bundle, is_doubled }
  })
}

// Whether a bundle goes all the way around a ring. That would waste wire, so routing never does it.
// A bundle is in one piece, so without a loop it enters one box more than it has cables.
pub fn has_loop(plan: Plan, runs: [Run]) -> Bool {
  var bundles = Set<Bundle>(), cables = Set<(Bundle, u32)>(), boxes = Set<(Bundle, BoxId)>()
  for run in runs {
    bundle = run.leg.bundle
    for id in run.cables {
      bundles.add(bundle)
      cables.add((bundle, id))
      boxes.extend([(bundle, plan.cables[id].from), (bundle, plan.cables[id].to)])
    }
  }

  boxes.size != cables.size + bundles.size
}
