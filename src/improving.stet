// Improves a laying one lamp or one bundle at a time, and keeps only the changes that help.
import ./cost { Cost }
import ./laying { Change, Laying }
import ./legs { Bundle, Chain }
import ./orders { max_permuted_switches, nearest_first, permutations }
import ./plan { Plan, Switch, network }

// Moves each bundle that has a better way, now that the others are in place.
fn reroute_bundles(edit laying: Laying) {
  var bundles = Map<Bundle, List<Int>>()
  for at, run in laying.runs { bundles.get_or_insert(run.leg.bundle, []).push(at) }
  for _, positions in bundles {
    legs = positions.map(at => laying.runs[at].leg)
    laying.try_change(Change { positions, legs }, laying.tariffs)
  }
}

// Puts a lamp's switches in the best order that's found, since any order works the lamp alike.
fn rechain(edit laying: Laying, lamp: Int) {
  positions = laying.positions_of(lamp)
  orders = orders_to_try(laying, laying.plan.lamps[lamp].switches)
  for switches in take orders {
    chain = Chain { lamp, switches }
    laying.try_change(Change { positions, legs: laying.legs_for(chain), chain }, laying.tariffs)
  }
}

fn orders_to_try(laying: Laying, switches: [Switch]) -> List<List<Switch>> {
  if switches.size <= max_permuted_switches { return permutations(switches) }
  lengths = laying.tariffs.map(tariff => u32(tariff.length))

  // allow(slow-guard): The guard looks at the one starting box.
  distances = switches.map(switch => laying.network.shortest_paths([switch.box], lengths))
  List.filled_by(switches.size, first => nearest_first(switches, distances, first))
}

// Goes on until no such change helps.
pub fn improve(edit laying: Laying) {
  loop {
    before = laying.cost()
    for lamp in 0..laying.plan.lamps.size { rechain(edit laying, lamp) }
    reroute_bundles(edit laying)
    if laying.cost() == before { return }
  }
}

// Puts each lamp's switches back as they were listed, where that's no worse.
pub fn relist(edit laying: Laying, listed: Plan) {
  loop {
    before = laying.cost_against(listed)
    for id, lamp in listed.lamps {
      if laying.plan.lamps[id] == lamp { continue }
      chain = Chain { lamp: id, switches: lamp.switches }
      change = Change {
        positions: laying.positions_of(id),
        legs: laying.legs_for(chain),
        chain,
        slack: Cost { reordered: 1 },
      }

      laying.try_change(change, laying.tariffs)
    }

    if laying.cost_against(listed) == before { return }
  }
}
