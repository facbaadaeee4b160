// Derives the conductors that each lamp needs, and chooses the cables that they run in.
//
// It lays each lamp in turn, and improves on that. This gives the search in route_search.stet a
// good cost to beat, and a wiring to fall back on. If the search can't finish and conductors are
// still missing, it tries fresh starts and then stirring. Each step looks first for the fewest
// missing conductors, and then for the least wire.
import ./budget { Budget }
import ./fill { Fill }
import ./fresh_starts { start_afresh }
import ./improving { improve, relist }
import ./laying { lay_in_order }
import ./legs { Run }
import ./plan { Plan }
import ./route_search { find_better }
import ./stirring { stir_until_it_fits }

// `plan` has each lamp's switches in their order from the feed, `runs` has each of its legs, and
// `fills` has an item for each of its cables. If it `is_best`, no other wiring costs less.
// Otherwise there were too many to try.
pub data Routed { plan: Plan, runs: List<Run>, fills: List<Fill>, is_best: Bool }

const usual_budget = Budget { steps: 3_000_000 }

pub fn route(plan: Plan, budget: Budget = usual_budget) -> Routed {
  var best = lay_in_order(plan)
  improve(edit best)
  finding = find_better(plan, best.cost_against(plan), budget)
  if take finding.better is some(better) { best = better }
  if not finding.is_best {
    improve(edit best)
    start_afresh(edit best, plan)
    stir_until_it_fits(edit best, budget)
    relist(edit best, plan)
  }

  fills = best.fills()
  Routed { plan: best.plan, runs: best.runs, fills, is_best: finding.is_best }
}
