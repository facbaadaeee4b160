import ./boats
import ./budget { Budget }
import ./legs { Leg }
import ./reader
import ./routing

test "a feed that goes both ways around a ring is a loop" {
  plan = reader.read("""
    box aft fore
    supply in aft
    cable P from aft to fore
    cable Q from aft to fore
    switch s in fore
    lamp bow in fore by s
    """)
  leg = Leg { lamp: 0, bundle: :feed, from: 0, to: 1 }
  by_p = Run { leg, cables: [0] }
  expect has_loop(plan, [by_p, Run { leg, cables: [1] }])
  expect not has_loop(plan, [
    by_p,
    by_p,
    Run { leg: Leg { ..leg, bundle: :supply_return }, cables: [1] },
  ])
}

test "routing leaves no loop, wherever its search runs out" (seed: u32) {
  plan = boats.random_boat(seed, max_lamps: 5, max_switches: 2, max_boxes: 7)
  for steps in [0, 3000, 10_000, 30_000, 100_000] {
    expect not has_loop(plan, routing.route(plan, Budget { steps }).runs)
  }
}
