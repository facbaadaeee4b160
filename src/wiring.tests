import ./boats
import ./reader
import ./routing

const hall = """
  box panel ceiling door
  supply in panel
  cable A from panel to ceiling
  cable B from ceiling to door
  switch entry in door
  lamp hall in ceiling by entry
  """

test "a ceiling box passes the feed on, and takes the lamp's wires straight to it" {
  ceiling = connect(routing.route(reader.read(hall))).boxes[1]
  lamp = Device.fitting(0, 1)
  expect ceiling.joints == [
    Joint { net: :feed, ends: [:core(0, :working(0)), :core(1, :working(0))] },
    Joint { net: :supply_return, ends: [:core(0, :working(1)), :pin(lamp, :neutral)] },
    Joint { net: :switched(0), ends: [:core(1, :working(1)), :pin(lamp, :line)] },
    Joint {
      net: :protective,
      ends: [:core(0, :protective), :core(1, :protective), :pin(lamp, :earth)],
    },
  ]
  expect ceiling.connector_names() == ["X1", none, none, "X2"]
}

test "a box with nothing in it has no joints" {
  wiring = connect(routing.route(reader.read("{hall}\nbox spare\ncable C from door to spare")))
  expect wiring.boxes[3] == OpenBox { left: [], right: [], joints: [] }
}

test "doubling changes no route, no order of switches and no other core" (seed: u32) {
  plan = boats.random_boat(seed, max_lamps: 3, max_switches: 4)
  single = connect(routing.route(plan))
  doubled = connect(routing.route(Plan { ..plan, doubles_return: true }))
  expect doubled.plan.lamps == single.plan.lamps
  for id, fill in single.fills {
    expect doubled.fills[id].needs() == fill.needs()
    expect doubled.fills[id].working[..fill.working.size] == fill.working[..]
  }
}

test "with the same sizes, doubling makes no fitting lose more" (seed: u32) {
  boat = boats.random_boat(seed, max_lamps: 3, max_switches: 4)
  plan = boats.with_power(boat, seed, share_sized: 1.0)
  single = connect(routing.route(plan)).sizing else panic("it has power")
  doubled =
    connect(routing.route(Plan { ..plan, doubles_return: true })).sizing else panic("it has power")
  expect doubled.gauges == single.gauges and doubled.drops.size == single.drops.size
  for at, drop in doubled.drops { expect drop.loss <= single.drops[at].loss }
}
