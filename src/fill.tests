fn fill_of(nets: [Net]) -> Fill {
  var fill = Fill()
  for net in nets { fill.add(net) }
  fill
}

test "the working cores are numbered in turn, and the protective one is E" {
  fill = fill_of([:feed, :protective, :switched(0)])
  expect fill.cores_in_use().map(core => core.label()) == ["1", "2", "E"]
  expect fill.cores_in_use().filter_map(core => fill.net_in(core))
    == [:feed, :switched(0), :protective]
  expect fill.needs().label() == "2+E"
}

test "a cable with just enough conductors isn't flagged, and one with fewer is" {
  fill = fill_of([:feed, :supply_return, :protective])
  expect not fill.is_too_much_for(Cores { working: 2, has_protective: true })
  expect fill.is_too_much_for(Cores { working: 1, has_protective: true })
}

test "an idle protective core isn't borrowed for switching" {
  expect fill_of([:feed, :switched(0)]).is_too_much_for(Cores { working: 1, has_protective: true })
}

test "a spare working core doesn't stand in for the protective one" {
  expect fill_of([:feed, :protective]).is_too_much_for(Cores { working: 5, has_protective: false })
}
