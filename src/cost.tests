test "a missing conductor outweighs any wire, and any wire outweighs a listed order" {
  expect Cost { wire: Int.max_value(), reordered: 9 } < Cost { missing: 1 }
  expect Cost { reordered: 9 } < Cost { wire: 1 }
}

test "a cable that's used on an earthed supply costs a protective conductor too" {
  cores = Cores { working: 2, has_protective: false }
  tariff = Tariff(Cable { name: "A", from: 0, to: 1, cores, length: 2.5 }, true)
  expect tariff.cost(0) == Cost {}
  expect tariff.cost(2) == Cost { missing: 1, wire: 750 }
  expect tariff.cost(3) == Cost { missing: 2, wire: 1000 }
}

test "a cable with no length counts as a meter, and one with no cores lacks none" {
  tariff = Tariff(Cable { name: "A", from: 0, to: 1, cores: none, length: none }, false)
  expect tariff.cost(3) == Cost { wire: 300 }
}
