fn chain(count: Int) -> List<Place> {
  List.filled_by(count, index => Place { lamp: 0, index, count })
}

fn nets_of(place: Place) -> List<Net> { place.kind().pins().filter_map(pin => place.net_at(pin)) }

test "a chain has two-way switches at its ends, and intermediate ones between" {
  expect chain(1).map(place => place.kind()) == [:one_way]
  expect chain(2).map(place => place.kind()) == [:two_way, :two_way]
  expect chain(4).map(place => place.kind()) == [:two_way, :intermediate, :intermediate, :two_way]
}

test "a one-way switch sits between the feed and its lamp" {
  expect nets_of(chain(1)[0]) == [:feed, :switched(0)]
}

test "a pair of links joins each switch to the next" {
  places = chain(3)
  expect nets_of(places[0]) == [:link(0, 1, :a), :feed, :link(0, 1, :b)]
  expect nets_of(places[1]) == [:link(0, 1, :a), :link(0, 1, :b), :link(0, 2, :a), :link(0, 2, :b)]
  expect nets_of(places[2]) == [:link(0, 2, :b), :switched(0), :link(0, 2, :a)]
}

test "a switch has just the terminals of its kind, and an earth" {
  place = chain(each(1..5)).last() else panic("a chain isn't empty")
  pin = each(Pin.all)
  expect (place.net_at(pin) is not none) == (place.kind().pins().has(pin) or pin == :earth)
}
