// The conductors that a lamp needs, apart from which cables they run in.
import ./circuit { Net }
import ./plan { BoxId, Switch }

// Nets that run side by side. Lamps share the feed and the return, and a lamp's fittings share its
// switched conductor, so a cable holds each bundle only once.
pub type Bundle = feed | supply_return | switched(lamp: Int) | links(lamp: Int, gap: Int)

pub fn Bundle.nets(self) -> List<Net> {
  match self {
    :feed => [:feed]
    :supply_return => [:supply_return]
    :switched(lamp) => [:switched(lamp)]
    :links(lamp, gap) => [:link(lamp, gap, :a), :link(lamp, gap, :b)]
  }
}

// A lamp, and an order of its switches.
pub data Chain { lamp: Int, switches: List<Switch> }

// A connection that a lamp needs between two boxes, which may be the same box.
pub data Leg { lamp: Int, bundle: Bundle, from: BoxId, to: BoxId }

pub fn legs_of(id: Int, chain: [Switch], fittings: [BoxId], supply: BoxId) -> List<Leg> {
  stops = chain.map(switch => switch.box)
  var legs: List<Leg> = [Leg { lamp: id, bundle: :feed, from: supply, to: stops[0] }]
  for gap in 1..stops.size {
    legs.push(Leg { lamp: id, bundle: :links(id, gap), from: stops[gap - 1], to: stops[gap] })
  }

  for box in fittings {
    legs.push(Leg { lamp: id, bundle: :switched(id), from: stops[stops.size - 1], to: box })
    legs.push(Leg { lamp: id, bundle: :supply_return, from: supply, to: box })
  }

  legs
}

// A leg, and the cables that it passes through.
pub data Run { leg: Leg, cables: List<u32> }
