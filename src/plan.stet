// What the electrician tells us about his boat.
import graph
import ./colors { Colors }
import ./gauge { Fuse, Gauge }

// A position in Plan.boxes.
pub type BoxId = Size

pub type Meters = Decimal(2)
pub type Length = Meters where 0 < it <= 10_000

pub type Volts = Decimal(2)
pub type Voltage = Volts where 0 < it <= 10_000

pub type Watts = Decimal(2)
pub type Wattage = Watts where 0 < it <= 10_000

pub type Percent = Decimal(2)
pub type AllowedDrop = Percent where 0 < it <= 100

// The conductors of a cable. The protective one is never counted among the working ones.
pub data Cores { working: Size, has_protective: Bool }

pub fn Cores.count(self) -> Int { @working + Int(@has_protective) }

// Prints the cores as they're written in a plan, as in "3+E".
pub fn Cores.label(self) -> Text {
  if @has_protective { "{@working}+E" } else { "{@working}" }
}

// `cores` is none for a route whose cable hasn't been chosen yet.
pub data Cable {
  name: Text,
  from: BoxId,
  to: BoxId,
  cores: Cores?,
  length: Length?,
  gauge: Gauge? = none,
}

pub data Switch { name: Text, box: BoxId }

// A lamp has a fitting in each of its boxes. It owns its switches, so none can work another lamp.
// `watts` is what each fitting takes.
pub data Lamp { name: Text, boxes: List<BoxId>, switches: List<Switch>, watts: Wattage? = none }

pub data Supply { box: BoxId, is_earthed: Bool }

pub data Power { volts: Voltage, fuse: Fuse, allowed_drop: AllowedDrop }

// With `power`, each cable has a length and each lamp has watts.
pub data Plan {
  boxes: List<Text>,
  supply: Supply,
  colors: Colors,
  cables: List<Cable>,
  lamps: List<Lamp>,
  power: Power? = none,
  doubles_return: Bool = false,
}

pub fn Plan.has_links(self) -> Bool { @lamps.any(lamp => lamp.switches.size >= 2) }

// The boxes as nodes, and the cables as edges, each under its position in the plan.
pub fn network(box_count: Size, cables: [Cable]) -> graph.Network {
  graph.Network.undirected(box_count, cables.map(cable => (cable.from, cable.to)))
    else panic("a cable joins two of the plan's boxes")
}
