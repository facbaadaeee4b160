// The circuit of a lamp, apart from where its wires run.
//
// A lamp's switches form a chain from the feed to the lamp. One switch alone is a one-way switch. A
// longer chain has a two-way switch at each end, intermediate switches between them, and a pair of
// links from each switch to the next.

pub type Link = a | b

// A net is a set of conductors and terminals that are permanently joined. A lamp is known by its
// position in the plan, and the links of gap n join its switch n - 1 to its switch n.
pub type Net =
  | feed
  | supply_return
  | protective
  | link(lamp: Int, gap: Int, link: Link)
  | switched(lamp: Int)

// The order in which nets are listed.
pub fn Net.rank(self) -> (Int, Int, Int, Int) {
  match self {
    :feed => (0, 0, 0, 0)
    :supply_return => (1, 0, 0, 0)
    :switched(lamp) => (2, lamp, 0, 0)
    :link(lamp, gap, link) => (2, lamp, gap, Int(link))
    :protective => (3, 0, 0, 0)
  }
}

// A terminal of a switch, a lamp or the supply.
pub table Pin | label: Str {
  common      | "C"
  l1          | "L1"
  l2          | "L2"
  l3          | "L3"
  l4          | "L4"
  line        | "L"
  neutral     | "N"
  earth       | "E"
}

pub table SwitchKind | label: Str {
  one_way            | "one-way"
  two_way            | "two-way"
  intermediate       | "intermediate"
}

// The terminals that the switch's contacts use, from top to bottom as they're drawn.
pub fn SwitchKind.pins(self) -> List<Pin> {
  match self {
    :one_way => [:common, :l1]
    :two_way => [:l1, :common, :l2]
    :intermediate => [:l1, :l2, :l3, :l4]
  }
}

// Whether a closed contact leads from one terminal to the other. Each contact is listed once.
pub table has_contact(kind: SwitchKind, is_flipped: Bool, from: Pin, to: Pin) -> Bool {
  :one_way      | true  | :common | :l1 => true
  :two_way      | false | :common | :l1 => true
  :two_way      | true  | :common | :l2 => true
  :intermediate | false | :l1     | :l3 => true
  :intermediate | false | :l2     | :l4 => true
  :intermediate | true  | :l1     | :l4 => true
  :intermediate | true  | :l2     | :l3 => true
  _             | _     | _       | _   => false
}

// A switch's place in the chain of `count` switches that work a lamp, counted from the feed.
pub data Place { lamp: Int, index: Int, count: Int } where 0 <= index < count

pub fn Place.kind(self) -> SwitchKind {
  if @count == 1 {
    :one_way
  } else if @index == 0 or @index == @count - 1 {
    :two_way
  } else {
    :intermediate
  }
}

// The net that a terminal of this switch is wired to, or none if it has no such terminal.
pub fn Place.net_at(self, pin: Pin) -> Net? {
  is_first = @index == 0
  match (@kind(), pin) {
    (_, :earth) => :protective
    (:one_way, :common) => :feed
    (:one_way, :l1) => :switched(@lamp)
    (:two_way, :common) => if is_first { :feed } else { :switched(@lamp) }
    // The last switch has its links crossed, so that the lamp is off while no switch is flipped.
    (:two_way, :l1) => if is_first { :link(@lamp, 1, :a) } else { :link(@lamp, @index, :b) }
    (:two_way, :l2) => if is_first { :link(@lamp, 1, :b) } else { :link(@lamp, @index, :a) }
    (:intermediate, :l1) => :link(@lamp, @index, :a)
    (:intermediate, :l2) => :link(@lamp, @index, :b)
    (:intermediate, :l3) => :link(@lamp, @index + 1, :a)
    (:intermediate, :l4) => :link(@lamp, @index + 1, :b)
    else => none
  }
}
