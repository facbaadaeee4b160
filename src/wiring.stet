// What's connected to what inside each box.
import ./circuit { Net, Pin, Place }
import ./fill { Core, Fill }
import ./plan { BoxId, Plan }
import ./routing { Routed }
import ./sizing { Sizing, keeps_given_sizes, size_cables }

pub type Device = supply | switch(Place) | fitting(lamp: Int, box: BoxId)

// Something that wires come from: a cable that enters the box, or a device that's mounted in it.
pub type Part = cable(Size) | device(Device)

// The end of a core is the same value in both of its cable's boxes.
pub type End = core(cable: Size, core: Core) | pin(device: Device, pin: Pin)

pub fn End.part(self) -> Part {
  match self {
    :core(cable, _) => :cable(cable)
    :pin(device, _) => :device(device)
  }
}

// The ends in one box that are connected together.
pub data Joint { net: Net, ends: List<End> }

// A lone wire goes straight to a device's terminal. Anything else meets at a connector.
pub fn Joint.needs_connector(self) -> Bool {
  @ends.size > 2 or @ends.all(end => end is :core(_, _))
}

pub type Side = left | right

// A box as it's drawn, with its parts down each side and its joints down the middle.
pub data OpenBox { left: List<Part>, right: List<Part>, joints: List<Joint> }

pub fn OpenBox.joint_of_each_end(self) -> Map<End, Int> {
  var joint_of = Map<End, Int>()
  for at, joint in @joints {
    for end in joint.ends { joint_of[end] = at }
  }

  joint_of
}

// The name of each joint's connector, if it has one. They're numbered from the top.
pub fn OpenBox.connector_names(self) -> List<Text?> {
  var names = List<Text?>(), count = 0
  for joint in @joints {
    if joint.needs_connector() {
      count += 1
      names.push("X{count}")
    } else {
      names.push(none)
    }
  }

  names
}

// `fills` has an item for each of the plan's cables, and `boxes` has one for each of its boxes. If
// it `is_best`, no other wiring lacks fewer conductors, or as few with less wire. It has a `sizing`
// if the plan has power.
pub data Wiring {
  plan: Plan,
  fills: List<Fill>,
  boxes: List<OpenBox>,
  is_best: Bool,
  sizing: Sizing?,
}

pub spec fn Wiring.is_sized_as_planned(self) -> Bool {
  power = @plan.power else return true
  @sizing is some(sizing)
    and sizing.power == power
    and keeps_given_sizes(@plan.cables, sizing.gauges)
}

fn Device.pins(self, is_earthed: Bool) -> List<Pin> {
  var pins: List<Pin> = match self {
    :supply | :fitting(_, _) => [:line, :neutral]
    :switch(place) => place.kind().pins()
  }

  if is_earthed { pins.push(:earth) }
  pins
}

pub fn Device.net_at(self, pin: Pin) -> Net? {
  match (self, pin) {
    (:switch(place), _) => place.net_at(pin)
    (:supply, :line) => :feed
    (:fitting(lamp, _), :line) => :switched(lamp)
    (_, :neutral) => :supply_return
    (_, :earth) => :protective
    else => none
  }
}

pub fn Wiring.ends_of(self, part: Part) -> List<End> {
  match part {
    :cable(cable) => @fills[cable].cores_in_use().map(core => End.core(cable, core))
    :device(device) => device.pins(@plan.supply.is_earthed).map(pin => End.pin(device, pin))
  }
}

// The net that an end belongs to, or none if there's no such core or terminal.
pub fn Wiring.net_at(self, end: End) -> Net? {
  match end {
    :core(cable, core) => (try @fills.get(cable)).net_in(core)
    :pin(device, pin) => device.net_at(pin)
  }
}

// The parts in each box. A cable that isn't used is left out.
pub fn Wiring.parts_by_box(self) -> List<List<Part>> {
  var parts = List.filled(@plan.boxes.size, List<Part>())
  for id, cable in @plan.cables {
    if not @fills[id].is_used() { continue }
    parts[cable.from].push(:cable(id))
    parts[cable.to].push(:cable(id))
  }

  parts[@plan.supply.box].push(:device(:supply))
  for id, lamp in @plan.lamps {
    for index, switch in lamp.switches {
      place = Place { lamp: id, index, count: lamp.switches.size }
      parts[switch.box].push(:device(:switch(place)))
    }

    for box in lamp.boxes { parts[box].push(:device(:fitting(id, box))) }
  }

  parts
}

// Joins the ends of each net, with the cables on the left and the devices on the right.
fn Wiring.open_box(self, parts: [Part]) -> OpenBox {
  var ends_by_net = Map<Net, List<End>>()
  for end in parts.flat_map(part => @ends_of(part)) {
    net = @net_at(end) else panic("each of a part's ends has a net")
    ends_by_net.get_or_insert(net, []).push(end)
  }

  OpenBox {
    left: parts.filter(part => part is :cable(_)),
    right: parts.filter(part => part is :device(_)),
    joints: ends_by_net
      .map((net, ends) => Joint { net, ends })
      .sorted_by(joint => joint.net.rank()),
  }
}

// A cable that's still to be chosen has no idle core.
fn double_returns(edit routed: Routed) {
  for id, edit fill in routed.fills {
    if routed.plan.cables[id].cores is some(cores) { fill.double_return(cores) }
  }
}

pub fn connect(take routed: Routed) -> Wiring {
  claim result.is_sized_as_planned()

  if routed.plan.doubles_return { double_returns(edit routed) }
  sizing = routed.plan.power.map(power => size_cables(routed, power))
  var wiring = Wiring {
    plan: routed.plan,
    fills: routed.fills,
    boxes: [],
    is_best: routed.is_best,
    sizing,
  }

  wiring.boxes = wiring.parts_by_box().map(parts => wiring.open_box(parts))
  wiring
}
