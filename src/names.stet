// What both the list and the drawing call each net and device.
import ./circuit { Net }
import ./plan { Plan }
import ./wiring { Device }

pub fn net_name(plan: Plan, net: Net) -> Text {
  match net {
    :feed => "feed"
    :supply_return => "return"
    :protective => "protective"
    :switched(lamp) => "{plan.lamps[lamp].name} switched"
    :link(lamp, gap, link) => "{plan.lamps[lamp].name} link {gap}{link.name}"
  }
}

pub fn device_name(plan: Plan, device: Device) -> Text {
  match device {
    :supply => "supply"
    :switch(place) => "switch {plan.lamps[place.lamp].switches[place.index].name}"
    :fitting(lamp, _) => "lamp {plan.lamps[lamp].name}"
  }
}
