// Where current can flow in the circuits of a whole boat, for any number of lamps and switches.
// Nothing here runs. In each claim, flips[lamp][index] is the position of that switch.
import ./circuit { Net, Pin, Place, has_contact }

// A step through one switch, from one of its terminals to another.
pub data Step { place: Place, from: Pin, to: Pin }

// A closed contact conducts in both directions.
pub spec fn is_closed(flips: [List<Bool>], step: Step) -> Bool {
  place = step.place
  chain = flips.get(place.lamp) else return false
  if place.count != chain.size { return false }
  is_flipped = chain[place.index]
  has_contact(place.kind(), is_flipped, step.from, step.to)
    or has_contact(place.kind(), is_flipped, step.to, step.from)
}

pub spec fn leads_from_feed(flips: [List<Bool>], path: [Step], net: Net) -> Bool {
  step = path.last() else return net == :feed
  previous = step.place.net_at(step.from) else return false
  is_closed(flips, step)
    and step.place.net_at(step.to) == net
    and leads_from_feed(flips, path[..path.size - 1], previous)
}

// A path of any length.
pub spec data Walk { steps: List<Step> }

// A net is live if any path of closed contacts leads to it from the feed.
pub spec fn is_live(flips: [List<Bool>], net: Net) -> Bool {
  any walk: Walk { leads_from_feed(flips, walk.steps, net) }
}

pub proof fn the_supply_is_never_shorted(flips: [List<Bool>]) {
  claim not is_live(flips, :supply_return)
  claim not is_live(flips, :protective)
}

pub proof fn a_switch_changes_its_lamp_and_no_other(
  before: [List<Bool>],
  after: [List<Bool>],
  lamp: Int,
  index: Int,
  watched: Int,
) {
  require 0 <= lamp < before.size, 0 <= index < before[lamp].size, 0 <= watched < before.size
  require after.size == before.size
  require every other in 0..before.size { other == lamp or after[other] == before[other] }
  require after[lamp] == before[lamp].with_item_at(index, not before[lamp][index])

  claim (is_live(after, :switched(watched)) != is_live(before, :switched(watched)))
    == (watched == lamp)

  // Both before and after, the lamp shows whether an odd number of its switches are flipped.
  lit_when_odd(before, watched)
  lit_when_odd(after, watched)  // It's the same rule, for the new positions.

  // One flip changes that number by one.
  count_with(before[lamp], index, not before[lamp][index], is_flipped => is_flipped)
}

// A lamp is lit when an odd number of its switches are flipped.
pub proof fn lit_when_odd(flips: [List<Bool>], lamp: Int) {
  require 0 <= lamp < flips.size

  claim is_live(flips, :switched(lamp)) == is_odd(flips[lamp], flips[lamp].size)

  prove every walk: Walk {
    if leads_from_feed(flips, walk.steps, :switched(lamp)) {
      should_be_live(flips, :switched(lamp))
    }
  } by {
    no_stray_path(flips, walk.steps, :switched(lamp))
  }

  path_reaches(flips, lamp, flips[lamp].size)
}

// Whether an odd number of the first `count` switches are flipped.
spec fn is_odd(chain: [Bool], count: Int) -> Bool {
  0 <= count <= chain.size and chain[..count].count(is_flipped => is_flipped) % 2 == 1
}

spec fn should_be_live(flips: [List<Bool>], net: Net) -> Bool {
  match net {
    :feed => true
    :supply_return | :protective => false
    :link(lamp, gap, link) => flips.get(lamp) is some(chain) and is_odd(chain, gap) == (link == :b)
    :switched(lamp) => flips.get(lamp) is some(chain) and is_odd(chain, chain.size)
  }
}

proof fn no_stray_path(flips: [List<Bool>], path: [Step], net: Net) {
  claim if leads_from_feed(flips, path, net) { should_be_live(flips, net) }

  if path.last() is some(step) and step.place.net_at(step.from) is some(previous) {
    no_stray_path(flips, path[..path.size - 1], previous)
  }
}

// The path that the current takes through a lamp's first `count` switches.
spec fn path_through(flips: [List<Bool>], lamp: Int, count: Int) -> [Step] {
  if not (0 <= lamp < flips.size and 0 < count <= flips[lamp].size) { return [] }
  chain = flips[lamp]
  if chain.size > Size.max_items() { return [] }
  place = Place { lamp, index: count - 1, count: chain.size }
  arrives_on_b = is_odd(chain, count - 1)
  leaves_on_b = is_odd(chain, count)
  step = match place.kind() {
    :one_way => Step { place, from: :common, to: :l1 }
    :two_way if count == 1 => Step { place, from: :common, to: if leaves_on_b { :l2 } else { :l1 } }
    :two_way => Step { place, from: if arrives_on_b { :l1 } else { :l2 }, to: :common }
    :intermediate => Step {
      place,
      from: if arrives_on_b { :l2 } else { :l1 },
      to: if leaves_on_b { :l4 } else { :l3 },
    }
  }

  path_through(flips, lamp, count - 1) + [step]
}

proof fn path_reaches(flips: [List<Bool>], lamp: Int, count: Int) {
  require 0 <= lamp < flips.size, 0 <= count <= flips[lamp].size <= Size.max_items()

  spec path = path_through(flips, lamp, count)
  spec ends_odd = is_odd(flips[lamp], count)
  claim if 0 < count < flips[lamp].size {
    leads_from_feed(flips, path, :link(lamp, count, if ends_odd { :b } else { :a }))
  }

  claim if count == flips[lamp].size and ends_odd { leads_from_feed(flips, path, :switched(lamp)) }

  if count > 0 { path_reaches(flips, lamp, count - 1) }
}

pub proof fn live_past_a_contact(flips: [List<Bool>], step: Step) {
  claim if is_closed(flips, step)
      and step.place.net_at(step.from) is some(from)
      and is_live(flips, from) {
    step.place.net_at(step.to) is some(to) and is_live(flips, to)
  }

  from = step.place.net_at(step.from) else return
  to = step.place.net_at(step.to) else return
  prove every walk: Walk {
    if is_closed(flips, step) and leads_from_feed(flips, walk.steps, from) { is_live(flips, to) }
  } by {
    spec longer = Walk { steps: walk.steps + [step] }
    prove leads_from_feed(flips, longer.steps, to)
  }
}
