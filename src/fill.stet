// What each core of one cable carries, and whether the cable has enough of them.
import ./circuit { Net }
import ./plan { Cores }

// The working cores are counted from 0 here, and from 1 on paper.
pub type Core = working(Size) | protective

pub fn Core.label(self) -> Text {
  match self {
    :working(index) => "{index + 1}"
    :protective => "E"
  }
}

// `working` has the net of each working core in turn, which includes any second return.
pub type Fill {
  pub readonly working: List<Net> = [],
  pub readonly has_protective: Bool = false,
  pub readonly has_second_return: Bool = false,
}
  claim not @working.has(:protective)
  claim if @has_second_return { @working.size >= 2 }

pub fn Fill.new() -> Fill { Fill {} }

// Gives the net a core of its own, whether or not the cable has one to spare.
pub fn Fill.add(edit self, net: Net) {
  claim any core: Core { @net_in(core) == net }
  claim every core: Core {
    if (old self).net_in(core) is some(carried) { @net_in(core) == carried }
  }

  if net == :protective {
    @has_protective = true
    prove @net_in(:protective) == net
  } else {
    @working.push(net)
    prove @net_in(:working(@working.size - 1)) == net
  }
}

// Gives the return the first idle working core too, if there's one and the cable lacks nothing.
pub fn Fill.double_return(edit self, cable: Cores) {
  spec before = old self
  spec gets_one = not before.has_second_return
    and before.working.has(:supply_return)
    and before.working.size < cable.working
    and (cable.has_protective or not before.has_protective)
  claim @working == if gets_one { before.working + [Net.supply_return] } else { before.working }
  claim @has_second_return == (gets_one or before.has_second_return)

  // It raises no flag, hides none, and leaves the protective core alone.
  claim @is_too_much_for(cable) == before.is_too_much_for(cable)
  claim @needs() == before.needs()
  claim @net_in(:protective) == before.net_in(:protective)

  if @has_second_return or not @working.has(:supply_return) { return }
  if @is_too_much_for(cable) or @working.size == cable.working { return }
  @add(:supply_return)
  @has_second_return = true
}

pub fn Fill.net_in(self, core: Core) -> Net? {
  // The protective core carries nothing else, and no other core stands in for it.
  claim if result is some(net) { (core == :protective) == (net == :protective) }

  match core {
    :working(index) => @working.get(index)
    :protective => if @has_protective { :protective } else { none }
  }
}

pub fn Fill.cores_in_use(self) -> List<Core> {
  claim every core: Core { result.has(core) == (@net_in(core) is not none) }

  var cores = List.filled_by(@working.size, index => Core.working(index))
  prove every index: Size {
    if index < @working.size {
      cores[index] == :working(index) and cores.has(:working(index))
    }
  }

  if @has_protective { cores.push(:protective) }
  cores
}

// The cores that are connected.
pub fn Fill.takes(self) -> Cores {
  Cores { working: @working.size, has_protective: @has_protective }
}

// The cores that the circuit can't do without.
pub fn Fill.needs(self) -> Cores {
  Cores { working: @working.size - Int(@has_second_return), has_protective: @has_protective }
}

pub fn Fill.is_used(self) -> Bool { @needs().count() > 0 }

pub fn has_core(cable: Cores, core: Core) -> Bool {
  match core {
    :working(index) => index < cable.working
    :protective => cable.has_protective
  }
}

// The conductors that a cable lacks. A spare of one kind never makes up for the other.
pub fn shortage(needs: Cores, cable: Cores) -> Cores {
  // Adding what's lacking is enough, and nothing less would be.
  claim cable.working + result.working == max(needs.working, cable.working)
  claim result.has_protective == (needs.has_protective and not cable.has_protective)

  Cores {
    working: max(needs.working - cable.working, 0),
    has_protective: needs.has_protective and not cable.has_protective,
  }
}

pub fn Fill.is_too_much_for(self, cable: Cores) -> Bool {
  // A cable is flagged exactly when some wire has been given a core that the cable doesn't have.
  claim result == any core: Core { @net_in(core) is not none and not has_core(cable, core) }
  claim result == (@working.size > cable.working or (@has_protective and not cable.has_protective))

  prove (@net_in(:protective) is not none) == @has_protective
  prove (@net_in(:working(cable.working)) is not none) == (@working.size > cable.working)
  shortage(@takes(), cable).count() > 0
}
