// What makes one wiring better than another.
import ./fill { shortage }
import ./plan { Cable, Cores, Plan }

// Less is better, and each field only settles a tie in those before it. `wire` is in centimeters of
// conductor, and `reordered` counts the lamps whose switches aren't chained as they were listed.
pub data Cost { missing: Int = 0, wire: Int = 0, reordered: Int = 0 }

Cost is Ordered

pub fn Cost.plus(self, other: Cost) -> Cost {
  Cost {
    missing: @missing + other.missing,
    wire: @wire + other.wire,
    reordered: @reordered + other.reordered,
  }
}

pub fn Cost.minus(self, other: Cost) -> Cost {
  Cost {
    missing: @missing - other.missing,
    wire: @wire - other.wire,
    reordered: @reordered - other.reordered,
  }
}

const unmeasured_length = 100

pub fn length_of(cable: Cable) -> Size { cable.length?.units else unmeasured_length }

// What it costs to run conductors in one cable.
pub data Tariff { cores: Cores?, length: Size, is_earthed: Bool }

pub fn Tariff.new(cable: Cable, is_earthed: Bool) -> Tariff {
  Tariff { cores: cable.cores, length: length_of(cable), is_earthed }
}

pub fn tariffs_of(plan: Plan) -> List<Tariff> {
  plan.cables.map(cable => Tariff(cable, plan.supply.is_earthed))
}

// On an earthed supply, each cable that's used has a protective conductor too.
pub fn Tariff.needs(self, working: Size) -> Cores {
  Cores { working, has_protective: @is_earthed and working > 0 }
}

pub fn Tariff.cost(self, working: Size) -> Cost {
  needs = @needs(working)
  Cost {
    missing: if @cores is some(cores) { shortage(needs, cores).count() } else { 0 },
    wire: needs.count() * @length,
  }
}

// The least that `more` conductors can add, in a cable that will hold at least `working` others.
// The protective conductor is left out, since one of those others may already have paid for it.
pub fn Tariff.least_extra(self, working: Size, more: Size) -> Cost {
  bare = Tariff { ..self, is_earthed: false }
  bare.cost(working + more).minus(bare.cost(working))
}

// A search can rely on this to rule out wirings that it hasn't tried.
pub proof fn least_extra_is_never_too_high(tariff: Tariff, floor: Size, working: Size, more: Size) {
  require floor <= working, working + more <= Size.max_items()

  claim if tariff.least_extra(floor, more) returns least {
    if tariff.cost(working) returns before {
      if tariff.cost(working + more) returns after {
        0 <= least.missing <= after.missing - before.missing
          and 0 <= least.wire <= after.wire - before.wire
      }
    }
  }
}
