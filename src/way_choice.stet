// Chooses one way to meet each demand on the cables, so that together they cost the least.
//
// It's a branch and bound. A demand's floor is what all of its remaining ways put in each cable, so
// the floors together cost no more than any choice that's left.
import ./budget { Budget }
import ./cost { Cost, Tariff }

// The working conductors in one cable: a demand's own, and the feed and the return that all share.
pub data Usage { own: u32 = 0, has_feed: Bool = false, has_return: Bool = false }

fn Usage.working(self) -> Size { Int(@own) + Int(@has_feed) + Int(@has_return) }

fn Usage.beside(self, other: Usage) -> Usage {
  Usage {
    own: @own + other.own,
    has_feed: @has_feed or other.has_feed,
    has_return: @has_return or other.has_return,
  }
}

fn Usage.in_common(self, other: Usage) -> Usage {
  Usage {
    own: min(@own, other.own),
    has_feed: @has_feed and other.has_feed,
    has_return: @has_return and other.has_return,
  }
}

// `usage` has an item for each cable.
pub data Way { usage: List<Usage>, is_reordered: Bool = false }

fn Way.fits_within(self, other: Way) -> Bool {
  if @is_reordered and not other.is_reordered { return false }
  for id, usage in @usage {
    if usage.in_common(other.usage[id]) != usage { return false }
  }

  true
}

// For each demand, the positions of the ways that it may still take.
type Open = List<List<Int>>

// What a way adds to the floors. `whole` is for that way alone. `own` leaves out the conductors
// that other demands could share, so it can be added up over all of them.
data Extra { whole: Cost, own: Cost }

// A way, and a cost that no choice with that way can be under.
data Prospect { way: Int, at_least: Cost }

type Search {
  tariffs: [Tariff],
  demands: [List<Way>],
  budget: Budget,
  to_beat: Cost,
  best: List<Int>? = none,
}

fn Search.floor(self, demand: Int, ways: [Int]) -> List<Usage> {
  var floor = copy @demands[demand][ways[0]].usage
  for way in ways[1..] {
    for id, usage in @demands[demand][way].usage { floor[id] = floor[id].in_common(usage) }
  }

  floor
}

// `floor` is that of the way's own demand, and `laid` is all the floors together.
fn Search.extra(self, way: Way, floor: [Usage], laid: [Usage]) -> Extra {
  var whole = Cost { reordered: Int(way.is_reordered) }, own = whole
  for id, usage in way.usage {
    if usage == floor[id] { continue }
    added = Usage { ..usage, own: usage.own - floor[id].own }
    tariff = @tariffs[id]
    before = laid[id].working()
    whole = whole.plus(tariff.cost(laid[id].beside(added).working()).minus(tariff.cost(before)))
    own = own.plus(tariff.least_extra(before, added.own))
  }

  Extra { whole, own }
}

// The prospects of each demand's ways. They're exact once each demand has only one way left.
fn Search.prospects(self, open: Open) -> List<List<Prospect>> {
  floors = List.filled_by(open.size, demand => @floor(demand, open[demand]))
  var laid = List.filled(@tariffs.size, Usage {})
  for floor in floors {
    for id, usage in floor { laid[id] = laid[id].beside(usage) }
  }

  extras = List.filled_by(open.size, demand => {
    open[demand].map(way => @extra(@demands[demand][way], floors[demand], laid))
  })

  least_own = extras.map(ways => ways.map(extra => extra.own).min() else panic("a way is left"))
  var certain = Cost {}
  for id, usage in laid { certain = certain.plus(@tariffs[id].cost(usage.working())) }
  for own in least_own { certain = certain.plus(own) }

  List.filled_by(open.size, demand => {
    others = certain.minus(least_own[demand])
    List.filled_by(open[demand].size, at => {
      Prospect { way: open[demand][at], at_least: others.plus(extras[demand][at].whole) }
    })
  })
}

// Drops the ways that can't beat the best choice, and puts the rest in order of promise. That
// raises the floors, so it goes on until none is dropped. Returns none if a demand has no way left.
fn Search.narrow(edit self, take open: Open) -> List<List<Prospect>>? {
  loop {
    count = open.sum(ways => ways.size)
    @budget.spend(count * (@tariffs.size + 1))
    hopeful = @prospects(open).map(ways => {
      ways.filter(way => way.at_least < @to_beat).sorted_by(way => way.at_least)
    })

    if hopeful.any(ways => ways.is_empty()) { return none }
    if hopeful.sum(ways => ways.size) == count { return hopeful }
    open = hopeful.map(ways => ways.map(prospect => prospect.way))
  }
}

// The demand to settle next is the one that stands to lose most if it can't have its best way.
fn most_pressing(hopeful: [List<Prospect>]) -> Int? {
  demands = List.filled_by(hopeful.size, demand => demand)
  demands.filter(demand => hopeful[demand].size > 1).max_by(demand => hopeful[demand][1].at_least)
}

fn Search.explore(edit self, take open: Open) {
  while @narrow(open) is some(hopeful) {
    open = hopeful.map(ways => ways.map(prospect => prospect.way))
    demand = most_pressing(hopeful) else {
      @best = open.map(ways => ways[0])
      @to_beat = hopeful[0][0].at_least
      return
    }

    var settled = open
    settled[demand] = [open[demand].remove(0)]
    @explore(settled)
  }
}

// Leaves out each way that an earlier one fits within, since that one is never worse.
fn Search.frugal_ways(edit self, demand: Int, hopeful: [Prospect]) -> List<Int> {
  var kept = List<Int>()
  for prospect in hopeful {
    ways = @demands[demand]
    better = kept.find_where(other => ways[other].fits_within(ways[prospect.way]))
    @budget.spend(better else kept.size)
    if better is none { kept.push(prospect.way) }
  }

  kept
}

fn Search.run(edit self) {
  hopeful = @narrow(@demands.map(ways => List.filled_by(ways.size, way => way))) else return
  @explore(List.filled_by(hopeful.size, demand => @frugal_ways(demand, hopeful[demand])))
}

// `ways` has the position of the way for each demand, or is none if nothing beat the given cost. If
// it `is_best`, everything was tried, and nothing else can do better. Otherwise the budget ran out.
pub data WayChoice { ways: List<Int>?, is_best: Bool }

pub fn choose_ways(
  tariffs: [Tariff],
  demands: [List<Way>],
  to_beat: Cost,
  budget: Budget,
) -> WayChoice {
  require not demands.is_empty(), demands.all(ways => not ways.is_empty())

  var search = Search { tariffs, demands, budget, to_beat }
  search.run() catch _ { return WayChoice { ways: search.best, is_best: false } }

  WayChoice { ways: search.best, is_best: true }
}
