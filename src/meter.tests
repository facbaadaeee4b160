// The electrician of bench.tests checks the Sizes, Drops and Fuse sections. He follows each lit
// fitting's current through the wires that he installed, and does the sums that README.md gives
// under "Voltage drop and sizes". Nothing here uses the program's own code. Numbers are in
// hundredths.
import random
import server/scenarios { CommandResult }
import ./bench { Boat, End, Listing, Wires }

data Stock { label: Text, area: Int, largest_fuse: Int }

const sizes: List<Stock> = [
  Stock { label: "0.75", area: 75, largest_fuse: 600 },
  Stock { label: "1", area: 100, largest_fuse: 800 },
  Stock { label: "1.5", area: 150, largest_fuse: 1200 },
  Stock { label: "2.5", area: 250, largest_fuse: 1700 },
  Stock { label: "4", area: 400, largest_fuse: 2200 },
  Stock { label: "6", area: 600, largest_fuse: 2900 },
  Stock { label: "10", area: 1000, largest_fuse: 4000 },
  Stock { label: "16", area: 1600, largest_fuse: 5400 },
]

fn size_labeled(label: Str) -> Stock {
  sizes.first_where(size => size.label == label) else panic("'{label}' is a size")
}

fn hundredths(word: Str) -> Int {
  (whole, fraction) = word.cut('.')
  "{whole}{(fraction else "").pad_end(2, '0')}".to_int() else panic("'{word}' is a number")
}

// `lengths` and `given` have an item for each cable.
data Ratings {
  volts: Int = 0,
  fuse: Int = 0,
  percent: Int = 0,
  watts: Map<Text, Int> = Map(),
  lengths: List<Int> = [],
  given: List<Stock?> = [],
}

fn read_ratings(plan: Str) -> Ratings {
  var ratings = Ratings {}
  for line in plan.lines() {
    words = line.cut('#').0.words().list()
    match words {
      ["power", volts, "fuse", fuse, ..] => {
        ratings.volts = hundredths(volts)
        ratings.fuse = hundredths(fuse)
        ratings.percent = hundredths(words.get(5) else "3")
      }
      ["watts", lamp, watts] => ratings.watts[lamp] = hundredths(watts)
      ["cable", ..] => {
        at = words.find("length") else panic("a cable has a length")
        ratings.lengths.push(hundredths(words[at + 1]))
        ratings.given.push(words.find("size").map(size_at => size_labeled(words[size_at + 1])))
      }
      else => {}
    }
  }

  ratings
}

// The cores between two ends, each as its cable's position and its own name, or none if the ends
// aren't connected.
fn cores_between(boat: Boat, wires: Wires, from: End, to: End) -> List<(Int, Text)>? {
  var found = Map.of_pairs([(from, List<(Int, Text)>())]), due: List<End> = [from]
  while due.pop() is some(end) {
    for next in wires[end] {
      if found.has(next) { continue }
      var cores = copy found[end]
      if next.box != end.box {
        cable = boat.cables.find_where(cable => end.name.starts_with("{cable.name}:"))
          else panic("only a core leaves its box")
        cores.push((cable, end.name))
      }

      found[next] = cores
      due.push(next)
    }
  }

  try found.get(to)
}

// The cores of a cable that are joined to this one at both ends, and this one too. They share its
// current equally.
fn side_by_side(boat: Boat, wires: Wires, cable: Int, core: Str) -> List<Text> {
  route = boat.cables[cable]
  [near, far] = [route.from, route.to].map(box => {
    Set.of(wires[End { box, name: core }].filter(end => end.box == box).map(end => end.name))
  }) else panic("a cable has two ends")

  near.intersection(far).keys().filter(name => name.starts_with("{route.name}:")).sorted()
}

// A lit fitting. For each core on its way, `loads` has the cable, and twice the watts that the core
// carries, which is a whole number even if it shares them.
data Reading { lamp: Text, box: Text, loads: List<(Int, Int)> }

fn take_readings(boat: Boat, ratings: Ratings, wires: Wires) -> List<Reading> {
  var ways = List<(Text, Text, List<(Int, Text)>)>(), watts = Map<Text, Int>()
  for lamp in boat.lamps {
    for box in lamp.boxes {
      out = cores_between(boat, wires, boat.supply("L"), lamp.fitting(box, "L")) else continue
      back = cores_between(boat, wires, lamp.fitting(box, "N"), boat.supply("N"))
        else panic("a fitting has a return")
      for (cable, core) in out + back {
        sharers = side_by_side(boat, wires, cable, core)
        for sharer in sharers {
          watts.get_or_insert(sharer, 0) += 2 * ratings.watts[lamp.name] / sharers.size
        }
      }

      ways.push((lamp.name, box, out + back))
    }
  }

  ways.map(((lamp, box, cores)) => {
    Reading { lamp, box, loads: cores.map(((cable, core)) => (cable, watts[core])) }
  })
}

// Every area divides this, so a drop is a whole number of parts of a volt.
const common_area = 120_000

fn Ratings.parts_per_volt(self) -> Int { 2 * 10_000 * @volts * common_area }

// 0.0175 × meters × watts ÷ volts ÷ size, for each core.
fn Ratings.drop(self, reading: Reading, fitted: [Stock]) -> Int {
  reading.loads.sum(
    ((cable, watts)) => 175 * @lengths[cable] * watts * (common_area / fitted[cable].area)
  )
}

fn Ratings.is_bright(self, reading: Reading, fitted: [Stock]) -> Bool {
  i128(@drop(reading, fitted)) * 1_000_000 <= i128(@percent) * @volts * @parts_per_volt()
}

fn rounded_up(numerator: i128, denominator: i128) -> Text {
  count = Int(numerator.div_round(denominator, :up) else panic("it fits"))
  "{count / 100}.{(count % 100).zero_pad(2)}"
}

// Returns the size of each cable, and what standard error should say of them.
fn check_sizes(boat: Boat, ratings: Ratings, listing: Listing) -> (List<Stock>, List<Text>) {
  var rows = listing.power_rows[0][1..].filter(row => not row[0].starts_with("There are too many"))
  var fitted = List.filled(boat.cables.size, sizes[0]), thin = List<Text>(), unknown = List<Text>()
  for at, cable in boat.cables {
    if listing.needs(at).is_empty() { continue }
    row = rows.remove(0)
    fitted[at] = ratings.given[at] else size_labeled(row[1])
    is_thin = ratings.fuse > fitted[at].largest_fuse
    if ratings.given[at] is none {
      said = if cable.cores is none { "chosen" } else { "CHECK: size not given" }
      expect row == [cable.name, fitted[at].label, said] and fitted[at].area >= 150 and not is_thin
      if cable.cores is not none { unknown.push(cable.name) }
    } else {
      expect row == [cable.name, fitted[at].label, if is_thin { "TOO THIN" } else { "ok" }]
    }

    if is_thin { thin.push(cable.name) }
  }

  expect rows == []
  var complaints = List<Text>()
  if not thin.is_empty() { complaints.push("too thin for the fuse: {thin.join(", ")}") }
  if not unknown.is_empty() { complaints.push("size not given for {unknown.join(", ")}") }
  (fitted, complaints)
}

// Returns the lamps that are too dim. Each lamp is on in `readings`.
fn check_drops(
  ratings: Ratings,
  listing: Listing,
  readings: [Reading],
  fitted: [Stock],
) -> List<Text> {
  var dim = List<Text>(), rows = List<List<Text>>()
  for reading in readings {
    drop = i128(ratings.drop(reading, fitted))
    is_bright = ratings.is_bright(reading, fitted)
    rows.push([
      reading.lamp,
      reading.box,
      rounded_up(100 * drop, ratings.parts_per_volt()),
      rounded_up(1_000_000 * drop, i128(ratings.parts_per_volt()) * ratings.volts),
      if is_bright { "ok" } else { "TOO DIM" },
    ])
    if not is_bright { dim.push_unique(reading.lamp) }
  }

  expect listing.power_rows[1][1..] == rows
  dim
}

// Returns whether it's overloaded.
fn check_fuse(boat: Boat, ratings: Ratings, listing: Listing) -> Bool {
  watts = boat.lamps.sum(lamp => ratings.watts[lamp.name] * lamp.boxes.size)
  is_overloaded = 100 * watts > ratings.fuse * ratings.volts
  (load, fuse) = (rounded_up(100 * watts, ratings.volts), rounded_up(ratings.fuse, 1))
  said = if is_overloaded { "OVERLOADED" } else { "ok" }
  expect listing.power_rows[2] == [["load {load} A, fuse {fuse} A: {said}"]]
  is_overloaded
}

// The positions of the cables whose size was chosen.
fn chosen_cables(ratings: Ratings, listing: Listing) -> List<Int> {
  List
    .filled_by(ratings.given.size, at => at)
    .filter(at => ratings.given[at] is none and not listing.needs(at).is_empty())
}

fn Ratings.choices(self) -> List<Stock> {
  sizes.filter(size => size.area >= 150 and @fuse <= size.largest_fuse)
}

// Each fitting that could be bright is, and wouldn't be with any one cable a size smaller. With few
// cables, he also tries every choice.
fn check_choice(ratings: Ratings, listing: Listing, readings: [Reading], fitted: [Stock]) {
  chosen = chosen_cables(ratings, listing)
  var thickest = copy fitted
  for at in chosen { thickest[at] = size_labeled("16") }
  curable = readings.filter(reading => ratings.is_bright(reading, thickest))
  expect curable.all(reading => ratings.is_bright(reading, fitted))

  choices = ratings.choices()
  for at in chosen {
    var thinner = copy fitted
    thinner[at] = choices.last_where(size => size.area < fitted[at].area) else continue
    expect curable.any(reading => not ratings.is_bright(reading, thinner))
  }

  if chosen.size > 5 { return }

  // They're in order of the first size that differs, and `min_by` takes the first of a tie.
  var trials = List.filled(1, copy fitted)
  for at in chosen {
    trials = trials.flat_map(trial => choices.map(size => {
      var next = copy trial
      next[at] = size
      next
    }))
  }

  bright = trials.filter(trial => curable.all(reading => ratings.is_bright(reading, trial)))
  conductors = List.filled_by(fitted.size, at => listing.needs(at).size)
  best =
    bright.min_by(trial => chosen.sum(at => ratings.lengths[at] * trial[at].area * conductors[at]))
  expect best == copy fitted
}

// However the switches stand, no lit fitting loses more than the list says.
fn try_switches(boat: Boat, ratings: Ratings, listing: Listing, wires: Wires, fitted: [Stock]) {
  var rng = random.new(wires.size)
  for _ in 0..6 {
    flipped = Set.of(listing.kinds.keys().filter(_ => rng.chance(0.5)))
    for reading in take_readings(boat, ratings, bench.switched(boat, listing, wires, flipped)) {
      row = listing.power_rows[1][1..].first_where(
        row => row[0] == reading.lamp and row[1] == reading.box
      ) else panic("each fitting is listed")
      expect 100 * i128(ratings.drop(reading, fitted))
        <= i128(hundredths(row[2])) * ratings.parts_per_volt()
      expect ratings.is_bright(reading, fitted) or row[4] == "TOO DIM"
    }
  }
}

pub fn wire_and_measure(plan: Str, ran: CommandResult) {
  boat = bench.read_boat(plan)
  ratings = read_ratings(plan)
  listing = bench.read_listing(ran.stdout, boat)
  wires = bench.install(boat, listing)
  all_on = Set.of(boat.lamps.map(lamp => lamp.switches[0]))
  readings = take_readings(boat, ratings, bench.switched(boat, listing, wires, all_on))
  expect readings.size == boat.lamps.sum(lamp => lamp.boxes.size)

  (fitted, size_complaints) = check_sizes(boat, ratings, listing)
  var complaints = size_complaints
  dim = check_drops(ratings, listing, readings, fitted)
  if not dim.is_empty() { complaints.push("too dim: {dim.join(", ")}") }
  if check_fuse(boat, ratings, listing) { complaints.push("the fuse is overloaded") }
  check_choice(ratings, listing, readings, fitted)
  bench.check_flags(boat, listing, ran, complaints)
  try_switches(boat, ratings, listing, wires, fitted)
}
