// The unit in which losses are counted, and what it's worth in volts and percent.
//
// A core loses 0.0175 × meters × amps ÷ mm² volts, where the amps are watts ÷ the supply's volts. A
// loss counts that in whole numbers, so that sums and comparisons are exact:
//
//   loss = burden × resistance
//   burden = centimeters × hundredths of a watt × the halves of that current that the core carries
//   resistance = 240 ÷ mm²
//
// The 0.0175 and the supply's volts are the same for every core, so they're left out until a loss
// is turned into volts.
import ./gauge { Gauge }
import ./plan { Length, Power }

const centimeters_per_meter = 100
const halves_per_current = 2

// In mm². Every size divides it.
const common_area = 240

// The two cores of a doubled return each carry half of its current. `watts` is in hundredths.
pub fn burden_of(length: Length, watts: Int, is_doubled: Bool) -> i128 {
  halves = if is_doubled { 1 } else { halves_per_current }
  i128(length.units) * watts * halves
}

pub fn resistance_of(gauge: Gauge) -> Int {
  claim result * gauge.area.units == 24_000

  100 * common_area / gauge.area.units
}

data Fraction { numerator: i128, denominator: i128 }

// What a meter of 1 mm² copper loses for each amp, which is 0.0175 V.
const resistivity = Fraction { numerator: 175, denominator: 10_000 }

// This undoes the three scales above. The watts and the supply's volts are both in hundredths, so
// those cancel.
fn volts_per_loss(power: Power) -> Fraction {
  scale = centimeters_per_meter * halves_per_current * common_area
  Fraction {
    numerator: resistivity.numerator,
    denominator: resistivity.denominator * scale * power.volts.units,
  }
}

// A volt is 100 ÷ the supply's volts in percent, or 10,000 ÷ its hundredths of a volt.
fn percent_per_loss(power: Power) -> Fraction {
  volts = volts_per_loss(power)
  Fraction {
    numerator: 10_000 * volts.numerator,
    denominator: power.volts.units * volts.denominator,
  }
}

fn hundredths_rounded_up(loss: i128, per_loss: Fraction) -> i128 {
  (100 * loss * per_loss.numerator + per_loss.denominator - 1) / per_loss.denominator
}

// In hundredths of a volt, rounded up.
pub fn volts_lost(loss: i128, power: Power) -> i128 {
  require loss >= 0

  claim is_at_most_volts(loss, power, result) and not is_at_most_volts(loss, power, result - 1)

  hundredths_rounded_up(loss, volts_per_loss(power))
}

// In hundredths of a percent, rounded up.
pub fn percent_lost(loss: i128, power: Power) -> i128 {
  require loss >= 0

  claim is_at_most_percent(loss, power, result) and not is_at_most_percent(loss, power, result - 1)

  hundredths_rounded_up(loss, percent_per_loss(power))
}

// The largest loss that's within the limit.
pub fn allowed_loss(power: Power) -> i128 {
  claim every loss: i128 {
    (loss <= result) == is_at_most_percent(loss, power, power.allowed_drop.units)
  }

  percent = percent_per_loss(power)
  power.allowed_drop.units * percent.denominator / (100 * percent.numerator)
}

// The volts that are lost are 0.0175 × loss ÷ (48,000 × the supply's hundredths of a volt). These
// two spell out their own numbers, so that a slip in the constants above fails the proofs.
pub spec fn is_at_most_volts(loss: Int, power: Power, hundredths: Int) -> Bool {
  175 * loss * 100 <= hundredths * 10_000 * 48_000 * power.volts.units
}

pub spec fn is_at_most_percent(loss: Int, power: Power, hundredths: Int) -> Bool {
  175 * loss * 1_000_000 <= hundredths * 10_000 * 48_000 * power.volts.units * power.volts.units
}
