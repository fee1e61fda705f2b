// The false alarm limit: the least that a healthy filler may average until a stop.
import ./average { Average }
import ./fraction { Fraction }
import ./timing { Interval }

// A number as a plan's limit gives it.
pub type Amount = Decimal(9)

pub type LimitInReadings = Amount where it >= 1
pub type Hours = Amount where 0 < it <= 1_000_000

// Hours are kept as they're written, since their readings needn't be a decimal: 1 hour at 7 minutes
// is 60/7.
pub type Limit = readings(LimitInReadings) | hours(Hours, Interval)

const one: Amount = 1

pub fn as_fraction(amount: Amount) -> Fraction {
  require amount >= 0

  Fraction(u64(amount.units), u64(one.units))
}

pub fn Limit.in_readings(self) -> Fraction {
  claim if self is :readings(count) {
    result.numerator.value() == count.units and result.denominator.value() == 1_000_000_000
  }

  claim if self is :hours(hours, interval) {
    result.numerator.value() == hours.units * 60
      and result.denominator.value() == 1_000_000_000 * interval
  }

  match self {
    :readings(count) => as_fraction(count)
    :hours(hours, interval) => Fraction(u64(hours.units * 60), u64(one.units * interval))
  }
}

// The hours are at least one interval long.
pub spec fn covers(hours: Hours, interval: Interval) -> Bool {
  hours.units * 60 >= 1_000_000_000 * interval
}

// The filler runs for at least these hours on average, if each reading stands for one interval.
pub spec fn lasts(average: Average, interval: Interval, hours: Hours) -> Bool {
  :finite(readings) = average else return true
  readings.numerator.value() * interval * 1_000_000_000
    >= hours.units * 60 * readings.denominator.value()
}

// Returns none if the hours are shorter than one interval.
pub fn Limit.of_hours(hours: Hours, interval: Interval) -> Limit? {
  claim match result {
    some(limit) => limit == :hours(hours, interval) and covers(hours, interval)
    none => not covers(hours, interval)
  }

  limit = Limit.hours(hours, interval)
  if limit.in_readings().is_less_than(Fraction(1, 1)) { none } else { limit }
}
