// What "the average readings until a stop" means. It's defined from the rules and the bands'
// chances alone, with no chain and no equations, and the averages are proved against it.
part proofs/run_length

import big { power }
import ./bands { Chance }
import ./fraction { Fraction, is_less }
import ./rules { Rule, has_stopped }

// A chance of 1, in a Chance's units.
pub const certain = 1_000_000_000_000_000_000

// A whole number of any size.
pub spec data Whole { value: Int }

// The average number of readings that are taken after this history, if the filler runs until a stop
// but for no more than `count` of them. To keep it whole, it's multiplied by `certain ^ count`.
//
// That's one reading, and then the average after each band, weighted by the band's chance.
pub spec fn capped_average(rules: [Rule], chances: [Chance], history: [Int], count: Int) -> Int {
  decreases count

  if count <= 0 or has_stopped(rules, history) { return 0 }
  power(certain, count) + range_list(0, chances.size).sum(band => {
    chances[band].units * capped_average(rules, chances, history + [band], count - 1)
  })
}

// The capped average is at most `readings`, and is within `slack / count` of it.
pub spec fn is_near(
  readings: Fraction,
  rules: [Rule],
  chances: [Chance],
  count: Int,
  slack: Int,
) -> Bool {
  scale = readings.denominator.value() * power(certain, count)
  shortfall = readings.numerator.value() * power(certain, count)
    - readings.denominator.value() * capped_average(rules, chances, [], count)
  0 <= shortfall and count * shortfall <= slack * scale
}

// As the cap rises, the capped average gets as close as you like to this number of readings.
pub spec fn approaches(readings: Fraction, rules: [Rule], chances: [Chance]) -> Bool {
  opaque
  any slack: Whole {
    every count: Whole {
      if count.value >= 0 { is_near(readings, rules, chances, count.value, slack.value) }
    }
  }
}

// Whatever the cap, the filler is certain to run right up to it.
pub spec fn never_stops(rules: [Rule], chances: [Chance]) -> Bool {
  opaque
  every count: Whole {
    if count.value >= 0 {
      capped_average(rules, chances, [], count.value) == count.value * power(certain, count.value)
    }
  }
}
