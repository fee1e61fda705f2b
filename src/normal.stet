// The normal distribution, correctly rounded to 12 decimal places.
//
// A float can't tell which way to round a chance that's very near a half in its last place. So this
// finds a bound on each side of the chance, with more and more bits, until both round the same way.
import big { Integer, Nat }
import ./bands { Chance, Proportion }
import ./fraction { Fraction }

const trillion = 1_000_000_000_000

// The tail beyond this many standard deviations is under 1e-15, so it rounds to 0.
const far = 8

// Returns the chance of a weight that's less than `offset` above the mean. The offset and the
// standard deviation are in the same unit.
pub fn chance_below(offset: i128, spread: i128) -> Chance {
  require spread > 0

  from_mean = if offset.abs() / spread >= far {
    trillion / 2
  } else {
    trillionths_from_mean(Fraction { numerator: squared(offset), denominator: squared(spread) })
  }

  trillionths = trillion / 2 + if offset < 0 { -from_mean } else { from_mean }
  Chance(Proportion.units(trillionths * 1_000_000))
}

fn squared(number: i128) -> Nat { Integer.from_i128(number).magnitude.pow(2) }

data Bounds { low: Nat, high: Nat }

// Returns the chance of being between the mean and z standard deviations above it, to the nearest
// trillionth. That chance is z * odd / √(2π * exp), where
//
//     odd = 1 + z²/3 + z⁴/(3·5) + …
//     exp = 1 + z²/1 + z⁴/(1·2) + …, which is e to the z²
//     π/2 = 1 + 1/3 + (1·2)/(3·5) + …
fn trillionths_from_mean(z_squared: Fraction) -> Int {
  Fraction { numerator, denominator } = z_squared
  var bits: Size = 64
  loop {
    odd = series(bits, n => Fraction {
      numerator,
      denominator: denominator.mul(Nat.from_u64(2 * n + 1)),
    })

    exp = series(bits, n => Fraction { numerator, denominator: denominator.mul(Nat.from_u64(n)) })
    half_pi = series(bits, n => Fraction(n, 2 * n + 1))
    least = rounded(z_squared, odd.low, exp.high, half_pi.high)
    most = rounded(z_squared, odd.high, exp.low, half_pi.low)
    if least == most { return least }
    bits *= 2
  }
}

// Returns z * odd / √(2π * exp), to the nearest trillionth. The three sums' unit cancels out.
fn rounded(z_squared: Fraction, odd: Nat, exp: Nat, half_pi: Nat) -> Int {
  // The root of this quotient is the chance in halves of a trillionth, rounded down.
  top = squared(trillion).mul(z_squared.numerator).mul(odd).mul(odd)
  bottom = z_squared.denominator.mul(exp).mul(half_pi)
  halves = quotient(top, bottom).sqrt().to_u64() else panic("a chance is at most 1")
  (Int(halves) + 1) / 2
}

// Returns bounds on the sum of a series, in units of 2^-bits. Term 0 is 1, and term n is `ratio(n)`
// times the one before it. Once a ratio is under a half, all the later ones have to be.
fn series(bits: Size, ratio: fn(u64) -> Fraction) -> Bounds {
  unit = Nat.from_u64(1)
  var term = Bounds { low: unit.shl(bits), high: unit.shl(bits) }
  var sum = copy term, n: u64 = 0
  loop {
    n += 1
    step = ratio(n)
    term.low = quotient(term.low.mul(step.numerator), step.denominator)
    term.high = quotient(term.high.mul(step.numerator), step.denominator).add(unit)
    sum = Bounds { low: sum.low.add(term.low), high: sum.high.add(term.high) }

    // The terms that are left add up to less than this one.
    if term.high == unit and step.is_less_than(Fraction(1, 2)) {
      return Bounds { low: sum.low, high: sum.high.add(unit) }
    }
  }
}

fn quotient(top: Nat, bottom: Nat) -> Nat {
  (top.div_rem(bottom) else panic("no divisor here is zero")).quotient
}
