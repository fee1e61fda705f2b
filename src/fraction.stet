// Fractions of any size that aren't negative.
import big { Integer, Nat }

pub data Fraction { numerator: Nat, denominator: Nat } where not denominator.is_zero()

pub fn Fraction.new(numerator: u64, denominator: u64) -> Fraction {
  Fraction { numerator: Nat.from_u64(numerator), denominator: Nat.from_u64(denominator) }
}

pub spec fn is_less(a: Fraction, b: Fraction) -> Bool {
  a.numerator.value() * b.denominator.value() < b.numerator.value() * a.denominator.value()
}

pub fn Fraction.is_less_than(self, other: Fraction) -> Bool {
  claim result == is_less(self, other)

  @numerator.mul(other.denominator).compare(other.numerator.mul(@denominator)) < 0
}

pub fn Fraction.times(self, factor: u64) -> Fraction {
  Fraction { numerator: @numerator.mul(Nat.from_u64(factor)), denominator: @denominator }
}

pub fn Fraction.in_lowest_terms(self) -> Fraction {
  claim result.numerator.value() * @denominator.value()
    == @numerator.value() * result.denominator.value()

  common = @numerator.gcd(@denominator)
  Fraction { numerator: divided(@numerator, common), denominator: divided(@denominator, common) }
}

fn divided(number: Nat, factor: Nat) -> Nat {
  claim result.value() * factor.value() == number.value()

  division = number.div_rem(factor) else panic("a factor isn't zero")
  if not division.remainder.is_zero() { panic("a factor leaves no remainder") }
  division.quotient
}

fn Fraction.hundredths(self) -> Integer {
  // It's the nearest, and a half is rounded up.
  spec error = result.value() * @denominator.value() - 100 * @numerator.value()
  claim -@denominator.value() < 2 * error <= @denominator.value()

  @numerator.to_integer().mul_int(100).div_rounded(@denominator.to_integer(), :half_up)
    else panic("a denominator isn't zero")
}

// Returns the number that `rounded_text` prints.
pub fn Fraction.rounded(self) -> Fraction {
  Fraction { numerator: @hundredths().magnitude, denominator: Nat.from_u64(100) }
}

// Returns the number to the nearest hundredth, as in 1,234.50.
pub fn Fraction.rounded_text(self) -> Text {
  digits = @hundredths().decimal().pad_start(3, '0')
  point = digits.size - 2
  "{digits[..point]}.{digits[point..]}".with_commas()
}

pub fn Fraction.exact_text(self) -> Text {
  if @denominator.to_u64() == 1 { "{@numerator}" } else { "{@numerator}/{@denominator}" }
}

expect Fraction(2, 3).is_less_than(Fraction(3, 4))
expect not Fraction(2, 4).is_less_than(Fraction(1, 2))
expect Fraction(12, 18).in_lowest_terms() == Fraction(2, 3)
expect Fraction(1, 3).rounded_text() == "0.33"
expect Fraction(1005, 1000).rounded_text() == "1.01"
expect Fraction(999_999_999, 1000).rounded_text() == "1,000,000.00"
expect Fraction(7, 2).exact_text() == "7/2" and Fraction(7, 1).exact_text() == "7"

test "the rounded text reads back as the nearest hundredth" (numerator: u32, denominator: u32) {
  if denominator == 0 { return }
  (whole, some(places)) =
    Fraction(numerator, denominator).rounded_text().cut('.') else panic("there's a point")
  hundredths = (200 * Int(numerator) + denominator) / (2 * Int(denominator))
  expect whole == (hundredths / 100).with_commas() and places == (hundredths % 100).zero_pad(2)
}
