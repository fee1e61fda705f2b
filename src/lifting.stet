// Solves integer equations exactly, by Dixon's method.
//
// Eliminating with fractions would fill the matrix with numbers of thousands of digits. So it's
// factored just once, modulo a machine word. Each solution with those factors then gives one more
// digit of the answer, with that modulus as the base, and enough digits determine the fraction.
import big { Nat }
import ./fraction { Fraction }
import ./modular { Factors, Matrix, Modulus, dot, factor }

const largest_prime_modulus = (1 << 50) - 27

// Returns the last unknown, in its lowest terms. It has to be positive, with a numerator and a
// denominator of at most `bound`, and eliminating in order mustn't meet a pivot of zero.
pub fn last_unknown(matrix: Matrix, constants: [Int], bound: Nat) -> Fraction {
  factors = factor_with_any_modulus(matrix)
  base = Nat.from_u64(u64(factors.modulus))

  // Only one such fraction fits a residue modulo more than 2 * bound². Two spare digits make it all
  // but impossible for a residue that's wrong to pass for one.
  count = (2 * bound.bit_length() + 1).ceil_div(base.bit_length() - 1) + 2
  var residue = Nat.zero()
  for digit in reverse last_digits(matrix, constants, factors, count) {
    residue = residue.mul(base).add(Nat.from_u64(digit))
  }

  fraction_of(residue, base.pow(count), bound) else panic("the solution is within its bound")
}

// A modulus needn't be prime, so long as it shares no factor with a pivot.
fn factor_with_any_modulus(matrix: Matrix) -> Factors {
  var modulus: Modulus = largest_prime_modulus
  loop {
    if factor(matrix, modulus) is some(factors) { return factors }
    modulus -= 2
  }
}

// Returns the last unknown's lowest digits, with the lowest first.
fn last_digits(matrix: Matrix, constants: [Int], factors: Factors, count: Size) -> List<u64> {
  var digits = List<u64>(), left = copy constants
  for _ in 0..count {
    values = factors.solve(left)
    for row, entries in matrix {
      excess = left[row] - dot(entries, values)
      carry = excess / factors.modulus

      // This tests every digit against the equations themselves, whatever the factors hold.
      if carry * factors.modulus != excess { panic("each digit satisfies the equations") }
      left[row] = Int(carry)
    }

    digits.push(u64(values[values.size - 1]))
  }

  digits
}

// Returns the positive fraction within `bound` that's congruent to `residue`, if there is one. This
// is the extended Euclidean algorithm, stopped halfway. The multipliers alternate in sign.
fn fraction_of(take residue: Nat, take modulus: Nat, bound: Nat) -> Fraction? {
  var previous = modulus, remainder = residue
  var previous_multiplier = Nat.zero(), multiplier = Nat.from_u64(1), is_positive = true
  while remainder.compare(bound) > 0 {
    step = previous.div_rem(remainder) else panic("a number above the bound isn't zero")
    next_multiplier = previous_multiplier.add(multiplier.mul(step.quotient))
    previous = replace(edit remainder, step.remainder)
    previous_multiplier = replace(edit multiplier, next_multiplier)
    is_positive = not is_positive
  }

  if not is_positive or multiplier.compare(bound) > 0 { return none }
  Fraction { numerator: remainder, denominator: multiplier }
}
