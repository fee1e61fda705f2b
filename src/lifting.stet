// Solves integer equations exactly, by Dixon's method.
//
// Eliminating with fractions would fill the matrix with numbers of thousands of digits. So it's
// factored just once, modulo a machine word. Each solution with those factors then gives one more
// digit of the answer, with that modulus as the base, and enough digits determine the fraction.
part proofs/lifting

import big { Nat, is_congruent, power }
import ./fraction { Fraction }
import ./modular { Factors, Matrix, Modulus, dot, factor, left_side }

const largest_prime_modulus = (1 << 50) - 27

// Some of the equations added together, each as often as its row is listed.
pub spec data EquationSum { rows: List<Int>, times: Int }

// Unlike a bare list in an `every`, this holds numbers of any size.
pub spec data Values { items: List<Int> }

pub spec fn sum_at(rows: [Int], numbers: [Int]) -> Int { rows.sum(row => numbers.get(row) else 0) }

pub spec fn EquationSum.total(self, constants: [Int]) -> Int { sum_at(@rows, constants) }

pub spec fn left_sides(matrix: Matrix, rows: [Int], values: [Int]) -> Int {
  rows.sum(row => if 0 <= row < matrix.size { left_side(matrix[row], values) } else { 0 })
}

// The other unknowns cancel out of the sum, and leave the last one, multiplied by `sum.times`.
pub spec fn isolates_last(matrix: Matrix, sum: EquationSum) -> Bool {
  opaque
  (every row in sum.rows { 0 <= row < matrix.size }) and every values: Values {
    if values.items.size == matrix.size and values.items.last() is some(last) {
      left_sides(matrix, sum.rows, values.items) == sum.times * last
    }
  }
}

// If some of the equations add up to `times * last == total`, with both numbers within the bound,
// then the answer is `total / times`.
pub spec fn is_last_unknown(
  answer: Fraction,
  matrix: Matrix,
  constants: [Int],
  bound: Int,
) -> Bool {
  opaque
  every sum: EquationSum {
    if isolates_last(matrix, sum)
        and 0 <= sum.times <= bound
        and 0 <= sum.total(constants) <= bound {
      answer.numerator.value() * sum.times == answer.denominator.value() * sum.total(constants)
    }
  }
}

// Returns the last unknown, in its lowest terms. It has to be positive, with a numerator and a
// denominator of at most `bound`, and eliminating in order mustn't meet a pivot of zero.
pub fn last_unknown(matrix: Matrix, constants: [Int], bound: Nat) -> Fraction {
  require constants.size == matrix.size

  claim is_last_unknown(result, matrix, constants, bound.value())

  factors = factor_with_any_modulus(matrix)
  base = Nat.from_u64(u64(factors.modulus))

  // Only one such fraction fits a residue modulo more than 2 * bound². Two spare digits make it all
  // but impossible for a residue that's wrong to pass for one.
  count = (2 * bound.bit_length() + 1).ceil_div(base.bit_length() - 1) + 2
  proof digits_are_enough(
    bound.value(),
    bound.bit_length(),
    base.value(),
    base.bit_length() - 1,
    count,
  )
  digits = last_digits(matrix, constants, factors, count)
  answer = fraction_of(joined(digits, base), base.pow(count), bound)
    else panic("the solution is within its bound")
  proof digits_give_answer(answer, matrix, constants, bound.value(), digits, base.value())
  answer
}

fn joined(digits: [u64], base: Nat) -> Nat {
  claim result.value() == number_of(digits, base.value())

  var number = Nat.zero()
  for digit in reverse digits { number = number.mul(base).add(Nat.from_u64(digit)) }

  number
}

// A modulus needn't be prime, so long as it shares no factor with a pivot.
fn factor_with_any_modulus(matrix: Matrix) -> Factors {
  claim result.size() == matrix.size

  var modulus: Modulus = largest_prime_modulus
  loop {
    if factor(matrix, modulus) is some(factors) { return factors }
    modulus -= 2
  }
}

// Returns the last unknown's lowest digits, with the lowest first.
fn last_digits(matrix: Matrix, constants: [Int], factors: Factors, count: Size) -> List<u64> {
  proved require constants.size == matrix.size, factors.size() == matrix.size

  claim result.size == count and are_digits(matrix, constants, result, factors.modulus)

  var digits = List<u64>(), left = copy constants
  for done in 0..count {
    invariant digits.size == done and left.size == matrix.size

    // The digits so far account for the constants, apart from what's left for the higher places.
    invariant is_lifted(matrix, constants, digits, factors.modulus, left)

    values = factors.solve(left)
    digit = u64(values[values.size - 1])
    spec before = left
    carry(edit left, matrix, values, factors.modulus)
    proof one_more_digit(matrix, constants, digits, factors.modulus, before, values, digit, left)
    digits.push(digit)
  }

  digits
}

// Takes one digit of each unknown out of what's left of the constants, and moves to the next place.
fn carry(edit left: List<Int>, matrix: Matrix, values: [Int], base: Modulus) {
  proved require left.size == matrix.size

  claim is_carried(matrix, old left, values, base, left)

  for row, entries in matrix {
    excess = left[row] - dot(entries, values)
    carried = excess / base

    // This tests every digit against the equations themselves, whatever the factors hold.
    if carried * base != excess { panic("each digit satisfies the equations") }
    left[row] = Int(carried)
  }
}

// Returns the positive fraction within `bound` that's congruent to `residue`, if there is one. This
// is the extended Euclidean algorithm, stopped halfway. The multipliers alternate in sign.
fn fraction_of(take residue: Nat, take modulus: Nat, bound: Nat) -> Fraction? {
  spec target = (old residue).value()
  spec wrap = (old modulus).value()
  claim if result is some(found) and wrap > 0 { fits(found, target, wrap, bound.value()) }

  var previous = modulus, remainder = residue
  var previous_multiplier = Nat.zero(), multiplier = Nat.from_u64(1), is_positive = true
  spec var previous_wraps = -1
  spec var wraps = 0
  while remainder.compare(bound) > 0 {
    // Each remainder is its signed multiplier times the residue, but for whole moduli.
    spec sign = if is_positive { 1 } else { -1 }

    invariant sign * multiplier.value() * target == remainder.value() + wraps * wrap
    invariant -sign * previous_multiplier.value() * target
      == previous.value() + previous_wraps * wrap

    step = previous.div_rem(remainder) else panic("a number above the bound isn't zero")
    spec next_wraps = previous_wraps - step.quotient.value() * wraps
    spec previous_wraps = wraps
    spec wraps = next_wraps
    next_multiplier = previous_multiplier.add(multiplier.mul(step.quotient))
    previous = replace(edit remainder, step.remainder)
    previous_multiplier = replace(edit multiplier, next_multiplier)
    is_positive = not is_positive
  }

  if not is_positive or multiplier.compare(bound) > 0 { return none }

  Fraction { numerator: remainder, denominator: multiplier }
}
