// Why enough digits, each of which satisfies the equations, determine the exact fraction.
part of lifting

// The number that has these digits, with the lowest first.
spec fn number_of(digits: [u64], base: Int) -> Int {
  lowest = digits.first() else return 0
  lowest + base * number_of(digits[1..], base)
}

proof fn number_with_higher_digit(digits: [u64], digit: u64, base: Int) {
  claim number_of(digits + [digit], base)
    == number_of(digits, base) + power(base, digits.size) * digit

  if not digits.is_empty() { number_with_higher_digit(digits[1..], digit, base) }
}

// Whichever equations isolate the last unknown, the digits account for their constants, apart from
// what's `left` at the next digit's place.
spec fn is_lifted(matrix: Matrix, constants: [Int], digits: [u64], base: Int, left: [Int]) -> Bool {
  opaque
  every sum: EquationSum {
    if isolates_last(matrix, sum) {
      sum.times * number_of(digits, base) + power(base, digits.size) * sum.total(left)
        == sum.total(constants)
    }
  }
}

spec fn is_carried(matrix: Matrix, left: [Int], values: [Int], base: Int, carried: [Int]) -> Bool {
  left.size == matrix.size and carried.size == matrix.size and every row in 0..matrix.size {
    left[row] == left_side(matrix[row], values) + base * carried[row]
  }
}

proof fn carries_add_up(
  matrix: Matrix,
  left: [Int],
  values: [Int],
  base: Int,
  carried: [Int],
  rows: [Int],
) {
  require is_carried(matrix, left, values, base, carried)
  require every row in rows { 0 <= row < matrix.size }

  claim sum_at(rows, left) == left_sides(matrix, rows, values) + base * sum_at(rows, carried)

  if not rows.is_empty() {
    carries_add_up(matrix, left, values, base, carried, rows[..rows.size - 1])
  }
}

proof fn one_more_digit(
  matrix: Matrix,
  constants: [Int],
  digits: [u64],
  base: Int,
  left: [Int],
  values: [Int],
  digit: u64,
  carried: [Int],
) {
  require is_lifted(matrix, constants, digits, base, left)
  require is_carried(matrix, left, values, base, carried)
  require values.size == matrix.size, values.last() == Int(digit)

  claim is_lifted(matrix, constants, digits + [digit], base, carried)

  number_with_higher_digit(digits, digit, base)
  place = power(base, digits.size)
  prove every sum: EquationSum {
    if isolates_last(matrix, sum) {
      sum.times * number_of(digits + [digit], base) + base * place * sum.total(carried)
        == sum.total(constants)
    }
  } by {
    carries_add_up(matrix, left, values, base, carried, sum.rows)
  }
}

// This many digits in this base can hold any product of two numbers that are within the bound.
proof fn digits_are_enough(bound: Int, bound_bits: Int, base: Int, base_bits: Int, count: Int) {
  require 0 <= bound < power(2, bound_bits), power(2, base_bits) <= base
  require bound_bits >= 0, base_bits >= 0, count >= 0, 2 * bound_bits <= base_bits * count

  claim bound * bound < power(base, count)

  power_of_base(base, base_bits, count)
  big.power_of_two_is_monotonic(2 * bound_bits, base_bits * count)
  big.exponents_add(2, bound_bits, bound_bits)
}

proof fn power_of_base(base: Int, bits: Int, count: Int) {
  require bits >= 0, count >= 0, power(2, bits) <= base

  claim power(2, bits * count) <= power(base, count)

  if count > 0 {
    power_of_base(base, bits, count - 1)
    big.exponents_add(2, bits, bits * (count - 1))
  }
}

// Two fractions within the bound that have the same residue are equal. One is p/q, and one a/b.
proof fn only_one_fraction_fits(
  p: Int,
  q: Int,
  a: Int,
  b: Int,
  residue: Int,
  modulus: Int,
  bound: Int,
  rest: Int,
) {
  require 0 <= p <= bound, 0 <= q <= bound, 0 <= a <= bound, 0 <= b <= bound
  require bound * bound < modulus
  require is_congruent(q * residue, p, modulus), b * residue + modulus * rest == a

  claim p * b == q * a

  big.difference_is_multiple(q * residue, p, modulus)
  wraps = (q * residue - p) / modulus

  // The products differ by a multiple of the modulus, and both are below it.
  prove q * a - p * b == (wraps * b + rest * q) * modulus
  scaling_keeps_order(wraps * b + rest * q, 0, modulus)
}

// The same, with what's left forgotten: these are the lowest digits of the last unknown.
spec fn are_digits(matrix: Matrix, constants: [Int], digits: [u64], base: Int) -> Bool {
  any left: Values { is_lifted(matrix, constants, digits, base, left.items) }
}

spec fn fits(fraction: Fraction, residue: Int, modulus: Int, bound: Int) -> Bool {
  fraction.numerator.value() <= bound
    and fraction.denominator.value() <= bound
    and is_congruent(fraction.denominator.value() * residue, fraction.numerator.value(), modulus)
}

proof fn digits_give_answer(
  answer: Fraction,
  matrix: Matrix,
  constants: [Int],
  bound: Int,
  digits: [u64],
  base: Int,
) {
  spec residue = number_of(digits, base)
  spec modulus = power(base, digits.size)

  require are_digits(matrix, constants, digits, base)
  require fits(answer, residue, modulus, bound), bound * bound < modulus

  claim is_last_unknown(answer, matrix, constants, bound)

  p = answer.numerator.value()
  q = answer.denominator.value()
  prove every left: Values, sum: EquationSum {
    if is_lifted(matrix, constants, digits, base, left.items)
        and isolates_last(matrix, sum)
        and 0 <= sum.times <= bound
        and 0 <= sum.total(constants) <= bound {
      p * sum.times == q * sum.total(constants)
    }
  } by {
    only_one_fraction_fits(
      p,
      q,
      sum.total(constants),
      sum.times,
      residue,
      modulus,
      bound,
      sum.total(left.items),
    )
  }
}
