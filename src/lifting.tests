import ./modular { Entry }

type Positive = Int where it >= 1

const any_int = Nat.from_u64(1 << 63)

test "one equation gives its fraction in lowest terms" (times: Positive, equals: Positive) {
  common = times.gcd(equals)
  expect last_unknown([[Entry { column: 0, value: times }]], [equals], any_int)
    == Fraction(u64(equals / common), u64(times / common))
}

test "a pivot that the first modulus divides gets another modulus" {
  pivot = largest_prime_modulus * 6
  expect last_unknown([[Entry { column: 0, value: pivot }]], [4], any_int)
    == Fraction(2, u64(pivot / 2))
}

test "an answer can be far longer than a word" {
  // Each unknown is 7/3 of the one before it.
  var matrix: Matrix = [[Entry { column: 0, value: 3 }]], constants: List<Int> = [7]
  for row in 1..500 {
    matrix.push([Entry { column: row - 1, value: -7 }, Entry { column: row, value: 3 }])
    constants.push(0)
  }

  numerator = Nat.from_u64(7).pow(500)
  expect last_unknown(matrix, constants, numerator)
    == Fraction { numerator, denominator: Nat.from_u64(3).pow(500) }
}

test "a residue that no small positive fraction has is refused" {
  modulus = Nat.from_u64(101)
  bound = Nat.from_u64(3)
  expect fraction_of(Nat.from_u64(68), modulus, bound) == Fraction(2, 3)
  expect fraction_of(Nat.from_u64(33), modulus, bound) is none  // That's -2/3.
  expect fraction_of(Nat.from_u64(76), modulus, bound) is none  // That's 1/4.
}
