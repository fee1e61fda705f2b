fn drift(numerator: u64, denominator: u64, share: u64) -> Weighted {
  Weighted { average: :finite(Fraction(numerator, denominator)), share: Nat.from_u64(share) }
}

test "Overall is weighted by the shares, and is in its lowest terms" {
  expect overall_of([drift(22, 7, 5)]).exact_text() == "22/7"
  expect overall_of([drift(10, 1, 1), drift(2, 1, 3)]).exact_text() == "4"
  expect overall_of([drift(3, 2, 2), drift(7, 6, 2), drift(5, 4, 4)]).exact_text() == "31/24"
}

test "one drift that's never caught makes Overall `never`, however rare that drift is" {
  var drifts: List<Weighted> = [drift(2, 1, 1_000_000), drift(3, 1, 1_000_000)]
  drifts.insert(each(0..=2), Weighted { average: :endless, share: Nat.from_u64(1) })
  expect overall_of(drifts) is :endless
}

type Small = Int where 1 <= it <= 10
data SmallDrift { numerator: u16, denominator: Small, share: Small }
type SmallDrifts = List<SmallDrift> where 2 <= it.size <= 12

test "Overall agrees with adding the averages up over one denominator" (drawn: SmallDrifts) {
  // Every number from 1 to 10 divides 2,520.
  top = drawn.sum(small => small.share * small.numerator * (2520 / small.denominator))
  bottom = 2520 * drawn.sum(small => small.share)
  common = top.gcd(bottom)
  drifts = drawn.map(small => drift(small.numerator, u64(small.denominator), u64(small.share)))
  expect overall_of(drifts) == :finite(Fraction(u64(top / common), u64(bottom / common)))
}
