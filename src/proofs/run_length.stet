// Why the definition of the average allows just one answer.
part of run_length

spec fn stays_near(readings: Fraction, rules: [Rule], chances: [Chance], slack: Int) -> Bool {
  every count: Whole {
    if count.value >= 0 { is_near(readings, rules, chances, count.value, slack) }
  }
}

// With a cap that's above the limit, a filler that never stops would pass it.
pub proof fn limit_has_stops(readings: Fraction, rules: [Rule], chances: [Chance]) {
  require approaches(readings, rules, chances)

  claim not never_stops(rules, chances)

  count = Whole { value: readings.numerator.value() + 1 }
  ways = power(certain, count.value)
  prove readings.denominator.value() * capped_average(rules, chances, [], count.value)
    <= readings.numerator.value() * ways
  mul_monotonic(1, readings.denominator.value(), count.value * ways)
  prove capped_average(rules, chances, [], count.value) != count.value * ways
}

// With a high enough cap, the average would pass any number that's less than the limit.
pub proof fn limit_is_least(lower: Fraction, limit: Fraction, rules: [Rule], chances: [Chance]) {
  require approaches(lower, rules, chances), approaches(limit, rules, chances)

  claim not is_less(lower, limit)

  prove every slack: Whole {
    if stays_near(limit, rules, chances, slack.value) { not is_less(lower, limit) }
  } by {
    q = limit.denominator.value()
    b = lower.denominator.value()
    count = Whole { value: max(slack.value * q * b + 1, 0) }
    ways = power(certain, count.value)
    capped = capped_average(rules, chances, [], count.value)
    prove b * capped <= lower.numerator.value() * ways
    gap_is_closed(
      lower.numerator.value(),
      b,
      limit.numerator.value(),
      q,
      capped,
      ways,
      count.value,
      slack.value,
    )
  }
}

// If capped / ways is at most a / b, and is very near p / q, then a / b isn't below p / q.
proof fn gap_is_closed(
  a: Int,
  b: Int,
  p: Int,
  q: Int,
  capped: Int,
  ways: Int,
  count: Int,
  slack: Int,
) {
  require b >= 1, q >= 1, ways >= 1, count >= 0, count > slack * q * b
  require b * capped <= a * ways, count * (p * ways - q * capped) <= slack * (q * ways)

  claim a * q >= p * b

  if a * q < p * b { mul_monotonic(b * capped, a * ways, q) }
}
