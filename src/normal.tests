test "the normal distribution agrees with the published tails, on both sides" {
  tails: List<Chance> = [
    0.5, 0.158655253931, 0.022750131948, 0.001349898032, 0.000031671242, 0.000000286652,
    0.000000000987, 0.000000000001, 0, 0,
  ]
  for sigmas, tail in tails {
    expect chance_below(-3 * sigmas, 3) == tail and chance_below(3 * sigmas, 3) == 1 - tail
  }
}

test "any distance from the mean is taken, however far or near" {
  huge = i128(1) << 100
  expect chance_below(-huge, 1) == 0 and chance_below(huge, 1) == 1
  expect chance_below(-1, huge) == 0.5 and chance_below(1, huge) == 0.5
}

// Each pair is on the two sides of a half in the last place, and is within 1e-35 of it. They were
// worked out separately, to 130 places, by the alternating Taylor series and Machin's formula.
const close_calls: List<(Int, Int, Chance)> = [
  (-6957399228126242265, 975722957185087477, 0),
  (-7108248890470818077, 996878488700110482, 0.000000000001),
  (-5288671688098301572, 757936483549827625, 0.000000000001),
  (-5312123816594711739, 761297483220941533, 0.000000000002),
  (-596179241320907968, 198726413771691487, 0.001349898031),
  (-372049534682276641, 124016511559545401, 0.001349898032),
  (-435803911872378061, 435803911872455414, 0.158655253931),
  (-378478342039256569, 378478342039323747, 0.158655253932),
  (-857958, 684551442017304755, 0.499999999999),
  (-388825, 310237464354174122, 0.5),
  (32359838951581918, 61708251932067563, 0.7),
  (495331169683730907, 944566524400305980, 0.700000000001),
]

test "a chance that's very near a half in its last place is rounded the right way" {
  for (offset, spread, chance) in close_calls {
    expect chance_below(offset, spread) == chance and chance_below(-offset, spread) == 1 - chance
  }
}

type Offset = Int where -9_000_000 <= it <= 9_000_000

test "a normal chance is the nearest trillionth to what floats give, but for their error" (
  offset: Offset,
  stretch: u16,
) {
  spread = 1_000_000 + Int(stretch)
  units = chance_below(offset, spread).units
  float = (-F64(offset) / F64(spread) / F64(2).sqrt()).erfc() / 2
  expect units % 1_000_000 == 0 and (F64(units / 1_000_000) - float * 1e12).abs() <= 0.501
}

test "a series' bounds hold its sum, even with few bits" {
  bits = each(0..70)

  // 1 + 1/3 + 1/9 + … is 3/2, and 1 + 2/5 + 4/25 + … is 5/3.
  (top, bottom) = each((u64(1), u64(3)), (u64(2), u64(5)))
  bounds = series(bits, _ => Fraction(top, bottom))
  sum = Fraction {
    numerator: Nat.from_u64(bottom).shl(bits),
    denominator: Nat.from_u64(bottom - top),
  }

  expect not sum.is_less_than(Fraction { numerator: bounds.low, denominator: Nat.from_u64(1) })
  expect sum.is_less_than(Fraction { numerator: bounds.high, denominator: Nat.from_u64(1) })
}
