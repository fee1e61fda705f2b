const on_target = Filler { mean: 400, spread: 2 }

fn chance_of(top: Top, scale: ScaleStep?) -> Chance { on_target.chances([top, :open], scale)[0] }

test "a band's chance is the difference between its edges' rounded chances" {
  // The second band's own chance would round to 0.021400233917.
  expect on_target.chances([:below(394), :below(396), :below(400), :up_to(400), :open], none)
    == [0.001349898032, 0.021400233916, 0.477249868052, 0, 0.5]
  expect on_target.chances([:open], none) == [1]
}

test "a scale moves each edge to half way between two of its steps" {
  expect chance_of(:below(396), 1) == chance_of(:below(395.5), none)
  expect chance_of(:up_to(396), 1) == chance_of(:below(396.5), none)
  expect chance_of(:below(396.000000001), 1) == chance_of(:below(396.5), none)
  expect chance_of(:up_to(395.999999999), 1) == chance_of(:below(395.5), none)
  expect chance_of(:below(400), 7) == chance_of(:below(402.5), none)
}

test "a band that holds no multiple of the step has no chance" {
  expect on_target.chances([:up_to(400), :below(401), :open], 1)[1] == 0
}

test "half of the smallest step isn't lost" {
  fine = Filler { mean: 0, spread: 0.000000001 }
  expect fine.chances([:below(0), :up_to(0), :open], 0.000000001)
    == [0.308537538726, 0.382924922548, 0.308537538726]
}

type Tenths = Int where -60 <= it <= 60
type StepTenths = Int where 1 <= it <= 30

fn tenths(count: Int) -> Weight { Weight.units(count * 100_000_000) }

test "a band's chance is the total of the chances of the readings that it admits" (
  mean: Tenths,
  edge: Tenths,
  step: StepTenths,
  is_included: Bool,
) {
  top = if is_included { Top.up_to(tenths(edge)) } else { Top.below(tenths(edge)) }
  var expected = 0.0
  for multiple in -300..=300 {
    if not top.admits(tenths(multiple * step)) { continue }

    // The spread is 20 tenths.
    [from, to] = [-0.5, 0.5].map(half => ((F64(multiple) + half) * F64(step) - F64(mean)) / 20)
      else panic("there are two")
    expected += ((to / F64(2).sqrt()).erf() - (from / F64(2).sqrt()).erf()) / 2
  }

  found = Filler { mean: tenths(mean), spread: 2 }.chances([top, :open], ScaleStep(tenths(step)))[0]
  expect (F64(found.units) / 1e18 - expected).abs() <= 0.51e-12
}

test "any weights give chances that add up to 1" (
  filler: Filler,
  edges: [Weight; 3],
  scale: ScaleStep?,
) {
  tops = Set.of(edges.sorted()).keys().flat_map(edge => [Top.below(edge), Top.up_to(edge)])
  expect filler.chances(tops + [Top.open], scale).sum() == 1
}

test "the largest weights don't overflow" {
  most = Weight.units(Int.max_value())
  least = Weight.units(Int.min_value())
  wide = Filler { mean: most, spread: PositiveWeight(most) }
  expect wide.chances([:below(least), :open], none)[0] == 0.022750131948

  // The cuts are 2.5 spreads under the mean, and half a spread over it.
  expect wide.chances([:below(least), :up_to(most), :open], ScaleStep(most))
    == [0.006209665326, 0.685252795948, 0.308537538726]
}
