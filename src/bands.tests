fn ending_at(top: Top) -> Band { Band { name: "", top } }

test "a weight on an edge belongs to the side that the plan says" {
  bands = [ending_at(:below(398)), ending_at(:up_to(402)), ending_at(:open)]
  expect band_of(bands, -5) == 0
  expect band_of(bands, 397.999999999) == 0
  expect band_of(bands, 398) == 1
  expect band_of(bands, 402) == 1
  expect band_of(bands, 402.000000001) == 2
}

test "bands have to rise, and one may hold a single weight" {
  expect Top.below(400).is_under(:up_to(400))
  expect not Top.up_to(400).is_under(:below(400))
  expect not Top.below(400).is_under(:below(400))
  expect not Top.up_to(400).is_under(:up_to(400))
  expect not Top.below(400).is_under(:up_to(399))
  expect Top.up_to(400).is_under(:below(401)) and Top.up_to(400).is_under(:up_to(401))
  expect Top.up_to(400).is_under(:open) and not Top.open.is_under(:open)
}
