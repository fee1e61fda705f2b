test "only the first reading that's off the scale is a miss" {
  var watch = ScaleWatch(0.5)
  expect watch.first_miss(-1.5) is none and watch.first_miss(0) is none
  expect watch.first_miss(-0.25) == 0.5
  expect watch.first_miss(0.1) is none
}

test "no reading is a miss if there's no scale" (reading: Weight) {
  var watch = ScaleWatch(none)
  expect watch.first_miss(reading) is none
}
