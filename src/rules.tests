test "two of three fires on two low readings with at most one between them" {
  rule = Rule { name: "two_low", needed: 2, window: 3, bands: [0, 1] }
  expect rule.fires([2, 0, 2, 1])
  expect rule.fires([2, 1, 1])
  expect not rule.fires([0, 2, 2, 0])
  expect not rule.fires([0]) and not rule.fires([])
}

test "a rule doesn't wait for its window to fill" {
  expect Rule { name: "two_low", needed: 2, window: 3, bands: [0] }.fires([0, 0])
}
