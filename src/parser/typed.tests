import ../parser { mistake_with }

test "chances have to add up to exactly 1" {
  expect mistake_with("rest", "0.75") == "accepted"
  expect mistake_with("rest", "0.749999999999999999")
    .starts_with("the healthy chances add up to 0.999999999999999999 and not 1.")
  expect mistake_with("drifting 5%", "drifting 4%")
    .starts_with("the drifting chances add up to 0.99 and not 1.")
  expect mistake_with("10%", "100%")
    == "4: the healthy chances so far add up to 1.15, which is over 1"
  expect mistake_with("10%", "rest") == "3: only one healthy chance can be `rest`"
}

test "a chance is never rounded, or out of range" {
  word = each("-0.1", "1.1", "101%", "-1%", "%", "0,1", "1e-19", "1e-17%", "1e300")
  expect mistake_with("10%", word).starts_with("2: {word} isn't a chance")
}
