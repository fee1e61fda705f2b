import ../parser { bare_plan, described_with, mistake_in, mistake_with, sample }

test "typed chances and a healthy, drift or scale line are refused where they first meet" {
  added = each("healthy: mean 400 spread 2", "drift light: mean 398 spread 2", "scale 1")
  lines = sample.lines()
  for at in 0..=lines.size {
    typed = if at <= 1 { 3 } else { 2 }
    expect mistake_in((lines[..at] + [added] + lines[at..]).join("\n"))
      .starts_with("{max(at + 1, typed)}: typed chances, as on line {typed}, can't be mixed")
  }

  expect described_with("402", "402 healthy 1 drifting 1").starts_with("6: typed chances")
}

test "a line's own mistake is named before its clash with the other kind of filler" {
  expect mistake_with("limit 20.5", "scale 0") == "9: a scale has to be above 0, and 0 isn't"
  expect mistake_with("limit 20.5", "drift overall:") == "9: a drift can't be named overall"
  expect mistake_with("limit 20.5", "healthy: mean 400").starts_with("9: a healthy filler is")
  expect described_with("402", "402 healthy 1 drifting 2").starts_with("6: 2 isn't a chance")
  expect described_with("402", "402 healthy 1").starts_with("6: a band ends with")
}

test "a band needs chances, unless the fillers are described" {
  ending = "a band ends with `healthy CHANCE drifting CHANCE`"
  expect mistake_with("398.5", "398.5 #") == "2: {ending}, as on line 3"
  expect mistake_with("402", "402 #") == "3: {ending}, as on line 2"
  expect mistake_in(bare_plan) == "1: {ending}, unless the plan has `healthy` and `drift` lines"
}
