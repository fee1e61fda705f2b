import ./samples { SmallBand, SmallRule, western_electric }

// Returns how many readings the chain takes to stop, if it does.
fn chain_stop(chain: Chain, history: [Int]) -> Int? {
  var state = 0
  for at, band in history { state = chain.rows[state][band] else return at + 1 }
  none
}

// The same, by looking back over each rule's window after every reading.
fn plain_stop(rules: [Rule], history: [Int]) -> Int? {
  for length in 1..=history.size {
    for rule in rules {
      recent = history[max(length - rule.window, 0)..length]
      if recent.count(band => rule.bands.has(band)) >= rule.needed { return length }
    }
  }

  none
}

test "two of three remembers nothing, a low reading, or a low one and then another" {
  rule = Rule { name: "", needed: 2, window: 3, bands: [0] }
  expect build([rule], 2).rows == [[1, 0], [none, 2], [none, 0]]
}

test "a rule alone has no more histories than it needs" {
  // That's the number of ways to choose 5 of 10.
  expect build([Rule { name: "", needed: 6, window: 10, bands: [0] }], 2).rows.size == 252
  expect build([Rule { name: "", needed: 1, window: 1 << 60, bands: [0] }], 2).rows.size == 1
}

test "the chain stops when the rules do" (drawn: [SmallRule; 3], bands: List<SmallBand>) {
  rules = drawn.map(small => small.rule())
  history = bands.map(band => Int(band))
  for count in 1..=3 {
    chain = build(rules[..count], 3)
    expect chain_stop(chain, history) == plain_stop(rules[..count], history)
  }
}

test "the four Western Electric rules have 295 histories" {
  expect build(western_electric([1, 2, 3, 4]), 8).rows.size == 295
}
