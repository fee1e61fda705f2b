import tasks
import ./samples { SmallBand, SmallRule, in_first_band, western_electric }

fn whole_chain(rules: [Rule], band_count: Size) -> Chain {
  build(rules, band_count, Size.max_items()) else panic("there's no limit")
}

// Returns how many readings the chain takes to stop, if it does.
fn chain_stop(chain: Chain, history: [Int]) -> Int? {
  var state = 0
  for at, band in history { state = chain.rows[state][band] else return at + 1 }
  none
}

// The same, by looking back over each rule's window after every reading.
fn plain_stop(rules: [Rule], history: [Int]) -> Int? {
  for length in 1..=history.size {
    for rule in rules {
      recent = history[max(length - rule.window, 0)..length]
      if recent.count(band => rule.bands.has(band)) >= rule.needed { return length }
    }
  }

  none
}

test "two of three remembers nothing, a low reading, or a low one and then another" {
  expect whole_chain([in_first_band(2, 3)], 2).rows == [[1, 0], [none, 2], [none, 0]]
}

test "a rule alone has no more histories than it needs" {
  // That's the number of ways to choose 5 of 10.
  expect whole_chain([in_first_band(6, 10)], 2).rows.size == 252
  expect whole_chain([in_first_band(1, 1 << 60)], 2).rows.size == 1
}

test "the chain stops when the rules do" (drawn: [SmallRule; 3], bands: List<SmallBand>) {
  rules = drawn.map(small => small.rule())
  history = bands.map(band => Int(band))
  for count in 1..=3 {
    chain = whole_chain(rules[..count], 3)
    expected = plain_stop(rules[..count], history)
    expect chain_stop(chain, history) == expected
    expect chain_stop(chain.merged(), history) == expected
  }
}

test "a chain is built whole if it's within the limit, or else not at all" (drawn: [SmallRule; 3]) {
  rules = drawn.map(small => small.rule())
  chain = whole_chain(rules, 3)
  for limit in [0, chain.rows.size / 2, chain.rows.size - 1] {
    expect build(rules, 3, limit) is none
  }

  for limit in [chain.rows.size, chain.rows.size + 1] { expect build(rules, 3, limit) == chain }
}

// The test fails if building the chain takes more than 2 KB for each history that it may have.
fn count_histories(rules: [Rule], max_histories: Size) -> Size? {
  limits = tasks.Limits { memory: 2048 * max_histories }
  tasks.isolated(limits: limits, () => build(rules, 3, max_histories)?.rows.size)
}

test "a long run is built or refused in little memory" {
  expect count_histories([in_first_band(50_000, 50_000)], 50_000) == 50_000
  expect count_histories([in_first_band(50_001, 50_001)], 50_000) is none
}

// The longest histories come where the other rules leave few ways to go on. Those that allow only
// hit, miss, hit, miss are tried each time.
test "no rule makes a state take more than a little memory" (
  drawn: [SmallRule; 3],
  wide: SmallRule,
) {
  alternating = [in_first_band(2, 2), Rule { ..in_first_band(2, 2), bands: [1, 2] }]
  others = drawn.map(small => small.rule())
  for window in [1_000_000 + wide.misses, 2_000_000] {
    endless = Rule { ..wide.rule(), needed: 1_000_000, window }
    for count in 0..=3 { _ = count_histories(others[..count] + [endless], 2000) }
    _ = count_histories(alternating + [endless], 2000)
  }
}

// Counts the histories by keeping each rule's readings back to its oldest hit that still matters.
fn plain_state_count(rules: [Rule]) -> Size {
  start = rules.map(_ => List<Bool>())
  var seen = Set.of([start]), waiting: List<List<List<Bool>>> = [start]
  while waiting.pop() is some(state) {
    for band in 0..3 {
      var next = copy state, stops = false
      for at, rule in rules {
        edit recent = next[at]
        recent.push(rule.bands.has(band))
        while recent.first() == false or recent.count(hit => not hit) > rule.window - rule.needed {
          recent.remove(0)
        }

        if recent.count(hit => hit) >= rule.needed { stops = true }
      }

      if not stops and seen.add(next) { waiting.push(next) }
    }
  }

  seen.size
}

test "each history that matters is counted once" (drawn: [SmallRule; 3]) {
  rules = drawn.map(small => small.rule())
  for count in 1..=3 {
    expect whole_chain(rules[..count], 3).rows.size == plain_state_count(rules[..count])
  }
}

// Champ and Woodall (Technometrics, 1987) give 216 states, counting the stop as one.
test "the four Western Electric rules have 295 histories, which merge into 215" {
  chain = whole_chain(western_electric([1, 2, 3, 4]), 8)
  expect chain.rows.size == 295
  expect chain.merged().rows.size == 215
}

test "a rule that can never fire first is merged away" {
  two_of_three = in_first_band(2, 3)
  three_of_four = in_first_band(3, 4)
  expect whole_chain([two_of_three, three_of_four], 2).merged() == whole_chain([two_of_three], 2)
}

// Searches the pairs of states that the same readings lead to, for one where just one side stops.
fn can_tell_apart(chain: Chain, first: Int, second: Int) -> Bool {
  var seen = Set.of([(first, second)]), waiting: List<(Int, Int)> = [(first, second)]
  while waiting.pop() is some((a, b)) {
    for band in 0..chain.rows[a].size {
      match (chain.rows[a][band], chain.rows[b][band]) {
        (some(x), some(y)) => if seen.add((x, y)) { waiting.push((x, y)) }
        (none, none) => {}
        else => return true
      }
    }
  }

  false
}

test "no two merged states are equivalent" (drawn: [SmallRule; 3]) {
  chain = whole_chain(drawn.map(small => small.rule()), 3).merged()
  for a in 0..chain.rows.size {
    for b in 0..a { expect can_tell_apart(chain, a, b) }
  }
}

// Begins with every state in one class, and splits the classes until their rows agree.
fn plain_classes(rows: [Row]) -> List<Int> {
  var class_of = rows.map(_ => 0)
  loop {
    var numbers = Map<Row, Int>(), split = List<Int>()
    for row in rows {
      count = numbers.size
      split.push(numbers.get_or_insert(row.map(next => next.map(state => class_of[state])), count))
    }

    if split == class_of { return split }
    class_of = split
  }
}

// `merged` would put a wrong class right, but slowly.
test "joining states finds the classes that splitting them does" (drawn: [SmallRule; 4]) {
  rules = drawn.map(small => small.rule())
  for count in 1..=4 {
    rows = whole_chain(rules[..count], 3).rows
    expect equivalent_states(rows) == plain_classes(rows)
  }
}

test "joining and splitting states find the same classes for the Western Electric rules" {
  rows = whole_chain(western_electric([1, 2, 3, 4]), 8).rows
  expect equivalent_states(rows) == plain_classes(rows)
}

test "a chain is merged quickly, however many readings it takes to tell its states apart" {
  far_apart = in_first_band(2, 50_000)
  three_of_them = in_first_band(3, 50_100)
  expect whole_chain([far_apart], 2).merged().rows.size == 50_000
  expect whole_chain([far_apart, three_of_them], 2).merged() == whole_chain([far_apart], 2)
}
