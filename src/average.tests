import big { Integer }
import ./bands { Proportion }
import ./chain { build }
import ./samples { SmallRule, in_first_band, western_electric }

fn average_of(rules: [Rule], chances: [Chance]) -> Average {
  chain = build(rules, chances.size, Size.max_items()) else panic("there's no limit")
  average_readings(rules, chain.merged(), chances)
}

test "a coin takes 2 tosses for a head, 6 for two in a row, and 14/3 for two of three" {
  expect average_of([in_first_band(1, 1)], [0.5, 0.5]).exact_text() == "2"
  expect average_of([in_first_band(2, 2)], [0.5, 0.5]).exact_text() == "6"
  expect average_of([in_first_band(2, 3)], [0.5, 0.5]).exact_text() == "14/3"
}

test "rules that always fire together stop no sooner than one of them" {
  rule = in_first_band(2, 3)
  expect average_of([rule, rule], [0.1, 0.9]) == average_of([rule], [0.1, 0.9])
}

test "a certain band stops at once, and an impossible one never does" {
  expect average_of([in_first_band(3, 5)], [1, 0]).exact_text() == "3"
  expect average_of([in_first_band(3, 5)], [0, 1]) is :endless
}

test "the smallest chance loses no digit" {
  // That's 1/p + 1/p² + 1/p³.
  expect average_of([in_first_band(3, 3)], [0.000000000000000001, 0.999999999999999999])
      .exact_text()
    == "1000000000000000001000000000000000001000000000000000000"
}

// Normal weights in bands one sigma wide, with the mean on target and then one sigma above it.
const on_target: List<Chance> = [
  0.001349898032, 0.021400233916, 0.135905121983, 0.341344746069, 0.341344746069, 0.135905121983,
  0.021400233916, 0.001349898032,
]

const shifted: List<Chance> = [
  0.000031671242, 0.001318226790, 0.021400233916, 0.135905121983, 0.341344746069, 0.341344746069,
  0.135905121983, 0.022750131948,
]

fn run_lengths(numbers: [Int]) -> Text {
  rules = western_electric(numbers)
  "{average_of(rules, on_target).rounded_text()} {average_of(rules, shifted).rounded_text()}"
}

test "the averages agree with those that Champ and Woodall published in 1987" {
  expect run_lengths([1]) == "370.40 43.89"
  expect run_lengths([1, 2]) == "225.44 20.01"
  expect run_lengths([1, 3]) == "166.05 12.66"
  expect run_lengths([1, 4]) == "152.73 14.58"
  expect run_lengths([1, 2, 3, 4]) == "91.75 9.22"
}

// The model has an equation for every list of up to three recent bands that can arise, and forgets
// and merges nothing else. Each row ends with its constant, and the start's row is the first.
fn plain_equations(rules: [Rule], tenths: [Int]) -> List<List<Integer>> {
  var histories: List<List<Int>> = [[]], steps = List<(Int, Int, Int)>(), from = 0
  while from < histories.size {
    for band, chance in tenths {
      longer = histories[from] + [band]
      fires = rules.any(rule => {
        longer.last_items(rule.window).count(each => rule.bands.has(each)) >= rule.needed
      })

      if fires or chance == 0 { continue }
      recent = copy longer.last_items(3)
      histories.push_unique(recent)
      steps.push((from, histories.find(recent) else panic("it was just added"), chance))
    }

    from += 1
  }

  size = histories.size
  var rows = List.filled_by(size, own => {
    List.filled_by(size + 1, at => if at == own or at == size { 10 } else { 0 })
  })

  for (row, column, chance) in steps { rows[row][column] -= chance }
  rows.map(row => row.map(value => Integer.from_int(value)))
}

// Bareiss's elimination, from the last unknown to the first. A zero pivot means that there's no
// stop.
fn plain_average(take rows: List<List<Integer>>) -> Average {
  size = rows.size
  var divisor = Integer.from_int(1)
  for last in reverse 0..size {
    pivot = copy rows[last]
    if pivot[last].is_zero() { return :endless }
    for edit row in rows[..last] {
      for at in 0..=size {
        if last <= at < size { continue }
        scaled = row[at].mul(pivot[last]).sub(row[last].mul(pivot[at]))
        row[at] = (scaled.div_rem_floor(divisor) else panic("no pivot was zero")).quotient
      }
    }

    divisor = pivot[last]
  }

  :finite(Fraction { numerator: rows[0][size].magnitude, denominator: rows[0][0].magnitude })
}

type Tenths = Int where 0 <= it <= 10
type ShortRule = SmallRule where it.needed + it.misses <= 4

test "an average agrees exactly with a plain model's" (
  first: ShortRule,
  second: ShortRule,
  a: Tenths,
  b: Tenths,
) {
  tenths = [min(a, b), (a - b).abs(), 10 - max(a, b)]
  chances = tenths.map(
    count => Chance.of(Proportion.units(count * 100_000_000_000_000_000))
      else panic("it's at most 1")
  )
  rules = [first.rule(), second.rule()]
  match (average_of(rules, chances), plain_average(plain_equations(rules, tenths))) {
    (:finite(found), :finite(expected)) => {
      expect found.numerator.mul(expected.denominator) == expected.numerator.mul(found.denominator)
      expect found.numerator.gcd(found.denominator) == Nat.from_u64(1)
    }
    (found, expected) => expect found == expected
  }
}

// The rest of this file is a second model, for chains that are too large for the first. Its states
// say which readings in each rule's window were hits, and it solves them modulo one prime.
const prime = (1 << 61) - 1

fn product(a: Int, b: Int) -> Int { Int(i128(a) * b % prime) }

fn reciprocal(number: Int) -> Int {
  var power = 1
  for bit in reverse 0..61 {
    power = product(power, power)
    if (((prime - 2) >> bit) & 1) == 1 { power = product(power, number) }
  }

  power
}

// A state's average is `readings`, plus a share of the average of each state that it leads to.
data Step { readings: Int = 1, shares: Map<Int, Int> = Map() }

fn Step.add_share(edit self, state: Int, share: Int) {
  edit total = @shares.get_or_insert(state, 0)
  total = (total + share) % prime
}

fn window_steps(rules: [Rule], chances: [Chance]) -> List<Step> {
  unit = reciprocal(1_000_000_000_000_000_000)
  var states: List<List<Int>> = [rules.map(_ => 0)], steps = List<Step>()
  var numbers = Map.of_pairs([(states[0], 0)])
  while steps.size < states.size {
    var step = Step {}
    for band, chance in chances {
      var next = List<Int>(), fires = false
      for at, rule in rules {
        bits = 2 * states[steps.size][at] + if rule.bands.has(band) { 1 } else { 0 }
        if u64(bits).count_ones() >= rule.needed { fires = true }
        next.push(bits % (1 << (rule.window - 1)))
      }

      if fires or chance == 0 { continue }
      number = numbers.get_or_insert(next, states.size)
      if number == states.size { states.push(next) }
      step.add_share(number, product(chance.units, unit))
    }

    steps.push(step)
  }

  steps
}

// Substitutes each state into the ones before it. Returns none if a state only leads to itself.
fn average_residue(take steps: List<Step>) -> Int? {
  loop {
    var last = steps.pop() else panic("there's a start")
    leaving = (prime + 1 - (last.shares.swap_remove(steps.size) else 0)) % prime
    if leaving == 0 { return none }
    visits = reciprocal(leaving)
    if steps.is_empty() { return product(last.readings, visits) }
    state = steps.size
    for edit step in steps {
      weight = product(step.shares.swap_remove(state) else continue, visits)
      step.readings = (step.readings + product(weight, last.readings)) % prime
      for next, share in last.shares { step.add_share(next, product(weight, share)) }
    }
  }
}

fn residue_of(number: Nat) -> Int {
  division = number.div_rem(Nat.from_u64(prime)) else panic("the prime isn't zero")
  Int(division.remainder.to_u64() else panic("it's below the prime"))
}

fn check_against_windows(rules: [Rule], chances: [Chance]) {
  expected = average_residue(window_steps(rules, chances))
  match average_of(rules, chances) {
    :finite(found) => {
      expect expected is some(residue)
        and product(residue, residue_of(found.denominator)) == residue_of(found.numerator)
      expect found.numerator.gcd(found.denominator) == Nat.from_u64(1)
    }
    :endless => expect expected is none
  }
}

type UpToSeven = Int where 1 <= it <= 7

// The smaller number is how many are needed, and the larger is the window.
data WideRule { a: UpToSeven, b: UpToSeven, counts: [Bool; 5] }

type WideRules = List<WideRule>
  where 1 <= it.size <= 4 and it.sum(rule => max(rule.a, rule.b)) <= 14

test "an average agrees exactly with a model of windows, for chances with 18 places" (
  drawn: WideRules,
  cuts: [Chance; 4],
) {
  edges: List<Chance> = [Chance(0)] + cuts.sorted() + [Chance(1)]
  chances = List.filled_by(5, at => Chance.of(edges[at + 1] - edges[at]) else panic("they rise"))
  rules = drawn.map(rule => {
    bands = [0, 1, 2, 3, 4].filter(band => rule.counts[band])
    Rule { name: "", needed: min(rule.a, rule.b), window: max(rule.a, rule.b), bands }
  })

  check_against_windows(rules, chances)
}

test "the averages of Western Electric rules and wide windows agree with a model of windows" {
  check_against_windows(western_electric([1, each(2, 3, 4)]), each(on_target, shifted))
  check_against_windows(
    [in_first_band(each(2, 5, 8), 9)],
    [0.123456789012345678, 0.876543210987654322],
  )
}

test "an average is `never` just when no band that a rule counts can occur" {
  rules = [
    Rule { name: "", needed: 2, window: 3, bands: [0, 2] },
    Rule { ..in_first_band(3, 3), bands: [3] },
  ]
  for band in 0..5 {
    var chances: List<Chance> = [0, 0.999999999999999999, 0, 0, 0]
    chances[band] = if band == 1 { 1 } else { 0.000000000000000001 }
    expect (average_of(rules, chances) is :endless) == (band == 1 or band == 4)
    check_against_windows(rules, chances)
  }
}
