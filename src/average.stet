// The average number of readings until a stop, counting the one that causes it.
part proofs/average

import big { Nat, power }
import ./bands { Chance }
import ./chain { Chain, Row, describes, in_bands, is_complete, state_after }
import ./fraction { Fraction, is_less }
import ./lifting { EquationSum, Values, is_last_unknown, isolates_last, left_sides }
import ./modular { Entry, Matrix, left_side }
import ./proofs/paths { slack, taken, tour_is_limit }
import ./proofs/tour {
  Tour, fall, falls, is_tour, onward, position_count, there_is_a_tour, value_at,
}
import ./rules { History, Rule, has_stopped, hits }
import ./run_length {
  Whole, approaches, capped_average, certain, is_near, limit_has_stops, limit_is_least, never_stops,
}

// It's endless if the filler never stops.
pub type Average = finite(Fraction) | endless

pub spec fn is_sooner(a: Average, b: Average) -> Bool {
  match (a, b) {
    (:finite(first), :finite(second)) => is_less(first, second)
    (:finite(_), :endless) => true
    (:endless, _) => false
  }
}

pub proof fn no_sooner_is_transitive(a: Average, b: Average, c: Average) {
  require not is_sooner(a, b), not is_sooner(b, c)

  claim not is_sooner(a, c)
}

pub fn Average.is_sooner_than(self, other: Average) -> Bool {
  claim result == is_sooner(self, other)

  :finite(own) = self else return false
  if other is :finite(theirs) { own.is_less_than(theirs) } else { true }
}

// This is exactly the rules' average, for a filler that has these chances.
pub spec fn is_average(average: Average, rules: [Rule], chances: [Chance]) -> Bool {
  match average {
    :finite(readings) => approaches(readings, rules, chances)
    :endless => never_stops(rules, chances)
  }
}

// That leaves no room for an answer that's only close, or for a wrong `never`.
pub proof fn there_is_only_one_average(a: Average, b: Average, rules: [Rule], chances: [Chance]) {
  require is_average(a, rules, chances), is_average(b, rules, chances)

  claim not is_sooner(a, b)

  if a is :finite(first) {
    if b is :finite(second) {
      limit_is_least(first, second, rules, chances)
    } else {
      limit_has_stops(first, rules, chances)
    }
  }
}

// There's a chance for each band.
pub fn average_readings(rules: [Rule], chain: Chain, chances: [Chance]) -> Average {
  proved require describes(chain.rows, rules, chances.size)
  require chances.sum() == 1

  claim is_average(result, rules, chances)

  // A long enough run in one band fires any rule that counts it, whatever came before. So a stop is
  // either impossible, or certain from every state.
  if not rules.any(rule => rule.bands.any(band => chances[band] > 0)) {
    proof unseen_rules_never_stop(rules, chances)
    return :endless
  }

  odds = smallest_odds(chances)
  total = odds.sum()

  // proofs/tour.stet shows why the average's numerator and denominator are within this bound.
  size = chain.rows.size
  bound = Nat.from_u64(u64(total)).pow(size).mul(Nat.from_u64(u64(size)))
  matrix = equations(chain, odds)
  constants = List.filled(size, total)
  readings = lifting.last_unknown(matrix, constants, bound)
  prove every unit: Int {
    if are_odds(odds, chances, unit) { approaches(readings, rules, chances) }
  } by {
    solution_is_approached(readings, matrix, constants, chain.rows, odds, unit, rules, chances)
  }

  :finite(readings)
}

// Returns the smallest whole numbers that are in proportion to the chances.
fn smallest_odds(chances: [Chance]) -> List<Int> {
  proved require chances.sum() == 1

  claim any unit: Int { are_odds(result, chances, unit) }

  var common = 0
  for at, chance in chances {
    invariant common >= 0 and every done in chances[..at] { is_multiple(done.units, common) }

    common = common.gcd(chance.units)
  }

  odds = chances.map(chance => chance.units / common)
  prove are_odds(odds, chances, common)
  odds
}

// A state's average is 1 more than the mean of those that it leads to, where a stop's is 0. In
// whole numbers, that's `total * own - sum(odds * next) == total`, and this returns the left sides.
//
// The unknowns are the states in reverse, which puts the start last. It also eliminates the longest
// histories first, and since few states lead to those, the matrix stays sparse.
fn equations(chain: Chain, odds: [Int]) -> Matrix {
  proved require is_complete(chain.rows, odds.size)

  claim are_equations(result, chain.rows, odds)

  size = chain.rows.size
  var matrix = Matrix()
  for state, row in reverse chain.rows {
    invariant matrix.size == size - state and every done in state..size {
      is_equation(matrix[size - 1 - done], size, done, chain.rows[done], odds)
    }

    matrix.push(equation(size, state, row, odds))
  }

  matrix
}

fn equation(size: Size, state: Size, row: [Int?], odds: [Int]) -> List<Entry> {
  proved require state < size,
    every target in row {
      if target is some(next) { 0 <= next < size }
    }

  claim is_equation(result, size, state, row, odds)

  last = size - 1
  var entries: List<Entry> = [Entry { column: last - state, value: odds.sum() }]
  for band, target in row {
    invariant is_equation(entries, size, state, row[..band], odds)

    next = target else continue
    entries.push(Entry { column: last - next, value: -odds[band] })
  }

  entries
}

pub fn Average.rounded_text(self) -> Text {
  if self is :finite(readings) { readings.rounded_text() } else { "never" }
}

pub fn Average.exact_text(self) -> Text {
  if self is :finite(readings) { readings.exact_text() } else { "never" }
}
