// The average number of readings until a stop, counting the one that causes it.
import big { Nat }
import ./bands { Chance }
import ./chain { Chain, describes }
import ./fraction { Fraction, is_less }
import ./lifting
import ./modular { Entry, Matrix }
import ./rules { Rule }

// It's endless if the filler never stops.
pub type Average = finite(Fraction) | endless

pub spec fn is_sooner(a: Average, b: Average) -> Bool {
  match (a, b) {
    (:finite(first), :finite(second)) => is_less(first, second)
    (:finite(_), :endless) => true
    (:endless, _) => false
  }
}

pub proof fn no_sooner_is_transitive(a: Average, b: Average, c: Average) {
  require not is_sooner(a, b), not is_sooner(b, c)

  claim not is_sooner(a, c)
}

pub fn Average.is_sooner_than(self, other: Average) -> Bool {
  claim result == is_sooner(self, other)

  :finite(own) = self else return false
  if other is :finite(theirs) { own.is_less_than(theirs) } else { true }
}

// There's a chance for each band.
pub fn average_readings(rules: [Rule], chain: Chain, chances: [Chance]) -> Average {
  proved require describes(chain.rows, rules, chances.size)
  require chances.sum() == 1

  // A long enough run in one band fires any rule that counts it, whatever came before. So a stop is
  // either impossible, or certain from every state.
  if not rules.any(rule => rule.bands.any(band => chances[band] > 0)) { return :endless }

  odds = smallest_odds(chances)
  total = odds.sum()

  // By the matrix-tree theorem, the determinant is at most the product of the diagonal, and so is
  // each cofactor. Cramer's rule adds up a cofactor for each state.
  size = chain.rows.size
  bound = Nat.from_u64(u64(total)).pow(size).mul(Nat.from_u64(u64(size)))
  :finite(lifting.last_unknown(equations(chain, odds), List.filled(size, total), bound))
}

// Returns the smallest whole numbers that are in proportion to the chances.
fn smallest_odds(chances: [Chance]) -> List<Int> {
  var common = 0
  for chance in chances { common = common.gcd(chance.units) }
  chances.map(chance => chance.units / common)
}

// A state's average is 1 more than the mean of those that it leads to, where a stop's is 0. In
// whole numbers, that's `total * own - sum(odds * next) == total`, and this returns the left sides.
//
// The unknowns are the states in reverse, which puts the start last. It also eliminates the longest
// histories first, and since few states lead to those, the matrix stays sparse.
fn equations(chain: Chain, odds: [Int]) -> Matrix {
  last = chain.rows.size - 1
  var matrix = Matrix()
  for state, row in reverse chain.rows {
    var entries: List<Entry> = [Entry { column: last - state, value: odds.sum() }]
    for band, target in row {
      next = target else continue
      entries.push(Entry { column: last - next, value: -odds[band] })
    }

    matrix.push(entries)
  }

  matrix
}

pub fn Average.rounded_text(self) -> Text {
  if self is :finite(readings) { readings.rounded_text() } else { "never" }
}

pub fn Average.exact_text(self) -> Text {
  if self is :finite(readings) { readings.exact_text() } else { "never" }
}
