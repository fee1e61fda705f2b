// Solves sparse linear equations modulo a number that fits in a machine word.

// A product of two residues has 100 bits, so an i128 can add up a whole row of them, and a row
// needs only one division.
pub type Modulus = Int where 2 <= it <= 1 << 50

pub data Entry { column: Size, value: Int }

// A square matrix, as the entries of each row. Entries in the same column add up.
pub type Matrix = List<List<Entry>>

// A matrix as the product of a lower and an upper triangle. Their diagonals aren't among the
// entries: the lower one's is all ones, and the upper one's is kept inverted.
pub type Factors {
  pub readonly modulus: Modulus,
  lower: Matrix = [],
  upper: Matrix = [],
  pivot_inverses: List<Int> = [],
}

pub spec fn Factors.size(self) -> Int { @lower.size }

// Eliminates the unknowns in order. Returns none if a pivot shares a factor with the modulus.
pub fn factor(matrix: Matrix, modulus: Modulus) -> Factors? {
  claim if result is some(found) { found.size() == matrix.size }

  var factors = Factors { modulus }, sums = List.filled(matrix.size, i128(0))
  for diagonal, entries in matrix {
    for entry in entries { sums[entry.column] += entry.value }

    var lower = List<Entry>(), upper = List<Entry>()
    for column in 0..diagonal {
      if sums[column] == 0 { continue }
      value = factors.over_pivot(column, replace(edit sums[column], 0))
      for entry in factors.upper[column] { sums[entry.column] -= i128(value) * entry.value }
      lower.push(Entry { column, value })
    }

    pivot = residue(replace(edit sums[diagonal], 0), modulus)
    for column in diagonal + 1..matrix.size {
      if sums[column] == 0 { continue }
      upper.push(Entry { column, value: residue(replace(edit sums[column], 0), modulus) })
    }

    factors.pivot_inverses.push(try inverse(pivot, modulus))
    factors.lower.push(lower)
    factors.upper.push(upper)
  }

  factors
}

// Returns the residues that the matrix takes to `constants`.
pub fn Factors.solve(self, constants: [Int]) -> List<Int> {
  claim result.size == @size()

  var values = List<Int>()
  for row, entries in @lower {
    values.push(residue(constants[row] - dot(entries, values), @modulus))
  }

  for row in reverse 0..values.size {
    values[row] = @over_pivot(row, values[row] - dot(@upper[row], values))
  }

  values
}

// What an equation's left side comes to, when the unknowns have these values.
pub spec fn left_side(entries: [Entry], values: [Int]) -> Int {
  entries.sum(entry => entry.value * (values.get(entry.column) else 0))
}

pub fn dot(entries: [Entry], values: [Int]) -> i128 {
  claim result == left_side(entries, values)

  entries.sum(entry => i128(entry.value) * values[entry.column])
}

fn Factors.over_pivot(self, row: Size, number: i128) -> Int {
  residue(i128(residue(number, @modulus)) * @pivot_inverses[row], @modulus)
}

fn residue(number: i128, modulus: Modulus) -> Int {
  remainder = Int(number % modulus)
  if remainder < 0 { remainder + modulus } else { remainder }
}

// The extended Euclidean algorithm. Each remainder is its multiplier times `number`, as residues.
fn inverse(number: Int, modulus: Modulus) -> Int? {
  var remainder: Int = modulus, next_remainder = number, multiplier = 0, next_multiplier = 1
  while next_remainder != 0 {
    quotient = remainder / next_remainder
    (remainder, next_remainder) = (next_remainder, remainder % next_remainder)
    (multiplier, next_multiplier) = (next_multiplier, multiplier - quotient * next_multiplier)
  }

  if remainder == 1 { multiplier.floor_mod(modulus) } else { none }
}
