fn sparse(rows: [[Int; 4]]) -> Matrix {
  rows.map(row => {
    List.filled_by(4, column => Entry { column, value: row[column] }).filter(e => e.value != 0)
  })
}

test "a number has an inverse just when it shares no factor with the modulus" {
  for number in 0..60 {
    match inverse(number, 60) {
      some(found) => expect found * number % 60 == 1
      none => expect number.gcd(60) != 1
    }
  }
}

test "a solution satisfies its equations" (rows: [[Int; 4]; 4], constants: [Int; 4]) {
  modulus: Modulus = each(7, 101, (1 << 50) - 27)
  matrix = sparse(rows)
  factors = factor(matrix, modulus) else return
  values = factors.solve(constants)
  expect values.all(value => 0 <= value < modulus)
  for row, entries in matrix {
    expect (dot(entries, values) - constants[row]) % modulus == 0
  }
}

test "a modulus is refused only if it spoils a pivot" {
  // The pivots are 2, 7/2, 1 and 1.
  matrix = sparse([[2, -1, 0, 0], [-1, 4, 0, 0], [0, 0, 1, 0], [5, 0, 0, 1]])
  expect factor(matrix, 7) is none and factor(matrix, 10) is none
  factors = factor(matrix, 11) else panic("11 divides no pivot")
  expect factors.solve([0, 7, 3, 9]) == [1, 2, 3, 4]
}
