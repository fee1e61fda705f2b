import ./samples { in_first_band }

// Returns the memory that `4 of 5` has after readings in these bands, of which 0 is a hit.
fn memory_after(history: [Int]) -> Memory {
  rule = in_first_band(4, 5)
  var memories = Memories(), number = 0, memory = Memory()
  for band in history { number = memories.after(number, step_for(rule, band)) }
  while number != 0 {
    memory.insert(0, memories.links[number].oldest)
    number = memories.links[number].newer
  }

  memory
}

test "a hit is forgotten as soon as it can't be part of a pattern" {
  expect memory_after([0, 1]) == [1]
  expect memory_after([0, 1, 0]) == [0, 1]
  expect memory_after([0, 1, 0, 1]) == [1]
  expect memory_after([0, 1, 1]) == []
}
