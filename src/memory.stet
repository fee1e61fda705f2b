// The part of a history that still matters to a rule.
//
// A *hit* is a reading that the rule counts, and a *miss* is any other. A pattern of K in N has
// room for N - K misses, so once more than that have followed a hit, it can't be part of one. A
// memory lists the hits that still can, with the newest first, and holds for each the number of
// misses since. The rule fires when it remembers K hits.
import ./rules { Rule }

pub type Memory = List<Int>

// Returns the rule's memory after one more reading.
pub fn remember(rule: Rule, memory: [Int], band: Int) -> Memory {
  var next = Memory()
  if rule.counts(band) {
    next.push(0)
    next.extend(memory)
    return next
  }

  for misses in memory {
    if misses >= rule.window - rule.needed { break }
    next.push(misses + 1)
  }

  next
}

// Returns each rule's memory after one more reading, or none if that reading stops the filler.
pub fn advance(rules: [Rule], memories: [Memory], band: Int) -> List<Memory>? {
  var next = List<Memory>()
  for at, rule in rules {
    memory = remember(rule, memories[at], band)
    if memory.size >= rule.needed { return none }
    next.push(memory)
  }

  next
}

test "a hit is forgotten as soon as it can't be part of a pattern" {
  rule = Rule { name: "", needed: 4, window: 5, bands: [0] }
  expect remember(rule, [1], 0) == [0, 1]
  expect remember(rule, [0, 1], 1) == [1]
  expect remember(rule, [1], 1) == []
}
