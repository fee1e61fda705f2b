// The part of a history that still matters to a rule.
//
// A *hit* is a reading that the rule counts, and a *miss* is any other. A pattern of K in N has
// room for N - K misses, so once more than that have followed a hit, it can't be part of one. A
// memory lists the hits that still can, with the newest first, and holds for each the number of
// misses since. The rule fires when it remembers K hits.
import ./rules { History, Rule, completes, completes_any, hits }

part proofs/memory

pub type Memory = List<Int>

// The memory tells whether the last `count + misses` readings have `count` hits, for any number of
// misses that a pattern has room for.
pub spec fn summarizes(rule: Rule, memory: [Int], history: [Int]) -> Bool {
  opaque
  room = rule.window - rule.needed
  (every i in 0..memory.size, j in i..memory.size { 0 <= memory[i] <= memory[j] <= room })
    and every count: Int, misses: Int {
      if count >= 1 and 0 <= misses <= room { agrees(rule, memory, history, count, misses) }
    }
}

pub spec fn agrees(rule: Rule, memory: [Int], history: [Int], count: Int, misses: Int) -> Bool {
  (hits(rule, history, count + misses) >= count)
    == (1 <= count <= memory.size and memory[count - 1] <= misses)
}

// `next` is the rule's memory after a reading in this band.
pub spec fn is_next(rule: Rule, memory: [Int], band: Int, next: [Int]) -> Bool {
  if rule.bands.has(band) { return next == [0] + memory }
  room = rule.window - rule.needed
  next.size <= memory.size
    and (every at in 0..next.size { memory[at] < room and next[at] == memory[at] + 1 })
    and (next.size == memory.size or memory[next.size] >= room)
}

// Returns the rule's memory after one more reading.
pub fn remember(rule: Rule, memory: [Int], band: Int) -> Memory {
  claim is_next(rule, memory, band, result)

  var next = Memory()
  if rule.counts(band) {
    next.push(0)
    next.extend(memory)
    return next
  }

  for misses in memory {
    if misses >= rule.window - rule.needed { break }
    next.push(misses + 1)
  }

  next
}

pub spec fn all_summarize(rules: [Rule], memories: [Memory], history: [Int]) -> Bool {
  opaque
  memories.size == rules.size
    and every at in 0..rules.size { summarizes(rules[at], memories[at], history) }
}

// After any history that has these memories, a reading in this band completes a pattern.
pub spec fn stops_on(rules: [Rule], memories: [Memory], band: Int) -> Bool {
  opaque
  every history: History {
    if all_summarize(rules, memories, history.bands) {
      completes_any(rules, history.bands + [band])
    }
  }
}

// After any such history, the reading completes none, and leaves the memories `next`.
pub spec fn leads_to(rules: [Rule], memories: [Memory], band: Int, next: [Memory]) -> Bool {
  opaque
  every history: History {
    if all_summarize(rules, memories, history.bands) {
      all_summarize(rules, next, history.bands + [band])
        and not completes_any(rules, history.bands + [band])
    }
  }
}

// Returns each rule's memory after one more reading, or none if that reading stops the filler.
pub fn advance(rules: [Rule], memories: [Memory], band: Int) -> List<Memory>? {
  claim if result is some(after) {
    leads_to(rules, memories, band, after)
  } else {
    stops_on(rules, memories, band)
  }

  var next = List<Memory>()
  for at, rule in rules {
    memory = remember(rule, memories[at], band)
    if memory.size >= rule.needed {
      proof a_full_memory_stops(rules, memories, band, at, memory)
      return none
    }

    next.push(memory)
  }

  proof short_memories_lead_on(rules, memories, band, next)
  next
}

test "a hit is forgotten as soon as it can't be part of a pattern" {
  rule = Rule { name: "", needed: 4, window: 5, bands: [0] }
  expect remember(rule, [1], 0) == [0, 1]
  expect remember(rule, [0, 1], 1) == [1]
  expect remember(rule, [1], 1) == []
}
