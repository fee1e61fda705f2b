// Why a rule's memory is enough to tell when it fires.
part of memory

proof fn hits_after_one_more(rule: Rule, history: [Int], band: Int, window: Int) {
  require window >= 1

  claim hits(rule, history + [band], window)
    == hits(rule, history, window - 1) + if rule.bands.has(band) { 1 } else { 0 }
}

pub proof fn nothing_is_remembered_at_first(rules: [Rule], memories: [Memory]) {
  require memories.size == rules.size, every memory in memories { memory.is_empty() }

  claim all_summarize(rules, memories, [])
}

proof fn next_agrees(
  rule: Rule,
  memory: [Int],
  history: [Int],
  band: Int,
  next: [Int],
  count: Int,
  misses: Int,
) {
  require summarizes(rule, memory, history), is_next(rule, memory, band, next)
  require 1 <= count <= Int.max_value(), 0 <= misses <= rule.window - rule.needed

  claim agrees(rule, next, history + [band], count, misses)

  hits_after_one_more(rule, history, band, count + misses)
  if rule.bands.has(band) {
    prove count == 1 or agrees(rule, memory, history, count - 1, misses)
  } else {
    // A miss uses up some of the room that the earlier readings had.
    prove misses == 0 or agrees(rule, memory, history, count, misses - 1)
  }
}

proof fn next_summarizes(rule: Rule, memory: [Int], history: [Int], band: Int, next: [Int]) {
  require summarizes(rule, memory, history), is_next(rule, memory, band, next)

  claim summarizes(rule, next, history + [band])
  claim completes(rule, history + [band]) == (next.size >= rule.needed)

  prove every count: Int, misses: Int {
    if count >= 1 and 0 <= misses <= rule.window - rule.needed {
      agrees(rule, next, history + [band], count, misses)
    }
  } by {
    next_agrees(rule, memory, history, band, next, count, misses)
  }

  next_agrees(rule, memory, history, band, next, rule.needed, rule.window - rule.needed)
}

proof fn a_full_memory_stops(rules: [Rule], memories: [Memory], band: Int, at: Int, next: [Int]) {
  require 0 <= at < rules.size, at < memories.size
  require is_next(rules[at], memories[at], band, next), next.size >= rules[at].needed

  claim stops_on(rules, memories, band)

  prove every history: History {
    if all_summarize(rules, memories, history.bands) {
      completes_any(rules, history.bands + [band])
    }
  } by {
    next_summarizes(rules[at], memories[at], history.bands, band, next)
  }
}

proof fn short_memories_lead_on(rules: [Rule], memories: [Memory], band: Int, next: [Memory]) {
  require next.size == rules.size, rules.size <= memories.size
  require every i in 0..rules.size {
    is_next(rules[i], memories[i], band, next[i]) and next[i].size < rules[i].needed
  }

  claim leads_to(rules, memories, band, next)

  prove every history: History {
    if all_summarize(rules, memories, history.bands) {
      all_summarize(rules, next, history.bands + [band])
        and not completes_any(rules, history.bands + [band])
    }
  } by {
    prove every i in 0..rules.size {
      summarizes(rules[i], next[i], history.bands + [band])
        and not completes(rules[i], history.bands + [band])
    } by {
      next_summarizes(rules[i], memories[i], history.bands, band, next[i])
    }
  }
}
