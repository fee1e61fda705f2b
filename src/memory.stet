// The part of a history that still matters to a rule.
//
// A *hit* is a reading that the rule counts, and a *miss* is any other. A pattern of K in N has
// room for N - K misses, so once more than that have followed a hit, it can't be part of one. A
// memory lists the hits that still can, with the newest first, and holds for each the number of
// misses since. The rule fires when it remembers K hits.
import ./rules { History, Rule, completes, completes_any, hits }

part proofs/memory

pub type Memory = List<Int>

// The memory tells whether the last `count + misses` readings have `count` hits, for any number of
// misses that a pattern has room for.
pub spec fn summarizes(rule: Rule, memory: [Int], history: [Int]) -> Bool {
  opaque
  room = rule.window - rule.needed
  (every i in 0..memory.size, j in i..memory.size { 0 <= memory[i] <= memory[j] <= room })
    and every count: Int, misses: Int {
      if count >= 1 and 0 <= misses <= room { agrees(rule, memory, history, count, misses) }
    }
}

pub spec fn agrees(rule: Rule, memory: [Int], history: [Int], count: Int, misses: Int) -> Bool {
  (hits(rule, history, count + misses) >= count)
    == (1 <= count <= memory.size and memory[count - 1] <= misses)
}

// What a reading means to a rule: whether it's a hit, and how many misses a pattern has room for.
data Step { is_hit: Bool, room: Int }

fn step_for(rule: Rule, band: Int) -> Step {
  Step { is_hit: rule.counts(band), room: rule.window - rule.needed }
}

// `next` is the memory after this step.
spec fn follows(memory: [Int], step: Step, next: [Int]) -> Bool {
  if step.is_hit { return next == [0] + memory }
  next.size <= memory.size
    and (every at in 0..next.size { memory[at] < step.room and next[at] == memory[at] + 1 })
    and (next.size == memory.size or memory[next.size] >= step.room)
}

// `next` is the rule's memory after a reading in this band.
spec fn is_next(rule: Rule, memory: [Int], band: Int, next: [Int]) -> Bool {
  follows(memory, step_for(rule, band), next)
}

// A memory of `size` hits: the misses since the oldest, and the number of the memory of the others.
data Link { size: Int, oldest: Int, newer: Int }

// The memories that have arisen, by number, where 0 is the empty one. Each is stored as a link to a
// shorter one, since as lists, those of `50000 in a row` would have over a billion items.
pub type Memories {
  links: List<Link> = [Link { size: 0, oldest: 0, newer: 0 }],
  known_steps: Map<(Int, Step), Int> = Map(),
  pub readonly lists: ProofOnly<List<Memory>> = proof_only([[]]),
}
  claim @links.size == @lists.size and @lists.size > 0 and @lists[0].is_empty()
  claim every number in 1..@links.size { is_linked(@lists, number, @links[number]) }
  claim @links[0].size == 0 and @links[0].oldest == 0
  claim every key, next in @known_steps {
    0 <= key.0 < @lists.size
      and 0 <= next < @lists.size
      and follows(@lists[key.0], key.1, @lists[next])
  }

spec fn is_linked(lists: [Memory], number: Int, link: Link) -> Bool {
  0 <= link.newer < number < lists.size
    and lists[number] == lists[link.newer] + [link.oldest]
    and lists[number].size == link.size
    and every misses in lists[number] { 0 <= misses <= link.oldest }
}

pub fn Memories.new() -> Memories { Memories {} }

// Returns the number of the memory after one more step. A rule's memory never gets two numbers, as
// only one memory and step lead to it without forgetting a hit.
fn Memories.after(edit self, number: Int, step: Step) -> Int {
  require 0 <= number < @links.size

  claim (old @lists).is_prefix_of(@lists)
  claim 0 <= result < @lists.size and follows(@lists[number], step, @lists[result])

  if @known_steps.get((number, step)) is some(known) { return known }
  if number == 0 and not step.is_hit { return 0 }

  // A breadth-first search has already taken this step from the shorter memory, so this isn't deep.
  link = @links[number]
  newer = if number == 0 { 0 } else { @after(link.newer, step) }
  next = if step.is_hit {
    @add(newer, link.oldest)
  } else if link.oldest < step.room {
    @add(newer, link.oldest + 1)
  } else {
    newer
  }

  @known_steps[(number, step)] = next
  next
}

fn Memories.add(edit self, newer: Int, oldest: Int) -> Int {
  proved require 0 <= newer < @lists.size and oldest >= 0
  proved require every misses in @lists[newer] { misses <= oldest }

  claim result == old @lists.size and @lists == old @lists + [(old @lists)[newer] + [oldest]]

  @links.push(Link { size: @links[newer].size + 1, oldest, newer })
  @lists = proof_only(@lists + [@lists[newer] + [oldest]])
  @links.size - 1
}

pub spec fn are_known(lists: [Memory], numbers: [Int]) -> Bool {
  every number in numbers { 0 <= number < lists.size }
}

// The memories that have these numbers.
pub spec fn recall(lists: [Memory], numbers: [Int]) -> List<Memory> {
  numbers.map(number => lists.get(number) else [])
}

pub spec fn all_summarize(rules: [Rule], memories: [Memory], history: [Int]) -> Bool {
  opaque
  memories.size == rules.size
    and every at in 0..rules.size { summarizes(rules[at], memories[at], history) }
}

// After any history that has these memories, a reading in this band completes a pattern.
pub spec fn stops_on(rules: [Rule], memories: [Memory], band: Int) -> Bool {
  opaque
  every history: History {
    if all_summarize(rules, memories, history.bands) {
      completes_any(rules, history.bands + [band])
    }
  }
}

// After any such history, the reading completes none, and leaves the memories `next`.
pub spec fn leads_to(rules: [Rule], memories: [Memory], band: Int, next: [Memory]) -> Bool {
  opaque
  every history: History {
    if all_summarize(rules, memories, history.bands) {
      all_summarize(rules, next, history.bands + [band])
        and not completes_any(rules, history.bands + [band])
    }
  }
}

// Returns the number of each rule's memory after one more reading, or none if that reading stops
// the filler.
pub fn Memories.advance(edit self, rules: [Rule], numbers: [Int], band: Int) -> List<Int>? {
  proved require are_known(@lists, numbers)

  claim (old @lists).is_prefix_of(@lists)
  claim if result is some(after) {
    are_known(@lists, after)
      and leads_to(rules, recall(old @lists, numbers), band, recall(@lists, after))
  } else {
    stops_on(rules, recall(old @lists, numbers), band)
  }

  spec memories = recall(@lists, numbers)
  var next = List<Int>()
  for at, rule in rules {
    invariant (old @lists).is_prefix_of(@lists)
      and next.size == at
      and at <= numbers.size
      and are_known(@lists, next)
    invariant every i in 0..at {
      is_next(rules[i], memories[i], band, @lists[next[i]])
        and @lists[next[i]].size < rules[i].needed
    }

    number = @after(numbers[at], step_for(rule, band))
    if @links[number].size >= rule.needed {
      proof a_full_memory_stops(rules, memories, band, at, @lists[number])
      return none
    }

    next.push(number)
  }

  proof short_memories_lead_on(rules, memories, band, recall(@lists, next))
  next
}
