// The chain of the recent histories that matter to a rule set. It depends only on the rules, so a
// healthy and a drifting filler share one.
part proofs/chain

import ./memory {
  Memories, Memory, all_summarize, are_known, leads_to, nothing_is_remembered_at_first, recall,
  stops_on,
}
import ./numbering { Numbering }
import ./rules { History, Rule, completes_any, has_stopped }

// For each band, the state that a reading in it leads to, or none for a stop. However many rules
// fire, there's just that one stop.
pub type Row = List<Int?>

// There's a row for each state. State 0 is the start, and the rest are in the order that a
// breadth-first search from there finds them.
pub data Chain { rows: List<Row> }

// The state that these readings lead to, or none if one of them is a stop.
pub spec fn state_after(rows: [Row], history: [Int]) -> Int? {
  band = history.last() else return 0
  state = try state_after(rows, history[..history.size - 1])
  row = try rows.get(state)
  try row.get(band)
}

pub spec fn in_bands(history: [Int], band_count: Int) -> Bool {
  every band in history { 0 <= band < band_count }
}

// There's a start, and every state has a stop or a state for each band.
pub spec fn is_complete(rows: [Row], band_count: Int) -> Bool {
  rows.size > 0 and every row in rows {
    row.size == band_count and every target in row {
      if target is some(next) { 0 <= next < rows.size }
    }
  }
}

// Whatever the readings, the chain has stopped just when one of them has completed a pattern.
pub spec fn describes(rows: [Row], rules: [Rule], band_count: Int) -> Bool {
  is_complete(rows, band_count) and every history: History {
    if in_bands(history.bands, band_count) {
      (state_after(rows, history.bands) is none) == has_stopped(rules, history.bands)
    }
  }
}

// Returns the chain that has a state for each combination of the rules' memories that can arise.
// Those are its histories, and it returns none as soon as it has found more than `max_histories`.
pub fn build(rules: [Rule], band_count: Size, max_histories: Size) -> Chain? {
  claim if result is some(chain) { describes(chain.rows, rules, band_count) }
  claim if result is some(chain) { chain.rows.size <= max_histories }

  // A state is the number of each rule's memory.
  var memories = Memories(), states = Numbering<List<Int>>(), rows = List<Row>()
  _ = states.number(rules.map(_ => 0))

  // The start is the empty history.
  proof nothing_is_remembered_at_first(rules, recall(memories.lists, states.items[0]))
  while rows.size < states.items.size {
    // Each row so far is right, and stays so as more states are numbered.
    invariant every from, row in rows {
      is_row_of(rules, recalled(memories.lists, states.items), from, row) and row.size == band_count
    }

    if states.items.size > max_histories { return none }
    rows.push(explore(edit memories, edit states, rows.size, rules, band_count))
  }

  proof explored_rows_describe(rules, recalled(memories.lists, states.items), rows, band_count)
  Chain { rows }
}

// Returns a state's row, and numbers any new states that it leads to.
fn explore(
  edit memories: Memories,
  edit states: Numbering<List<Int>>,
  from: Size,
  rules: [Rule],
  band_count: Size,
) -> Row {
  require from < states.items.size
  proved require all_known(memories.lists, states.items)

  claim all_known(memories.lists, states.items)
  claim recalled(old memories.lists, old states.items)
    .is_prefix_of(recalled(memories.lists, states.items))
  claim is_row_of(rules, recalled(memories.lists, states.items), from, result)
    and result.size == band_count

  var row = Row()
  for band in 0..band_count {
    invariant is_row_of(rules, recalled(memories.lists, states.items), from, row)
      and row.size == band

    spec lists_before = memories.lists
    spec states_before = states.items
    match memories.advance(rules, states.items[from], band) {
      some(next) => row.push(states.number(next))
      none => row.push(none)
    }

    proof states_keep_their_meaning(lists_before, states_before, memories.lists, states.items)
  }

  row
}

// Returns the smallest chain that stops on the same readings. `equivalent_states` finds the classes
// of states to merge, and the loop confirms them, so the proof needn't trust how they were found.
//
// Each round puts states in one class if their rows lead to the same classes, and the right classes
// take just one round. Classes are numbered in the order of their first states, so a round that
// changes no class changes no number.
pub fn Chain.merged(self) -> Chain {
  claim every rules: [Rule], band_count: Int {
    if describes(@rows, rules, band_count) { describes(result.rows, rules, band_count) }
  }

  var class_of = equivalent_states(@rows)
  loop {
    var class_rows = Numbering<Row>(), refined = List<Int>()
    for at, row in @rows {
      invariant refined.size == at
        and (at > 0 or class_rows.items.is_empty())
        and (at == 0 or refined[0] == 0)
      invariant every state in 0..at {
        0 <= refined[state] < class_rows.items.size
          and is_renumbered(@rows[state], class_of, class_rows.items[refined[state]])
      }

      refined.push(class_rows.number(renumbered(row, class_of)))
    }

    if refined == class_of {
      prove every rules: [Rule], band_count: Int {
        if describes(@rows, rules, band_count) { describes(class_rows.items, rules, band_count) }
      } by {
        quotient_describes(@rows, class_of, class_rows.items, rules, band_count)
      }

      return Chain { rows: class_rows.items }
    }

    class_of = refined
  }
}

// Returns each state's class. Every state begins in its own, and two classes are joined whenever
// their rows lead to the same classes. That finds all the equivalent states, since rules forget:
// once their windows have passed, the same readings have led any two states to the same one, or to
// a stop. Splitting one class, as Moore's algorithm does, would take N rounds for `2 of N`.
fn equivalent_states(rows: [Row]) -> List<Int> {
  var class_of = List.filled_by(rows.size, state => Int(state))
  var members: List<List<Int>> = class_of.map(state => [state])
  var waiting = copy class_of, is_waiting = rows.map(_ => true), state_with = Map<Row, Int>()
  sources = sources_of(rows)
  while waiting.pop() is some(state) {
    is_waiting[state] = false
    twin = state_with.get_or_insert(renumbered(rows[state], class_of), state)
    var from = class_of[state], to = class_of[twin]
    if from == to { continue }

    // It's the smaller class that moves, so no state moves more than a few times.
    if members[from].size > members[to].size { swap(edit from, edit to) }
    for member in replace(edit members[from], []) {
      class_of[member] = to
      members[to].push(member)
      for source in sources[member] {
        if not replace(edit is_waiting[source], true) { waiting.push(source) }
      }
    }
  }

  var classes = Numbering<Int>()
  class_of.map(class => classes.number(class))
}

// For each state, the states that lead to it.
fn sources_of(rows: [Row]) -> List<List<Int>> {
  var sources = rows.map(_ => List<Int>())
  for state, row in rows {
    for target in row {
      if target is some(next) and sources[next].last() != state { sources[next].push(state) }
    }
  }

  sources
}

fn renumbered(row: [Int?], class_of: [Int]) -> Row {
  claim is_renumbered(row, class_of, result)

  row.map(next => if next is some(state) { class_of[state] } else { none })
}
