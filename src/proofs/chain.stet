// Why a chain stops on the same readings as its rules, before and after it's merged.
part of chain

spec fn all_known(lists: [Memory], states: [List<Int>]) -> Bool {
  every state in states { are_known(lists, state) }
}

// Each state's memories, in place of their numbers.
spec fn recalled(lists: [Memory], states: [List<Int>]) -> List<List<Memory>> {
  states.map(state => recall(lists, state))
}

proof fn states_keep_their_meaning(
  lists: [Memory],
  states: [List<Int>],
  later_lists: [Memory],
  later_states: [List<Int>],
) {
  require all_known(lists, states),
    lists.is_prefix_of(later_lists),
    states.is_prefix_of(later_states)

  claim recalled(lists, states).is_prefix_of(recalled(later_lists, later_states))
}

// Each entry of the row is what the rules do from the state `from`.
spec fn is_row_of(rules: [Rule], states: [List<Memory>], from: Int, row: [Int?]) -> Bool {
  0 <= from < states.size and every band, target in row {
    match target {
      some(next) => 0 <= next < states.size and leads_to(rules, states[from], band, states[next])
      none => stops_on(rules, states[from], band)
    }
  }
}

spec fn is_explored(rules: [Rule], states: [List<Memory>], rows: [Row], band_count: Int) -> Bool {
  states.size == rows.size
    and states.size > 0
    and all_summarize(rules, states[0], [])
    and every from, row in rows {
      is_row_of(rules, states, from, row) and row.size == band_count
    }
}

proof fn state_summarizes(
  rules: [Rule],
  states: [List<Memory>],
  rows: [Row],
  band_count: Int,
  history: [Int],
) {
  require is_explored(rules, states, rows, band_count), in_bands(history, band_count)

  claim (state_after(rows, history) is none) == has_stopped(rules, history)
  claim if state_after(rows, history) is some(state) {
    0 <= state < states.size and all_summarize(rules, states[state], history)
  }

  if history.last() is some(band) {
    earlier = history[..history.size - 1]
    state_summarizes(rules, states, rows, band_count, earlier)
    if state_after(rows, earlier) is some(from) { prove is_row_of(rules, states, from, rows[from]) }
  }
}

proof fn explored_rows_describe(
  rules: [Rule],
  states: [List<Memory>],
  rows: [Row],
  band_count: Int,
) {
  require is_explored(rules, states, rows, band_count)

  claim describes(rows, rules, band_count)

  prove every history: History {
    if in_bands(history.bands, band_count) {
      (state_after(rows, history.bands) is none) == has_stopped(rules, history.bands)
    }
  } by {
    state_summarizes(rules, states, rows, band_count, history.bands)
  }
}

spec fn class_after(target: Int?, class_of: [Int]) -> Int? { class_of.get(try target) }

spec fn is_renumbered(row: [Int?], class_of: [Int], class_row: [Int?]) -> Bool {
  opaque
  class_row.size == row.size
    and every band in 0..row.size { class_row[band] == class_after(row[band], class_of) }
}

// Each state's row becomes that of its class, and every class has a state.
spec fn is_quotient(rows: [Row], class_of: [Int], class_rows: [Row]) -> Bool {
  class_of.size == rows.size
    and (rows.size == 0 or class_of[0] == 0)
    and (every state in 0..rows.size {
      0 <= class_of[state] < class_rows.size
        and is_renumbered(rows[state], class_of, class_rows[class_of[state]])
    })
    and every class_row in class_rows {
      any state in 0..rows.size { is_renumbered(rows[state], class_of, class_row) }
    }
}

proof fn classes_follow_states(
  rows: [Row],
  class_of: [Int],
  class_rows: [Row],
  band_count: Int,
  history: [Int],
) {
  require is_quotient(rows, class_of, class_rows), is_complete(rows, band_count)
  require in_bands(history, band_count)

  claim state_after(class_rows, history) == class_after(state_after(rows, history), class_of)
  claim if state_after(rows, history) is some(state) { 0 <= state < rows.size }

  if history.last() is some(band) {
    earlier = history[..history.size - 1]
    classes_follow_states(rows, class_of, class_rows, band_count, earlier)
  }
}

proof fn quotient_describes(
  rows: [Row],
  class_of: [Int],
  class_rows: [Row],
  rules: [Rule],
  band_count: Int,
) {
  require is_quotient(rows, class_of, class_rows), describes(rows, rules, band_count)

  claim describes(class_rows, rules, band_count)

  prove every history: History {
    if in_bands(history.bands, band_count) {
      (state_after(class_rows, history.bands) is none) == (state_after(rows, history.bands) is none)
    }
  } by {
    classes_follow_states(rows, class_of, class_rows, band_count, history.bands)
  }
}
