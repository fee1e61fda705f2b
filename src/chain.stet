// The chain of the recent histories that matter to a rule set. It depends only on the rules, so a
// healthy and a drifting filler share one.
import ./memory { Memory, advance }
import ./numbering { Numbering }
import ./rules { Rule }

// For each band, the state that a reading in it leads to, or none for a stop. However many rules
// fire, there's just that one stop.
pub type Row = List<Int?>

// There's a row for each state. State 0 is the start, and the rest are in the order that a
// breadth-first search from there finds them.
pub data Chain { rows: List<Row> }

// Returns the chain that has a state for each combination of the rules' memories that can arise.
// After each state, `progress` is told how many there are so far.
pub fn build(rules: [Rule], band_count: Size, progress: fn(Size) = ignore_progress) -> Chain {
  var states = Numbering<List<Memory>>(), rows = List<Row>()
  _ = states.number(rules.map(_ => Memory()))
  while rows.size < states.items.size {
    rows.push(explore(edit states, rows.size, rules, band_count))
    progress(rows.size)
  }

  Chain { rows }
}

pub fn ignore_progress(_count: Size) {}

// Returns a state's row, and numbers any new states that it leads to.
fn explore(
  edit states: Numbering<List<Memory>>,
  from: Size,
  rules: [Rule],
  band_count: Size,
) -> Row {
  var row = Row()
  for band in 0..band_count {
    match advance(rules, states.items[from], band) {
      some(next) => row.push(states.number(next))
      none => row.push(none)
    }
  }

  row
}

// Returns the smallest chain that stops on the same readings, by Moore's algorithm. All the states
// begin in one class, and each round splits those whose rows lead to different classes. Classes are
// numbered in the order of their first states, so a round that splits nothing changes no number.
pub fn Chain.merged(self) -> Chain {
  var class_of = @rows.map(_ => 0)
  loop {
    var class_rows = Numbering<Row>(), refined = List<Int>()
    for row in @rows { refined.push(class_rows.number(renumbered(row, class_of))) }
    if refined == class_of { return Chain { rows: class_rows.items } }
    class_of = refined
  }
}

fn renumbered(row: [Int?], class_of: [Int]) -> Row {
  row.map(next => if next is some(state) { class_of[state] } else { none })
}
