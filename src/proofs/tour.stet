// Why a chain's average is a fraction whose two numbers are at most `states * width ^ states`. The
// solver relies on that bound to know how many digits are enough.
//
// Here every state has `width` exits that are equally likely. Give each state a rotor that points
// at its exits in turn, and walk through the chain by the rotors, starting again after each stop.
// The walker and the rotors only have that many positions, so the walk comes back to one of them.
// In between, each rotor has made whole laps, and so has used all its exits equally often, as
// chance would. That part of the walk is a *tour*, and the average is its steps over its stops.
import big { power }
import ../chain { Row, is_complete }
import ../lifting { Values }

// `laps` lists a state once for each lap of its rotor.
pub spec data Tour { laps: List<Int>, stops: Int }

// A stop's value is 0.
pub spec fn value_at(values: [Int], target: Int?) -> Int {
  state = target else return 0
  values.get(state) else 0
}

pub spec fn row_at(rows: [Row], state: Int) -> [Int?] { rows.get(state) else [] }

pub spec fn onward(exits: [Int?], values: [Int]) -> Int {
  exits.sum(target => value_at(values, target))
}

// How far the value falls from a state, added up over these exits.
pub spec fn fall(state: Int, exits: [Int?], values: [Int]) -> Int {
  exits.size * value_at(values, state) - onward(exits, values)
}

pub spec fn falls(rows: [Row], laps: [Int], values: [Int]) -> Int {
  laps.sum(state => fall(state, row_at(rows, state), values))
}

// The state can be reached from the start in at most this many steps.
pub spec fn is_within(rows: [Row], state: Int, steps: Int) -> Bool {
  decreases steps

  state == 0
    or (steps > 0
      and any from in 0..rows.size { rows[from].has(state) and is_within(rows, from, steps - 1) })
}

pub spec fn position_count(rows: [Row], width: Int) -> Int { rows.size * power(width, rows.size) }

// Whatever values the states are given, a tour falls from the start's value to 0 for each stop.
pub spec fn is_balanced(rows: [Row], tour: Tour) -> Bool {
  opaque
  every values: Values {
    falls(rows, tour.laps, values.items) == tour.stops * value_at(values.items, 0)
  }
}

pub spec fn is_tour(rows: [Row], width: Int, tour: Tour) -> Bool {
  steps = width * tour.laps.size
  is_balanced(rows, tour)
    and 1 <= steps <= position_count(rows, width)
    and 0 <= tour.stops <= steps
    and every state in tour.laps {
      0 <= state < rows.size and is_within(rows, state, position_count(rows, width))
    }
}

pub proof fn there_is_a_tour(rows: [Row], width: Int) {
  require is_complete(rows, width), width >= 1

  claim any tour: Tour { is_tour(rows, width, tour) }

  count = position_count(rows, width)
  times = range_list(0, count + 1)
  prove every time in times { 0 <= code(rows, width, time) < count } by {
    code_is_in_range(rows, width, time)
  }

  if times.all_distinct(time => code(rows, width, time)) {
    pigeonhole_in_range(times, time => code(rows, width, time), 0, count)
  } else {
    prove every to in 0..=count, from in 0..to {
      if code(rows, width, from) == code(rows, width, to) {
        any tour: Tour { is_tour(rows, width, tour) }
      }
    } by {
      code_tells_position(rows, width, from, to)
      return_is_tour(rows, width, from, to)
    }
  }
}

// Where the walker is, and which exit each state's rotor points at.
spec data Position { state: Int, rotors: List<Int> }

spec fn is_position(rows: [Row], width: Int, at: Position) -> Bool {
  0 <= at.state < rows.size
    and at.rotors.size == rows.size
    and every rotor in at.rotors { 0 <= rotor < width }
}

spec fn Position.rotor(self) -> Int { @rotors.get(@state) else 0 }

spec fn Position.exit(self, rows: [Row]) -> Int? { try row_at(rows, @state).get(@rotor()) }

spec fn Position.ends_lap(self, width: Int) -> Bool { @rotor() == width - 1 }

spec fn Position.next(self, rows: [Row], width: Int) -> Position {
  if not 0 <= @state < @rotors.size { return self }
  rotor = if @ends_lap(width) { 0 } else { @rotor() + 1 }
  Position { state: @exit(rows) else 0, rotors: @rotors.with_item_at(@state, rotor) }
}

spec fn position_at(rows: [Row], width: Int, time: Int) -> Position {
  if time <= 0 { return Position { state: 0, rotors: rows.map(_ => 0) } }
  position_at(rows, width, time - 1).next(rows, width)
}

// The laps and stops between two times.
spec fn walked(rows: [Row], width: Int, from: Int, to: Int) -> Tour {
  decreases to - from

  if to <= from { return Tour { laps: [], stops: 0 } }
  earlier = walked(rows, width, from, to - 1)
  at = position_at(rows, width, to - 1)
  Tour {
    laps: if at.ends_lap(width) { earlier.laps + [at.state] } else { earlier.laps },
    stops: if at.exit(rows) is none { earlier.stops + 1 } else { earlier.stops },
  }
}

proof fn walk_stays_in_chain(rows: [Row], width: Int, time: Int) {
  require is_complete(rows, width), width >= 1

  claim is_position(rows, width, position_at(rows, width, time))

  if time > 0 { walk_stays_in_chain(rows, width, time - 1) }
}

proof fn walker_is_within(rows: [Row], width: Int, time: Int, steps: Int) {
  require is_complete(rows, width), width >= 1, time <= steps

  claim is_within(rows, position_at(rows, width, time).state, steps)

  if time > 0 { walker_is_within(rows, width, time - 1, steps - 1) }
}

proof fn steps_are_counted(rows: [Row], width: Int, from: Int, to: Int, limit: Int) {
  spec tour = walked(rows, width, from, to)

  require is_complete(rows, width), width >= 1, 0 <= from <= to <= limit

  claim position_at(rows, width, from).rotors.sum() + to - from
    == width * tour.laps.size + position_at(rows, width, to).rotors.sum()
  claim 0 <= tour.stops <= to - from
  claim every state in tour.laps { 0 <= state < rows.size and is_within(rows, state, limit) }

  if from < to {
    steps_are_counted(rows, width, from, to - 1, limit)
    walk_stays_in_chain(rows, width, to - 1)
    walker_is_within(rows, width, to - 1, limit)
  }
}

// The fall over the exits that a state has used in the lap that its rotor hasn't finished.
spec fn lap_so_far(rows: [Row], rotors: [Int], values: [Int], state: Int) -> Int {
  fall(state, row_at(rows, state).first_items(max(rotors.get(state) else 0, 0)), values)
}

spec fn unfinished(rows: [Row], at: Position, values: [Int]) -> Int {
  opaque
  value_at(values, at.state)
    + range_list(0, rows.size).sum(state => lap_so_far(rows, at.rotors, values, state))
}

proof fn one_step_balances(rows: [Row], width: Int, at: Position, values: [Int]) {
  require is_complete(rows, width), is_position(rows, width, at)

  claim unfinished(rows, at.next(rows, width), values)
      + (if at.ends_lap(width) { fall(at.state, rows[at.state], values) } else { 0 })
    == unfinished(rows, at, values) + if at.exit(rows) is none { value_at(values, 0) } else { 0 }

  next = at.next(rows, width)
  row = rows[at.state]
  sum_differs_at(
    range_list(0, rows.size),
    at.state,
    state => lap_so_far(rows, at.rotors, values, state),
    state => lap_so_far(rows, next.rotors, values, state),
  )
  prove fall(at.state, row[..at.rotor() + 1], values)
    == fall(at.state, row[..at.rotor()], values)
      + value_at(values, at.state)
      - value_at(values, at.exit(rows))
}

proof fn walk_balances(rows: [Row], width: Int, from: Int, to: Int, values: [Int]) {
  spec tour = walked(rows, width, from, to)

  require is_complete(rows, width), width >= 1, 0 <= from <= to

  claim falls(rows, tour.laps, values) + unfinished(rows, position_at(rows, width, to), values)
    == tour.stops * value_at(values, 0) + unfinished(rows, position_at(rows, width, from), values)

  if from < to {
    walk_balances(rows, width, from, to - 1, values)
    walk_stays_in_chain(rows, width, to - 1)
    one_step_balances(rows, width, position_at(rows, width, to - 1), values)
  }
}

proof fn return_is_tour(rows: [Row], width: Int, from: Int, to: Int) {
  require is_complete(rows, width), width >= 1, 0 <= from < to <= position_count(rows, width)
  require position_at(rows, width, from) == position_at(rows, width, to)

  claim is_tour(rows, width, walked(rows, width, from, to))

  tour = walked(rows, width, from, to)
  steps_are_counted(rows, width, from, to, position_count(rows, width))
  prove every values: Values {
    falls(rows, tour.laps, values.items) == tour.stops * value_at(values.items, 0)
  } by {
    walk_balances(rows, width, from, to, values.items)
  }
}

// To count the positions, each is numbered, with its rotors as digits.
spec fn rotor_code(rotors: [Int], width: Int) -> Int {
  lowest = rotors.first() else return 0
  rotor_code(rotors[1..], width) * width + lowest
}

spec fn code(rows: [Row], width: Int, time: Int) -> Int {
  at = position_at(rows, width, time)
  rotor_code(at.rotors, width) * rows.size + at.state
}

proof fn rotor_code_is_in_range(rotors: [Int], width: Int) {
  require every rotor in rotors { 0 <= rotor < width }

  claim 0 <= rotor_code(rotors, width) < power(width, rotors.size)

  if not rotors.is_empty() { rotor_code_is_in_range(rotors[1..], width) }
}

proof fn code_is_in_range(rows: [Row], width: Int, time: Int) {
  require is_complete(rows, width), width >= 1

  claim 0 <= code(rows, width, time) < position_count(rows, width)

  walk_stays_in_chain(rows, width, time)
  rotors = position_at(rows, width, time).rotors
  rotor_code_is_in_range(rotors, width)
}

proof fn rotor_code_tells_rotors(a: [Int], b: [Int], width: Int) {
  require a.size == b.size, rotor_code(a, width) == rotor_code(b, width)
  require every at in 0..a.size { 0 <= a[at] < width and 0 <= b[at] < width }

  claim a == b

  if not a.is_empty() { rotor_code_tells_rotors(a[1..], b[1..], width) }
}

proof fn code_tells_position(rows: [Row], width: Int, from: Int, to: Int) {
  require is_complete(rows, width), width >= 1, code(rows, width, from) == code(rows, width, to)

  claim position_at(rows, width, from) == position_at(rows, width, to)

  walk_stays_in_chain(rows, width, from)
  walk_stays_in_chain(rows, width, to)
  a = position_at(rows, width, from).rotors
  b = position_at(rows, width, to).rotors
  rotor_code_tells_rotors(a, b, width)
}
