// Why `average_readings` gives the average that run_length.stet defines.
//
// A band with odds of 3 is the same as three exits that are equally likely, which gives a chain of
// the kind that tour.stet and paths.stet are about. Its average is its tour's steps over its stops.
// The equations of the tour's laps add up to just that, so it's also what the solver returns.
part of average

spec fn is_multiple(number: Int, of: Int) -> Bool { number == 0 or (of > 0 and number % of == 0) }

spec fn are_odds(odds: [Int], chances: [Chance], unit: Int) -> Bool {
  unit >= 1
    and odds.size == chances.size
    and every band in 0..odds.size { odds[band] >= 0 and chances[band].units == unit * odds[band] }
}

proof fn odds_add_up(odds: [Int], chances: [Chance], unit: Int) {
  require are_odds(odds, chances, unit)

  claim chances.sum().units == unit * odds.sum()

  if not odds.is_empty() {
    odds_add_up(odds[..odds.size - 1], chances[..odds.size - 1], unit)
  }
}

// The values that a row leads to, each multiplied by the odds of its band.
spec fn weighted(row: [Int?], odds: [Int], values: [Int]) -> Int {
  if row.is_empty() { return 0 }
  band = row.size - 1
  weighted(row[..band], odds, values) + (odds.get(band) else 0) * value_at(values, row[band])
}

spec fn exits_of(row: [Int?], odds: [Int]) -> [Int?] {
  if row.is_empty() { return [] }
  band = row.size - 1
  exits_of(row[..band], odds) + range_list(0, odds.get(band) else 0).map(_ => row[band])
}

spec fn spread(rows: [Row], odds: [Int]) -> [Row] { rows.map(row => exits_of(row, odds)) }

proof fn exits_follow_odds(row: [Int?], odds: [Int], values: [Int]) {
  require row.size <= odds.size, every share in odds { share >= 0 }

  claim exits_of(row, odds).size == odds[..row.size].sum()
  claim every target in exits_of(row, odds) { row.has(target) }
  claim onward(exits_of(row, odds), values) == weighted(row, odds, values)

  if not row.is_empty() {
    band = row.size - 1
    exits_follow_odds(row[..band], odds, values)
    value = value_at(values, row[band])
    sum_bounds(
      range_list(0, odds[band]).map(_ => row[band]),
      target => value_at(values, target),
      value,
      value,
    )
  }
}

proof fn spread_is_complete(rows: [Row], odds: [Int]) {
  require is_complete(rows, odds.size), every share in odds { share >= 0 }

  claim is_complete(spread(rows, odds), odds.sum())

  prove every row in rows {
    exits_of(row, odds).size == odds.sum()
      and every target in exits_of(row, odds) { row.has(target) }
  } by {
    exits_follow_odds(row, odds, [])
  }
}

// The entries are the left side of this state's equation, with the unknowns in reverse.
spec fn is_equation(entries: [Entry], size: Int, state: Int, row: [Int?], odds: [Int]) -> Bool {
  opaque
  every values: Values {
    if values.items.size == size {
      left_side(entries, values.items)
        == odds.sum() * value_at(values.items.reversed(), state)
          - weighted(row, odds, values.items.reversed())
    }
  }
}

spec fn are_equations(matrix: Matrix, rows: [Row], odds: [Int]) -> Bool {
  matrix.size == rows.size and every state, row in rows {
    is_equation(matrix[rows.size - 1 - state], rows.size, state, row, odds)
  }
}

spec fn equations_of(laps: [Int], size: Int) -> [Int] { laps.map(state => size - 1 - state) }

proof fn equations_add_up(matrix: Matrix, rows: [Row], odds: [Int], laps: [Int], values: Values) {
  require are_equations(matrix, rows, odds), is_complete(rows, odds.size)
  require every share in odds { share >= 0 }
  require values.items.size == rows.size, every state in laps { 0 <= state < rows.size }

  claim left_sides(matrix, equations_of(laps, rows.size), values.items)
    == falls(spread(rows, odds), laps, values.items.reversed())

  if laps.last() is some(state) {
    earlier = laps[..laps.size - 1]
    equations_add_up(matrix, rows, odds, earlier, values)
    exits_follow_odds(rows[state], odds, values.items.reversed())
    prove is_equation(matrix[rows.size - 1 - state], rows.size, state, rows[state], odds)
  }
}

// The solver's answer is right for these equations, given the bound that any tour is within.
spec fn is_solution(
  answer: Fraction,
  matrix: Matrix,
  constants: [Int],
  rows: [Row],
  odds: [Int],
) -> Bool {
  are_equations(matrix, rows, odds)
    and constants.size == rows.size
    and (every constant in constants { constant == odds.sum() })
    and is_last_unknown(answer, matrix, constants, position_count(rows, odds.sum()))
}

proof fn solution_is_tours(
  answer: Fraction,
  matrix: Matrix,
  constants: [Int],
  rows: [Row],
  odds: [Int],
  tour: Tour,
) {
  require is_solution(answer, matrix, constants, rows, odds), is_complete(rows, odds.size)
  require is_tour(spread(rows, odds), odds.sum(), tour), every share in odds { share >= 0 }

  claim answer.numerator.value() * tour.stops
    == answer.denominator.value() * (odds.sum() * tour.laps.size)

  sum = EquationSum { rows: equations_of(tour.laps, rows.size), times: tour.stops }
  prove every values: Values {
    if values.items.size == matrix.size and values.items.last() is some(last) {
      left_sides(matrix, sum.rows, values.items) == sum.times * last
    }
  } by {
    equations_add_up(matrix, rows, odds, tour.laps, values)
  }

  prove isolates_last(matrix, sum)
  sum_bounds(sum.rows, row => constants.get(row) else 0, odds.sum(), odds.sum())
  prove sum.total(constants) == odds.sum() * tour.laps.size
}

// The chain stands for the rules, and the odds for the chances.
spec fn is_model(rows: [Row], odds: [Int], unit: Int, rules: [Rule], chances: [Chance]) -> Bool {
  describes(rows, rules, chances.size)
    and are_odds(odds, chances, unit)
    and unit * odds.sum() == certain
}

proof fn scale_splits(unit: Int, total: Int, count: Int) {
  claim power(unit * total, count) == power(unit, count) * power(total, count)

  if count > 0 { scale_splits(unit, total, count - 1) }
}

proof fn weighted_is_sum(
  row: [Int?],
  odds: [Int],
  values: [Int],
  factor: Int,
  terms: fn(Int) -> Int,
) {
  require row.size <= odds.size
  require every band in 0..row.size {
    terms(band) == factor * (odds[band] * value_at(values, row[band]))
  }

  claim range_list(0, row.size).sum(terms) == factor * weighted(row, odds, values)

  if not row.is_empty() {
    weighted_is_sum(row[..row.size - 1], odds, values, factor, terms)
  }
}

// The capped average after a history is that of the state which the history leads to.
proof fn chain_has_capped_average(
  rows: [Row],
  odds: [Int],
  unit: Int,
  rules: [Rule],
  chances: [Chance],
  history: [Int],
  count: Int,
) {
  require is_model(rows, odds, unit, rules, chances), in_bands(history, chances.size)
  decreases count

  claim capped_average(rules, chances, history, count)
    == power(unit, count)
      * value_at(taken(spread(rows, odds), odds.sum(), count), state_after(rows, history))

  if count > 0 and state_after(rows, history) is some(state) {
    later = taken(spread(rows, odds), odds.sum(), count - 1)
    prove 0 <= state < rows.size
    prove every band in 0..chances.size {
      chances[band].units * capped_average(rules, chances, history + [band], count - 1)
        == power(unit, count) * (odds[band] * value_at(later, rows[state][band]))
    } by {
      chain_has_capped_average(rows, odds, unit, rules, chances, history + [band], count - 1)
      prove state_after(rows, history + [band]) == rows[state][band]
    }

    weighted_is_sum(
      rows[state],
      odds,
      later,
      power(unit, count),
      band => (chances.get(band) else 0).units
        * capped_average(rules, chances, history + [band], count - 1),
    )
    exits_follow_odds(rows[state], odds, later)
    scale_splits(unit, odds.sum(), count)
    prove taken(spread(rows, odds), odds.sum(), count)[state]
      == power(odds.sum(), count) + weighted(rows[state], odds, later)
  }
}

// What's near steps / stops in the odds' scale is near an equal fraction, p / q, in the chances'.
proof fn nearness_rescales(
  p: Int,
  q: Int,
  steps: Int,
  stops: Int,
  ways: Int,
  capped: Int,
  factor: Int,
  count: Int,
  slack: Int,
) {
  spec shortfall = steps * ways - stops * capped
  spec rescaled = p * (factor * ways) - q * (factor * capped)

  require p * stops == q * steps, q >= 1, stops >= 1, factor >= 1, count >= 0
  require 0 <= shortfall, count * shortfall <= slack * ways

  claim 0 <= rescaled and count * rescaled <= slack * (q * (factor * ways))

  mul_nonnegative(q * factor, shortfall)
}

proof fn tour_is_approached(
  answer: Fraction,
  rows: [Row],
  odds: [Int],
  unit: Int,
  rules: [Rule],
  chances: [Chance],
  tour: Tour,
) {
  spec steps = odds.sum() * tour.laps.size

  require is_model(rows, odds, unit, rules, chances), odds.sum() >= 1
  require is_tour(spread(rows, odds), odds.sum(), tour)
  require answer.numerator.value() * tour.stops == answer.denominator.value() * steps

  claim approaches(answer, rules, chances)

  exits = spread(rows, odds)
  spread_is_complete(rows, odds)

  // The answer is finite and the tour has steps, so it has to have a stop.
  prove tour.stops >= 1
  most = Whole { value: slack(exits, odds.sum(), tour) }
  prove every count: Whole {
    if count.value >= 0 { is_near(answer, rules, chances, count.value, most.value) }
  } by {
    tour_is_limit(exits, odds.sum(), tour, count.value)
    chain_has_capped_average(rows, odds, unit, rules, chances, [], count.value)
    scale_splits(unit, odds.sum(), count.value)
    nearness_rescales(
      answer.numerator.value(),
      answer.denominator.value(),
      steps,
      tour.stops,
      power(odds.sum(), count.value),
      taken(exits, odds.sum(), count.value)[0],
      power(unit, count.value),
      count.value,
      most.value,
    )
  }
}

proof fn solution_is_approached(
  answer: Fraction,
  matrix: Matrix,
  constants: [Int],
  rows: [Row],
  odds: [Int],
  unit: Int,
  rules: [Rule],
  chances: [Chance],
) {
  require describes(rows, rules, chances.size), are_odds(odds, chances, unit), chances.sum() == 1
  require is_solution(answer, matrix, constants, rows, odds)

  claim approaches(answer, rules, chances)

  odds_add_up(odds, chances, unit)
  spread_is_complete(rows, odds)
  there_is_a_tour(spread(rows, odds), odds.sum())
  prove every tour: Tour {
    if is_tour(spread(rows, odds), odds.sum(), tour) { approaches(answer, rules, chances) }
  } by {
    solution_is_tours(answer, matrix, constants, rows, odds, tour)
    tour_is_approached(answer, rows, odds, unit, rules, chances, tour)
  }
}

// No rule counts a band that the filler can produce.
spec fn are_unseen(rules: [Rule], chances: [Chance]) -> Bool {
  every rule in rules, band in 0..chances.size { chances[band] == 0 or not rule.bands.has(band) }
}

proof fn unseen_rules_run_to_cap(rules: [Rule], chances: [Chance], history: [Int], count: Int) {
  require are_unseen(rules, chances), chances.sum() == 1, count >= 0
  require every rule in rules, band in history { not rule.bands.has(band) }
  decreases count

  claim capped_average(rules, chances, history, count) == count * power(certain, count)

  if count > 0 {
    prove every rule in rules, length in 1..=history.size {
      hits(rule, history[..length], rule.window) == 0
    }

    later = (count - 1) * power(certain, count - 1)
    prove every band in 0..chances.size {
      chances[band].units * capped_average(rules, chances, history + [band], count - 1)
        == later * chances[band].units
    } by {
      if chances[band] > 0 {
        unseen_rules_run_to_cap(rules, chances, history + [band], count - 1)
      }
    }

    chances_scale(
      chances,
      later,
      band => (chances.get(band) else 0).units
        * capped_average(rules, chances, history + [band], count - 1),
    )
  }
}

proof fn chances_scale(chances: [Chance], factor: Int, terms: fn(Int) -> Int) {
  require every band in 0..chances.size { terms(band) == factor * chances[band].units }

  claim range_list(0, chances.size).sum(terms) == factor * chances.sum().units

  if not chances.is_empty() { chances_scale(chances[..chances.size - 1], factor, terms) }
}

proof fn unseen_rules_never_stop(rules: [Rule], chances: [Chance]) {
  require are_unseen(rules, chances), chances.sum() == 1

  claim never_stops(rules, chances)

  prove every count: Whole {
    if count.value >= 0 {
      capped_average(rules, chances, [], count.value) == count.value * power(certain, count.value)
    }
  } by {
    unseen_rules_run_to_cap(rules, chances, [], count.value)
  }
}
