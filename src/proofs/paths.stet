// Why a tour's steps over its stops is the chain's average. As in tour.stet, every state has
// `width` exits that are equally likely, so there are `width ^ count` ways to take `count` steps.
import big { power }
import ../chain { Row, is_complete }
import ../lifting { Values }
import ./tour { Tour, fall, falls, is_tour, is_within, onward, position_count, row_at, value_at }

// For each state, how many of the ways to take `count` steps from it have no stop.
spec fn running(rows: [Row], count: Int) -> [Int] {
  claim result.size == rows.size

  if count <= 0 { return rows.map(_ => 1) }
  later = running(rows, count - 1)
  rows.map(row => onward(row, later))
}

// For each state, the steps up to the first stop, added up over all of those ways.
pub spec fn taken(rows: [Row], width: Int, count: Int) -> [Int] {
  claim result.size == rows.size

  if count <= 0 { return rows.map(_ => 0) }
  later = taken(rows, width, count - 1)
  rows.map(row => power(width, count) + onward(row, later))
}

// The average within `count` steps is at most the tour's, and falls short by at most
// `slack / count`. Both sides are multiplied by the stops and by the number of ways.
pub proof fn tour_is_limit(rows: [Row], width: Int, tour: Tour, count: Int) {
  spec steps = width * tour.laps.size
  spec shortfall = steps * power(width, count) - tour.stops * taken(rows, width, count)[0]

  require is_complete(rows, width), width >= 1, is_tour(rows, width, tour)
  require tour.stops >= 1, count >= 0

  claim 0 <= shortfall and count * shortfall <= slack(rows, width, tour) * power(width, count)

  still = running(rows, count)
  reach = power(width, position_count(rows, width))
  ways = power(width, count)
  laps_running = tour.laps.sum(state => value_at(still, state))
  shortfall_is_running(rows, width, tour, count)
  running_is_counted(rows, count)

  // No state of the tour is much likelier than the start to keep running.
  prove every state in tour.laps { 0 <= value_at(still, state) <= reach * still[0] } by {
    running_is_near_start(rows, width, count, state, position_count(rows, width))
  }

  sum_bounds(tour.laps, state => value_at(still, state), 0, reach * still[0])
  scaling_keeps_order(laps_running, reach * still[0] * tour.laps.size, width)

  // And the start gets ever less likely to, or its average would pass the tour's.
  running_is_rare(rows, width, count)

  // So the start's chance of still running is at most `steps / count`.
  prove count * still[0] <= steps * ways
  mul_monotonic(count * still[0], steps * ways, steps * reach)
}

pub spec fn slack(rows: [Row], width: Int, tour: Tour) -> Int {
  steps = width * tour.laps.size
  steps * steps * power(width, position_count(rows, width))
}

proof fn running_is_counted(rows: [Row], count: Int) {
  claim every ways in running(rows, count) { ways >= 0 }

  if count > 0 { running_is_counted(rows, count - 1) }
}

proof fn onward_is_linear(exits: [Int?], sums: [Int], factor: Int, a: [Int], b: [Int]) {
  require a.size == sums.size, b.size == sums.size
  require every state in 0..sums.size { sums[state] == factor * (a[state] + b[state]) }

  claim onward(exits, sums) == factor * (onward(exits, a) + onward(exits, b))

  if not exits.is_empty() {
    onward_is_linear(exits[..exits.size - 1], sums, factor, a, b)
  }
}

// A further step is taken just on the ways that are still running.
proof fn one_more_step(rows: [Row], width: Int, count: Int, state: Int) {
  require count >= 0, 0 <= state < rows.size, is_complete(rows, width)

  claim taken(rows, width, count + 1)[state]
    == width * (taken(rows, width, count)[state] + running(rows, count)[state])

  if count > 0 {
    earlier = taken(rows, width, count - 1)
    prove every other in 0..rows.size {
      taken(rows, width, count)[other] == width * (earlier[other] + running(rows, count - 1)[other])
    } by {
      one_more_step(rows, width, count - 1, other)
    }

    onward_is_linear(
      rows[state],
      taken(rows, width, count),
      width,
      earlier,
      running(rows, count - 1),
    )
  }
}

proof fn running_shrinks(rows: [Row], width: Int, count: Int, state: Int) {
  require count >= 0, 0 <= state < rows.size, is_complete(rows, width)

  claim running(rows, count + 1)[state] <= width * running(rows, count)[state]

  now = running(rows, count)
  if count > 0 {
    earlier = running(rows, count - 1)
    prove every other in 0..rows.size { now[other] <= width * earlier[other] } by {
      running_shrinks(rows, width, count - 1, other)
    }

    sum_le(
      rows[state],
      target => value_at(now, target),
      target => width * value_at(earlier, target),
    )
    sum_scaled(
      rows[state],
      width,
      target => value_at(earlier, target),
      target => width * value_at(earlier, target),
    )
  }
}

proof fn running_is_rare(rows: [Row], width: Int, count: Int) {
  require count >= 0, is_complete(rows, width), width >= 1

  claim count * running(rows, count)[0] <= taken(rows, width, count)[0]

  if count > 0 {
    earlier = running(rows, count - 1)[0]
    running_is_rare(rows, width, count - 1)
    one_more_step(rows, width, count - 1, 0)
    running_shrinks(rows, width, count - 1, 0)
    mul_monotonic(running(rows, count)[0], width * earlier, count)
  }
}

proof fn running_is_near_start(rows: [Row], width: Int, count: Int, state: Int, steps: Int) {
  spec still = running(rows, count)

  require count >= 0, is_complete(rows, width), width >= 1, is_within(rows, state, steps)
  decreases steps

  claim value_at(still, state) <= power(width, steps) * still[0]

  running_is_counted(rows, count)
  prove every from in 0..rows.size {
    if steps > 0 and rows[from].has(state) and is_within(rows, from, steps - 1) {
      value_at(still, state) <= power(width, steps) * still[0]
    }
  } by {
    running_is_near_start(rows, width, count, from, steps - 1)
    running_shrinks(rows, width, count, from)
    prove value_at(still, state) <= onward(rows[from], still)
  }
}

proof fn laps_fall(rows: [Row], width: Int, laps: [Int], count: Int) {
  require count >= 0, is_complete(rows, width), every state in laps { 0 <= state < rows.size }

  claim falls(rows, laps, taken(rows, width, count))
    == width * laps.size * power(width, count)
      - width * laps.sum(state => value_at(running(rows, count), state))

  if laps.last() is some(state) {
    laps_fall(rows, width, laps[..laps.size - 1], count)
    one_more_step(rows, width, count, state)
  }
}

proof fn shortfall_is_running(rows: [Row], width: Int, tour: Tour, count: Int) {
  require count >= 0, is_complete(rows, width), is_tour(rows, width, tour)

  claim width * tour.laps.size * power(width, count) - tour.stops * taken(rows, width, count)[0]
    == width * tour.laps.sum(state => value_at(running(rows, count), state))

  laps_fall(rows, width, tour.laps, count)
  values = Values { items: taken(rows, width, count) }
  prove falls(rows, tour.laps, values.items) == tour.stops * value_at(values.items, 0)
}
