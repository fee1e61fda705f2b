// A scale, which rounds each can's weight to the nearest multiple of its step.
import ./bands { PositiveWeight, Top, Weight }

pub type ScaleStep = PositiveWeight

// Returns true if a scale with this step could give the reading.
fn is_on_scale(reading: Weight, step: ScaleStep) -> Bool { reading.units % step.units == 0 }

// Watches a log for its first reading that's off the scale. There's no step to watch for once that
// has been found, or if the plan has no scale.
pub type ScaleWatch { step: ScaleStep? }

pub fn ScaleWatch.new(scale: ScaleStep?) -> ScaleWatch { ScaleWatch { step: scale } }

// Returns the scale's step if this is the first reading to miss its multiples.
pub fn ScaleWatch.first_miss(edit self, reading: Weight) -> ScaleStep? {
  if is_on_scale(reading, try @step) { none } else { @step.take() }
}

// The cut is the weight that parts the cans whose readings this edge admits from the rest. It can
// be half way between two Weights, so this returns twice its units, or none if every can is
// admitted.
pub fn twice_the_cut(top: Top, scale: ScaleStep?) -> i128? {
  claim (result is none) == (top is :open)

  // A can is under the cut just when a replay would put its reading on the light side of the edge.
  claim every twice_the_can: i128, reading: Weight {
    if result is some(cut) and twice_the_can != cut and reads_as(twice_the_can, reading, scale) {
      (twice_the_can < cut) == top.admits(reading)
    }
  }

  (:below(edge) | :up_to(edge)) = top else return none
  step = scale else return 2 * i128(edge.units)
  heaviest = i128(edge.units) - if top is :below(_) { 1 } else { 0 }
  (2 * heaviest.floor_div(step.units) + 1) * step.units
}

// The reading is the can's weight, or with a scale, a multiple of its step that's nearest to that.
spec fn reads_as(twice_the_can: Int, reading: Weight, scale: ScaleStep?) -> Bool {
  error = twice_the_can - 2 * reading.units
  step = scale else return error == 0
  reading.units % step.units == 0 and -step.units <= error <= step.units
}
