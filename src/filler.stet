// Works out the bands' chances for a filler that's described by its mean and spread.
import ./bands { Chance, Top, Weight }
import ./normal

pub type Width = Weight where it > 0

// Its weights are normal, and `spread` is their standard deviation.
pub data Filler { mean: Weight, spread: Width }

// Returns a chance for each band. `scale` is the step that readings are rounded to.
pub fn Filler.chances(self, tops: [Top], scale: Width?) -> List<Chance> {
  proved require tops.last() is some(:open)

  claim result.size == tops.size and result.sum() == 1

  // Only the edges' chances are rounded, so the errors don't add up from band to band.
  claim every at, top in tops { result[..at + 1].sum() == @chance_within(top, scale) }

  var chances = List<Chance>(), lighter: Chance = 0
  for top in tops {
    within = @chance_within(top, scale)
    chances.push(Chance.of(within - lighter) else panic("the bands rise"))
    lighter = within
  }

  chances
}

// Returns the chance of a reading in the band that ends here, or in a lighter one.
fn Filler.chance_within(self, top: Top, scale: Width?) -> Chance {
  cut = twice_the_cut(top, scale) else return 1
  normal.chance_below(cut - 2 * i128(@mean.units), 2 * i128(@spread.units))
}

// The cut is the weight that parts the cans whose readings this edge admits from the rest. It can
// be half way between two Weights, so this returns twice its units, or none if every can is
// admitted.
fn twice_the_cut(top: Top, scale: Width?) -> i128? {
  claim (result is none) == (top is :open)

  // A can is under the cut just when a replay would put its reading on the light side of the edge.
  claim every twice_the_can: i128, reading: Weight {
    if result is some(cut) and twice_the_can != cut and reads_as(twice_the_can, reading, scale) {
      (twice_the_can < cut) == top.admits(reading)
    }
  }

  (:below(edge) | :up_to(edge)) = top else return none
  step = scale else return 2 * i128(edge.units)
  heaviest = i128(edge.units) - if top is :below(_) { 1 } else { 0 }
  (2 * heaviest.floor_div(step.units) + 1) * step.units
}

// The reading is the can's weight, or with a scale, a multiple of its step that's nearest to that.
spec fn reads_as(twice_the_can: Int, reading: Weight, scale: Width?) -> Bool {
  error = twice_the_can - 2 * reading.units
  step = scale else return error == 0
  reading.units % step.units == 0 and -step.units <= error <= step.units
}
