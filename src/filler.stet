// Works out the bands' chances for a filler that's described by its mean and spread.
import ./bands { Chance, PositiveWeight, Top, Weight }
import ./normal
import ./scale { ScaleStep, twice_the_cut }

// Its weights are normal, and `spread` is their standard deviation.
pub data Filler { mean: Weight, spread: PositiveWeight }

// Returns a chance for each band. `scale` is the step that readings are rounded to.
pub fn Filler.chances(self, tops: [Top], scale: ScaleStep?) -> List<Chance> {
  proved require tops.last() is some(:open)

  claim result.size == tops.size and result.sum() == 1

  // Only the edges' chances are rounded, so the errors don't add up from band to band.
  claim every at, top in tops { result[..at + 1].sum() == @chance_within(top, scale) }

  var chances = List<Chance>(), lighter: Chance = 0
  for top in tops {
    within = @chance_within(top, scale)
    chances.push(Chance.of(within - lighter) else panic("the bands rise"))
    lighter = within
  }

  chances
}

// Returns the chance of a reading in the band that ends here, or in a lighter one.
fn Filler.chance_within(self, top: Top, scale: ScaleStep?) -> Chance {
  cut = twice_the_cut(top, scale) else return 1
  normal.chance_below(cut - 2 * i128(@mean.units), 2 * i128(@spread.units))
}
