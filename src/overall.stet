// One average for several drifts: the mean of theirs, weighted by how often each drift happens.
import big { Nat }
import ./average { Average }
import ./fraction { Fraction }

// How often a drift happens, relative to the others.
pub type Share = Nat where not it.is_zero()

pub data Weighted { average: Average, share: Share }

spec data Ratio { top: Int, bottom: Int }

// The sum of each finite average times its share.
spec fn weighted_sum(drifts: [Weighted]) -> Ratio {
  claim result.bottom > 0

  last = drifts.last() else return Ratio { top: 0, bottom: 1 }
  earlier = weighted_sum(drifts[..drifts.size - 1])
  :finite(readings) = last.average else return earlier
  Ratio {
    top: earlier.top * readings.denominator.value()
      + last.share.value() * readings.numerator.value() * earlier.bottom,
    bottom: earlier.bottom * readings.denominator.value(),
  }
}

// It's endless if any drift's average is. Otherwise it's exactly their weighted sum, divided by the
// total of the shares.
pub spec fn is_overall(overall: Average, drifts: [Weighted]) -> Bool {
  :finite(mean) = overall else return any drift in drifts { drift.average is :endless }
  sum = weighted_sum(drifts)
  (every drift in drifts { drift.average is :finite(_) })
    and mean.numerator.value() * drifts.sum(drift => drift.share.value()) * sum.bottom
      == sum.top * mean.denominator.value()
}

pub fn overall_of(drifts: [Weighted]) -> Average {
  require not drifts.is_empty()

  claim is_overall(result, drifts)

  // This is in its lowest terms already, and finding that out again could take seconds.
  if drifts is [only] { return only.average }

  var top = Nat.zero(), bottom = Nat.from_u64(1), shares = Nat.zero()
  for done, drift in drifts {
    invariant top.value() == weighted_sum(drifts[..done]).top
      and bottom.value() == weighted_sum(drifts[..done]).bottom
      and shares.value() == drifts[..done].sum(each => each.share.value())

    :finite(readings) = drift.average else return :endless
    top = top.mul(readings.denominator).add(drift.share.mul(readings.numerator).mul(bottom))
    bottom = bottom.mul(readings.denominator)
    shares = shares.add(drift.share)
  }

  :finite(Fraction { numerator: top, denominator: shares.mul(bottom) }.in_lowest_terms())
}
