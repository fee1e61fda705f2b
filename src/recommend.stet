// Chooses among the candidate rule sets.
import ./average { Average, is_sooner, no_sooner_is_transitive }
import ./fraction { Fraction }

// A rule set's average readings until a stop, for a healthy filler and over all the drifts.
pub data Outlook { healthy: Average, overall: Average }

pub spec fn meets(outlook: Outlook, limit: Fraction) -> Bool {
  not is_sooner(outlook.healthy, :finite(limit))
}

pub fn Outlook.meets_limit(self, limit: Fraction) -> Bool {
  claim result == meets(self, limit)

  not @healthy.is_sooner_than(:finite(limit))
}

// The chosen set meets the limit and catches the drifts, and no set that meets the limit catches
// them faster overall. There's no choice only if no set does both.
pub spec fn is_best(choice: Size?, outlooks: [Outlook], limit: Fraction) -> Bool {
  chosen = choice else return every outlook in outlooks {
    not meets(outlook, limit) or outlook.overall is :endless
  }

  chosen < outlooks.size
    and meets(outlooks[chosen], limit)
    and outlooks[chosen].overall is :finite(_)
    and every other in outlooks {
      if meets(other, limit) { not is_sooner(other.overall, outlooks[chosen].overall) }
    }
}

// Returns the position of the set with the lowest overall average, among those that meet the limit.
// A tie goes to the set with the fewest false alarms, and then to the first.
pub fn recommend(outlooks: [Outlook], limit: Fraction) -> Size? {
  claim (result is none)
    == every outlook in outlooks { not meets(outlook, limit) or outlook.overall is :endless }
  claim if result is some(chosen) { chosen < outlooks.size and meets(outlooks[chosen], limit) }
  claim if result is some(chosen) {
    every other in outlooks {
      if meets(other, limit) { not is_sooner(other.overall, outlooks[chosen].overall) }
    }
  }

  // A set that never stops has no false alarms, but it would let light cans out for ever.
  claim if result is some(chosen) { outlooks[chosen].overall is :finite(_) }

  var best: Size? = none
  for at, outlook in outlooks {
    invariant if best is some(leader) {
      leader < at and every other in outlooks[..at] {
        if meets(other, limit) { not is_sooner(other.overall, outlooks[leader].overall) }
      }
    }

    if not outlook.meets_limit(limit) or outlook.overall is :endless { continue }
    if best is some(leader) and not outlook.beats(outlooks[leader]) { continue }
    prove every other in outlooks[..at] {
      if meets(other, limit) { not is_sooner(other.overall, outlook.overall) }
    } by {
      if best is some(leader) {
        no_sooner_is_transitive(other.overall, outlooks[leader].overall, outlook.overall)
      }
    }

    best = at
  }

  best
}

fn Outlook.beats(self, other: Outlook) -> Bool {
  if @overall.is_sooner_than(other.overall) { return true }
  not other.overall.is_sooner_than(@overall) and other.healthy.is_sooner_than(@healthy)
}
