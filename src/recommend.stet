// Chooses among the candidate rule sets.
import ./average { Average, is_sooner, no_sooner_is_transitive }
import ./fraction { Fraction }

// A rule set's average readings until a stop, for each filler.
pub data Outlook { healthy: Average, drifting: Average }

pub spec fn meets(outlook: Outlook, limit: Fraction) -> Bool {
  not is_sooner(outlook.healthy, :finite(limit))
}

pub fn Outlook.meets_limit(self, limit: Fraction) -> Bool {
  claim result == meets(self, limit)

  not @healthy.is_sooner_than(:finite(limit))
}

// The chosen set meets the limit and catches the drift, and no set that meets the limit catches it
// faster. There's no choice only if no set does both.
pub spec fn is_best(choice: Size?, outlooks: [Outlook], limit: Fraction) -> Bool {
  chosen = choice else return every outlook in outlooks {
    not meets(outlook, limit) or outlook.drifting is :endless
  }

  chosen < outlooks.size
    and meets(outlooks[chosen], limit)
    and outlooks[chosen].drifting is :finite(_)
    and every other in outlooks {
      if meets(other, limit) { not is_sooner(other.drifting, outlooks[chosen].drifting) }
    }
}

// Returns the position of the set that catches the drift fastest, among those that meet the limit.
// A tie goes to the set with the fewest false alarms, and then to the first.
pub fn recommend(outlooks: [Outlook], limit: Fraction) -> Size? {
  claim (result is none)
    == every outlook in outlooks { not meets(outlook, limit) or outlook.drifting is :endless }
  claim if result is some(chosen) { chosen < outlooks.size and meets(outlooks[chosen], limit) }
  claim if result is some(chosen) {
    every other in outlooks {
      if meets(other, limit) { not is_sooner(other.drifting, outlooks[chosen].drifting) }
    }
  }

  // A set that never stops has no false alarms, but it would let light cans out for ever.
  claim if result is some(chosen) { outlooks[chosen].drifting is :finite(_) }

  var best: Size? = none
  for at, outlook in outlooks {
    invariant if best is some(leader) {
      leader < at and every other in outlooks[..at] {
        if meets(other, limit) { not is_sooner(other.drifting, outlooks[leader].drifting) }
      }
    }

    if not outlook.meets_limit(limit) or outlook.drifting is :endless { continue }
    if best is some(leader) and not outlook.beats(outlooks[leader]) { continue }
    prove every other in outlooks[..at] {
      if meets(other, limit) { not is_sooner(other.drifting, outlook.drifting) }
    } by {
      if best is some(leader) {
        no_sooner_is_transitive(other.drifting, outlooks[leader].drifting, outlook.drifting)
      }
    }

    best = at
  }

  best
}

fn Outlook.beats(self, other: Outlook) -> Bool {
  if @drifting.is_sooner_than(other.drifting) { return true }
  not other.drifting.is_sooner_than(@drifting) and other.healthy.is_sooner_than(@healthy)
}
