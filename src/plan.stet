// The quality manager's plan: fillers, bands, candidate rule sets, the false alarm limit and the
// time between readings. parser.stet reads one from its text.
import ./bands { Band, Chance, Top }
import ./limit { Limit, covers }
import ./overall { Share }
import ./rules { Rule }
import ./scale { ScaleStep }
import ./timing { Interval }

pub data RuleSet { name: Text, rules: List<Rule> }

// A plan with typed chances has one drift, which has no name.
pub data Drift { name: Text?, share: Share, chances: List<Chance> }

// Each filler has a chance for each band.
pub data Plan {
  bands: List<Band>,
  healthy: List<Chance>,
  drifts: List<Drift>,
  sets: List<RuleSet>,
  limit: Limit,
  interval: Interval?,
  scale: ScaleStep?,
}

// Why a plan was refused. `line` is none if the mistake is in the plan as a whole.
pub data Mistake { line: Int? = none, message: Text }

pub fn mistake(take message: Text) -> Mistake { Mistake { message } }

pub spec fn is_rising(tops: [Top]) -> Bool {
  every at in 1..tops.size { tops[at - 1].is_under(tops[at]) }
}

pub spec fn are_defined(rules: [Rule], band_count: Int) -> Bool {
  every rule in rules {
    not rule.bands.is_empty() and every band in rule.bands { 0 <= band < band_count }
  }
}

pub spec fn are_usable(sets: [RuleSet], band_count: Int) -> Bool {
  every set in sets {
    not set.rules.is_empty() and are_defined(set.rules, band_count)
  }
}

spec fn are_chances(chances: [Chance], band_count: Int) -> Bool {
  chances.size == band_count and chances.sum() == 1
}

// Each filler's chances add up to exactly 1, the bands rise and cover every weight, and there are
// sets, whose rules count only those bands. A limit in hours has the plan's own interval, and is no
// shorter than that.
pub spec fn is_valid(plan: Plan) -> Bool {
  are_chances(plan.healthy, plan.bands.size)
    and not plan.drifts.is_empty()
    and (every drift in plan.drifts { are_chances(drift.chances, plan.bands.size) })
    and is_rising(plan.bands.map(band => band.top))
    and (plan.bands.last() is some(heaviest) and heaviest.top is :open)
    and not plan.sets.is_empty()
    and are_usable(plan.sets, plan.bands.size)
    and if plan.limit is :hours(hours, interval) {
      plan.interval == interval and covers(hours, interval)
    }
}
