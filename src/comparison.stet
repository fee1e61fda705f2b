// Takes each of a plan's rule sets through its chain to its averages, and picks one.
import parallel
import ./average { average_readings }
import ./bands { Band }
import ./chain
import ./fraction { Fraction }
import ./plan { Limit, Plan, Readings, RuleSet }
import ./recommend { Outlook }

pub data Candidate { name: Text, histories: Size, states: Size, outlook: Outlook }

// `recommended` is a position in `candidates`.
pub data Comparison { candidates: List<Candidate>, limit: Limit, recommended: Size? }

// A chain with fewer histories than this is solved in seconds.
pub const many_histories = 10_000

// Calls `on_large` with a set's name as soon as it's found to have many histories.
pub fn compare(plan: Plan, on_large: fn(Str)) -> Comparison {
  candidates = plan.sets.map(set => study(set, plan.bands, () => on_large(set.name)))
  outlooks = candidates.map(candidate => candidate.outlook)
  recommended = recommend.recommend(outlooks, as_fraction(plan.limit))
  Comparison { candidates, limit: plan.limit, recommended }
}

pub fn Comparison.meets_limit(self, candidate: Candidate) -> Bool {
  candidate.outlook.meets_limit(as_fraction(@limit))
}

fn study(set: RuleSet, bands: [Band], on_large: fn()) -> Candidate {
  histories = chain.build(set.rules, bands.size, count => if count == many_histories { on_large() })
  merged = histories.merged()
  (healthy, drifting) = parallel.both_complete(
    () => average_readings(set.rules, merged, bands.map(band => band.healthy)),
    () => average_readings(set.rules, merged, bands.map(band => band.drifting)),
  )

  outlook = Outlook { healthy, drifting }
  Candidate { name: set.name, histories: histories.rows.size, states: merged.rows.size, outlook }
}

fn as_fraction(limit: Limit) -> Fraction {
  one: Readings = 1
  Fraction(u64(limit.units), u64(one.units))
}
