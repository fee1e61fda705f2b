// Takes each of a plan's rule sets through its chain to its averages, and picks one.
import parallel
import ./average { average_readings, is_average }
import ./bands { Band }
import ./chain { Chain }
import ./limit { Limit, lasts }
import ./overall { Weighted, is_overall, overall_of }
import ./plan { Drift, Plan, RuleSet, is_valid }
import ./recommend { Outlook, is_best, meets }
import ./timing { Interval }

pub data Candidate {
  name: Text,
  histories: Size,
  states: Size,
  by_drift: List<Weighted>,  // In the order of the plan's drifts.
  outlook: Outlook,
}

// `recommended` is a position in `candidates`.
pub type Comparison {
  pub readonly candidates: List<Candidate>,
  pub readonly drifts: List<Drift>,
  pub readonly limit: Limit,
  pub readonly interval: Interval?,
  pub readonly recommended: Size?,
}
  claim every candidate in @candidates { is_within_limits(candidate.histories, candidate.states) }
  // The recommended set is the best of all those that are listed.
  claim is_best(@recommended, @candidates.map(candidate => candidate.outlook), @limit.in_readings())

// It's the merged chain that's solved, so its size is what can mean a long wait.
pub const many_merged_states = 2000

pub const max_histories = 200_000
pub const max_merged_states = 50_000

// The claims give both limits as numerals, and the code gives them by name, so that a slip in a
// constant fails a proof and doesn't change what's proved.
spec fn is_within_limits(histories: Int, merged_states: Int) -> Bool {
  histories <= 200_000 and merged_states <= 50_000
}

pub type TooLarge = histories(set_name: Text) | states(set_name: Text)

// The candidate has this set's name, its exact average for each filler, and the drifts' mean.
pub spec fn is_study_of(candidate: Candidate, set: RuleSet, plan: Plan) -> Bool {
  candidate.name == set.name
    and is_average(candidate.outlook.healthy, set.rules, plan.healthy)
    and candidate.by_drift.size == plan.drifts.size
    and (every at, drift in plan.drifts {
      is_average(candidate.by_drift[at].average, set.rules, drift.chances)
        and candidate.by_drift[at].share == drift.share
    })
    and is_overall(candidate.outlook.overall, candidate.by_drift)
}

// Each of the plan's sets is listed, in order, and they're held to the plan's limit.
pub spec fn is_comparison_of(comparison: Comparison, plan: Plan) -> Bool {
  comparison.limit == plan.limit
    and comparison.interval == plan.interval
    and comparison.drifts == plan.drifts
    and comparison.candidates.size == plan.sets.size
    and every at, set in plan.sets { is_study_of(comparison.candidates[at], set, plan) }
}

// The set's chain has been built and merged, and was within the limit each time.
spec fn is_known_to_fit(set: RuleSet, bands: Int) -> Bool {
  any chain.build(rules, band_count, _) returned some(histories) {
    rules == set.rules
      and band_count == bands
      and any Chain.merged(built) returned merged {
        built == histories and is_within_limits(histories.rows.size, merged.rows.size)
      }
  }
}

// Calls `on_large` with a set's name before solving it, if it has many states after merging.
pub fn compare(plan: Plan, on_large: fn(Str)) -> Comparison {
  proved require is_valid(plan)

  claim if succeeds { is_comparison_of(result, plan) }

  // No drift can go on for ever under the recommended set, however rare that drift is.
  claim if succeeds and result.recommended is some(best) {
    every drift in result.candidates[best].by_drift { drift.average is :finite(_) }
  }

  // Under the recommended set, a healthy filler averages at least the hours that were asked for.
  claim if succeeds and result.recommended is some(best) and plan.limit is :hours(hours, _) {
    plan.interval is some(interval)
      and lasts(result.candidates[best].outlook.healthy, interval, hours)
  }

  // No set is solved until every set is known to be within both limits.
  claim before study(_, _, _) {
    every set in plan.sets { is_known_to_fit(set, plan.bands.size) }
  }

  // A plan is only refused once a chain has been found to be over one of them.
  claim if fails {
    (any chain.build(_, _, most) returned none { most == 200_000 })
      or any Chain.merged(_) returned merged { merged.rows.size > 50_000 }
  }

  // Each chain is dropped here and built again later, so that only one is in memory at a time.
  for set in plan.sets { _ = chain_of(set, plan.bands) }

  var candidates = List<Candidate>()
  for done, set in plan.sets {
    invariant candidates.size == done and every at, candidate in candidates {
      is_study_of(candidate, plan.sets[at], plan)
        and is_within_limits(candidate.histories, candidate.states)
    }

    candidates.push(study(set, plan, () => on_large(set.name)))
  }

  outlooks = candidates.map(candidate => candidate.outlook)
  recommended = recommend.recommend(outlooks, plan.limit.in_readings())
  Comparison {
    candidates,
    drifts: plan.drifts,
    limit: plan.limit,
    interval: plan.interval,
    recommended,
  }
}

pub fn Comparison.meets_limit(self, candidate: Candidate) -> Bool {
  claim result == meets(candidate.outlook, @limit.in_readings())
  claim if @limit is :hours(hours, interval) {
    result == lasts(candidate.outlook.healthy, interval, hours)
  }

  candidate.outlook.meets_limit(@limit.in_readings())
}

// Returns how many histories the set has, and the chain that they merge to.
fn chain_of(set: RuleSet, bands: [Band]) -> (Size, Chain) {
  histories =
    chain.build(set.rules, bands.size, max_histories) else fail TooLarge.histories(set.name)
  merged = histories.merged()
  if merged.rows.size > max_merged_states { fail TooLarge.states(set.name) }
  (histories.rows.size, merged)
}

fn study(set: RuleSet, plan: Plan, on_large: fn()) -> Candidate {
  proved require is_valid(plan)

  claim if succeeds {
    is_study_of(result, set, plan) and is_within_limits(result.histories, result.states)
  }

  (histories, merged) = chain_of(set, plan.bands)
  if merged.rows.size >= many_merged_states { on_large() }
  (healthy, by_drift) = parallel.both_complete(
    () => average_readings(set.rules, merged, plan.healthy),
    () => parallel.map(plan.drifts, drift => {
      Weighted { average: average_readings(set.rules, merged, drift.chances), share: drift.share }
    }),
  )

  outlook = Outlook { healthy, overall: overall_of(by_drift) }
  Candidate { name: set.name, histories, states: merged.rows.size, by_drift, outlook }
}
