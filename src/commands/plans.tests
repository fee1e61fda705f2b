// The plans, and the parts of plans, that tests of several topics share.
import ../bands { Chance }

// `tiny` and `low` are those bands' healthy chances, and they both have the `drifting` one.
pub fn small_bands(tiny: Str = "0.1", low: Str = "0.1", drifting: Str = "0.25") -> Text {
  """
    band tiny: below 390  healthy {tiny}  drifting {drifting}
    band low:  below 398  healthy {low}  drifting {drifting}
    band fine: heavier    healthy rest  drifting rest
    """
}

pub const small_sets = """
  rule one_tiny: 1 of 1 in tiny
  rule two_low: 2 of 3 in tiny low
  set single: one_tiny
  set both: one_tiny two_low
  """

// The limit is on line 8, which is the last.
pub fn small_plan(limit: Str = "10") -> Text { "{small_bands()}\n{small_sets}\nlimit {limit}" }

// Two bands, where a drifting filler's cans are low half of the time.
pub fn low_or_fine(healthy: Chance) -> Text {
  """
    band low:  below 398  healthy {healthy}  drifting 50%
    band fine: heavier    healthy {1 - healthy}  drifting 50%
    """
}

// A plan with a set for each side. `low` and `high` are the chances that end those bands' lines.
pub fn two_sided(low: Str, high: Str) -> Text {
  """
    band low:  below 396  {low}
    band fine: up to 404  healthy rest  drifting rest
    band high: heavier    {high}
    rule under: 1 of 1 in low
    rule over: 1 of 1 in high
    set lows: under
    set highs: over
    limit 100
    """
}

// The scale can give no reading in the band `gap`.
pub const whole_grams = """
  healthy: mean 400 spread 2
  drift light: mean 397.5 spread 2
  drift erratic: mean 400 spread 3.2
  scale 1
  band low: below 396
  band edge: up to 396
  band gap: below 396.8
  band fine: up to 404
  band high: heavier
  rule out: 1 of 1 in low high
  set limits: out
  limit 20
  """

// A healthy filler and three bands with these edges, for a test to add its drifts and sets to.
pub fn described_bands(low: Int = 396, high: Int = 404) -> Text {
  """
    healthy: mean 400 spread 2
    band low:  below {low}
    band fine: up to {high}
    band high: heavier
    """
}

// Eight bands with no chances, each as wide as the spread of `two_drifts`.
pub const sigma_bands = """
  band low3: below 394
  band low2: below 396
  band low1: below 398
  band low0: below 400
  band high0: up to 402
  band high1: up to 404
  band high2: up to 406
  band high3: heavier
  """

pub const sigma_sets = """
  rule one_out: 1 of 1 in low3 high3
  rule two_low: 2 of 3 in low3 low2
  rule two_high: 2 of 3 in high2 high3
  rule nine_low: 9 in a row in low3 low2 low1 low0
  rule nine_high: 9 in a row in high0 high1 high2 high3
  set limits_only: one_out
  set two_of_three: one_out two_low two_high
  set long_runs: one_out nine_low nine_high
  """

pub const one_drift = "healthy: mean 400 spread 2\ndrift light: mean 398 spread 2"
pub const two_drifts = "{one_drift}\ndrift jam: mean 396 spread 2 share 3"

pub fn sigma_plan(fillers: Str, limit: Str = "200") -> Text {
  "{fillers}\n{sigma_bands}\n{sigma_sets}\nlimit {limit}"
}
