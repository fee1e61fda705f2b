// The plans that tests of several topics share.

pub const small_plan = """
  band tiny: below 390  healthy 0.1   drifting 0.25
  band low:  below 398  healthy 0.1   drifting 0.25
  band fine: heavier    healthy rest  drifting rest
  rule one_tiny: 1 of 1 in tiny
  rule two_low: 2 of 3 in tiny low
  set single: one_tiny
  set both: one_tiny two_low
  limit 10
  """

pub const low_or_fine = """
  band low: below 398 healthy 0.1 drifting 50%
  band fine: heavier healthy 0.9 drifting 50%
  rule two_low: 2 of 3 in low
  limit 20
  """

pub const six_percent = """
  band low: below 398 healthy 0.06 drifting 50%
  band fine: heavier healthy 0.94 drifting 50%
  rule one_low: 1 in a row in low
  rule two_low: 2 of 2 in low
  set single: one_low
  """

pub const typed_limits = """
  band low: below 396 healthy 2.3% drifting 16%
  band fine: up to 404 healthy rest drifting rest
  band high: heavier healthy 0.023 drifting 0
  rule out: 1 of 1 in low high
  set limits: out
  limit 20
  """

// Weights that are differences from the target, so that a sign or a last digit decides the band.
pub const signed_plan = """
  band under: below -2  healthy 0.1   drifting 0.5
  band near:  up to 2   healthy rest  drifting rest
  band over:  heavier   healthy 0.1   drifting 0
  rule two_under: 2 of 3 in under
  rule two_over: 2 in a row in over
  set first: two_over
  set either: two_under two_over
  limit 10
  """

// A plan with no limit, whose next line is line 10.
pub const three_sets = """
  band tiny: below 394 healthy 0.2% drifting 25%
  band low: below 396 healthy 0.8% drifting 25%
  band fine: heavier healthy rest drifting rest
  rule one_tiny: 1 of 1 in tiny
  rule one_low: 1 of 1 in tiny low
  rule two_low: 2 in a row in tiny low
  set wide: one_tiny
  set tight: one_low
  set pairs: two_low
  """

pub const two_drifts = """
  healthy: mean 400 spread 2
  drift light: mean 398 spread 2
  drift jam: mean 396 spread 2 share 3
  band low3: below 394
  band low2: below 396
  band low1: below 398
  band low0: below 400
  band high0: up to 402
  band high1: up to 404
  band high2: up to 406
  band high3: heavier
  rule one_out: 1 of 1 in low3 high3
  rule two_low: 2 of 3 in low3 low2
  rule two_high: 2 of 3 in high2 high3
  rule nine_low: 9 in a row in low3 low2 low1 low0
  rule nine_high: 9 in a row in high0 high1 high2 high3
  set limits_only: one_out
  set two_of_three: one_out two_low two_high
  set long_runs: one_out nine_low nine_high
  limit 200
  """

pub const whole_grams = """
  healthy: mean 400 spread 2
  drift light: mean 397.5 spread 2
  drift erratic: mean 400 spread 3.2
  scale 1
  band low: below 396
  band edge: up to 396
  band gap: below 396.8
  band fine: up to 404
  band high: heavier
  rule out: 1 of 1 in low high
  set limits: out
  limit 20
  """

pub const one_out = """
  healthy: mean 400 spread 2
  drift light: mean 398 spread 2
  band tiny: below 395
  band fine: up to 405
  band high: heavier
  rule one_out: 1 in a row in tiny high
  set limits_only: one_out
  limit 100
  """

pub const timed_drifts = """
  limit 7.5 hours
  healthy: mean 400 spread 2
  drift light: mean 396 spread 2 share 3
  drift jam: mean 370 spread 2
  band low: below 396
  band fine: heavier
  rule one_low: 1 of 1 in low
  rule two_low: 2 of 3 in low
  set single: one_low
  set double: two_low
  every 10 minutes
  """
