// Comparing sets for fillers that are described by their means and spreads.
import server/scenarios { CommandResult, run_command, write_file }
import ../main { with_tool }
import ./plans { described_bands, one_drift, sigma_plan, two_drifts }

test "compare has a column for each drift, and recommends by Overall" with scenarios {
  with_tool(() => {
    write_file("plan", sigma_plan(two_drifts))
    stdout = """
      Average readings until a stop. A healthy filler has to average at least 200.

      Set           Histories  Merged  Healthy  light   jam  Overall  Limit
      limits_only           1       1   370.40  43.89  6.30    15.70  met
      two_of_three          7       7   225.44  20.01  3.65     7.74  met
      long_runs            17      17   216.70  17.05  5.14     8.12  met

      Recommended: two_of_three
      It catches the drift in 7.74 readings on average.

      """
    expect run_command("compare plan") == CommandResult { stdout }
  })
}

test "a scale changes the averages, and one drift has no Overall" with scenarios {
  with_tool(() => {
    write_file("plan", sigma_plan("{one_drift}\nscale 1"))
    stdout = """
      Average readings until a stop. A healthy filler has to average at least 200.

      Set           Histories  Merged  Healthy  light  Limit
      limits_only           1       1   866.51  81.73  met
      two_of_three          7       7   594.89  38.05  met
      long_runs            17      17   189.02  28.87  missed

      Recommended: two_of_three
      It catches the drift in 38.05 readings on average.

      """
    expect run_command("compare plan") == CommandResult { stdout }
  })
}

test "no set is recommended if each that meets the limit misses a drift" with scenarios {
  with_tool(() => {
    text = """
      {described_bands()}
      drift light: mean 396 spread 2
      drift stuck_open: mean 420 spread 2
      rule under: 1 of 1 in low
      rule over: 1 of 1 in high
      set lows: under
      set both: under over
      limit 30
      """
    write_file("plan", text)
    stdout = """
      Average readings until a stop. A healthy filler has to average at least 30.

      Set   Histories  Merged  Healthy  light  stuck_open  Overall  Limit
      lows          1       1    43.96   2.00       never    never  met
      both          1       1    21.98   2.00        1.00     1.50  missed

      No set is recommended: none that meets the false alarm limit catches every drift.

      Exact averages:
      lows healthy 250000000000/5687532987
      lows light 2
      lows stuck_open never
      lows overall never
      both healthy 125000000000/5687532987
      both light 500000000000/250015835621
      both stuck_open 1
      both overall 750015835621/500031671242

      """
    expect run_command("compare plan --exact") == CommandResult { exit_code: 1, stdout }
  })
}
