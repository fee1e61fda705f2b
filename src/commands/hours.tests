// The time between readings, and limits in hours.
import server/scenarios { CommandResult, run_command, write_file }
import ../main { with_tool }
import ../timing { Interval }
import ./plans { described_bands, sigma_plan, small_bands, small_plan, small_sets, two_drifts }

// A plan with no limit.
const three_sets = """
  {small_bands(tiny: "0.2%", low: "0.8%")}
  rule one_tiny: 1 of 1 in tiny
  rule one_low: 1 of 1 in tiny low
  rule two_low: 2 in a row in tiny low
  set wide: one_tiny
  set tight: one_low
  set pairs: two_low
  """

const timed_drifts = """
  limit 7.5 hours
  {described_bands()}
  drift light: mean 396 spread 2 share 3
  drift jam: mean 370 spread 2
  rule one_low: 1 of 1 in low
  rule two_low: 2 of 3 in low
  set single: one_low
  set double: two_low
  every 10 minutes
  """

test "with `every`, the recommendation gives minutes too" with scenarios {
  with_tool(() => {
    write_file("plan", "every 240 minutes\n{three_sets}\nlimit 600\n")
    stdout = """
      Average readings until a stop. A healthy filler has to average at least 600.

      Set    Histories  Merged    Healthy  Drifting  Limit
      wide           1       1     500.00      4.00  missed
      tight          1       1     100.00      2.00  missed
      pairs          2       2  10,100.00      6.00  met

      Recommended: pairs
      It catches the drift in 6.00 readings (1,440.00 minutes) on average.

      """
    expect run_command("compare plan") == CommandResult { stdout }
  })
}

test "with several drifts, the minutes are Overall's" with scenarios {
  with_tool(() => {
    write_file("plan", timed_drifts)
    stdout = """
      Average readings until a stop. A healthy filler has to average at least 45.00 (7.5 hours).

      Set     Histories  Merged   Healthy  light   jam  Overall  Limit
      single          1       1     43.96   2.00  1.00     1.75  missed
      double          3       3  1,021.13   4.67  2.00     4.00  met

      Recommended: double
      It catches the drift in 4.00 readings (40.00 minutes) on average.

      """
    expect run_command("compare plan") == CommandResult { stdout }
  })
}

fn without_minutes(outcome: CommandResult) -> CommandResult {
  (before, some(rest)) = outcome.stdout.cut_text(" readings (") else return outcome
  (_, some(after)) = rest.cut_text(" minutes)") else return outcome
  CommandResult { ..outcome, stdout: "{before} readings{after}" }
}

test "adding `every` changes nothing that's printed but the recommendation's minutes" (
  interval: Interval,
  limit: u8,
) with scenarios {
  readings = "{Int(limit) + 1}"
  text = each(small_plan(limit: readings), sigma_plan(two_drifts, limit: readings))
  with_tool(() => {
    write_file("plan", text)
    write_file("timed", "{text}\nevery {interval} minutes")
    expect without_minutes(run_command("compare timed --exact"))
      == run_command("compare plan --exact")
    expect run_command("chances timed") == run_command("chances plan")
  })
}

test "a replay says nothing of time" with scenarios {
  with_tool(() => {
    write_file("plan", timed_drifts)
    stdout = """
      Stop at reading 3 (line 3 of the log).
        two_low fired (2 of 3):
          reading 1 weighs 395.5 (low)
          reading 3 weighs 394 (low)

      """
    expect run_command("replay plan double -", input: "395.5\n401\n394\n400\n")
      == CommandResult { exit_code: 1, stdout }
  })
}

test "a limit in hours is turned into readings" with scenarios {
  with_tool(() => {
    write_file("plan", "{three_sets}\nevery 5 minutes\nlimit 40 hours\n")
    stdout = """
      Average readings until a stop. A healthy filler has to average at least 480.00 (40 hours).

      Set    Histories  Merged    Healthy  Drifting  Limit
      wide           1       1     500.00      4.00  met
      tight          1       1     100.00      2.00  missed
      pairs          2       2  10,100.00      6.00  met

      Recommended: wide
      It catches the drift in 4.00 readings (20.00 minutes) on average.

      """
    expect run_command("compare plan") == CommandResult { stdout }
  })
}

test "no set is recommended if none runs for enough hours" with scenarios {
  with_tool(() => {
    write_file("plan", "{three_sets}\nevery 1 minutes\nlimit 1000.50 hours\n")
    stdout = """
      Average readings until a stop. A healthy filler has to average at least 60,030.00 (1,000.5 hours).

      Set    Histories  Merged    Healthy  Drifting  Limit
      wide           1       1     500.00      4.00  missed
      tight          1       1     100.00      2.00  missed
      pairs          2       2  10,100.00      6.00  missed

      No set is recommended: none meets the false alarm limit.

      """
    expect run_command("compare plan") == CommandResult { exit_code: 1, stdout }
  })
}

// The set `wide` averages 500 readings, which are 50 hours at 6 minutes and 41 2/3 hours at 5.
test "a limit in hours isn't rounded to be compared" with scenarios {
  (interval, met, missed) = each((6, "50", "50.000000001"), (5, "41.666666666", "41.666666667"))
  with_tool(
    () => for (hours, best) in [(met, "wide"), (missed, "pairs")] {
      write_file("plan", "{three_sets}\nevery {interval} minutes\nlimit {hours} hours\n")
      stdout = run_command("compare plan").stdout
      expect stdout.contains(" at least 500.00 ({hours} hours).\n")
      expect stdout.contains("Recommended: {best}\n")
    }
  )
}

// With a chance of 0.07, `single` averages 100/7 readings, which are 5 hours at 21 minutes.
test "an average that's exactly the limit meets it, even if neither is a decimal" with scenarios {
  text = "{small_bands(tiny: "0.07")}\n{small_sets}\nlimit 5 hours\nevery 21 minutes"
  with_tool(() => {
    write_file("plan", text)
    expect run_command("compare plan").stdout.contains("Recommended: single\n")
  })
}
