// The table that `compare` prints, and its recommendation.
import server/scenarios { CommandResult, run_command, write_file }
import ../main { with_tool }
import ./plans { low_or_fine, small_bands, small_plan, small_sets, two_sided }

// By hand, with t for tiny, l for low and f for fine: `both` averages
// (1 + l + l f) / (1 - f - l f²), which is 1.18 / 0.136 and 1.375 / 0.4375.
test "compare prints the averages, and recommends the faster set if it meets the limit"
    with scenarios {
  with_tool(() => {
    stdout = """
      Average readings until a stop. A healthy filler has to average at least 10.

      Set     Histories  Merged  Healthy  Drifting  Limit
      single          1       1    10.00      4.00  met
      both            3       3     8.68      3.14  missed

      Recommended: single
      It catches the drift in 4.00 readings on average.

      """
    expect run_command("compare plan") == CommandResult { stdout }

    fractions = """

      Exact averages:
      single healthy 10
      single drifting 4
      both healthy 295/34
      both drifting 22/7

      """
    expect run_command("compare plan --exact") == CommandResult { stdout: stdout + fractions }

    // 295/34 is 8.676470588235…
    write_file("plan", small_plan(limit: "8.676470588"))
    expect run_command("compare plan").stdout.contains("Recommended: both\n")
    write_file("plan", small_plan(limit: "8.676470589"))
    expect run_command("compare plan").stdout.contains("Recommended: single\n")
  })
}

// Rule sets for small_bands. K in a row of a chance p averages 1/p + … + 1/p^K.
table Known | rule: Str                | states: Int | healthy: Int | drifting: Int {
  any_light | "1 of 1 in tiny low"     | 1           | 5            | 2
  any_tiny  | "1 of 1 in tiny"         | 1           | 10           | 4
  any_low   | "1 of 9 in low"          | 1           | 10           | 4
  two_light | "2 in a row in tiny low" | 2           | 30           | 6
  two_tiny  | "2 in a row in tiny"     | 2           | 110          | 20
}

type KnownSets = List<Known> where 1 <= it.size <= 12

// Checks each row that's printed for a plan with these sets, and the recommendation under them.
fn check_comparison(sets: [Known], limit: Int) {
  var text = "{small_bands()}\nlimit {limit}\n"
  for at, set in sets { text.add("rule r{at}: {set.rule}\nset s{at}: r{at}\n") }
  write_file("plan", text)
  outcome = run_command("compare plan")
  lines = outcome.stdout.lines()
  var best: Int? = none
  for at, set in sets {
    verdict = if set.healthy >= limit { "met" } else { "missed" }
    expect lines[3 + at].words().list().join(" ")
      == "s{at} {set.states} {set.states} {set.healthy}.00 {set.drifting}.00 {verdict}"
    is_faster = if best is some(leader) { set.drifting < sets[leader].drifting } else { true }
    if set.healthy >= limit and is_faster { best = at }
  }

  expect lines[3 + sets.size..].join("\n") == match best {
    some(at) =>
      "\nRecommended: s{at}\nIt catches the drift in {sets[at].drifting}.00 readings on average."
    none => "\nNo set is recommended: none meets the false alarm limit."
  }

  expect outcome.exit_code == if best is none { 1 } else { 0 }

  var stdout = outcome.stdout + "\nExact averages:\n"
  for at, set in sets {
    stdout.add("s{at} healthy {set.healthy}\ns{at} drifting {set.drifting}\n")
  }

  expect run_command("compare plan --exact") == CommandResult { ..outcome, stdout }
}

test "the best set is recommended wherever it's listed" with scenarios {
  with_tool(
    () => for position in 0..7 {
      var sets: List<Known> = [:two_tiny, :any_light, :two_light, :any_light, :two_tiny, :two_light]
      sets.insert(position, :any_tiny)
      check_comparison(sets, 10)
    }
  )
}

test "compare prints every set, and recommends the best of them" (sets: KnownSets) with scenarios {
  with_tool(() => for limit in [5, 6, 10, 11, 110, 111] { check_comparison(sets, limit) })
}

test "a healthy filler's `never` meets the limit, and the first of two equal sets wins"
    with scenarios {
  text = two_sided("healthy 1% drifting 25%", "healthy 0 drifting 25%") + "\nset highs_too: over"
  with_tool(() => {
    write_file("plan", text)
    stdout = """
      Average readings until a stop. A healthy filler has to average at least 100.

      Set        Histories  Merged  Healthy  Drifting  Limit
      lows               1       1   100.00      4.00  met
      highs              1       1    never      4.00  met
      highs_too          1       1    never      4.00  met

      Recommended: highs
      It catches the drift in 4.00 readings on average.

      Exact averages:
      lows healthy 100
      lows drifting 4
      highs healthy never
      highs drifting 4
      highs_too healthy never
      highs_too drifting 4

      """
    expect run_command("compare plan --exact") == CommandResult { stdout }
  })
}

test "compare says why no set is recommended" with scenarios {
  with_tool(() => {
    write_file("plan", small_plan(limit: "1000"))
    strict = run_command("compare plan")
    expect strict.exit_code == 1
    expect strict.stdout.ends_with("No set is recommended: none meets the false alarm limit.\n")

    write_file("plan", "{small_bands(drifting: "0")}\n{small_sets}\nlimit 10")
    blind = run_command("compare plan")
    expect blind.exit_code == 1
    expect blind.stdout.contains("10.00     never  met\n")
    expect blind.stdout.ends_with("never catch the drift.\n")
  })
}

test "no set is recommended if the only one that catches the drift misses the limit"
    with scenarios {
  text = two_sided("healthy 4% drifting 50%", "healthy 0.5% drifting 0")
  with_tool(() => {
    write_file("plan", text)
    stdout = """
      Average readings until a stop. A healthy filler has to average at least 100.

      Set    Histories  Merged  Healthy  Drifting  Limit
      lows           1       1    25.00      2.00  missed
      highs          1       1   200.00     never  met

      No set is recommended: those that meet the false alarm limit never catch the drift.

      """
    expect run_command("compare plan") == CommandResult { exit_code: 1, stdout }
  })
}

test "a set that misses a limit that's printed as its own average is explained" with scenarios {
  text = """
    {low_or_fine(0.06)}
    rule one_low: 1 in a row in low
    rule two_low: 2 of 2 in low
    set single: one_low
    set pairs: two_low
    set either: one_low two_low
    limit 16.67
    """
  with_tool(() => {
    write_file("plan", text)
    stdout = """
      Average readings until a stop. A healthy filler has to average at least 16.67.

      Set     Histories  Merged  Healthy  Drifting  Limit
      single          1       1    16.67      2.00  missed
      pairs           2       2   294.44      6.00  met
      either          1       1    16.67      2.00  missed

      single is just under the limit, though rounding hides it.
      either is just under the limit, though rounding hides it.

      Recommended: pairs
      It catches the drift in 6.00 readings on average.

      """
    expect run_command("compare plan") == CommandResult { stdout }
  })
}

test "a hidden miss of a limit in hours is explained, even if no set is recommended"
    with scenarios {
  text = """
    {low_or_fine(0.03)}
    rule one_low: 1 in a row in low
    set single: one_low
    limit 2.7778 hours
    every 5 minutes
    """
  with_tool(() => {
    write_file("plan", text)
    stdout = """
      Average readings until a stop. A healthy filler has to average at least 33.33 (2.7778 hours).

      Set     Histories  Merged  Healthy  Drifting  Limit
      single          1       1    33.33      2.00  missed

      single is just under the limit, though rounding hides it.

      No set is recommended: none meets the false alarm limit.

      Exact averages:
      single healthy 100/3
      single drifting 2

      """
    expect run_command("compare plan --exact") == CommandResult { exit_code: 1, stdout }
  })
}
