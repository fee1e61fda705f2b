// Large sets: the warning of a long wait, and the limits on histories and on merged states.
import server/scenarios { CommandResult, run_command, write_file }
import ../main { refused, with_tool }
import ../samples { edited }
import ./plans { low_or_fine, small_plan, whole_grams }

fn long_wait(set: Str) -> Text {
  "filler: set {set} has 2,000 states or more after merging, so it may need much time and memory\n"
}

test "compare warns of a large merged chain, and still solves it" with scenarios {
  with_tool(() => {
    large = """
      {low_or_fine(0.001)}
      rule far_apart: 2 of 2000 in low
      set wide: far_apart
      limit 200
      """
    write_file("plan", large)
    stdout = """
      Average readings until a stop. A healthy filler has to average at least 200.

      Set   Histories  Merged   Healthy  Drifting  Limit
      wide      2,000   2,000  2,156.52      4.00  met

      Recommended: wide
      It catches the drift in 4.00 readings on average.

      """
    expect run_command("compare plan") == CommandResult { stdout, stderr: long_wait("wide") }
  })
}

test "compare doesn't warn of many histories that merge to a few" with scenarios {
  with_tool(() => {
    // The first rule always fires on reading 14, so nothing that the second remembers matters.
    large = """
      {low_or_fine(0.1)}
      rule any_14: 14 in a row in low fine
      rule half_low: 15 of 30 in low
      set wide: any_14 half_low
      limit 10
      """
    write_file("plan", large)
    outcome = run_command("compare plan")
    expect outcome.stdout.contains("wide     16,383      14    14.00     14.00  met\n")
    expect outcome.stderr.is_empty()
  })
}

test "a large set is warned of once, however many drifts there are" with scenarios {
  with_tool(() => {
    large = """
      rule any_14: 14 in a row in low edge gap fine high
      rule half_low: 15 of 30 in low
      rule far_apart: 2 of 2000 in gap
      set quick: any_14 half_low
      set wide: far_apart
      """
    write_file("plan", "{whole_grams}\n{large}")
    outcome = run_command("compare plan")
    expect outcome.stdout.contains("16,383      14    14.00  14.00    14.00    14.00  missed\n")
    expect outcome.stderr == long_wait("wide")
  })
}

test "compare takes a set with many histories that merge to a few" with scenarios {
  with_tool(() => {
    large = """
      {low_or_fine(0.1)}
      rule two_low: 2 of 3 in low
      rule many_low: 14 of 37 in low
      set both: two_low many_low
      limit 20
      """
    write_file("plan", large)
    stdout = """
      Average readings until a stop. A healthy filler has to average at least 20.

      Set   Histories  Merged  Healthy  Drifting  Limit
      both    121,393       3    62.63      4.67  met

      Recommended: both
      It catches the drift in 4.67 readings on average.

      """
    expect run_command("compare plan") == CommandResult { stdout }
  })
}

fn too_wide(set: Str) -> CommandResult {
  refused("set {set} has more than 200,000 histories, so it can't be compared")
}

fn too_many_states(set: Str) -> CommandResult {
  refused("set {set} has more than 50,000 states after merging, so it can't be compared")
}

test "compare names the first set that's too wide, and replay still takes it" with scenarios {
  with_tool(() => {
    wide = """
      rule half_low: 20 of 40 in low
      set wide: half_low
      set also_wide: one_tiny half_low
      """
    write_file("plan", "{small_plan()}\n{wide}")
    expect run_command("compare plan") == too_wide("wide")
    expect run_command("replay plan wide -", input: "395\n".repeat(19))
      == CommandResult { stdout: "No stop in 19 readings.\n" }
    expect run_command("replay plan wide -", input: "395\n".repeat(20)).exit_code == 1
  })
}

// `2 of N` has N histories, and none of them merge. Each plan is refused, so no set is solved or
// warned of, and a set that's passed over is within both limits.
test "compare names the first set that's over either limit, and histories come first"
    with scenarios {
  (first, second, expected) = each(
    (3, 60_000, too_many_states("second")),
    (50_000, 50_001, too_many_states("second")),
    (50_001, 200_001, too_many_states("first")),
    (200_000, 3, too_many_states("first")),
    (200_001, 50_001, too_wide("first")),
  )
  text = """
    {low_or_fine(0.1)}
    rule one: 2 of {first} in low
    rule other: 2 of {second} in low
    set first: one
    set second: other
    limit 20
    """
  with_tool(() => {
    write_file("plan", text)
    expect run_command("compare plan") == expected
  })
}

test "chances takes a set of any size, but not a bad plan" with scenarios {
  with_tool(() => {
    expected = run_command("chances plan")
    expect expected.exit_code == 0
    write_file("plan", "{small_plan()}\nrule half_low: 20 of 40 in low\nset wide: half_low")
    expect run_command("chances plan") == expected
    write_file("plan", edited(small_plan(), "2 of 3", "3 of 2"))
    expect run_command("chances plan") == refused("plan, line 5: 3 of 2 can never happen")
  })
}
