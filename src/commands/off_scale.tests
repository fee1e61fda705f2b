// A replay's warning of a reading that's off the plan's scale.
import server/scenarios { CommandResult, becomes_true, run_command, start_command, write_file }
import ../main { with_tool }
import ./logs { needs_space }
import ./plans { described_bands }

// A plan with no scale, which stops on any can that's outside these weights.
fn one_out(low: Int = 395, high: Int = 405) -> Text {
  """
    {described_bands(low, high)}
    drift light: mean 398 spread 2
    rule one_out: 1 in a row in low high
    set limits_only: one_out
    limit 100
    """
}

fn off_scale(log: Str, line: Int, weight: Str, step: Str) -> Text {
  "filler: {log}, line {line}: {weight} isn't a multiple of the scale's step, {step}, so the plan's "
    + "averages may not hold for this log\n"
}

test "a replay doesn't round the log's weights to the scale" with scenarios {
  with_tool(() => {
    write_file("plan", "{one_out(low: 396)}\nscale 1")
    stdout = """
      Stop at reading 2 (line 2 of the log).
        one_out fired (1 of 1):
          reading 2 weighs 395.9 (low)

      """
    expect run_command("replay plan limits_only -", input: "400\n395.9\n390\n")
      == CommandResult { exit_code: 1, stdout, stderr: off_scale("-", 2, "395.9", "1") }
  })
}

test "a replay warns of a reading that's off the scale, even the one that stops it" with scenarios {
  with_tool(() => {
    write_file("plan", "{one_out()}\nscale 1")
    write_file("monday.log", "# Monday\n400.0\n394.6\n")
    stdout = """
      Stop at reading 2 (line 3 of the log).
        one_out fired (1 of 1):
          reading 2 weighs 394.6 (low)

      """
    stderr = "filler: monday.log, line 3: 394.6 isn't a multiple of the scale's step, 1, so the "
      + "plan's averages may not hold for this log\n"
    expect run_command("replay plan limits_only monday.log")
      == CommandResult { exit_code: 1, stdout, stderr }
  })
}

test "a replay warns of the scale just once, and goes on" with scenarios {
  with_tool(() => {
    write_file("plan", "{one_out()}\nscale 0.2")
    stderr = off_scale("-", 4, "401.1", "0.2")
    expect run_command("replay plan limits_only -", input: "400.2\n399.60\n\n401.10\n398.3\n")
      == CommandResult { stdout: "No stop in 4 readings.\n", stderr }
  })
}

test "a replay warns of a negative weight that's off the scale" with scenarios {
  with_tool(() => {
    write_file("plan", "{one_out(low: -4)}\nscale 0.5")
    stderr = off_scale("-", 3, "-0.25", "0.5")
      + "filler: -, line 5: expected one weight, with at most 9 decimal places\n"
    expect run_command("replay plan limits_only -", input: "-4\n-1.5\n-0.25\n0.1\n1,5\n")
      == CommandResult { exit_code: 2, stderr }
  })
}

type Tenths = Int where -60 <= it <= 60
type StepTenths = Int where 1 <= it <= 12

// A can that's none is a comment.
type TenthsLog = List<Tenths?> where it.size <= 8

fn tenths_text(tenths: Int) -> Text { "{F64(tenths) / 10.0}" }

test "a scale adds just one warning to a replay, for the first reading that it couldn't give" (
  cans: TenthsLog,
  step: StepTenths,
) with scenarios {
  around_zero = one_out(low: -5, high: 5)
  log = cans.map(can => if can is some(tenths) { "{tenths}e-1\n" } else { "# 0.01\n" }).join("")
  var warning = ""
  for at, can in cans {
    tenths = can else continue
    is_on_scale = List.filled_by(61, steps => steps * step).has(tenths.abs())
    if warning.is_empty() and not is_on_scale {
      warning = off_scale("-", at + 1, tenths_text(tenths), tenths_text(step))
    }

    if tenths.abs() > 50 { break }
  }

  with_tool(() => {
    write_file("plan", around_zero)
    write_file("scaled", "{around_zero}\nscale {step}e-1")
    plain = run_command("replay plan limits_only -", input: log)
    expect not plain.stderr.contains("scale")
    expect run_command("replay scaled limits_only -", input: log)
      == CommandResult { ..plain, stderr: warning + plain.stderr }
  })
}

test "the scale's warning doesn't wait for the log's end, and outlasts a bad line" with scenarios {
  with_tool(() => {
    write_file("plan", "{one_out()}\nscale 1")
    warning = off_scale("-", 2, "400.000000001", "1")
    replay = start_command("replay plan limits_only -")
    replay.type_text("400\n400.000000001\n")
    expect becomes_true(1s, () => replay.stderr() == warning)

    replay.type_text("#N/A\n")
    expect replay.wait_for_exit(1s) == 2
    expect replay.stderr() == "{warning}filler: -, line 3: {needs_space}\n"
  })
}
