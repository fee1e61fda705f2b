// Runs the real main on a simulated machine. The tests that use it are in commands/, by topic.
import server/scenarios { CommandResult, becomes_true, run_command, start_command, write_file }
import ./commands/plans { one_out, signed_plan, small_plan, whole_grams }

pub fn with_tool(scene: fn()) {
  scenarios.run(main, autostart: false, files: [("plan", small_plan)], scene)
}

pub fn refused(message: Str) -> CommandResult {
  CommandResult { exit_code: 2, stderr: "filler: {message}\n" }
}

fn no_weights(log: Str) -> CommandResult { refused("{log}: the log has no weights") }

test "two rules that fire on the same reading cause one stop" with scenarios {
  with_tool(() => {
    write_file("log", "# Monday\r\n400\r\n397.50\r\n\r\n398  # new lid\r\n389\r\n380\r\n")
    stdout = """
      Stop at reading 4 (line 6 of the log).
        one_tiny fired (1 of 1):
          reading 4 weighs 389 (tiny)
        two_low fired (2 of 3):
          reading 2 weighs 397.5 (low)
          reading 4 weighs 389 (tiny)

      """
    expect run_command("replay plan both log") == CommandResult { exit_code: 1, stdout }
  })
}

test "however many rules fire on one reading, each is listed under the one stop" with scenarios {
  var text = "", stdout = "Stop at reading 2 (line 2 of the log).\n"
  numbers = List.filled_by(9, at => at + 2)
  for n in numbers { text.add("band b{n}: below {n} healthy 0.1 drifting 0.1\n") }
  text.add("band top: heavier healthy rest drifting rest\n")
  for n in numbers {
    text.add("rule r{n}: 2 of {n} in {numbers.map(band => "b{band}").join(" ")}\n")
    stdout.add("  r{n} fired (2 of {n}):\n")
    stdout.add("    reading 1 weighs 9.5 (b10)\n    reading 2 weighs 1 (b2)\n")
  }

  text.add("set all: {numbers.map(n => "r{n}").join(" ")}\nlimit 1\n")
  with_tool(() => {
    write_file("plan", text)
    expect run_command("replay plan all -", input: "9.5\n1\n1\n")
      == CommandResult { exit_code: 1, stdout }
  })
}

test "a log with no pattern has no stop" with scenarios {
  with_tool(() => {
    expect run_command("replay plan both -", input: "397\n400\n400\n397")
      == CommandResult { stdout: "No stop in 4 readings.\n" }
    expect run_command("replay plan both -", input: "# Monday\n400")
      == CommandResult { stdout: "No stop in 1 reading.\n" }
  })
}

test "a log with no weights is refused" with scenarios {
  log = each("", "\u{feff}", "\r\n", "# Monday\n\n")
  with_tool(() => {
    write_file("monday", log)
    expect run_command("replay plan both monday") == no_weights("monday")
    expect run_command("replay plan both -", input: log) == no_weights("-")
  })
}

test "a bad line is refused before the stop, and isn't read after it" with scenarios {
  with_tool(() => {
    write_file("log", "400\n39 7\n380\n")
    expect run_command("replay plan both log")
      == refused("log, line 2: expected one weight, with at most 9 decimal places")
    expect run_command("replay plan both -", input: "380\njammed\n").exit_code == 1
  })
}

const needs_space = "expected one weight, and a comment needs a space after `#`"

test "a spreadsheet's error or a numbered reading isn't taken for a comment" with scenarios {
  with_tool(() => {
    write_file("log", "395\n#N/A\n#N/A\n395\n")
    expect run_command("replay plan both log") == refused("log, line 2: {needs_space}")
    write_file("log", "#1 400\n#2 380\n")
    expect run_command("replay plan both log") == refused("log, line 1: {needs_space}")
    write_file("log", "400\n\n \t#####\n")
    expect run_command("replay plan both log") == refused("log, line 3: {needs_space}")
  })
}

test "`#` needs no space after a weight, after the stop or in a plan" with scenarios {
  with_tool(() => {
    write_file("plan", "#Peas\n{small_plan}#cans\n")
    write_file("log", "# Monday\n#\n  #\tline 2\n400 #checked\n395#again\n400\n")
    expect run_command("replay plan both log")
      == CommandResult { stdout: "No stop in 3 readings.\n" }

    write_file("log", "# Monday\n400\n395\n397.5\n#N/A\n")
    stdout = """
      Stop at reading 3 (line 4 of the log).
        two_low fired (2 of 3):
          reading 2 weighs 395 (low)
          reading 3 weighs 397.5 (low)

      """
    expect run_command("replay plan both log") == CommandResult { exit_code: 1, stdout }
  })
}

const run_together =
  "several lines have run together. Save the file with Unix (LF) or Windows (CR LF) line endings"

test "a comment doesn't hide the weights after it, in a log whose lines end with CR"
    with scenarios {
  with_tool(() => {
    write_file("log", "# Monday\r400\r380\r")
    expect run_command("replay plan both log") == refused("log, line 1: {run_together}")
    write_file("log", "400\n399  # new lid\r380\n400\n")
    expect run_command("replay plan both log") == refused("log, line 2: {run_together}")
  })
}

test "a comment that ends with CR doesn't hide the set after it" with scenarios {
  with_tool(() => {
    write_file("plan", small_plan.replace("\nset both", "  # as it is today\rset both"))
    expect run_command("compare plan") == refused("plan, line 6: {run_together}")
  })
}

table Can | weight: Str {
  tiny    | "389.9"
  low     | "390"
  fine    | "398"
  heavy   | "410"
}

test "a replay stops at the first reading that completes a pattern" (cans: List<Can>)
    with scenarios {
  var expected = "No stop in {cans.size.with_noun("reading", "readings")}."
  for at in reverse 0..cans.size {
    recent = cans[max(at - 2, 0)..at + 1]
    if cans[at] is :tiny or recent.count(can => can is :tiny | :low) >= 2 {
      expected = "Stop at reading {at + 1} "
    }
  }

  log = cans.map(can => can.weight).join("\n")
  with_tool(() => {
    outcome = run_command("replay plan both -", input: log)
    if cans.is_empty() {
      expect outcome == no_weights("-")
    } else {
      expect outcome.stdout.starts_with(expected)
    }
  })
}

table LogLineSample | written: Str    | printed: Str   | band: Str {
  negative          | "-3"            | "-3"           | "under"
  just_under        | "-2.000000001"  | "-2.000000001" | "under"
  low_edge          | "-2.0"          | "-2"           | "near"
  small             | " -.5\t# was 3" | "-0.5"         | "near"
  high_edge         | "2\r"           | "2"            | "near"
  just_over         | "+2.000000001"  | "2.000000001"  | "over"
  exponent          | "0.3e2"         | "30"           | "over"
  comment           | "# -3"          | ""             | ""
  blank             | " "             | ""             | ""
}

// Returns how a replay of the set `either` has to end.
fn expected_replay(lines: [LogLineSample], log_name: Str) -> CommandResult {
  var cans = List<LogLineSample>()
  for at, line in lines {
    if line.band.is_empty() { continue }
    cans.push(line)
    window = if line.band == "under" { 3 } else { 2 }
    if line.band == "near" or cans.last_items(window).count(can => can.band == line.band) < 2 {
      continue
    }

    var text = "Stop at reading {cans.size} (line {at + 1} of the log).\n"
    text.add("  two_{line.band} fired (2 of {window}):\n")
    for number, can in cans {
      if number >= cans.size - window and can.band == line.band {
        text.add("    reading {number + 1} weighs {can.printed} ({can.band})\n")
      }
    }

    return CommandResult { exit_code: 1, stdout: text }
  }

  if cans.is_empty() { return no_weights(log_name) }
  CommandResult { stdout: "No stop in {cans.size.with_noun("reading", "readings")}.\n" }
}

test "a replay takes each weight as it's written" (lines: List<LogLineSample>) with scenarios {
  log = lines.map(line => "{line.written}\n").join("")
  with_tool(() => {
    write_file("plan", signed_plan)
    expect run_command("replay plan either -", input: log) == expected_replay(lines, "-")
  })
}

// Each way that Unicode has to end a line, and the two that a bad conversion leaves.
table Ending          | text: Str  | must_be_read: Bool {
  lf                  | "\n"       | true
  cr_lf               | "\r\n"     | true
  lf_cr               | "\n\r"     | true
  cr_cr_lf            | "\r\r\n"   | true
  cr                  | "\r"       | false
  vertical_tab        | "\u{b}"    | false
  form_feed           | "\u{c}"    | false
  next_line           | "\u{85}"   | false
  line_separator      | "\u{2028}" | false
  paragraph_separator | "\u{2029}" | false
}

// Returns the lines with this ending after the one at `odd`, or after them all if that's none.
fn ended(lines: [Text], ending: Ending, odd: Int?) -> Text {
  var text = ""
  for at, line in lines {
    text.add(line + if at == (odd else at) { ending.text } else { "\n" })
  }

  text
}

// A blank line that ends oddly needn't be counted, so this leaves out the stop's line number.
fn without_line_number(outcome: CommandResult) -> CommandResult {
  (before, some(after)) = outcome.stdout.cut_text(" (line ") else return outcome
  CommandResult { ..outcome, stdout: before + (after.cut(' ').1 else "") }
}

// However the file's lines end, the command gives the answer that it gives for LF, or refuses it.
fn check_endings(command: Str, file: Str, lines: [Text], odd: Int?, stderr: Str = "") {
  write_file(file, ended(lines, :lf, none))
  expected = run_command(command)
  expect expected.stderr == stderr
  for ending in Ending.all {
    write_file(file, ended(lines, ending, odd))
    outcome = run_command(command)
    if ending.must_be_read {
      expect outcome == expected
    } else if outcome.exit_code == 2 {
      expect outcome.stdout.is_empty() and outcome.stderr.starts_with("filler: {file}")
    } else {
      expect without_line_number(outcome) == without_line_number(expected)
    }
  }
}

type ShortLog = List<LogLineSample> where 1 <= it.size <= 8

test "no line ending changes a replay's answer" (log: ShortLog, odd: u8?) with scenarios {
  with_tool(() => {
    write_file("plan", signed_plan)
    lines: List<Text> = log.map(line => "{line.written}")
    stderr = expected_replay(log, "log").stderr
    check_endings("replay plan either log", "log", lines, odd.map(at => Int(at) % log.size), stderr)
  })
}

test "no line ending changes a comparison's answer" with scenarios {
  comment = each("", "  # as it is today")
  lines = small_plan.lines().map(line => line + comment)
  with_tool(() => {
    check_endings("compare plan", "plan", lines, none)
    for odd in 0..lines.size { check_endings("compare plan", "plan", lines, odd) }
  })
}

test "a weight keeps its minus sign" with scenarios {
  with_tool(() => {
    write_file("plan", signed_plan)
    stdout = """
      Stop at reading 3 (line 3 of the log).
        two_under fired (2 of 3):
          reading 1 weighs -3 (under)
          reading 3 weighs -2.5 (under)

      """
    expect run_command("replay plan either -", input: "-3\n3\n-2.5\n")
      == CommandResult { exit_code: 1, stdout }
  })
}

test "a replay doesn't round the log's weights to the scale" with scenarios {
  with_tool(() => {
    write_file("plan", whole_grams)
    stdout = """
      Stop at reading 2 (line 2 of the log).
        out fired (1 of 1):
          reading 2 weighs 395.9 (low)

      """
    expect run_command("replay plan limits -", input: "400\n395.9\n390\n")
      == CommandResult { exit_code: 1, stdout, stderr: off_scale("-", 2, "395.9", "1") }
  })
}

fn off_scale(log: Str, line: Int, weight: Str, step: Str) -> Text {
  "filler: {log}, line {line}: {weight} isn't a multiple of the scale's step, {step}, so the plan's "
    + "averages may not hold for this log\n"
}

test "a replay warns of a reading that's off the scale, even the one that stops it" with scenarios {
  with_tool(() => {
    write_file("plan", "{one_out}\nscale 1")
    write_file("monday.log", "# Monday\n400.0\n394.6\n")
    stdout = """
      Stop at reading 2 (line 3 of the log).
        one_out fired (1 of 1):
          reading 2 weighs 394.6 (tiny)

      """
    stderr = "filler: monday.log, line 3: 394.6 isn't a multiple of the scale's step, 1, so the "
      + "plan's averages may not hold for this log\n"
    expect run_command("replay plan limits_only monday.log")
      == CommandResult { exit_code: 1, stdout, stderr }
  })
}

test "it warns just once, and goes on" with scenarios {
  with_tool(() => {
    write_file("plan", "{one_out}\nscale 0.2")
    stderr = off_scale("-", 4, "401.1", "0.2")
    expect run_command("replay plan limits_only -", input: "400.2\n399.60\n\n401.10\n398.3\n")
      == CommandResult { stdout: "No stop in 4 readings.\n", stderr }
  })
}

type Tenths = Int where -60 <= it <= 60
type StepTenths = Int where 1 <= it <= 12

// A can that's none is a comment.
type TenthsLog = List<Tenths?> where it.size <= 8

fn tenths_text(tenths: Int) -> Text { "{F64(tenths) / 10.0}" }

test "a scale adds just one warning to a replay, for the first reading that it couldn't give" (
  cans: TenthsLog,
  step: StepTenths,
) with scenarios {
  around_zero = one_out.replace("below 395", "below -5").replace("up to 405", "up to 5")
  log = cans.map(can => if can is some(tenths) { "{tenths}e-1\n" } else { "# 0.01\n" }).join("")
  var warning = ""
  for at, can in cans {
    tenths = can else continue
    is_on_scale = List.filled_by(61, steps => steps * step).has(tenths.abs())
    if warning.is_empty() and not is_on_scale {
      warning = off_scale("-", at + 1, tenths_text(tenths), tenths_text(step))
    }

    if tenths.abs() > 50 { break }
  }

  with_tool(() => {
    write_file("plan", around_zero)
    write_file("scaled", "{around_zero}\nscale {step}e-1")
    plain = run_command("replay plan limits_only -", input: log)
    expect not plain.stderr.contains("scale")
    expect run_command("replay scaled limits_only -", input: log)
      == CommandResult { ..plain, stderr: warning + plain.stderr }
  })
}

test "the warning doesn't wait for the rest of the log, and outlasts a bad line" with scenarios {
  with_tool(() => {
    write_file("plan", "{one_out}\nscale 1")
    warning = off_scale("-", 2, "400.000000001", "1")
    replay = start_command("replay plan limits_only -")
    replay.type_text("400\n400.000000001\n")
    expect becomes_true(1s, () => replay.stderr() == warning)

    replay.type_text("#N/A\n")
    expect replay.wait_for_exit(1s) == 2
    expect replay.stderr() == "{warning}filler: -, line 3: {needs_space}\n"
  })
}

test "a weight may have an exponent, and zeros past its ninth place" with scenarios {
  with_tool(() => {
    write_file("log", "# Monday\r\n398\r\n395.500000000000\r\n\r\n400\r\n3.89E+02\r\n380\r\n")
    stdout = """
      Stop at reading 4 (line 6 of the log).
        one_tiny fired (1 of 1):
          reading 4 weighs 389 (tiny)
        two_low fired (2 of 3):
          reading 2 weighs 395.5 (low)
          reading 4 weighs 389 (tiny)

      """
    expect run_command("replay plan both log") == CommandResult { exit_code: 1, stdout }
  })
}

test "a negative weight is held to the scale's step too" with scenarios {
  with_tool(() => {
    write_file("plan", one_out.replace("below 395", "below -4") + "\nscale 0.5")
    stderr = off_scale("-", 3, "-0.25", "0.5")
      + "filler: -, line 5: expected one weight, with at most 9 decimal places\n"
    expect run_command("replay plan limits_only -", input: "-4\n-1.5\n-0.25\n0.1\n1,5\n")
      == CommandResult { exit_code: 2, stderr }
  })
}
