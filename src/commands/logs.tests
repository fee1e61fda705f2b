// Which lines of a log a replay takes as weights, passes over or refuses.
import server/scenarios { CommandResult, run_command, write_file }
import ../main { refused, with_tool }
import ./plans { small_plan }

// Weights that are differences from the target, so that a sign or a last digit decides the band.
pub const signed_plan = """
  band under: below -2  healthy 0.1   drifting 0.5
  band near:  up to 2   healthy rest  drifting rest
  band over:  heavier   healthy 0.1   drifting 0
  rule two_under: 2 of 3 in under
  rule two_over: 2 in a row in over
  set first: two_over
  set either: two_under two_over
  limit 10
  """

pub table LogLineSample | written: Str    | printed: Str   | band: Str {
  negative              | "-3"            | "-3"           | "under"
  just_under            | "-2.000000001"  | "-2.000000001" | "under"
  low_edge              | "-2.0"          | "-2"           | "near"
  small                 | " -.5\t# was 3" | "-0.5"         | "near"
  high_edge             | "2\r"           | "2"            | "near"
  just_over             | "+2.000000001"  | "2.000000001"  | "over"
  exponent              | "0.3e2"         | "30"           | "over"
  comment               | "# -3"          | ""             | ""
  blank                 | " "             | ""             | ""
}

pub fn no_weights(log: Str) -> CommandResult { refused("{log}: the log has no weights") }

// Returns how a replay of the set `either` has to end.
pub fn expected_replay(lines: [LogLineSample], log_name: Str) -> CommandResult {
  var cans = List<LogLineSample>()
  for at, line in lines {
    if line.band.is_empty() { continue }
    cans.push(line)
    window = if line.band == "under" { 3 } else { 2 }
    if line.band == "near" or cans.last_items(window).count(can => can.band == line.band) < 2 {
      continue
    }

    var text = "Stop at reading {cans.size} (line {at + 1} of the log).\n"
    text.add("  two_{line.band} fired (2 of {window}):\n")
    for number, can in cans {
      if number >= cans.size - window and can.band == line.band {
        text.add("    reading {number + 1} weighs {can.printed} ({can.band})\n")
      }
    }

    return CommandResult { exit_code: 1, stdout: text }
  }

  if cans.is_empty() { return no_weights(log_name) }
  CommandResult { stdout: "No stop in {cans.size.with_noun("reading", "readings")}.\n" }
}

test "a replay takes each weight as it's written" (lines: List<LogLineSample>) with scenarios {
  log = lines.map(line => "{line.written}\n").join("")
  with_tool(() => {
    write_file("plan", signed_plan)
    expect run_command("replay plan either -", input: log) == expected_replay(lines, "-")
  })
}

test "a weight keeps its minus sign" with scenarios {
  with_tool(() => {
    write_file("plan", signed_plan)
    stdout = """
      Stop at reading 3 (line 3 of the log).
        two_under fired (2 of 3):
          reading 1 weighs -3 (under)
          reading 3 weighs -2.5 (under)

      """
    expect run_command("replay plan either -", input: "-3\n3\n-2.5\n")
      == CommandResult { exit_code: 1, stdout }
  })
}

test "a weight may have an exponent, and zeros past its ninth place" with scenarios {
  with_tool(() => {
    write_file("log", "# Monday\r\n398\r\n395.500000000000\r\n\r\n400\r\n3.89E+02\r\n380\r\n")
    stdout = """
      Stop at reading 4 (line 6 of the log).
        one_tiny fired (1 of 1):
          reading 4 weighs 389 (tiny)
        two_low fired (2 of 3):
          reading 2 weighs 395.5 (low)
          reading 4 weighs 389 (tiny)

      """
    expect run_command("replay plan both log") == CommandResult { exit_code: 1, stdout }
  })
}

test "a log with no weights is refused" with scenarios {
  log = each("", "\u{feff}", "\r\n", "# Monday\n\n")
  with_tool(() => {
    write_file("monday", log)
    expect run_command("replay plan both monday") == no_weights("monday")
    expect run_command("replay plan both -", input: log) == no_weights("-")
  })
}

test "a bad line is refused before the stop, and isn't read after it" with scenarios {
  with_tool(() => {
    write_file("log", "400\n39 7\n380\n")
    expect run_command("replay plan both log")
      == refused("log, line 2: expected one weight, with at most 9 decimal places")
    expect run_command("replay plan both -", input: "380\njammed\n").exit_code == 1
  })
}

pub const needs_space = "expected one weight, and a comment needs a space after `#`"

test "a spreadsheet's error or a numbered reading isn't taken for a comment" with scenarios {
  with_tool(() => {
    write_file("log", "395\n#N/A\n#N/A\n395\n")
    expect run_command("replay plan both log") == refused("log, line 2: {needs_space}")
    write_file("log", "#1 400\n#2 380\n")
    expect run_command("replay plan both log") == refused("log, line 1: {needs_space}")
    write_file("log", "400\n\n \t#####\n")
    expect run_command("replay plan both log") == refused("log, line 3: {needs_space}")
  })
}

test "`#` needs no space after a weight, after the stop or in a plan" with scenarios {
  with_tool(() => {
    write_file("plan", "#Peas\n{small_plan()}#cans\n")
    write_file("log", "# Monday\n#\n  #\tline 2\n400 #checked\n395#again\n400\n")
    expect run_command("replay plan both log")
      == CommandResult { stdout: "No stop in 3 readings.\n" }

    write_file("log", "# Monday\n400\n395\n397.5\n#N/A\n")
    stdout = """
      Stop at reading 3 (line 4 of the log).
        two_low fired (2 of 3):
          reading 2 weighs 395 (low)
          reading 3 weighs 397.5 (low)

      """
    expect run_command("replay plan both log") == CommandResult { exit_code: 1, stdout }
  })
}
