// No line ending can hide a line of a plan or a log.
import server/scenarios { CommandResult, run_command, write_file }
import ../main { refused, with_tool }
import ../samples { edited }
import ./logs { LogLineSample, expected_replay, signed_plan }
import ./plans { small_plan }

const run_together =
  "several lines have run together. Save the file with Unix (LF) or Windows (CR LF) line endings"

test "a comment doesn't hide the weights after it, in a log whose lines end with CR"
    with scenarios {
  with_tool(() => {
    write_file("log", "# Monday\r400\r380\r")
    expect run_command("replay plan both log") == refused("log, line 1: {run_together}")
    write_file("log", "400\n399  # new lid\r380\n400\n")
    expect run_command("replay plan both log") == refused("log, line 2: {run_together}")
  })
}

test "a comment that ends with CR doesn't hide the set after it" with scenarios {
  with_tool(() => {
    write_file("plan", edited(small_plan(), "\nset both", "  # as it is today\rset both"))
    expect run_command("compare plan") == refused("plan, line 6: {run_together}")
  })
}

// Each way that Unicode has to end a line, and the two that a bad conversion leaves.
table Ending          | text: Str  | must_be_read: Bool {
  lf                  | "\n"       | true
  cr_lf               | "\r\n"     | true
  lf_cr               | "\n\r"     | true
  cr_cr_lf            | "\r\r\n"   | true
  cr                  | "\r"       | false
  vertical_tab        | "\u{b}"    | false
  form_feed           | "\u{c}"    | false
  next_line           | "\u{85}"   | false
  line_separator      | "\u{2028}" | false
  paragraph_separator | "\u{2029}" | false
}

// Returns the lines with this ending after the one at `odd`, or after them all if that's none.
fn ended(lines: [Text], ending: Ending, odd: Int?) -> Text {
  var text = ""
  for at, line in lines {
    text.add(line + if at == (odd else at) { ending.text } else { "\n" })
  }

  text
}

// A blank line that ends oddly needn't be counted, so this leaves out the stop's line number.
fn without_line_number(outcome: CommandResult) -> CommandResult {
  (before, some(after)) = outcome.stdout.cut_text(" (line ") else return outcome
  CommandResult { ..outcome, stdout: before + (after.cut(' ').1 else "") }
}

// However the file's lines end, the command gives the answer that it gives for LF, or refuses it.
fn check_endings(command: Str, file: Str, lines: [Text], odd: Int?, stderr: Str = "") {
  write_file(file, ended(lines, :lf, none))
  expected = run_command(command)
  expect expected.stderr == stderr
  for ending in Ending.all {
    write_file(file, ended(lines, ending, odd))
    outcome = run_command(command)
    if ending.must_be_read {
      expect outcome == expected
    } else if outcome.exit_code == 2 {
      expect outcome.stdout.is_empty() and outcome.stderr.starts_with("filler: {file}")
    } else {
      expect without_line_number(outcome) == without_line_number(expected)
    }
  }
}

type ShortLog = List<LogLineSample> where 1 <= it.size <= 8

test "no line ending changes a replay's answer" (log: ShortLog, odd: u8?) with scenarios {
  with_tool(() => {
    write_file("plan", signed_plan)
    lines: List<Text> = log.map(line => "{line.written}")
    stderr = expected_replay(log, "log").stderr
    check_endings("replay plan either log", "log", lines, odd.map(at => Int(at) % log.size), stderr)
  })
}

test "no line ending changes a comparison's answer" with scenarios {
  comment = each("", "  # as it is today")
  lines = small_plan().lines().map(line => line + comment)
  with_tool(() => {
    check_endings("compare plan", "plan", lines, none)
    for odd in 0..lines.size { check_endings("compare plan", "plan", lines, odd) }
  })
}
