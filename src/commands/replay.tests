// Where a replay stops, and what it prints.
import server/scenarios { CommandResult, run_command, write_file }
import ../main { with_tool }
import ./logs { no_weights }

test "two rules that fire on the same reading cause one stop" with scenarios {
  with_tool(() => {
    write_file("log", "# Monday\r\n400\r\n397.50\r\n\r\n398  # new lid\r\n389\r\n380\r\n")
    stdout = """
      Stop at reading 4 (line 6 of the log).
        one_tiny fired (1 of 1):
          reading 4 weighs 389 (tiny)
        two_low fired (2 of 3):
          reading 2 weighs 397.5 (low)
          reading 4 weighs 389 (tiny)

      """
    expect run_command("replay plan both log") == CommandResult { exit_code: 1, stdout }
  })
}

test "however many rules fire on one reading, each is listed under the one stop" with scenarios {
  var text = "", stdout = "Stop at reading 2 (line 2 of the log).\n"
  numbers = List.filled_by(9, at => at + 2)
  for n in numbers { text.add("band b{n}: below {n} healthy 0.1 drifting 0.1\n") }
  text.add("band top: heavier healthy rest drifting rest\n")
  for n in numbers {
    text.add("rule r{n}: 2 of {n} in {numbers.map(band => "b{band}").join(" ")}\n")
    stdout.add("  r{n} fired (2 of {n}):\n")
    stdout.add("    reading 1 weighs 9.5 (b10)\n    reading 2 weighs 1 (b2)\n")
  }

  text.add("set all: {numbers.map(n => "r{n}").join(" ")}\nlimit 1\n")
  with_tool(() => {
    write_file("plan", text)
    expect run_command("replay plan all -", input: "9.5\n1\n1\n")
      == CommandResult { exit_code: 1, stdout }
  })
}

test "a log with no pattern has no stop" with scenarios {
  with_tool(() => {
    expect run_command("replay plan both -", input: "397\n400\n400\n397")
      == CommandResult { stdout: "No stop in 4 readings.\n" }
    expect run_command("replay plan both -", input: "# Monday\n400")
      == CommandResult { stdout: "No stop in 1 reading.\n" }
  })
}

table Can | weight: Str {
  tiny    | "389.9"
  low     | "390"
  fine    | "398"
  heavy   | "410"
}

test "a replay stops at the first reading that completes a pattern" (cans: List<Can>)
    with scenarios {
  var expected = "No stop in {cans.size.with_noun("reading", "readings")}."
  for at in reverse 0..cans.size {
    recent = cans[max(at - 2, 0)..at + 1]
    if cans[at] is :tiny or recent.count(can => can is :tiny | :low) >= 2 {
      expected = "Stop at reading {at + 1} "
    }
  }

  log = cans.map(can => can.weight).join("\n")
  with_tool(() => {
    outcome = run_command("replay plan both -", input: log)
    if cans.is_empty() {
      expect outcome == no_weights("-")
    } else {
      expect outcome.stdout.starts_with(expected)
    }
  })
}
