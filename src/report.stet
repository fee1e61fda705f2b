// What the commands print.
import unicode
import ./comparison { Comparison }
import ./replay { Replay }

pub fn comparison_text(comparison: Comparison) -> Text {
  claim result.ends_with("\n{verdict(comparison)}\n")

  var rows: List<List<Text>> = [["Set", "Histories", "Merged", "Healthy", "Drifting", "Limit"]]
  for candidate in comparison.candidates {
    rows.push([
      candidate.name,
      candidate.histories.with_commas(),
      candidate.states.with_commas(),
      candidate.outlook.healthy.rounded_text(),
      candidate.outlook.drifting.rounded_text(),
      if comparison.meets_limit(candidate) { "met" } else { "missed" },
    ])
  }

  limit = comparison.limit.text().without_trailing_zeros().with_commas()
  grid = unicode.format_table(rows, [:left, :right, :right, :right, :right])
  "Average readings until a stop. A healthy filler has to average at least {limit}.\n\n"
    + "{grid}\n{verdict(comparison)}\n"
}

fn verdict(comparison: Comparison) -> Text {
  claim match comparison.recommended {
    some(at) => result.starts_with("Recommended: {comparison.candidates[at].name}\n")
    none => result.starts_with("No set is recommended")
  }

  if comparison.recommended is some(at) {
    best = comparison.candidates[at]
    return "Recommended: {best.name}\n"
      + "It catches the drift in {best.outlook.drifting.rounded_text()} readings on average."
  }

  if comparison.candidates.any(candidate => comparison.meets_limit(candidate)) {
    "No set is recommended: those that meet the false alarm limit never catch the drift."
  } else {
    "No set is recommended: none meets the false alarm limit."
  }
}

// A fraction can have thousands of digits, so each gets a line and not a cell.
pub fn exact_text(comparison: Comparison) -> Text {
  var text = "\nExact averages:\n"
  for candidate in comparison.candidates {
    text.add("{candidate.name} healthy {candidate.outlook.healthy.exact_text()}\n")
    text.add("{candidate.name} drifting {candidate.outlook.drifting.exact_text()}\n")
  }

  text
}

pub fn replay_text(replay: Replay) -> Text {
  // "No stop" is an all-clear, which can't be given unless a can was weighed.
  proved require not replay.readings.is_empty()

  spec readings = decimal_with_commas(replay.readings.size)
  claim if replay.is_stopped() {
    result.starts_with("Stop at reading ".bytes + readings + " ".bytes)
  } else {
    result.starts_with("No stop in ".bytes + readings + " ".bytes)
  }

  count = replay.readings.size
  if not replay.is_stopped() {
    return "No stop in {count.with_noun("reading", "readings")}.\n"
  }

  line = replay.readings[count - 1].line
  var text = "Stop at reading {count.with_commas()} (line {line.with_commas()} of the log).\n"
  for rule in replay.fired() {
    text.add("  {rule.name} fired ({rule.needed} of {rule.window}):\n")
    for at in replay.pattern(rule) {
      weight = replay.readings[at].weight.text().without_trailing_zeros()
      band = replay.bands[replay.history[at]].name
      text.add("    reading {(at + 1).with_commas()} weighs {weight} ({band})\n")
    }
  }

  text
}
