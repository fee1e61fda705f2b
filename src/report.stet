// What the commands print: their answers, and then their warnings and refusals. Only a plan's
// mistakes are worded elsewhere, where the parser finds them.
import unicode
import ./average { Average }
import ./comparison {
  Candidate, Comparison, TooLarge, many_merged_states, max_histories, max_merged_states,
}
import ./limit { Limit }
import ./lines { run_together_message }
import ./log_lines { LineFault }
import ./log_reader { BadLog }
import ./numerals { Numeral, in_full }
import ./plan { Drift, Mistake, Plan, RuleSet }
import ./replay { Reading, Replay }
import ./scale { ScaleStep }
import ./timing { Interval, in_minutes }

// A column has a heading in a table, and a label among the exact averages.
data Title { heading: Text, label: Text }

fn filler_titles(drifts: [Drift]) -> List<Title> {
  [Title { heading: "Healthy", label: "healthy" }] + drifts.map(drift => {
    Title { heading: drift.name else "Drifting", label: drift.name else "drifting" }
  })
}

// With one drift, Overall would only repeat its column.
fn has_overall(comparison: Comparison) -> Bool { comparison.drifts.size > 1 }

fn average_titles(comparison: Comparison) -> List<Title> {
  var titles = filler_titles(comparison.drifts)
  if has_overall(comparison) { titles.push(Title { heading: "Overall", label: "overall" }) }
  titles
}

fn averages_of(comparison: Comparison, candidate: Candidate) -> List<Average> {
  var averages = [candidate.outlook.healthy] + candidate.by_drift.map(drift => drift.average)
  if has_overall(comparison) { averages.push(candidate.outlook.overall) }
  averages
}

pub fn comparison_text(comparison: Comparison) -> Text {
  claim result.ends_with("\n{verdict(comparison)}\n")

  headings = average_titles(comparison).map(title => title.heading)
  var rows: List<List<Text>> = [["Set", "Histories", "Merged"] + headings + ["Limit"]]
  for candidate in comparison.candidates {
    rows.push(
      [candidate.name, candidate.histories.with_commas(), candidate.states.with_commas()]
        + averages_of(comparison, candidate).map(average => average.rounded_text())
        + [if comparison.meets_limit(candidate) { "met" } else { "missed" }]
    )
  }

  limit = limit_text(comparison.limit)
  grid =
    unicode.format_table(rows, [:left, :right, :right] + headings.map(_ => unicode.Align.right))
  "Average readings until a stop. A healthy filler has to average at least {limit}.\n\n"
    + "{grid}{hidden_misses_text(comparison)}\n{verdict(comparison)}\n"
}

// Returns a paragraph on the sets whose rows look as if they met the limit, or nothing.
fn hidden_misses_text(comparison: Comparison) -> Text {
  limit = printed_readings(comparison.limit)
  lines = comparison.candidates
    .filter(candidate => is_hidden_miss(comparison, candidate, limit))
    .map(candidate => "{candidate.name} is just under the limit, though rounding hides it.\n")
  if lines.is_empty() { "" } else { "\n" + lines.join("") }
}

fn is_hidden_miss(comparison: Comparison, candidate: Candidate, limit: Numeral) -> Bool {
  :finite(healthy) = candidate.outlook.healthy else return false
  not comparison.meets_limit(candidate) and not healthy.rounded().is_less_than(limit.value)
}

// A limit in hours is rounded, since its readings needn't be a decimal.
fn printed_readings(limit: Limit) -> Numeral {
  match limit {
    :readings(count) => Numeral.exact(count)
    :hours(_, _) => Numeral.rounded(limit.in_readings())
  }
}

fn limit_text(limit: Limit) -> Text {
  readings = printed_readings(limit).text
  if limit is :hours(hours, _) {
    "{readings} ({Numeral.exact(hours).text} hours)"
  } else {
    readings
  }
}

fn verdict(comparison: Comparison) -> Text {
  claim match comparison.recommended {
    some(at) => result.starts_with("Recommended: {comparison.candidates[at].name}\n")
    none => result.starts_with("No set is recommended")
  }

  if comparison.recommended is some(at) {
    best = comparison.candidates[at]
    return "Recommended: {best.name}\n"
      + "It catches the drift in {delay_text(best.outlook.overall, comparison.interval)} on average."
  }

  if not comparison.candidates.any(candidate => comparison.meets_limit(candidate)) {
    "No set is recommended: none meets the false alarm limit."
  } else if has_overall(comparison) {
    "No set is recommended: none that meets the false alarm limit catches every drift."
  } else {
    "No set is recommended: those that meet the false alarm limit never catch the drift."
  }
}

fn delay_text(average: Average, interval: Interval?) -> Text {
  readings = "{average.rounded_text()} readings"
  minutes = interval else return readings
  "{readings} ({in_minutes(average, minutes).rounded_text()} minutes)"
}

// A fraction can have thousands of digits, so each gets a line and not a cell.
pub fn exact_text(comparison: Comparison) -> Text {
  titles = average_titles(comparison)
  var text = "\nExact averages:\n"
  for candidate in comparison.candidates {
    for at, average in averages_of(comparison, candidate) {
      text.add("{candidate.name} {titles[at].label} {average.exact_text()}\n")
    }
  }

  text
}

pub fn chances_text(plan: Plan) -> Text {
  var rows: List<List<Text>> = [["Band"] + filler_titles(plan.drifts).map(title => title.heading)]
  for at, band in plan.bands {
    rows.push(
      [band.name, in_full(plan.healthy[at])] + plan.drifts.map(drift => in_full(drift.chances[at]))
    )
  }

  unicode.format_table(rows, [])
}

pub fn replay_text(replay: Replay) -> Text {
  // "No stop" is an all-clear, which can't be given unless a can was weighed.
  proved require not replay.readings.is_empty()

  spec readings = decimal_with_commas(replay.readings.size)
  claim if replay.is_stopped() {
    result.starts_with("Stop at reading ".bytes + readings + " ".bytes)
  } else {
    result.starts_with("No stop in ".bytes + readings + " ".bytes)
  }

  count = replay.readings.size
  if not replay.is_stopped() {
    return "No stop in {count.with_noun("reading", "readings")}.\n"
  }

  line = replay.readings[count - 1].line
  var text = "Stop at reading {count.with_commas()} (line {line.with_commas()} of the log).\n"
  for rule in replay.fired() {
    text.add("  {rule.name} fired ({rule.needed} of {rule.window}):\n")
    for at in replay.pattern(rule) {
      weight = in_full(replay.readings[at].weight)
      band = replay.bands[replay.history[at]].name
      text.add("    reading {(at + 1).with_commas()} weighs {weight} ({band})\n")
    }
  }

  text
}

// A chain that's within the limits can take half an hour, and the user has to tell that from a
// hang.
pub fn long_wait_text(set_name: Str) -> Text {
  count = many_merged_states.with_commas()
  "set {set_name} has {count} states or more after merging, so it may need much time and memory"
}

pub fn off_scale_text(log: Str, reading: Reading, step: ScaleStep) -> Text {
  message = "{in_full(reading.weight)} isn't a multiple of the scale's step, "
    + "{in_full(step)}, so the plan's averages may not hold for this log"
  located(log, reading.line, message)
}

pub fn mistake_text(file: Str, mistake: Mistake) -> Text {
  located(file, mistake.line, mistake.message)
}

pub fn too_large_text(reason: TooLarge) -> Text {
  (set_name, limit) = match reason {
    :histories(name) => (name, "{max_histories.with_commas()} histories")
    :states(name) => (name, "{max_merged_states.with_commas()} states after merging")
  }

  "set {set_name} has more than {limit}, so it can't be compared"
}

pub fn unknown_set_text(set_name: Str, sets: [RuleSet]) -> Text {
  names = sets.map(set => set.name).join(", ")
  "the plan has no set named {set_name}, only {names}"
}

pub fn bad_log_text(log: Str, reason: BadLog) -> Text {
  match reason {
    :bad_line(line, fault) => located(log, line, fault_text(fault))
    :no_weights => located(log, none, "the log has no weights")
  }
}

table fault_text(fault: LineFault) -> Str {
  :unreadable       => "expected one weight, with at most 9 decimal places"
  :unspaced_comment => "expected one weight, and a comment needs a space after `#`"
  :run_together     => run_together_message
}

// `line` is none if the message is about the file as a whole.
fn located(file: Str, line: Int?, message: Str) -> Text {
  if line is some(number) { "{file}, line {number}: {message}" } else { "{file}: {message}" }
}
