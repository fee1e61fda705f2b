// What the commands print.
import ./replay { Replay }

pub fn replay_text(replay: Replay) -> Text {
  count = replay.readings.size
  if not replay.is_stopped() {
    return "No stop in {count.with_noun("reading", "readings")}.\n"
  }

  line = replay.readings[count - 1].line
  var text = "Stop at reading {count.with_commas()} (line {line.with_commas()} of the log).\n"
  for rule in replay.fired() {
    text.add("  {rule.name} fired ({rule.needed} of {rule.window}):\n")
    for at in replay.pattern(rule) {
      weight = replay.readings[at].weight.text().without_trailing_zeros()
      band = replay.bands[replay.history[at]].name
      text.add("    reading {(at + 1).with_commas()} weighs {weight} ({band})\n")
    }
  }

  text
}
