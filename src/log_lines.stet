// What the lines of a weight log mean.
import ./bands { Weight }
import ./lines { has_inner_cr, is_run_together, without_comment }
import ./replay { Reading }

// A comment on a line of its own counts as blank.
pub type LineContent = weight(Weight) | blank | refused(LineFault)

pub type LineFault = unreadable | unspaced_comment | run_together

// A line holds one weight or nothing, with any spaces around it and any comment after it.
pub spec fn content_of(line: [u8]) -> LineContent {
  if is_run_together(line) { return :refused(:run_together) }
  if is_blank_or_comment(line) { return :blank }
  if line.trim_start().starts_with("#") { return :refused(:unspaced_comment) }
  written = line.utf8_lossy().cut('#').0.trim()

  // A proof's text can be any bytes, of any length. No real line is refused here.
  if written.size > Size.max_items() or not is_utf8(written) { return :refused(:unreadable) }
  if Weight.read(written) is some(weight) { :weight(weight) } else { :refused(:unreadable) }
}

// The only lines that a replay may pass over. Any other could stand for a can.
spec fn is_blank_or_comment(line: [u8]) -> Bool {
  line.trim_start() is [] | ['#'] | ['#', ' ' | '\t' | '\r', ..]
}

// The readings are the weights on these lines, in order, each with the number of its line. The
// other lines are all blank or comments.
pub spec fn are_readings_of(readings: [Reading], lines: [List<u8>]) -> Bool {
  line = lines.last() else return readings.is_empty()
  earlier = lines[..lines.size - 1]
  match content_of(line) {
    :weight(weight) => readings.last() is some(reading)
      and reading.weight == weight
      and reading.line == lines.size
      and are_readings_of(readings[..readings.size - 1], earlier)
    :blank => are_readings_of(readings, earlier)
    :refused(_) => false
  }
}

pub fn read_content(line: [u8]) -> LineContent {
  claim result == content_of(line)

  // Whatever weight is written in full is read as that weight, with its sign and all its digits.
  claim every weight: Weight {
    if line == weight.text().bytes { result == :weight(weight) }
  }

  claim if result is :blank { is_blank_or_comment(line) }

  // No weight is lost in a comment on the line above it.
  claim if result is :weight(_) | :blank { not has_inner_cr(line) }

  if is_run_together(line) { return :refused(:run_together) }
  match line.trim_start() {
    // A CR that's inside the line was refused above, so this one is part of its ending.
    [] | ['#'] | ['#', ' ' | '\t' | '\r', ..] => :blank
    ['#', ..] => :refused(:unspaced_comment)
    else => {
      text = line.utf8_lossy()
      weight = Weight.read(without_comment(text)) else return :refused(:unreadable)
      :weight(weight)
    }
  }
}
