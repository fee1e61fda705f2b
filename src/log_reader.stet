// Feeds a weight log to a replay, a line at a time.
import cli
import io
import ./bands { Band }
import ./log_lines { LineFault, are_readings_of, read_content }
import ./replay { Reading, Replay }
import ./rules { Rule }
import ./scale { ScaleStep, ScaleWatch }

pub type BadLog = bad_line(line: Int, fault: LineFault) | no_weights

// The lines of the log that have been read so far.
spec fn lines_read() -> [List<u8>] {
  io.Reader.read_line.calls.filter_map(call => call.result else none)
}

// Reads no further than the stop, so the log may be a pipe from a scale that's still weighing.
// Calls `on_off_scale` with the first reading that's off the scale, as soon as that's read.
pub fn read_log(
  log: cli.FileOrDash,
  bands: [Band],
  rules: [Rule],
  scale: ScaleStep?,
  on_off_scale: fn(Reading, ScaleStep),
) -> Replay {
  claim if succeeds { result.bands == bands and result.rules == rules }
  claim if succeeds { are_readings_of(result.readings, lines_read()) }
  claim if succeeds { not result.readings.is_empty() }

  // Those lines are all of the log so far, since it's opened once and only read by whole lines.
  claim before io.reader_or_stdin(path) { identical(path, log.path()) }
  claim io.reader_or_stdin.calls.size <= 1
  claim never uses files except [io.reader_or_stdin, io.Reader.read_line]
  claim never uses Stdin except [io.reader_or_stdin, io.Reader.read_line]

  // Only the end of the log ends a replay that hasn't stopped.
  claim if succeeds {
    result.is_stopped() or last io.Reader.read_line returned none
  }

  var reader = io.reader_or_stdin(log.path()), replay = Replay(bands, rules), line = 0
  var watch = ScaleWatch(scale)
  while not replay.is_stopped() {
    invariant line == lines_read().size and are_readings_of(replay.readings, lines_read())

    bytes = reader.read_line() else break
    line += 1
    match read_content(bytes) {
      :weight(weight) => {
        reading = Reading { line, weight }
        if watch.first_miss(weight) is some(step) { on_off_scale(reading, step) }
        replay.add(reading)
      }
      :blank => {}
      :refused(fault) => fail BadLog.bad_line(line, fault)
    }
  }

  if replay.readings.is_empty() { fail BadLog.no_weights }
  replay
}
