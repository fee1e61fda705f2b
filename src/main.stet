// The command line. Only this module and log_reader.stet read or write anything.
import cli
import io
import system
import ./comparison
import ./log_reader { BadLog, read_log }
import ./parser
import ./plan { Plan }
import ./report

// Calculates how soon control chart rules will stop a filler.
data Options { command: Command }

type Command =
  | compare(plan: cli.File, Compare)  // print each set's averages, and recommend one
  | chances(plan: cli.File)  // print each band's chance for each filler
  | replay(plan: cli.File, set: Text, log: cli.FileOrDash)  // find the first stop in a weight log

data Compare {
  exact: Bool,  // also print each average as a fraction
}

Options is cli.Cli { command as "COMMAND" }
Compare is cli.Cli

// What to print, and whether it's bad news, which a script can tell by the exit code.
data Answer { text: Text, is_bad_news: Bool }

type BadInput { message: Text }

fn warn(warning: Str) { Log.line("filler: {system.unquoted_line(warning)}") }

fn read_plan(file: cli.File) -> Plan {
  // The plan is what the whole of the file's text says.
  claim if succeeds {
    any io.read_text(path, _) returned text {
      identical(path, file.path())
        and any parser.parse(source) returned parsed { source == text and parsed == result }
    }
  }

  parser.parse(io.read_text(file.path())) catch plan.Mistake(mistake) {
    fail BadInput { message: report.mistake_text(file.text(), mistake) }
  }
}

fn compare_sets(plan_file: cli.File, options: Compare) -> Answer {
  // The report is on the whole of the plan that was read.
  claim if succeeds {
    any read_plan(file) returned written {
      file == plan_file and any comparison.compare(_, _) returned compared {
        comparison.is_comparison_of(compared, written)
          and result.text.starts_with(report.comparison_text(compared))
          and result.is_bad_news == (compared.recommended is none)
      }
    }
  }

  whole_plan = read_plan(plan_file)
  compared = comparison.compare(whole_plan, name => warn(report.long_wait_text(name))) catch e {
    fail BadInput { message: report.too_large_text(e) }
  }

  var text = report.comparison_text(compared)
  if options.exact { text.add(report.exact_text(compared)) }
  Answer { text, is_bad_news: compared.recommended is none }
}

fn list_chances(plan_file: cli.File) -> Answer {
  // These are the chances that `compare` would get from the same file.
  claim if succeeds {
    any read_plan(file) returned written {
      file == plan_file and result.text == report.chances_text(written)
    }
  }

  Answer { text: report.chances_text(read_plan(plan_file)), is_bad_news: false }
}

fn replay_log(plan_file: cli.File, set_name: Str, log: cli.FileOrDash) -> Answer {
  // The log is replayed with the plan's bands and scale, and the rules of the set that was named.
  claim before read_log(source, bands, rules, scale, _) {
    source == log and any read_plan(file) returned written {
      file == plan_file
        and written.bands == bands
        and written.scale == scale
        and any set in written.sets { set.name == set_name and set.rules == rules }
    }
  }

  claim if succeeds {
    any read_log(_, _, _, _, _) returned replay {
      result.text == report.replay_text(replay) and result.is_bad_news == replay.is_stopped()
    }
  }

  Plan { bands, sets, scale, .. } = read_plan(plan_file)
  set = sets.first_where(set => set.name == set_name)
    else fail BadInput { message: report.unknown_set_text(set_name, sets) }
  replay = read_log(log, bands, set.rules, scale, (reading, step) => {
    warn(report.off_scale_text(log.text(), reading, step))
  }) catch BadLog(reason) {
    fail BadInput { message: report.bad_log_text(log.text(), reason) }
  }

  Answer { text: report.replay_text(replay), is_bad_news: replay.is_stopped() }
}

fn run(command: Command) -> Answer {
  match command {
    :compare(plan_file, options) => compare_sets(plan_file, options)
    :chances(plan_file) => list_chances(plan_file)
    :replay(plan_file, set_name, log) => replay_log(plan_file, set_name, log)
  }
}

fn main() -> u8 {
  options = cli.read<Options>("filler") catch e { return cli.report(e) }
  answer = run(options.command) catch e {
    return match e {
      BadInput(input) => io.report(2, "filler: {system.unquoted_line(input.message)}")
      io.Error(reason) => io.report(2, "filler: {reason}")
    }
  }

  io.with_stdout(print => print(answer.text)) catch e {
    return io.report(3, "filler: the output is incomplete: {e}")
  }

  if answer.is_bad_news { 1 } else { 0 }
}
