// Reads a plan from its text, a line at a time. README.md describes the format.
import ./bands { Band, Top }
import ./limit { Hours, Limit, LimitInReadings }
import ./lines { has_inner_cr, is_run_together, run_together_message, without_comment }
import ./parser/fillers { Fillers }
import ./parser/forms { is_band_form, is_rule_form, is_well_formed }
import ./parser/words {
  check_new_name, look_up, parse_count, parse_hours, parse_interval, parse_limit_in_readings,
  parse_weight,
}
import ./plan { Mistake, Plan, RuleSet, are_defined, are_usable, is_rising, is_valid, mistake }
import ./rules { Rule }
import ./timing { Interval }

// The `every` line may come later, so hours keep their line until the whole plan has been read.
type WrittenLimit = readings(LimitInReadings) | hours(Hours, line: Int)

// What the lines so far have said.
type Draft {
  band_names: List<Text> = [],
  tops: List<Top> = [],
  fillers: Fillers = Fillers(),
  rules: List<Rule> = [],
  sets: List<RuleSet> = [],
  limit: WrittenLimit? = none,
  interval: Interval? = none,
}

spec fn Draft.is_consistent(self) -> Bool {
  @band_names.size == @tops.size
    and @fillers.covers(@tops.size)
    and is_rising(@tops)
    and are_defined(@rules, @tops.size)
    and are_usable(@sets, @tops.size)
}

pub fn parse(text: Str) -> Plan {
  claim if succeeds { is_valid(result) }
  claim if succeeds {
    every line in text.trim_prefix("\u{feff}").lines() { is_well_formed(without_comment(line)) }
  }

  // No band, rule or set is lost in a comment on the line above it.
  claim if succeeds {
    every line in text.trim_prefix("\u{feff}").lines() { not has_inner_cr(line) }
  }

  var draft = Draft {}
  for index, line in text.trim_prefix("\u{feff}").lines() {
    if is_run_together(line) {
      fail Mistake { line: index + 1, message: run_together_message }
    }

    draft.add_line(without_comment(line), index + 1) catch e {
      fail Mistake { ..e, line: index + 1 }
    }
  }

  draft.finish()
}

// A line is `KIND NUMBER`, `KIND NUMBER UNIT`, `healthy: WORDS` or `KIND NAME: WORDS`.
fn Draft.add_line(edit self, line: Str, line_number: Int) {
  claim if succeeds and (old self).is_consistent() { @is_consistent() }
  claim if succeeds { is_well_formed(line) }

  if line.is_empty() { return }
  (head, body) = line.cut(':')
  words = (body else "").words().list()
  match head.words().list() {
    ["band", name] if body is not none => @add_band(name, words, line_number)
    ["rule", name] if body is not none => @add_rule(name, words)
    ["set", name] if body is not none => @add_set(name, words)
    ["limit", number] if body is none => @set_limit(number)
    ["limit", number, "hours"] if body is none => @set_limit_in_hours(number, line_number)
    ["limit", _, "hour"] => fail mistake("a limit in hours is `limit NUMBER hours`, even for 1")
    ["every", number, "minutes"] if body is none => @set_interval(number)
    ["every", ..] => fail mistake("the time between readings is `every NUMBER minutes`, even for 1")
    ["healthy"] if body is not none => @fillers.describe(:healthy(words))
    ["drift", name] if body is not none => @fillers.describe(:drift(name, words))
    ["scale", step] if body is none => @fillers.describe(:scale(step))
    else => fail mistake(
      "expected `band NAME: …`, `rule NAME: …`, `set NAME: …`, `limit NUMBER`, "
        + "`limit NUMBER hours`, `every NUMBER minutes`, `healthy: …`, `drift NAME: …` or "
        + "`scale STEP`"
    )
  }
}

fn Draft.add_band(edit self, name: Str, words: [Str], line_number: Int) {
  claim if succeeds and (old self).is_consistent() { @is_consistent() }
  claim if succeeds { is_band_form(words) }

  check_new_name("band", name, @band_names)
  (top, ending) = match words {
    ["below", edge, ..] => (Top.below(parse_weight(edge)), words[2..])
    ["up", "to", edge, ..] => (Top.up_to(parse_weight(edge)), words[3..])
    ["heavier", ..] => (Top.open, words[1..])
    else => fail mistake("a band begins with `below WEIGHT`, `up to WEIGHT` or `heavier`")
  }

  if @tops.last() is some(previous) and not previous.is_under(top) {
    fail mistake("band {name} has to be heavier than the band before it")
  }

  @fillers.add_band(ending, line_number)
  @band_names.push(name)
  @tops.push(top)
}

fn Draft.add_rule(edit self, name: Str, words: [Str]) {
  claim if succeeds and (old self).is_consistent() { @is_consistent() }
  claim if succeeds { is_rule_form(words) }

  check_new_name("rule", name, @rules.map(rule => rule.name))
  (needed, window, band_names) = match words {
    [count, "in", "a", "row", "in", ..] => (parse_count(count), parse_count(count), words[5..])
    [count, "of", last, "in", ..] => (parse_count(count), parse_count(last), words[4..])
    else => fail mistake("a rule is `K of N in BANDS` or `N in a row in BANDS`")
  }

  if needed > window { fail mistake("{needed} of {window} can never happen") }
  @rules.push(Rule { name, needed, window, bands: look_up("band", band_names, @band_names) })
}

fn Draft.add_set(edit self, name: Str, rule_names: [Str]) {
  claim if succeeds and (old self).is_consistent() { @is_consistent() }

  // The new set has just the rules that it names.
  claim if succeeds {
    @sets.last() is some(set)
      and set.name == name
      and set.rules.size == rule_names.size
      and every at, rule in set.rules { rule.name == rule_names[at] and @rules.has(rule) }
  }

  check_new_name("set", name, @sets.map(set => set.name))
  positions = look_up("rule", rule_names, @rules.map(rule => rule.name))
  @sets.push(RuleSet { name, rules: positions.map(at => @rules[at]) })
}

fn Draft.set_limit(edit self, number: Str) {
  @check_no_limit()
  @limit = :readings(parse_limit_in_readings(number))
}

fn Draft.set_limit_in_hours(edit self, number: Str, line_number: Int) {
  @check_no_limit()
  @limit = :hours(parse_hours(number), line_number)
}

fn Draft.check_no_limit(self) {
  if @limit is not none { fail mistake("there's already a limit") }
}

fn Draft.set_interval(edit self, number: Str) {
  if @interval is not none { fail mistake("there's already an `every` line") }
  @interval = parse_interval(number)
}

fn Draft.finish(self) -> Plan {
  proved require @is_consistent()

  claim if succeeds { is_valid(result) }

  if @tops.last() is not some(:open) {
    fail mistake("the last band has to be `heavier`, so that every weight has a band")
  }

  (healthy, drifts) = @fillers.finish(@tops)
  if @sets.is_empty() { fail mistake("there's no `set` of rules") }
  limit = @finished_limit()
  bands = List.filled_by(@tops.size, at => Band { name: @band_names[at], top: @tops[at] })
  Plan { bands, healthy, drifts, sets: @sets, limit, interval: @interval, scale: @fillers.scale() }
}

fn Draft.finished_limit(self) -> Limit {
  written = @limit else fail mistake("there's no false alarm `limit`")
  match written {
    :readings(count) => :readings(count)
    :hours(hours, line) => {
      interval = @interval
        else fail Mistake { line, message: "a limit in hours needs an `every NUMBER minutes` line" }
      Limit.of_hours(hours, interval) else fail Mistake {
        line,
        message: "the limit is shorter than one interval of {interval} minutes",
      }
    }
  }
}
