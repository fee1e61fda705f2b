// Reads a plan from its text, a line at a time. README.md describes the format.
import big { Integer, Nat }
import system
import ./bands { Band, Chance, Proportion, Top, Weight }
import ./filler { Filler, Width }
import ./limit { Amount, Hours, Limit, Readings }
import ./lines { has_inner_cr, is_run_together, run_together_message, without_comment }
import ./overall { Share }
import ./plan {
  Drift, Mistake, Plan, RuleSet, are_defined, are_usable, is_rising, is_valid, mistake,
}
import ./rules { Rule }
import ./timing { Interval }

// A chance as it's written, where `rest` is whatever the other bands leave.
type Cell = given(Chance) | rest

// One filler's chances, for the bands that have been read so far.
type Column { filler: Text, cells: List<Cell> = [], total: Chance = 0 }
  claim @total.units == @cells.sum(cell => given_units(cell))
  claim @cells.count(cell => cell is :rest) <= 1

spec fn given_units(cell: Cell) -> Int {
  if cell is :given(chance) { chance.units } else { 0 }
}

data DescribedDrift { name: Text, share: Share, filler: Filler }

// What the `healthy`, `drift` and `scale` lines have said.
type Description {
  healthy: Filler? = none,
  drifts: List<DescribedDrift> = [],
  scale: Width? = none,
}

// The `every` line may come later, so hours keep their line until the whole plan has been read.
type WrittenLimit = readings(Readings) | hours(Hours, line: Int)

// What the lines so far have said.
type Draft {
  band_names: List<Text> = [],
  tops: List<Top> = [],
  healthy: Column = Column { filler: "healthy" },
  drifting: Column = Column { filler: "drifting" },
  first_typed_band: Int? = none,  // The line of the first band with chances.
  first_bare_band: Int? = none,   // The line of the first band without them.
  description: Description = Description {},
  rules: List<Rule> = [],
  sets: List<RuleSet> = [],
  limit: WrittenLimit? = none,
  interval: Interval? = none,
}

spec fn Draft.is_consistent(self) -> Bool {
  @band_names.size == @tops.size
    and (@first_bare_band is not none or @healthy.cells.size == @tops.size)
    and @drifting.cells.size == @healthy.cells.size
    and is_rising(@tops)
    and are_defined(@rules, @tops.size)
    and are_usable(@sets, @tops.size)
}

spec fn is_band_form(words: [Str]) -> Bool {
  words is ["below", _, "healthy", _, "drifting", _]
    | ["up", "to", _, "healthy", _, "drifting", _]
    | ["heavier", "healthy", _, "drifting", _]
    | ["below", _]
    | ["up", "to", _]
    | ["heavier"]
}

spec fn is_filler_form(words: [Str]) -> Bool { words is ["mean", _, "spread", _] }

spec fn is_drift_form(words: [Str]) -> Bool {
  words is ["mean", _, "spread", _] | ["mean", _, "spread", _, "share", _]
}

spec fn is_rule_form(words: [Str]) -> Bool {
  words is [_, "of", _, "in", _, ..] | [_, "in", "a", "row", "in", _, ..]
}

spec fn is_number_form(words: [Str]) -> Bool {
  words is ["limit", _] | ["limit", _, "hours"] | ["every", _, "minutes"] | ["scale", _]
}

// The line is blank, or has all the fixed words of one form, each in its place. There's just one
// word for each name or number, except in the list that ends a rule or a set.
spec fn is_well_formed(line: Str) -> Bool {
  head = line.cut(':').0.words().list()
  body = line.cut(':').1 else return line.is_empty() or is_number_form(head)
  match head {
    ["healthy"] => is_filler_form(body.words().list())
    ["drift", _] => is_drift_form(body.words().list())
    ["band", _] => is_band_form(body.words().list())
    ["rule", _] => is_rule_form(body.words().list())
    ["set", _] => body.words().list() is [_, ..]
    else => false
  }
}

pub fn parse(text: Str) -> Plan {
  claim if succeeds { is_valid(result) }
  claim if succeeds {
    every line in text.trim_prefix("\u{feff}").lines() { is_well_formed(without_comment(line)) }
  }

  // No band, rule or set is lost in a comment on the line above it.
  claim if succeeds {
    every line in text.trim_prefix("\u{feff}").lines() { not has_inner_cr(line) }
  }

  var draft = Draft {}
  for index, line in text.trim_prefix("\u{feff}").lines() {
    if is_run_together(line) {
      fail Mistake { line: index + 1, message: run_together_message }
    }

    draft.add_line(without_comment(line), index + 1) catch e {
      fail Mistake { ..e, line: index + 1 }
    }
  }

  draft.finish()
}

// A line is `KIND NUMBER`, `KIND NUMBER UNIT`, `healthy: WORDS` or `KIND NAME: WORDS`.
fn Draft.add_line(edit self, line: Str, line_number: Int) {
  claim if succeeds and (old self).is_consistent() { @is_consistent() }
  claim if succeeds { is_well_formed(line) }

  if line.is_empty() { return }
  (head, body) = line.cut(':')
  words = (body else "").words().list()
  match head.words().list() {
    ["band", name] if body is not none => @add_band(name, words, line_number)
    ["rule", name] if body is not none => @add_rule(name, words)
    ["set", name] if body is not none => @add_set(name, words)
    ["limit", number] if body is none => @set_limit(number)
    ["limit", number, "hours"] if body is none => @set_limit_in_hours(number, line_number)
    ["limit", _, "hour"] => fail mistake("a limit in hours is `limit NUMBER hours`, even for 1")
    ["every", number, "minutes"] if body is none => @set_interval(number)
    ["every", ..] => fail mistake("the time between readings is `every NUMBER minutes`, even for 1")
    ["healthy"] if body is not none => @description.set_healthy(words)
    ["drift", name] if body is not none => @description.add_drift(name, words)
    ["scale", step] if body is none => @description.set_scale(step)
    else => fail mistake(
      "expected `band NAME: …`, `rule NAME: …`, `set NAME: …`, `limit NUMBER`, "
        + "`limit NUMBER hours`, `every NUMBER minutes`, `healthy: …`, `drift NAME: …` or "
        + "`scale STEP`"
    )
  }

  if @first_typed_band is some(typed) and not @description.is_empty() {
    fail mistake(
      "typed chances, as on line {typed}, can't be mixed with `healthy`, `drift` or `scale` lines"
    )
  }
}

fn Draft.add_band(edit self, name: Str, words: [Str], line_number: Int) {
  claim if succeeds and (old self).is_consistent() { @is_consistent() }
  claim if succeeds { is_band_form(words) }

  check_new_name("band", name, @band_names)
  (top, chances) = match words {
    ["below", edge, ..] => (Top.below(parse_weight(edge)), words[2..])
    ["up", "to", edge, ..] => (Top.up_to(parse_weight(edge)), words[3..])
    ["heavier", ..] => (Top.open, words[1..])
    else => fail mistake("a band begins with `below WEIGHT`, `up to WEIGHT` or `heavier`")
  }

  if @tops.last() is some(previous) and not previous.is_under(top) {
    fail mistake("band {name} has to be heavier than the band before it")
  }

  match chances {
    ["healthy", healthy, "drifting", drifting] => {
      @healthy.add(parse_cell(healthy))
      @drifting.add(parse_cell(drifting))
      @first_typed_band = @first_typed_band else line_number
    }
    [] if @first_typed_band is none => @first_bare_band = @first_bare_band else line_number
    else => fail mistake(@band_ending_message())
  }

  @band_names.push(name)
  @tops.push(top)
}

fn Draft.band_ending_message(self) -> Text {
  "a band ends with `healthy CHANCE drifting CHANCE`, " + match @first_typed_band {
    some(typed) => "as on line {typed}"
    none => "unless the plan has `healthy` and `drift` lines"
  }
}

fn Draft.add_rule(edit self, name: Str, words: [Str]) {
  claim if succeeds and (old self).is_consistent() { @is_consistent() }
  claim if succeeds { is_rule_form(words) }

  check_new_name("rule", name, @rules.map(rule => rule.name))
  (needed, window, band_names) = match words {
    [count, "in", "a", "row", "in", ..] => (parse_count(count), parse_count(count), words[5..])
    [count, "of", last, "in", ..] => (parse_count(count), parse_count(last), words[4..])
    else => fail mistake("a rule is `K of N in BANDS` or `N in a row in BANDS`")
  }

  if needed > window { fail mistake("{needed} of {window} can never happen") }
  @rules.push(Rule { name, needed, window, bands: look_up("band", band_names, @band_names) })
}

fn Draft.add_set(edit self, name: Str, rule_names: [Str]) {
  claim if succeeds and (old self).is_consistent() { @is_consistent() }

  // The new set has just the rules that it names.
  claim if succeeds {
    @sets.last() is some(set)
      and set.name == name
      and set.rules.size == rule_names.size
      and every at, rule in set.rules { rule.name == rule_names[at] and @rules.has(rule) }
  }

  check_new_name("set", name, @sets.map(set => set.name))
  positions = look_up("rule", rule_names, @rules.map(rule => rule.name))
  @sets.push(RuleSet { name, rules: positions.map(at => @rules[at]) })
}

fn Draft.set_limit(edit self, number: Str) {
  @check_no_limit()
  count = read_readings(number) else fail mistake(
    "{number} isn't a limit: write an average number of readings, from 1 to 9 billion, or "
      + "`limit NUMBER hours`"
  )

  @limit = :readings(count)
}

fn Draft.set_limit_in_hours(edit self, number: Str, line_number: Int) {
  @check_no_limit()
  hours = read_hours(number) else fail mistake(
    "{number} isn't a limit in hours, which is above 0 and at most 1000000, with at most 9 decimal "
      + "places"
  )

  @limit = :hours(hours, line_number)
}

fn Draft.check_no_limit(self) {
  if @limit is not none { fail mistake("there's already a limit") }
}

fn Draft.set_interval(edit self, number: Str) {
  if @interval is not none { fail mistake("there's already an `every` line") }
  @interval = read_interval(number) else fail mistake(
    "{number} isn't an interval, which is a whole number of minutes from 1 to 1440"
  )
}

fn Draft.finish(self) -> Plan {
  proved require @is_consistent()

  claim if succeeds { is_valid(result) }

  if @tops.last() is not some(:open) {
    fail mistake("the last band has to be `heavier`, so that every weight has a band")
  }

  (healthy, drifts) = if @description.is_empty() {
    @typed_fillers()
  } else {
    @description.fillers(@tops)
  }

  if @sets.is_empty() { fail mistake("there's no `set` of rules") }
  limit = @finished_limit()
  bands = List.filled_by(@tops.size, at => Band { name: @band_names[at], top: @tops[at] })
  Plan {
    bands,
    healthy,
    drifts,
    sets: @sets,
    limit,
    interval: @interval,
    scale: @description.scale,
  }
}

fn Draft.finished_limit(self) -> Limit {
  written = @limit else fail mistake("there's no false alarm `limit`")
  match written {
    :readings(count) => :readings(count)
    :hours(hours, line) => {
      interval = @interval
        else fail Mistake { line, message: "a limit in hours needs an `every NUMBER minutes` line" }
      Limit.of_hours(hours, interval) else fail Mistake {
        line,
        message: "the limit is shorter than one interval of {interval} minutes",
      }
    }
  }
}

// Returns the healthy filler's chances, and the one drift.
fn Draft.typed_fillers(self) -> (List<Chance>, List<Drift>) {
  if @first_bare_band is some(line) { fail Mistake { line, message: @band_ending_message() } }
  healthy = @healthy.chances()
  (healthy, [Drift { name: none, share: Nat.from_u64(1), chances: @drifting.chances() }])
}

fn Description.is_empty(self) -> Bool { @healthy is none and @drifts.is_empty() and @scale is none }

fn Description.set_healthy(edit self, words: [Str]) {
  claim if succeeds { is_filler_form(words) }

  if @healthy is not none { fail mistake("there's already a `healthy` line") }
  ["mean", mean, "spread", spread] =
    words else fail mistake("a healthy filler is `mean WEIGHT spread WEIGHT`")
  @healthy = parse_filler(mean, spread)
}

fn Description.add_drift(edit self, name: Str, words: [Str]) {
  claim if succeeds { is_drift_form(words) }

  check_new_name("drift", name, @drifts.map(drift => drift.name))
  if name.lower_ascii() is "healthy" | "overall" { fail mistake("a drift can't be named {name}") }
  (filler, share) = match words {
    ["mean", mean, "spread", spread] => (parse_filler(mean, spread), Share(Nat.from_u64(1)))
    ["mean", mean, "spread", spread, "share", count] =>
      (parse_filler(mean, spread), parse_share(count))
    else => fail mistake("a drift is `mean WEIGHT spread WEIGHT`, and may end with `share NUMBER`")
  }

  @drifts.push(DescribedDrift { name, share, filler })
}

fn Description.set_scale(edit self, step: Str) {
  if @scale is not none { fail mistake("there's already a scale") }
  @scale = parse_width("scale", step)
}

// Returns the healthy filler's chances, and the drifts.
fn Description.fillers(self, tops: [Top]) -> (List<Chance>, List<Drift>) {
  proved require tops.last() is some(:open)

  // Each filler's chances come from its own mean and spread, and from the one scale.
  claim if succeeds {
    @healthy is some(filler) and result.0 == filler.chances(tops, @scale)
  }

  claim if succeeds {
    result.1.size == @drifts.size and every at, drift in @drifts {
      result.1[at].name == drift.name
        and result.1[at].share == drift.share
        and result.1[at].chances == drift.filler.chances(tops, @scale)
    }
  }

  healthy = @healthy else fail mistake("there's no `healthy` line")
  if @drifts.is_empty() { fail mistake("there's no `drift` line") }
  drifts = @drifts.map(drift => {
    Drift { name: drift.name, share: drift.share, chances: drift.filler.chances(tops, @scale) }
  })

  (healthy.chances(tops, @scale), drifts)
}

fn Column.add(edit self, cell: Cell) {
  match cell {
    :given(chance) => {
      total = @total + chance
      @total = Chance.of(total)
        else fail mistake("the {@filler} chances so far add up to {plain(total)}, which is over 1")
    }
    :rest => if @cells.has(:rest) { fail mistake("only one {@filler} chance can be `rest`") }
  }

  @cells.push(cell)
}

fn Column.chances(self) -> List<Chance> {
  claim if succeeds { result.size == @cells.size and result.sum() == 1 }

  // No chance that was written is adjusted to make them add up.
  claim if succeeds {
    every at, cell in @cells {
      if cell is :given(chance) { result[at] == chance }
    }
  }

  if @total != 1 and not @cells.has(:rest) {
    fail mistake(
      "the {@filler} chances add up to {plain(@total)} and not 1. If that's from rounding, write "
        + "`rest` for the largest"
    )
  }

  chances: List<Chance> =
    @cells.map(cell => if cell is :given(chance) { chance } else { 1 - @total })
  proof rest_adds_up(@cells, chances, (1 - @total).units)
  chances
}

proof fn rest_adds_up(cells: [Cell], chances: [Chance], rest: Int) {
  require chances.size == cells.size
  require every at, cell in cells {
    chances[at].units == if cell is :rest { rest } else { given_units(cell) }
  }

  claim chances.sum().units
    == cells.sum(cell => given_units(cell)) + rest * cells.count(cell => cell is :rest)

  if not cells.is_empty() {
    rest_adds_up(cells[..cells.size - 1], chances[..cells.size - 1], rest)
  }
}

fn plain(number: Proportion) -> Text { number.text().without_trailing_zeros() }

fn check_new_name(kind: Str, name: Str, taken: [Text]) {
  if name.char_list().any(c => c.is_unsafe_to_print()) {
    fail mistake("a name can't have a control character in it")
  }

  if taken.any(other => other == name) { fail mistake("there's already a {kind} named {name}") }
}

// Returns the position of each name among those that are known.
fn look_up(kind: Str, names: [Str], known: [Text]) -> List<Int> {
  claim if succeeds {
    result.size == names.size and names.size > 0 and every at, position in result {
      0 <= position < known.size and known[position] == names[at]
    }
  }

  if names.is_empty() { fail mistake("name at least one {kind}") }
  var positions = List<Int>()
  for name in names {
    at = known.find_where(other => other == name)
      else fail mistake("no {kind} named {name} is defined above this line")
    if positions.has(at) { fail mistake("{kind} {name} is listed twice") }
    positions.push(at)
  }

  positions
}

fn parse_weight(word: Str) -> Weight {
  Weight.read(word) else fail mistake("{word} isn't a weight with at most 9 decimal places")
}

fn parse_width(kind: Str, word: Str) -> Width {
  Width.of(parse_weight(word)) else fail mistake("a {kind} has to be above 0, and {word} isn't")
}

fn parse_filler(mean: Str, spread: Str) -> Filler {
  Filler { mean: parse_weight(mean), spread: parse_width("spread", spread) }
}

fn parse_share(word: Str) -> Share {
  if Integer.parse_decimal(word, system.no_limit) is some(share) and share.sign() > 0 {
    return share.magnitude
  }

  fail mistake("{word} isn't a share, which is a whole number from 1 up")
}

fn parse_count(word: Str) -> Int {
  if word.to_int() is some(count) and count >= 1 { return count }
  fail mistake("{word} isn't a number of readings, which is a whole number from 1 up")
}

fn parse_cell(word: Str) -> Cell {
  if word == "rest" { return :rest }
  :given(
    read_chance(word) else fail mistake(
      "{word} isn't a chance: write 0 to 1 with at most 18 decimal places, 0% to 100%, or `rest`"
    )
  )
}

fn read_readings(word: Str) -> Readings? { Readings.of(try Amount.read(word)) }

fn read_hours(word: Str) -> Hours? { Hours.of(try Amount.read(word)) }

fn read_interval(word: Str) -> Interval? { Interval.of(try word.to_int()) }

// With two places fewer than a Chance, a percentage has the same units.
type Percent = Decimal(16)

fn read_chance(word: Str) -> Chance? {
  digits = word.strip_suffix("%") else return Chance.of(try Proportion.read(word))
  Chance.of(Proportion.units((try Percent.read(digits)).units))
}
