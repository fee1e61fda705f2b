// The tests of each kind of filler, and of the forms of a line, are in parser/.
import big { Nat }
import ./bands { Chance, Weight }
import ./limit { Amount }
import ./parser/words { Percent }
import ./plan { Drift }
import ./samples { edited }

pub const sample = """
  # Peas
  band low:  below 398.5  healthy 10%   drifting 0.5
  band fine: up to 402    healthy rest  drifting 4.5e-1  # on target
  band high: heavier      healthy 0.15  drifting 5%

  rule two_low: 2 of 3 in low
  rule off_target: 4 in a row in high low
  set both: off_target two_low
  limit 20.5
  """

pub const described_fillers = """
  healthy: mean 400 spread 2
  drift light: mean 398 spread 1.5
  drift jam: mean 396 spread 4 share 3
  scale 1
  """

// A plan that lacks only its fillers.
pub const bare_plan = """
  band low:  below 398.5
  band fine: up to 402
  band high: heavier
  rule two_low: 2 of 3 in low
  set quick: two_low
  limit 20.5
  """

pub const described = "{described_fillers}\n{bare_plan}"

// Returns the plan's mistake, with its line if it has one.
pub fn mistake_in(text: Str) -> Text {
  _ = parse(text) catch e {
    return if e.line is some(line) { "{line}: {e.message}" } else { e.message }
  }

  "accepted"
}

pub fn mistake_with(from: Str, to: Str) -> Text { mistake_in(edited(sample, from, to)) }

pub fn described_with(from: Str, to: Str) -> Text { mistake_in(edited(described, from, to)) }

test "a typed plan's bands, rules, sets and limit are all read" {
  plan = parse(sample)
  expect plan.bands == [
    Band { name: "low", top: :below(398.5) },
    Band { name: "fine", top: :up_to(402) },
    Band { name: "high", top: :open },
  ]
  expect plan.healthy == [0.1, 0.75, 0.15]
  expect plan.drifts == [Drift { name: none, share: Nat.from_u64(1), chances: [0.5, 0.45, 0.05] }]
  off_target = Rule { name: "off_target", needed: 4, window: 4, bands: [2, 0] }
  two_low = Rule { name: "two_low", needed: 2, window: 3, bands: [0] }
  expect plan.sets == [RuleSet { name: "both", rules: [off_target, two_low] }]
  expect plan.limit == :readings(20.5)
}

test "a plan that was saved on Windows is read as the same plan" {
  expect parse("\u{feff}" + sample.replace("\n", "\r\n")) == parse(sample)
}

test "bands have to rise, and cover every weight" {
  expect mistake_with("402", "398") == "3: band fine has to be heavier than the band before it"
  expect mistake_with("up to 402", "heavier")
    == "4: band high has to be heavier than the band before it"
  expect mistake_with("heavier", "below 500").starts_with("the last band has to be `heavier`")
  expect mistake_with("402", "402g") == "3: 402g isn't a weight with at most 9 decimal places"
  expect mistake_with("up to", "until").starts_with("3: a band begins with")
  expect mistake_with("drifting 0.5", "").starts_with("2: a band ends with")
}

test "a rule has to be able to fire" {
  expect mistake_with("2 of 3", "4 of 3") == "6: 4 of 3 can never happen"
  expect mistake_with("2 of 3", "0 of 3").starts_with("6: 0 isn't a number of readings")
  expect mistake_with("2 of 3", "2 from 3").starts_with("6: a rule is")
  expect mistake_with("3 in low", "3 in") == "6: name at least one band"
}

test "names are defined once, before they're used" {
  expect mistake_with("3 in low", "3 in lo") == "6: no band named lo is defined above this line"
  expect mistake_with("high low", "low low") == "7: band low is listed twice"
  expect mistake_with("band fine", "band low") == "3: there's already a band named low"
  expect mistake_with("rule off_target", "rule two_low")
    == "7: there's already a rule named two_low"
  expect mistake_with("limit", "set both: two_low\nlimit") == "9: there's already a set named both"
  expect mistake_with("off_target two_low", "") == "8: name at least one rule"
  expect mistake_with("both", "b\u{1b}h") == "8: a name can't have a control character in it"
}

test "a plan needs a set and one limit" {
  expect mistake_with("set both", "# set both") == "there's no `set` of rules"
  expect mistake_with("limit 20.5", "") == "there's no false alarm `limit`"
  expect mistake_with("limit 20.5", "limit 1\nlimit 2") == "10: there's already a limit"
  expect mistake_with("20.5", "0.005").starts_with("9: 0.005 isn't a limit")
  expect mistake_with("limit", "limits").starts_with("9: expected `band NAME: …`")
}

test "a damaged plan is read or refused, with no panic" (position: u16, new_byte: u8?) {
  var bytes = copy each(sample, described).bytes
  at = Int(position) % bytes.size
  if new_byte is some(byte) { bytes[at] = byte } else { bytes.truncate(at) }
  plan = parse(bytes.utf8_lossy()) catch _ { return }
  expect plan.healthy.sum(chance => chance.units) == 1_000_000_000_000_000_000
  for drift in plan.drifts {
    expect drift.chances.sum(chance => chance.units) == 1_000_000_000_000_000_000
  }
}

type PercentUnits = Int where 0 <= it <= 1_000_000_000_000_000_000

test "an edge, a chance and the limit are each read as they're written" (
  edge: Weight,
  healthy: Chance,
  percent: PercentUnits,
  limit: LimitInReadings,
) {
  text = """
    band low:  below {edge.text()}  healthy {healthy.text()}  drifting rest
    band high: heavier  healthy rest  drifting {Percent.units(percent).text()}%
    rule any: 1 of 1 in low
    set only: any
    limit {limit.text()}
    """
  plan = parse(text)
  [low, high] = plan.drifts[0].chances else panic("there are two bands")
  expect plan.bands[0].top == :below(edge) and plan.limit == :readings(limit)
  expect plan.healthy == [healthy, 1 - healthy]
  expect high.units == percent and low == 1 - high
}

test "an edge keeps its minus sign" {
  bands = parse(edited(edited(sample, "398.5", "-1.5"), "402", "-0.25")).bands
  expect bands.map(band => band.top) == [:below(-1.5), :up_to(-0.25), :open]
}

test "an `every` line may come anywhere in either kind of plan, and changes nothing else" (
  interval: Interval,
) {
  text = each(sample, described)
  plan = parse(text)
  expect plan.interval is none
  lines = text.lines()
  for at in 0..=lines.size {
    timed = lines[..at] + ["every {interval} minutes"] + lines[at..]
    expect parse(timed.join("\n")) == Plan { ..plan, interval }
  }
}

test "there's at most one interval, which is a whole number of minutes from 1 to 1440" {
  word = each("0", "-5", "1441", "2.5", "five", "1,000", "99999999999999999999")
  expect mistake_with("# Peas", "every {word} minutes").starts_with("1: {word} isn't an interval")
  expect mistake_with("# Peas", "every {each(1, 1440)} minutes") == "accepted"
  expect mistake_with("# Peas", "every 5 minutes\nevery 5 minutes")
    == "2: there's already an `every` line"
  expect mistake_with("# Peas", each("every 1 minute", "every 2 hours", "every: 5 minutes"))
    == "1: the time between readings is `every NUMBER minutes`, even for 1"
}

// The limit is on line 9.
fn with_hours(hours: Str, interval: Int) -> Text {
  edited(sample, "limit 20.5", "limit {hours} hours\nevery {interval} minutes")
}

test "hours are read as they're written, unless they're shorter than one interval" (
  hours: Hours,
  interval: Interval,
) {
  text = with_hours(hours.text(), interval)
  if hours * 60 >= Amount.units(interval * 1_000_000_000) {
    expect parse(text).limit == :hours(hours, interval)
  } else {
    expect mistake_in(text) == "9: the limit is shorter than one interval of {interval} minutes"
  }
}

test "a limit may be exactly one interval, and no less" {
  (enough, too_few, interval) = each(
    ("0.25", "0.249999999", 15),
    ("24", "23.999999999", 1440),
    ("0.016666667", "0.016666666", 1),
  )
  expect mistake_in(with_hours(enough, interval)) == "accepted"
  expect mistake_in(with_hours(too_few, interval)).starts_with("9: the limit is shorter than")
}

test "hours are never rounded, or out of range" {
  word = each("0", "-40", "1000000.000000001", "1.0000000001", "1,000", "1e300", "forty")
  expect mistake_in(with_hours(word, 5)).starts_with("9: {word} isn't a limit in hours")
  expect mistake_in(with_hours(each("1000000", "1.000000001"), 1)) == "accepted"
  expect mistake_with("20.5", "1 hour") == "9: a limit in hours is `limit NUMBER hours`, even for 1"
}

test "a limit in hours is refused at its own line, wherever `every` is" {
  lines = edited(each(sample, described), "limit 20.5", "#").lines()
  for at in 0..=lines.size {
    limited = lines[..at] + ["limit 0.25 hours"] + lines[at..]
    expect mistake_in(limited.join("\n"))
      == "{at + 1}: a limit in hours needs an `every NUMBER minutes` line"
    for to in 0..=limited.size {
      timed = (limited[..to] + ["every 15 minutes"] + limited[to..]).join("\n")
      expect parse(timed).limit == :hours(0.25, 15)
      expect mistake_in(timed.replace("every 15", "every 16"))
        .starts_with("{if to <= at { at + 2 } else { at + 1 }}: the limit is shorter than")
    }
  }
}

test "there's just one limit, in readings or in hours" {
  first = each("limit 200", "limit 40 hours")
  second = each("limit 200", "limit 40 hours")
  expect mistake_with("limit 20.5", "{first}\n{second}\nevery 5 minutes")
    == "10: there's already a limit"
}
