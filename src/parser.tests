import big { Nat }
import ./bands { Chance, Weight }
import ./filler { Filler, Width }
import ./limit { Amount }
import ./parser/words { Percent }
import ./plan { Drift }

const sample = """
  # Peas
  band low:  below 398.5  healthy 10%   drifting 0.5
  band fine: up to 402    healthy rest  drifting 4.5e-1  # on target
  band high: heavier      healthy 0.15  drifting 5%

  rule two_low: 2 of 3 in low
  rule off_target: 4 in a row in high low
  set both: off_target two_low
  limit 20.5
  """

const described = """
  healthy: mean 400 spread 2
  drift light: mean 398 spread 1.5
  drift jam: mean 396 spread 4 share 3
  scale 1
  band low:  below 398.5
  band fine: up to 402
  band high: heavier
  rule two_low: 2 of 3 in low
  set quick: two_low
  limit 20.5
  """

// Returns the plan's mistake, with its line if it has one.
fn mistake_in(text: Str) -> Text {
  _ = parse(text) catch e {
    return if e.line is some(line) { "{line}: {e.message}" } else { e.message }
  }

  "accepted"
}

fn mistake_with(from: Str, to: Str) -> Text { mistake_in(sample.replace(from, to)) }

fn described_with(from: Str, to: Str) -> Text { mistake_in(described.replace(from, to)) }

test "reads every kind of line" {
  plan = parse(sample)
  expect plan.bands == [
    Band { name: "low", top: :below(398.5) },
    Band { name: "fine", top: :up_to(402) },
    Band { name: "high", top: :open },
  ]
  expect plan.healthy == [0.1, 0.75, 0.15]
  expect plan.drifts == [Drift { name: none, share: Nat.from_u64(1), chances: [0.5, 0.45, 0.05] }]
  off_target = Rule { name: "off_target", needed: 4, window: 4, bands: [2, 0] }
  two_low = Rule { name: "two_low", needed: 2, window: 3, bands: [0] }
  expect plan.sets == [RuleSet { name: "both", rules: [off_target, two_low] }]
  expect plan.limit == :readings(20.5)
}

test "reads a plan that was saved on Windows" {
  expect parse("\u{feff}" + sample.replace("\n", "\r\n")) == parse(sample)
}

test "chances have to add up to exactly 1" {
  expect mistake_with("rest", "0.75") == "accepted"
  expect mistake_with("rest", "0.749999999999999999")
    .starts_with("the healthy chances add up to 0.999999999999999999 and not 1.")
  expect mistake_with("drifting 5%", "drifting 4%")
    .starts_with("the drifting chances add up to 0.99 and not 1.")
  expect mistake_with("10%", "100%")
    == "4: the healthy chances so far add up to 1.15, which is over 1"
  expect mistake_with("10%", "rest") == "3: only one healthy chance can be `rest`"
}

test "a chance is never rounded, or out of range" {
  word = each("-0.1", "1.1", "101%", "-1%", "%", "0,1", "1e-19", "1e-17%", "1e300")
  expect mistake_with("10%", word).starts_with("2: {word} isn't a chance")
}

test "bands have to rise, and cover every weight" {
  expect mistake_with("402", "398") == "3: band fine has to be heavier than the band before it"
  expect mistake_with("up to 402", "heavier")
    == "4: band high has to be heavier than the band before it"
  expect mistake_with("heavier", "below 500").starts_with("the last band has to be `heavier`")
  expect mistake_with("402", "402g") == "3: 402g isn't a weight with at most 9 decimal places"
  expect mistake_with("up to", "until").starts_with("3: a band begins with")
  expect mistake_with("drifting 0.5", "").starts_with("2: a band ends with")
}

test "a rule has to be able to fire" {
  expect mistake_with("2 of 3", "4 of 3") == "6: 4 of 3 can never happen"
  expect mistake_with("2 of 3", "0 of 3").starts_with("6: 0 isn't a number of readings")
  expect mistake_with("2 of 3", "2 from 3").starts_with("6: a rule is")
  expect mistake_with("3 in low", "3 in") == "6: name at least one band"
}

test "names are defined once, before they're used" {
  expect mistake_with("3 in low", "3 in lo") == "6: no band named lo is defined above this line"
  expect mistake_with("high low", "low low") == "7: band low is listed twice"
  expect mistake_with("band fine", "band low") == "3: there's already a band named low"
  expect mistake_with("rule off_target", "rule two_low")
    == "7: there's already a rule named two_low"
  expect mistake_with("limit", "set both: two_low\nlimit") == "9: there's already a set named both"
  expect mistake_with("off_target two_low", "") == "8: name at least one rule"
  expect mistake_with("both", "b\u{1b}h") == "8: a name can't have a control character in it"
}

test "a plan needs a set and one limit" {
  expect mistake_with("set both", "# set both") == "there's no `set` of rules"
  expect mistake_with("limit 20.5", "") == "there's no false alarm `limit`"
  expect mistake_with("limit 20.5", "limit 1\nlimit 2") == "10: there's already a limit"
  expect mistake_with("20.5", "0.005").starts_with("9: 0.005 isn't a limit")
  expect mistake_with("limit", "limits").starts_with("9: expected `band NAME: …`")
}

test "a word that's out of place, or one too many, isn't guessed at" {
  expect mistake_with("healthy 10%   drifting 0.5", "drifting 0.5 healthy 0.1")
    .starts_with("2: a band ends with")
  expect mistake_with("drifting 0.5", "drifting 0.5 %").starts_with("2: a band ends with")
  expect mistake_with("3 in low", "3 low high").starts_with("6: a rule is")
  expect mistake_with("limit 20.5", "limit 1 000").starts_with("9: expected `band NAME: …`")
}

// README.md's forms of a line, in a plan with typed chances. `…` is one or more words of the kind
// before it.
const typed_forms: List<Text> = [
  "band NAME : below NUMBER healthy CHANCE drifting CHANCE",
  "band NAME : up to NUMBER healthy CHANCE drifting CHANCE",
  "band NAME : heavier healthy CHANCE drifting CHANCE",
  "rule NAME : COUNT of COUNT in BAND …",
  "rule NAME : COUNT in a row in BAND …",
  "set NAME : RULE …",
  "limit NUMBER",
  "limit NUMBER hours",
  "every COUNT minutes",
]

// The forms that only a plan with no typed chances has.
const described_forms: List<Text> = [
  "healthy : mean NUMBER spread NUMBER",
  "drift NAME : mean NUMBER spread NUMBER",
  "drift NAME : mean NUMBER spread NUMBER share COUNT",
  "scale NUMBER",
  "band NAME : below NUMBER",
  "band NAME : up to NUMBER",
  "band NAME : heavier",
]

test "the refusal of an unknown line offers every kind of line" {
  offered = mistake_with("# Peas", "peas").replace("STEP", "NUMBER").replace(":", " :")
  for form in typed_forms + described_forms {
    (head, body) = form.replace("COUNT", "NUMBER").cut(':')
    expect offered.contains(if body is none { "`{head}`" } else { "`{head}: …`" })
  }
}

test "however a limit in hours is miswritten, its refusal offers the right form" {
  start = each("limit ", "limit: ", "Limit ", "limits ", "limit of ", "limit=")
  unit = each("h", "hr", "hrs", "hour", "hours", "Hours", "hours.", "minutes", "days")
  line = "{start}24{each("", " ", "-")}{unit}"
  if line == "limit 24 hours" { return }
  expect mistake_with("limit 20.5", "{line}\nevery 5 minutes").contains("`limit NUMBER hours`")
}

// Returns true if one of the samples' words, or of `stray_words`, can stand in this place of a
// form.
fn fits(word: Str, place: Str) -> Bool {
  match place {
    "NAME" => word != ":"
    "NUMBER" => word.to_float() is not none
    "COUNT" => word.to_int() is some(count) and count >= 1
    "CHANCE" => word is "rest" | "10%" | "5%" or (word.to_float() is some(p) and 0 <= p <= 1)
    "BAND" => word is "low" | "fine" | "high"
    "RULE" => word is "two_low" | "off_target"
    else => word == place
  }
}

fn has_form(words: [Text], form: Str) -> Bool {
  var places = form.words().list()
  if places.last() == "…" {
    _ = places.pop()
    while places.size < words.size { places.push(places[places.size - 1]) }
  }

  if words.size != places.size { return false }
  for at, word in words {
    if not fits(word, places[at]) { return false }
  }

  true
}

fn words_on(line: Str) -> List<Text> {
  line.cut('#').0.replace(":", " : ").words().map(word => "{word}")
}

const stray_words = "% 000 1 1,000 2.5 3rd g x and Healthy"

// Returns the line with one word left out, changed, added, moved or swapped, in every possible way,
// and with its end cut off.
fn slips_of(words: [Text], vocabulary: [Text]) -> List<List<Text>> {
  var slips = List<List<Text>>()
  for at in 0..=words.size {
    for word in vocabulary { slips.push(words[..at] + [word] + words[at..]) }
  }

  for at, word in words {
    others = words[..at] + words[at + 1..]
    slips.push(others)
    if at > 0 { slips.push(copy words[..at]) }
    for wrong in vocabulary { slips.push(words[..at] + [wrong] + words[at + 1..]) }
    for to in 0..words.size {
      slips.push(others[..to] + [word] + others[to..])
      var swapped = copy words
      swapped.swap(at, to)
      slips.push(swapped)
    }
  }

  slips
}

fn check_slips(text: Str, at: Size, allowed: [Text]) {
  line = text.lines()[at]
  vocabulary =
    Set.of(text.lines().flat_map(other => words_on(other)) + words_on(stray_words)).keys()
  written = words_on(line)
  expect allowed.any(form => has_form(written, form))
  for slip in slips_of(written, vocabulary) {
    if allowed.any(form => has_form(slip, form)) { continue }
    expect mistake_in(text.replace(line, slip.join(" "))).starts_with("{at + 1}: ")
  }
}

test "a line with a wrong, missing, extra or misplaced word is refused, unless it's still a line" {
  check_slips(sample, each(1, 2, 3, 5, 6, 7, 8), typed_forms)
}

test "so is such a line where the fillers are described" {
  check_slips(described, each(0..7), described_forms + typed_forms[3..])
}

test "so is such a line about time" {
  check_slips("{sample} hours\nevery 5 minutes", each(8, 9), typed_forms)
}

test "a damaged plan is read or refused, with no panic" (position: u16, new_byte: u8?) {
  var bytes = copy each(sample, described).bytes
  at = Int(position) % bytes.size
  if new_byte is some(byte) { bytes[at] = byte } else { bytes.truncate(at) }
  plan = parse(bytes.utf8_lossy()) catch _ { return }
  expect plan.healthy.sum(chance => chance.units) == 1_000_000_000_000_000_000
  for drift in plan.drifts {
    expect drift.chances.sum(chance => chance.units) == 1_000_000_000_000_000_000
  }
}

type PercentUnits = Int where 0 <= it <= 1_000_000_000_000_000_000

test "an edge, a chance and the limit are each read as they're written" (
  edge: Weight,
  healthy: Chance,
  percent: PercentUnits,
  limit: Readings,
) {
  text = """
    band low:  below {edge.text()}  healthy {healthy.text()}  drifting rest
    band high: heavier  healthy rest  drifting {Percent.units(percent).text()}%
    rule any: 1 of 1 in low
    set only: any
    limit {limit.text()}
    """
  plan = parse(text)
  [low, high] = plan.drifts[0].chances else panic("there are two bands")
  expect plan.bands[0].top == :below(edge) and plan.limit == :readings(limit)
  expect plan.healthy == [healthy, 1 - healthy]
  expect high.units == percent and low == 1 - high
}

test "an edge keeps its minus sign" {
  bands = parse(sample.replace("398.5", "-1.5").replace("402", "-0.25")).bands
  expect bands.map(band => band.top) == [:below(-1.5), :up_to(-0.25), :open]
}

test "a mean, a spread, a scale and a share are each read as they're written" (
  healthy: Filler,
  jam: Filler,
  scale: Width,
  share: u64,
) {
  // This can be larger than any machine integer.
  count = Nat.from_u64(share).pow(2).add(Nat.from_u64(1))
  text = described
    .replace(
      "healthy: mean 400 spread 2\n",
      "healthy: mean {healthy.mean} spread {healthy.spread}\n",
    )
    .replace("mean 396 spread 4 share 3\n", "mean {jam.mean} spread {jam.spread} share {count}\n")
    .replace("scale 1\n", "scale {scale}\n")
  plan = parse(text)
  tops: List<Top> = [:below(398.5), :up_to(402), :open]
  light = Filler { mean: 398, spread: 1.5 }
  expect plan.bands.map(band => band.top) == tops
  expect plan.healthy == healthy.chances(tops, scale)
  expect plan.drifts == [
    Drift { name: "light", share: Nat.from_u64(1), chances: light.chances(tops, scale) },
    Drift { name: "jam", share: count, chances: jam.chances(tops, scale) },
  ]
}

test "the healthy, drift and scale lines may come anywhere" {
  lines = described.lines()
  for from in [0, 2, 3] {
    others = lines[..from] + lines[from + 1..]

    // The drifts keep their order.
    for to in 2..lines.size {
      expect parse((others[..to] + [lines[from]] + others[to..]).join("\n")) == parse(described)
    }
  }

  expect parse((lines[4..] + lines[..4]).join("\n")) == parse(described)
}

test "there's one healthy line, at least one drift and at most one scale" {
  expect described_with("healthy:", "#") == "there's no `healthy` line"
  expect described_with("drift", "#") == "there's no `drift` line"
  expect described_with("scale", "#") == "accepted"
  expect described_with("drift light", "healthy") == "2: there's already a `healthy` line"
  expect described_with("limit", "scale") == "10: there's already a scale"
}

test "a spread and a scale are weights above 0, and a share is a whole number from 1 up" {
  word = each("0", "-1", "-0")
  expect described_with("spread 2", "spread {word}")
    == "1: a spread has to be above 0, and {word} isn't"
  expect described_with("spread 4", "spread {word}").starts_with("3: a spread has to be above 0")
  expect described_with("scale 1", "scale {word}").starts_with("4: a scale has to be above 0")
  expect described_with("share 3", "share {word}").starts_with("3: {word} isn't a share")
  expect described_with("share 3", "share 1.5").starts_with("3: 1.5 isn't a share")
  expect described_with("mean 400", "mean {word}") == "accepted"
  expect described_with(each("400", "1.5"), "1e-10").contains(": 1e-10 isn't a weight")
}

test "drifts have different names, and none is healthy or overall" {
  name = each("healthy", "Healthy", "overall", "OVERALL", "oVerAll")
  expect described_with("jam", name) == "3: a drift can't be named {name}"
  expect described_with("jam", "light") == "3: there's already a drift named light"
  expect described_with("jam", "j\u{1b}m") == "3: a name can't have a control character in it"
  expect described_with("jam", each("Light", "drifting", "low", "overalls")) == "accepted"
}

test "typed chances and a healthy, drift or scale line are refused where they first meet" {
  added = each("healthy: mean 400 spread 2", "drift light: mean 398 spread 2", "scale 1")
  lines = sample.lines()
  for at in 0..=lines.size {
    typed = if at <= 1 { 3 } else { 2 }
    expect mistake_in((lines[..at] + [added] + lines[at..]).join("\n"))
      .starts_with("{max(at + 1, typed)}: typed chances, as on line {typed}, can't be mixed")
  }

  expect described_with("402", "402 healthy 1 drifting 1").starts_with("6: typed chances")
}

test "a line's own mistake is named before its clash with the other kind of filler" {
  expect mistake_with("limit 20.5", "scale 0") == "9: a scale has to be above 0, and 0 isn't"
  expect mistake_with("limit 20.5", "drift overall:") == "9: a drift can't be named overall"
  expect mistake_with("limit 20.5", "healthy: mean 400").starts_with("9: a healthy filler is")
  expect described_with("402", "402 healthy 1 drifting 2").starts_with("6: 2 isn't a chance")
  expect described_with("402", "402 healthy 1").starts_with("6: a band ends with")
}

test "a band needs chances, unless the fillers are described" {
  ending = "a band ends with `healthy CHANCE drifting CHANCE`"
  expect mistake_with("398.5", "398.5 #") == "2: {ending}, as on line 3"
  expect mistake_with("402", "402 #") == "3: {ending}, as on line 2"
  expect mistake_in(described.lines()[4..].join("\n"))
    == "1: {ending}, unless the plan has `healthy` and `drift` lines"
}

test "an `every` line may come anywhere in either kind of plan, and changes nothing else" (
  interval: Interval,
) {
  text = each(sample, described)
  plan = parse(text)
  expect plan.interval is none
  lines = text.lines()
  for at in 0..=lines.size {
    timed = lines[..at] + ["every {interval} minutes"] + lines[at..]
    expect parse(timed.join("\n")) == Plan { ..plan, interval }
  }
}

test "there's at most one interval, which is a whole number of minutes from 1 to 1440" {
  word = each("0", "-5", "1441", "2.5", "five", "1,000", "99999999999999999999")
  expect mistake_with("# Peas", "every {word} minutes").starts_with("1: {word} isn't an interval")
  expect mistake_with("# Peas", "every {each(1, 1440)} minutes") == "accepted"
  expect mistake_with("# Peas", "every 5 minutes\nevery 5 minutes")
    == "2: there's already an `every` line"
  expect mistake_with("# Peas", each("every 1 minute", "every 2 hours", "every: 5 minutes"))
    == "1: the time between readings is `every NUMBER minutes`, even for 1"
}

// The limit is on line 9.
fn with_hours(hours: Str, interval: Int) -> Text {
  sample.replace("limit 20.5", "limit {hours} hours\nevery {interval} minutes")
}

test "hours are read as they're written, unless they're shorter than one interval" (
  hours: Hours,
  interval: Interval,
) {
  text = with_hours(hours.text(), interval)
  if hours * 60 >= Amount.units(interval * 1_000_000_000) {
    expect parse(text).limit == :hours(hours, interval)
  } else {
    expect mistake_in(text) == "9: the limit is shorter than one interval of {interval} minutes"
  }
}

test "a limit may be exactly one interval, and no less" {
  (enough, too_few, interval) = each(
    ("0.25", "0.249999999", 15),
    ("24", "23.999999999", 1440),
    ("0.016666667", "0.016666666", 1),
  )
  expect mistake_in(with_hours(enough, interval)) == "accepted"
  expect mistake_in(with_hours(too_few, interval)).starts_with("9: the limit is shorter than")
}

test "hours are never rounded, or out of range" {
  word = each("0", "-40", "1000000.000000001", "1.0000000001", "1,000", "1e300", "forty")
  expect mistake_in(with_hours(word, 5)).starts_with("9: {word} isn't a limit in hours")
  expect mistake_in(with_hours(each("1000000", "1.000000001"), 1)) == "accepted"
  expect mistake_with("20.5", "1 hour") == "9: a limit in hours is `limit NUMBER hours`, even for 1"
}

test "a limit in hours is refused at its own line, wherever `every` is" {
  lines = each(sample, described).replace("limit 20.5", "#").lines()
  for at in 0..=lines.size {
    limited = lines[..at] + ["limit 0.25 hours"] + lines[at..]
    expect mistake_in(limited.join("\n"))
      == "{at + 1}: a limit in hours needs an `every NUMBER minutes` line"
    for to in 0..=limited.size {
      timed = (limited[..to] + ["every 15 minutes"] + limited[to..]).join("\n")
      expect parse(timed).limit == :hours(0.25, 15)
      expect mistake_in(timed.replace("every 15", "every 16"))
        .starts_with("{if to <= at { at + 2 } else { at + 1 }}: the limit is shorter than")
    }
  }
}

test "there's just one limit, in readings or in hours" {
  first = each("limit 200", "limit 40 hours")
  second = each("limit 200", "limit 40 hours")
  expect mistake_with("limit 20.5", "{first}\n{second}\nevery 5 minutes")
    == "10: there's already a limit"
}
