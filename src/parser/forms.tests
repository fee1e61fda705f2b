import ../parser { described, mistake_in, mistake_with, sample }
import ../samples { edited }

// README.md's forms of a line, in either kind of plan. `…` is one or more words of the kind before
// it.
const common_forms: List<Text> = [
  "rule NAME : COUNT of COUNT in BAND …",
  "rule NAME : COUNT in a row in BAND …",
  "set NAME : RULE …",
  "limit NUMBER",
  "limit NUMBER hours",
  "every COUNT minutes",
]

// The forms that only a plan with typed chances has.
const typed_forms: List<Text> = [
  "band NAME : below NUMBER healthy CHANCE drifting CHANCE",
  "band NAME : up to NUMBER healthy CHANCE drifting CHANCE",
  "band NAME : heavier healthy CHANCE drifting CHANCE",
]

// The forms that only a plan with no typed chances has.
const described_forms: List<Text> = [
  "healthy : mean NUMBER spread NUMBER",
  "drift NAME : mean NUMBER spread NUMBER",
  "drift NAME : mean NUMBER spread NUMBER share COUNT",
  "scale NUMBER",
  "band NAME : below NUMBER",
  "band NAME : up to NUMBER",
  "band NAME : heavier",
]

test "a word that's out of place, or one too many, isn't guessed at" {
  expect mistake_with("healthy 10% drifting 0.5", "drifting 0.5 healthy 0.1")
    .starts_with("2: a band ends with")
  expect mistake_with("drifting 0.5", "drifting 0.5 %").starts_with("2: a band ends with")
  expect mistake_with("3 in low", "3 low high").starts_with("6: a rule is")
  expect mistake_with("limit 20.5", "limit 1 000").starts_with("9: expected `band NAME: …`")
}

test "the refusal of an unknown line offers every kind of line" {
  offered = mistake_with("# Peas", "peas").replace("STEP", "NUMBER").replace(":", " :")
  for form in common_forms + typed_forms + described_forms {
    (head, body) = form.replace("COUNT", "NUMBER").cut(':')
    expect offered.contains(if body is none { "`{head}`" } else { "`{head}: …`" })
  }
}

test "however a limit in hours is miswritten, its refusal offers the right form" {
  start = each("limit ", "limit: ", "Limit ", "limits ", "limit of ", "limit=")
  unit = each("h", "hr", "hrs", "hour", "hours", "Hours", "hours.", "minutes", "days")
  line = "{start}24{each("", " ", "-")}{unit}"
  if line == "limit 24 hours" { return }
  expect mistake_with("limit 20.5", "{line}\nevery 5 minutes").contains("`limit NUMBER hours`")
}

// Returns true if one of the samples' words, or of `stray_words`, can stand in this place of a
// form.
fn fits(word: Str, place: Str) -> Bool {
  match place {
    "NAME" => word != ":"
    "NUMBER" => word.to_float() is not none
    "COUNT" => word.to_int() is some(count) and count >= 1
    "CHANCE" => word is "rest" | "10%" | "5%" or (word.to_float() is some(p) and 0 <= p <= 1)
    "BAND" => word is "low" | "fine" | "high"
    "RULE" => word is "two_low" | "off_target"
    else => word == place
  }
}

fn has_form(words: [Text], form: Str) -> Bool {
  var places = form.words().list()
  if places.last() == "…" {
    _ = places.pop()
    while places.size < words.size { places.push(places[places.size - 1]) }
  }

  if words.size != places.size { return false }
  for at, word in words {
    if not fits(word, places[at]) { return false }
  }

  true
}

fn words_on(line: Str) -> List<Text> {
  line.cut('#').0.replace(":", " : ").words().map(word => "{word}")
}

const stray_words = "% 000 1 1,000 2.5 3rd g x and Healthy"

// Returns the line with one word left out, changed, added, moved or swapped, in every possible way,
// and with its end cut off.
fn slips_of(words: [Text], vocabulary: [Text]) -> List<List<Text>> {
  var slips = List<List<Text>>()
  for at in 0..=words.size {
    for word in vocabulary { slips.push(words[..at] + [word] + words[at..]) }
  }

  for at, word in words {
    others = words[..at] + words[at + 1..]
    slips.push(others)
    if at > 0 { slips.push(copy words[..at]) }
    for wrong in vocabulary { slips.push(words[..at] + [wrong] + words[at + 1..]) }
    for to in 0..words.size {
      slips.push(others[..to] + [word] + others[to..])
      var swapped = copy words
      swapped.swap(at, to)
      slips.push(swapped)
    }
  }

  slips
}

fn written_lines(text: Str) -> List<Str> {
  text.lines().filter(line => not words_on(line).is_empty())
}

// Each slip of this line of the plan is refused there, unless it has one of the allowed forms.
fn check_slips(text: Str, line: Str, allowed: [Text]) {
  at = text.lines().find(line) else panic("the plan has that line")
  vocabulary =
    Set.of(text.lines().flat_map(other => words_on(other)) + words_on(stray_words)).keys()
  written = words_on(line)
  expect allowed.any(form => has_form(written, form))
  for slip in slips_of(written, vocabulary) {
    if allowed.any(form => has_form(slip, form)) { continue }
    expect mistake_in(text.replace(line, slip.join(" "))).starts_with("{at + 1}: ")
  }
}

test "a wrong, missing, extra or misplaced word is refused in a plan with typed chances" {
  check_slips(sample, each(written_lines(sample)), common_forms + typed_forms)
}

test "a wrong, missing, extra or misplaced word is refused in a plan with described fillers" {
  check_slips(described, each(written_lines(described)), common_forms + described_forms)
}

test "a wrong, missing, extra or misplaced word is refused in a line about time" {
  about_time = "limit 20.5 hours\nevery 5 minutes"
  text = edited(sample, "limit 20.5", about_time)
  check_slips(text, each(about_time.lines()), common_forms + typed_forms)
}
