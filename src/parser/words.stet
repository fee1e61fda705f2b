// Reads the single words of a plan: its names and its numbers.
import big { Integer }
import system
import ../bands { Chance, PositiveWeight, Proportion, Weight }
import ../limit { Amount, Hours, LimitInReadings }
import ../overall { Share }
import ../plan { mistake }
import ../timing { Interval }

pub fn check_new_name(kind: Str, name: Str, taken: [Text]) {
  if name.char_list().any(c => c.is_unsafe_to_print()) {
    fail mistake("a name can't have a control character in it")
  }

  if taken.any(other => other == name) { fail mistake("there's already a {kind} named {name}") }
}

// Returns the position of each name among those that are known.
pub fn look_up(kind: Str, names: [Str], known: [Text]) -> List<Int> {
  claim if succeeds {
    result.size == names.size and names.size > 0 and every at, position in result {
      0 <= position < known.size and known[position] == names[at]
    }
  }

  if names.is_empty() { fail mistake("name at least one {kind}") }
  var positions = List<Int>()
  for name in names {
    at = known.find_where(other => other == name)
      else fail mistake("no {kind} named {name} is defined above this line")
    if positions.has(at) { fail mistake("{kind} {name} is listed twice") }
    positions.push(at)
  }

  positions
}

pub fn parse_weight(word: Str) -> Weight {
  Weight.read(word) else fail mistake("{word} isn't a weight with at most 9 decimal places")
}

pub fn parse_positive_weight(kind: Str, word: Str) -> PositiveWeight {
  PositiveWeight.of(parse_weight(word))
    else fail mistake("a {kind} has to be above 0, and {word} isn't")
}

pub fn parse_share(word: Str) -> Share {
  if Integer.parse_decimal(word, system.no_limit) is some(share) and share.sign() > 0 {
    return share.magnitude
  }

  fail mistake("{word} isn't a share, which is a whole number from 1 up")
}

pub fn parse_count(word: Str) -> Int {
  if word.to_int() is some(count) and count >= 1 { return count }
  fail mistake("{word} isn't a number of readings, which is a whole number from 1 up")
}

pub fn parse_limit_in_readings(word: Str) -> LimitInReadings {
  read_limit_in_readings(word) else fail mistake(
    "{word} isn't a limit: write an average number of readings, from 1 to 9 billion, or "
      + "`limit NUMBER hours`"
  )
}

fn read_limit_in_readings(word: Str) -> LimitInReadings? {
  LimitInReadings.of(try Amount.read(word))
}

pub fn parse_hours(word: Str) -> Hours {
  read_hours(word) else fail mistake(
    "{word} isn't a limit in hours, which is above 0 and at most 1000000, with at most 9 decimal "
      + "places"
  )
}

fn read_hours(word: Str) -> Hours? { Hours.of(try Amount.read(word)) }

pub fn parse_interval(word: Str) -> Interval {
  read_interval(word)
    else fail mistake("{word} isn't an interval, which is a whole number of minutes from 1 to 1440")
}

fn read_interval(word: Str) -> Interval? { Interval.of(try word.to_int()) }

pub fn parse_chance(word: Str) -> Chance {
  read_chance(word) else fail mistake(
    "{word} isn't a chance: write 0 to 1 with at most 18 decimal places, 0% to 100%, or `rest`"
  )
}

// With two places fewer than a Chance, a percentage has the same units.
pub type Percent = Decimal(16)

fn read_chance(word: Str) -> Chance? {
  digits = word.strip_suffix("%") else return Chance.of(try Proportion.read(word))
  Chance.of(Proportion.units((try Percent.read(digits)).units))
}
