import big { Nat }
import ./bands { Chance, Proportion }
import ./comparison { compare }
import ./fraction { Fraction }
import ./limit { Amount }
import ./parser { parse }
import ./plan { Plan }

// Each set stops on one reading, so its average is 1 over the chance of its band.
fn one_sided(low: Proportion = 0.01, high: Proportion = 0.02, limit: Str = "50") -> Plan {
  text = """
    band low:  below 398  healthy {low}  drifting 0
    band fine: up to 402  healthy rest  drifting 1
    band high: heavier    healthy {high}  drifting 0
    rule under: 1 of 1 in low
    rule over: 1 of 1 in high
    set highs: over
    set lows: under
    limit {limit}
    """
  parse(text)
}

fn drift(name: Str, share: u64, take chances: List<Chance>) -> Drift {
  Drift { name, share: Nat.from_u64(share), chances }
}

fn compared(take drifts: List<Drift>) -> Comparison {
  compare(Plan { ..one_sided(), drifts }, _ => {})
}

fn light_and_heavy(light: u64, heavy: u64) -> Comparison {
  compared([drift("light", light, [0.5, 0.4, 0.1]), drift("heavy", heavy, [0.1, 0.4, 0.5])])
}

test "each drift has a column, and Overall follows them" {
  expect comparison_text(light_and_heavy(1, 2)) + exact_text(light_and_heavy(1, 2)) == """
    Average readings until a stop. A healthy filler has to average at least 50.

    Set    Histories  Merged  Healthy  light  heavy  Overall  Limit
    highs          1       1    50.00  10.00   2.00     4.67  met
    lows           1       1   100.00   2.00  10.00     7.33  met

    Recommended: highs
    It catches the drift in 4.67 readings on average.

    Exact averages:
    highs healthy 50
    highs light 10
    highs heavy 2
    highs overall 14/3
    lows healthy 100
    lows light 2
    lows heavy 10
    lows overall 22/3

    """
}

test "the exact Overall decides, and a tie goes to the fewest false alarms" {
  many: u64 = 1_000_000_000_000_000_000
  expect verdict(light_and_heavy(2, 1)).starts_with("Recommended: lows\n")
  expect verdict(light_and_heavy(many, many + 1)).starts_with("Recommended: highs\n")
  expect verdict(light_and_heavy(many, many)).starts_with("Recommended: lows\n")
}

test "a set that misses one drift isn't recommended, however fast it catches the others" {
  jam = drift("jam", 1000, [0.99, 0, 0.01])
  expect verdict(compared([jam, drift("heavy", 1, [0, 0, 1])])).starts_with("Recommended: highs\n")
  expect verdict(compared([drift("jam", 1, [1, 0, 0]), drift("heavy", 1, [0, 0, 1])]))
    == "No set is recommended: none that meets the false alarm limit catches every drift."
}

test "a lone drift keeps its name as it's written, and has no Overall" {
  lone = compared([drift("drifting", 3, [0, 1, 0])])
  expect comparison_text(lone).contains("\nSet    Histories  Merged  Healthy  drifting  Limit\n")
  expect verdict(lone).ends_with("those that meet the false alarm limit never catch the drift.")
  expect not exact_text(lone).contains("overall")
}

test "the minutes come from the exact average, and not from the one that's printed" {
  expect delay_text(:finite(Fraction(14, 3)), 10) == "4.67 readings (46.67 minutes)"
  expect delay_text(:finite(Fraction(1001, 1000)), 5) == "1.00 readings (5.01 minutes)"
  expect delay_text(:finite(Fraction(1001, 1000)), 1440) == "1.00 readings (1,441.44 minutes)"
}

test "a limit in hours is printed in rounded readings, and then in all its hours" {
  expect limit_text(:hours(1, 7)) == "8.57 (1 hours)"
  expect limit_text(:hours(1.000000001, 60)) == "1.00 (1.000000001 hours)"
  expect limit_text(:hours(1_000_000, 1)) == "60,000,000.00 (1,000,000 hours)"
}

fn printed_amount(word: Str) -> Amount {
  Amount.read(word.trim_suffix(".").replace(",", "")) else panic("it's a number")
}

// Reads the report as its user would, and returns the lines that have to follow its table.
fn explanations_for(lines: [Str], set_count: Size) -> List<Text> {
  limit = printed_amount(lines[0].words().list()[13])
  lines[3..3 + set_count].filter_map(row => {
    [name, _, _, healthy, _, "missed"] = row.words().list() else return none
    if printed_amount(healthy) < limit { return none }
    "{name} is just under the limit, though rounding hides it."
  })
}

// An average of 2.5 to 40,000 readings, which is within the most hours at any interval.
type Millionths = Int where 25 <= it <= 400_000

// The sets' averages and the limits are a few thousandths apart, so they round to either side.
test "a set is explained just when it has missed, and the printed numbers say that it hasn't" (
  millionths: Millionths,
  interval: Interval,
) {
  chance = Proportion.units(millionths * 1_000_000_000_000)
  average = Amount.units(1_000_000_000_000_000 / millionths)
  nearby = Proportion.from_ratio(1_000_000_000, average.units + 3_000_000, :half_up)
    else panic("it's under 1")
  for thousandths in -10..=10 {
    readings = Amount.units((average.units / 1_000_000 + thousandths) * 1_000_000)
    hours = Amount.units(readings.units * interval / 60)
    for limit in ["{readings.text()}", "{hours.text()} hours\nevery {interval} minutes"] {
      comparison = compare(one_sided(chance, nearby, limit), _ => {})
      report = comparison_text(comparison)
      explanations = explanations_for(report.lines(), 2)
      under_table = if explanations.is_empty() { "" } else { explanations.join("\n") + "\n\n" }
      expect report.lines()[5..].join("\n") == "\n{under_table}{verdict(comparison)}"
    }
  }
}
