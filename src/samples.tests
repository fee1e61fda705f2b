// Samples for the tests, and a way to spoil one.
import ./rules { Rule }

pub fn in_first_band(needed: Int, window: Int) -> Rule {
  Rule { name: "", needed, window, bands: [0] }
}

// The same rule for each side of the target, over eight bands that are one sigma wide.
fn on_each_side(needed: Int, window: Int, sigmas: Int) -> List<Rule> {
  [
    Rule { name: "low", needed, window, bands: List.filled_by(4 - sigmas, at => at) },
    Rule { name: "high", needed, window, bands: List.filled_by(4 - sigmas, at => 7 - at) },
  ]
}

// The Western Electric rules that have these numbers, from 1 to 4.
pub fn western_electric(numbers: [Int]) -> List<Rule> {
  all = [on_each_side(1, 1, 3), on_each_side(2, 3, 2), on_each_side(4, 5, 1), on_each_side(8, 8, 0)]
  numbers.flat_map(number => all[number - 1])
}

// One of three bands.
pub type SmallBand = Int where 0 <= it <= 2

type Needed = Int where 1 <= it <= 3
type Misses = Int where 0 <= it <= 2
type BandBits = Int where 1 <= it <= 7

// A generated rule over three bands.
pub data SmallRule { needed: Needed, misses: Misses, band_bits: BandBits }

pub fn SmallRule.rule(self) -> Rule {
  bands = [0, 1, 2].filter(band => ((@band_bits >> band) & 1) == 1)
  Rule { name: "", needed: @needed, window: @needed + @misses, bands }
}

// Replaces `from` wherever it is, however the sample's words are spaced. It has to be there, or a
// test would go on to check a sample that it hadn't changed.
pub fn edited(sample: Str, from: Str, to: Str) -> Text {
  text = sample.lines().map(line => line.words().list().join(" ")).join("\n")
  if not text.contains(from) { panic("the sample has the words to replace") }
  text.replace(from, to)
}
