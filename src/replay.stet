// Runs a rule set over real weights. It applies the rules directly, and doesn't use the chain.
import ./bands { Band, Weight, band_of }
import ./rules { Rule, completes, completes_any }

pub data Reading { line: Int, weight: Weight }

pub type Replay {
  pub readonly bands: List<Band>,
  pub readonly rules: List<Rule>,
  pub readonly readings: List<Reading> = [],
  pub readonly history: List<Int> = [],  // The band of each reading.
}
  claim @history.size == @readings.size
  // Each reading is in the lightest band that admits its weight.
  claim every at, band in @history {
    0 <= band < @bands.size
      and @bands[band].top.admits(@readings[at].weight)
      and every lighter in @bands[..band] { not lighter.top.admits(@readings[at].weight) }
  }
  // No reading is taken after one that completes a pattern, so there's only ever one stop.
  claim every length in 0..@history.size { not completes_any(@rules, @history[..length]) }

pub fn Replay.new(take bands: List<Band>, take rules: List<Rule>) -> Replay {
  claim result.history.is_empty() and result.rules == old rules and result.bands == old bands

  Replay { bands, rules }
}

pub fn Replay.is_stopped(self) -> Bool {
  claim result == completes_any(@rules, @history)

  @rules.any(rule => rule.fires(@history))
}

pub fn Replay.add(edit self, reading: Reading) {
  proved require not completes_any(@rules, @history)

  claim @readings == old @readings + [reading]
  claim @history == old @history + [band_of(@bands, reading.weight)]
  claim @rules == old @rules and @bands == old @bands

  @history.push(band_of(@bands, reading.weight))
  @readings.push(reading)
}

// Returns every rule whose pattern the latest reading completes.
pub fn Replay.fired(self) -> List<Rule> {
  claim result == @rules.filter(rule => completes(rule, @history))

  @rules.filter(rule => rule.fires(@history))
}

// Returns the positions of the readings that make up a fired rule's pattern.
pub fn Replay.pattern(self, rule: Rule) -> List<Int> {
  claim result == range_list(max(@history.size - rule.window, 0), @history.size)
    .filter(at => rule.bands.has(@history[at]))

  var positions = List<Int>()
  for at in max(@history.size - rule.window, 0)..@history.size {
    if rule.counts(@history[at]) { positions.push(at) }
  }

  positions
}
