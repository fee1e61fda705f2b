// What it means for readings to complete a pattern. The rest of the program is proved against the
// spec functions here. A history is the band of each reading so far, with the oldest first.

// Fires when at least `needed` of the last `window` readings are in any of `bands`.
pub data Rule { name: Text, needed: Int, window: Int, bands: List<Int> } where 1 <= needed <= window

// Unlike a bare list in an `every`, this can be longer than any that would fit in memory.
pub spec data History { bands: List<Int> }

// How many of the last `window` readings the rule counts. A short history is counted whole.
pub spec fn hits(rule: Rule, history: [Int], window: Int) -> Int {
  history.last_items(max(window, 0)).count(band => rule.bands.has(band))
}

// The latest reading completes this rule's pattern.
pub spec fn completes(rule: Rule, history: [Int]) -> Bool {
  hits(rule, history, rule.window) >= rule.needed
}

pub spec fn completes_any(rules: [Rule], history: [Int]) -> Bool {
  any rule in rules { completes(rule, history) }
}

// Some reading of the history has completed a pattern.
pub spec fn has_stopped(rules: [Rule], history: [Int]) -> Bool {
  any length in 1..=history.size { completes_any(rules, history[..length]) }
}

pub fn Rule.counts(self, band: Int) -> Bool { @bands.has(band) }

pub fn Rule.fires(self, history: [Int]) -> Bool {
  claim result == completes(self, history)

  history.last_items(@window).count(band => @bands.has(band)) >= @needed
}
