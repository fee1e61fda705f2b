// The forms that a plan's lines may have. The parser is proved to accept no others, so these are
// written apart from it, though they repeat its patterns.

pub spec fn is_band_form(words: [Str]) -> Bool {
  words is ["below", _, "healthy", _, "drifting", _]
    | ["up", "to", _, "healthy", _, "drifting", _]
    | ["heavier", "healthy", _, "drifting", _]
    | ["below", _]
    | ["up", "to", _]
    | ["heavier"]
}

pub spec fn is_filler_form(words: [Str]) -> Bool { words is ["mean", _, "spread", _] }

pub spec fn is_drift_form(words: [Str]) -> Bool {
  words is ["mean", _, "spread", _] | ["mean", _, "spread", _, "share", _]
}

pub spec fn is_rule_form(words: [Str]) -> Bool {
  words is [_, "of", _, "in", _, ..] | [_, "in", "a", "row", "in", _, ..]
}

spec fn is_number_form(words: [Str]) -> Bool {
  words is ["limit", _] | ["limit", _, "hours"] | ["every", _, "minutes"] | ["scale", _]
}

// The line is blank, or has all the fixed words of one form, each in its place. There's just one
// word for each name or number, except in the list that ends a rule or a set.
pub spec fn is_well_formed(line: Str) -> Bool {
  head = line.cut(':').0.words().list()
  body = line.cut(':').1 else return line.is_empty() or is_number_form(head)
  match head {
    ["healthy"] => is_filler_form(body.words().list())
    ["drift", _] => is_drift_form(body.words().list())
    ["band", _] => is_band_form(body.words().list())
    ["rule", _] => is_rule_form(body.words().list())
    ["set", _] => body.words().list() is [_, ..]
    else => false
  }
}
