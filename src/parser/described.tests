import ../parser { bare_plan, described, described_fillers, described_with, parse }

test "a mean, a spread, a scale and a share are each read as they're written" (
  healthy: Filler,
  jam: Filler,
  scale: ScaleStep,
  share: u64,
) {
  // This can be larger than any machine integer.
  count = Nat.from_u64(share).pow(2).add(Nat.from_u64(1))
  text = """
    healthy: mean {healthy.mean} spread {healthy.spread}
    drift light: mean 398 spread 1.5
    drift jam: mean {jam.mean} spread {jam.spread} share {count}
    scale {scale}
    {bare_plan}
    """
  plan = parse(text)
  tops: List<Top> = [:below(398.5), :up_to(402), :open]
  light = Filler { mean: 398, spread: 1.5 }
  expect plan.bands.map(band => band.top) == tops
  expect plan.healthy == healthy.chances(tops, scale)
  expect plan.drifts == [
    Drift { name: "light", share: Nat.from_u64(1), chances: light.chances(tops, scale) },
    Drift { name: "jam", share: count, chances: jam.chances(tops, scale) },
  ]
}

test "the healthy, drift and scale lines may come anywhere" {
  lines = described.lines()
  for start in ["healthy", "drift jam", "scale"] {
    moved = lines.first_where(line => line.starts_with(start)) else panic("the sample has it")
    others = lines.filter(line => line != moved)
    for to in 0..=others.size {
      // The drifts keep their order.
      if start == "drift jam" and others[to..].any(line => line.starts_with("drift")) { continue }
      expect parse((others[..to] + [moved] + others[to..]).join("\n")) == parse(described)
    }
  }

  expect parse("{bare_plan}\n{described_fillers}") == parse(described)
}

test "there's one healthy line, at least one drift and at most one scale" {
  expect described_with("healthy:", "#") == "there's no `healthy` line"
  expect described_with("drift", "#") == "there's no `drift` line"
  expect described_with("scale", "#") == "accepted"
  expect described_with("drift light", "healthy") == "2: there's already a `healthy` line"
  expect described_with("limit", "scale") == "10: there's already a scale"
}

test "a spread and a scale are weights above 0, and a share is a whole number from 1 up" {
  word = each("0", "-1", "-0")
  expect described_with("spread 2", "spread {word}")
    == "1: a spread has to be above 0, and {word} isn't"
  expect described_with("spread 4", "spread {word}").starts_with("3: a spread has to be above 0")
  expect described_with("scale 1", "scale {word}").starts_with("4: a scale has to be above 0")
  expect described_with("share 3", "share {word}").starts_with("3: {word} isn't a share")
  expect described_with("share 3", "share 1.5").starts_with("3: 1.5 isn't a share")
  expect described_with("mean 400", "mean {word}") == "accepted"
  expect described_with(each("400", "1.5"), "1e-10").contains(": 1e-10 isn't a weight")
}

test "drifts have different names, and none is healthy or overall" {
  name = each("healthy", "Healthy", "overall", "OVERALL", "oVerAll")
  expect described_with("jam", name) == "3: a drift can't be named {name}"
  expect described_with("jam", "light") == "3: there's already a drift named light"
  expect described_with("jam", "j\u{1b}m") == "3: a name can't have a control character in it"
  expect described_with("jam", each("Light", "drifting", "low", "overalls")) == "accepted"
}
