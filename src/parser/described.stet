// Fillers that a plan describes by their means and spreads.
import big { Nat }
import ../bands { Chance, Top }
import ../filler { Filler }
import ../overall { Share }
import ../plan { Drift, mistake }
import ../scale { ScaleStep }
import ./forms { is_drift_form, is_filler_form }
import ./words { check_new_name, parse_positive_weight, parse_share, parse_weight }

// `words` are those after the line's colon.
pub type DescribingLine = healthy(words: [Str]) | drift(name: Str, words: [Str]) | scale(step: Str)

data DescribedDrift { name: Text, share: Share, filler: Filler }

// What the `healthy`, `drift` and `scale` lines have said.
pub type Described {
  healthy: Filler? = none,
  drifts: List<DescribedDrift> = [],
  pub readonly scale: ScaleStep? = none,
}

pub fn Described.new() -> Described { Described {} }

pub fn Described.add_line(edit self, line: DescribingLine) {
  match line {
    :healthy(words) => @set_healthy(words)
    :drift(name, words) => @add_drift(name, words)
    :scale(step) => @set_scale(step)
  }
}

fn Described.set_healthy(edit self, words: [Str]) {
  claim if succeeds { is_filler_form(words) }

  if @healthy is not none { fail mistake("there's already a `healthy` line") }
  ["mean", mean, "spread", spread] =
    words else fail mistake("a healthy filler is `mean WEIGHT spread WEIGHT`")
  @healthy = parse_filler(mean, spread)
}

fn Described.add_drift(edit self, name: Str, words: [Str]) {
  claim if succeeds { is_drift_form(words) }

  check_new_name("drift", name, @drifts.map(drift => drift.name))
  if name.lower_ascii() is "healthy" | "overall" { fail mistake("a drift can't be named {name}") }
  (filler, share) = match words {
    ["mean", mean, "spread", spread] => (parse_filler(mean, spread), Share(Nat.from_u64(1)))
    ["mean", mean, "spread", spread, "share", count] =>
      (parse_filler(mean, spread), parse_share(count))
    else => fail mistake("a drift is `mean WEIGHT spread WEIGHT`, and may end with `share NUMBER`")
  }

  @drifts.push(DescribedDrift { name, share, filler })
}

fn Described.set_scale(edit self, step: Str) {
  if @scale is not none { fail mistake("there's already a scale") }
  @scale = parse_positive_weight("scale", step)
}

// Returns the healthy filler's chances, and the drifts.
pub fn Described.fillers(self, tops: [Top]) -> (List<Chance>, List<Drift>) {
  proved require tops.last() is some(:open)

  // Each filler's chances come from its own mean and spread, and from the one scale.
  claim if succeeds {
    @healthy is some(filler) and result.0 == filler.chances(tops, @scale)
  }

  claim if succeeds {
    result.1.size == @drifts.size and every at, drift in @drifts {
      result.1[at].name == drift.name
        and result.1[at].share == drift.share
        and result.1[at].chances == drift.filler.chances(tops, @scale)
    }
  }

  healthy = @healthy else fail mistake("there's no `healthy` line")
  if @drifts.is_empty() { fail mistake("there's no `drift` line") }
  drifts = @drifts.map(drift => {
    Drift { name: drift.name, share: drift.share, chances: drift.filler.chances(tops, @scale) }
  })

  (healthy.chances(tops, @scale), drifts)
}

fn parse_filler(mean: Str, spread: Str) -> Filler {
  Filler { mean: parse_weight(mean), spread: parse_positive_weight("spread", spread) }
}
