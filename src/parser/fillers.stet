// A plan's fillers are either typed or described, and never both. This decides which.
import ../bands { Chance, Top }
import ../plan { Drift, Mistake, mistake }
import ../scale { ScaleStep }
import ./described { Described, DescribingLine }
import ./typed { Typed }

// The first band with chances decides, or else the first `healthy`, `drift` or `scale` line. A band
// with no chances doesn't, since they may have been forgotten.
type Kind = undecided | typed(Typed) | described(Described)

// What the lines so far have said about the fillers.
pub type Fillers {
  kind: Kind = :undecided,
  first_bare_band: Int? = none,  // The line of the first band with no chances.
}

pub fn Fillers.new() -> Fillers { Fillers {} }

// Unless a band was bare, each of this many has its chances typed.
pub spec fn Fillers.covers(self, band_count: Int) -> Bool {
  @first_bare_band is not none or match @kind {
    :typed(typed) => typed.covers(band_count)
    :undecided | :described(_) => band_count == 0
  }
}

// `ending` is the words that follow the band's edge.
pub fn Fillers.add_band(edit self, ending: [Str], line: Int) {
  match ending {
    ["healthy", healthy, "drifting", drifting] => @add_chances(healthy, drifting, line)
    [] if @kind is not :typed(_) => @first_bare_band = @first_bare_band else line
    else => fail mistake(@band_ending_message())
  }
}

fn Fillers.add_chances(edit self, healthy: Str, drifting: Str, line: Int) {
  if edit @kind is :typed(typed) { return typed.add_band(healthy, drifting) }
  var first = Typed(line)
  first.add_band(healthy, drifting)
  @decide(:typed(first))
}

pub fn Fillers.describe(edit self, line: DescribingLine) {
  if edit @kind is :described(described) { return described.add_line(line) }
  var first = Described()
  first.add_line(line)
  @decide(:described(first))
}

// This comes after the line has been read, so a mistake of its own is named before a clash.
fn Fillers.decide(edit self, take kind: Kind) {
  if (@kind, kind) is (:typed(typed), :described(_)) | (:described(_), :typed(typed)) {
    fail mistake(
      "typed chances, as on line {typed.first_line}, can't be mixed with `healthy`, `drift` or "
        + "`scale` lines"
    )
  }

  @kind = kind
}

// Returns the healthy filler's chances, and the drifts.
pub fn Fillers.finish(self, tops: [Top]) -> (List<Chance>, List<Drift>) {
  proved require tops.last() is some(:open)

  if @kind is :described(described) { return described.fillers(tops) }
  if @first_bare_band is some(line) { fail Mistake { line, message: @band_ending_message() } }
  :typed(typed) = @kind else panic("a band that isn't bare has typed chances")
  typed.fillers()
}

pub fn Fillers.scale(self) -> ScaleStep? {
  if @kind is :described(described) { described.scale } else { none }
}

fn Fillers.band_ending_message(self) -> Text {
  "a band ends with `healthy CHANCE drifting CHANCE`, " + match @kind {
    :typed(typed) => "as on line {typed.first_line}"
    :undecided | :described(_) => "unless the plan has `healthy` and `drift` lines"
  }
}
