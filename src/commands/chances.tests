// The table that `chances` prints.
import server/scenarios { CommandResult, run_command, write_file }
import ../main { with_tool }
import ./plans { sigma_bands, sigma_plan, sigma_sets, two_sided, whole_grams }

test "chances prints typed chances as plain decimals, and works out `rest`" with scenarios {
  with_tool(() => {
    write_file("plan", two_sided("healthy 2.3% drifting 16%", "healthy 0.023 drifting 0"))
    stdout = """
      Band  Healthy  Drifting
      low   0.023    0.16
      fine  0.954    0.84
      high  0.023    0

      """
    expect run_command("chances plan") == CommandResult { stdout }

    write_file("plan", two_sided("healthy 1e-18 drifting 100%", "healthy 0.023 drifting 0"))
    expect run_command("chances plan").stdout.lines()[1] == "low   0.000000000000000001  1"
  })
}

test "chances has a column for each drift, and allows for the scale" with scenarios {
  with_tool(() => {
    write_file("plan", whole_grams)
    stdout = """
      Band  Healthy         light           erratic
      low   0.012224472655  0.158655253931  0.079824950821
      edge  0.027834684209  0.149882284795  0.057207368484
      gap   0               0               0
      fine  0.947716370481  0.691229832195  0.783142729874
      high  0.012224472655  0.000232629079  0.079824950821

      """
    expect run_command("chances plan") == CommandResult { stdout }
  })
}

type MeanTenths = Int where 3800 <= it <= 4200
type SpreadTenths = Int where 1 <= it <= 60

data DrawnFiller { mean: MeanTenths, spread: SpreadTenths }

fn DrawnFiller.written(self) -> Text { "mean {@mean}e-1 spread {@spread}e-1" }

// Returns each set's exact average for this filler, from what `compare --exact` printed.
fn exact_averages(stdout: Str, filler: Str) -> List<Text> {
  stdout.lines().filter_map(line => {
    [_, label, average] = line.words().list() else return none
    if label == filler { "{average}" } else { none }
  })
}

test "the averages are those from typing in what chances prints" (
  fillers: [DrawnFiller; 3],
  scale: SpreadTenths?,
) with scenarios {
  var text = "healthy: {fillers[0].written()}"
  for at in 1..3 { text.add("\ndrift d{at}: {fillers[at].written()}") }
  if scale is some(step) { text.add("\nscale {step}e-1") }
  with_tool(() => {
    write_file("plan", sigma_plan(text))
    chances = run_command("chances plan").stdout
    described = run_command("compare plan --exact").stdout
    expect exact_averages(described, "healthy").size == 3
    for drift in 1..3 {
      var typed = ""
      for at, band in sigma_bands.lines() {
        cells = chances.lines()[1 + at].words().list()  // The headings come first.
        typed.add("{band} healthy {cells[1]} drifting {cells[1 + drift]}\n")
      }

      write_file("plan", "{typed}{sigma_sets}\nlimit 200")
      by_hand = run_command("compare plan --exact").stdout
      expect exact_averages(by_hand, "healthy") == exact_averages(described, "healthy")
      expect exact_averages(by_hand, "drifting") == exact_averages(described, "d{drift}")
    }
  })
}
