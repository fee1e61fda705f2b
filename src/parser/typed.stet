// Fillers whose chances a plan types at the end of each band's line.
import big { Nat }
import ../bands { Chance }
import ../numerals { in_full }
import ../plan { Drift, mistake }
import ./words { parse_chance }

// A chance as it's written, where `rest` is whatever the other bands leave.
type Cell = given(Chance) | rest

// One filler's chances, for the bands that have been read so far.
type Column { filler: Text, cells: List<Cell> = [], total: Chance = 0 }
  claim @total.units == @cells.sum(cell => given_units(cell))
  claim @cells.count(cell => cell is :rest) <= 1

spec fn given_units(cell: Cell) -> Int {
  if cell is :given(chance) { chance.units } else { 0 }
}

// What the bands' chances have said.
pub type Typed {
  pub readonly first_line: Int,  // The line of the first band with chances.
  healthy: Column = Column { filler: "healthy" },
  drifting: Column = Column { filler: "drifting" },
}

pub fn Typed.new(first_line: Int) -> Typed { Typed { first_line } }

// Each filler has a chance for each of this many bands.
pub spec fn Typed.covers(self, band_count: Int) -> Bool {
  @healthy.cells.size == band_count and @drifting.cells.size == band_count
}

pub fn Typed.add_band(edit self, healthy: Str, drifting: Str) {
  @healthy.add(parse_cell(healthy))
  @drifting.add(parse_cell(drifting))
}

// Returns the healthy filler's chances, and the one drift.
pub fn Typed.fillers(self) -> (List<Chance>, List<Drift>) {
  healthy = @healthy.chances()
  (healthy, [Drift { name: none, share: Nat.from_u64(1), chances: @drifting.chances() }])
}

fn parse_cell(word: Str) -> Cell {
  if word == "rest" { :rest } else { :given(parse_chance(word)) }
}

fn Column.add(edit self, cell: Cell) {
  match cell {
    :given(chance) => {
      total = @total + chance
      @total = Chance.of(total) else fail mistake(
        "the {@filler} chances so far add up to {in_full(total)}, which is over 1"
      )
    }
    :rest => if @cells.has(:rest) { fail mistake("only one {@filler} chance can be `rest`") }
  }

  @cells.push(cell)
}

fn Column.chances(self) -> List<Chance> {
  claim if succeeds { result.size == @cells.size and result.sum() == 1 }

  // No chance that was written is adjusted to make them add up.
  claim if succeeds {
    every at, cell in @cells {
      if cell is :given(chance) { result[at] == chance }
    }
  }

  if @total != 1 and not @cells.has(:rest) {
    fail mistake(
      "the {@filler} chances add up to {in_full(@total)} and not 1. If that's from rounding, write "
        + "`rest` for the largest"
    )
  }

  chances: List<Chance> =
    @cells.map(cell => if cell is :given(chance) { chance } else { 1 - @total })
  proof rest_adds_up(@cells, chances, (1 - @total).units)
  chances
}

proof fn rest_adds_up(cells: [Cell], chances: [Chance], rest: Int) {
  require chances.size == cells.size
  require every at, cell in cells {
    chances[at].units == if cell is :rest { rest } else { given_units(cell) }
  }

  claim chances.sum().units
    == cells.sum(cell => given_units(cell)) + rest * cells.count(cell => cell is :rest)

  if not cells.is_empty() {
    rest_adds_up(cells[..cells.size - 1], chances[..cells.size - 1], rest)
  }
}
