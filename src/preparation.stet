// Gets a planned sweep ready. Its network has yet to be solved and its failures put in order, which
// can take as long as the sweep itself. So that's done in short steps, which what-ifs can overtake.
import ./grid { Grid }
import ./outage { Outcome }
import ./ranking { Ranking }
import ./sweep { Sweep, Tally }

pub type Preparation {
  pub readonly grid: Frozen<Grid>,
  pub readonly lines: List<Size>,
  pub readonly intact: Frozen<Outcome>? = none,  // until the first step, or a stop, has solved it
  ranking: Ranking? = none,                      // until the first step
}
  claim not @lines.is_empty()
  claim @lines.all_distinct(line => line) and every line in @lines { line < @grid.lines.size }
  claim if @intact is some(intact) { identical(intact.grid, @grid) and intact.lost is none }
  claim if @ranking is some(ranking) {
    identical(ranking.intact.grid, @grid)
      and ranking.intact.lost is none
      and ranking.lines == @lines
  }

pub fn Preparation.new(grid: Frozen<Grid>, listed: Set<Size>) -> Preparation {
  require not listed.is_empty() and listed.all(line => line < grid.lines.size)
  claim identical(result.grid, grid)
  claim every line in listed { result.lines.has(line) }
  claim every line in result.lines { listed.has(line) }

  // Ties then fall as they would in a snapshot, whatever order the lines were listed in.
  Preparation { grid, lines: listed.keys().sorted() }
}

pub fn Preparation.after_step(self) -> Preparation {
  claim identical(result.grid, @grid) and result.lines == @lines and result.intact is not none

  intact = @intact else Frozen.of(outage.check(@grid, none))
  var ranking = @ranking else Ranking(intact, @lines)
  if @ranking is not none { ranking.step() }
  Preparation { ..self, intact, ranking }
}

// Takes the outcome of its intact network from a caller that couldn't wait for the first step.
pub fn Preparation.with_intact(self, intact: Frozen<Outcome>) -> Preparation {
  claim identical(result.grid, @grid) and result.lines == @lines and result.intact is not none

  if intact.lost is not none or intact.grid != @grid { panic("that's another network's outcome") }
  Preparation { ..self, intact }
}

pub fn Preparation.tally(self) -> Tally {
  intact = @intact else panic("the planned network wasn't solved")
  Tally { checked: 0, failed: 0, left: @lines.size, intact_passed: intact.passes() }
}

// Returns none until there are no steps left.
pub fn Preparation.sweep(self) -> Sweep? {
  claim if result is some(sweep) { @leads_to(sweep) }

  ranking = try @ranking
  if ranking.is_finished() { Sweep.of_ranking(ranking) } else { none }
}

// The sweep is of the same network and the same failures, and has them all still to check.
pub spec fn Preparation.leads_to(self, sweep: Sweep) -> Bool {
  identical(sweep.intact.grid, @grid) and is_permutation(sweep.lines, @lines) and sweep.checked == 0
}
