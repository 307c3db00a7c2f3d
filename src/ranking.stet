// Orders failures so that likely trouble comes first. Its estimates decide only the order: every
// failure still gets a full check.
import ./flow { Reduction }
import ./grid { Grid }
import ./islands
import ./outage { Outcome }

// An estimate's rounding error grows with the reactance around the lost line's loop, divided by the
// network's least reactance. Beyond this ratio, the flows are solved in full.
const max_spread = 1e9

// A float's rounding error, with room for it to add up.
const relative_error = 1e-14

// Results are rounded to the watt, so they show an added overload that's larger than this.
const half_watt = 0.5e-6

// On the largest network, this many estimates take about as long as one full check.
const estimates_per_step = 32

// Orders every line at one go.
pub fn worst_first(intact: Frozen<Outcome>) -> List<Size> {
  claim result.size == intact.grid.lines.size
  claim every line in 0..intact.grid.lines.size { result.has(line) }
  claim result.all_distinct(line => line)
  claim puts_splits_first(intact.grid, result)

  var ranking = Ranking(intact, List.filled_by(intact.grid.lines.size, line => Size(line)))
  while not ranking.is_finished() { ranking.step() }
  ranking.order()
}

// The work of ordering some losses, which is done in short steps so that it can be set aside.
pub type Ranking {
  pub readonly intact: Frozen<Outcome>,
  pub readonly lines: List<Size>,
  estimator: Frozen<Estimator>,
  harms: List<Harm> = [],  // of the lines that have been weighed so far
}
  claim @harms.size <= @lines.size
  claim every at, harm in @harms {
    harm.line == @lines[at] and harm.is_split == splits(@intact.grid, harm.line)
  }

// `mw` is the demand that a split cuts off, or else the most overload that's added to one line.
data Harm { line: Size, is_split: Bool, mw: F64 }

pub fn Ranking.new(intact: Frozen<Outcome>, take lines: List<Size>) -> Ranking {
  Ranking { intact, lines, estimator: Frozen.of(Estimator(intact)) }
}

pub fn Ranking.is_finished(self) -> Bool { @harms.size == @lines.size }

// Weighs a few more losses, and solves at most one of them in full.
pub fn Ranking.step(edit self) {
  claim identical(@intact, old @intact) and @lines == old @lines

  for _ in 0..estimates_per_step {
    line = @lines.get(@harms.size) else return
    demand = demand_cut_off(@intact, line)
    quick = demand else @estimator.estimate_added_overload(line)
    mw = quick else @estimator.solve_added_overload(line)
    @harms.push(Harm { line, is_split: demand is not none, mw })
    if quick is none { return }
  }
}

// The lines whose loss splits the network come first, by the demand that's cut off. The rest follow
// by the most overload that their loss is expected to add to any one line.
pub fn Ranking.order(self) -> List<Size> {
  proved require @is_finished()
  claim is_permutation(result, @lines) and puts_splits_first(@intact.grid, result)

  by_harm = @harms.sorted_by(harm => -harm.mw)

  // A stable sort brings the splits to the front, and keeps each group in order of harm.
  by_harm.sorted_by(harm => if harm.is_split { 0 } else { 1 }).map(harm => harm.line)
}

// No line whose loss splits the network comes after one whose loss doesn't.
pub spec fn puts_splits_first(grid: Grid, lines: [Size]) -> Bool {
  every later in 0..lines.size {
    every earlier in 0..later {
      splits(grid, lines[earlier]) or not splits(grid, lines[later])
    }
  }
}

spec fn splits(grid: Grid, lost: Size) -> Bool {
  any station in 0..grid.stations.size { not islands.is_connected(grid, lost, station) }
}

// Returns none if the network holds together.
fn demand_cut_off(intact: Outcome, lost: Size) -> F64? {
  claim (result is not none) == splits(intact.grid, lost)

  is_cut_off = islands.find_cut_off(intact.grid, lost)
  if not is_cut_off.has(true) { return none }

  var demand = 0.0
  for at, station in intact.grid.stations {
    if is_cut_off[at] { demand += F64(station.demand_mw) }
  }

  demand
}

// The intact network, solved once for all of the estimates.
type Estimator {
  grid: Frozen<Grid>,
  reduction: Reduction,
  flows: List<F64>,      // not rounded to the watt
  baselines: List<F64>,  // what each line can carry with no new or worse overload
}

// The size of a line's flow, and how far rounding may have put that out.
data Estimate { mw: F64, error: F64 }

fn Estimator.new(intact: Outcome) -> Estimator {
  lines = intact.grid.lines
  is_live = List.filled(lines.size, true)
  Estimator {
    grid: intact.grid,
    reduction: flow.reduce(intact.grid, is_live),
    flows: flow.solve(intact.grid, is_live),
    baselines: List.filled_by(
      lines.size,
      at => F64(max(lines[at].limit_mw, intact.flows[at].abs())),
    ),
  }
}

// Returns none unless the estimates leave no doubt whether the loss adds an overload.
fn Estimator.estimate_added_overload(self, lost: Size) -> F64? {
  estimates = try @flows_without(lost)
  least = @most_added(lost, at => estimates[at].mw - estimates[at].error)
  most = @most_added(lost, at => estimates[at].mw + estimates[at].error)
  if least > half_watt or most < half_watt {
    @most_added(lost, at => estimates[at].mw)
  } else {
    none
  }
}

fn Estimator.solve_added_overload(self, lost: Size) -> F64 {
  solved = flow.solve(@grid, List.filled_by(@grid.lines.size, at => at != lost))
  @most_added(lost, at => F64(outage.to_nearest_watt(solved[at]).abs()))
}

// This is negative if every remaining line has room to spare, or is less overloaded than it was.
fn Estimator.most_added(self, lost: Size, flow_size: fn(Size) -> F64) -> F64 {
  var most = -F64.infinity()
  for at, baseline in @baselines {
    if at != lost { most = max(most, flow_size(at) - baseline) }
  }

  most
}

// Uses line outage distribution factors. To the other lines, losing a line looks like a transfer
// between its ends that's just large enough for the line to be carrying all of it.
fn Estimator.flows_without(self, lost: Size) -> List<Estimate>? {
  lines = @grid.lines
  lost_line = lines[lost]
  angles = @reduction.transfer_angles(lost_line.from, lost_line.to)
  detour_share = 1.0 - (angles[lost_line.from] - angles[lost_line.to]) / lost_line.reactance

  // The loop's reactance is the line's divided by detour_share, which may have rounded to 0.
  least_reactance = lines.map(line => F64(line.reactance)).min() else panic("there's a lost line")
  if lost_line.reactance > detour_share * least_reactance * max_spread { return none }

  transfer = @flows[lost] / detour_share
  List.filled_by(lines.size, at => {
    line = lines[at]
    (from, to) = (angles[line.from], angles[line.to])
    largest_terms = @flows[at].abs() + transfer.abs() * (1.0 + from.abs() / line.reactance)
    Estimate {
      mw: (@flows[at] + transfer * (from - to) / line.reactance).abs(),
      error: largest_terms * relative_error,
    }
  })
}
