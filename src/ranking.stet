// Orders failures so that likely trouble comes first. Its estimates decide only the order: every
// failure still gets a full check.
import ./flow { Reduction }
import ./grid { Grid }
import ./islands
import ./outage { Outcome }

// An estimate's rounding error grows with the reactance around the lost line's loop, divided by the
// network's least reactance. Beyond this ratio, the flows are solved in full.
const max_spread = 1e9

// Returns every line. Those whose loss splits the network come first, by the demand that's cut
// off. The rest follow by the most overload that their loss is expected to add to any one line.
pub fn worst_first(intact: Outcome) -> List<Size> {
  claim result.size == intact.grid.lines.size
  claim every line in 0..intact.grid.lines.size { result.has(line) }
  claim result.all_distinct(line => line)
  claim puts_splits_first(intact.grid, result)

  count = intact.grid.lines.size
  reduction = flow.reduce(intact.grid, List.filled(count, true))
  lines = List.filled_by(count, line => Size(line))
  demands = lines.map(lost => demand_cut_off(intact, lost))
  harms = lines.map(lost => demands[lost] else most_added_overload(intact, reduction, lost))
  by_harm = lines.sorted_by(line => -harms[line])

  // A stable sort brings the splits to the front, and keeps each group in order of harm.
  by_harm.sorted_by(line => if demands[line] is none { 1 } else { 0 })
}

// No line whose loss splits the network comes after one whose loss doesn't.
pub spec fn puts_splits_first(grid: Grid, lines: [Size]) -> Bool {
  every later in 0..lines.size {
    every earlier in 0..later {
      splits(grid, lines[earlier]) or not splits(grid, lines[later])
    }
  }
}

spec fn splits(grid: Grid, lost: Size) -> Bool {
  any station in 0..grid.stations.size { not islands.is_connected(grid, lost, station) }
}

// Returns none if the network holds together.
fn demand_cut_off(intact: Outcome, lost: Size) -> F64? {
  claim (result is not none) == splits(intact.grid, lost)

  is_cut_off = islands.find_cut_off(intact.grid, lost)
  if not is_cut_off.has(true) { return none }

  var demand = 0.0
  for at, station in intact.grid.stations {
    if is_cut_off[at] { demand += F64(station.demand_mw) }
  }

  demand
}

// An overload that the intact network already has doesn't count. The figure is negative if every
// remaining line would have room to spare, or be less overloaded than it was.
fn most_added_overload(intact: Outcome, reduction: Reduction, lost: Size) -> F64 {
  flows = expected_flows(intact, reduction, lost)
  var worst = -F64.infinity()
  for at, line in intact.grid.lines {
    baseline = max(line.limit_mw, intact.flows[at].abs())
    if at != lost { worst = max(worst, flows[at].abs() - F64(baseline)) }
  }

  worst
}

// Uses line outage distribution factors. To the other lines, losing a line looks like a transfer
// between its ends that's just large enough for the line to be carrying all of it.
fn expected_flows(intact: Outcome, reduction: Reduction, lost: Size) -> List<F64> {
  lines = intact.grid.lines
  lost_line = lines[lost]
  angles = reduction.transfer_angles(lost_line.from, lost_line.to)
  detour_share = 1.0 - (angles[lost_line.from] - angles[lost_line.to]) / lost_line.reactance

  // The loop's reactance is the line's divided by detour_share, which may have rounded to 0.
  least_reactance = lines.map(line => F64(line.reactance)).min() else panic("there's a lost line")
  if lost_line.reactance > detour_share * least_reactance * max_spread {
    return flow.solve(intact.grid, List.filled_by(lines.size, at => at != lost))
  }

  transfer = F64(intact.flows[lost]) / detour_share
  List.filled_by(lines.size, at => {
    line = lines[at]
    F64(intact.flows[at]) + transfer * (angles[line.from] - angles[line.to]) / line.reactance
  })
}
