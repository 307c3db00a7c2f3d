// Checks one failure: who is cut off, what each line then carries, and which are overloaded.
import ./flow
import ./grid { Grid, Mw, Station }
import ./islands

pub const tolerance_mw: Mw = 0.001

// The state of a network without the line `lost`, or of the intact network if that's none.
pub type Outcome {
  pub readonly grid: Frozen<Grid>,
  pub readonly lost: Size?,
  pub readonly is_cut_off: List<Bool>,
  pub readonly flows: List<Mw>,
  pub readonly slack_mw: Mw,  // what the slack station generates beyond its stated amount
}
  claim @is_cut_off.size == @grid.stations.size and @flows.size == @grid.lines.size

  // The stations that are cut off are exactly those with no route to the slack.
  claim every station, is_cut_off in @is_cut_off {
    is_cut_off == not islands.is_connected(@grid, @lost, station)
  }

  // Nothing flows on the lost line, or among the stations that are cut off.
  claim every at, line in @grid.lines {
    if @lost == some(at) or @is_cut_off[line.from] or @is_cut_off[line.to] { @flows[at] == 0 }
  }

  // Every other station balances.
  claim every station, is_cut_off in @is_cut_off {
    is_cut_off or balances(@grid, @flows, @slack_mw, station)
  }

// What comes into a station is within 1,000 watts of what goes out.
pub spec fn balances(grid: Grid, flows: [Mw], slack_mw: Mw, at: Int) -> Bool {
  require 0 <= at < grid.stations.size

  station = grid.stations[at]
  generated = station.generation_mw.units + (if at == grid.slack { slack_mw.units } else { 0 })
  -1_000
    <= generated - station.demand_mw.units - watts_leaving(grid, flows, at, flows.size)
    <= 1_000
}

// What the first `count` lines carry away from a station, less what they bring to it.
spec fn watts_leaving(grid: Grid, flows: [Mw], station: Int, count: Int) -> Int {
  line = grid.lines.get(count - 1) else return 0
  watts = flows.get(count - 1)?.units else 0
  watts_leaving(grid, flows, station, count - 1)
    + (if line.from == station { watts } else { 0 })
    - (if line.to == station { watts } else { 0 })
}

pub fn check(grid: Frozen<Grid>, lost: Size?) -> Outcome {
  claim identical(result.grid, grid) and result.lost == lost

  is_cut_off = islands.find_cut_off(grid, lost)
  flows = find_flows(grid, lost, is_cut_off)
  slack_mw = shortfall(grid, is_cut_off)
  if not is_balanced(grid, is_cut_off, flows, slack_mw) { panic("the flows don't balance") }
  Outcome { grid, lost, is_cut_off, flows, slack_mw }
}

fn find_flows(grid: Grid, lost: Size?, is_cut_off: [Bool]) -> List<Mw> {
  require is_cut_off.size == grid.stations.size
  claim result.size == grid.lines.size
  claim every at, line in grid.lines {
    if lost == some(at) or is_cut_off[line.from] or is_cut_off[line.to] { result[at] == 0 }
  }

  is_live = List.filled_by(grid.lines.size, at => {
    lost != some(at) and not is_cut_off[grid.lines[at].from] and not is_cut_off[grid.lines[at].to]
  })

  solved = flow.solve(grid, is_live)
  List.filled_by(grid.lines.size, at => if is_live[at] { to_nearest_watt(solved[at]) } else { 0 })
}

pub fn to_nearest_watt(megawatts: F64) -> Mw {
  Mw.from_float(megawatts, :half_even) else panic("no line carries more than all stations draw")
}

// How much more the connected stations demand than they generate.
fn shortfall(grid: Grid, is_cut_off: [Bool]) -> Mw {
  var total: Mw = 0
  for at, station in grid.stations {
    if not is_cut_off[at] { total += station.demand_mw - station.generation_mw }
  }

  total
}

// The solver works in floats, so its rounded answer is checked here in exact arithmetic.
fn is_balanced(grid: Grid, is_cut_off: [Bool], flows: [Mw], slack_mw: Mw) -> Bool {
  require is_cut_off.size == grid.stations.size and flows.size == grid.lines.size

  leaving = power_leaving(grid, flows)
  for at, station in grid.stations {
    if is_cut_off[at] { continue }
    extra: Mw = if at == grid.slack { slack_mw } else { 0 }
    mismatch = station.generation_mw - station.demand_mw + extra - leaving[at]
    if not -tolerance_mw <= mismatch <= tolerance_mw { return false }
  }

  true
}

fn power_leaving(grid: Grid, flows: [Mw]) -> List<Mw> {
  require flows.size == grid.lines.size
  claim result.size == grid.stations.size
  claim every station, power in result {
    power.units == watts_leaving(grid, flows, station, flows.size)
  }

  var leaving = List.filled(grid.stations.size, Mw(0))
  for at, line in grid.lines {
    leaving[line.from] += flows[at]
    leaving[line.to] -= flows[at]
  }

  leaving
}

pub fn Outcome.stations_cut_off(self) -> List<Station> {
  claim every at, station in @grid.stations { result.has(station) or not @is_cut_off[at] }
  claim every found in result {
    any at, station in @grid.stations { station == found and @is_cut_off[at] }
  }

  claim result.all_distinct(station => station.name)

  var stations = List<Station>()
  for at, station in @grid.stations {
    if @is_cut_off[at] { stations.push(station) }
  }

  stations
}

// The lines that carry more than their limits, in either direction.
pub fn Outcome.overloads(self) -> List<Size> {
  claim every at in result { at < @grid.lines.size }
  claim result.all_distinct(at => at)
  claim every at, line in @grid.lines {
    result.has(at) == not -line.limit_mw <= @flows[at] <= line.limit_mw
  }

  var overloaded = List<Size>()
  for at, line in @grid.lines {
    if @flows[at].abs() > line.limit_mw { overloaded.push(at) }
  }

  overloaded
}

pub fn Outcome.passes(self) -> Bool {
  claim result == @is_safe()

  not @is_cut_off.has(true) and @overloads().is_empty()
}

// Every station still has a route to the slack, and every line is within its limit.
pub spec fn Outcome.is_safe(self) -> Bool {
  (every station in 0..@grid.stations.size { islands.is_connected(@grid, @lost, station) })
    and every at, line in @grid.lines { -line.limit_mw <= @flows[at] <= line.limit_mw }
}
