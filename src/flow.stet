// The linear (DC) power flow model. A line's flow is the difference between the voltage angles at
// its ends, divided by its reactance.
//
// It's solved by star-mesh reduction. Each station but the slack is removed in turn, and replaced
// by links between its neighbors that behave as it did. Undoing those steps gives the angles.
import ./grid { Grid }

// A removed station, with the links that it had then. A susceptance is 1 / reactance, and a
// star's is the sum of its links'. Each arm has a share of that.
data Star { center: Size, susceptance: F64, arms: List<Arm> }
data Arm { station: Size, share: F64 }

// A number for each pair of stations.
type Square { width: Size, cells: List<F64> }

fn Square.new(width: Size) -> Square { Square { width, cells: List.filled(width * width, 0.0) } }

fn Square.cell(self, row: Size, column: Size) -> edit F64 { @cells[row * @width + column] }

// The part of a network that's still to be reduced.
type Mesh { susceptances: Square, link_counts: List<Int> }

fn Mesh.link(edit self, a: Size, b: Size, susceptance: F64) {
  if @susceptances.cell(a, b) == 0.0 {
    @link_counts[a] += 1
    @link_counts[b] += 1
  }

  @susceptances.cell(a, b) += susceptance
  @susceptances.cell(b, a) += susceptance
}

fn Mesh.remove(edit self, center: Size, remaining: [Size]) -> Star {
  neighbors = remaining.filter(station => @susceptances.cell(center, station) > 0.0)
  total = neighbors.sum(station => @susceptances.cell(center, station))
  arms =
    neighbors.map(station => Arm { station, share: @susceptances.cell(center, station) / total })
  for at, arm in arms {
    @link_counts[arm.station] -= 1
    for other in arms[..at] {
      @link(arm.station, other.station, arm.share * other.share * total)
    }
  }

  Star { center, susceptance: total, arms }
}

pub type Reduction { station_count: Size, stars: List<Star> }

// `is_live` has a flag for each line. The live ones must all be connected to the slack station.
pub fn reduce(grid: Grid, is_live: [Bool]) -> Reduction {
  count = grid.stations.size
  var mesh = Mesh { susceptances: Square(count), link_counts: List.filled(count, 0) }
  for at, line in grid.lines {
    if is_live[at] { mesh.link(line.from, line.to, 1.0 / line.reactance) }
  }

  var remaining = List<Size>(), stars = List<Star>()
  for station in 0..count {
    if mesh.link_counts[station] > 0 { remaining.push(station) }
  }

  while remaining.size > 1 {
    // Taking the station with the fewest links keeps the mesh sparse. The slack is left for last.
    at = remaining.find_min_by(station => (station == grid.slack, mesh.link_counts[station]))
      else panic("some stations remain")
    center = remaining.swap_remove(at)
    stars.push(mesh.remove(center, remaining))
  }

  Reduction { station_count: count, stars }
}

// Adds to each station's power what it inherits from the stations that were removed before it.
fn Reduction.pass_on(self, edit powers: [F64]) {
  for star in @stars {
    for arm in star.arms { powers[arm.station] += powers[star.center] * arm.share }
  }
}

// Returns each line's flow in MW, which is positive from its `from` end to its `to` end.
pub fn solve(grid: Grid, is_live: [Bool]) -> List<F64> {
  reduction = reduce(grid, is_live)
  var powers = grid.stations.map(station => F64(station.generation_mw - station.demand_mw))
  reduction.pass_on(edit powers)

  // This keeps the gaps between neighbors' angles, and never the angles themselves. Beyond a line
  // of high reactance the angles are huge, and subtracting two would lose a short line's flow.
  var gaps = Square(grid.stations.size)
  for star in reverse reduction.stars {
    for arm in star.arms {
      gap = powers[star.center] / star.susceptance
        - star.arms.sum(other => other.share * gaps.cell(arm.station, other.station))
      gaps.cell(star.center, arm.station) = gap
      gaps.cell(arm.station, star.center) = -gap
    }
  }

  List.filled_by(grid.lines.size, at => {
    line = grid.lines[at]
    if is_live[at] { gaps.cell(line.from, line.to) / line.reactance } else { 0.0 }
  })
}

// Returns each station's angle when 1 MW goes in at `from` and comes out at `to`. It's much quicker
// than `solve`, but less precise where reactances differ widely, so it only suits estimates.
pub fn Reduction.transfer_angles(self, from: Size, to: Size) -> List<F64> {
  var powers = List.filled(@station_count, 0.0), angles = List.filled(@station_count, 0.0)
  powers[from] = 1.0
  powers[to] = -1.0
  @pass_on(edit powers)
  for star in reverse @stars {
    angles[star.center] =
      powers[star.center] / star.susceptance + star.arms.sum(arm => arm.share * angles[arm.station])
  }

  angles
}
