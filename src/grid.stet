// A network of stations and power lines, and the checks that a console's description has to pass.
import json { Json }

pub const max_stations = 500
pub const max_lines = 1_000

// Megawatts, exact to the watt, so that sums and comparisons with a limit never round.
pub type Mw = Decimal(6)

pub type Power = Mw where 0 <= it <= 1_000_000
pub type Reactance = F64 where 0.000001 <= it <= 1_000_000.0
pub type Name = Text where 1 <= it.size <= 64

pub data Station { name: Name, generation_mw: Power = 0, demand_mw: Power = 0 }
pub data LineDescription { name: Name, from: Name, to: Name, reactance: Reactance, limit_mw: Power }

// A network as a console describes it. The slack station makes up any difference between
// generation and demand.
pub data Description { slack: Name, stations: List<Station>, lines: List<LineDescription> }
pub Description is Json

// Inside the server, stations and lines go by their positions in the Grid.
pub data Line { name: Name, from: Size, to: Size, reactance: Reactance, limit_mw: Power }

pub data Grid { stations: List<Station>, lines: List<Line>, slack: Size }
  where slack < stations.size
    and every line in lines { line.from < stations.size and line.to < stations.size }

pub type Flaw =
  | too_large
  | repeated_station(Text)
  | repeated_line(Text)
  | unknown_station(Text)
  | loops_back(line: Text)
  | not_connected(station: Text)

pub fn build(description: Description) -> Grid fails Flaw {
  Description { slack, stations, lines } = description
  if stations.size > max_stations or lines.size > max_lines { fail Flaw.too_large }

  var positions = Map<Text, Size>()
  for at, station in stations {
    if positions.has(station.name) { fail Flaw.repeated_station(station.name) }
    positions[station.name] = at
  }

  var names = Set<Text>(), resolved = List<Line>()
  for line in lines {
    if not names.add(line.name) { fail Flaw.repeated_line(line.name) }
    if line.from == line.to { fail Flaw.loops_back(line.name) }
    resolved.push(Line {
      name: line.name,
      from: position_of(line.from, positions),
      to: position_of(line.to, positions),
      reactance: line.reactance,
      limit_mw: line.limit_mw,
    })
  }

  Grid { stations, lines: resolved, slack: position_of(slack, positions) }
}

fn position_of(station: Str, positions: Map<Text, Size>) -> Size {
  positions.get(station) else fail Flaw.unknown_station(station)
}
