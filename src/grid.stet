// A network of stations and power lines, and the checks that a console's description has to pass.
import json { Json }

pub const max_stations = 500
pub const max_lines = 1_000

// Megawatts, exact to the watt, so that sums and comparisons with a limit never round.
pub type Mw = Decimal(6)

pub type Power = Mw where 0 <= it <= 1_000_000
pub type Reactance = F64 where 0.000001 <= it <= 1_000_000.0
pub type Name = Text where 1 <= it.size <= 64

pub data Station { name: Name, generation_mw: Power = 0, demand_mw: Power = 0 }
pub data LineDescription { name: Name, from: Name, to: Name, reactance: Reactance, limit_mw: Power }

// A network as a console describes it. The slack station makes up any difference between
// generation and demand.
pub data Description { slack: Name, stations: List<Station>, lines: List<LineDescription> }
pub Description is Json

// Inside the server, stations and lines go by their positions in the Grid.
pub data Line { name: Name, from: Size, to: Size, reactance: Reactance, limit_mw: Power }

pub type Grid {
  pub readonly stations: List<Station>,
  pub readonly lines: List<Line>,
  pub readonly slack: Size,
}
  where slack < stations.size
    and every line in lines { line.from < stations.size and line.to < stations.size }
  // A name stands for just one station, or just one line.
  claim @stations.all_distinct(station => station.name)
  claim @lines.all_distinct(line => line.name)

pub spec fn Grid.has_line(self, name: Str) -> Bool {
  any line in @lines { line.name == name }
}

// It has the described stations and lines, in their order, joined as they were described.
pub spec fn Grid.matches(self, description: Description) -> Bool {
  @stations == description.stations
    and @stations[@slack].name == description.slack
    and @lines.size == description.lines.size
    and every at, line in @lines {
      described = description.lines[at]
      line.name == described.name
        and @stations[line.from].name == described.from
        and @stations[line.to].name == described.to
        and identical(line.reactance, described.reactance)
        and line.limit_mw == described.limit_mw
    }
}

pub spec fn Description.is_well_formed(self) -> Bool {
  @stations.size <= 500
    and @lines.size <= 1_000
    and @stations.all_distinct(station => station.name)
    and @lines.all_distinct(line => line.name)
    and @has_station(@slack)
    and every line in @lines {
      line.from != line.to and @has_station(line.from) and @has_station(line.to)
    }
}

spec fn Description.has_station(self, name: Str) -> Bool {
  any station in @stations { station.name == name }
}

pub type Flaw =
  | too_large
  | repeated_station(Text)
  | repeated_line(Text)
  | unknown_station(Text)
  | loops_back(line: Text)
  | not_connected(station: Text)

pub fn build(description: Description) -> Grid fails Flaw {
  claim succeeds == description.is_well_formed()
  claim if succeeds { result.matches(description) }

  Description { slack, stations, lines } = description
  if stations.size > max_stations or lines.size > max_lines { fail Flaw.too_large }

  var positions = Map<Text, Size>()
  for at, station in stations {
    invariant every name, i in positions { i < at and stations[i].name == name }
    invariant every i in 0..at { positions.get(stations[i].name) == some(i) }

    if positions.has(station.name) { fail Flaw.repeated_station(station.name) }
    positions[station.name] = at
  }

  var names = Set<Text>(), resolved = List<Line>()
  for at, line in lines {
    invariant resolved.size == at
    invariant every name in names {
      any i in 0..at { lines[i].name == name }
    }

    invariant every i in 0..at { names.has(lines[i].name) }
    invariant lines[..at].all_distinct(each => each.name)
    invariant every i, done in resolved {
      done.name == lines[i].name
        and positions.get(lines[i].from) == some(done.from)
        and positions.get(lines[i].to) == some(done.to)
        and identical(done.reactance, lines[i].reactance)
        and done.limit_mw == lines[i].limit_mw
    }

    if not names.add(line.name) { fail Flaw.repeated_line(line.name) }
    if line.from == line.to { fail Flaw.loops_back(line.name) }
    resolved.push(Line {
      name: line.name,
      from: position_of(line.from, positions),
      to: position_of(line.to, positions),
      reactance: line.reactance,
      limit_mw: line.limit_mw,
    })
  }

  Grid { stations, lines: resolved, slack: position_of(slack, positions) }
}

fn position_of(station: Str, positions: Map<Text, Size>) -> Size {
  positions.get(station) else fail Flaw.unknown_station(station)
}

pub fn Grid.without_lines(self, names: Set<Name>) -> Grid {
  claim result.stations == @stations and result.slack == @slack
  claim identical(result.lines, @lines.filter(line => not names.has(line.name)))

  Grid { ..self, lines: @lines.filter(line => not names.has(line.name)) }
}

// The stations are the same ones, in the same order, with other figures.
pub fn Grid.with_powers(take self, take stations: List<Station>) -> Grid {
  require stations.size == @stations.size
  proved require every at, station in stations { station.name == @stations[at].name }

  Grid { ..self, stations }
}
