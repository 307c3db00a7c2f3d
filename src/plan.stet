// A remedy that one study tries out: new figures for some stations, and lines that are switched
// out.
import json { Json }
import ./grid { Grid, Name, Power, Station }
import ./islands

pub data Plan { stations: List<Figures> = [], open: List<Name> = [] }

// A figure that's left out stays as it is in the snapshot.
pub data Figures { name: Name, generation_mw: Power? = none, demand_mw: Power? = none }
pub Figures is Json { null_is_none = false }

pub type PlanFlaw =
  | unknown_station(Text)
  | repeated_station(Text)
  | unknown_line(Text)
  | loses_open_line(Text)
  | splits(stations: List<Text>)

// The planned network is the one that a console would get by loading the base with the plan's
// figures, and without its open lines.
pub spec fn Plan.gives(self, base: Grid, planned: Grid) -> Bool {
  planned.slack == base.slack
    and identical(planned.lines, base.lines.filter(line => not @open.has(line.name)))
    and planned.stations.size == base.stations.size
    and every at, station in base.stations { sets(@stations, station, planned.stations[at]) }
}

spec fn sets(listed: [Figures], before: Station, after: Station) -> Bool {
  after.name == before.name
    and (after == before or any figures in listed { figures.name == before.name })
    and every figures in listed {
      if figures.name == before.name {
        after.generation_mw == (figures.generation_mw else before.generation_mw)
          and after.demand_mw == (figures.demand_mw else before.demand_mw)
      }
    }
}

// Returns the planned network, for a study that asks for the loss of the lines named in `losses`.
// This runs while the room waits, so it solves nothing.
pub fn Plan.apply(self, base: Grid, losses: [Name]) -> Grid fails PlanFlaw {
  claim if succeeds { @gives(base, result) }

  open = Set.of(@open)
  known = Set.of(base.lines.map(line => line.name))
  if @open.first_where(name => not known.has(name)) is some(name) {
    fail PlanFlaw.unknown_line(name)
  }

  if losses.first_where(name => open.has(name)) is some(name) {
    fail PlanFlaw.loses_open_line(name)
  }

  switched = base.without_lines(open)
  cut_off = names_cut_off(switched)
  if not cut_off.is_empty() { fail PlanFlaw.splits(cut_off) }
  switched.with_powers(planned_stations(base.stations, @stations))
}

fn names_cut_off(grid: Grid) -> List<Text> {
  is_cut_off = islands.find_cut_off(grid, none)
  var names = List<Text>()
  for at, station in grid.stations {
    if is_cut_off[at] { names.push(station.name) }
  }

  names
}

fn planned_stations(stations: [Station], listed: [Figures]) -> List<Station> fails PlanFlaw {
  known = Set.of(stations.map(station => station.name))
  var by_name = Map<Name, Figures>()
  for figures in listed {
    if not known.has(figures.name) { fail PlanFlaw.unknown_station(figures.name) }
    if by_name.has(figures.name) { fail PlanFlaw.repeated_station(figures.name) }
    by_name[figures.name] = figures
  }

  stations.map(station => {
    figures = by_name.get(station.name) else return station
    Station {
      name: station.name,
      generation_mw: figures.generation_mw else station.generation_mw,
      demand_mw: figures.demand_mw else station.demand_mw,
    }
  })
}
