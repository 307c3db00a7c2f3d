// A remedy that one study tries out: new figures for some stations, and lines that are switched
// out.
import json { Json }
import ./grid { Grid, Name, Power, Station }
import ./islands

pub data Plan { stations: List<Figures> = [], open: List<Name> = [] }

// A figure that's left out stays as it is in the snapshot.
pub data Figures { name: Name, generation_mw: Power? = none, demand_mw: Power? = none }
pub Figures is Json { null_is_none = false }

pub type PlanFlaw =
  | unknown_station(Text)
  | repeated_station(Text)
  | unknown_line(Text)
  | loses_open_line(Text)
  | splits(stations: List<Text>)

// The planned network is the one that a console would get by loading the base with the plan's
// figures, and without its open lines.
pub spec fn Plan.gives(self, base: Grid, planned: Grid) -> Bool {
  planned.slack == base.slack
    and identical(planned.lines, base.lines.filter(line => not @open.has(line.name)))
    and planned.stations.size == base.stations.size
    and every at, station in base.stations { sets(@stations, station, planned.stations[at]) }
}

spec fn sets(listed: [Figures], before: Station, after: Station) -> Bool {
  after.name == before.name
    and (after == before or any figures in listed { figures.name == before.name })
    and every figures in listed {
      if figures.name == before.name {
        after.generation_mw == (figures.generation_mw else before.generation_mw)
          and after.demand_mw == (figures.demand_mw else before.demand_mw)
      }
    }
}

// The plan names only what the base has, lists no station twice, opens none of the lines that are
// to be lost, and leaves every station with a route to the slack.
pub spec fn Plan.fits(self, base: Grid, losses: [Name]) -> Bool {
  (every name in @open { base.has_line(name) })
    and (every name in losses { not @open.has(name) })
    and are_known_once(@stations, base.stations)
    and every at in 0..base.stations.size { not @cuts_off(base, at) }
}

spec fn are_known_once(listed: [Figures], stations: [Station]) -> Bool {
  listed.all_distinct(figures => figures.name) and every figures in listed {
    any station in stations { station.name == figures.name }
  }
}

spec fn Plan.cuts_off(self, base: Grid, station: Int) -> Bool {
  not islands.is_connected(base.without_lines(Set.of(@open)), none, station)
}

// Returns the planned network, for a study that asks for the loss of the lines named in `losses`.
// This runs while the room waits, so it solves nothing.
pub fn Plan.apply(self, base: Grid, losses: [Name]) -> Grid fails PlanFlaw {
  claim succeeds == @fits(base, losses)
  claim if succeeds { @gives(base, result) }
  claim if fails :splits(names) { are_cut_off(base.without_lines(Set.of(@open)), names) }

  open = Set.of(@open)
  known = Set.of(base.lines.map(line => line.name))
  if @open.first_where(name => not known.has(name)) is some(name) {
    fail PlanFlaw.unknown_line(name)
  }

  if losses.first_where(name => open.has(name)) is some(name) {
    fail PlanFlaw.loses_open_line(name)
  }

  switched = base.without_lines(open)
  cut_off = names_cut_off(switched)
  if not cut_off.is_empty() { fail PlanFlaw.splits(cut_off) }
  switched.with_powers(planned_stations(base.stations, @stations))
}

// These are exactly the stations with no route to the slack.
spec fn are_cut_off(grid: Grid, names: [Text]) -> Bool {
  (every at, station in grid.stations {
    islands.is_connected(grid, none, at) or names.has(station.name)
  })
    and every name in names {
      any at, station in grid.stations {
        station.name == name and not islands.is_connected(grid, none, at)
      }
    }
}

fn names_cut_off(grid: Grid) -> List<Text> {
  claim are_cut_off(grid, result)
  claim result.is_empty()
    == every at in 0..grid.stations.size { islands.is_connected(grid, none, at) }

  is_cut_off = islands.find_cut_off(grid, none)
  var names = List<Text>()
  for at, station in grid.stations {
    if is_cut_off[at] { names.push(station.name) }
  }

  names
}

fn planned_stations(stations: [Station], listed: [Figures]) -> List<Station> fails PlanFlaw {
  claim succeeds == are_known_once(listed, stations)
  claim if succeeds {
    result.size == stations.size
      and every at, station in stations { sets(listed, station, result[at]) }
  }

  known = Set.of(stations.map(station => station.name))
  var by_name = Map<Name, Figures>()
  for at, figures in listed {
    invariant every name, found in by_name { found.name == name and listed[..at].has(found) }
    invariant every i in 0..at { by_name.get(listed[i].name) == some(listed[i]) }

    if not known.has(figures.name) { fail PlanFlaw.unknown_station(figures.name) }
    if by_name.has(figures.name) { fail PlanFlaw.repeated_station(figures.name) }
    by_name[figures.name] = figures
  }

  stations.map(station => {
    figures = by_name.get(station.name) else return station
    Station {
      name: station.name,
      generation_mw: figures.generation_mw else station.generation_mw,
      demand_mw: figures.demand_mw else station.demand_mw,
    }
  })
}
