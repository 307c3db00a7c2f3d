// An outcome as a console sees it, with names in place of positions.
import ./grid { Grid, Mw }
import ./islands
import ./outage { Outcome }

pub data Report {
  lost: Text?,
  passed: Bool,
  overloads: List<LineLoad>,
  isolated: Area?,
  slack_mw: Mw,
  flows: List<LineLoad>? = none,
}

pub data LineLoad { line: Text, flow_mw: Mw, limit_mw: Mw }
pub data Area { stations: List<Text>, generation_mw: Mw, demand_mw: Mw }

// Reports just the trouble.
pub fn brief(outcome: Outcome) -> Report {
  claim result.tells_of(outcome) and result.flows is none

  Report {
    lost: outcome.lost.map(at => Text(outcome.grid.lines[at].name)),
    passed: outcome.passes(),
    overloads: outcome.overloads().map(at => line_load(outcome, at)),
    isolated: isolated_area(outcome),
    slack_mw: outcome.slack_mw,
  }
}

// Reports every line's flow as well.
pub fn full(outcome: Outcome) -> Report {
  claim result.tells_of(outcome) and result.shows_every_flow(outcome)

  Report {
    ..brief(outcome),
    flows: List.filled_by(outcome.flows.size, at => line_load(outcome, at)),
  }
}

// Reports an outcome of a planned network, with a flow for every line of the plan's base.
pub fn with_open_lines(outcome: Outcome, base: Grid) -> Report {
  claim result.tells_of(outcome) and result.shows_planned_flows(outcome, base)

  positions =
    Map.of_pairs(List.filled_by(outcome.flows.size, at => (outcome.grid.lines[at].name, at)))
  flows = base.lines.map(line => match positions.get(line.name) {
    some(at) => line_load(outcome, at)
    none => LineLoad { line: line.name, flow_mw: 0, limit_mw: line.limit_mw }
  })

  Report { ..brief(outcome), flows }
}

// The report says which line was lost, and gives all of the trouble that followed.
pub spec fn Report.tells_of(self, outcome: Outcome) -> Bool {
  names_the_lost_line(self, outcome)
    and @passed == outcome.is_safe()
    and lists_the_overloads(self, outcome)
    and names_the_cut_off(self, outcome)
    and @slack_mw == outcome.slack_mw
}

// It shows each line's flow, in the network's order. The numbers that it shows balance at every
// station that it doesn't name as cut off.
pub spec fn Report.shows_every_flow(self, outcome: Outcome) -> Bool {
  shown = @flows else return false
  flows = shown.map(load => load.flow_mw)
  shown.size == outcome.grid.lines.size
    and (every at, load in shown { is_load_on(load, outcome, at) })
    and every at, station in outcome.grid.stations {
      (@isolated?.stations else []).has(station.name)
        or outage.balances(outcome.grid, flows, @slack_mw, at)
    }
}

// It shows each line of the base in its place, with the outcome's flow, or with 0 if it's open.
pub spec fn Report.shows_planned_flows(self, outcome: Outcome, base: Grid) -> Bool {
  shown = @flows else return false
  shown.size == base.lines.size and every place, load in shown {
    line = base.lines[place]
    load.line == line.name
      and if outcome.grid.has_line(line.name) {
        any at in 0..outcome.grid.lines.size { is_load_on(load, outcome, at) }
      } else {
        load.flow_mw == 0 and load.limit_mw == line.limit_mw
      }
  }
}

spec fn names_the_lost_line(report: Report, outcome: Outcome) -> Bool {
  lost = outcome.lost else return report.lost is none
  outcome.grid.lines.get(lost) is some(line) and report.lost is some(name) and name == line.name
}

// The report lists every line that's over its limit, once, and no other.
spec fn lists_the_overloads(report: Report, outcome: Outcome) -> Bool {
  misses_none = every at, line in outcome.grid.lines {
    -line.limit_mw <= outcome.flows[at] <= line.limit_mw
      or any load in report.overloads { is_load_on(load, outcome, at) }
  }

  misses_none
    and report.overloads.all_distinct(load => load.line)
    and every load in report.overloads {
      not -load.limit_mw <= load.flow_mw <= load.limit_mw
        and any at in 0..outcome.grid.lines.size { is_load_on(load, outcome, at) }
    }
}

spec fn is_load_on(load: LineLoad, outcome: Outcome, at: Int) -> Bool {
  outcome.grid.lines.get(at) is some(line)
    and load.line == line.name
    and load.limit_mw == line.limit_mw
    and load.flow_mw == outcome.flows[at]
}

// The report names every station that has no route to the slack, once, and no other.
spec fn names_the_cut_off(report: Report, outcome: Outcome) -> Bool {
  names = report.isolated?.stations else []
  stations = outcome.grid.stations
  misses_none = every at, station in stations {
    islands.is_connected(outcome.grid, outcome.lost, at) or names.has(station.name)
  }

  misses_none and names.all_distinct(name => name) and every name in names {
    any at, station in stations {
      station.name == name and not islands.is_connected(outcome.grid, outcome.lost, at)
    }
  }
}

fn line_load(outcome: Outcome, at: Size) -> LineLoad {
  line = outcome.grid.lines[at]
  LineLoad { line: line.name, flow_mw: outcome.flows[at], limit_mw: line.limit_mw }
}

// A network that's studied is connected, so the loss of one line leaves at most one such area.
fn isolated_area(outcome: Outcome) -> Area? {
  stations = outcome.stations_cut_off()
  if stations.is_empty() { return none }
  Area {
    stations: stations.map(station => Text(station.name)),
    generation_mw: stations.sum(station => station.generation_mw),
    demand_mw: stations.sum(station => station.demand_mw),
  }
}
