// An outcome as a console sees it, with names in place of positions.
import ./grid { Mw }
import ./islands
import ./outage { Outcome }

pub data Report {
  lost: Text?,
  passed: Bool,
  overloads: List<LineLoad>,
  isolated: Area?,
  slack_mw: Mw,
  flows: List<LineLoad>? = none,
}

pub data LineLoad { line: Text, flow_mw: Mw, limit_mw: Mw }
pub data Area { stations: List<Text>, generation_mw: Mw, demand_mw: Mw }

// Reports just the trouble.
pub fn brief(outcome: Outcome) -> Report {
  claim result.passed == outcome.is_safe()
  claim names_the_cut_off(result, outcome)

  Report {
    lost: outcome.lost.map(at => Text(outcome.grid.lines[at].name)),
    passed: outcome.passes(),
    overloads: outcome.overloads().map(at => line_load(outcome, at)),
    isolated: isolated_area(outcome),
    slack_mw: outcome.slack_mw,
  }
}

// Reports every line's flow as well.
pub fn full(outcome: Outcome) -> Report {
  claim result.passed == outcome.is_safe()
  claim names_the_cut_off(result, outcome)

  Report {
    ..brief(outcome),
    flows: List.filled_by(outcome.flows.size, at => line_load(outcome, at)),
  }
}

// The report names every station that has no route to the slack, and no other.
spec fn names_the_cut_off(report: Report, outcome: Outcome) -> Bool {
  names = report.isolated?.stations else []
  stations = outcome.grid.stations
  misses_none = every at, station in stations {
    islands.is_connected(outcome.grid, outcome.lost, at) or names.has(station.name)
  }

  misses_none and every name in names {
    any at, station in stations {
      station.name == name and not islands.is_connected(outcome.grid, outcome.lost, at)
    }
  }
}

fn line_load(outcome: Outcome, at: Size) -> LineLoad {
  line = outcome.grid.lines[at]
  LineLoad { line: line.name, flow_mw: outcome.flows[at], limit_mw: line.limit_mw }
}

// A snapshot is connected, so the loss of one line leaves at most one such area.
fn isolated_area(outcome: Outcome) -> Area? {
  stations = outcome.stations_cut_off()
  if stations.is_empty() { return none }
  Area {
    stations: stations.map(station => Text(station.name)),
    generation_mw: stations.sum(station => station.generation_mw),
    demand_mw: stations.sum(station => station.demand_mw),
  }
}
