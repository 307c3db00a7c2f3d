// Networks and helpers that several modules' tests share.
import ./grid { Description, LineDescription, Mw, Power, Reactance, Station }
import ./protocol { Conclusion, Message }
import ./report { Report }

// A line named after its ends, as in "dam-town".
pub fn line(name: Str, reactance: Reactance = 1.0, limit_mw: Power = 1000) -> LineDescription {
  [from, to, ..] = name.split('-').list() else panic("a line's name has both of its ends")
  LineDescription { name, from, to, reactance, limit_mw }
}

// The dam feeds 90 MW to the town: 60 directly, and 30 by way of the mill.
pub fn triangle(limit_mw: Power = 100) -> Description {
  Description {
    slack: "dam",
    stations: [
      Station { name: "dam", generation_mw: 90 },
      Station { name: "mill" },
      Station { name: "town", demand_mw: 90 },
    ],
    lines: ["dam-mill", "mill-town", "dam-town"].map(name => line(name, 1.0, limit_mw)),
  }
}

// The triangle, with a spur from the town to a farm and then a mine. The spur draws 6 MW, which the
// dam has to make up.
pub fn valley(limit_mw: Power = 100) -> Description {
  var network = triangle(limit_mw)
  network.stations.push(Station { name: "farm", generation_mw: 4, demand_mw: 3 })
  network.stations.push(Station { name: "mine", demand_mw: 7 })
  network.lines.push(line("town-farm"))
  network.lines.push(line("mine-farm"))
  network
}

// The dam feeds the town over a ring with one weak line, and a farm hangs off the town.
pub fn weak_ring() -> Description {
  Description {
    slack: "dam",
    stations: [
      Station { name: "dam", generation_mw: 96 },
      Station { name: "mill" },
      Station { name: "town", demand_mw: 90 },
      Station { name: "farm", demand_mw: 6 },
    ],
    lines: [
      line("dam-mill", 0.1, 100),
      line("mill-town", 0.1, 50),
      line("dam-town", 0.1, 100),
      line("town-farm", 0.2, 10),
    ],
  }
}

// Stations in a row, named from "0" on, each of which draws 1 MW. The first is the slack.
pub fn chain(stations: Size, limit_mw: Power) -> Description {
  Description {
    slack: "0",
    stations: List.filled_by(stations, i => Station { name: "{i}", demand_mw: 1 }),
    lines: List.filled_by(stations - 1, i => line("{i}-{i + 1}", 1.0, limit_mw)),
  }
}

// Two parallel lines join each of 500 stations to the next. Each carries 90 MW, and the loss of any
// one overloads its twin.
pub fn twin_ring() -> Description {
  Description {
    slack: "s0",
    stations: List.filled_by(500, i => {
      Station { name: "s{i}", demand_mw: if i == 250 { 360 } else { 0 } }
    }),
    lines: List.filled_by(1000, i => line("s{i / 2}-s{(i / 2 + 1) % 500}-{i % 2}", 0.1, 100)),
  }
}

// A ring whose every failure overloads nearly every line, so that its results fill a connection.
pub fn congested_ring(size: Size = 100) -> Description {
  Description {
    slack: "0",
    stations: List.filled_by(size, i => Station { name: "{i}", demand_mw: 10 }),
    lines: List.filled_by(size, i => line("{i}-{(i + 1) % size}", 1.0, 1)),
  }
}

// Each line runs from the dam to the station that its name begins with, as "town-2" does.
pub fn spokes(demands: [(Str, Power)], limits: [(Str, Power)]) -> Description {
  Description {
    slack: "dam",
    stations: [Station { name: "dam" }]
      + demands.map(((name, demand_mw)) => Station { name, demand_mw }),
    lines: limits.map(((name, limit_mw)) => {
      LineDescription { name, from: "dam", to: name.cut('-').0, reactance: 0.1, limit_mw }
    }),
  }
}

// Losing either line overloads the other.
pub fn pair() -> Description {
  Description {
    slack: "dam",
    stations: [Station { name: "dam" }, Station { name: "town", demand_mw: 90 }],
    lines: ["east", "west"].map(name => LineDescription { ..line("dam-town", 0.1, 50), name }),
  }
}

// The city's line is 200 MW over its limit before anything is lost.
pub fn overloaded_city() -> Description {
  spokes(
    [("city", 300), ("mill", 10), ("town", 60)],
    [("city", 100), ("mill-1", 100), ("mill-2", 100), ("town-1", 40), ("town-2", 50)],
  )
}

// Generated parts of a network, from which `sketch` makes one.
pub data LineSketch { from: u8, to: u8, decades: Decades, limit_mw: u8 }
pub data StationSketch { generation_mw: u8, demand_mw: u8, feeder: LineSketch }
pub type Decades = Int where -6 <= it <= 6

pub data Sketch { stations: List<StationSketch>, extra_lines: List<LineSketch>, slack: u8 }
  where 1 <= stations.size <= 5 and extra_lines.size <= 4

// A connected network. Each station after the first has a feeder from an earlier one.
pub fn sketch(parts: Sketch) -> Description {
  var stations: List<Station> = [Station { name: "0" }], lines = List<LineDescription>()
  for StationSketch { generation_mw, demand_mw, feeder } in parts.stations {
    lines.push(sketch_line("{Int(feeder.from) % stations.size}-{stations.size}", feeder))
    stations.push(Station {
      name: "{stations.size}",
      generation_mw: Mw(generation_mw),
      demand_mw: Mw(demand_mw),
    })
  }

  for at, extra in parts.extra_lines {
    from = Int(extra.from) % stations.size
    to = (from + 1 + Int(extra.to) % (stations.size - 1)) % stations.size
    lines.push(sketch_line("{from}-{to}-{at}", extra))
  }

  Description { slack: "{Int(parts.slack) % stations.size}", stations, lines }
}

fn sketch_line(name: Str, parts: LineSketch) -> LineDescription {
  line(name, "1e{parts.decades}".to_float() else panic("that's a number"), Mw(parts.limit_mw))
}

// The results of one sweep, or of any.
pub fn results_of(heard: [Message], study: Int? = none) -> List<Report> {
  heard.filter_map(each => {
    :checked(finding) = each else return none
    if study is none or study == finding.study { some(finding.result) } else { none }
  })
}

pub fn verdicts_of(heard: [Message], study: Int) -> List<Conclusion> {
  heard.filter_map(each => {
    if each is :verdict(end) and end.study == study { some(end) } else { none }
  })
}
