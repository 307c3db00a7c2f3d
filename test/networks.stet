// Snapshot requests that the scripts send.
import json { Json }

data Station { name: Text, demand_mw: Int = 0 }
data Line { name: Text, from: Text, to: Text, reactance: F64 = 0.1, limit_mw: Int }
data Snapshot is Json { type: Text, slack: Text, stations: List<Station>, lines: List<Line> }

fn request(slack: Str, take stations: List<Station>, take lines: List<Line>) -> Text {
  json.encode(Snapshot { type: "snapshot", slack, stations, lines })
}

// Losing either line overloads the other.
pub fn pair(slack: Str = "dam") -> Text {
  request(
    slack,
    [Station { name: "dam" }, Station { name: "town", demand_mw: 90 }],
    ["east", "west"].map(name => Line { name, from: "dam", to: "town", limit_mw: 50 }),
  )
}

// Two parallel lines join each of 500 stations to the next, and every loss fails.
pub fn ring(demand_mw: Int = 360) -> Text {
  request(
    "s0",
    List.filled_by(500, i => Station {
      name: "s{i}",
      demand_mw: if i == 250 { demand_mw } else { 0 },
    }),
    List.filled_by(1000, i => Line {
      name: "l{i}",
      from: "s{i / 2}",
      to: "s{(i / 2 + 1) % 500}",
      limit_mw: 100,
    }),
  )
}

// Every loss passes. The hard mesh has reactances from both extremes, so it takes seconds to load.
pub fn mesh(is_hard: Bool) -> Text {
  request(
    "s0",
    List.filled_by(500, i => Station { name: "s{i}", demand_mw: 1 }),
    List.filled_by(1000, i => Line {
      name: "l{i}",
      from: "s{i % 500}",
      to: "s{(if i < 500 { i + 1 } else { 37 * i + 11 }) % 500}",
      reactance: if not is_hard { 0.1 } else if i == 100 { 1e-6 } else { 1e6 },
      limit_mw: 1000,
    }),
  )
}
