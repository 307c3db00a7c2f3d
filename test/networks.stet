// Snapshot requests that the scripts send.
import json { Json }

pub type Mw = Decimal(6)

pub data Station { name: Text, generation_mw: Mw = 0, demand_mw: Mw = 0 }
pub data Line { name: Text, from: Text, to: Text, reactance: F64 = 0.1, limit_mw: Mw }
data Snapshot is Json { type: Text, slack: Text, stations: List<Station>, lines: List<Line> }

pub fn request(slack: Str, take stations: List<Station>, take lines: List<Line>) -> Text {
  json.encode(Snapshot { type: "snapshot", slack, stations, lines })
}

// Losing either line overloads the other.
pub fn pair(slack: Str = "dam") -> Text {
  request(
    slack,
    [Station { name: "dam" }, Station { name: "town", demand_mw: 90 }],
    ["east", "west"].map(name => Line { name, from: "dam", to: "town", limit_mw: 50 }),
  )
}

// Two parallel lines join each of 500 stations to the next, and every loss fails.
pub fn ring() -> Text {
  request(
    "s0",
    List.filled_by(500, i => Station { name: "s{i}", demand_mw: if i == 250 { 360 } else { 0 } }),
    List.filled_by(1000, i => Line {
      name: "l{i}",
      from: "s{i / 2}",
      to: "s{(i / 2 + 1) % 500}",
      limit_mw: 100,
    }),
  )
}

// Returns the stations at the ends of one of 1,000 lines. The lines make two rings that visit 500
// stations in different orders, so that every station is near every other.
pub fn ends_in_two_rings(line: Int) -> (Int, Int) {
  (line % 500, (if line < 500 { line + 1 } else { 37 * line + 11 }) % 500)
}

// Every loss passes. The hard mesh has reactances from both extremes, so it takes seconds to load.
pub fn mesh(is_hard: Bool) -> Text {
  request(
    "s0",
    List.filled_by(500, i => Station { name: "s{i}", demand_mw: 1 }),
    List.filled_by(1000, i => {
      (from, to) = ends_in_two_rings(i)
      reactance = if not is_hard { 0.1 } else if i == 100 { 1e-6 } else { 1e6 }
      Line { name: "l{i}", from: "s{from}", to: "s{to}", reactance, limit_mw: 1000 }
    }),
  )
}

// What a station or a line is called in the largest network.
pub fn long_name(number: Int) -> Text { number.zero_pad(64) }

// It has the most stations and lines, and the longest names. Every loss passes. If it's hard, its
// reactances are from both extremes, so that ranking has to solve every failure in full.
pub fn largest(is_hard: Bool = false) -> Text {
  request(
    long_name(0),
    List.filled_by(500, i => Station { name: long_name(i), demand_mw: 1000 }),
    List.filled_by(1000, i => {
      (from, to) = ends_in_two_rings(i)
      Line {
        name: long_name(i),
        from: long_name(from),
        to: long_name(to),
        reactance: if not is_hard { F64(1 + i % 7) } else if i < 499 { 1e-6 } else { 1e6 },
        limit_mw: 1_000_000,
      }
    }),
  )
}
