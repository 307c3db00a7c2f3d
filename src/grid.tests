import ./samples { line, triangle }

fn with_line(name: Str) -> Description {
  Description { ..triangle(), lines: triangle().lines + [line(name)] }
}

test "names become positions, and lines may run in parallel" {
  grid = build(Description { ..with_line("dam-town-2"), slack: "mill" })
  expect grid.slack == 1
  expect grid.lines.map(each => (each.from, each.to)) == [(0, 1), (1, 2), (0, 2), (0, 2)]
}

test "a flawed description is refused, with the name at fault" {
  expect build(with_line("dam-town")) fails :repeated_line("dam-town")
  expect build(with_line("dam-dam")) fails :loops_back("dam-dam")
  expect build(with_line(each("dam-moon", "moon-dam"))) fails :unknown_station("moon")
  expect build(Description { slack: "dam", stations: [], lines: [] }) fails :unknown_station("dam")

  var twice = triangle()
  twice.stations.push(Station { name: "mill" })
  expect build(twice) fails :repeated_station("mill")
}

fn sized(stations: Size, lines: Size) -> Description {
  Description {
    slack: "0",
    stations: List.filled_by(stations, i => Station { name: "{i}" }),
    lines: List.filled_by(lines, i => line("0-1-{i}")),
  }
}

test "a network has up to 500 stations and 1,000 lines" {
  expect build(sized(500, 1000)).lines.size == 1000
  expect build(sized(501, 1000)) fails :too_large
  expect build(sized(500, 1001)) fails :too_large
}
