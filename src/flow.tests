import ./grid { Description, Station }
import ./kirchhoff
import ./samples { Sketch, line, triangle }

fn flows_of(description: Description) -> List<F64> {
  solve(grid.build(description), description.lines.map(_ => true))
}

fn expect_near(found: [F64], wanted: [F64]) {
  expect found.size == wanted.size
  for at, flow in found { expect (flow - wanted[at]).abs() < 1e-9 }
}

test "a path of twice the reactance carries half the flow" {
  expect_near(flows_of(triangle()), [30.0, 30.0, 60.0])
}

test "parallel lines share by reactance, and a flow against a line's direction is negative" {
  stations = [Station { name: "a" }, Station { name: "b", demand_mw: 100 }]
  lines = [line("a-b", 0.1), line("b-a", 0.3)]
  expect_near(flows_of(Description { slack: "a", stations, lines }), [75.0, -25.0])
}

test "the shortest lines keep their precision beyond the longest one" {
  stations = [
    Station { name: "a" },
    Station { name: "b" },
    Station { name: "c", demand_mw: 1_000_000 },
  ]
  lines = [line("a-b", 1e6), line("b-c", 1e-6), line("b-c-2", 3e-6)]
  expect_near(flows_of(Description { slack: "a", stations, lines }), [1e6, 750_000.0, 250_000.0])
}

test "flows match Kirchhoff's theorem" (parts: Sketch) {
  description = samples.sketch(parts)
  expect_near(flows_of(description), kirchhoff.flows(grid.build(description), none))
}
