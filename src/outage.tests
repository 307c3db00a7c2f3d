import random
import ./grid { Description, Station }
import ./kirchhoff
import ./samples { Sketch, line, triangle, valley }

fn lose(description: Description, name: Str) -> Outcome {
  at = description.lines.find_where(each => each.name == name) else panic("no such line")
  check(Frozen.of(grid.build(description)), at)
}

test "the other path takes over a lost line's flow" {
  expect lose(triangle(), "dam-town").flows == [90, 90, 0]
  expect lose(triangle(), "dam-mill").flows == [0, 0, 90]
}

test "a line may carry exactly its limit, but not a watt more" {
  expect lose(triangle(90), "dam-town").passes()

  outcome = lose(triangle(89.999999), "dam-town")
  expect outcome.overloads() == [0, 1] and not outcome.passes()
}

test "a limit of 0 lets a line carry nothing" {
  var network = triangle()
  network.lines[1].limit_mw = 0
  expect lose(network, "dam-mill").passes() and lose(network, "dam-town").overloads() == [1]
}

test "after a split, the rest of the network is solved without the lost area" {
  outcome = lose(valley(), "mine-farm")
  expect outcome.is_cut_off == [false, false, false, false, true]
  expect outcome.slack_mw == -1
  expect outcome.flows == [29.666667, 29.666667, 59.333333, -1, 0]
  expect outcome.overloads() == [] and not outcome.passes()
  expect lose(valley(59), "mine-farm").overloads() == [2]
}

test "the balance check allows a kilowatt either way, and no more" {
  built = grid.build(triangle())
  nobody = [false, false, false]
  expect is_balanced(built, nobody, [30, each(30.001, 29.999), 60], 0)
  expect not is_balanced(built, nobody, [30, each(30.001001, 29.998999), 60], 0)
  expect not is_balanced(built, nobody, [30, 30, 60], 1)
}

fn expect_kirchhoff(description: Description) {
  built = Frozen.of(grid.build(description))

  // The model adds up its trees in floats, so it's only good to about 14 digits.
  model_error = 1e-14 * F64(built.stations.sum(station => station.demand_mw))
  for lost in 0..built.lines.size {
    outcome = check(built, lost)
    supplied = kirchhoff.supplied(built, kirchhoff.lines_without(built, lost))
    for station, is_cut_off in outcome.is_cut_off { expect is_cut_off != supplied.has(station) }
    for at, wanted in kirchhoff.flows(built, lost) {
      expect (F64(outcome.flows[at]) - wanted).abs() < 0.501e-6 + model_error
    }
  }
}

test "every outcome matches Kirchhoff's theorem to the nearest watt" (parts: Sketch) {
  expect_kirchhoff(samples.sketch(parts))
}

test "outcomes match the theorem for the largest demands too" (parts: Sketch) {
  var network = samples.sketch(parts)
  for edit station in network.stations {
    if station.demand_mw > 0 { station.demand_mw = 1_000_000 - station.demand_mw }
  }

  expect_kirchhoff(network)
}

test "a huge flow that's almost halfway between two watts is rounded to the nearer" {
  stations = List.filled_by(5, i => Station {
    name: "{i}",
    demand_mw: Mw([0, 999_992, 0, 999_983, 999_985][i]),
  })

  lines = [
    line("0-1", 100.0),
    line("0-2", 1e3),
    line("1-3", 1e3),
    line("1-4", 10.0),
    line("3-4", 1e4),
    line("1-2", 1e6),
    line("0-1-2"),
    line("0-3", 1e-4),
  ]

  // In exact fractions, it's -2,996,783.413026499946 MW.
  expect lose(Description { slack: "2", stations, lines }, "0-1-2").flows[1] == -2_996_783.413026
}

test "flows balance at the largest size and power, with reactances from both extremes" {
  var rng = random.new(each(0..4))
  reach = each(3, 499)
  stations = List.filled_by(500, i => Station { name: "{i}", demand_mw: 1_000_000 })
  lines = List.filled_by(1000, i => {
    step = if i < 499 { 1 } else { 1 + rng.below(reach) }
    line("{i % 500}-{(i + step) % 500}-{i}", [1e-6, 0.3, 1e6][rng.below(3)])
  })

  // The check would panic if they didn't.
  expect lose(Description { slack: "0", stations, lines }, "7-8-7").slack_mw == 500_000_000
}
