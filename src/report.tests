import ./grid { LineDescription }
import ./samples { valley }

test "a split is reported with its stations and their power, beside any overloads" {
  expect brief(outage.check(Frozen.of(grid.build(valley(59))), 3)) == Report {
    lost: "town-farm",
    passed: false,
    overloads: [LineLoad { line: "dam-town", flow_mw: 60, limit_mw: 59 }],
    isolated: Area { stations: ["farm", "mine"], generation_mw: 4, demand_mw: 10 },
    slack_mw: 0,
  }
}

test "the largest network's reports leave out no overload, no flow and no station" {
  // Each link of the chain has two lines, which share 1 MW less than the link before.
  var network = samples.chain(500, 0)
  network.lines.append(network.lines.map(line => LineDescription { ..line, name: "{line.name}-2" }))
  wanted = List.filled_by(998, at => LineLoad {
    line: network.lines[at].name,
    flow_mw: Mw(499 - at % 499).div(2, :half_even),
    limit_mw: 0,
  })

  outcome = outage.check(Frozen.of(grid.build(network)), none)
  expect brief(outcome).overloads == wanted
  expect full(outcome).overloads == wanted and full(outcome).flows == wanted

  network.lines.truncate(499)
  for edit station in network.stations { station.generation_mw = 2 }
  expect brief(outage.check(Frozen.of(grid.build(network)), 0)).isolated
    == Area { stations: List.filled_by(499, at => "{at + 1}"), generation_mw: 998, demand_mw: 499 }
}
