import ./grid
import ./samples { valley }

test "a split is reported with its stations and their power, beside any overloads" {
  expect brief(outage.check(Frozen.of(grid.build(valley(59))), 3)) == Report {
    lost: "town-farm",
    passed: false,
    overloads: [LineLoad { line: "dam-town", flow_mw: 60, limit_mw: 59 }],
    isolated: Area { stations: ["farm", "mine"], generation_mw: 4, demand_mw: 10 },
    slack_mw: 0,
  }
}
