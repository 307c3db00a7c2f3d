import ./grid { Description }
import ./samples { valley }

fn apply(plan: Plan, losses: [Name] = []) -> Grid { plan.apply(grid.build(valley()), losses) }

test "an empty plan, or a station with no figures, leaves the network as it is" {
  expect apply(each(Plan {}, Plan { stations: [Figures { name: "farm" }] })) == grid.build(valley())
}

test "a figure that's given replaces the snapshot's, even 0, and the other one stays" {
  planned = apply(Plan {
    stations: [
      Figures { name: "farm", generation_mw: 0 },
      Figures { name: "dam", demand_mw: 5 },
      Figures { name: "mine", generation_mw: 1, demand_mw: 2 },
    ],
  })

  expect planned.stations.map(station => (station.generation_mw, station.demand_mw))
    == [(90, 5), (0, 0), (0, 90), (0, 3), (1, 2)]
}

test "an open line is left out of the planned network, however often it's named" {
  var wanted = valley()
  wanted.lines.remove(1)
  expect apply(Plan { open: ["mill-town", "mill-town"] }, ["dam-mill"]) == grid.build(wanted)
}

test "a flawed plan is refused, with the name at fault" {
  (port, town) = (Figures { name: "port" }, Figures { name: "town" })
  expect apply(Plan { stations: [town, port] }) fails PlanFlaw.unknown_station("port")
  expect apply(Plan { stations: [town, town] }) fails PlanFlaw.repeated_station("town")
  expect apply(Plan { open: ["dam-mill", "dam-farm"] }) fails :unknown_line("dam-farm")
  expect apply(Plan { open: ["dam-mill"] }, ["dam-town", "dam-mill"]) fails :loses_open_line(
    "dam-mill"
  )
}

test "a plan that splits the network is refused, with every area that it cuts off" {
  plan = Plan { open: ["mine-farm", "mill-town", "dam-mill"] }
  expect apply(plan) fails :splits(["mill", "mine"])
  expect plan.apply(grid.build(Description { ..valley(), slack: "mine" }), []) fails :splits([
    "dam", "mill", "town", "farm",
  ])
}
