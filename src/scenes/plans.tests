// Studies that carry a plan.
import tasks
import server/scenarios
import /src/grid { Description, Name }
import /src/main { with_server }
import /src/plan { Figures, Plan }
import /src/protocol
import /src/report { Report }
import /src/samples { results_of, triangle, weak_ring }
import ./helpers/consoles { answer_to, load, send }
import ./helpers/wire {
  flows, generating, lost_lines, messages, no_snapshot, refusal, snapshot, sweep, what_if,
}

// ---- What-ifs

test "a plan holds for its one what-if, to the watt" with scenarios {
  with_server(() => {
    _ = load("a", weak_ring())
    cured = answer_to(what_if("dam-town", generating("town", 46)))
    expect cured.result.passed and flows(cured.result)[1] == 50 and cured.result.slack_mw == -46
    short = answer_to(what_if("dam-town", generating("town", 45.999999)))
    expect not short.result.passed and flows(short.result)[1] == 50.000001
    real = answer_to(what_if("dam-town"))
    expect flows(real.result)[1] == 96 and real.result.slack_mw == 0
    expect [cured, short, real].map(each => (each.snapshot, each.planned))
      == [(1, true), (1, true), (1, none)]
    expect not send("a", what_if("dam-town")).contains("planned")
  })
}

test "a what-if with a plan needs no line, and shows an open one in its place at 0" with scenarios {
  with_server(() => {
    _ = load("a", weak_ring())
    expect send("a", `{"type":"what_if","plan":{"open":["mill-town"]}}`)
      == `{"type":"answer","study":1,"snapshot":1,"planned":true,`
        + `"result":{"passed":true,"overloads":[],"slack_mw":0.000000,"flows":[`
        + `{"line":"dam-mill","flow_mw":0.000000,"limit_mw":100.000000},`
        + `{"line":"mill-town","flow_mw":0.000000,"limit_mw":50.000000},`
        + `{"line":"dam-town","flow_mw":96.000000,"limit_mw":100.000000},`
        + `{"line":"town-farm","flow_mw":6.000000,"limit_mw":10.000000}]}}`

    empty = answer_to(`{"type":"what_if","plan":{}}`)
    expect empty.planned == true
      and empty.result.lost is none
      and flows(empty.result) == [32, 32, 64, 6]
    expect send("a", `{"type":"what_if"}`) == refusal("bad_request", `"line": is needed`)
  })
}

test "an isolated area's totals are the planned ones" with scenarios {
  with_server(() => {
    _ = load("a", weak_ring())
    result = answer_to(what_if("town-farm", generating("farm", 5))).result
    expect result.isolated == report.Area { stations: ["farm"], generation_mw: 5, demand_mw: 6 }
    expect result.slack_mw == -6
  })
}

// ---- Sweeps

test "a planned sweep can be secure where the real network isn't, and each message says so"
    with scenarios {
  with_server(() => {
    _ = load("a", weak_ring())
    ring: List<Name> = ["dam-mill", "mill-town", "dam-town"]
    replies = send("a", sweep(ring, generating("town", 46))).lines()
    expect replies.size == 5
      and replies.all(reply => reply.contains(`"snapshot":1,"planned":true,`))
    expect lost_lines(messages(replies[1])) == ["dam-town"]
    expect replies[4].ends_with(`"verdict":"secure","checked":3,"failed":0,"intact_passed":true}`)

    real = send("a", sweep(ring))
    expect real.contains(`"verdict":"insecure"`) and not real.contains("planned")
  })
}

test "a planned sweep lists the lines that aren't open, and finds the splits that they leave"
    with scenarios {
  with_server(() => {
    _ = load("a", weak_ring())
    plan = Plan { stations: [Figures { name: "mill", demand_mw: 97 }], open: ["mill-town"] }
    replies = messages(send("a", sweep(plan: plan)))
    expect replies[0] is :started(started) and started.listed == 3
    expect lost_lines(replies) == ["dam-mill", "dam-town", "town-farm"]
    areas = results_of(replies).filter_map(result => result.isolated)
    expect areas.map(area => (area.stations.join(" "), area.demand_mw))
      == [("mill", 97), ("town farm", 96), ("farm", 6)]
    expect replies.last() is some(:verdict(end))
      and end.verdict is :insecure
      and (end.failed, end.intact_passed) == (3, true)
    expect send("a", sweep([], plan)) == refusal("empty_sweep", "a sweep needs at least one line")
  })
}

test "a plan that overloads the intact network is insecure, though the listed failure passes"
    with scenarios {
  with_server(() => {
    _ = load("a", weak_ring())
    plan = generating("mill", 90)
    expect flows(answer_to(what_if(plan: plan)).result)[1] == 62
    [:started(_), :checked(finding), :verdict(end)] =
      messages(send("a", sweep(["mill-town"], plan))) else panic("wrong replies")
    expect finding.result.passed
    expect end.verdict is :insecure and (end.failed, end.intact_passed) == (0, false)
  })
}

// ---- Refusals

fn expect_both_studies_refused(line: Name, plan: Plan, wanted: Str) {
  for request in [what_if(line, plan), sweep([line], plan)] { expect send("a", request) == wanted }
}

test "a bad plan is refused, and starts no study" with scenarios {
  with_server(() => {
    expect_both_studies_refused("mill-town", Plan {}, no_snapshot)
    _ = load("a", weak_ring())
    expect_both_studies_refused(
      "dam-mill",
      Plan { open: ["dam-town", "mill-town"] },
      `{"type":"error","code":"plan_splits",`
        + `"message":"the open lines cut stations off from the slack station",`
        + `"stations":["town","farm"]}`,
    )

    town = Figures { name: "town" }
    for (plan, code, message) in [
      (generating("port", 1), "bad_plan", "no station is named port"),
      (Plan { stations: [town, town] }, "bad_plan", "the plan lists station town twice"),
      (
        Plan { open: ["mill-town"] },
        "bad_plan",
        "line mill-town can't be lost, since the plan opens it",
      ),
      (Plan { open: ["dam-farm"] }, "unknown_line", "no line is named dam-farm"),
    ] {
      expect_both_studies_refused("mill-town", plan, refusal(code, message))
    }

    expect_both_studies_refused(
      "dam-moon",
      Plan {},
      refusal("unknown_line", "no line is named dam-moon"),
    )
    expect answer_to(what_if("mill-town")).study == 1
  })
}

test "a plan with several flaws is refused for its open lines before its stations" with scenarios {
  with_server(() => {
    _ = load("a", samples.pair())
    stations: List<Figures> = [Figures { name: "port" }]
    expect send("a", what_if("east", Plan { stations, open: ["east", "west", "north"] }))
      == refusal("unknown_line", "no line is named north")
    expect send("a", what_if("east", Plan { stations, open: ["east", "west"] }))
      == refusal("bad_plan", "line east can't be lost, since the plan opens it")
    expect messages(send("a", what_if("north", Plan { stations, open: ["east", "west"] })))
        is [:error(error)]
      and error.code is :plan_splits
      and error.stations == ["town"]
    expect send("a", what_if("north", Plan { stations }))
      == refusal("bad_plan", "no station is named port")
    expect answer_to(what_if("east")).study == 1
  })
}

test "a plan's figures have the snapshot's limits, and it has no other fields" with scenarios {
  with_server(() => {
    _ = load("a", weak_ring())
    good = `{"type":"what_if","plan":{"stations":[{"name":"town","demand_mw":1000000}],"open":[]}}`
    expect answer_to(good).result.slack_mw == 999_910
    for bad in [
      good.replace("1000000", "-1"),
      good.replace("1000000", "1000000.000001"),
      good.replace("1000000", "0.0000001"),
      good.replace("1000000", "null"),
      good.replace("[]", "null"),
      good.replace("[]", `[""]`),
      good.replace("demand_mw", "demand"),
      good.replace("open", "opened"),
      good.replace(`"name":"town",`, ""),
      `{"type":"what_if","plan":null}`,
    ] {
      expect messages(send("a", bad)) is [:error(error)] and error.code is :bad_request
    }
  })
}

// ---- Drawn plans, and races

data StationEdit { generation_mw: u8?, demand_mw: u8? }
data PlanSketch { stations: List<StationEdit>, is_open: List<Bool> }

// Returns a plan, and the snapshot that a console would have to load in its place.
fn remedy(network: Description, parts: PlanSketch) -> (Plan, Description) {
  var plan = Plan {}, replaced = Description { ..network, lines: [] }
  for at, change in parts.stations.first_items(network.stations.size) {
    edit station = replaced.stations[network.stations.size - 1 - at]
    var figures = Figures { name: station.name }
    if change.generation_mw is some(mw) {
      station.generation_mw = grid.Mw(mw)
      figures.generation_mw = station.generation_mw
    }

    if change.demand_mw is some(mw) {
      station.demand_mw = grid.Mw(mw)
      figures.demand_mw = station.demand_mw
    }

    plan.stations.push(figures)
  }

  for at, line in network.lines {
    if parts.is_open.get(at) == true {
      plan.open.push(line.name)
    } else {
      replaced.lines.push(line)
    }
  }

  (plan, replaced)
}

// The result that a loaded network gave, as it would read with the open lines put back at 0.
fn with_open_lines(result: Report, network: Description) -> Report {
  shown = result.flows else panic("there are no flows")
  Report {
    ..result,
    flows: network.lines.map(line => {
      shown.first_where(load => load.line == line.name)
        else report.LineLoad { line: line.name, flow_mw: 0, limit_mw: line.limit_mw }
    }),
  }
}

test "a plan gives the results that loading its network would" (
  parts: samples.Sketch,
  edits: PlanSketch,
) with scenarios {
  set_time_limit(120s)
  with_server(() => {
    // With every line doubled, most plans leave the network whole.
    var network = samples.sketch(parts)
    network.lines.append(network.lines.map(line => grid.LineDescription {
      ..line,
      name: "{line.name}-twin",
    }))

    (plan, replaced) = remedy(network, edits)
    _ = load("a", network)
    swept = messages(send("a", sweep(plan: plan)))
    if swept is [:error(refused)] {
      expect refused.code is :plan_splits
      expect send("a", snapshot(replaced)) == refusal(
        "bad_network",
        "station {(refused.stations else [])[0]} has no route to the slack station",
      )
      return
    }

    intact = answer_to(what_if(plan: plan)).result
    answers = replaced.lines.map(line => answer_to(what_if(line.name, plan)).result)
    [:loaded(loaded)] = messages(send("a", snapshot(replaced))) else panic("it wasn't loaded")
    expect intact == with_open_lines(loaded.result, network)
    for at, line in replaced.lines {
      expect answers[at] == with_open_lines(answer_to(what_if(line.name)).result, network)
    }

    wanted = messages(send("a", sweep()))
    expect results_of(swept) == results_of(wanted)
    expect swept.last() is some(:verdict(end))
      and wanted.last() is some(:verdict(real))
      and end == protocol.Conclusion { ..real, study: 1, snapshot: 1, planned: true }
  })
}

test "plans that race each other and a snapshot hold for their own study and network"
    with scenarios {
  with_server(() => {
    _ = load("instructor", triangle(80))
    requests = [
      sweep(plan: generating("town", 10)),
      what_if("dam-town", generating("town", 15)),
      sweep(),
      snapshot(triangle(77)),
    ]
    replies = simulate(only: [], () => tasks.map_index(4, i => send("console-{i}", requests[i])))
    for at, generation_mw in [10, 15, 0] {
      heard = messages(replies[at])
      match heard.last() {
        some(:answer(answer)) => expect answer.result.passed
          and (answer.result.flows else [])[0].limit_mw
            == if answer.snapshot == 1 { 80 } else { 77 }
        some(:verdict(end)) => expect (end.verdict is :secure) == (at == 0 and end.snapshot == 1)
        some(:superseded(notice)) => expect notice.snapshot == 1 and notice.by_snapshot == 2
        else => panic("a request wasn't finished")
      }

      for message in heard {
        if message is :checked(finding) | :answer(finding) {
          expect finding.result.slack_mw == grid.Mw(-generation_mw)
          expect (finding.planned is none) == (at == 2)
        }
      }
    }
  })
}
