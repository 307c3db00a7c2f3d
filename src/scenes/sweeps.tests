// Sweeps with no plan: their lists, their order and their verdicts.
import json
import server/scenarios
import /src/grid { Description, LineDescription, Name, Station }
import /src/main { with_server }
import /src/report
import /src/samples { results_of, triangle, valley }
import ./helpers/consoles { load, send }
import ./helpers/wire { flows, lost_lines, messages, no_snapshot, refusal, snapshot, sweep }

test "a sweep streams its results, worst first, and ends with a verdict" with scenarios {
  with_server(() => {
    var network = valley()
    network.lines[1].limit_mw = 50
    _ = load("a", network)
    replies = messages(send("a", sweep()))
    results = results_of(replies)
    expect replies.size == 7 and replies[0] is :started(started) and started.listed == 5
    expect results.map(each => each.passed) == [false, false, false, true, true]
    expect results[0].isolated?.stations == ["farm", "mine"]
    expect results[1].isolated?.stations == ["mine"]
    expect json.encode(replies[3])
      == `{"type":"checked","study":1,"snapshot":1,"result":{"lost":"dam-town","passed":false,`
        + `"overloads":[{"line":"mill-town","flow_mw":96.000000,"limit_mw":50.000000}],`
        + `"slack_mw":6.000000}}`
    expect json.encode(replies[6])
      == `{"type":"verdict","study":1,"snapshot":1,`
        + `"verdict":"insecure","checked":5,"failed":3,"intact_passed":true}`
  })
}

test "every split fails and comes first, even one that cuts off no demand" with scenarios {
  with_server(() => {
    network = Description {
      slack: "dam",
      stations: [
        Station { name: "dam" },
        Station { name: "town", demand_mw: 90 },
        Station { name: "farm", generation_mw: 5, demand_mw: 5 },
        Station { name: "wind", generation_mw: 30 },
      ],
      lines: [
        LineDescription { name: "east", from: "dam", to: "town", reactance: 0.1, limit_mw: 40 },
        LineDescription { name: "west", from: "dam", to: "town", reactance: 0.1, limit_mw: 40 },
        LineDescription { name: "farm", from: "town", to: "farm", reactance: 0.1, limit_mw: 10 },
        LineDescription { name: "wind", from: "town", to: "wind", reactance: 0.1, limit_mw: 30 },
      ],
    }

    [:loaded(loaded)] = messages(send("a", snapshot(network))) else panic("it wasn't loaded")
    expect loaded.result.passed and flows(loaded.result) == [30, 30, 0, -30]

    replies = messages(send("a", sweep()))
    results = results_of(replies)
    expect lost_lines(replies) == ["farm", "wind", "east", "west"]
    expect results.map(result => result.overloads.map(each => (Text(each.line), each.flow_mw)))
      == [[], [("east", 45), ("west", 45)], [("west", 60)], [("east", 60)]]
    expect not results[0].passed and results[0].slack_mw == 60
    expect results[1].isolated
      == report.Area { stations: ["wind"], generation_mw: 30, demand_mw: 0 }
    expect results[1].slack_mw == 90
    expect replies.last() is some(:verdict(end))
      and end.verdict is :insecure
      and (end.checked, end.failed, end.intact_passed) == (4, 4, true)
  })
}

test "an old overload doesn't hide new trouble, though every result still fails for it"
    with scenarios {
  with_server(() => {
    _ = load("a", samples.overloaded_city())
    replies = messages(send("a", sweep()))
    order = lost_lines(replies)
    expect order[..3] == ["city", "town-2", "town-1"]
    expect order[3..].sorted() == ["mill-1", "mill-2"]
    expect results_of(replies)[1..].all(result => result.overloads[0].line == "city")
    expect replies.last() is some(:verdict(end))
      and end.verdict is :insecure
      and (end.checked, end.failed, end.intact_passed) == (5, 5, false)
  })
}

test "a new overload and a worsened one go by how much each adds" with scenarios {
  with_server(() => {
    for (town_mw, expected) in [
      (120, "town town city city city"),
      (80, "city city city town town"),
    ] {
      _ = load(
        "a",
        samples.spokes(
          [("city", 300), ("town", grid.Mw(town_mw))],
          [("city-1", 20), ("city-2", 20), ("city-3", 20), ("town-1", 60), ("town-2", 60)],
        ),
      )

      order = lost_lines(messages(send("a", sweep())))
      expect order.map(name => name.cut('-').0).join(" ") == expected
    }
  })
}

test "a sweep may list its failures, and checks a repeated one once" with scenarios {
  with_server(() => {
    _ = load("a", valley())
    replies = messages(send("a", `{"type":"sweep","lines":["dam-town","dam-town"]}`))
    [:started(started), :checked(finding), :verdict(end)] = replies else panic("wrong replies")
    expect started.listed == 1
    expect finding.result.lost == "dam-town" and end.verdict is :secure and end.checked == 1
  })
}

test "the last of many listed failures can make a sweep insecure" with scenarios {
  with_server(() => {
    var network = samples.chain(41, 100)
    network.lines.push(samples.line("39-0"))  // This leaves station 40 on a spur of a ring.
    _ = load("a", network)
    listed: List<Name> = network.lines[..40].map(line => line.name)
    replies = messages(send("a", sweep(listed)))
    expect listed.all(name => results_of(replies).count(result => result.lost == name) == 1)
    expect replies.last() is some(:verdict(end))
      and end.verdict is :insecure
      and (end.checked, end.failed) == (40, 1)
  })
}

test "a sweep of nothing, or of a misspelled line, is refused and never called secure"
    with scenarios {
  with_server(() => {
    expect send("a", sweep()) == no_snapshot
    _ = load("a", triangle())
    expect send("a", `{"type":"sweep","lines":[]}`)
      == refusal("empty_sweep", "a sweep needs at least one line")
    expect send("a", `{"type":"sweep","lines":["dam-mill","dam-twon"]}`)
      == refusal("unknown_line", "no line is named dam-twon")
  })
}
