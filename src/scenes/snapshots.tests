// Loading a snapshot, and what that does to the studies that are under way.
import json
import tasks
import server/scenarios
import /src/grid { Description, Station }
import /src/main { with_server }
import /src/plan { Plan }
import /src/protocol
import /src/samples { congested_ring, triangle }
import ./helpers/consoles { answer_to, load, send, start_unread_sweep }
import ./helpers/wire { generating, messages, refusal, snapshot, sweep, what_if }

// ---- Loading

test "a snapshot is answered with the intact network's flows and the tolerance" with scenarios {
  with_server(() => {
    request = `{"type":"snapshot","slack":"a",`
      + `"stations":[{"name":"a","generation_mw":5},{"name":"b","demand_mw":7.5}],`
      + `"lines":[{"name":"L","from":"b","to":"a","reactance":1e-2,"limit_mw":7}]}`
    loads = `[{"line":"L","flow_mw":-7.500000,"limit_mw":7.000000}]`
    expect send("a", request)
      == `{"type":"loaded","snapshot":1,"tolerance_mw":0.001000,`
        + `"result":{"passed":false,"overloads":`
        + loads
        + `,"slack_mw":2.500000,"flows":`
        + loads
        + "}}"
  })
}

test "a lone station is a network, which can be planned for but not swept" with scenarios {
  with_server(() => {
    dam = Station { name: "dam", generation_mw: 7, demand_mw: 10 }
    expect send("a", snapshot(Description { slack: "dam", stations: [dam], lines: [] }))
      == `{"type":"loaded","snapshot":1,"tolerance_mw":0.001000,`
        + `"result":{"passed":true,"overloads":[],"slack_mw":3.000000,"flows":[]}}`
    expect send("a", sweep()) == refusal("empty_sweep", "a sweep needs at least one line")
    answer = answer_to(what_if(plan: generating("dam", 12)))
    expect answer.result.passed and answer.result.slack_mw == -2
  })
}

test "a network that's already split is refused" with scenarios {
  with_server(() => {
    expect send("a", snapshot(Description { ..triangle(), lines: [samples.line("dam-mill")] }))
      == refusal("bad_network", "station town has no route to the slack station")
  })
}

test "each flaw in a network is named, and leaves the last snapshot in place" with scenarios {
  with_server(() => {
    _ = load("a", triangle())
    good = snapshot(triangle(80))
    for (bad, message) in [
      (good.replace(`"name":"mill"`, `"name":"dam"`), "two stations are named dam"),
      (good.replace("dam-mill", "dam-town"), "two lines are named dam-town"),
      (
        good.replace(`"to":"mill"`, `"to":"dam"`),
        "line dam-mill has the same station at both ends",
      ),
      (snapshot(samples.chain(501, 1)), "a network has at most 500 stations and 1000 lines"),
    ] {
      expect send("a", bad) == refusal("bad_network", message)
    }

    expect messages(send("a", what_if("dam-town"))) is [:answer(answer)]
      and answer.snapshot == 1
      and answer.result.passed
  })
}

test "names and numbers are accepted up to their limits, and no further" with scenarios {
  with_server(() => {
    good = snapshot(triangle())
    (name, reactance, limit) = (`"name":"dam-mill"`, `"reactance":1`, `"limit_mw":100.000000`)
    for (field, last_good, first_bad) in [
      (name, json.quote("x"), json.quote("")),
      (name, json.quote("x".repeat(64)), json.quote("x".repeat(65))),
      (reactance, "0.000001", "0.00000099"),
      (reactance, "1000000", "1000000.1"),
      (limit, "0", "-0.000001"),
      (limit, "0.000001", "0.0000001"),
      (limit, "1000000", "1000000.000001"),
    ] {
      key = field.cut(':').0
      expect messages(send("a", good.replace(field, "{key}:{last_good}"))) is [:loaded(_)]
      expect messages(send("a", good.replace(field, "{key}:{first_bad}"))) is [:error(error)]
        and error.code is :bad_request
    }
  })
}

test "consoles that load at once each get a different snapshot number, or are stale"
    with scenarios {
  with_server(() => {
    replies = simulate(only: [], () => tasks.map_index(3, i => {
      send("console-{i}", snapshot(triangle(grid.Mw(100 + i))))
    }))

    stale = refusal("stale_snapshot", "a newer snapshot has already been loaded")
    var loads = List<protocol.Loaded>()
    for reply in replies.filter(each => each != stale) {
      [:loaded(loaded)] = messages(reply) else panic("it wasn't loaded")
      loads.push(loaded)
    }

    expect loads.map(each => each.snapshot).sorted() == List.filled_by(loads.size, i => i + 1)
    newest = loads.max_by(each => each.snapshot) else panic("even the newest was stale")
    answer = answer_to(what_if(plan: Plan {}))
    expect answer.snapshot == newest.snapshot and answer.result == newest.result
  })
}

// ---- Superseding

test "another console's snapshot supersedes a sweep, but one that's refused doesn't"
    with scenarios {
  with_server(() => {
    var console = start_unread_sweep()
    slack = each("dam", "moon")
    _ = send("b", snapshot(Description { ..triangle(), slack }))
    text = console.receive()
    is_superseded = text.ends_with(`{"type":"superseded","study":1,"snapshot":1,"by_snapshot":2}`)
    expect is_superseded == (slack == "dam") and text.contains("verdict") != is_superseded
  })
}

test "even the same network supersedes a sweep, after the results that came before it"
    with scenarios {
  with_server(() => {
    var console = start_unread_sweep()
    _ = load("b", congested_ring())
    var heard = messages(console.receive())
    expect heard.pop() is some(:superseded(notice)) and notice.by_snapshot == 2
    expect heard.size > 1
      and heard[1..].all(each => each is :checked(finding) and finding.snapshot == 1)
  })
}

test "studies that race a snapshot end once, with the truth about their own network"
    with scenarios {
  with_server(() => {
    _ = load("instructor", triangle(100))
    requests = [sweep(), what_if("dam-town"), snapshot(triangle(80)), sweep()]
    replies = simulate(only: [], () => tasks.map_index(4, i => send("console-{i}", requests[i])))
    for reply in replies {
      var heard = messages(reply)
      match heard.pop() {
        some(:loaded(loaded)) => expect loaded.snapshot == 2
        some(:answer(answer)) => expect answer.result.passed == (answer.snapshot == 1)
        some(:verdict(end)) =>
          expect heard.size == 4 and (end.verdict is :secure) == (end.snapshot == 1)
        some(:superseded(notice)) => expect notice.snapshot == 1 and notice.by_snapshot == 2
        else => panic("a request wasn't finished")
      }

      expect heard.all(earlier => earlier is :started(_) | :checked(_))
    }
  })
}
