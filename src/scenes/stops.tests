// Stopping a sweep.
import tasks
import server/scenarios { wait }
import /src/main { with_server }
import /src/plan { Figures, Plan }
import /src/protocol { Message }
import /src/samples { results_of, triangle, verdicts_of, weak_ring }
import ./helpers/consoles {
  Reader, answer_to, load, receive, send, send_and_close, start_unread_sweep,
}
import ./helpers/wire {
  generating, messages, refusal, snapshot, stop, sweep, unknown_study, what_if,
}

// ---- Stops that are accepted

test "a stop is answered with the sweep's verdict, after the results on their way" with scenarios {
  with_server(() => {
    var console = start_unread_sweep()
    console.send(stop(1))
    text = console.receive()
    sent = results_of(messages(text)).size
    expect 0 < sent < 100
      and text.ends_with(
        `{"type":"verdict","study":1,"snapshot":1,"verdict":"insecure",`
          + "\"checked\":{sent},\"failed\":{sent},"
          + `"intact_passed":false,"stopped":true}`
      )
  })
}

test "a sweep of the largest network is stopped after its first result, planned or not"
    with scenarios {
  set_time_limit(120s)
  plan = each(none, Plan { stations: [Figures { name: "s250", demand_mw: 440 }] })
  with_server(() => {
    _ = load("instructor", samples.twin_ring())
    var console = Reader()
    (study, first) = console.begin_sweep(sweep(plan: plan))
    if plan is none {
      expect first.overloads.map(each => each.flow_mw.abs()) == [179.640719]
    }

    console.send(stop(study))
    heard = console.until_notice()
    sent = 1 + results_of(heard).size
    expect sent < 1000
      and heard.last() is some(:verdict(end))
      and end == protocol.Conclusion {
        study,
        snapshot: 1,
        planned: plan.map(_ => true),
        verdict: :insecure,
        checked: sent,
        failed: sent,
        intact_passed: plan is none,
        stopped: true,
      }
  })
}

test "a stop frees one of a console's eight places, and the other seven sweeps go on as they were"
    with scenarios {
  set_time_limit(120s)
  with_server(() => {
    _ = load("instructor", samples.twin_ring())
    alone = results_of(send_and_close(sweep()))
    var console = Reader(), heard = List<Message>()
    for _ in 0..9 {
      console.send(sweep())
      heard.append(console.until_notice())
    }

    expect heard.last() is some(:error(error)) and error.code is :too_many_sweeps
    while results_of(heard, 5).is_empty() { heard.push(console.next() else panic("no result")) }
    console.send(stop(5))
    heard.append(console.until_notice())
    expect heard.last() is some(:verdict(end)) and end.study == 5 and end.stopped == true
    console.send(sweep())
    heard.append(console.until_notice())
    expect heard.last() is some(:started(_))

    console.close_sending_side()
    heard.append(console.rest())
    expect verdicts_of(heard, 5) is [end] and end.checked == results_of(heard, 5).size
    for study in [2, 3, 4, 6, 7, 8, 9] {
      expect results_of(heard, study) == alone
      expect verdicts_of(heard, study) is [end]
        and (end.checked, end.failed, end.stopped) == (1000, 1000, none)
    }
  })
}

test "a stop doesn't wait for the worker, even if its sweep's network has yet to be solved"
    with scenarios {
  with_server(pace: :slow, () => {
    _ = load("a", weak_ring())
    _ = send("b", what_if("dam-town"))  // This keeps the worker busy.
    for (request, verdict, intact_passed) in [
      (sweep(), "incomplete", true),
      (sweep(plan: generating("town", 46)), "incomplete", true),
      (sweep(plan: generating("mill", 90)), "insecure", false),
    ] {
      [:started(started)] = messages(send("a", request)) else panic("it wasn't started")
      expect send("a", stop(started.study)).ends_with(
        "\"verdict\":\"{verdict}\",\"checked\":0,\"failed\":0,"
          + "\"intact_passed\":{intact_passed},\"stopped\":true}"
      )
    }

    wait(30m)
    expect messages(receive("b")) is [:answer(_)] and receive("a") == ""
  })
}

test "stops that race their sweeps, each other and a snapshot get one reply, and a true one"
    with scenarios {
  with_server(() => {
    _ = load("instructor", triangle())
    plans = [none, generating("town", 10), generating("mill", 400)]
    replies = simulate(only: [], () => tasks.map_index(4, i => {
      plan = plans.get(i) else return send_and_close(snapshot(triangle()))

      // Each console tries every number, and only one of those can be its own.
      send_and_close([sweep(plan: plan), stop(1), stop(2), stop(3)].join("\n"))
    }))

    for at, heard in replies[..3] {
      :started(started) = heard[0] else panic("it wasn't started")
      story = heard.filter(each => each is not :error(_))
      refusals = heard.count(each => each is :error(error) and error.code is :unknown_study)
      results = results_of(heard, started.study)
      expect story.size == results.size + 2
      if story.last() is some(:verdict(end)) {
        expect (end.checked, end.failed) == (results.size, results.count(each => not each.passed))
        expect end.intact_passed == (at != 2)
          and refusals == if end.stopped is none { 3 } else { 2 }
        expect (end.verdict is :secure) == (at != 2 and results.size == 3)
      } else {
        expect story.last() is some(:superseded(_)) and refusals == 3
      }
    }
  })
}

// ---- Stops that are refused

test "another console can't stop my sweep, and I hear nothing of its attempt" with scenarios {
  set_time_limit(120s)
  with_server(() => {
    _ = load("instructor", samples.twin_ring())
    var console = Reader()
    (study, _) = console.begin_sweep(sweep())
    expect send("b", stop(study)) == unknown_study
    expect console.until_notice() is [.., :verdict(end)]
      and (end.checked, end.stopped) == (1000, none)
  })
}

test "a stopped sweep can't be stopped again, and isn't superseded" with scenarios {
  set_time_limit(120s)
  with_server(() => {
    _ = load("instructor", samples.twin_ring())
    var console = Reader()
    (study, _) = console.begin_sweep(sweep())
    console.send("{stop(study)}\n{stop(study)}")
    expect console.until_notice() is [.., :verdict(end)] and end.stopped == true
    expect console.until_notice() is [:error(error)] and error.code is :unknown_study
    _ = load("instructor", triangle())
    console.close_sending_side()
    expect console.rest().is_empty()
  })
}

test "only a running sweep can be stopped" with scenarios {
  with_server(() => {
    expect send("a", stop(1)) == unknown_study
    _ = load("a", triangle())
    finished = send("a", sweep())
    expect finished.contains("verdict") and not finished.contains("stopped")
    expect answer_to(what_if("dam-town")).study == 2
    for study in -1..=3 { expect send("a", stop(study)) == unknown_study }

    var console = start_unread_sweep()
    _ = load("b", triangle())
    expect messages(console.receive()).last() is some(:superseded(notice)) and notice.study == 3
    console.send(stop(3))
    expect console.receive() == unknown_study
  })
}

// ---- The study's number

test "a stop needs a whole number, and has no other fields" with scenarios {
  with_server(() => {
    for fields in ["", `,"study":1.5`, `,"study":"1"`, `,"study":null`, `,"study":1,"plan":{}`] {
      expect messages(send("a", `{"type":"stop"` + fields + "}")) is [:error(error)]
        and error.code is :bad_request
    }
  })
}

test "a study's number goes by its exact value, however it's spelled" with scenarios {
  with_server(() => {
    var console = start_unread_sweep()
    console.send(stop(each("1.0", "1e0", "10e-1", "0.1E+1")))
    expect messages(console.receive()).last() is some(:verdict(end)) and end.stopped == true

    long = "9".repeat(1_000_000)
    for whole in ["-0", "18446744073709551617", "1.5e30", "-1e400", long, "1e{long}"] {
      expect send("a", stop(whole)) == unknown_study
    }

    for fraction in ["0.5", "1.00000000000000000001", "1e-400", "{long}.5", "1e-{long}"] {
      expect send("a", stop(fraction)) == refusal("bad_request", `"study": must be a whole number`)
    }
  })
}
