// What-ifs with no plan, and how they overtake sweeps.
import server/scenarios { wait }
import /src/grid { Name }
import /src/main { with_server }
import /src/samples { congested_ring, results_of, triangle, valley }
import ./helpers/consoles { Reader, answer_to, load, send, start_unread_sweep }
import ./helpers/wire {
  Batch, flows, kind_answered, messages, no_snapshot, refusal, sweep, what_if,
}

// ---- Answers

test "a what-if is answered with every flow, the overloads and the stations cut off"
    with scenarios {
  with_server(() => {
    _ = load("instructor", valley(59))
    answer = answer_to(what_if("town-farm"))
    expect answer.snapshot == 1 and answer.result.lost == "town-farm" and not answer.result.passed
    expect answer.result.isolated?.stations == ["farm", "mine"]
    expect answer.result.overloads.map(each => each.line) == ["dam-town"]
    expect flows(answer.result) == [30, 30, 60, 0, 0]
  })
}

test "a what-if is answered even if it leaves the slack with a huge surplus" with scenarios {
  with_server(() => {
    var network = samples.spokes([("city", 6_000)], [("city", 7_000)])
    network.stations[0].generation_mw = 6_000
    _ = load("a", network)
    answer = answer_to(what_if("city"))
    expect not answer.result.passed and answer.result.slack_mw == -6_000
    expect answer.result.isolated is some(area)
      and area.stations == ["city"]
      and area.demand_mw == 6_000
  })
}

test "a what-if needs a snapshot, and a line of it" with scenarios {
  with_server(() => {
    expect send("a", what_if("dam-mill")) == no_snapshot
    _ = load("a", triangle())
    expect send("a", what_if("dam-moon")) == refusal("unknown_line", "no line is named dam-moon")
  })
}

test "a study is of the line with exactly that name" with scenarios {
  with_server(() => {
    names: List<Name> = ["l10", "al1", "L1", "l1 ", "l1", "l", "\u{e9}", "e\u{301}"]
    var network = samples.chain(names.size + 1, 100)
    for at, name in names { network.lines[at].name = name }
    _ = load("a", network)
    for at, name in names {
      answer = answer_to(what_if(name))
      [swept] = results_of(messages(send("a", sweep([name])))) else panic("not one result")
      for result in [answer.result, swept] {
        expect result.lost == name and result.isolated?.stations[0] == "{at + 1}"
      }
    }

    for name in ["l100", "a", "1", "L"] {
      unknown = refusal("unknown_line", "no line is named {name}")
      expect send("a", what_if(name)) == unknown and send("a", sweep(names + [name])) == unknown
    }
  })
}

// ---- Overtaking

test "a what-if overtakes the sweep of a console that's behind with its reading" with scenarios {
  with_server(() => {
    var console = start_unread_sweep()
    expect messages(send("b", what_if("0-1"))) is [:answer(_)]

    console.send(what_if("0-1"))
    console.close_sending_side()
    wait(1s)
    replies = console.rest()
    expect replies.find_where(reply => reply is :answer(_)) is some(at) and at < 20
    expect replies.size == 103 and replies.last() is some(:verdict(end)) and end.failed == 100
  })
}

// Reads more slowly than the server works, and returns how many results came before the reply.
fn results_before_reply(edit console: Reader, request: Str) -> Int {
  console.send(request)
  var results = 0
  loop {
    message = console.next() else panic("there was no reply")
    if kind_answered(message) is not none { return results }
    results += 1
    wait(10ms)
  }
}

test "a slow reader's second what-if overtakes its sweep, as its first did" with scenarios {
  with_server(() => {
    _ = load("instructor", congested_ring(300))
    var console = Reader()
    console.send_and_skip_reply(sweep())
    wait(1s)
    for _ in 0..2 {
      expect results_before_reply(edit console, what_if("0-1")) < 20
    }
  })
}

test "no request waits for a sweep, but only for the results that are already on their way" (
  batch: Batch,
  is_padded: Bool,
) with scenarios {
  set_time_limit(120s)
  with_server(() => {
    network = congested_ring(300)
    _ = load("instructor", network)
    var console = Reader(), is_sweeping = false
    for kind in batch {
      if not is_sweeping { console.send_and_skip_reply(sweep()) }
      is_sweeping = kind is not :snapshot
      wait(1s)
      request = kind.request(network).pad_end(if is_padded { 200_000 } else { 0 })
      expect results_before_reply(edit console, request) < 30
    }
  })
}
