// Reading requests: their order, their form, and where each one ends.
import json
import server/scenarios { send_sigterm, wait, write_bytes }
import /src/main { with_server }
import /src/plan { Figures, Plan }
import /src/protocol
import /src/samples { congested_ring, results_of, triangle }
import ./helpers/consoles { Reader, answer_to, exchange, load, send, send_and_close }
import ./helpers/wire {
  Batch, RequestKind, flows, messages, refusal, requests_answered, snapshot, stop, sweep, what_if,
}

// ---- Order

test "requests that are sent together are answered in order" with scenarios {
  with_server(() => {
    requests = [
      snapshot(triangle(100)),
      what_if("dam-town"),
      snapshot(triangle(80)),
      what_if("dam-town"),
    ]
    expect messages(send("a", requests.join("\n")))
        is [:loaded(_), :answer(first), :loaded(_), :answer(second)]
      and first.result.passed
      and second.snapshot == 2
      and not second.result.passed
  })
}

test "a request that needs no work still waits for the what-if before it" with scenarios {
  with_server(() => {
    _ = load("a", triangle())
    requests = [what_if("dam-town"), what_if("dam-moon"), what_if("dam-mill"), sweep()]
    expect messages(send("a", requests.join("\n")))
      is [:answer(_), :error(_), :answer(_), :started(_), ..]
  })
}

test "a request that's half sent survives the results that arrive meanwhile" with scenarios {
  with_server(() => {
    _ = load("a", triangle())
    request = what_if("dam-town")
    expect messages(exchange("a", "{sweep()}\n{request[..10]}")).last() is some(:verdict(_))
    expect messages(send("a", request[10..])) is [:answer(answer)]
      and answer.result.lost == "dam-town"
  })
}

// ---- Form

test "a bad request or network is refused, and the console may try again" with scenarios {
  with_server(() => {
    good = snapshot(triangle())
    expect send("a", good.replace(`"slack":"dam"`, `"slack":"moon"`))
      == refusal("bad_network", "no station is named moon")

    for bad in [
      good.replace(`"reactance":1`, `"reactance":0`),
      good.replace(`"reactance":1`, `"reactance":"NaN"`),
      good.replace(`"demand_mw":90`, `"demand_mw":-90`),
      good.replace(`"demand_mw":90`, `"demand_mw":1000001`),
      good.replace("demand_mw", "demand"),
      good.replace("snapshot", "photo"),
    ] {
      expect messages(send("a", bad)) is [:error(error)] and error.code is :bad_request
    }

    expect send("a", " ") == ""
    expect load("a", triangle()) == 1
  })
}

test "JSON that isn't a request is refused, and a line may end in a carriage return"
    with scenarios {
  with_server(() => {
    _ = load("a", samples.pair())
    for bad in ["[]", "7", "null", `{}`, `{"type":"what_if","line":"east","line":"west"}`] {
      expect messages(send("a", bad)) is [:error(error)] and error.code is :bad_request
    }

    answer = answer_to(what_if("east") + "\r")
    expect answer.study == 1 and flows(answer.result) == [0, 90]
  })
}

test "a name's limit counts bytes, and it may have any character in it" with scenarios {
  with_server(() => {
    request = snapshot(samples.pair())
    longest = "\u{e9}".repeat(32)
    expect messages(send("a", request.replace("east", longest))) is [:loaded(_)]
    expect messages(send("a", request.replace("east", longest + "x"))) is [:error(error)]
      and error.code is :bad_request

    expect messages(send("a", request.replace("east", `a\"b\nc`))) is [:loaded(_)]
    answer = answer_to(what_if("a\"b\nc"))
    expect answer.result.lost == "a\"b\nc" and flows(answer.result) == [0, 90]
  })
}

test "a null line is refused, but a null plan or list of lines counts as left out" with scenarios {
  with_server(() => {
    _ = load("a", samples.pair())
    for bad in [`{"type":"what_if","line":null,"plan":{}}`, `{"type":"what_if","line":null}`] {
      expect messages(send("a", bad)) is [:error(error)] and error.code is :bad_request
    }

    intact = answer_to(`{"type":"what_if","plan":{}}`)
    expect intact.result.passed and intact.result.lost is none and flows(intact.result) == [45, 45]
    loss = answer_to(`{"type":"what_if","line":"east","plan":null}`)
    expect not loss.result.passed and loss.planned is none and flows(loss.result) == [0, 90]
    expect messages(send("a", `{"type":"sweep","lines":null}`)) is [:started(started), ..]
      and started.listed == 2
  })
}

// Each way to put null in place of this value or of any one inside it, with the path to the null.
fn with_one_null(tree: json.Tree) -> List<(Text, json.Tree)> {
  var ways: List<(Text, json.Tree)> = [("", :null)]
  if tree is :list(items) {
    for at, item in items {
      for (path, part) in with_one_null(item) {
        var changed = copy items
        changed[at] = part
        ways.push(("/{at}{path}", :list(changed)))
      }
    }
  } else if tree is :object(_) {
    for member in tree.root().entries() {
      for (path, part) in with_one_null(member.value.tree()) {
        var changed = copy tree
        _ = changed.put(member.name, part)
        ways.push(("/{member.name}{path}", changed))
      }
    }
  }

  ways
}

test "a null anywhere in any request is refused, except for a whole plan or a sweep's lines"
    with scenarios {
  plan = Plan {
    stations: [Figures { name: "town", generation_mw: 1, demand_mw: 2 }],
    open: ["west"],
  }

  request = json.parse(
    each(
      snapshot(samples.pair()),
      what_if("east"),
      what_if("east", plan),
      sweep(["east"], plan),
      stop(1),
    )
  )
  kind = request.at("type").text()
  with_server(() => {
    _ = load("a", samples.pair())
    for (path, changed) in with_one_null(request.tree()) {
      is_refused =
        messages(send("a", changed.json())) is [:error(error)] and error.code is :bad_request
      expect is_refused != ["what_if/plan", "sweep/plan", "sweep/lines"].has("{kind}{path}")
    }
  })
}

test "a line that isn't JSON closes the connection" with scenarios {
  with_server(() => {
    reply = write_bytes("a", "HELO there\n{snapshot(triangle())}\n", 1s)
    expect reply.bytes().trim() == `{"type":"closing","reason":"not_json"}`
    expect reply.is_closed()
  })
}

test "a request in the body of a web page's post is neither carried out nor answered"
    with scenarios {
  with_server(() => {
    expect send_and_close("POST / HTTP/1.1\r\nHost: a\r\n\r\n{snapshot(triangle())}").is_empty()
    expect load("b", triangle()) == 1
  })
}

// ---- The last request on a connection

test "a last what-if or sweep needs no newline" with scenarios {
  with_server(() => {
    _ = load("instructor", samples.overloaded_city())
    expect send_and_close(`{"type":"what_if","line":"mill-1"}`) is [:answer(answer)]
      and (answer.result.flows else []).any(each => each.line == "mill-2" and each.flow_mw == 10)

    heard = send_and_close(sweep())
    expect heard is [:started(_), _, _, _, _, _, :verdict(_)] and results_of(heard).size == 5
  })
}

test "a last request that's incomplete isn't JSON, and blanks get no reply" with scenarios {
  with_server(() => {
    _ = load("instructor", samples.overloaded_city())
    expect send_and_close(`{"type":"snapshot","slack":"da`) is [:closing(closing)]
      and closing.reason is :not_json
    expect send_and_close("  ").is_empty()
    expect messages(send("b", what_if("mill-1"))) is [:answer(answer)] and answer.snapshot == 1
  })
}

table Ending | text: Str {
  nothing    | ""
  newline    | "\n"
  half_crlf  | "\r"
  blanks     | "\n  "
}

test "every request before a close gets its one reply, however the last one ends" (
  batch: Batch,
  ending: Ending,
  is_behind: Bool,
  is_padded: Bool,
) with scenarios {
  set_time_limit(120s)
  with_server(() => {
    _ = load("instructor", congested_ring())
    var console = Reader()
    if is_behind { console.send(sweep()) }
    wait(1s)
    size = if is_padded { 150_000 } else { 0 }
    requests = batch.map(kind => kind.request(congested_ring()).pad_start(size))
    console.socket.add(requests.join("\n") + ending.text)
    console.close_sending_side()
    wait(1s)
    heard = console.rest()
    expect requests_answered(heard) == (if is_behind { [RequestKind.sweep] + batch } else { batch })
    expect heard.count(message => message is :started(_))
      == heard.count(message => message is :verdict(_) | :superseded(_))
  })
}

test "a last line has the same limit on its size as any other" with scenarios {
  with_server(() => {
    excess = each(-1, 0, 1, 2)
    heard = send_and_close(sweep().pad_end((1 << 20) + excess) + each("", "\r", "\n", "\r\n"))
    if excess > 0 {
      expect heard is [:closing(closing)] and closing.reason is :too_long
    } else {
      expect heard is [:error(error)] and error.code is :no_snapshot
    }
  })
}

test "a request that a timeout or a shutdown cuts short isn't carried out" with scenarios {
  with_server(() => {
    var console = Reader()
    console.socket.add(snapshot(triangle()))
    wait(1s)
    reason = each(protocol.CloseReason.idle, :shutdown)
    if reason is :idle { wait(2m) } else { send_sigterm() }
    expect console.rest() is [:closing(closing)] and closing.reason == reason
    if reason is :idle { expect load("b", triangle()) == 1 }
  })
}

test "a request that a reset cuts short isn't carried out" with scenarios {
  with_server(() => {
    console = Reader()
    console.socket.add(snapshot(triangle()))
    wait(1s)
    Net.reset_on_close(console.socket)
    Net.close(console.socket)
    wait(1s)
    expect load("b", triangle()) == 1
  })
}
