// Who gets a seat in the room, and when it's free again.
import server/scenarios { wait }
import /src/main { with_server }
import /src/protocol { Message }
import /src/samples { results_of, triangle, valley }
import ./helpers/consoles {
  Reader, exchange, has_free_seat, load, receive, send, start_unread_sweep,
}
import ./helpers/wire { messages, no_snapshot, snapshot, stop, sweep, what_if }

// ---- A full room

test "the room holds 100 consoles, and a seat is free again once one leaves" with scenarios {
  with_server(() => {
    for i in 0..100 { expect send("console-{i}", sweep()) == no_snapshot }
    expect send("late", sweep()) == `{"type":"closing","reason":"full"}`
    scenarios.close("console-0")
    wait(1s)
    expect send("later", sweep()) == no_snapshot
  })
}

test "in a full room, a console that has never sent a request gives up its seat" with scenarios {
  with_server(() => {
    expect receive("silent") == ""
    _ = load("console-0", triangle())
    for i in 1..99 { _ = send("console-{i}", what_if("dam-town")) }
    wait(10s)
    expect messages(send("late", what_if("dam-town"))) is [:answer(_)]
    expect receive("silent") == `{"type":"closing","reason":"full"}`
  })
}

// ---- Idle consoles

test "a console may be silent for an hour" with scenarios {
  with_server(() => {
    if each(true, false) { _ = load("a", triangle()) } else { expect receive("a") == "" }
    wait(59m)
    expect receive("a") == ""
    wait(2m)
    expect receive("a") == `{"type":"closing","reason":"idle"}`
  })
}

test "a request has a minute to arrive, even if it keeps trickling in" with scenarios {
  with_server(() => {
    _ = load("a", triangle())
    expect exchange("a", `{"type":`) == ""
    wait(50s)
    expect exchange("a", " ") == ""
    wait(15s)
    expect receive("a") == `{"type":"closing","reason":"idle"}`
  })
}

test "a console's idle hour begins only once it has caught up" with scenarios {
  with_server(() => {
    var console = start_unread_sweep(each(8, 100))
    console.send(each("", what_if("0-1"), stop(0)))
    wait(50m)
    var heard = List<Message>()
    while heard.last() is not some(:verdict(_)) { heard = console.until_notice() }
    caught_up_at = Clock.monotonic()
    expect console.rest() is [.., :closing(closing)] and closing.reason is :idle
    expect 1h - 1s <= Clock.monotonic() - caught_up_at <= 1h + 5s
  })
}

test "a console that listens to its sweeps for over an hour gets their verdicts" with scenarios {
  with_server(pace: :slow, () => {
    _ = load("a", valley())
    for _ in 0..2 { _ = send("a", sweep()) }
    wait(2h)
    heard = messages(receive("a"))
    expect results_of(heard).size == 10 and heard.last() is some(:verdict(_))
  })
}

type Move = sweep | ask | listen | be_superseded
type Moves = List<Move> where it.size <= 5

test "a console is idle only once it has been owed nothing for an hour" (moves: Moves)
    with scenarios {
  set_time_limit(120s)
  with_server(pace: :slow, () => {
    _ = load("a", valley())
    var owed = 0, quiet = 0s, turn = 0
    loop {
      move = moves.get(turn) else :listen
      turn += 1
      if move is :be_superseded { _ = load("instructor", valley()) }
      if move is :sweep | :ask { owed += 1 }
      early = exchange("a", match move {
        :sweep => "{sweep()}\n"
        :ask => "{what_if("dam-town")}\n"
        :listen | :be_superseded => ""
      })

      wait(13m, jumps: 4)
      heard = messages(early + receive("a"))
      quiet = if owed > 0 { 0s } else { quiet + 13m }
      owed -= heard.count(message => message is :answer(_) | :verdict(_) | :superseded(_))
      if heard.last() is some(:closing(closing)) {
        // The hour began at some time in the turn before the quiet ones.
        expect closing.reason is :idle and owed == 0 and quiet + 13m >= 1h
        break
      }

      expect quiet < 1h and turn < 50
    }
  })
}

// ---- Consoles that close

test "the server carries on when a console leaves in the middle of a sweep" with scenarios {
  with_server(() => {
    console = start_unread_sweep()
    Net.close(console.socket)
    expect load("b", triangle()) == 2
    expect messages(send("b", sweep())).last() is some(:verdict(end)) and end.verdict is :secure
  })
}

type Parting = sweep | ask | load | close_sending_side | listen(tenths_of_seconds: u8)
type Partings = List<Parting> where it.size <= 5

test "whatever a console was doing, its seat is free within five seconds of its close" (
  moves: Partings,
  has_read_everything: Bool,
) with scenarios {
  set_time_limit(120s)
  with_server(seats: 1, pace: :slow, () => {
    var console = Reader(), can_send = true, received = List<u8>()
    console.send_and_skip_reply(snapshot(valley()))
    for move in moves {
      match move {
        :sweep if can_send => console.send_and_skip_reply(sweep())
        :ask if can_send => console.send_and_skip_reply(what_if("dam-town"))
        :load if can_send => console.send_and_skip_reply(snapshot(valley()))
        :listen(tenths) => wait(100ms * Int(tenths))
        else => {
          console.close_sending_side()
          can_send = false
        }
      }
    }

    // Closing with something unread resets the connection, which is easier to notice.
    if has_read_everything { _ = Net.read_some(console.socket, edit received, 1 << 20) }
    Net.close(console.socket)
    wait(5s)
    expect has_free_seat()
  })
}

test "a console that closes during its what-if is gone five seconds after the answer"
    with scenarios {
  with_server(seats: 1, pace: :slow, () => {
    var console = Reader()
    for _ in 0..2 {
      console.send_and_skip_reply(snapshot(valley()))
      console.send_and_skip_reply(sweep())
    }

    console.send(what_if("dam-town"))
    Net.close(console.socket)

    // The what-if waits for the superseded sweep's job, so nothing is sent before the answer.
    for _ in 0..2 { wait(10m) }
    wait(4s)
    expect has_free_seat()
  })
}

test "a console that closes while it's behind is gone within five seconds" with scenarios {
  with_server(seats: 1, () => {
    console = start_unread_sweep(each(8, 100), is_half_closed: each(true, false))
    wait(5m)
    Net.close(console.socket)
    wait(5s)
    expect has_free_seat()
  })
}

test "a console that waits long for each result after closing its sending side gets only JSON lines"
    with scenarios {
  with_server(pace: :slow, () => {
    _ = load("instructor", triangle())
    var received = List<u8>()
    console = Reader()
    console.send(sweep())
    console.close_sending_side()
    while console.socket.next() is some(more) { received.extend(more) }
    expect received.ends_with("}\n")
    expect messages(received.utf8_lossy())
      is [:started(_), :checked(_), :checked(_), :checked(_), :verdict(_)]
  })
}
