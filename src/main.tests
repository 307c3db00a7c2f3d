// These tests run the real main on a simulated network and clock, so a wait takes no time and a
// race can be repeated.
import shared_state
import tasks
import server/scenarios { checkpoint, send_sigterm, wait }
import ./outage
import ./protocol { Message }
import ./samples { congested_ring, results_of, triangle, valley }
import ./scenes/helpers/consoles {
  Reader, exchange, has_free_seat, load, receive, send, send_and_close, start_unread_sweep,
}
import ./scenes/helpers/wire {
  Batch, RequestKind, messages, no_snapshot, requests_answered, snapshot, stop, sweep, what_if,
}

pub const server_port = 8090

// Work takes no time in a scene, but the slow worker takes ten minutes over each job.
pub type Pace = instant | slow

// Plays a scene against a fresh server. Unless it's given seats or a pace, that's main itself.
pub fn with_server(seats: Int? = none, pace: Pace = :instant, scene: fn()) {
  if seats is none and pace is :instant {
    scenarios.run(main, settings: ["--listen", "127.0.0.1:{server_port}"], scene)
  } else {
    scenarios.run(() => serve_room(seats, pace), scene)
  }
}

// What main does, with the same listener.
fn serve_room(seats: Int?, pace: Pace) -> u8 {
  with Shared = state.new() {
    has_listened = listener.serve(
      "127.0.0.1",
      server_port,
      listener.Options { ..talk.options, max_connections: seats else talk.options.max_connections },
      _ => {},
      connection => talk.handle_connection(edit connection),
      talk.send_goodbye,
      background: () => if pace is :slow { work_slowly() } else { worker.run() },
    )
    if has_listened { 0 } else { 1 }
  }
}

fn work_slowly() {
  tasks.workers(
    max_tasks: 1,
    () => state.job_ready.wait_for_item(() => shared_state.read(Shared, room => room.next_job())),
    job => if tasks.sleep(10m) is :woke {
      :check(grid, lost) = job.task else panic("these scenes have no planned sweeps")
      outcome = outage.check(grid, lost)
      shared_state.change(Shared, (room, tx) => room.finish_job(edit tx, job.study, outcome))
    },
  )
}

test "a console may be silent for an hour" with scenarios {
  with_server(() => {
    if each(true, false) { _ = load("a", triangle()) } else { expect receive("a") == "" }
    wait(59m)
    expect receive("a") == ""
    wait(2m)
    expect receive("a") == `{"type":"closing","reason":"idle"}`
  })
}

test "a request has a minute to arrive, even if it keeps trickling in" with scenarios {
  with_server(() => {
    _ = load("a", triangle())
    expect exchange("a", `{"type":`) == ""
    wait(50s)
    expect exchange("a", " ") == ""
    wait(15s)
    expect receive("a") == `{"type":"closing","reason":"idle"}`
  })
}

test "the room holds 100 consoles, and a seat is free again once one leaves" with scenarios {
  with_server(() => {
    for i in 0..100 { expect send("console-{i}", sweep()) == no_snapshot }
    expect send("late", sweep()) == `{"type":"closing","reason":"full"}`
    scenarios.close("console-0")
    wait(1s)
    expect send("later", sweep()) == no_snapshot
  })
}

test "in a full room, a console that has never sent a request gives up its seat" with scenarios {
  with_server(() => {
    expect receive("silent") == ""
    _ = load("console-0", triangle())
    for i in 1..99 { _ = send("console-{i}", what_if("dam-town")) }
    wait(10s)
    expect messages(send("late", what_if("dam-town"))) is [:answer(_)]
    expect receive("silent") == `{"type":"closing","reason":"full"}`
  })
}

test "a shutdown doesn't wait for an idle console" with scenarios {
  with_server(() => {
    if each(true, false) { _ = load("a", triangle()) } else { expect receive("a") == "" }
    since = checkpoint()
    send_sigterm()
    expect since.exit_codes() == [0]
    expect checkpoint().at - since.at < 1000
    expect receive("a") == `{"type":"closing","reason":"shutdown"}`
  })
}

test "a console that stops reading loses nothing for an hour, and then gets no verdict"
    with scenarios {
  with_server(() => {
    var console = start_unread_sweep()
    pause = each(1h - 5s, 1h + 5s)
    wait(pause)
    if pause < 1h {
      text = console.receive()
      expect results_of(messages(text)).size == 100 and text.contains("verdict")
    } else {
      // This fails if the connection is still open.
      var heard = List<Message>()
      tasks.limit_waits(1s, () => {
        while console.next_unless_reset() is some(message) { heard.push(message) }
      })

      expect heard.all(message => message is not :verdict(_))
    }
  })
}

test "a console that's behind with its reading can still send a large snapshot" with scenarios {
  with_server(() => {
    var console = start_unread_sweep()
    console.send(snapshot(triangle()).pad_end(each(100_000, 1 << 20)))
    expect messages(console.receive()) is [.., :superseded(_), :loaded(_)]
  })
}

test "a console may write 1 MiB of any requests before it reads, and each gets its reply" (
  batch: Batch,
  is_behind: Bool,
) with scenarios {
  set_time_limit(120s)
  with_server(() => {
    var console = if is_behind { start_unread_sweep() } else { Reader() }
    if not is_behind { console.send_and_skip_reply(snapshot(congested_ring())) }
    requests = batch.map(kind => kind.request(congested_ring()))
    size = (1 << 20) / batch.size - 1
    console.send(requests.map(request => request.pad_end(size)).join("\n"))
    heard = messages(console.receive())
    expect requests_answered(heard) == (if is_behind { [RequestKind.sweep] + batch } else { batch })
  })
}

test "the server carries on when a console leaves in the middle of a sweep" with scenarios {
  with_server(() => {
    console = start_unread_sweep()
    Net.close(console.socket)
    expect load("b", triangle()) == 2
    expect messages(send("b", sweep())).last() is some(:verdict(end)) and end.verdict is :secure
  })
}

test "a console that stops its sweep may take an hour to read the verdict, and no longer"
    with scenarios {
  with_server(() => {
    var network = samples.twin_ring()
    network.stations[250].demand_mw = 440
    _ = load("a", network)
    var console = Reader()
    console.send(sweep())
    wait(1s)
    console.send(stop(1))
    pause = each(75s, 59m, 61m)
    wait(pause)
    if pause > 1h {
      expect console.rest() fails _
      return
    }

    expect console.next() is some(:started(_))
    heard = console.until_notice()
    sent = results_of(heard).size
    expect heard.last() is some(:verdict(end))
      and end.verdict is :insecure
      and (end.checked, end.failed, end.intact_passed, end.stopped) == (sent, sent, false, true)
  })
}

// Of what a scene's console hasn't read, its own system holds this much, and the server's the rest.
const receive_buffer_size = 32 << 10

type Few = Int where 1 <= it <= 20
type Minutes = Int where 0 <= it <= 59

// A scene's waiting write sees no reading until there's room for its whole message.
type Kilobytes = Int where 6 <= it <= 20
type Reads = List<(Minutes, Kilobytes)> where 1 <= it.size <= 4

test "a console that's seen to read every hour is kept until it has been handed everything" (
  lines: Few,
  reads: Reads,
  is_half_closed: Bool,
) with scenarios {
  set_time_limit(120s)
  with_server(seats: 1, () => {
    console = start_unread_sweep(lines, is_half_closed)
    var received = List<u8>(), size_when_let_go: Size? = none
    for (minutes, kilobytes) in reads {
      wait(1m * minutes, jumps: 4)
      if size_when_let_go is none and has_free_seat() { size_when_let_go = received.size }
      _ = Net.read_some(console.socket, edit received, kilobytes << 10)
    }

    console.close_sending_side()
    while console.socket.next() is some(more) { received.extend(more) }
    story = received.utf8_lossy().trim().trim_suffix(`{"type":"closing","reason":"idle"}`)
    heard = messages(story)
    expect heard is [:started(_), .., :verdict(_)] and results_of(heard).size == lines

    // A real system gives up on what a closed socket has yet to deliver, though a scene's doesn't.
    expect story.size - (size_when_let_go else story.size) <= receive_buffer_size
  })
}

test "however little it's behind, a console that reads nothing is dropped after an hour"
    with scenarios {
  with_server(seats: 1, () => {
    var console = start_unread_sweep(each(8, 100), is_half_closed: each(true, false))
    wait(59m)
    expect not has_free_seat()
    wait(2m)
    expect has_free_seat()
    expect console.rest() fails _
  })
}

test "a console's idle hour begins only once it has caught up" with scenarios {
  with_server(() => {
    var console = start_unread_sweep(each(8, 100))
    console.send(each("", what_if("0-1"), stop(0)))
    wait(50m)
    var heard = List<Message>()
    while heard.last() is not some(:verdict(_)) { heard = console.until_notice() }
    caught_up_at = Clock.monotonic()
    expect console.rest() is [.., :closing(closing)] and closing.reason is :idle
    expect 1h - 1s <= Clock.monotonic() - caught_up_at <= 1h + 5s
  })
}

test "a request that arrives in two parts isn't timed out while its console is behind"
    with scenarios {
  with_server(() => {
    _ = load("instructor", congested_ring())
    var console = Reader()
    request = what_if("0-1")
    console.socket.add("{sweep()}\n{request[..10]}")
    wait(1s)
    console.send(request[10..].pad_end(each(0, 500_000)))
    wait(50m)
    console.close_sending_side()
    heard = console.rest()
    expect requests_answered(heard) == [:sweep, :what_if] and heard.last() is some(:verdict(_))
  })
}

test "a console that's catching up on a finished sweep is told of a shutdown" with scenarios {
  with_server(() => {
    var console = start_unread_sweep(8), heard = List<Message>()
    tasks.all(() => {
      _ = tasks.sleep(500ms)
      heard = console.rest()
    }, send_sigterm)

    expect heard is [.., :verdict(_), :closing(closing)] and closing.reason is :shutdown
  })
}

test "a console that has stopped reading holds up no other's sweep, and no shutdown"
    with scenarios {
  with_server(() => {
    console = start_unread_sweep(each(8, 100), is_half_closed: each(true, false))
    wait(30m)
    expect send_and_close(sweep()) is [.., :verdict(end)] and end.checked == 100
    since = checkpoint()
    send_sigterm()
    expect since.exit_codes() == [0] and checkpoint().at - since.at <= 4000
    Net.close(console.socket)
  })
}

test "a console that listens to its sweeps for over an hour gets their verdicts" with scenarios {
  with_server(pace: :slow, () => {
    _ = load("a", valley())
    for _ in 0..2 { _ = send("a", sweep()) }
    wait(2h)
    heard = messages(receive("a"))
    expect results_of(heard).size == 10 and heard.last() is some(:verdict(_))
  })
}

type Move = sweep | ask | listen | be_superseded
type Moves = List<Move> where it.size <= 5

test "a console is idle only once it has been owed nothing for an hour" (moves: Moves)
    with scenarios {
  set_time_limit(120s)
  with_server(pace: :slow, () => {
    _ = load("a", valley())
    var owed = 0, quiet = 0s, turn = 0
    loop {
      move = moves.get(turn) else :listen
      turn += 1
      if move is :be_superseded { _ = load("instructor", valley()) }
      if move is :sweep | :ask { owed += 1 }
      early = exchange("a", match move {
        :sweep => "{sweep()}\n"
        :ask => "{what_if("dam-town")}\n"
        :listen | :be_superseded => ""
      })

      wait(13m, jumps: 4)
      heard = messages(early + receive("a"))
      quiet = if owed > 0 { 0s } else { quiet + 13m }
      owed -= heard.count(message => message is :answer(_) | :verdict(_) | :superseded(_))
      if heard.last() is some(:closing(closing)) {
        // The hour began at some time in the turn before the quiet ones.
        expect closing.reason is :idle and owed == 0 and quiet + 13m >= 1h
        break
      }

      expect quiet < 1h and turn < 50
    }
  })
}

type Parting = sweep | ask | load | close_sending_side | listen(tenths_of_seconds: u8)
type Partings = List<Parting> where it.size <= 5

test "whatever a console was doing, its seat is free within five seconds of its close" (
  moves: Partings,
  has_read_everything: Bool,
) with scenarios {
  set_time_limit(120s)
  with_server(seats: 1, pace: :slow, () => {
    var console = Reader(), can_send = true, received = List<u8>()
    console.send_and_skip_reply(snapshot(valley()))
    for move in moves {
      match move {
        :sweep if can_send => console.send_and_skip_reply(sweep())
        :ask if can_send => console.send_and_skip_reply(what_if("dam-town"))
        :load if can_send => console.send_and_skip_reply(snapshot(valley()))
        :listen(tenths) => wait(100ms * Int(tenths))
        else => {
          console.close_sending_side()
          can_send = false
        }
      }
    }

    // Closing with something unread resets the connection, which is easier to notice.
    if has_read_everything { _ = Net.read_some(console.socket, edit received, 1 << 20) }
    Net.close(console.socket)
    wait(5s)
    expect has_free_seat()
  })
}

test "a console that closes during its what-if is gone five seconds after the answer"
    with scenarios {
  with_server(seats: 1, pace: :slow, () => {
    var console = Reader()
    for _ in 0..2 {
      console.send_and_skip_reply(snapshot(valley()))
      console.send_and_skip_reply(sweep())
    }

    console.send(what_if("dam-town"))
    Net.close(console.socket)

    // The what-if waits for the superseded sweep's job, so nothing is sent before the answer.
    for _ in 0..2 { wait(10m) }
    wait(4s)
    expect has_free_seat()
  })
}

test "a console that closes while it's behind is gone within five seconds" with scenarios {
  with_server(seats: 1, () => {
    console = start_unread_sweep(each(8, 100), is_half_closed: each(true, false))
    wait(5m)
    Net.close(console.socket)
    wait(5s)
    expect has_free_seat()
  })
}

test "a console that waits long for each result after closing its sending side gets only JSON lines"
    with scenarios {
  with_server(pace: :slow, () => {
    _ = load("instructor", triangle())
    var received = List<u8>()
    console = Reader()
    console.send(sweep())
    console.close_sending_side()
    while console.socket.next() is some(more) { received.extend(more) }
    expect received.ends_with("}\n")
    expect messages(received.utf8_lossy())
      is [:started(_), :checked(_), :checked(_), :checked(_), :verdict(_)]
  })
}

test "a console that's hearing its sweep out is told of a shutdown" with scenarios {
  with_server(pace: :slow, () => {
    _ = load("instructor", valley())
    var console = Reader()
    console.send(sweep())
    console.close_sending_side()
    wait(15m)
    send_sigterm()
    expect console.rest() is [:started(_), :checked(_), :closing(closing)]
      and closing.reason is :shutdown
  })
}

test "whatever a console is waiting for, a shutdown ends with a notice and no verdict"
    with scenarios {
  with_server(pace: :slow, () => {
    _ = load("instructor", valley())
    var console = Reader()
    console.send(sweep())
    wait(1s)
    console.socket.add(each("", "{sweep()}\n", "{what_if("dam-town")}\n"))
    is_half_closed = each(true, false)
    if is_half_closed { console.close_sending_side() }
    wait(each(1s, 15m, 25m), jumps: 10)
    if not is_half_closed { console.socket.add(each("", `{"type":`)) }
    send_sigterm()
    var heard = console.rest()
    expect heard.pop() is some(:closing(closing)) and closing.reason is :shutdown
    expect heard.all(earlier => earlier is :started(_) | :checked(_) | :answer(_))
  })
}

test "a shutdown lets a slow reader have the results on their way, and then the notice"
    with scenarios {
  with_server(() => {
    _ = load("instructor", congested_ring(300))
    var console = Reader(), last: Message? = none
    console.send(sweep())
    if each(true, false) { console.close_sending_side() }
    wait(1s)
    tasks.all(() => {
      while console.next_unless_reset() is some(message) {
        last = message
        _ = tasks.sleep(50ms)
      }
    }, send_sigterm)

    expect last is some(:closing(closing)) and closing.reason is :shutdown
  })
}
