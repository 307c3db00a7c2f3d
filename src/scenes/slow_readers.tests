// Consoles that fall behind with their reading.
import tasks
import server/scenarios { wait }
import /src/main { with_server }
import /src/protocol { Message }
import /src/samples { congested_ring, results_of, triangle }
import ./helpers/consoles { Reader, has_free_seat, load, start_unread_sweep }
import ./helpers/wire {
  Batch, RequestKind, messages, requests_answered, snapshot, stop, sweep, what_if,
}

// ---- Writing while behind

test "a console that's behind with its reading can still send a large snapshot" with scenarios {
  with_server(() => {
    var console = start_unread_sweep()
    console.send(snapshot(triangle()).pad_end(each(100_000, 1 << 20)))
    expect messages(console.receive()) is [.., :superseded(_), :loaded(_)]
  })
}

test "a console may write 1 MiB of any requests before it reads, and each gets its reply" (
  batch: Batch,
  is_behind: Bool,
) with scenarios {
  set_time_limit(120s)
  with_server(() => {
    var console = if is_behind { start_unread_sweep() } else { Reader() }
    if not is_behind { console.send_and_skip_reply(snapshot(congested_ring())) }
    requests = batch.map(kind => kind.request(congested_ring()))
    size = (1 << 20) / batch.size - 1
    console.send(requests.map(request => request.pad_end(size)).join("\n"))
    heard = messages(console.receive())
    expect requests_answered(heard) == (if is_behind { [RequestKind.sweep] + batch } else { batch })
  })
}

test "a request that arrives in two parts isn't timed out while its console is behind"
    with scenarios {
  with_server(() => {
    _ = load("instructor", congested_ring())
    var console = Reader()
    request = what_if("0-1")
    console.socket.add("{sweep()}\n{request[..10]}")
    wait(1s)
    console.send(request[10..].pad_end(each(0, 500_000)))
    wait(50m)
    console.close_sending_side()
    heard = console.rest()
    expect requests_answered(heard) == [:sweep, :what_if] and heard.last() is some(:verdict(_))
  })
}

// ---- The hour without reading

test "a console that stops reading loses nothing for an hour, and then gets no verdict"
    with scenarios {
  with_server(() => {
    var console = start_unread_sweep()
    pause = each(1h - 5s, 1h + 5s)
    wait(pause)
    if pause < 1h {
      text = console.receive()
      expect results_of(messages(text)).size == 100 and text.contains("verdict")
    } else {
      // This fails if the connection is still open.
      var heard = List<Message>()
      tasks.limit_waits(1s, () => {
        while console.next_unless_reset() is some(message) { heard.push(message) }
      })

      expect heard.all(message => message is not :verdict(_))
    }
  })
}

test "a console that stops its sweep may take an hour to read the verdict, and no longer"
    with scenarios {
  with_server(() => {
    var network = samples.twin_ring()
    network.stations[250].demand_mw = 440
    _ = load("a", network)
    var console = Reader()
    console.send(sweep())
    wait(1s)
    console.send(stop(1))
    pause = each(75s, 59m, 61m)
    wait(pause)
    if pause > 1h {
      expect console.rest() fails _
      return
    }

    expect console.next() is some(:started(_))
    heard = console.until_notice()
    sent = results_of(heard).size
    expect heard.last() is some(:verdict(end))
      and end.verdict is :insecure
      and (end.checked, end.failed, end.intact_passed, end.stopped) == (sent, sent, false, true)
  })
}

// Of what a scene's console hasn't read, its own system holds this much, and the server's the rest.
const receive_buffer_size = 32 << 10

type Few = Int where 1 <= it <= 20
type Minutes = Int where 0 <= it <= 59

// A scene's waiting write sees no reading until there's room for its whole message.
type Kilobytes = Int where 6 <= it <= 20
type Reads = List<(Minutes, Kilobytes)> where 1 <= it.size <= 4

test "a console that's seen to read every hour is kept until it has been handed everything" (
  lines: Few,
  reads: Reads,
  is_half_closed: Bool,
) with scenarios {
  set_time_limit(120s)
  with_server(seats: 1, () => {
    console = start_unread_sweep(lines, is_half_closed)
    var received = List<u8>(), size_when_let_go: Size? = none
    for (minutes, kilobytes) in reads {
      wait(1m * minutes, jumps: 4)
      if size_when_let_go is none and has_free_seat() { size_when_let_go = received.size }
      _ = Net.read_some(console.socket, edit received, kilobytes << 10)
    }

    console.close_sending_side()
    while console.socket.next() is some(more) { received.extend(more) }
    story = received.utf8_lossy().trim().trim_suffix(`{"type":"closing","reason":"idle"}`)
    heard = messages(story)
    expect heard is [:started(_), .., :verdict(_)] and results_of(heard).size == lines

    // A real system gives up on what a closed socket has yet to deliver, though a scene's doesn't.
    expect story.size - (size_when_let_go else story.size) <= receive_buffer_size
  })
}

test "however little it's behind, a console that reads nothing is dropped after an hour"
    with scenarios {
  with_server(seats: 1, () => {
    var console = start_unread_sweep(each(8, 100), is_half_closed: each(true, false))
    wait(59m)
    expect not has_free_seat()
    wait(2m)
    expect has_free_seat()
    expect console.rest() fails _
  })
}
