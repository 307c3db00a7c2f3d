// What each kind of console hears when the server is shut down.
import tasks
import server/scenarios { checkpoint, send_sigterm, wait }
import /src/main { with_server }
import /src/protocol { Message }
import /src/samples { congested_ring, triangle, valley }
import ./helpers/consoles { Reader, load, receive, send_and_close, start_unread_sweep }
import ./helpers/wire { sweep, what_if }

test "a shutdown doesn't wait for an idle console" with scenarios {
  with_server(() => {
    if each(true, false) { _ = load("a", triangle()) } else { expect receive("a") == "" }
    since = checkpoint()
    send_sigterm()
    expect since.exit_codes() == [0]
    expect checkpoint().at - since.at < 1000
    expect receive("a") == `{"type":"closing","reason":"shutdown"}`
  })
}

test "whatever a console is waiting for, a shutdown ends with a notice and no verdict"
    with scenarios {
  with_server(pace: :slow, () => {
    _ = load("instructor", valley())
    var console = Reader()
    console.send(sweep())
    wait(1s)
    console.socket.add(each("", "{sweep()}\n", "{what_if("dam-town")}\n"))
    is_half_closed = each(true, false)
    if is_half_closed { console.close_sending_side() }
    wait(each(1s, 15m, 25m), jumps: 10)
    if not is_half_closed { console.socket.add(each("", `{"type":`)) }
    send_sigterm()
    var heard = console.rest()
    expect heard.pop() is some(:closing(closing)) and closing.reason is :shutdown
    expect heard.all(earlier => earlier is :started(_) | :checked(_) | :answer(_))
  })
}

test "a console whose what-if is waiting is sent nothing but the notice, not even a space"
    with scenarios {
  with_server(pace: :slow, () => {
    _ = load("instructor", valley())
    var console = Reader()
    console.send(what_if("dam-town"))
    wait(5m)
    send_sigterm()
    expect console.receive() == `{"type":"closing","reason":"shutdown"}`
  })
}

test "a console that's hearing its sweep out is told of a shutdown" with scenarios {
  with_server(pace: :slow, () => {
    _ = load("instructor", valley())
    var console = Reader()
    console.send(sweep())
    console.close_sending_side()
    wait(15m)
    send_sigterm()
    expect console.rest() is [:started(_), :checked(_), :closing(closing)]
      and closing.reason is :shutdown
  })
}

test "a console that's catching up on a finished sweep is told of a shutdown" with scenarios {
  with_server(() => {
    var console = start_unread_sweep(8), heard = List<Message>()
    tasks.all(() => {
      _ = tasks.sleep(500ms)
      heard = console.rest()
    }, send_sigterm)

    expect heard is [.., :verdict(_), :closing(closing)] and closing.reason is :shutdown
  })
}

test "a shutdown lets a slow reader have the results on their way, and then the notice"
    with scenarios {
  with_server(() => {
    _ = load("instructor", congested_ring(300))
    var console = Reader(), last: Message? = none
    console.send(sweep())
    if each(true, false) { console.close_sending_side() }
    wait(1s)
    tasks.all(() => {
      while console.next_unless_reset() is some(message) {
        last = message
        _ = tasks.sleep(50ms)
      }
    }, send_sigterm)

    expect last is some(:closing(closing)) and closing.reason is :shutdown
  })
}

test "a console that has stopped reading holds up no other's sweep, and no shutdown"
    with scenarios {
  with_server(() => {
    console = start_unread_sweep(each(8, 100), is_half_closed: each(true, false))
    wait(30m)
    expect send_and_close(sweep()) is [.., :verdict(end)] and end.checked == 100
    since = checkpoint()
    send_sigterm()
    expect since.exit_codes() == [0] and checkpoint().at - since.at <= 4000
    Net.close(console.socket)
  })
}
