// Reads one console's requests, and sends it its messages. Replies go through its outbox along with
// its studies' results, so it hears of things in the order that they happened.
import json
import net
import shared_state
import tasks
import server/listener
import ./protocol { CloseReason, Closing, Message, Request }
import ./refusals { Refusal }
import ./requests { handle_request, refuse }
import ./state { Shared, State, posted_to }
import ./study { ConsoleId }
import ./timeouts

const max_request_size = 1 << 20
const max_read_ahead = max_request_size + "\r\n".size

// It takes two probes to find that a console has gone, and its seat has to be free in five seconds.
const probe_interval = 1s

pub const options: listener.Options = listener.Options {
  max_connections: 100,
  idle_timeout: timeouts.max_idle,
  read_timeout: timeouts.max_request_time,
  request_read_timeout: timeouts.max_request_time,
  write_timeout: timeouts.max_stall,
  shutdown_timeout: 4s,
  files_per_connection: 0,
  memory_per_connection: 2 * max_request_size,
  // At worst, ranking a snapshot's lines is as much work as a whole sweep.
  limits: tasks.Limits { cpu: :per_slice(60s), memory: 32 * max_request_size },
}

// However the connection ends, even in a panic, its Seat is dropped, and that ends its studies.
unique type Seat { console: ConsoleId } cleanup leave(console)

fn leave(console: ConsoleId) {
  claim any State.leave(_, left) returned _ { left == console }

  shared_state.change(Shared, (state, _) => state.leave(console))
}

pub fn handle_connection(edit connection: listener.Connection) {
  seat = Seat { console: shared_state.change(Shared, (state, _) => state.join()) }
  console = seat.console
  serve_requests(edit connection, console) catch :closed { hear_out(edit connection, console) }
}

// The console may have closed only its sending side. If it has gone, a send will fail, so it's
// probed while there's nothing to tell.
fn hear_out(edit connection: listener.Connection, console: ConsoleId) {
  while has_studies(console) {
    // It's usually a read that notices a shutdown, and there are no more of those.
    if listener.is_draining() { fail listener.EndReason.draining }
    deliver_next(edit connection, console, probe_after: probe_interval)
  }

  deliver(edit connection, console)
  Net.shutdown(connection.socket)
  timeouts.wait_until_received(connection.socket)
}

fn serve_requests(edit connection: listener.Connection, console: ConsoleId) {
  timeouts.wait_for_first_input(edit connection)
  loop {
    line = next_line(edit connection, console)
    if line.trim().is_empty() { continue }
    request = json.decode_strict<Request>(line) catch e {
      // The client may be speaking some other protocol, so nothing more that it says is trusted.
      if e.cause is :not_json { return connection.send(goodbye(:not_json)) }
      refuse(console, refusals.bad_request(e))
      continue
    }

    handle_request(console, request) catch Refusal(refusal) { refuse(console, refusal) }

    // A what-if is answered before the next request is read, so no console can fill the queue.
    // This mustn't wait for an empty outbox, which a sweep can refill faster than a console reads.
    while shared_state.read(Shared, state => state.is_asking(console)) {
      deliver_next(edit connection, console)
    }
  }
}

// Sends messages as they come, until the console has ended a line or closed its sending side.
fn next_line(edit connection: listener.Connection, console: ConsoleId) -> List<u8> {
  loop {
    deliver(edit connection, console)
    if not has_studies(console) {
      timeouts.wait_while_idle(edit connection, posted_to(console), () => has_messages(console))
    }

    line = connection.read_line_or(
      max_request_size,
      posted_to(console),
      () => has_messages(console),
    ) catch :closed {
      return unterminated_line(edit connection)
    }

    if line is some(whole) { return whole }
  }
}

// Reads what came between the last newline and the close, just as if a newline had followed.
fn unterminated_line(edit connection: listener.Connection) -> List<u8> {
  // This fails with :closed if there's nothing left, or if the listener has refused a browser.
  rest = connection.read_some(max_read_ahead)
  line = rest.strip_suffix("\r") else rest
  if line.size > max_request_size { fail listener.EndReason.too_long }
  line
}

fn has_studies(console: ConsoleId) -> Bool {
  shared_state.read(Shared, state => state.has_studies(console))
}

fn has_messages(console: ConsoleId) -> Bool {
  shared_state.read(Shared, state => state.has_messages(console))
}

fn deliver(edit connection: listener.Connection, console: ConsoleId) {
  messages = shared_state.change(Shared, (state, tx) => state.take_messages(edit tx, console))

  // The console may not read until it has finished writing a request.
  for message in messages {
    connection.send_while_reading(message.line(), max_read_ahead)
  }

  connection.mark_idle()
}

// Waits for a message, and delivers it. If there's none within `probe_after`, this sends a space
// instead, which JSON allows ahead of the next message.
fn deliver_next(
  edit connection: listener.Connection,
  console: ConsoleId,
  probe_after: Duration = forever,
) {
  waited = connection.wait_for(posted_to(console), probe_after, () => has_messages(console))
  if waited is :timed_out { connection.send_while_reading(" ", max_read_ahead) }
  deliver(edit connection, console)
}

fn goodbye(reason: CloseReason) -> Text { Message.closing(Closing { reason }).line() }

// The listener calls this whenever a connection ends, unless handle_connection returned normally.
pub fn send_goodbye(socket: net.Conn, end: listener.EndReason) {
  reason: CloseReason = match end {
    :full => :full
    :idle => :idle
    :too_long => :too_long
    :draining => :shutdown
    :stopped(_) | :closed | :aborted => return
  }

  _ = Net.write(socket, goodbye(reason))
}
