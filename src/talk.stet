// Reads one console's requests, and sends it its messages. Replies go through its outbox along with
// its studies' results, so it hears of things in the order that they happened.
import json
import net
import shared_state
import tasks
import server/listener
import ./protocol { CloseReason, Closing, Message, Request }
import ./refusals { Refusal }
import ./requests { handle_request, refuse }
import ./state { Shared, State, posted_to }
import ./study { ConsoleId }

const max_request_size = 1 << 20
const max_read_ahead = max_request_size + "\r\n".size
const max_idle = 1h  // A trainee may study one answer for a long time.

// The system shows a console's reading only in large steps, so slow reading can look like none.
const max_stall = 1h

// It takes two probes to find that a console has gone, and its seat has to be free in five seconds.
const probe_interval = 1s

pub const options: listener.Options = listener.Options {
  max_connections: 100,
  idle_timeout: max_idle,
  read_timeout: 60s,
  request_read_timeout: 60s,
  write_timeout: max_stall,
  shutdown_timeout: 4s,
  files_per_connection: 0,
  memory_per_connection: 2 * max_request_size,
  // At worst, ranking a snapshot's lines is as much work as a whole sweep.
  limits: tasks.Limits { cpu: :per_slice(60s), memory: 32 * max_request_size },
}

// However the connection ends, even in a panic, its Seat is dropped, and that ends its studies.
unique type Seat { console: ConsoleId } cleanup leave(console)

fn leave(console: ConsoleId) {
  claim any State.leave(_, left) returned _ { left == console }

  shared_state.change(Shared, (state, _) => state.leave(console))
}

pub fn handle_connection(edit connection: listener.Connection) {
  seat = Seat { console: shared_state.change(Shared, (state, _) => state.join()) }
  console = seat.console
  serve_requests(edit connection, console) catch :closed { hear_out(edit connection, console) }
}

// The console may have closed only its sending side. If it has gone, a send will fail. So while
// there's nothing to tell, it's probed with spaces, which JSON allows ahead of the next message.
fn hear_out(edit connection: listener.Connection, console: ConsoleId) {
  while has_studies(console) {
    // It's usually a read that notices a shutdown, and there are no more of those.
    if listener.is_draining() { fail listener.EndReason.draining }
    waited = connection.wait_for(posted_to(console), probe_interval, () => has_messages(console))
    if waited is :timed_out { connection.send_while_reading(" ", max_read_ahead) }
    deliver(edit connection, console)
  }

  deliver(edit connection, console)
  Net.shutdown(connection.socket)
  wait_until_received(connection.socket, pause => {
    not listener.is_draining() and tasks.sleep(pause) is :woke
  })
}

// Waits until all that was sent has reached the console's system, or `keep_waiting` returns false.
// Once a socket is closed, our own system would keep trying for only a few minutes.
fn wait_until_received(
  socket: net.Conn,
  keep_waiting: fn(Duration) -> Bool fails listener.EndReason,
) {
  var backlog = Net.unacked_bytes(socket), last_progress = Clock.monotonic()
  while backlog > 0 {
    stall = Clock.monotonic() - last_progress
    if stall >= max_stall or Net.peek(socket) is :broken { fail listener.EndReason.aborted }

    // A console that's keeping up needs only a round trip, so the first pauses are short.
    if not keep_waiting(min(stall + 10ms, 1s)) { return }
    left = Net.unacked_bytes(socket)
    if left < backlog { last_progress = Clock.monotonic() }
    backlog = left
  }
}

fn serve_requests(edit connection: listener.Connection, console: ConsoleId) {
  // During this first wait, the listener may time a silent console out or give its seat away. After
  // that it can't tell an idle console from one that's getting results, so wait_while_idle does.
  connection.mark_idle()
  _ = connection.peek(1)
  connection.idle_timeout = forever

  loop {
    line = next_line(edit connection, console)
    if line.trim().is_empty() { continue }
    request = json.decode_strict<Request>(line) catch e {
      // The client may be speaking some other protocol, so nothing more that it says is trusted.
      if e.cause is :not_json { return connection.send(goodbye(:not_json)) }
      refuse(console, refusals.bad_request(e))
      continue
    }

    handle_request(console, request) catch Refusal(refusal) { refuse(console, refusal) }

    // A what-if is answered before the next request is read, so no console can fill the queue.
    // This mustn't wait for an empty outbox, which a sweep can refill faster than a console reads.
    while shared_state.read(Shared, state => state.is_asking(console)) {
      deliver_next(edit connection, console)
    }
  }
}

// Sends messages as they come, until the console has ended a line or closed its sending side.
fn next_line(edit connection: listener.Connection, console: ConsoleId) -> List<u8> {
  loop {
    deliver(edit connection, console)
    if not has_studies(console) { wait_while_idle(edit connection, console) }
    line = connection.read_line_or(
      max_request_size,
      posted_to(console),
      () => has_messages(console),
    ) catch :closed {
      return unterminated_line(edit connection)
    }

    if line is some(whole) { return whole }
  }
}

// Returns once there's input or a message. Time that's spent catching up doesn't count as idle.
fn wait_while_idle(edit connection: listener.Connection, console: ConsoleId) {
  socket = connection.socket
  wait_until_received(socket, pause => stays_quiet(edit connection, console, pause))
  if stays_quiet(edit connection, console, max_idle) { fail listener.EndReason.idle }
}

fn stays_quiet(edit connection: listener.Connection, console: ConsoleId, time: Duration) -> Bool {
  connection.wait_for_input_or(posted_to(console), time, () => has_messages(console)) is :timed_out
}

// Reads what came between the last newline and the close, just as if a newline had followed.
fn unterminated_line(edit connection: listener.Connection) -> List<u8> {
  // This fails with :closed if there's nothing left, or if the listener has refused a browser.
  rest = connection.read_some(max_read_ahead)
  line = rest.strip_suffix("\r") else rest
  if line.size > max_request_size { fail listener.EndReason.too_long }
  line
}

fn has_studies(console: ConsoleId) -> Bool {
  shared_state.read(Shared, state => state.has_studies(console))
}

fn has_messages(console: ConsoleId) -> Bool {
  shared_state.read(Shared, state => state.has_messages(console))
}

fn deliver(edit connection: listener.Connection, console: ConsoleId) {
  messages = shared_state.change(Shared, (state, tx) => state.take_messages(edit tx, console))

  // The console may not read until it has finished writing a request.
  for message in messages {
    connection.send_while_reading(message.line(), max_read_ahead)
  }

  connection.mark_idle()
}

fn deliver_next(edit connection: listener.Connection, console: ConsoleId) {
  _ = connection.wait_for(posted_to(console), forever, () => has_messages(console))
  deliver(edit connection, console)
}

fn goodbye(reason: CloseReason) -> Text { Message.closing(Closing { reason }).line() }

// The listener calls this whenever a connection ends, unless handle_connection returned normally.
pub fn send_goodbye(socket: net.Conn, end: listener.EndReason) {
  reason: CloseReason = match end {
    :full => :full
    :idle => :idle
    :too_long => :too_long
    :draining => :shutdown
    :stopped(_) | :closed | :aborted => return
  }

  _ = Net.write(socket, goodbye(reason))
}
