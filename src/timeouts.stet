// How long a console may keep the server waiting, and what keeps each limit.
//
// The console                        Limit             Kept by
// has sent nothing yet               max_idle          the listener, in wait_for_first_input
// is partway through a request       max_request_time  the listener, in a read
// is so far behind that a write      max_stall         the listener, in that write
//   has to wait
// has a study running, and isn't     none
//   that far behind
// has no study running, but hasn't   max_stall         Backlog, in wait_while_idle or
//   received all that was written                        wait_until_received
// has no study running, and has      max_idle          wait_while_idle
//   received everything
//
// The listener can't keep the last two. Its write timeout holds only while a write is waiting, and
// it can't tell an idle console from one that's waiting for results.
import net
import tasks
import server/listener

pub const max_idle = 1h  // A trainee may study one answer for a long time.
pub const max_request_time = 60s

// How long a console that's behind may be seen to read nothing. The system shows its reading only
// in large steps, so slow reading can look like none.
pub const max_stall = 1h

// During this wait, the listener may time a silent console out or give its seat away. From then on,
// the idle hour is wait_while_idle's to keep.
pub fn wait_for_first_input(edit connection: listener.Connection) {
  connection.mark_idle()
  _ = connection.peek(1)
  connection.idle_timeout = forever
}

// Returns once there's input or a message. Time that's spent catching up doesn't count as idle.
pub fn wait_while_idle(
  edit connection: listener.Connection,
  posted: tasks.Notify,
  has_messages: concurrent nonblocking fn() -> Bool,
) {
  var backlog = Backlog(connection.socket)
  while backlog.next_pause() is some(pause) {
    if connection.wait_for_input_or(posted, pause, has_messages) is not :timed_out { break }
  }

  if connection.wait_for_input_or(posted, max_idle, has_messages) is :timed_out {
    fail listener.EndReason.idle
  }
}

// Returns once all that was written has reached the console's system, or a shutdown has begun. If
// the socket were closed sooner, our own system would keep trying for only a few minutes.
pub fn wait_until_received(socket: net.ConnId) {
  var backlog = Backlog(socket)
  while backlog.next_pause() is some(pause) {
    if listener.is_draining() or tasks.sleep(pause) is not :woke { return }
  }
}

// Watches what has been written to a console, but has yet to reach its system. Nothing wakes a task
// when that shrinks, so it has to be polled.
type Backlog {
  socket: net.ConnId,
  size: Int? = none,  // at the last look
  last_progress: MonotonicTime,
}

fn Backlog.new(socket: net.ConnId) -> Backlog {
  Backlog { socket, last_progress: Clock.monotonic() }
}

// Returns how long to wait before looking again, or none if there's no backlog. It fails if the
// console has stalled or gone.
fn Backlog.next_pause(edit self) -> Duration? {
  size = Net.unacked_bytes(@socket)
  if size == 0 { return none }
  if @size is some(before) and size < before { @last_progress = Clock.monotonic() }
  @size = size

  stall = Clock.monotonic() - @last_progress
  if stall >= max_stall or Net.peek(@socket) is :broken { fail listener.EndReason.aborted }

  // A console that's keeping up needs only a round trip, so the first pauses are short.
  min(stall + 10ms, 1s)
}
