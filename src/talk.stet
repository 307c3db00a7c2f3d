// Handles one console's connection.
import json
import net
import shared_state
import tasks
import server/listener
import ./grid
import ./protocol { CloseReason, Closing, Loaded, Message, Refusal, Request }
import ./state { Shared }

const max_request_size = 1 << 20

pub const options: listener.Options = listener.Options {
  max_connections: 100,
  idle_timeout: 1h,  // A trainee may study one answer for a long time.
  read_timeout: 60s,
  request_read_timeout: 60s,
  shutdown_timeout: 4s,
  files_per_connection: 0,
  memory_per_connection: 2 * max_request_size,
  limits: tasks.Limits { cpu: :per_slice(10s), memory: 32 * max_request_size },
}

pub fn handle_connection(edit connection: listener.Connection) {
  loop {
    connection.mark_idle()
    line = connection.read_line(max_request_size)
    if line.trim().is_empty() { continue }
    request = json.decode_strict<Request>(line) catch e {
      // The client may be speaking some other protocol, so nothing more that it says is trusted.
      if e.cause is :not_json { return connection.send(goodbye(:not_json)) }
      connection.send(Message.error(Refusal { code: :bad_request, message: "{e}" }).line())
      continue
    }

    connection.send(handle_request(request).line())
  }
}

fn handle_request(request: Request) -> Message {
  match request {
    :snapshot(description) => {
      built = Frozen.of(grid.build(description)) catch flaw {
        return :error(protocol.bad_network(flaw))
      }

      :loaded(Loaded { snapshot: shared_state.change(Shared, (state, _) => state.load(built)) })
    }
  }
}

fn goodbye(reason: CloseReason) -> Text { Message.closing(Closing { reason }).line() }

// The listener calls this whenever a connection ends, unless handle_connection returned normally.
pub fn send_goodbye(socket: net.Conn, end: listener.EndReason) {
  reason: CloseReason = match end {
    :full => :full
    :idle => :idle
    :too_long => :too_long
    :draining => :shutdown
    :stopped(_) | :closed | :aborted => return
  }

  _ = Net.write(socket, goodbye(reason))
}
