// Handles one console's connection.
import cores
import json
import net
import shared_state
import tasks
import server/listener
import ./outage
import ./protocol { CloseReason, Closing, Loaded, Message, Refusal, Request }
import ./report
import ./snapshot
import ./state { Shared }

const max_request_size = 1 << 20

pub const options: listener.Options = listener.Options {
  max_connections: 100,
  idle_timeout: 1h,  // A trainee may study one answer for a long time.
  read_timeout: 60s,
  request_read_timeout: 60s,
  shutdown_timeout: 4s,
  files_per_connection: 0,
  memory_per_connection: 2 * max_request_size,
  limits: tasks.Limits { cpu: :per_slice(10s), memory: 32 * max_request_size },
}

pub fn handle_connection(edit connection: listener.Connection) {
  loop {
    connection.mark_idle()
    line = connection.read_line(max_request_size)
    if line.trim().is_empty() { continue }
    request = json.decode_strict<Request>(line) catch e {
      // The client may be speaking some other protocol, so nothing more that it says is trusted.
      if e.cause is :not_json { return connection.send(goodbye(:not_json)) }
      connection.send(Message.error(Refusal { code: :bad_request, message: "{e}" }).line())
      continue
    }

    connection.send(handle_request(request).line())
  }
}

fn handle_request(request: Request) -> Message {
  match request {
    :snapshot(description) => {
      // This gives none only if the connection's task is canceled, as it is in a shutdown.
      prepared = (cores.compute(() => snapshot.prepare(description)) catch flaw {
        return :error(protocol.bad_network(flaw))
      }) else fail listener.EndReason.draining

      :loaded(Loaded {
        snapshot: shared_state.change(Shared, (state, _) => state.load(prepared)),
        tolerance_mw: outage.tolerance_mw,
        result: report.full(prepared.intact),
      })
    }
  }
}

fn goodbye(reason: CloseReason) -> Text { Message.closing(Closing { reason }).line() }

// The listener calls this whenever a connection ends, unless handle_connection returned normally.
pub fn send_goodbye(socket: net.Conn, end: listener.EndReason) {
  reason: CloseReason = match end {
    :full => :full
    :idle => :idle
    :too_long => :too_long
    :draining => :shutdown
    :stopped(_) | :closed | :aborted => return
  }

  _ = Net.write(socket, goodbye(reason))
}
