// What the scripts share: the built server, and a console that talks to it.
import exec
import json
import net
import settings
import streams
import unix

pub const sweep_all = `{"type":"sweep"}`

// Starts a fresh server from the path in PROGRAM, on the port in PORT, and stops it afterwards.
pub fn with_server<E>(trial: fn(net.Port) fails E) {
  program = Env.get("PROGRAM") else panic("PROGRAM isn't set")
  port = settings.port("PORT") else panic("PORT isn't set")
  command = exec.any_program(program, ["--listen", "127.0.0.1:{port}"])
  :started(server) = exec.start(command, exec.Start { output: :pipe, error: :inherit })
    else panic("the server didn't start")
  if Exec.stream(server, :output)?.next() is none { panic("the server didn't start") }

  trial(port)

  // On Windows, :term is a kill.
  stopped = exec.stop(server, :term, 10s)
  if stopped is not :exited(0) and Process.system() is not :windows {
    panic("the server didn't stop cleanly")
  }
}

pub data Client {
  socket: net.Conn,
  lines: streams.LineReader,
  results: List<Text> = [],
  is_half_closed: Bool = false,
}

pub fn Client.new(port: net.Port) -> Client {
  Client {
    socket: net.connect("127.0.0.1", port),
    lines: streams.LineReader.new_fail_fast(1 << 20),
  }
}

pub fn Client.send(self, request: Str) { @socket.add("{request}\n") }

pub fn Client.close_sending_side(edit self) {
  Net.shutdown(@socket)
  @is_half_closed = true
}

// Returns the next message that isn't one of a sweep's results, which has to be of this type.
pub fn Client.receive(edit self, kind: Str) -> Text {
  while @socket.next_line(edit @lines) {
    received = @lines.line().utf8_lossy()
    line = received.trim_start()
    if line != received and not @is_half_closed { panic("an open connection was sent spaces") }
    if line.starts_with(`{"type":"checked"`) {
      @results.push(line)
      continue
    }

    if json.parse(line).at("type").text() == kind { return line }
    panic("wanted {kind}, but got {line.first_bytes(200)}")
  }

  panic("wanted {kind}, but the server closed the connection")
}

// Like `receive`, for a message that has to have this text in it.
pub fn Client.receive_with(edit self, kind: Str, text: Str) {
  message = @receive(kind)
  if not message.contains(text) { panic("wanted {text}, but got {message.first_bytes(200)}") }
}
