// What the scripts share: the built server, and a console that talks to it.
import exec
import json
import net
import settings
import streams
import unix

pub const sweep_all = `{"type":"sweep"}`

// Starts a fresh server from the path in PROGRAM, on the port in PORT, and stops it afterwards.
pub fn with_server<E>(trial: fn(net.Port) fails E) {
  program = Env.get("PROGRAM") else panic("PROGRAM isn't set")
  port = settings.port("PORT") else panic("PORT isn't set")
  command = exec.any_program(program, ["--listen", "127.0.0.1:{port}"])
  :started(server) = exec.start(command, exec.Start { output: :pipe, error: :inherit })
    else panic("the server didn't start")
  if Exec.stream(server, :output)?.next() is none { panic("the server didn't start") }

  trial(port)

  // On Windows, :term is a kill.
  stopped = exec.stop(server, :term, 10s)
  if stopped is not :exited(0) and Process.system() is not :windows {
    panic("the server didn't stop cleanly")
  }
}

pub type Client {
  socket: net.Conn,
  lines: streams.LineReader,
  pub readonly results: List<Text> = [],  // every `checked` that it has read
  is_half_closed: Bool = false,
}

pub fn Client.new(port: net.Port) -> Client {
  Client {
    socket: net.connect("127.0.0.1", port),
    lines: streams.LineReader.new_fail_fast(1 << 20),
  }
}

// Returns a new console, once it has loaded this snapshot.
pub fn connect_and_load(port: net.Port, snapshot: Str) -> Client {
  var client = Client(port)
  client.send(snapshot)
  _ = client.receive("loaded")
  client
}

pub fn Client.send(self, request: Str) { @send_without_newline("{request}\n") }

pub fn Client.send_without_newline(self, text: Str) { @socket.add(text) }

pub fn Client.close_sending_side(edit self) {
  Net.shutdown(@socket)
  @is_half_closed = true
}

pub fn Client.close(self) { Net.close(@socket) }

// Returns the next message that isn't one of a sweep's results, which has to be of this type.
pub fn Client.receive(edit self, kind: Str) -> Text {
  loop {
    message = @next_message(kind)
    if is_result(message) { continue }
    if json.parse(message).at("type").text() == kind { return message }
    reject(message, kind)
  }
}

// Like `receive`, for a message that has to have this text in it.
pub fn Client.receive_with(edit self, kind: Str, text: Str) {
  message = @receive(kind)
  if not message.contains(text) { reject(message, text) }
}

// Reads one message, which has to be one of a sweep's results.
pub fn Client.receive_result(edit self) {
  message = @next_message("a result")
  if not is_result(message) { reject(message, "a result") }
}

// The server has to close the connection without sending another byte.
pub fn Client.receive_end(edit self) {
  if @socket.next_line(edit @lines, allow_unfinished_line: true) {
    reject(@lines.line().utf8_lossy(), "the end of the connection")
  }
}

fn Client.next_message(edit self, wanted: Str) -> Text {
  if not @socket.next_line(edit @lines) {
    panic("wanted {wanted}, but the server closed the connection")
  }

  received = @lines.line().utf8_lossy()
  message = received.trim_start()
  if message != received and not @is_half_closed { panic("an open connection was sent spaces") }
  if is_result(message) { @results.push(message) }
  message
}

fn is_result(message: Str) -> Bool { message.starts_with(`{"type":"checked"`) }

fn reject(message: Str, wanted: Str) {
  panic("wanted {wanted}, but got {message.first_bytes(200)}")
}
