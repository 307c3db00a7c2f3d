// A scene has two kinds of console. A named one reads after each write, so it never falls behind.
// A Reader reads only when it's told to, and can close its sending side.
import error
import json
import net
import streams
import tasks
import server/scenarios { wait, write_bytes }
import /src/grid { Description }
import /src/main { server_port }
import /src/protocol { Finding, Message }
import /src/report { Report }
import /src/samples { congested_ring }
import ./wire { kind_answered, messages, snapshot, stop, sweep, unknown_study }

// ---- Named consoles

// Sends text on the named connection, which stays open, and returns what arrives within a second.
pub fn exchange(console: Str, text: Str) -> Text {
  write_bytes(console, text, 1s).bytes().utf8_lossy()
}

pub fn send(console: Str, request: Str) -> Text { exchange(console, "{request}\n").trim() }

pub fn receive(console: Str) -> Text { exchange(console, "").trim() }

// Returns the new snapshot's number.
pub fn load(console: Str, description: Description) -> Int {
  [:loaded(loaded)] = messages(send(console, snapshot(description))) else panic("it wasn't loaded")
  loaded.snapshot
}

// The what-if is sent by the console named "a".
pub fn answer_to(request: Str) -> Finding {
  [:answer(answer)] = messages(send("a", request)) else panic("no answer")
  answer
}

// In a room with one seat, a newcomer can tell whether the server has let a console go.
pub fn has_free_seat() -> Bool {
  reply = send("newcomer", stop(0))
  scenarios.close("newcomer")
  reply == unknown_study
}

// ---- Readers

pub type Reader { pub socket: net.Conn, lines: streams.LineReader }

pub fn Reader.new() -> Reader {
  Reader {
    socket: net.connect("127.0.0.1", server_port),
    lines: streams.LineReader.new_fail_fast(1 << 20),
  }
}

pub fn Reader.send(self, request: Str) { @socket.add("{request}\n") }

pub fn Reader.close_sending_side(self) { Net.shutdown(@socket) }

// Sends a request, and passes over everything up to and including its reply.
pub fn Reader.send_and_skip_reply(edit self, request: Str) {
  @send(request)
  while kind_answered(@next() else panic("there was no reply")) is none {}
}

// Starts a sweep, and returns its number and its first result.
pub fn Reader.begin_sweep(edit self, request: Str) -> (Int, Report) {
  @send(request)
  some(:started(started)) = @next() else panic("it wasn't started")
  some(:checked(first)) = @next() else panic("there's no result")
  (started.study, first.result)
}

// Returns none once the server has closed the connection, and fails if it has reset it.
pub fn Reader.next(edit self) -> Message? {
  if @socket.next_line(edit @lines) { json.decode<Message>(@lines.line()) } else { none }
}

// Like `next`, but a reset ends the reading, as a close does.
pub fn Reader.next_unless_reset(edit self) -> Message? {
  @next() catch error.Error { cause: :gone, .. } { none }
}

// Reads up to and including the next message that isn't one of a sweep's results.
pub fn Reader.until_notice(edit self) -> List<Message> {
  var heard = List<Message>()
  while heard.last() is none | some(:checked(_)) {
    heard.push(@next() else panic("the connection was closed"))
  }

  heard
}

// Returns the lines that arrive within a second, as they were sent.
pub fn Reader.receive(edit self) -> Text {
  var lines = List<Text>()
  tasks.limit_waits(1s, () => {
    while @socket.next_line(edit @lines) { lines.push(@lines.line().utf8_lossy()) }
  }) catch error.Error { cause: :timed_out, .. } {}

  lines.join("\n")
}

// Reads until the server closes the connection.
pub fn Reader.rest(edit self) -> List<Message> {
  var heard = List<Message>()
  while @next() is some(message) { heard.push(message) }
  heard
}

// Returns all that a console hears, if it sends just this text, as a pipe into netcat does.
pub fn send_and_close(text: Str) -> List<Message> {
  var console = Reader()
  console.socket.add(text)
  console.close_sending_side()
  console.rest()
}

// Loads the congested ring, and sweeps that many of its 100 lines, or all of them, without reading.
// Each result is about 6 KB, so a long sweep is held up, and a short one finishes unread.
pub fn start_unread_sweep(lines: Size? = none, is_half_closed: Bool = false) -> Reader {
  network = congested_ring()
  var console = Reader()
  console.send_and_skip_reply(snapshot(network))
  console.send(sweep(lines.map(count => network.lines[..count].map(line => line.name))))
  if is_half_closed { console.close_sending_side() }
  wait(1s)
  console
}
