// Tries the built server, for what a simulation can't show: real sockets, the largest network, and
// studies that take real time. It's given the program's path in PROGRAM and a free port in PORT.
// Each `try_` function gets a fresh server, and loads the network that it needs.
import json
import net
import ./harness { Client, connect_and_load, sweep_all, with_server }
import ./known_flows { KnownNetwork, spare }
import ./networks { long_name }

fn what_if(line: Int) -> Text {
  json.object().put("type", "what_if").put("line", long_name(line)).finish()
}

// Each of 100 consoles starts all the sweeps that it may, and still gets an answer ahead of them.
fn try_full_room(port: net.Port) {
  var clients = List.filled_by(100, _ => Client(port))
  clients[0].send(networks.largest().pad_end(1 << 20))
  _ = clients[0].receive("loaded")
  for edit client in clients {
    for _ in 0..8 { client.send(sweep_all) }
    for _ in 0..8 { _ = client.receive("started") }
  }

  for at, client in clients { client.send(what_if(at)) }
  for edit client in clients { _ = client.receive("answer") }

  clients[0].send(networks.largest())
  for edit client in clients {
    for _ in 0..8 { _ = client.receive("superseded") }
  }

  _ = clients[0].receive("loaded")

  // Once they've left, a newcomer gets a seat, and finds their snapshot still there.
  for edit client in clients {
    client.close_sending_side()
    client.receive_end()
  }

  var newcomer = Client(port)
  newcomer.send(what_if(0))
  newcomer.receive_with("answer", `"snapshot":2,`)
}

// A console that has closed its sending side, as a pipe into netcat does, hears its sweep out.
fn try_whole_sweep(port: net.Port) {
  var client = connect_and_load(port, networks.largest())
  client.send(sweep_all)
  client.close_sending_side()
  _ = client.receive("started")
  client.receive_with("verdict", `"verdict":"secure","checked":1000,`)
}

// Nothing is left out, mixed up or out of order, at a size that the other tests don't reach.
fn try_known_flows(port: net.Port) {
  network = KnownNetwork()
  var client = Client(port)
  client.send(network.snapshot_request())
  loaded = client.receive("loaded")
  network.check_flows(loaded, none)
  for line in [spare, "l10", "l100", "l1000"] {
    client.send(json.object().put("type", "what_if").put("line", line).finish())
    network.check_flows(client.receive("answer"), line)
  }

  client.send(network.sweep_request())
  client.receive_with("started", `"listed":1000}`)
  client.receive_with("verdict", `"verdict":"insecure","checked":1000,"failed":1000,`)
  network.check_sweep(loaded, client.results)
  check_plans_beside_a_sweep(port, network, client.results)
}

fn without_labels(results: [Text]) -> List<Text> {
  results.map(line => Text(line.cut_text(`"result":`).1 else panic("there's no result")))
}

// One console's plans change nothing that another hears, and a snapshot ends them like any study.
// The caller has loaded `network`, and `alone` has the results of a sweep that ran by itself.
fn check_plans_beside_a_sweep(port: net.Port, network: KnownNetwork, alone: [Text]) {
  var sweeper = Client(port), planner = Client(port)
  sweeper.send(sweep_all)
  _ = sweeper.receive("started")
  planned = `{"type":"sweep","plan":{"stations":[{"name":"s7","demand_mw":900}],"open":["l2"]}}`
  planner.send(planned)
  planner.receive_with("started", `"listed":999}`)
  for _ in 0..20 {
    planner.send(`{"type":"what_if","plan":{"open":["` + spare + `"]}}`)
    network.check_spare_open(planner.receive("answer"))
  }

  _ = sweeper.receive("verdict")
  if without_labels(sweeper.results) != without_labels(alone) { panic("a plan changed a sweep") }

  _ = planner.receive("verdict")
  if planner.results.size != 999 { panic("the planned sweep left results out") }

  // The snapshot is sent once this sweep has given its first result.
  planner.send(planned)
  _ = planner.receive("started")
  planner.receive_result()
  sweeper.send(network.snapshot_request())
  _ = sweeper.receive("loaded")
  _ = planner.receive("superseded")
  planner.close_sending_side()
  planner.receive_end()
}

// A refusal is ready at once, but it has to wait for the answer to the what-if that came before it.
fn try_replies_in_order(port: net.Port) {
  var client = connect_and_load(port, networks.largest())
  client.send([what_if(0), what_if(1000), what_if(1)].join("\n"))
  for kind in ["answer", "error", "answer"] { _ = client.receive(kind) }
}

// Loads the network that takes longest, and returns how long a what-if may take beside it. Getting
// a planned sweep ready takes as long as this load, so a what-if that waited for one would be late.
fn load_slowest_snapshot(port: net.Port) -> Duration {
  start = Clock.monotonic()
  _ = connect_and_load(port, networks.largest(is_hard: true))
  (Clock.monotonic() - start) / 4
}

// It has figures for every station, and opens a line as often as a request has room for.
fn largest_planned_sweep() -> Text {
  stations = List.filled_by(500, i => `{"name":"` + long_name(i) + `","generation_mw":7}`)
  open = List.filled(14_900, json.quote(long_name(999)))
  `{"type":"sweep","plan":{"stations":[`
    + stations.join(",")
    + `],"open":[`
    + open.join(",")
    + "]}}"
}

// No what-if waits for planned sweeps to get ready.
fn try_what_ifs_beside_plans(port: net.Port) {
  time_limit = load_slowest_snapshot(port)
  request = largest_planned_sweep()
  var planners = List.filled_by(8, _ => Client(port)), asker = Client(port)
  for edit planner in planners {
    for _ in 0..8 { planner.send(request) }
    for _ in 0..8 { _ = planner.receive("started") }
  }

  ask_promptly(edit asker, time_limit)
  asker.send(networks.largest())
  for edit planner in planners {
    for _ in 0..8 { _ = planner.receive("superseded") }
  }
}

fn ask_promptly(edit client: Client, limit: Duration) {
  for line in 0..20 {
    start = Clock.monotonic()
    client.send(what_if(line))
    _ = client.receive("answer")
    if Clock.monotonic() - start > limit { panic("a what-if was held up") }
  }
}

// Returns the request that would stop the new sweep.
fn start_sweep(edit client: Client, request: Str) -> Text {
  client.send(request)
  study = json.parse(client.receive("started")).at("study").int()
  json.object().put("type", "stop").put("study", study).finish()
}

// None of these sweeps is ready, and most stops have a network to solve. No what-if waits for them.
fn try_what_ifs_beside_stops(port: net.Port) {
  time_limit = load_slowest_snapshot(port)
  var planners = List.filled_by(50, _ => Client(port)), asker = Client(port), stops = List<Text>()
  for edit planner in planners {
    stops.push(
      List.filled_by(8, _ => start_sweep(edit planner, `{"type":"sweep","plan":{}}`)).join("\n")
    )
  }

  for at, planner in planners { planner.send(stops[at]) }
  ask_promptly(edit asker, time_limit)
  wanted = `"verdict":"incomplete","checked":0,"failed":0,"intact_passed":true,"stopped":true}`
  for edit planner in planners {
    for _ in 0..8 { planner.receive_with("verdict", wanted) }
  }
}

// The verdict counts every result that was sent, and is the last word. The stop is of the largest
// size.
fn try_stop(port: net.Port) {
  var client = connect_and_load(port, networks.largest())
  stop = start_sweep(edit client, sweep_all)
  client.receive_result()
  client.send(stop.pad_end(1 << 20))
  verdict = client.receive("verdict")
  sent = client.results.size
  if not verdict.contains("\"verdict\":\"incomplete\",\"checked\":{sent},\"failed\":0,") {
    panic("wrong verdict after {sent} results: {verdict}")
  }

  client.close_sending_side()
  client.receive_end()
}

// A last request needs no newline, even at the largest size.
fn try_last_request(port: net.Port) {
  var client = connect_and_load(port, networks.largest())
  client.send_without_newline(what_if(0) + "\n" + what_if(1).pad_start(1 << 20))
  client.close_sending_side()
  for _ in 0..2 { _ = client.receive("answer") }
  client.receive_end()
}

fn try_long_request(port: net.Port) {
  var client = Client(port)
  client.send(sweep_all.pad_end((1 << 20) + 1))
  client.receive_with("closing", "too_long")
}

fn main() {
  with_server(try_full_room)
  with_server(try_whole_sweep)
  with_server(try_known_flows)
  with_server(try_replies_in_order)
  with_server(try_what_ifs_beside_plans)
  with_server(try_what_ifs_beside_stops)
  with_server(try_stop)
  with_server(try_last_request)
  with_server(try_long_request)
}
