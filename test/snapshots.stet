// Races snapshots in the built server, since loading takes no time in a simulation.
import net
import tasks
import ./harness { Client, sweep_all, with_server }
import ./networks

const stale = `"code":"stale_snapshot"`

// Returns a console whose snapshot has been read, and will take seconds more to load.
fn begin_slow_load(port: net.Port) -> Client {
  client = Client(port)
  client.send(networks.mesh(is_hard: true))
  _ = tasks.sleep(500ms)
  client
}

fn try_overtaken_snapshot(port: net.Port) {
  var first = begin_slow_load(port), second = Client(port)
  second.send(networks.pair())
  second.receive_with("loaded", `"snapshot":1,`)
  first.receive_with("error", stale)
  check_pair_is_current(edit first)
  check_pair_is_current(edit second)

  first.send(networks.mesh(is_hard: true))
  first.receive_with("loaded", `"snapshot":2,`)
}

fn check_pair_is_current(edit client: Client) {
  client.send(`{"type":"what_if","line":"east"}`)
  client.receive_with(
    "answer",
    `"snapshot":1,"result":{"lost":"east","passed":false,`
      + `"overloads":[{"line":"west","flow_mw":90.000000,`,
  )
}

// These sweeps can't finish while they go unread, since their results don't fit in a connection.
fn try_sweeps_beside_stale_snapshot(port: net.Port) {
  var first = begin_slow_load(port), second = Client(port)
  second.send(networks.ring())
  second.receive_with("loaded", `"snapshot":1,`)
  for _ in 0..8 { second.send(sweep_all) }
  for _ in 0..8 { _ = second.receive("started") }
  first.receive_with("error", stale)
  for _ in 0..8 {
    second.receive_with(
      "verdict",
      `"snapshot":1,"verdict":"insecure","checked":1000,"failed":1000,`,
    )
  }
}

fn try_refused_snapshot(port: net.Port) {
  var first = begin_slow_load(port), second = Client(port)
  second.send(networks.pair(slack: "nowhere"))
  second.receive_with("error", `"code":"bad_network"`)
  first.receive_with("loaded", `"snapshot":1,`)
}

// A snapshot counts as read when it's taken up, so the pair is newer than the ring.
fn try_snapshot_that_waited(port: net.Port) {
  var first = Client(port), second = Client(port)
  first.send(networks.mesh(is_hard: true))
  first.send(networks.pair())
  _ = tasks.sleep(500ms)
  second.send(networks.ring())
  second.receive_with("loaded", `"snapshot":1,`)
  first.receive_with("error", stale)
  first.receive_with("loaded", `"snapshot":2,`)
}

fn main() {
  with_server(try_overtaken_snapshot)
  with_server(try_sweeps_beside_stale_snapshot)
  with_server(try_refused_snapshot)
  with_server(try_snapshot_that_waited)
}
