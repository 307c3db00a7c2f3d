// Consoles that close on the built server, while their planned sweeps have no result to send yet.
import json
import net
import tasks
import ./harness { Client, with_server }
import ./networks

const planned_sweep = `{"type":"sweep","plan":{}}`

fn load_mesh(port: net.Port, is_hard: Bool) -> Client {
  var client = Client(port)
  client.send(networks.mesh(is_hard))
  _ = client.receive("loaded")
  client
}

// This fills every seat but the one of the console that loaded the mesh.
fn try_newcomers_after_leavers(port: net.Port, sweeps_each: Int) {
  var leavers = List.filled_by(99, _ => Client(port))
  for edit leaver in leavers {
    for _ in 0..sweeps_each { leaver.send(planned_sweep) }
    for _ in 0..sweeps_each { _ = leaver.receive("started") }
  }

  for leaver in leavers { leaver.close() }
  _ = tasks.sleep(5s)

  var newcomers = List.filled_by(99, _ => Client(port))
  for newcomer in newcomers { newcomer.send(`{"type":"what_if","line":"l0"}`) }
  for edit newcomer in newcomers { newcomer.receive_with("answer", `"passed":true`) }
}

fn try_hearing_out(edit client: Client) {
  client.send(planned_sweep)
  client.close_sending_side()
  _ = client.receive("started")
  client.receive_with("verdict", `"verdict":"secure","checked":1000,`)
  if client.results.size != 1000 { panic("results were lost") }
  for line in client.results { _ = json.parse(line) }
  client.receive_end()
}

fn main() {
  with_server(port => {
    stayer = load_mesh(port, is_hard: false)
    try_newcomers_after_leavers(port, sweeps_each: 8)
    stayer.close()
  })

  with_server(port => {
    var stayer = load_mesh(port, is_hard: true)
    try_newcomers_after_leavers(port, sweeps_each: 1)
    try_hearing_out(edit stayer)
  })
}
