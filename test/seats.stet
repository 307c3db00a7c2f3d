// Consoles that close on the built server, while their planned sweeps have no result to send yet.
import json
import net
import tasks
import ./harness { Client, connect_and_load, with_server }
import ./networks

const planned_sweep = `{"type":"sweep","plan":{}}`

// The caller has loaded a mesh. This fills every seat but that console's.
fn check_newcomers_after_leavers(port: net.Port, sweeps_each: Int) {
  var leavers = List.filled_by(99, _ => Client(port))
  for edit leaver in leavers {
    for _ in 0..sweeps_each { leaver.send(planned_sweep) }
    for _ in 0..sweeps_each { _ = leaver.receive("started") }
  }

  for leaver in leavers { leaver.close() }
  _ = tasks.sleep(5s)

  var newcomers = List.filled_by(99, _ => Client(port))
  for newcomer in newcomers { newcomer.send(`{"type":"what_if","line":"l0"}`) }
  for edit newcomer in newcomers { newcomer.receive_with("answer", `"passed":true`) }
}

// The caller has loaded a mesh.
fn check_hearing_out(edit client: Client) {
  client.send(planned_sweep)
  client.close_sending_side()
  _ = client.receive("started")
  client.receive_with("verdict", `"verdict":"secure","checked":1000,`)
  if client.results.size != 1000 { panic("results were lost") }
  for line in client.results { _ = json.parse(line) }
  client.receive_end()
}

fn main() {
  with_server(port => {
    stayer = connect_and_load(port, networks.mesh(is_hard: false))
    check_newcomers_after_leavers(port, sweeps_each: 8)
    stayer.close()
  })

  with_server(port => {
    var stayer = connect_and_load(port, networks.mesh(is_hard: true))
    check_newcomers_after_leavers(port, sweeps_each: 1)
    check_hearing_out(edit stayer)
  })
}
