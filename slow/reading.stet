// Slow readers of the built server. It takes seven minutes, so the gate doesn't run it.
import net
import tasks
import ../test/harness { Client, connect_and_load, sweep_all, with_server }
import ../test/networks

// A console that pauses after each of its first results, and then reads as fast as it can.
data Reader { sweeps: Int, is_half_closed: Bool, pauses: Int, pause: Duration }

const readers: List<Reader> = [
  Reader { sweeps: 8, is_half_closed: false, pauses: 3000, pause: 100ms },
  Reader { sweeps: 8, is_half_closed: true, pauses: 3000, pause: 100ms },
  // The server can write all of these results at once, but they don't all reach the console's
  // system.
  Reader { sweeps: 2, is_half_closed: true, pauses: 1, pause: 7m },
]

fn Reader.hear_everything(self, port: net.Port) {
  var client = Client(port)
  for _ in 0..@sweeps { client.send(sweep_all) }
  if @is_half_closed { client.close_sending_side() }
  for _ in 0..@sweeps { _ = client.receive("started") }
  for _ in 0..@pauses {
    client.receive_result()
    _ = tasks.sleep(@pause)
  }

  for _ in 0..@sweeps {
    client.receive_with("verdict", `"verdict":"insecure","checked":1000,"failed":1000,`)
  }

  if client.results.size != 1000 * @sweeps { panic("results were lost") }
}

fn main() {
  with_server(port => {
    _ = connect_and_load(port, networks.ring())
    _ = tasks.map(readers, reader => reader.hear_everything(port))
  })
}
