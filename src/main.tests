// Starts the server for the tests in scenes/, which has a file for each subject. A scene runs on a
// simulated network and clock, so a wait takes no time and a race can be repeated.
import shared_state
import tasks
import server/scenarios
import ./outage

pub const server_port = 8090

// Work takes no time in a scene, but the slow worker takes ten minutes over each job.
pub type Pace = instant | slow

// Plays a scene against a fresh server. Unless it's given seats or a pace, that's main itself.
pub fn with_server(seats: Int? = none, pace: Pace = :instant, scene: fn()) {
  if seats is none and pace is :instant {
    scenarios.run(main, settings: ["--listen", "127.0.0.1:{server_port}"], scene)
  } else {
    scenarios.run(() => serve_room(seats, pace), scene)
  }
}

// What main does, with the same listener.
fn serve_room(seats: Int?, pace: Pace) -> u8 {
  with Shared = state.new() {
    has_listened = listener.serve(
      "127.0.0.1",
      server_port,
      listener.Options { ..talk.options, max_connections: seats else talk.options.max_connections },
      _ => {},
      connection => talk.handle_connection(edit connection),
      talk.send_goodbye,
      background: () => if pace is :slow { work_slowly() } else { worker.run() },
    )
    if has_listened { 0 } else { 1 }
  }
}

fn work_slowly() {
  tasks.workers(
    max_tasks: 1,
    () => state.job_ready.wait_for_item(() => shared_state.read(Shared, room => room.next_job())),
    job => if tasks.sleep(10m) is :woke {
      :check(grid, lost) = job.task else panic("these scenes have no planned sweeps")
      outcome = outage.check(grid, lost)
      shared_state.change(Shared, (room, tx) => room.finish_check(edit tx, job.study, outcome))
    },
  )
}
