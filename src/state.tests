// Most of these tests play the worker, so that they can act between the start and the end of a job.
import json
import sim
import ./protocol { new_what_if }
import ./samples { triangle }
import ./worker
import ./report

type Room { state: State = State {}, tx: Tx = Tx.for_test() }

// A room with the triangle loaded, and two consoles that have nothing to read.
fn open_room() -> (Room, ConsoleId, ConsoleId) {
  var room = Room {}
  room.load()
  ann = room.state.join()
  bo = room.state.join()
  (room, ann, bo)
}

fn Room.load(edit self, network: grid.Description = triangle()) {
  instructor = @state.join()
  arrival = @state.note_arrival()
  @state.load(edit @tx, instructor, snapshot.prepare(network), arrival)
  @state.leave(instructor)
}

fn Room.ask(edit self, console: ConsoleId) {
  @state.ask(edit @tx, console, new_what_if("dam-town"))
}

fn Room.sweep(edit self, console: ConsoleId, plan: Plan? = none) {
  @state.start_sweep(edit @tx, console, SweepRequest { plan })
}

fn Room.job(self) -> Job { @state.next_job() else panic("there's no job") }

fn Room.finish(edit self, job: Job) {
  match job.task {
    :check(grid, lost) => @state.finish_check(edit @tx, job.study, outage.check(grid, lost))
    :prepare(preparation) => @state.finish_step(job.study, Frozen.of(preparation.after_step()))
  }
}

// Takes a console's messages, as each one's type and study.
fn Room.read(edit self, console: ConsoleId) -> List<Text> {
  @state.take_messages(edit @tx, console).map(message => {
    fields = json.parse(message.line())
    "{fields.at("type").text()} {fields.at("study").int()}"
  })
}

test "what-ifs are answered in the order that they came, each to its own console" {
  var (room, ann, bo) = open_room()
  room.ask(bo)
  room.ask(ann)
  room.finish(room.job())
  expect room.read(bo) == ["answer 1"] and room.read(ann) == []
  room.finish(room.job())
  expect room.read(bo) == [] and room.read(ann) == ["answer 2"]
  expect room.state.next_job() is none
}

test "a snapshot supersedes a what-if that's being checked, and one that's waiting" {
  var (room, ann, bo) = open_room()
  room.ask(ann)
  room.ask(bo)
  running = room.job()
  room.load()
  room.finish(running)
  expect room.read(ann) == ["superseded 1"] and room.read(bo) == ["superseded 2"]
  expect room.state.next_job() is none
}

type Loading = arrive | load(which: u8) | refuse(which: u8)

test "in whatever order snapshots are ready, the room keeps the newest, and its sweep" (
  steps: List<Loading>,
) {
  var (room, ann, bo) = open_room()
  room.sweep(bo)

  // A snapshot is known by its number of stations, which grows with each one that's read.
  var waiting = List<(Size, Arrival)>(), last_read = 3, newest_loaded = 3, loads = 1
  for step in steps {
    match step {
      :arrive => {
        last_read += 1
        waiting.push((last_read, room.state.note_arrival()))
      }
      :refuse(which) => if not waiting.is_empty() { _ = waiting.remove(Int(which) % waiting.size) }
      :load(which) => if not waiting.is_empty() {
        (stations, arrival) = waiting.remove(Int(which) % waiting.size)
        ready = snapshot.prepare(samples.chain(stations, 100))
        if stations < newest_loaded {
          expect room.state.load(edit room.tx, ann, ready, arrival) fails Refusal {
            code: :stale_snapshot,
            ..,
          }
        } else {
          room.state.load(edit room.tx, ann, ready, arrival)
          room.sweep(bo)
          newest_loaded = stations
          loads += 1
        }
      }
    }

    expect room.state.current_snapshot().intact.grid.stations.size == newest_loaded
    expect room.state.snapshot_number == loads and room.state.has_studies(bo)
  }
}

test "a console's studies leave with it" {
  var (room, ann, bo) = open_room()
  room.ask(ann)
  room.ask(bo)
  running = room.job()
  room.state.leave(ann)
  room.finish(running)
  expect room.job().study == 2 and room.read(bo) == []
}

test "a console is told if its job can't be done" {
  var (room, ann, _) = open_room()
  room.ask(ann)
  room.state.abandon(edit room.tx, room.job().study)
  expect room.read(ann) == ["abandoned 1"] and room.state.next_job() is none
}

fn Room.run_worker(edit self) {
  with Shared = shared_state.new(@state, State.visit_tables) {
    _ = tasks.cancel_when(() => tasks.sleep(1s), worker.run)
    @state = shared_state.read(Shared, state => state)
  }
}

test "the real worker abandons a job that panics, and goes on to the next" {
  var (room, ann, _) = open_room()
  grid = room.state.current_snapshot().intact.grid
  _ = room.state.add_study(edit room.tx, ann, none, :what_if(grid, 99))  // There's no such line.
  room.ask(ann)
  sim.allow_panics(1)
  room.run_worker()
  expect room.read(ann) == ["abandoned 1", "answer 2"]
}

test "the real worker hands in every result, for powers of any size" (parts: samples.Sketch) {
  var network = samples.sketch(parts)
  scale = each(1, 3_900)
  for edit station in network.stations {
    station.generation_mw *= scale
    station.demand_mw *= scale
  }

  var (room, ann, _) = open_room()
  room.load(network)
  for line in network.lines { room.state.ask(edit room.tx, ann, new_what_if(line.name)) }

  room.run_worker()
  expect room.read(ann) == List.filled_by(network.lines.size, at => "answer {at + 1}")
}

test "a study never takes the outcome for another line or another network" {
  var (room, ann, _) = open_room()
  if each(true, false) { room.ask(ann) } else { room.sweep(ann) }
  job = room.job()
  other_grid = snapshot.prepare(triangle(80)).intact.grid
  :check(grid, some(line)) = job.task else panic("it's the loss of a line")
  wrong = Job {
    ..job,
    task: each(study.Task.check(grid, (line + 1) % 3), :check(other_grid, line)),
  }

  sim.allow_panics(1)
  expect tasks.isolated(() => {
    var draft = copy room
    draft.finish(wrong)
    draft.read(ann)
  }) fails tasks.StopReport { .. }
}

// Does this many jobs, and returns whose they were.
fn Room.work(edit self, jobs: Size) -> List<Int> {
  var studies = List<Int>()
  for _ in 0..jobs {
    job = @job()
    studies.push(job.study)
    @finish(job)
  }

  studies
}

test "sweeps take turns, and a what-if overtakes them all" {
  var (room, ann, bo) = open_room()
  room.sweep(ann)
  room.sweep(bo)
  expect room.work(3) == [1, 2, 1]
  room.ask(ann)
  expect room.work(3) == [3, 2, 2]
  expect room.read(ann) == ["started 1", "checked 1", "checked 1", "answer 3"]
}

test "a sweep whose last check is under way is superseded, and gives no verdict" {
  var (room, ann, _) = open_room()
  room.sweep(ann)
  _ = room.work(2)
  running = room.job()
  room.load()
  room.sweep(ann)
  room.finish(running)
  expect room.read(ann) == ["started 1", "checked 1", "checked 1", "superseded 1", "started 2"]
}

test "unread messages pause a console's sweeps, but not its what-ifs" {
  var (room, ann, _) = open_room()
  for _ in 0..4 { room.sweep(ann) }
  expect room.state.next_job() is none
  room.ask(ann)
  expect room.work(1) == [5]
  _ = room.read(ann)
  expect room.work(1) == [1]
}

test "a console may run eight sweeps, and can still ask a what-if" {
  var (room, ann, bo) = open_room()
  for _ in 0..8 { room.sweep(ann) }
  expect room.sweep(ann) fails Refusal { code: :too_many_sweeps, .. }
  room.ask(ann)
  room.sweep(bo)
}

test "a what-if overtakes a planned sweep at every step of getting it ready" {
  var (room, ann, bo) = open_room()
  room.load(samples.chain(100, 100))
  room.sweep(ann, Plan {})
  asker = each(ann, bo)
  var steps = 0
  while room.job().task is :prepare(_) {
    room.state.ask(edit room.tx, asker, new_what_if(plan: Plan {}))
    expect room.work(2) == [room.state.last_study, 1]
    _ = room.read(ann)
    steps += 1
  }

  expect steps == 5
}

test "a planned sweep takes turns with the others, and its what-ifs wait in line" {
  var (room, ann, bo) = open_room()
  room.sweep(ann, Plan {})
  room.sweep(bo)
  room.ask(bo)
  room.state.ask(edit room.tx, ann, new_what_if(plan: Plan {}))
  room.ask(bo)
  expect room.work(3) == [3, 4, 5]
  _ = room.read(bo)
  expect room.work(6) == [1, 2, 1, 2, 1, 2]
  expect room.read(ann) == ["started 1", "answer 4", "checked 1"]
}

test "planned sweeps count toward a console's eight, even before they're ready" {
  var (room, ann, _) = open_room()
  for _ in 0..4 {
    room.sweep(ann)
    room.sweep(ann, Plan {})
  }

  expect room.sweep(ann, each(none, Plan {})) fails Refusal { code: :too_many_sweeps, .. }
}

test "a planned sweep never takes the preparation of other lines or another network" {
  var (room, ann, _) = open_room()
  room.sweep(ann, Plan {})
  (limit_mw, listed) = each((80, Set<Size>.of([0, 1, 2])), (100, Set<Size>.of([0, 1])))
  other = Preparation(snapshot.prepare(triangle(grid.Mw(limit_mw))).intact.grid, listed)
  sim.allow_panics(1)
  expect tasks.isolated(() => {
    var draft = copy room
    draft.finish(Job { study: 1, task: :prepare(Frozen.of(other)) })
  }) fails tasks.StopReport { .. }
}

// Returns the verdict, and leaves it in the outbox.
fn Room.stop(edit self, console: ConsoleId, id: Int) -> protocol.Conclusion {
  if @state.network_to_solve(console, id) is some(grid) {
    @state.keep_intact(console, id, Frozen.of(outage.check(grid, none)))
  }

  @state.stop(edit @tx, console, id)
  some(:verdict(end)) = @state.outboxes.at(console).last() else panic("there's no verdict")
  end
}

test "a stopped sweep counts the results in the outbox, but not the check that's under way" {
  var (room, ann, _) = open_room()
  room.load(samples.weak_ring())
  room.sweep(ann)
  _ = room.work(3)
  _ = room.read(ann)
  running = room.job()
  end = room.stop(ann, 1)
  room.finish(running)
  expect end.verdict is :insecure and (end.checked, end.failed, end.stopped) == (3, 2, true)
  expect room.read(ann) == ["verdict 1"] and room.state.next_job() is none
}

test "a sweep that's stopped before anything has failed is incomplete, and never secure" {
  var (room, ann, _) = open_room()
  room.sweep(ann)
  checked = each(0..3)
  _ = room.work(checked)
  end = room.stop(ann, 1)
  expect end.verdict is :incomplete and (end.checked, end.failed) == (checked, 0)
}

test "at every step of getting ready, a stopped sweep tells of its planned network" {
  var (room, ann, _) = open_room()

  // The plan overloads a network that passes, or cures one that doesn't.
  is_cure = each(true, false)
  room.load(samples.chain(100, if is_cure { 98 } else { 99 }))
  figures = plan.Figures { name: "99", demand_mw: if is_cure { 0 } else { 2 } }
  room.sweep(ann, Plan { stations: [figures] })
  _ = room.work(each(0..=5))
  running = room.job()
  end = room.stop(ann, 1)
  room.finish(running)
  expect (end.planned, end.checked, end.failed, end.intact_passed) == (true, 0, 0, is_cure)
  expect end.verdict == if is_cure { :incomplete } else { :insecure }
  expect room.read(ann) == ["started 1", "verdict 1"] and room.state.next_job() is none
}

test "the worker may go on with a sweep while its stop solves the intact network" {
  var (room, ann, _) = open_room()
  room.sweep(ann, Plan {})
  unsolved = room.state.network_to_solve(ann, 1) else panic("it's already solved")

  // Two steps get it ready, and three checks end it.
  jobs = each(0..=5)
  kept_after = each(0..=jobs)
  _ = room.read(ann)
  _ = room.work(kept_after)
  room.state.keep_intact(ann, 1, Frozen.of(outage.check(unsolved, none)))
  _ = room.work(jobs - kept_after)
  if jobs == 5 {
    expect room.stop(ann, 1) fails Refusal { code: :unknown_study, .. }
  } else {
    end = room.stop(ann, 1)
    expect end.verdict is :incomplete and end.intact_passed and end.checked == max(jobs - 2, 0)
  }
}

test "a stopped sweep never takes another outcome for that of its intact network" {
  var (room, ann, _) = open_room()
  room.sweep(ann, Plan {})
  loss = outage.check(room.state.current_snapshot().intact.grid, 0)
  wrong = each(none, snapshot.prepare(triangle(80)).intact, Frozen.of(loss))
  sim.allow_panics(1)
  expect tasks.isolated(() => {
    var draft = copy room
    if wrong is some(outcome) { draft.state.keep_intact(ann, 1, outcome) }
    draft.state.stop(edit draft.tx, ann, 1)
  }) fails tasks.StopReport { .. }
}

test "a waiting what-if or an abandoned sweep can't be stopped, and nor can another's sweep" {
  var (room, ann, bo) = open_room()
  room.ask(ann)
  room.sweep(ann)
  room.sweep(bo, each(none, Plan {}))
  room.state.abandon(edit room.tx, 2)
  expect room.stop(ann, each(0..=4)) fails Refusal { code: :unknown_study, .. }
  expect room.work(2) == [1, 3]
}

type Step = ask | sweep | planned_sweep | load | start_job | finish_job | catch_up

test "whatever happens in between, each study ends once and then says nothing" (steps: List<Step>) {
  var (room, ann, _) = open_room()
  var running: Job? = none, heard = List<Text>()
  for step in steps {
    match step {
      :ask => room.ask(ann)
      :sweep => room.sweep(ann) catch Refusal { code: :too_many_sweeps, .. } {}
      :planned_sweep => room.sweep(ann, Plan {}) catch Refusal { code: :too_many_sweeps, .. } {}
      :load => room.load()
      :start_job => if running is none { running = room.state.next_job() }
      :finish_job => if running.take() is some(job) { room.finish(job) }
      :catch_up => heard.append(room.read(ann))
    }
  }

  room.load()
  if running is some(job) { room.finish(job) }
  heard.append(room.read(ann))
  for study in 1..=room.state.last_study {
    story = heard.filter_map(message => message.strip_suffix(" {study}").map(kind => Text(kind)))
    expect [
      "answer",
      "superseded",
      "started superseded",
      "started checked superseded",
      "started checked checked superseded",
      "started checked checked checked verdict",
    ].has(story.join(" "))
  }
}

type Move = sweep | planned_sweep | stop(study: u8) | start_job | finish_job | catch_up

fn Room.hear(edit self, console: ConsoleId, edit heard: List<Message>) {
  for message in @state.take_messages(edit @tx, console) {
    heard.push(json.decode<Message>(message.line()))
  }
}

fn Room.hear_out(edit self, console: ConsoleId, edit heard: List<Message>) {
  @hear(console, edit heard)
  while @state.next_job() is some(job) {
    @finish(job)
    @hear(console, edit heard)
  }
}

// What a sweep of the weak ring finds, if it has the room to itself.
fn results_alone(plan: Plan?) -> List<report.Report> {
  var (room, ann, _) = open_room()
  var heard = List<Message>()
  room.load(samples.weak_ring())
  room.sweep(ann, plan)
  room.hear_out(ann, edit heard)
  samples.results_of(heard, 1)
}

test "whenever sweeps are stopped, each verdict counts what was sent, and no other sweep changes" (
  moves: List<(Bool, Move)>,
) {
  var (room, ann, bo) = open_room()
  room.load(samples.weak_ring())
  remedy = Plan { stations: [plan.Figures { name: "town", generation_mw: 46 }] }
  var running: Job? = none, heard = List<Message>(), stopped = Set<Int>()
  var sweeps = List<(ConsoleId, Plan?)>()
  for (is_ann, move) in moves {
    console = if is_ann { ann } else { bo }
    match move {
      :sweep | :planned_sweep => {
        given = if move is :sweep { none } else { some(remedy) }
        room.sweep(console, given) catch Refusal { code: :too_many_sweeps, .. } { continue }
        sweeps.push((console, given))
      }
      :stop(drawn) => {
        id = Int(drawn) % (sweeps.size + 2)
        room.hear(console, edit heard)
        if sweeps.get(id - 1)?.0 == console and samples.verdicts_of(heard, id).is_empty() {
          _ = room.stop(console, id)
          stopped.add(id)
        } else {
          expect room.stop(console, id) fails Refusal { code: :unknown_study, .. }
        }
      }
      :start_job => if running is none { running = room.state.next_job() }
      :finish_job => if running.take() is some(job) { room.finish(job) }
      :catch_up => room.hear(console, edit heard)
    }
  }

  if running is some(job) { room.finish(job) }
  for console in [ann, bo, ann] { room.hear_out(console, edit heard) }
  for at, (_, given) in sweeps {
    (results, alone) = (samples.results_of(heard, at + 1), results_alone(given))
    [end] = samples.verdicts_of(heard, at + 1) else panic("there isn't just one verdict")
    expect (end.checked, end.failed) == (results.size, results.count(each => not each.passed))
    if stopped.has(at + 1) {
      expect end.stopped == true and results == alone[..results.size]
      expect end.verdict == if results.is_empty() { :incomplete } else { :insecure }
    } else {
      expect end.stopped is none and results == alone
    }
  }
}
