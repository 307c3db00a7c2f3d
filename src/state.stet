// The control room that all consoles share, and its rules. A change runs on a draft, so if it fails
// or panics, the state stays as it was and the other consoles carry on.
import shared_state { SharedState, Table, Tx, Visitor }
import tasks
import ./grid { Grid }
import ./outage { Outcome }
import ./protocol { Finding, Message, Refusal, StudyLabel, Superseded }
import ./report
import ./snapshot { Snapshot }

pub const job_ready = tasks.Notify.new()
const message_posted = tasks.Notify.new()

pub shared port Shared = SharedState<State>

pub type ConsoleId = distinct Int
pub type Outbox = List<Frozen<Message>>

data Study { id: Int, console: ConsoleId, snapshot_number: Int, grid: Frozen<Grid>, line: Size }

// One failure for the worker to check.
pub data Job { study: Int, grid: Frozen<Grid>, line: Size }

pub type State {
  snapshot: Snapshot? = none,
  snapshot_number: Int = 0,
  studies: List<Study> = [],  // the unfinished ones, in the order of their turns
  outboxes: Table<ConsoleId, Outbox> = Table(),
  last_console: Int = 0,
  last_study: Int = 0,
}
  // No study of an older snapshot is left running.
  claim every study in @studies { study.snapshot_number == @snapshot_number }

fn State.visit_tables(edit self, edit visitor: Visitor) { @outboxes.visit(edit visitor) }

pub fn new() -> SharedState<State> { shared_state.new(State {}, State.visit_tables) }

// ---- Consoles

pub fn State.join(edit self) -> ConsoleId {
  @last_console += 1
  console = ConsoleId(@last_console)
  @outboxes.put(console, [])
  console
}

pub fn State.leave(edit self, console: ConsoleId) {
  @studies.retain(study => study.console != console)
  @outboxes.remove(console)
}

pub fn posted_to(console: ConsoleId) -> tasks.Notify { message_posted.derive(Int(console)) }

pub fn State.post(edit self, edit tx: Tx, console: ConsoleId, take message: Message) {
  @outboxes.at_to_edit(console).push(Frozen.of(message))
  tx.wake_all(posted_to(console))
}

pub fn State.has_messages(self, console: ConsoleId) -> Bool { not @outboxes.at(console).is_empty() }

pub fn State.take_messages(edit self, console: ConsoleId) -> Outbox {
  replace(edit @outboxes.at_to_edit(console), [])
}

// ---- Requests

// Replaces the network, and ends every unfinished study.
pub fn State.load(edit self, edit tx: Tx, console: ConsoleId, snapshot: Snapshot) {
  claim @snapshot_number == old @snapshot_number + 1 and @studies.is_empty()

  unfinished = replace(edit @studies, [])
  @snapshot = snapshot
  @snapshot_number += 1
  for study in unfinished {
    notice = Superseded {
      study: study.id,
      snapshot: study.snapshot_number,
      by_snapshot: @snapshot_number,
    }

    @post(edit tx, study.console, :superseded(notice))
  }

  @post(edit tx, console, protocol.loaded(@snapshot_number, snapshot.intact))
}

pub fn State.ask(edit self, edit tx: Tx, console: ConsoleId, line_name: Str) fails Refusal {
  grid = @current_snapshot().intact.grid
  line = find_line(grid, line_name)
  @last_study += 1
  @studies.push(Study { id: @last_study, console, snapshot_number: @snapshot_number, grid, line })
  tx.wake_all(job_ready)
}

pub fn State.is_asking(self, console: ConsoleId) -> Bool {
  @studies.any(study => study.console == console)
}

fn State.current_snapshot(self) -> Snapshot {
  @snapshot else fail Refusal { code: :no_snapshot, message: "send a snapshot first" }
}

fn find_line(grid: Grid, name: Str) -> Size {
  grid.lines.find_where(line => line.name == name)
    else fail Refusal { code: :unknown_line, message: "no line is named {name}" }
}

// ---- Jobs

// A study keeps its place while its job runs, so that a new snapshot still finds it.
pub fn State.next_job(self) -> Job? {
  study = try @studies.first()
  Job { study: study.id, grid: study.grid, line: study.line }
}

pub fn State.finish_job(edit self, edit tx: Tx, id: Int, outcome: Outcome) {
  // A result that comes in after its study has ended is told to nobody.
  claim if not (old @studies).any(study => study.id == id) { identical(self, old self) }

  study = @remove_study(id) else return
  answer = Finding { study: id, snapshot: study.snapshot_number, result: report.full(outcome) }
  @post(edit tx, study.console, :answer(answer))
}

// Ends a study whose job couldn't be done.
pub fn State.abandon(edit self, edit tx: Tx, id: Int) {
  study = @remove_study(id) else return
  @post(edit tx, study.console, :abandoned(StudyLabel {
    study: id,
    snapshot: study.snapshot_number,
  }))
}

fn State.remove_study(edit self, id: Int) -> Study? {
  @studies.remove(try @studies.find_where(study => study.id == id))
}
