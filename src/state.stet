// The control room that all consoles share, and its rules. A change runs on a draft, so if it fails
// or panics, the state stays as it was and the other consoles carry on.
import shared_state { SharedState, Table, Tx, Visitor }
import tasks
import ./grid { Grid }
import ./intake
import ./outage { Outcome }
import ./plan { Plan }
import ./preparation { Preparation }
import ./protocol { Message, StudyLabel, Superseded, SweepRequest, WhatIf }
import ./refusals { Refusal }
import ./snapshot { Snapshot }
import ./study { ConsoleId, Job, Progress, Study, Work }

const max_sweeps_per_console = 8

// A console's sweeps pause while this many messages are waiting for it. So a slow console loses
// nothing and holds little memory, and its answers don't queue behind a whole sweep's results.
const max_backlog = 4

pub const job_ready = tasks.Notify.new()
const message_posted = tasks.Notify.new()

pub shared port Shared = SharedState<State>

pub type Outbox = List<Frozen<Message>>

// A snapshot's place in the order that their requests were read. They may be ready in another
// order.
pub type Arrival = distinct Int

// Each change copies `studies`. That's cheap beside a job, since a console has at most nine and
// their networks are frozen.
pub type State {
  snapshot: Snapshot? = none,
  snapshot_number: Int = 0,
  snapshot_arrival: Arrival = Arrival(0),
  studies: List<Study> = [],  // the unfinished ones, in the order of their turns
  outboxes: Table<ConsoleId, Outbox> = Table(),
  last_arrival: Int = 0,
  last_console: Int = 0,
  last_study: Int = 0,
}
  // No study of an older snapshot is left running.
  claim every study in @studies { study.snapshot_number == @snapshot_number }
  claim every study in @studies {
    @snapshot is some(current) and identical(study.base(), current.intact.grid)
  }

  // A number stands for one study, which has work left.
  claim @studies.all_distinct(study => study.id)
  claim every study in @studies { study.id <= @last_study and study.work.is_unfinished() }

  // What-ifs wait in the order that they came.
  claim every later, study in @studies {
    every earlier in 0..later {
      if study.is_what_if() and @studies[earlier].is_what_if() { @studies[earlier].id < study.id }
    }
  }

  // No change alters a study's question, or brings back a study that has ended.
  claim every method {
    @last_study >= old @last_study and every study in @studies {
      study.id > old @last_study or any earlier in old @studies { study.continues(earlier) }
    }
  }

  // A snapshot's number stands for one network, whatever plans are tried on it.
  claim every method {
    @snapshot_number > old @snapshot_number
      or (@snapshot_number == old @snapshot_number and identical(@snapshot, old @snapshot))
  }

  // The room's network is only ever replaced by one that was read after it.
  claim every method {
    @snapshot_arrival > old @snapshot_arrival
      or (@snapshot_arrival == old @snapshot_arrival and identical(@snapshot, old @snapshot))
  }

  // An arrival or a console's number is never given out again.
  claim every method { @last_arrival >= old @last_arrival }
  claim every method { @last_console >= old @last_console }

fn State.visit_tables(edit self, edit visitor: Visitor) { @outboxes.visit(edit visitor) }

pub fn new() -> SharedState<State> { shared_state.new(State {}, State.visit_tables) }

// ---- Consoles

pub fn State.join(edit self) -> ConsoleId {
  claim old @last_console < Int(result) <= @last_console
  claim @spares_others(old self, result) and identical(@studies, old @studies)

  @last_console += 1
  console = ConsoleId(@last_console)
  @outboxes.put(console, [])
  console
}

pub fn State.leave(edit self, console: ConsoleId) {
  claim identical(@studies, (old @studies).filter(study => study.console != console))
  claim not @outboxes.has(console) and @spares_others(old self, console)

  @studies.retain(study => study.console != console)
  @outboxes.remove(console)
}

pub fn posted_to(console: ConsoleId) -> tasks.Notify { message_posted.derive(Int(console)) }

// What's waiting for a console, oldest first.
spec fn State.outbox(self, console: ConsoleId) -> [Frozen<Message>] {
  @outboxes.get(console) else []
}

// These messages have joined the end of this console's outbox, and no other outbox has changed.
spec fn State.has_posted(self, earlier: State, console: ConsoleId, messages: [Message]) -> Bool {
  before = earlier.outbox(console)
  identical(@outbox(console), before + messages.map(message => Frozen.of(message)))
    and @spares_others(earlier, console)
}

spec fn State.spares_others(self, earlier: State, console: ConsoleId) -> Bool {
  every other: ConsoleId {
    other == console or identical(@outbox(other), earlier.outbox(other))
  }
}

pub fn State.post(edit self, edit tx: Tx, console: ConsoleId, take message: Message) {
  claim @has_posted(old self, console, [message])
  claim identical(self, State { ..old self, outboxes: @outboxes })

  @outboxes.at_to_edit(console).push(Frozen.of(message))
  tx.wake_all(posted_to(console))
}

pub fn State.has_messages(self, console: ConsoleId) -> Bool { not @outboxes.at(console).is_empty() }

pub fn State.take_messages(edit self, edit tx: Tx, console: ConsoleId) -> Outbox {
  claim identical(result, (old self).outbox(console)) and @outbox(console).is_empty()
  claim @spares_others(old self, console) and identical(@studies, old @studies)

  tx.wake_all(job_ready)  // The console's sweeps may have been paused.
  replace(edit @outboxes.at_to_edit(console), [])
}

// ---- Requests

pub fn State.note_arrival(edit self) -> Arrival {
  claim old @last_arrival < Int(result) <= @last_arrival

  // Until it's loaded, a snapshot has no effect on any other.
  claim identical(self, State { ..old self, last_arrival: @last_arrival })

  @last_arrival += 1
  Arrival(@last_arrival)
}

// Replaces the network, and ends every unfinished study.
pub fn State.load(edit self, edit tx: Tx, console: ConsoleId, snapshot: Snapshot, arrival: Arrival)
    fails Refusal {
  claim succeeds == (arrival > old @snapshot_arrival)
  claim if fails { identical(self, old self) }
  claim if succeeds {
    @snapshot_number == old @snapshot_number + 1
      and identical(@snapshot, some(snapshot))
      and @snapshot_arrival == arrival
  }

  claim if succeeds {
    @studies.is_empty() and every study in old @studies { @is_told_superseded(study) }
  }

  claim if succeeds {
    @outbox(console).last() is some(:loaded(loaded))
      and loaded.snapshot == @snapshot_number
      and loaded.tolerance_mw == 0.001
      and loaded.result.tells_of(snapshot.intact)
      and loaded.result.shows_every_flow(snapshot.intact)
  }

  // Nothing that was waiting is lost, and no result or verdict is added.
  claim every reader: ConsoleId {
    adds_only_notices(@outbox(reader), (old self).outbox(reader))
  }

  if arrival <= @snapshot_arrival { fail refusals.stale_snapshot() }

  unfinished = replace(edit @studies, [])
  @snapshot = snapshot
  @snapshot_number += 1
  @snapshot_arrival = arrival
  for study in unfinished {
    notice = Superseded {
      study: study.id,
      snapshot: study.snapshot_number,
      by_snapshot: @snapshot_number,
    }

    @post(edit tx, study.console, :superseded(notice))
  }

  @post(edit tx, console, protocol.loaded(@snapshot_number, snapshot.intact))
}

spec fn adds_only_notices(outbox: [Frozen<Message>], before: [Frozen<Message>]) -> Bool {
  outbox.size >= before.size and every at, message in outbox {
    if at < before.size {
      identical(message, before[at])
    } else {
      message is :superseded(_) | :loaded(_)
    }
  }
}

spec fn State.is_told_superseded(self, study: Study) -> Bool {
  any message in @outbox(study.console) {
    message is :superseded(notice)
      and notice.study == study.id
      and notice.snapshot == study.snapshot_number
      and notice.by_snapshot == @snapshot_number
  }
}

pub fn State.ask(edit self, edit tx: Tx, console: ConsoleId, asked: WhatIf) fails Refusal {
  claim succeeds
    == (old @snapshot is some(current) and intake.can_answer(current.intact.grid, asked))
  claim if fails { identical(self, old self) }
  claim if succeeds {
    @added_study(old self, console) is some(study)
      and study.has_plan(asked.plan)
      and study.work is :what_if(grid, line)
      and line.map(at => grid.lines[at].name) == asked.lost()
      and @has_posted(old self, console, [])
  }

  work = intake.work_for_what_if(@current_snapshot(), asked)
  _ = @add_study(edit tx, console, asked.plan, work)
}

pub fn State.start_sweep(edit self, edit tx: Tx, console: ConsoleId, asked: SweepRequest)
    fails Refusal {
  claim succeeds == (old self).may_sweep(console, asked)
  claim if fails { identical(self, old self) }
  claim if succeeds {
    @added_study(old self, console) is some(study)
      and study.has_plan(asked.plan)
      and study.work.is_new_sweep(asked.lines)
      and @outbox(console).last() is some(:started(started))
      and @has_posted(old self, console, [:started(started)])
      and study.is_announced_by(started)
  }

  snapshot = @current_snapshot()
  if @studies.count(study => study.console == console and not study.is_what_if())
      >= max_sweeps_per_console {
    fail refusals.too_many_sweeps(max_sweeps_per_console)
  }

  study = @add_study(edit tx, console, asked.plan, intake.work_for_sweep(snapshot, asked))
  @post(edit tx, console, :started(study.announce()))
}

// The console has room for another sweep, and there's a snapshot that it can be made of.
spec fn State.may_sweep(self, console: ConsoleId, asked: SweepRequest) -> Bool {
  grid = @snapshot?.intact.grid else return false
  intake.can_sweep(grid, asked)
    and @studies.count(
      study => study.console == console and study.work is :preparing(_) | :sweep(_)
    ) < 8
}

// The console's new study, if that's the only change to the studies and no snapshot was loaded.
spec fn State.added_study(self, earlier: State, console: ConsoleId) -> Study? {
  if @snapshot_number != earlier.snapshot_number { return none }
  study = try @studies.last()
  if study.console == console and identical(@studies, earlier.studies + [study]) {
    study
  } else {
    none
  }
}

// The work is for the current snapshot, with the plan applied if there is one.
fn State.add_study(
  edit self,
  edit tx: Tx,
  console: ConsoleId,
  plan: Plan?,
  take work: Work,
) -> Study {
  proved require @snapshot is some(current)
    and (plan is not none or identical(work.network(), current.intact.grid))
  proved require work.is_unfinished()

  plan_base = if plan is none { none } else { @snapshot?.intact.grid }
  @last_study += 1
  study = Study { id: @last_study, console, snapshot_number: @snapshot_number, plan_base, work }
  @studies.push(study)
  tx.wake_all(job_ready)
  study
}

// A verdict says whether the intact network passes, so that has to be solved before a sweep can be
// stopped. This returns it, if it's a planned one that the worker has yet to solve.
pub fn State.network_to_solve(self, console: ConsoleId, id: Int) -> Frozen<Grid>? {
  claim every study in @studies {
    if study.id == id and study.console == console and study.work is :preparing(preparation) {
      preparation.intact is not none or identical(result, some(preparation.grid))
    }
  }

  :preparing(preparation) = @studies[try @find_sweep(console, id)].work else return none
  if preparation.intact is none { preparation.grid } else { none }
}

// Gives a sweep the outcome of its network_to_solve, unless it has become ready or ended meanwhile.
pub fn State.keep_intact(edit self, console: ConsoleId, id: Int, intact: Frozen<Outcome>) {
  claim if not (old @studies).any(
    study => study.id == id and study.console == console and study.work is :preparing(_)
  ) {
    identical(self, old self)
  }

  // Nobody is told, and the other studies keep their progress and their turns.
  claim identical(self, State { ..old self, studies: @studies })
  claim @studies.size == (old @studies).size and every at, earlier in old @studies {
    if earlier.id == id {
      @studies[at].continues(earlier)
    } else {
      identical(@studies[at], earlier)
    }
  }

  at = @find_sweep(console, id) else return
  :preparing(preparation) = @studies[at].work else return
  @studies[at].work = :preparing(Frozen.of(preparation.with_intact(intact)))
}

// Ends one of the console's sweeps. If one of its jobs is under way, its result will be dropped.
pub fn State.stop(edit self, edit tx: Tx, console: ConsoleId, id: Int) fails Refusal {
  claim succeeds == any study in old @studies {
    study.id == id and study.console == console and study.work is :preparing(_) | :sweep(_)
  }

  claim if fails { identical(self, old self) }

  // That sweep is gone, and the other studies keep their progress and their turns.
  claim if succeeds {
    identical(@studies, (old @studies).filter(study => study.id != id))
  }

  claim identical(self, State { ..old self, studies: @studies, outboxes: @outboxes })

  // Its verdict follows whatever was waiting, and nobody else hears of it.
  claim if succeeds {
    @outbox(console).last() is some(:verdict(conclusion))
      and @has_posted(old self, console, [:verdict(conclusion)])
      and any study in old @studies { study.id == id and study.is_summed_up(conclusion) }
  }

  // Stopping early is no way to be told "secure".
  claim if succeeds {
    @outbox(console).last() is some(:verdict(conclusion)) and conclusion.verdict is not :secure
  }

  study = @studies.remove(@find_sweep(console, id) else fail refusals.unknown_study())
  @post(edit tx, console, :verdict(study.conclude()))
}

fn State.find_sweep(self, console: ConsoleId, id: Int) -> Size? {
  @studies.find_where(
    study => study.id == id and study.console == console and not study.is_what_if()
  )
}

pub fn State.has_studies(self, console: ConsoleId) -> Bool {
  @studies.any(study => study.console == console)
}

pub fn State.is_asking(self, console: ConsoleId) -> Bool {
  @studies.any(study => study.console == console and study.is_what_if())
}

fn State.current_snapshot(self) -> Snapshot { @snapshot else fail refusals.no_snapshot() }

// ---- Jobs

// A study keeps its place while its job runs, so that a new snapshot still finds it.
pub fn State.next_job(self) -> Job? {
  // The oldest what-if goes ahead of every sweep.
  claim if @studies.first_where(study => study.work is :what_if(_, _)) is some(oldest) {
    result is some(job) and job.study == oldest.id
  }

  claim if result is some(job) {
    any study in @studies { study.id == job.study and study.work.is_due(job.task) }
  }

  // The worker never rests while a console that has read everything has a study left.
  claim if @studies.any(study => @outbox(study.console).is_empty()) { result is not none }

  chosen = @studies.first_where(study => study.is_what_if())
    else @studies.first_where(study => @outboxes.at(study.console).size < max_backlog)
  chosen?.next_job()
}

pub fn State.finish_check(edit self, edit tx: Tx, id: Int, outcome: Outcome) {
  // A result that comes in after its study has ended is told to nobody.
  claim if not (old @studies).any(study => study.id == id) { identical(self, old self) }

  // Otherwise that study records it, and its console alone is told what the study has to say.
  claim if (old @studies).any(study => study.id == id) { Study.record called }
  claim before Study.record(recorder, recorded) {
    identical(recorded, outcome)
      and any study in old @studies { study.id == id and identical(study, recorder) }
  }

  claim every Study.record(recorder, _) returned progress {
    @has_posted(old self, recorder.console, progress.messages())
      and @studies.any(study => study.id == id) == (progress.last is none)
  }

  // A sweep that goes on keeps the result that it has just told, so a stop will count it.
  claim every kept in @studies {
    kept.id != id or any earlier in old @studies {
      earlier.id == id
        and earlier.work is :sweep(before)
        and kept.work is :sweep(sweep)
        and identical(sweep.outcomes, before.outcomes + [outcome])
    }
  }

  claim every other in old @studies {
    other.id == id or any study in @studies { identical(study, other) }
  }

  var study = @remove_study(id) else return
  Progress { update, last } = study.record(outcome)
  if update is some(finding) { @post(edit tx, study.console, :checked(finding)) }
  match last {
    some(message) => @post(edit tx, study.console, message)
    none => @studies.push(study)  // It goes to the back, so sweeps take turns.
  }
}

// A step of preparation uses up a sweep's turn, as a check does, but there's nothing to tell.
pub fn State.finish_step(edit self, id: Int, stepped: Frozen<Preparation>) {
  claim if not (old @studies).any(study => study.id == id) { identical(self, old self) }
  claim identical(self, State { ..old self, studies: @studies })
  claim every earlier in old @studies {
    any study in @studies {
      if earlier.id == id { study.continues(earlier) } else { identical(study, earlier) }
    }
  }

  var study = @remove_study(id) else return
  study.advance(stepped)
  @studies.push(study)
}

// Ends a study whose job couldn't be done.
pub fn State.abandon(edit self, edit tx: Tx, id: Int) {
  claim if not (old @studies).any(study => study.id == id) { identical(self, old self) }
  claim every study in old @studies {
    if study.id == id {
      not @studies.any(left => left.id == id) and @has_posted(old self, study.console, [
        :abandoned(StudyLabel { study: id, snapshot: study.snapshot_number }),
      ])
    } else {
      any left in @studies { identical(left, study) }
    }
  }

  study = @remove_study(id) else return
  @post(edit tx, study.console, :abandoned(StudyLabel {
    study: id,
    snapshot: study.snapshot_number,
  }))
}

fn State.remove_study(edit self, id: Int) -> Study? {
  @studies.remove(try @studies.find_where(study => study.id == id))
}
