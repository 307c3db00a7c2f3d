// One unfinished piece of work for a console, and what the console is told as it goes.
import ./grid { Grid, Name }
import ./outage { Outcome }
import ./plan { Plan }
import ./preparation { Preparation }
import ./protocol { Conclusion, Finding, Message, Started }
import ./report
import ./sweep { Sweep }

pub type ConsoleId = distinct Int

pub type Work =
  | what_if(grid: Frozen<Grid>, line: Size?)
  | preparing(Frozen<Preparation>)
  | sweep(Sweep)

pub data Study {
  id: Int,
  console: ConsoleId,
  snapshot_number: Int,
  plan_base: Frozen<Grid>?,  // if it has a plan, the snapshot's network that it was applied to
  work: Work,
}

// A few milliseconds of work: one outcome to check, or one step of getting a planned sweep ready.
pub type Task = check(grid: Frozen<Grid>, lost: Size?) | prepare(Frozen<Preparation>)
pub data Job { study: Int, task: Task }

pub fn Study.is_what_if(self) -> Bool { @work is :what_if(_, _) }

// What its messages say in `planned`.
pub fn Study.planned(self) -> Bool? { @plan_base.map(_ => true) }

// The network as it was loaded, before any plan.
pub spec fn Study.base(self) -> Grid {
  if @plan_base is some(base) { base } else { @work.network() }
}

// It's a study of the network that this plan gives, or else it has no plan.
pub spec fn Study.has_plan(self, plan: Plan?) -> Bool {
  given = plan else return @plan_base is none
  @plan_base is some(base) and given.gives(base, @work.network())
}

pub spec fn Work.network(self) -> Grid {
  match self {
    :what_if(grid, _) => grid
    :preparing(preparation) => preparation.grid
    :sweep(sweep) => sweep.intact.grid
  }
}

// It's a sweep that has yet to check any of its lines, which are the ones that were listed.
pub spec fn Work.is_new_sweep(self, names: List<Name>?) -> Bool {
  match self {
    :what_if(_, _) => false
    :preparing(preparation) => sweep.are_listed(preparation.grid, preparation.lines, names)
    :sweep(sweep) => sweep.covers(names) and sweep.checked == 0
  }
}

pub spec fn Work.is_unfinished(self) -> Bool {
  self is not :sweep(sweep) or sweep.checked < sweep.lines.size
}

// It's what the work has to have done next.
pub spec fn Work.is_due(self, task: Task) -> Bool {
  match self {
    :what_if(grid, line) => identical(task, Task.check(grid, line))
    :preparing(preparation) => identical(task, Task.prepare(preparation))
    :sweep(sweep) => sweep.lines.get(sweep.checked) is some(line)
      and identical(task, Task.check(sweep.intact.grid, line))
  }
}

// It's the same console's question about the same lines, though more of the work may have been
// done.
pub spec fn Study.continues(self, earlier: Study) -> Bool {
  @id == earlier.id
    and @console == earlier.console
    and @snapshot_number == earlier.snapshot_number
    and identical(@plan_base, earlier.plan_base)
    and match (earlier.work, @work) {
      (:preparing(before), :preparing(now)) =>
        identical(now.grid, before.grid) and now.lines == before.lines
      (:preparing(before), :sweep(sweep)) => before.leads_to(sweep)
      (:sweep(before), :sweep(sweep)) =>
        identical(sweep.intact, before.intact) and identical(sweep.lines, before.lines)
      else => identical(@work, earlier.work)
    }
}

// What a console is told when its sweep starts.
pub fn Study.announce(self) -> Started {
  claim @is_announced_by(result)

  listed = match @work {
    :what_if(_, _) => panic("a what-if has only its answer")
    :preparing(preparation) => preparation.lines.size
    :sweep(sweep) => sweep.lines.size
  }

  Started { study: @id, snapshot: @snapshot_number, planned: @planned(), listed }
}

pub spec fn Study.is_announced_by(self, started: Started) -> Bool {
  started.study == @id
    and started.snapshot == @snapshot_number
    and @is_marked(started.planned)
    and match @work {
      :what_if(_, _) => false
      :preparing(preparation) => started.listed == preparation.lines.size
      :sweep(sweep) => started.listed == sweep.lines.size
    }
}

pub fn Study.next_job(self) -> Job {
  claim result.study == @id and @work.is_due(result.task)

  task: Task = match @work {
    :what_if(grid, line) => :check(grid, line)
    :preparing(preparation) => :prepare(preparation)
    :sweep(sweep) => {
      line = sweep.next_line() else panic("an unfinished sweep has a line left")
      :check(sweep.intact.grid, line)
    }
  }

  Job { study: @id, task }
}

// Keeps a step of a planned sweep's preparation. After the last, the sweep proper begins.
pub fn Study.advance(edit self, stepped: Frozen<Preparation>) {
  claim @continues(old self)

  if @work is not :preparing(before)
      or stepped.grid != before.grid
      or stepped.lines != before.lines {
    panic("that's another job's preparation")
  }

  @work = if stepped.sweep() is some(sweep) { :sweep(sweep) } else { :preparing(stepped) }
}

// What a job gives the console. The study is finished once there's a last message.
pub data Progress { update: Finding? = none, last: Message? = none }

pub spec fn Progress.messages(self) -> [Message] {
  (if @update is some(finding) { [Message.checked(finding)] } else { [] })
    + (if @last is some(message) { [message] } else { [] })
}

// The study is as it stands once it has recorded the outcome.
pub spec fn Progress.tells_of(self, study: Study, outcome: Outcome) -> Bool {
  match study.work {
    :what_if(_, _) => @update is none
      and @last is some(:answer(answer))
      and is_finding(answer, study, outcome)
      and match study.plan_base {
        some(base) => answer.result.shows_planned_flows(outcome, base)
        none => answer.result.shows_every_flow(outcome)
      }
    :preparing(_) => false
    :sweep(sweep) => @update is some(finding)
      and is_finding(finding, study, outcome)
      and if sweep.checked < sweep.lines.size {
        @last is none
      } else {
        @last is some(:verdict(conclusion)) and concludes(conclusion, study, sweep)
      }
  }
}

spec fn is_finding(finding: Finding, study: Study, outcome: Outcome) -> Bool {
  finding.study == study.id
    and finding.snapshot == study.snapshot_number
    and study.is_marked(finding.planned)
    and finding.result.tells_of(outcome)
}

pub spec fn Study.is_marked(self, planned: Bool?) -> Bool {
  if @plan_base is none { planned is none } else { planned == true }
}

spec fn concludes(conclusion: Conclusion, study: Study, sweep: Sweep) -> Bool {
  conclusion.study == study.id
    and conclusion.snapshot == study.snapshot_number
    and study.is_marked(conclusion.planned)
    and conclusion.checked == sweep.lines.size
    and conclusion.failed == sweep.outcomes.count(outcome => not outcome.is_safe())
    and conclusion.intact_passed == sweep.intact.is_safe()
    and (conclusion.verdict is :secure) == (conclusion.failed == 0 and conclusion.intact_passed)
    and conclusion.verdict is not :incomplete
    and conclusion.stopped is none
}

pub fn Study.record(edit self, outcome: Outcome) -> Progress {
  claim @continues(old self) and result.tells_of(self, outcome)
  claim outcome.grid == @work.network() and match old @work {
    :what_if(_, line) => outcome.lost == line
    :preparing(_) => false
    :sweep(sweep) => outcome.lost == sweep.lines.get(sweep.checked)
  }

  claim if old @work is :sweep(before) and @work is :sweep(sweep) {
    identical(sweep.outcomes, before.outcomes + [outcome])
  }

  claim if result.last is some(:verdict(conclusion)) and conclusion.verdict is :secure {
    @work is :sweep(sweep) and sweep.has_passed_everything()
  }

  (study, snapshot, planned) = (@id, @snapshot_number, @planned())
  match edit @work {
    :what_if(grid, line) => {
      if outcome.lost != line or outcome.grid != grid { panic("that's another job's outcome") }

      full = match @plan_base {
        some(base) => report.with_open_lines(outcome, base)
        none => report.full(outcome)
      }

      Progress { last: :answer(Finding { study, snapshot, planned, result: full }) }
    }
    :preparing(_) => panic("a sweep has no outcome until it's ready")
    :sweep(sweep) => {
      // allow(slow-guard): comparing two networks costs far less than solving one.
      sweep.record(outcome)
      update = Finding { study, snapshot, planned, result: report.brief(outcome) }
      if not sweep.is_finished() { return Progress { update } }
      Progress { update, last: :verdict(@conclude()) }
    }
  }
}

// Sums up a sweep as it stands. If it has failures left to check, that's because it was stopped.
pub fn Study.conclude(self) -> Conclusion {
  claim if @work.is_unfinished() {
    @is_summed_up(result)
  } else {
    @work is :sweep(sweep) and concludes(result, self, sweep)
  }

  tally = match @work {
    :what_if(_, _) => panic("a what-if has no verdict")
    :preparing(preparation) => preparation.tally()
    :sweep(sweep) => sweep.tally()
  }

  Conclusion {
    study: @id,
    snapshot: @snapshot_number,
    planned: @planned(),
    verdict: tally.verdict(),
    checked: tally.checked,
    failed: tally.failed,
    intact_passed: tally.intact_passed,
    stopped: if tally.left > 0 { true } else { none },
  }
}

// It's the verdict of this sweep if it's stopped now. It counts the results that were recorded, and
// is insecure exactly if one of them or the intact network failed.
pub spec fn Study.is_summed_up(self, conclusion: Conclusion) -> Bool {
  is_clean = conclusion.failed == 0 and conclusion.intact_passed
  conclusion.study == @id
    and conclusion.snapshot == @snapshot_number
    and @is_marked(conclusion.planned)
    and conclusion.stopped == true
    and (if is_clean { conclusion.verdict is :incomplete } else { conclusion.verdict is :insecure })
    and match @work {
      :what_if(_, _) => false
      :preparing(preparation) => conclusion.checked == 0
        and conclusion.failed == 0
        and preparation.intact is some(intact)
        and intact.grid == preparation.grid
        and intact.lost is none
        and conclusion.intact_passed == intact.is_safe()
      :sweep(sweep) => conclusion.checked == sweep.outcomes.size
        and conclusion.failed == sweep.outcomes.count(outcome => not outcome.is_safe())
        and conclusion.intact_passed == sweep.intact.is_safe()
    }
}
