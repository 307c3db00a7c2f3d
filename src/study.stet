// One unfinished piece of work for a console, and what the console is told as it goes.
import ./grid { Grid }
import ./outage { Outcome }
import ./protocol { Conclusion, Finding, Message }
import ./report
import ./sweep { Sweep }

pub type ConsoleId = distinct Int
pub type Work = what_if(grid: Frozen<Grid>, line: Size) | sweep(Sweep)
pub data Study { id: Int, console: ConsoleId, snapshot_number: Int, work: Work }

// One failure for the worker to check.
pub data Job { study: Int, grid: Frozen<Grid>, line: Size }

pub fn Study.is_what_if(self) -> Bool { @work is :what_if(_, _) }

pub fn Study.next_job(self) -> Job {
  match @work {
    :what_if(grid, line) => Job { study: @id, grid, line }
    :sweep(sweep) => {
      line = sweep.next_line() else panic("an unfinished sweep has a line left")
      Job { study: @id, grid: sweep.intact.grid, line }
    }
  }
}

// What a job gives the console. The study is finished once there's a last message.
pub data Progress { update: Finding? = none, last: Message? = none }

pub fn Study.record(edit self, outcome: Outcome) -> Progress {
  claim @snapshot_number == old @snapshot_number
  claim if result.last is some(:verdict(conclusion)) and conclusion.verdict is :secure {
    @work is :sweep(sweep) and sweep.has_passed_everything()
  }

  (study, snapshot) = (@id, @snapshot_number)
  match edit @work {
    :what_if(_, _) => Progress {
      last: :answer(Finding { study, snapshot, result: report.full(outcome) }),
    }
    :sweep(sweep) => {
      // allow(slow-guard): comparing two networks costs far less than solving one.
      sweep.record(outcome)
      update = Finding { study, snapshot, result: report.brief(outcome) }
      verdict = sweep.verdict() else return Progress { update }
      conclusion = Conclusion {
        study,
        snapshot,
        verdict,
        checked: sweep.checked,
        failed: sweep.failed,
        intact_passed: sweep.intact.passes(),
      }

      Progress { update, last: :verdict(conclusion) }
    }
  }
}
