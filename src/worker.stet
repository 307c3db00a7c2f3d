// Does one short job at a time, on a helper thread, and chooses afresh after each. So a new
// what-if waits only for the job that's under way and for earlier what-ifs.
import cores
import shared_state
import tasks
import ./outage
import ./state { Shared, State, job_ready }
import ./study { Job }

pub fn run() {
  tasks.workers(
    max_tasks: 1,  // next_job doesn't reserve its job, so a second worker would get the same one.
    () => job_ready.wait_for_item(() => shared_state.read(Shared, state => state.next_job())),
    job => {
      // No job is passed over in silence.
      claim run_job(job) returned _ or State.abandon(id: job.study) returned _

      tasks.isolated(() => run_job(job)) catch why {
        Log.line("study {job.study} was abandoned: {why}")
        shared_state.change(Shared, (state, tx) => state.abandon(edit tx, job.study))
      }
    },
  )
}

fn run_job(job: Job) {
  // The study gets the result of its own job.
  claim before State.finish_check(_, _, study, outcome) {
    study == job.study
      and job.task is :check(grid, lost)
      and identical(outcome.grid, grid)
      and outcome.lost == lost
  }

  claim before State.finish_step(_, study, stepped) {
    study == job.study
      and job.task is :prepare(preparation)
      and identical(stepped.grid, preparation.grid)
      and stepped.lines == preparation.lines
  }

  // Every job's result is handed in, by a change that isn't rolled back.
  claim shared_state.change never failed and match job.task {
    :check(_, _) => State.finish_check returned _
    :prepare(_) => State.finish_step returned _
  }

  // A job takes milliseconds, so even a shutdown waits for it.
  match job.task {
    :check(grid, lost) => {
      outcome = tasks.uncanceled(forever, () => cores.compute(() => outage.check(grid, lost)))
        else panic("only a cancel or a deadline stops a check")
      shared_state.change(Shared, (state, tx) => state.finish_check(edit tx, job.study, outcome))
    }
    :prepare(preparation) => {
      stepped = tasks.uncanceled(
        forever,
        () => cores.compute(() => Frozen.of(preparation.after_step())),
      ) else panic("only a cancel or a deadline stops a step")
      shared_state.change(Shared, (state, _) => state.finish_step(job.study, stepped))
    }
  }
}
