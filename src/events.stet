// What happens during a run, for the trace and the summary. No rule depends on these.
import ./protocol { Job, Tick, WorkerId }

pub type Event =
  | issued(WorkerId, Job)
  | inherited(WorkerId, Job)
  | finished(WorkerId, Job)
  | went_silent(WorkerId)
  | stopped(scenario: Size, trials: Size)
  | worker_crashed(WorkerId, back_at: Tick)
  | coordinator_crashed(back_at: Tick)

pub data Counts { crashes: Int = 0, inherited: Int = 0, inherited_cases: Int = 0 }

pub fn Counts.add(edit self, event: Event) {
  match event {
    :worker_crashed(_, _) | :coordinator_crashed(_) => @crashes += 1
    :inherited(_, job) => {
      @inherited += 1
      @inherited_cases += job.trial.cases()
    }
    :issued(_, _) | :finished(_, _) | :went_silent(_) | :stopped(_, _) => {}
  }
}
