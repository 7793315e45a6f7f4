// The rules that a worker follows. It keeps nothing across a crash, and saves its progress by
// sending it to the coordinator.
import ./protocol { Job, Orders, Status, Tick, WorkerId, heartbeat_ticks }

pub type Worker {
  pub readonly id: WorkerId,
  pub readonly jobs: List<Job> = [],  // in the order that it will work on them
  newest_orders: Tick? = none,
  next_status: Tick = 0,
}

pub fn Worker.new(id: WorkerId) -> Worker { Worker { id } }

fn further_along(own: Job, ordered: Job) -> Job {
  claim result.trial.cases() == max(own.trial.cases(), ordered.trial.cases())

  if ordered.trial.cases() > own.trial.cases() { ordered } else { own }
}

// New trials go behind the ones that it already has, so a stream of quick trials can't keep a slow
// one waiting. A finished trial is kept, and reported again, until the orders leave it out.
pub fn Worker.receive(edit self, orders: Orders) {
  if @newest_orders is some(newest) and orders.sent_at < newest { return }
  @newest_orders = orders.sent_at

  kept = @jobs.filter_map(own => {
    further_along(own, try orders.jobs.first_where(job => job.id() == own.id()))
  })

  added = orders.jobs.filter(job => not kept.any(own => own.id() == job.id()))
  @jobs = kept + added
}

fn Worker.is_idle(self) -> Bool { @jobs.all(job => job.trial.is_finished()) }

// Does one tick's work, of up to `speed` cases. Returns a status to send if a heartbeat is due, or
// if it has just run out of work.
pub fn Worker.tick(edit self, now: Tick, speed: Size) -> Status? {
  was_idle = @is_idle()
  var budget = speed
  for edit job in @jobs { budget -= job.trial.advance(budget) }

  ran_out = @is_idle() and not was_idle
  if now < @next_status and not ran_out { return none }
  @next_status = now + heartbeat_ticks
  Status { worker: @id, jobs: @jobs }
}
