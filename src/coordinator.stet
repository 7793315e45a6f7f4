// The rules that the coordinator follows. Timing decides who works on what, but it can't reach an
// estimate, which only a Series makes.
import sorted { SortedSet }
import ./board { Board }
import ./events { Event }
import ./protocol { Job, Orders, Status, Tick, TrialId, WorkerId, lease_ticks }
import ./stopping { Scenario }

// How many trials a worker holds at once.
pub type Batch = Int where 1 <= it <= 100, "has to be from 1 to 100"

type Lease { last_heard: Tick, trials: List<TrialId> }

// Each open trial is either in one lease or abandoned. A trial that closes is left where it is, and
// is dropped when it's next looked at.
pub type Coordinator {
  batch: Batch,
  pub readonly boards: List<Board>,  // one for each scenario
  leases: Map<WorkerId, Lease> = Map(),
  abandoned: SortedSet<TrialId> = SortedSet(),
  events: List<Event> = [],
}
  // No scenario is ever added, dropped or swapped for another.
  claim every method {
    @boards.size == (old @boards).size
      and every at, board in @boards { board.series.scenario == (old @boards)[at].series.scenario }
  }

pub spec fn Coordinator.is_about(self, scenarios: [Scenario]) -> Bool {
  @boards.size == scenarios.size
    and every at, board in @boards { board.series.scenario == scenarios[at] }
}

pub fn Coordinator.new(scenarios: [Scenario], batch: Batch) -> Coordinator {
  claim result.is_about(scenarios)

  Coordinator { batch, boards: scenarios.map(scenario => Board(scenario)) }
}

pub fn Coordinator.is_done(self) -> Bool { @boards.all(board => board.series.has_stopped()) }

// Returns what has happened since the last call.
pub fn Coordinator.take_events(edit self) -> List<Event> { replace(edit @events, []) }

// Saves what the worker has done, tops up its batch, and returns all that it should now hold.
pub fn Coordinator.receive(edit self, now: Tick, status: Status) -> Orders {
  worker = status.worker
  for job in status.jobs { @save(worker, job) }

  var jobs = @jobs_held_by(worker)
  while jobs.size < @batch {
    jobs.push(@give_back(status) else @inherit(worker) else @issue(worker) else break)
  }

  @leases[worker] = Lease { last_heard: now, trials: jobs.map(job => job.id()) }
  Orders { worker, sent_at: now, jobs }
}

// Frees the trials of every worker that has been silent for too long.
pub fn Coordinator.tick(edit self, now: Tick) {
  silent = @leases.filter_map((worker, lease) => {
    if now - lease.last_heard > lease_ticks { worker } else { none }
  })

  for worker in silent {
    @events.push(:went_silent(worker))
    @release(worker)
  }
}

// A crash keeps the results and the saved progress, and loses track of the workers. Their next
// statuses say who has what.
pub fn Coordinator.crash(edit self) {
  for worker in @leases.keys() { @release(worker) }
}

fn Coordinator.release(edit self, worker: WorkerId) {
  lease = @leases.swap_remove(worker) else panic("only a worker with a lease is released")
  for id in lease.trials { _ = @abandoned.add(id) }
}

fn Coordinator.save(edit self, worker: WorkerId, job: Job) {
  edit board = @boards[job.scenario]
  if not board.open.has(job.trial.number) { return }

  board.save(job.trial)
  if job.trial.is_finished() { @events.push(:finished(worker, job)) }
  if board.series.has_stopped() {
    @events.push(:stopped(job.scenario, board.series.results.size))
  }
}

// A trial as it was last saved, or none if it has closed.
fn Coordinator.open_job(self, id: TrialId) -> Job? {
  Job { scenario: id.scenario, trial: try @boards[id.scenario].open.get(id.number) }
}

fn Coordinator.jobs_held_by(self, worker: WorkerId) -> List<Job> {
  lease = @leases.get(worker) else return []
  lease.trials.filter_map(id => @open_job(id))
}

// A worker that was only out of touch keeps a trial, unless another has taken it meanwhile.
fn Coordinator.give_back(edit self, status: Status) -> Job? {
  for reported in status.jobs {
    if @abandoned.remove(reported.id()) and @open_job(reported.id()) is some(job) { return job }
  }

  none
}

// An abandoned trial holds up every result after it, so it goes out before any new one.
fn Coordinator.inherit(edit self, worker: WorkerId) -> Job? {
  loop {
    id = try @abandoned.pop_first()
    job = @open_job(id) else continue
    @events.push(:inherited(worker, job))
    return job
  }
}

fn Coordinator.issue(edit self, worker: WorkerId) -> Job? {
  claim if result is some(job) {
    is_loosest(old @boards, job.scenario)
      and job.trial.number == (old @boards)[job.scenario].issued + 1
  }

  scenario = try @loosest()
  job = Job { scenario, trial: @boards[scenario].issue() }
  @events.push(:issued(worker, job))
  job
}

// This scenario has room for another trial, and none that has room is looser. A tie goes to the
// earlier one.
spec fn is_loosest(boards: [Board], chosen: Int) -> Bool {
  0 <= chosen < boards.size and boards[chosen].can_issue() and every at, board in boards {
    if board.can_issue() {
      board.looseness() <= boards[chosen].looseness()
        and (at >= chosen or board.looseness() < boards[chosen].looseness())
    }
  }
}

fn Coordinator.loosest(self) -> Size? {
  claim (result is none) == @boards.all(board => not board.can_issue())
  claim if result is some(at) { is_loosest(@boards, at) }

  var best: Size? = none, highest = 0.0
  for at, board in @boards {
    invariant (best is none) == every earlier in 0..at { not @boards[earlier].can_issue() }
    invariant if best is some(chosen) {
      chosen < at
        and is_loosest(@boards[..at], chosen)
        and identical(highest, @boards[chosen].looseness())
    }

    if not board.can_issue() { continue }
    looseness = board.looseness()
    if best is none or looseness > highest {
      best = at
      highest = looseness
    }
  }

  best
}
