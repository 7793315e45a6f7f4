// The rules that the coordinator follows. Timing decides who works on what, but it can't reach an
// estimate, which only a Series makes.
import sorted { SortedMap }
import ./board { Board }
import ./events { Event }
import ./protocol { Job, Orders, Status, Tick, TrialId, WorkerId, lease_ticks }
import ./stopping { Scenario }

// How many trials a worker holds at once.
pub type Batch = Int where 1 <= it <= 100, "has to be from 1 to 100"

type Lease { last_heard: Tick, trials: List<TrialId> }

// A scenario's place in the queue for new trials. Those that have room sort first, then the looser,
// and then the earlier.
data Rank { is_full: Bool, tightness: u64, scenario: Size }

Rank is Ordered

fn rank_of(scenario: Size, board: Board) -> Rank {
  Rank { is_full: not board.can_issue(), tightness: u64.max_value() - board.looseness(), scenario }
}

// Each open trial is either in one lease or abandoned. A trial that closes is left where it is, and
// is dropped when it's next looked at.
pub type Coordinator {
  batch: Batch,
  pub readonly boards: List<Board>,  // one for each scenario
  running: SortedMap<Rank, ()>,      // the queue, so no message or tick looks at every board
  leases: Map<WorkerId, Lease> = Map(),
  abandoned: SortedMap<TrialId, ()> = SortedMap(),
  events: List<Event> = [],
}
  claim @abandoned.is_valid() and @running.is_valid()

  // The queue has each scenario that hasn't stopped, at its present rank, and nothing else.
  claim every at, board in @boards {
    board.series.has_stopped() or @running.has(rank_of(at, board))
  }
  claim every rank: Rank {
    if @running.has(rank) { is_running_at(@boards, rank) }
  }

  // No trial is forgotten.
  claim every pub method {
    if (old self).tracks_every_trial() { @tracks_every_trial() }
  }

  // No scenario is ever added, dropped or swapped for another.
  claim every method {
    @boards.size == (old @boards).size
      and every at, board in @boards { board.series.scenario == (old @boards)[at].series.scenario }
  }

  // Not even a crash loses a result or any saved progress.
  claim every method { @carries_on_from(old self) }

spec fn is_running_at(boards: [Board], rank: Rank) -> Bool {
  rank.scenario < boards.size
    and not boards[rank.scenario].series.has_stopped()
    and rank == rank_of(rank.scenario, boards[rank.scenario])
}

pub spec fn Coordinator.carries_on_from(self, earlier: Coordinator) -> Bool {
  @boards.size == earlier.boards.size
    and every at, board in @boards { board.carries_on_from(earlier.boards[at]) }
}

pub spec fn Coordinator.is_about(self, scenarios: [Scenario]) -> Bool {
  @boards.size == scenarios.size
    and every at, board in @boards { board.series.scenario == scenarios[at] }
}

spec fn is_open(boards: [Board], id: TrialId) -> Bool {
  id.scenario < boards.size and boards[id.scenario].open.has(id.number)
}

spec fn is_leased(leases: Map<WorkerId, Lease>, id: TrialId) -> Bool {
  any _, lease in leases { lease.trials.has(id) }
}

// Each open trial is in some worker's lease, or is waiting to be inherited.
pub spec fn Coordinator.tracks_every_trial(self) -> Bool {
  every id: TrialId {
    if is_open(@boards, id) { @abandoned.has(id) or is_leased(@leases, id) }
  }
}

spec fn is_as_saved(boards: [Board], job: Job) -> Bool {
  is_open(boards, job.id()) and identical(job.trial, boards[job.scenario].open[job.trial.number])
}

// The trial has closed, or it's unfinished and is saved at least this far along.
spec fn has_saved(boards: [Board], job: Job) -> Bool {
  if is_open(boards, job.id()) {
    not job.trial.is_finished()
      and boards[job.scenario].open[job.trial.number].cases() >= job.trial.cases()
  } else {
    true
  }
}

spec fn Coordinator.has_waiting_trial(self) -> Bool {
  any id: TrialId { @abandoned.has(id) and is_open(@boards, id) }
}

spec fn Coordinator.has_work_to_give(self) -> Bool {
  @has_waiting_trial() or any board in @boards { board.can_issue() }
}

pub fn Coordinator.new(scenarios: [Scenario], batch: Batch) -> Coordinator {
  claim result.is_about(scenarios) and result.tracks_every_trial()

  boards = scenarios.map(scenario => Board(scenario))
  var running = SortedMap<Rank, ()>()
  for at, board in boards { _ = running.put(rank_of(at, board), ()) }
  Coordinator { batch, boards, running }
}

pub fn Coordinator.is_done(self) -> Bool {
  claim result == @boards.all(board => board.series.has_stopped())

  @running.is_empty()
}

// Returns what has happened since the last call.
pub fn Coordinator.take_events(edit self) -> List<Event> { replace(edit @events, []) }

// Saves what the worker has done, tops up its batch, and returns all that it should now hold.
pub fn Coordinator.receive(edit self, now: Tick, status: Status) -> Orders {
  // The orders are the worker's new lease, and nobody else's changes.
  claim result.worker == status.worker and @leases[status.worker].last_heard == now
  claim @leases[status.worker].trials == result.jobs.map(job => job.id())
  claim every other: WorkerId {
    other == status.worker or @leases.get(other) == (old @leases).get(other)
  }

  // Every result and all progress that it reports is kept, if the trial was still open.
  claim every job in status.jobs {
    if is_open(old @boards, job.id()) { has_saved(@boards, job) }
  }

  // A trial is sent as it was last saved, so whoever inherits it gets its progress too.
  claim every job in result.jobs { is_as_saved(@boards, job) }

  // A worker isn't left short of work while there's any to give.
  claim result.jobs.size >= @batch or not @has_work_to_give()

  // No new trial is opened while an abandoned one is left waiting.
  claim if @has_waiting_trial() {
    every at, board in @boards { board.issued == (old @boards)[at].issued }
  }

  worker = status.worker
  for done, job in status.jobs {
    invariant @carries_on_from(old self)
    invariant every earlier in status.jobs[..done] {
      if is_open(old @boards, earlier.id()) { has_saved(@boards, earlier) }
    }

    @save(worker, job)
  }

  var jobs = @jobs_held_by(worker)
  while jobs.size < @batch {
    invariant @carries_on_from(old self)
    invariant every job in status.jobs {
      if is_open(old @boards, job.id()) { has_saved(@boards, job) }
    }

    invariant every job in jobs { is_as_saved(@boards, job) }
    invariant if @has_waiting_trial() {
      every at, board in @boards { board.issued == (old @boards)[at].issued }
    }

    invariant if (old self).tracks_every_trial() {
      every id: TrialId {
        if is_open(@boards, id) {
          @abandoned.has(id)
            or jobs.any(job => job.id() == id)
            or any other, lease in @leases { other != worker and lease.trials.has(id) }
        }
      }
    }

    jobs.push(@give_back(status) else @inherit(worker) else @issue(worker) else break)
  }

  @leases[worker] = Lease { last_heard: now, trials: jobs.map(job => job.id()) }
  prove every job in jobs { @leases[worker].trials.has(job.id()) }

  Orders { worker, sent_at: now, jobs }
}

// Frees the trials of every worker that has been silent for too long.
pub fn Coordinator.tick(edit self, now: Tick) {
  claim identical(@boards, old @boards)
  claim every worker, lease in old @leases { @leases.has(worker) == (now - lease.last_heard <= 50) }

  silent = @leases.filter_map((worker, lease) => {
    if now - lease.last_heard > lease_ticks { worker } else { none }
  })

  for at, worker in silent {
    invariant every other, _ in old @leases { @leases.has(other) == not silent[..at].has(other) }

    @events.push(:went_silent(worker))
    @release(worker)
  }
}

// A crash keeps the results and the saved progress, and loses track of the workers. Their next
// statuses say who has what.
pub fn Coordinator.crash(edit self) {
  claim identical(@boards, old @boards)
  claim every worker: WorkerId { not @leases.has(worker) }

  for worker in @leases.keys() { @release(worker) }
}

fn Coordinator.release(edit self, worker: WorkerId) {
  claim identical(@boards, old @boards)
  claim every other: WorkerId {
    @leases.has(other) == (other != worker and (old @leases).has(other))
  }

  claim if (old self).tracks_every_trial() { @tracks_every_trial() }

  lease = @leases.swap_remove(worker) else panic("only a worker with a lease is released")
  for id in lease.trials { _ = @abandoned.put(id, ()) }

  // This lease's trials are now abandoned, and every other trial is where it was.
  prove every id in lease.trials { @abandoned.has(id) }
  prove every id: TrialId {
    if (old @abandoned).has(id) { @abandoned.has(id) }
  }

  prove every other, kept in old @leases {
    other == worker or every id in kept.trials { is_leased(@leases, id) }
  }
}

fn Coordinator.save(edit self, worker: WorkerId, job: Job) {
  claim has_saved(@boards, job)
  claim identical(@leases, old @leases) and identical(@abandoned, old @abandoned)
  claim every at, board in @boards { board.issued == (old @boards)[at].issued }
  claim every id: TrialId {
    if is_open(@boards, id) { is_open(old @boards, id) }
  }

  edit board = @boards[job.scenario]
  if not board.open.has(job.trial.number) { return }

  _ = @running.remove(rank_of(job.scenario, board))
  board.save(job.trial)
  if job.trial.is_finished() { @events.push(:finished(worker, job)) }
  if board.series.has_stopped() {
    @events.push(:stopped(job.scenario, board.series.results.size))
  } else {
    _ = @running.put(rank_of(job.scenario, board), ())
  }
}

// A trial as it was last saved, or none if it has closed.
fn Coordinator.open_job(self, id: TrialId) -> Job? {
  claim (result is not none) == is_open(@boards, id)
  claim if result is some(job) { job.id() == id and is_as_saved(@boards, job) }

  Job { scenario: id.scenario, trial: try @boards[id.scenario].open.get(id.number) }
}

fn Coordinator.jobs_held_by(self, worker: WorkerId) -> List<Job> {
  claim every job in result { is_as_saved(@boards, job) }
  claim if @leases.get(worker) is some(lease) {
    every id in lease.trials {
      if is_open(@boards, id) { result.any(job => job.id() == id) }
    }
  }

  lease = @leases.get(worker) else return []
  lease.trials.filter_map(id => @open_job(id))
}

// Of the open trials that were abandoned, only this one has been taken, and nothing else changed.
spec fn took_only(before: Coordinator, after: Coordinator, taken: Job?) -> Bool {
  identical(after.boards, before.boards)
    and identical(after.leases, before.leases)
    and every id: TrialId {
      if is_open(before.boards, id) {
        before.abandoned.has(id)
          == (after.abandoned.has(id) or (taken is some(job) and job.id() == id))
      }
    }
}

// A worker that was only out of touch keeps a trial, unless another has taken it meanwhile.
fn Coordinator.give_back(edit self, status: Status) -> Job? {
  claim took_only(old self, self, result)
  claim if result is some(job) { is_as_saved(@boards, job) }

  for reported in status.jobs {
    invariant took_only(old self, self, none)

    if @abandoned.remove(reported.id()) is not none and @open_job(reported.id()) is some(job) {
      return job
    }
  }

  none
}

// An abandoned trial holds up every result after it, so it goes out before any new one.
fn Coordinator.inherit(edit self, worker: WorkerId) -> Job? {
  claim took_only(old self, self, result)
  claim if result is some(job) { is_as_saved(@boards, job) }
  claim if result is none {
    every id: TrialId { not @abandoned.has(id) }
  }

  // It's the lowest-numbered one that's still open.
  claim every id: TrialId {
    if (old @abandoned).has(id) and is_open(@boards, id) {
      result is some(job) and job.trial.number <= id.number
    }
  }

  loop {
    invariant took_only(old self, self, none)

    id = (try @abandoned.pop_first()).key
    job = @open_job(id) else continue
    @events.push(:inherited(worker, job))
    return job
  }
}

fn Coordinator.issue(edit self, worker: WorkerId) -> Job? {
  claim if result is some(job) {
    is_loosest(old @boards, job.scenario)
      and job.trial.number == (old @boards)[job.scenario].issued + 1
  }

  claim identical(@leases, old @leases) and identical(@abandoned, old @abandoned)
  claim every id: TrialId {
    is_open(@boards, id) == (is_open(old @boards, id) or (result is some(job) and job.id() == id))
  }

  claim if result is some(job) { is_as_saved(@boards, job) }
  claim if result is none {
    identical(self, old self) and not @boards.any(board => board.can_issue())
  }

  claim every job: Job {
    if is_as_saved(old @boards, job) { is_as_saved(@boards, job) }
  }

  scenario = try @loosest()
  edit board = @boards[scenario]
  _ = @running.remove(rank_of(scenario, board))
  job = Job { scenario, trial: board.issue() }
  _ = @running.put(rank_of(scenario, board), ())
  @events.push(:issued(worker, job))
  job
}

// This scenario has room for another trial, and none that has room is looser. A tie goes to the
// earlier one.
spec fn is_loosest(boards: [Board], chosen: Int) -> Bool {
  0 <= chosen < boards.size and boards[chosen].can_issue() and every at, board in boards {
    if board.can_issue() {
      board.looseness() <= boards[chosen].looseness()
        and (at >= chosen or board.looseness() < boards[chosen].looseness())
    }
  }
}

fn Coordinator.loosest(self) -> Size? {
  claim (result is none) == @boards.all(board => not board.can_issue())
  claim if result is some(at) { is_loosest(@boards, at) }

  first = (try @running.first()).key
  if first.is_full { none } else { first.scenario }
}
