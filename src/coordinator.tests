import ./clinic { Hundredths, Model, People, Percent, Spread }
import ./cover { Cover, CoverPercent }
import ./helpers {
  finished_trial, progress, range_by_hand, range_only, results_alone, stricken, trial_after,
  village, village_scenario, with_cover,
}
import ./worker { Worker }

fn one_scenario() -> Coordinator {
  Coordinator([Scenario { ..village_scenario(1), model: stricken }], batch: 2)
}

// Each pair, in and out, is a trial's number and its cases.
fn Coordinator.hear(
  edit self,
  now: Tick,
  worker: WorkerId,
  trials: [(Int, Size)],
) -> List<(Int, Int)> {
  @tick(now)
  jobs = trials.map(((number, cases)) => Job { scenario: 0, trial: trial_after(cases, number) })
  progress(@receive(now, Status { worker, jobs }).jobs)
}

test "workers get batches in number order, and are topped up as they finish" {
  var coordinator = one_scenario()
  expect coordinator.hear(0, 1, []) == [(1, 0), (2, 0)]
  expect coordinator.hear(0, 2, []) == [(3, 0), (4, 0)]
  expect coordinator.hear(5, 1, [(1, 60), (2, 8)]) == [(2, 8), (5, 0)]
}

test "a worker that lost its orders, or its memory, gets the same trials again" {
  var coordinator = one_scenario()
  _ = coordinator.hear(0, 1, [])
  _ = coordinator.hear(10, 1, [(1, 25), (2, 0)])
  expect coordinator.hear(20, 1, []) == [(1, 25), (2, 0)]
}

test "a silent worker's trials are inherited with their progress, once its lease is over" {
  var coordinator = one_scenario()
  _ = coordinator.hear(0, 1, [])
  _ = coordinator.hear(10, 1, [(1, 25), (2, 0)])
  expect coordinator.hear(60, 2, []) == [(3, 0), (4, 0)]
  expect coordinator.hear(61, 3, []) == [(1, 25), (2, 0)]

  // The first worker turns up again. It has lost the trials, but its work still counts.
  expect coordinator.hear(62, 1, [(1, 60), (2, 33)]) == [(5, 0), (6, 0)]
  expect coordinator.hear(63, 3, [(1, 30), (2, 0)]) == [(2, 33), (7, 0)]
}

test "a worker that turns up again keeps the trials that nobody has taken" {
  var coordinator = one_scenario()
  for worker in [1, 2] { _ = coordinator.hear(0, worker, []) }
  expect coordinator.hear(99, 2, [(3, 9), (4, 0)]) == [(3, 9), (4, 0)]
}

test "a status that comes late doesn't give a worker more than a batch" {
  var coordinator = one_scenario()
  for worker in [1, 2] { _ = coordinator.hear(0, worker, []) }
  expect coordinator.hear(99, 2, []) == [(1, 0), (2, 0)]
  expect coordinator.hear(100, 2, [(3, 9), (4, 0)]) == [(1, 0), (2, 0)]
}

test "a crash keeps saved progress, and frees every trial" {
  var coordinator = one_scenario()
  _ = coordinator.hear(0, 1, [])
  _ = coordinator.hear(10, 1, [(1, 25), (2, 0)])
  coordinator.crash()
  expect coordinator.hear(11, 2, []) == [(1, 25), (2, 0)]
}

// Each job's trial number, and its scenario.
fn numbers(jobs: [Job]) -> List<(Int, Int)> {
  jobs.map(job => (job.trial.number, Int(job.scenario)))
}

test "abandoned trials go out lowest number first, whatever their scenario, and before new ones" {
  same = village_scenario(1)
  var coordinator = Coordinator([same, same], batch: 3)
  for worker in [1, 2] { _ = coordinator.receive(0, Status { worker, jobs: [] }) }
  if each(true, false) { coordinator.crash() } else { coordinator.tick(51) }

  var given = List<Job>()
  for worker in [3, 4, 5] {
    given.append(coordinator.receive(51, Status { worker, jobs: [] }).jobs)
  }

  expect numbers(given) == [(1, 0), (1, 1), (2, 0), (2, 1), (3, 0), (3, 1), (4, 0), (4, 1), (5, 0)]
}

test "any status renews a lease, and only a worker that's silent is said to be" {
  var coordinator = one_scenario()
  for worker in [1, 2] { _ = coordinator.hear(0, worker, []) }
  _ = coordinator.hear(40, 1, [])
  expect coordinator.hear(90, 3, []) == [(3, 0), (4, 0)]
  expect coordinator.take_events().filter_map(event => {
    if event is :went_silent(worker) { worker } else { none }
  }) == [2]
}

test "every trial in a status is saved, even in the largest batch" {
  var coordinator = Coordinator([Scenario { ..village_scenario(0.01), model: stricken }], 100)
  _ = coordinator.hear(0, 1, [])
  _ = coordinator.hear(1, 1, List.filled_by(60, at => (at + 1, Size(60))))
  reported = List.filled_by(100, at => (at + 61, Size(at % 59 + 1)))
  expect coordinator.hear(2, 1, reported) == reported.map(((number, cases)) => (number, Int(cases)))
}

test "a worker ignores the coordinator's older orders, if they arrive last" {
  var coordinator = one_scenario(), worker = Worker(1)
  older = coordinator.receive(5, Status { worker: 1, jobs: [] })
  done = [Job { scenario: 0, trial: trial_after(60, 1) }]
  worker.receive(coordinator.receive(6, Status { worker: 1, jobs: done }))
  worker.receive(older)
  expect progress(worker.jobs) == [(2, 0), (3, 0)]
}

// How many of the first `count` trials go to each scenario, if each is finished at once.
fn effort(scenarios: [Scenario], count: Int) -> List<Int> {
  var coordinator = Coordinator(scenarios, batch: 1), jobs = List<Job>()
  for now in 0..count {
    orders = coordinator.receive(now, Status { worker: 1, jobs })
    jobs = orders.jobs.map(job => Job {
      ..job,
      trial: finished_trial(job.trial.model, job.trial.number),
    })
  }

  coordinator.boards.map(board => Int(board.issued))
}

// These two run for long enough that the margin's made-up trial no longer weighs much.
test "half the margin gets about four times the effort" {
  scenarios = [village_scenario(0.02, 5000), village_scenario(0.01, 5000)]
  expect effort(scenarios, 5000) is [wide, narrow] and 3 * wide < narrow < 5 * wide
}

test "effort goes to the scenario whose results vary more" {
  varied = village_scenario(0.01, 5000)
  calm = Scenario { ..varied, model: Model { ..varied.model, spread: 0 } }
  expect effort([calm, varied], 5000) is [few, many] and 4 * few < many
}

test "a scenario whose mean is tight, or isn't wanted, still competes while its range is wide" {
  // The rival needs over 300 trials, but after 150 it's less loose than a range that's a bed out.
  rival = village_scenario(0.2, 5000)
  easy_mean = village_scenario(100, 5000)
  expect effort([rival, easy_mean], 300) == [300, 0]
  wide = each(with_cover(easy_mean, 80, 0), range_only(80, 0))
  expect effort([rival, wide], 300) is [_, many] and many >= 150
}

test "a scenario that has stopped gets no more trials" {
  expect effort([village_scenario(0.01, max_trials: 30), village_scenario(0.1)], 200) == [30, 170]
}

// The scenario of each trial in the first batch that's handed out.
fn first_batch(scenarios: [Scenario], batch: Batch) -> List<Int> {
  var coordinator = Coordinator(scenarios, batch)
  coordinator.receive(0, Status { worker: 1, jobs: [] }).jobs.map(job => Int(job.scenario))
}

test "a tie goes to the earlier scenario, and trials that are still out make one less loose" {
  // A scenario that has no trials yet counts as having one.
  same = village_scenario(1)
  expect first_batch([same, same, same], 9) == [0, 0, 1, 1, 2, 2, 0, 1, 2]

  // Half the margin is as loose with 4 trials out, and again with 8, as the other is with 1 and 2.
  expect first_batch([same, village_scenario(0.5)], 12) == [1, 1, 1, 1, 0, 0, 1, 1, 1, 1, 0, 1]
}

fn surge_of(model: Model) -> F64 {
  (F64(model.population * model.admitted_percent) / 100.0).ceil()
}

// The margin that a textbook would expect from this many trials, over the one that's wanted.
fn mean_looseness(scenario: Scenario, results: [People], trials: Int) -> F64 {
  wanted = scenario.margin else return 0.0
  surge = surge_of(scenario.model)
  var variance = surge * surge
  if results.size >= 2 {
    mean = F64(results.sum()) / F64(results.size)
    for beds in results { variance += (F64(beds) - mean).powi(2) }
    variance /= F64(results.size - 1)
  }

  1.96 * (variance / F64(max(trials, 1))).sqrt() / (F64(wanted.units) / 100.0)
}

// The measure that NOTES.md gives for a range.
fn range_looseness(scenario: Scenario, results: [People], trials: Int) -> F64 {
  wanted = scenario.cover else return 0.0
  var distance = max(surge_of(scenario.model), F64(wanted.margin + 1))
  if not results.is_empty() {
    range = range_by_hand(results, wanted.percent)
    if range.high is some(high) {
      distance = F64(max(range.enough - range.low, high - range.enough))
    }
  }

  shrinking = (F64(max(results.size, 1)) / F64(max(trials, 1))).sqrt()
  (distance + 1.0) / F64(wanted.margin + 1) * shrinking
}

fn expected_looseness(scenario: Scenario, results: [People], trials: Int) -> F64 {
  max(mean_looseness(scenario, results, trials), range_looseness(scenario, results, trials))
}

type MarginUnits = Int where 1 <= it <= 300
type FewBeds = Int where 0 <= it <= 5

data Town {
  spread: Spread,
  admitted_percent: Percent,
  margin: MarginUnits,
  cover: (CoverPercent, FewBeds)?,
  skips_mean: Bool,  // if it has cover
}

test "each new trial goes to the loosest scenario that has room, however the results come in" (
  towns: [Town; 3],
  picks: [u8; 200],
) {
  scenarios = towns.map(town => Scenario {
    ..village_scenario(1, max_trials: 80),
    margin: if town.skips_mean and town.cover is not none {
      none
    } else {
      Hundredths.units(town.margin)
    },
    model: Model { ..village, spread: town.spread, admitted_percent: town.admitted_percent },
    cover: town.cover.map(((percent, margin)) => Cover { percent, margin }),
  })

  // A new worker asks each time, and may bring the result of any trial that's out.
  var coordinator = Coordinator(scenarios, batch: 1), out = List<Job>(), issued = [0, 0, 0]
  for worker, pick in picks {
    var done = List<Job>()
    if pick % 4 != 3 and not out.is_empty() {
      job = out.remove(Int(pick) % out.size)
      done.push(Job { ..job, trial: finished_trial(job.trial.model, job.trial.number) })
    }

    given = coordinator.receive(0, Status { worker, jobs: done }).jobs
    var candidates = Map<Int, F64>()
    for at, board in coordinator.boards {
      results = board.series.results
      if board.series.has_stopped() or issued[at] >= min(80, 2 * results.size + 60) { continue }
      candidates[at] = expected_looseness(scenarios[at], results, issued[at])
    }

    expect given.size == min(1, candidates.size)
    for job in given {
      expect candidates.get(job.scenario) is some(chosen)
        and candidates.all((_, other) => other <= chosen * (1.0 + 1e-9))
      issued[job.scenario] += 1
      out.push(job)
    }
  }
}

fn Coordinator.has_one_place_for_each_trial(self) -> Bool {
  places = @abandoned.keys() + @leases.values().flat_map(lease => lease.trials)
  for scenario, board in @boards {
    for number, _ in board.open {
      if places.count(id => id == TrialId { number, scenario }) != 1 { return false }
    }
  }

  true
}

type Node = Int where 0 <= it <= 2

// What a hostile network and unreliable machines can do. Every message that was ever sent may be
// delivered at any time, and any number of times.
type Move =
  | work(Node, speed: u8)
  | talk(Node)
  | deliver_status(which: u8)
  | deliver_orders(which: u8)
  | wait(ticks: u8)
  | crash(Node)
  | crash_coordinator

test "after any history of three workers, one survivor reaches a lone runner's answer" (
  moves: List<Move>,
  survivor: Node,
) {
  scenarios = [village_scenario(1.2), Scenario { ..village_scenario(0.01, 30), model: stricken }]
  var coordinator = Coordinator(scenarios, batch: 3)
  var workers = [Worker(0), Worker(1), Worker(2)]
  var statuses = List<Status>(), orders = List<Orders>(), now = 0
  for move in moves {
    now += 1
    coordinator.tick(now)
    match move {
      :work(id, speed) => if workers[id].tick(now, speed) is some(status) { statuses.push(status) }
      :talk(id) => {
        reply = coordinator.receive(now, Status { worker: id, jobs: workers[id].jobs })
        workers[id].receive(reply)
        orders.push(reply)
      }
      :deliver_status(which) => if not statuses.is_empty() {
        orders.push(coordinator.receive(now, statuses[Int(which) % statuses.size]))
      }
      :deliver_orders(which) => if not orders.is_empty() {
        late = orders[Int(which) % orders.size]
        workers[late.worker].receive(late)
      }
      :wait(ticks) => now += ticks
      :crash(id) => workers[id] = Worker(id)
      :crash_coordinator => coordinator.crash()
    }

    expect coordinator.has_one_place_for_each_trial()
  }

  for later in now + 1..now + 300 {
    coordinator.tick(later)
    status = workers[survivor].tick(later, 200) else continue
    workers[survivor].receive(coordinator.receive(later, status))
  }

  expect coordinator.is_done()
  for at, board in coordinator.boards {
    expect board.series.results == results_alone(scenarios[at])
  }
}
