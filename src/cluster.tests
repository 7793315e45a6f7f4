import ./clinic { Model, People }
import ./helpers {
  FewCases, progress, range_by_hand, range_only, results_alone, stricken, village, village_scenario,
  with_cover,
}

const ordinary = Setup {
  workers: 4,
  slowest: 1,
  fastest: 40,
  batch: 3,
  faults: Faults { loss_percent: 10, repeat_percent: 5, max_delay: 5 },
  crash_rate: 2,
  max_downtime: 100,
  seed: 1,
}

// One settles early, one settles late, and one runs out of trials.
fn three_scenarios(seed: Int) -> List<Scenario> {
  model = Model { ..village, seed }
  [
    Scenario { ..village_scenario(2), model: Model { ..model, spread: 0.5 } },
    Scenario { ..village_scenario(0.6), model },
    Scenario { ..village_scenario(0.01, 40), model: Model { ..model, spread: 3 } },
  ]
}

fn run_quietly(scenarios: [Scenario], setup: Setup) -> Cluster {
  run(scenarios, setup, (_, _) => {})
}

fn expect_lone_runners_results(scenarios: [Scenario], setup: Setup) {
  results = run_quietly(scenarios, setup).coordinator.boards.map(board => board.series.results)
  expect results == scenarios.map(scenario => results_alone(scenario))
}

// A cluster's cost grows with its workers and its delays, so the largest have a test of their own.
type SmallSetup = Setup where it.workers <= 12 and it.faults.max_delay <= 80

test "whatever the cluster, the results are a lone runner's" (setup: SmallSetup, seed: Int) {
  set_time_limit(120s)
  expect_lone_runners_results(three_scenarios(seed), setup)
}

test "whatever the cluster, N and the range are a lone runner's" (setup: SmallSetup, seed: Int) {
  set_time_limit(120s)
  model = Model { ..village, seed }
  scenarios = [
    range_only(75, 1, 80),
    with_cover(village_scenario(0.7, 80), 60, 1),
    range_only(99, 0, 40),
  ].map(scenario => Scenario { ..scenario, model })
  boards = run_quietly(scenarios, setup).coordinator.boards
  for at, percent in [75, 60, 99] {
    results = results_alone(scenarios[at])
    expect boards[at].series.results == results
    expect boards[at].series.range == range_by_hand(results, percent)
  }
}

test "whatever the cluster, a limit on cases stops each row where it would a lone runner" (
  setup: SmallSetup,
  seed: Int,
  max_cases: FewCases,
) {
  set_time_limit(120s)
  scenarios = three_scenarios(seed).map(scenario => Scenario { ..scenario, max_cases })
  expect_lone_runners_results(scenarios, setup)
}

test "a scenario gets no new trial once its finished ones have followed the limit" (seed: Int) {
  // The first worker is slow, so the others finish many trials ahead of their turn.
  scenario = Scenario { ..village_scenario(0.01), max_cases: 3000 }
  var cases = 0
  _ = run([scenario], Setup { ..ordinary, seed }, (_, event) => {
    if event is :finished(_, job) { cases += job.trial.cases() }
    if event is :issued(_, _) { expect cases < 3000 }
  })

  expect cases >= 3000
}

test "it finishes on the worst network, whose delays are far longer than a lease" {
  faults = Faults { loss_percent: 90, repeat_percent: 100, max_delay: 1000 }
  expect_lone_runners_results(three_scenarios(1), Setup { ..ordinary, faults })
}

test "saved progress finishes trials that are far longer than any worker stays up" {
  // A trial takes 600 ticks, and a worker lasts for 20 on average.
  model = Model { ..village, population: 600, first_cases: 600 }
  setup = Setup { ..ordinary, fastest: 1, crash_rate: 50, max_downtime: 5 }
  expect_lone_runners_results([Scenario { ..village_scenario(100), model }], setup)
}

test "it finishes with far more workers than trials" {
  expect_lone_runners_results(three_scenarios(1), Setup { ..ordinary, workers: 1000 })
}

test "more workers finish sooner" {
  even = Setup { ..ordinary, slowest: 10, fastest: 10 }
  one = run_quietly(three_scenarios(1), Setup { ..even, workers: 1 })
  expect 2 * run_quietly(three_scenarios(1), even).now < one.now
}

test "crashes cost time" {
  steady = run_quietly(three_scenarios(1), Setup { ..ordinary, crash_rate: 0 })
  expect 2 * steady.now < run_quietly(three_scenarios(1), Setup { ..ordinary, crash_rate: 20 }).now
}

test "a seed repeats a run exactly" {
  first = run_quietly(three_scenarios(1), ordinary)
  second = run_quietly(three_scenarios(1), ordinary)
  expect first.now == second.now and first.network.sent == second.network.sent
  expect first.network.sent
    != run_quietly(three_scenarios(1), Setup { ..ordinary, seed: 2 }).network.sent
}

test "each trial is handed out once and finishes once, and none after its scenario stops" (
  seed: Int,
) {
  var issued = [0, 0, 0], finished = Set<(Size, Int)>(), stopped = Set<Size>(), crashes = 0
  setup = Setup { ..ordinary, crash_rate: 10, seed }
  cluster = run(three_scenarios(1), setup, (_, event) => match event {
    :issued(_, job) => {
      issued[job.scenario] += 1
      expect job.trial.number == issued[job.scenario] and not stopped.has(job.scenario)
    }
    :inherited(_, job) => {
      expect not finished.has((job.scenario, job.trial.number)) and not stopped.has(job.scenario)
    }
    :finished(_, job) => { expect finished.add((job.scenario, job.trial.number)) }
    :stopped(scenario, trials) => {
      expect stopped.add(scenario)
      for number in 1..=trials { expect finished.has((scenario, number)) }
    }
    :worker_crashed(_, _) | :coordinator_crashed(_) => crashes += 1
    :went_silent(_) => {}
  })

  expect stopped.size == 3 and cluster.counts.crashes == crashes
}

test "speeds rise evenly" {
  expect [1, 2, 3, 4].map(worker => Int(ordinary.speed_of(worker))) == [1, 14, 27, 40]
  expect Setup { ..ordinary, workers: 1 }.speed_of(1) == 1
}

// Crashes that are frequent, and short enough for the nodes to get some work between them.
const shaky = Setup { ..ordinary, crash_rate: 20, max_downtime: 8 }

// Shows the cluster before and after each of its first ticks, and what happened in between. Its
// scenario is far from stopping by then.
fn for_each_tick(setup: Setup, ticks: Size, check: fn(Cluster, List<Event>, Cluster)) {
  var cluster = Cluster([Scenario { ..village_scenario(0.01, 100_000), model: stricken }], setup)
  for _ in 0..ticks {
    before = copy cluster
    events = cluster.tick()
    check(before, events, cluster)
  }
}

fn in_flight(cluster: Cluster) -> List<Message> {
  var network = copy cluster.network, messages = List<Message>()
  for delay in 1..=cluster.setup.faults.max_delay {
    messages.append(network.arrivals(cluster.now + delay))
  }

  messages
}

fn statuses_in_flight(cluster: Cluster, worker: Int) -> Int {
  in_flight(cluster).count(message => message is :status(status) and status.worker == worker)
}

test "a worker that crashes loses its work, and holds and sends nothing while it's down" {
  var back_at = [0, 0, 0, 0], lost_work = 0
  for_each_tick(shaky, 1000, (before, events, after) => {
    for event in events {
      :worker_crashed(worker, until) = event else continue
      back_at[worker - 1] = until
      if before.machines[worker - 1].worker.jobs.any(job => job.trial.cases() > 0) {
        lost_work += 1
      }
    }

    for at, machine in after.machines {
      expect machine.power.is_on(after.now) == (after.now >= back_at[at])
      if after.now >= back_at[at] { continue }
      expect machine.worker.jobs.is_empty()
      expect statuses_in_flight(after, at + 1) <= statuses_in_flight(before, at + 1)
    }
  })

  expect lost_work >= 20
}

// What a worker that has only just joined would be given.
fn offer_to_newcomer(cluster: Cluster) -> List<(Int, Int)> {
  var coordinator = copy cluster.coordinator
  progress(coordinator.receive(cluster.now, Status { worker: 99, jobs: [] }).jobs)
}

// `open` has each open trial's number and its saved cases, in order.
data SavedWork { results: List<People>, open: List<(Int, Int)> }

fn saved_work(cluster: Cluster) -> SavedWork {
  board = cluster.coordinator.boards[0]
  open = board.open.map((number, saved) => (number, Int(saved.cases())))
  SavedWork { results: board.series.results, open: open.sorted() }
}

test "a coordinator that crashes keeps what was saved, and forgets who holds it" {
  var forgotten = 0
  for_each_tick(shaky, 1000, (before, events, after) => {
    if not events.any(event => event is :coordinator_crashed(_)) { return }
    expect saved_work(after) == saved_work(before)

    lowest = saved_work(after).open.first_items(shaky.batch)
    expect offer_to_newcomer(after).first_items(lowest.size) == lowest
    if offer_to_newcomer(before) != offer_to_newcomer(after) { forgotten += 1 }
  })

  expect forgotten >= 10
}

test "a coordinator that's down saves nothing and gives no orders" {
  var back_at = 0, ticks_down = 0
  for_each_tick(shaky, 1000, (before, events, after) => {
    for event in events {
      if event is :coordinator_crashed(until) { back_at = until }
    }

    if after.now >= back_at { return }
    ticks_down += 1
    expect saved_work(after) == saved_work(before)
    expect not in_flight(after).any(sent => sent is :orders(orders) and orders.sent_at == after.now)
  })

  expect ticks_down >= 30
}

test "a running machine crashes at the rate that was asked for, and for any allowed time" {
  setup = Setup { ..ordinary, crash_rate: each(0, 1, 50), max_downtime: 4 }
  var power = Power {}, rng = random.new(1), ticks_up = 0, downtimes = List<Int>()
  for now in 0..200_000 {
    was_on = power.is_on(now)
    if was_on { ticks_up += 1 }
    if power.may_crash(now, setup, edit rng) {
      expect was_on
      downtimes.push(power.back_at - now)
    }
  }

  // The count is within three standard deviations.
  expected = ticks_up * setup.crash_rate / 1000
  expect (downtimes.size - expected).abs() <= 3 * expected.isqrt()
  if setup.crash_rate > 0 { expect Set.of(downtimes) == Set.of([1, 2, 3, 4]) }
}

test "each worker works at its own speed" {
  // Every worker has its first orders by the third tick.
  faults = Faults { loss_percent: 0, repeat_percent: 0, max_delay: 1 }
  var cluster = Cluster([Scenario { ..village_scenario(1), model: stricken }], Setup {
    ..ordinary,
    faults,
    crash_rate: 0,
  })

  for _ in 0..3 { _ = cluster.tick() }
  expect cluster.machines.map(machine => Int(machine.worker.jobs[0].trial.cases()))
    == [1, 14, 27, 40]
}
