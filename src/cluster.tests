import ./clinic { Model }
import ./helpers { results_alone, village, village_scenario }

const ordinary = Setup {
  workers: 4,
  slowest: 1,
  fastest: 40,
  batch: 3,
  faults: Faults { loss_percent: 10, repeat_percent: 5, max_delay: 5 },
  crash_rate: 2,
  max_downtime: 100,
  seed: 1,
}

// One settles early, one settles late, and one runs out of trials.
fn three_scenarios(seed: Int) -> List<Scenario> {
  model = Model { ..village, seed }
  [
    Scenario { ..village_scenario(2), model: Model { ..model, spread: 0.5 } },
    Scenario { ..village_scenario(0.6), model },
    Scenario { ..village_scenario(0.01, 40), model: Model { ..model, spread: 3 } },
  ]
}

fn run_quietly(scenarios: [Scenario], setup: Setup) -> Cluster {
  run(scenarios, setup, (_, _) => {})
}

fn expect_lone_runners_results(scenarios: [Scenario], setup: Setup) {
  results = run_quietly(scenarios, setup).coordinator.boards.map(board => board.series.results)
  expect results == scenarios.map(scenario => results_alone(scenario))
}

// A cluster's cost grows with its workers and its delays, so the largest have a test of their own.
type SmallSetup = Setup where it.workers <= 12 and it.faults.max_delay <= 80

test "whatever the cluster, the results are a lone runner's" (setup: SmallSetup, seed: Int) {
  set_time_limit(120s)
  expect_lone_runners_results(three_scenarios(seed), setup)
}

test "it finishes on the worst network, whose delays are far longer than a lease" {
  faults = Faults { loss_percent: 90, repeat_percent: 100, max_delay: 1000 }
  expect_lone_runners_results(three_scenarios(1), Setup { ..ordinary, faults })
}

test "saved progress finishes trials that are far longer than any worker stays up" {
  // A trial takes 600 ticks, and a worker lasts for 20 on average.
  model = Model { ..village, population: 600, first_cases: 600 }
  setup = Setup { ..ordinary, fastest: 1, crash_rate: 50, max_downtime: 5 }
  expect_lone_runners_results([Scenario { ..village_scenario(100), model }], setup)
}

test "it finishes with far more workers than trials" {
  expect_lone_runners_results(three_scenarios(1), Setup { ..ordinary, workers: 1000 })
}

test "more workers finish sooner" {
  even = Setup { ..ordinary, slowest: 10, fastest: 10 }
  one = run_quietly(three_scenarios(1), Setup { ..even, workers: 1 })
  expect 2 * run_quietly(three_scenarios(1), even).now < one.now
}

test "crashes cost time" {
  steady = run_quietly(three_scenarios(1), Setup { ..ordinary, crash_rate: 0 })
  expect 2 * steady.now < run_quietly(three_scenarios(1), Setup { ..ordinary, crash_rate: 20 }).now
}

test "a seed repeats a run exactly" {
  first = run_quietly(three_scenarios(1), ordinary)
  second = run_quietly(three_scenarios(1), ordinary)
  expect first.now == second.now and first.network.sent == second.network.sent
  expect first.network.sent
    != run_quietly(three_scenarios(1), Setup { ..ordinary, seed: 2 }).network.sent
}

test "each trial is handed out once and finishes once, and none after its scenario stops" (
  seed: Int,
) {
  var issued = [0, 0, 0], finished = Set<(Size, Int)>(), stopped = Set<Size>(), crashes = 0
  setup = Setup { ..ordinary, crash_rate: 10, seed }
  cluster = run(three_scenarios(1), setup, (_, event) => match event {
    :issued(_, job) => {
      issued[job.scenario] += 1
      expect job.trial.number == issued[job.scenario] and not stopped.has(job.scenario)
    }
    :inherited(_, job) => {
      expect not finished.has((job.scenario, job.trial.number)) and not stopped.has(job.scenario)
    }
    :finished(_, job) => { expect finished.add((job.scenario, job.trial.number)) }
    :stopped(scenario, trials) => {
      expect stopped.add(scenario)
      for number in 1..=trials { expect finished.has((scenario, number)) }
    }
    :worker_crashed(_, _) | :coordinator_crashed(_) => crashes += 1
    :went_silent(_) => {}
  })

  expect stopped.size == 3 and cluster.counts.crashes == crashes
}

test "speeds rise evenly" {
  expect [1, 2, 3, 4].map(worker => Int(ordinary.speed_of(worker))) == [1, 14, 27, 40]
}
