import ./clinic { Model }
import ./exact { truly_enough }
import ./helpers {
  FewCases, beds_of, cases_of, finished_trial, range_by_hand, range_only, results_alone, village,
  village_scenario, with_cover,
}

fn Series.finish(edit self, number: Int) { @record(finished_trial(village, number)) }

test "a result doesn't count until every earlier one has" {
  var series = Series(village_scenario(1))
  for number in [2, 3, 5] { series.finish(number) }
  expect series.results.is_empty()
  expect series.needs(1) and not series.needs(2) and series.needs(4)

  series.finish(1)
  expect series.results == [beds_of(village, 1), beds_of(village, 2), beds_of(village, 3)]
}

test "a trial's cases count once, and only when its result does" {
  var series = Series(village_scenario(1))
  for number in [2, 4, 2] { series.finish(number) }
  expect series.counted_cases == 0

  for number in [1, 1, 2] { series.finish(number) }
  expect series.counted_cases == cases_of(village, 1) + cases_of(village, 2)
}

// These trials arrive first, and then trials 150 down to 1. The series has to have stopped by then.
fn fed_out_of_order(scenario: Scenario, first_to_arrive: [u8]) -> Series {
  var series = Series(scenario)
  for number in first_to_arrive { series.finish(number) }
  for number in reverse 1..=150 { series.finish(number) }
  expect series.has_stopped()
  series
}

test "order and repeats don't change where it stops" (first_to_arrive: List<u8>) {
  scenario = village_scenario(each(0.1, 0.7), max_trials: 100)
  expect fed_out_of_order(scenario, first_to_arrive).results == results_alone(scenario)
}

test "order and repeats don't change where it runs out of cases" (
  first_to_arrive: List<u8>,
  max_cases: FewCases,
) {
  scenario = Scenario { ..village_scenario(0.5, each(50, 100)), max_cases }
  expect fed_out_of_order(scenario, first_to_arrive).results == results_alone(scenario)
}

test "quick trials don't crowd out slow ones, as they would in a plain average" {
  scenario = village_scenario(0.5)
  var trials = List.filled_by(500, at => finished_trial(village, at + 1))
  trials.sort_by(trial => trial.cases())

  var series = Series(scenario)
  for trial in trials { series.record(trial) }
  expect series.results == results_alone(scenario)

  var quickest = Tally()
  for trial in trials.first_items(series.results.size) {
    quickest = quickest.plus(beds_of(village, trial.number))
  }

  expect quickest.mean() * 2 < series.tally.mean()
}

test "with cover, it stops where sorting by hand would, whatever the order" (
  first_to_arrive: List<u8>,
  percent: cover.CoverPercent,
) {
  scenario = Scenario { ..range_only(percent, each(0, 1, 2), 150), margin: each(none, 0.5, 5) }
  series = fed_out_of_order(scenario, first_to_arrive)
  expect series.results == results_alone(scenario)
  expect series.range == range_by_hand(series.results, percent)
}

fn trials_to_stop(scenario: Scenario) -> Int {
  var series = Series(scenario)
  while not series.has_stopped() { series.finish(series.results.size + 1) }
  series.results.size
}

test "a range that was tight earlier doesn't count once the mean is" {
  expect trials_to_stop(range_only(75, 1)) == 44
  expect trials_to_stop(village_scenario(0.65)) == 61
  expect trials_to_stop(with_cover(village_scenario(0.65), 75, 1)) == 63
}

// For how many of the seeds 1 to 1,000 the range holds the beds that are truly enough.
fn times_held(scenario: Scenario, truth: Int) -> Int {
  var held = 0
  for seed in 1..=1000 {
    model = Model { ..scenario.model, seed }
    var series = Series(Scenario { ..scenario, model })
    while not series.has_stopped() {
      series.record(finished_trial(model, series.results.size + 1))
    }

    if series.range is some(Range { low, high: some(high), .. }) and low <= truth <= high {
      held += 1
    }
  }

  held
}

// MEASUREMENTS.md gives these figures, and slow/ranges.sh checks the whole of its table.
test "the village's range nearly always holds the truth" {
  set_time_limit(120s)
  expect truly_enough(village, 75) == 4 and truly_enough(village, 95) == 5
  expect times_held(range_only(75, 1), 4) == 999
}
