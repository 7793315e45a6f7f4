import ./exact { true_mean }
import ./helpers {
  beds_of, range_only, repeated, results_alone, tally_of, tiny, village, village_scenario,
  with_cover,
}

// For a scenario with no cover, and no limit on cases.
fn Tally.verdict_on_mean(self, scenario: Scenario) -> Verdict? { @verdict(scenario, none, 0) }

// The margin as a textbook would work it out, with the village's surge of 15 beds.
fn textbook_margin(results: [People]) -> F64 {
  count = F64(results.size)
  mean = F64(results.sum()) / count
  var distances = 15.0 * 15.0
  for beds in results { distances += (F64(beds) - mean).powi(2) }
  1.96 * (distances / (count - 1.0) / count).sqrt()
}

test "the margin is the textbook's, and is the tightest that settles" (drawn: [u8; 40]) {
  results: List<People> = drawn.map(beds => People(beds))
  tally = tally_of(results)
  margin = tally.margin(village)
  excess = F64(margin.units) / 100.0 - textbook_margin(results)
  expect -1e-9 < excess < 0.01
  expect tally.verdict_on_mean(village_scenario(margin)) == :settled
  expect tally.verdict_on_mean(village_scenario(margin - 0.01)) is none
}

test "nothing settles before the 30th trial" {
  expect repeated(4, each(0..30)).verdict_on_mean(village_scenario(1000)) is none
  expect repeated(4, 30).verdict_on_mean(village_scenario(1000)) == :settled
}

test "a streak of zeros isn't taken for a precise answer" {
  // 1.96 * 15 / sqrt(n * (n - 1)) first drops below 0.1 at 295.
  expect repeated(0, 294).verdict_on_mean(village_scenario(0.1)) is none
  expect repeated(0, 295).verdict_on_mean(village_scenario(0.1)) == :settled
}

test "the last trial allowed stops a scenario, and may still settle it" {
  expect repeated(0, 39).verdict_on_mean(village_scenario(0.1, 40)) is none
  expect repeated(0, 40).verdict_on_mean(village_scenario(0.1, 40)) == :out_of_trials
  expect repeated(0, 295).verdict_on_mean(village_scenario(0.1, 295)) == :settled
}

test "the limit on cases stops a scenario from its 30th trial on, if nothing else does" {
  scenario = Scenario { ..village_scenario(0.1, 400), max_cases: 500 }
  expect repeated(0, 30).verdict(scenario, none, 499) is none

  cases = each(500, 501, 1_000_000_000_000)
  expect repeated(0, 29).verdict(scenario, none, cases) is none
  expect repeated(0, 30).verdict(scenario, none, cases) == :out_of_cases
  expect repeated(0, 295).verdict(scenario, none, cases) == :settled
  expect repeated(0, 40).verdict(Scenario { ..scenario, max_trials: 40 }, none, cases)
    == :out_of_trials
  expect repeated(0, 30).verdict(village_scenario(0.1), none, cases) is none
}

test "a range is tight only if it has both ends, and each is near enough" {
  expect is_range_tight(range_only(75, 2), Range { low: 38, enough: 40, high: 42 })
  expect is_range_tight(range_only(75, 0), Range { low: 40, enough: 40, high: 40 })
  expect not is_range_tight(range_only(75, 2), Range { low: 37, enough: 40, high: 40 })
  expect not is_range_tight(range_only(75, 2), Range { low: 40, enough: 40, high: 43 })
  expect not is_range_tight(range_only(75, 1_000_000), Range { low: 40, enough: 40, high: none })
}

test "with cover, the mean and the range both have to be tight, from the 30th trial on" {
  scenario = with_cover(village_scenario(0.1, 400), 75, 1)
  tight = Range { low: 3, enough: 4, high: 5 }
  expect repeated(4, 295).verdict(scenario, tight, cases: 0) == :settled
  expect repeated(4, 400).verdict(scenario, tight, cases: 0) == :settled
  expect repeated(4, 294).verdict(scenario, tight, cases: 0) is none
  expect repeated(4, 29).verdict(Scenario { ..scenario, margin: 1000 }, tight, cases: 0) is none

  wide = each(Range { ..tight, low: 2 }, Range { ..tight, high: 6 }, Range { ..tight, high: none })
  expect repeated(4, 295).verdict(scenario, wide, cases: 0) is none
  expect repeated(4, 400).verdict(scenario, wide, cases: 0) == :out_of_trials
}

test "with no margin, only the range is waited for, but still from the 30th trial on" {
  tight = Range { low: 3, enough: 4, high: 5 }
  expect repeated(4, 29).verdict(range_only(75, 1), tight, cases: 0) is none
  expect repeated(4, 30).verdict(range_only(75, 1), tight, cases: 0) == :settled
  expect repeated(4, 30).verdict(range_only(75, 0), tight, cases: 0) is none
}

test "the mean is rounded to the nearest hundredth" {
  expect tally_of([0, 0, 1]).mean() == 0.33
  expect tally_of([0, 1, 1]).mean() == 0.67
}

test "the largest numbers fit" {
  model = Model { ..village, population: 1_000_000, admitted_percent: 100 }
  scenario = Scenario { ..village_scenario(1_000_000, max_trials: 1_000_000), model }
  half_full = Tally { count: 1_000_000, total: 500_000_000_000, squares: 500_000_000_000_000_000 }
  expect half_full.verdict_on_mean(scenario) == :settled
  expect half_full.verdict_on_mean(Scenario { ..scenario, margin: 0.01 }) == :out_of_trials
  expect half_full.mean() == 500_000 and half_full.margin(model) == 980.01
  expect tally_of([0, 1_000_000]).margin(model) == 1_697_409.80
}

test "the village's estimates are within the wanted margin of a long run at least 93 times in 100" {
  set_time_limit(120s)
  var long_run = Tally()
  for number in 1..=20_000 { long_run = long_run.plus(beds_of(village, number)) }

  var hits = 0
  for seed in 2..202 {
    scenario = Scenario { ..village_scenario(0.5), model: Model { ..village, seed } }
    var tally = Tally()
    while tally.verdict_on_mean(scenario) is none {
      tally = tally.plus(beds_of(scenario.model, tally.count + 1))
    }

    if (tally.mean() - long_run.mean()).abs() <= 0.5 { hits += 1 }
  }

  expect hits >= 186
}

// For how many of the seeds 1 to 1,000 the printed mean is within the printed margin of the truth.
fn times_held(model: Model, margin: Margin) -> Int {
  truth = 100.0 * true_mean(model)
  var held = 0
  for seed in 1..=1000 {
    scenario = Scenario { ..village_scenario(margin, 100_000), model: Model { ..model, seed } }
    tally = tally_of(results_alone(scenario))
    if (F64(tally.mean().units) - truth).abs() <= F64(tally.margin(model).units) { held += 1 }
  }

  held
}

// MEASUREMENTS.md gives these counts, and slow/margins.sh checks the rest of its table.
test "how often a margin holds the truth depends on the scenario" {
  set_time_limit(120s)
  expect (true_mean(tiny) - 0.31946).abs() < 1e-5 and (true_mean(village) - 2.48726).abs() < 1e-5
  expect times_held(tiny, 0.1) == 940
  expect times_held(village, 0.5) == 991
}
