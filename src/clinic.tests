import ./exact { true_mean }
import ./helpers { beds_of, finished_trial, tiny, village }

// The model again, a week at a time and with no way to pause. Returns the beds, and how many fell
// ill.
fn plain_trial(model: Model, number: Int) -> (Int, Int) {
  var rng = random.stream(model.seed, number)
  var healthy = model.population - model.first_cases, cases = Int(model.first_cases), busiest = 0
  while cases > 0 {
    var new_cases = 0, admitted = 0
    for _ in 0..cases {
      for _ in 0..10 {
        if healthy > 0
            and Int(rng.next() % u64(1000 * model.population)) < model.spread.units * healthy {
          healthy -= 1
          new_cases += 1
        }
      }

      if Int(rng.next() % 100) < model.admitted_percent { admitted += 1 }
    }

    busiest = max(busiest, admitted)
    cases = new_cases
  }

  (busiest, model.population - healthy)
}

test "a trial gives the plain model's result, wherever it pauses" (
  seed: Int,
  number: Int,
  spread: Spread,
  admitted_percent: Percent,
  pauses: List<u8>,
) {
  model = Model { population: 300, first_cases: 2, spread, admitted_percent, seed }
  var trial = Trial.start(model, number)
  for cases in pauses { trial.advance(cases) }
  trial.advance(300)
  (beds, cases) = plain_trial(model, number)
  expect trial.beds() == beds and trial.cases() == cases
}

test "an unfinished trial has no result" {
  var trial = Trial.start(Model { ..village, first_cases: 5 }, 1)
  expect trial.advance(4) == 4
  expect trial.cases() == 4 and trial.beds() is none
}

test "outbreaks whose results are certain" {
  expect beds_of(Model { ..village, admitted_percent: 0 }, 1) == 0
  expect beds_of(Model { ..village, first_cases: 7, spread: 0, admitted_percent: 100 }, 1) == 7
  expect beds_of(Model { ..village, first_cases: 60, admitted_percent: 100 }, 1) == 60
}

test "with a spread of 0.5, a case leads to two cases in all, on average" {
  model = Model { ..village, population: 1_000_000, spread: 0.5 }
  var cases = 0
  for number in 1..=4000 { cases += finished_trial(model, number).cases() }
  expect 7600 <= cases <= 8400
}

test "many trials average to the mean that the model's probabilities give" {
  model = each(tiny, village, Model { ..tiny, first_cases: 3, spread: 10, admitted_percent: 60 })
  results = List.filled_by(20_000, at => F64(beds_of(model, at + 1)))
  mean = results.sum() / 20_000.0
  standard_error = results.sum(beds => (beds - mean).powi(2)).sqrt() / 20_000.0
  expect (mean - true_mean(model)).abs() < 3.0 * standard_error
}

test "a trial follows at least one case for each bed, so a busy one is never quick" {
  for number in 1..=200 {
    trial = finished_trial(village, number)
    expect trial.beds() is some(beds) and beds <= trial.cases()
  }
}

test "a surge is rounded up to whole beds" {
  expect village.surge_beds() == 15
  expect Model { ..village, admitted_percent: 1 }.surge_beds() == 1
}
