// What the tests of several modules share.
import ./clinic { Model, People, Trial }
import ./cover { Cover, CoverPercent, Range }
import ./protocol { Job }
import ./stopping { Margin, MaxTrials, Scenario, Tally }

// Some of its outbreaks die out at once, and the others reach most of the village.
pub const village = Model {
  population: 60,
  first_cases: 1,
  spread: 1.8,
  admitted_percent: 25,
  seed: 1,
}

// A surge here is a single bed, so the margin's made-up trial adds almost nothing.
pub const tiny = Model { population: 20, first_cases: 1, spread: 1.5, admitted_percent: 5, seed: 1 }

pub fn finished_trial(model: Model, number: Int) -> Trial {
  var trial = Trial.start(model, number)
  trial.advance(model.population)
  trial
}

pub fn beds_of(model: Model, number: Int) -> People {
  finished_trial(model, number).beds() else panic("nobody falls ill twice")
}

pub fn cases_of(model: Model, number: Int) -> Int { finished_trial(model, number).cases() }

pub fn village_scenario(margin: Margin, max_trials: MaxTrials = 1000) -> Scenario {
  Scenario { name: "village", model: village, margin, cover: none, max_trials, max_cases: none }
}

// A limit on cases that may stop the village, which reaches a margin of 0.5 after 2,715 cases.
pub type FewCases = Int where 1 <= it <= 3000

// It doesn't wait for its mean.
pub fn range_only(percent: CoverPercent, margin: People, max_trials: MaxTrials = 1000) -> Scenario {
  cover = Cover { percent, margin }
  Scenario { name: "village", model: village, margin: none, cover, max_trials, max_cases: none }
}

pub fn with_cover(scenario: Scenario, percent: CoverPercent, margin: People) -> Scenario {
  Scenario { ..scenario, cover: Cover { percent, margin } }
}

pub fn tally_of(results: [People]) -> Tally {
  var tally = Tally()
  for beds in results { tally = tally.plus(beds) }
  tally
}

pub fn repeated(beds: People, count: Size) -> Tally { tally_of(List.filled(count, beds)) }

// What a planner would get by sorting the list by hand. It shares no code with src/cover.stet.
pub fn range_by_hand(results: [People], percent: Int) -> Range {
  n = results.size
  var k = 0, d = 0
  while 100 * k < n * percent { k += 1 }
  while (100 * d).pow(2) < 9 * n * percent * (100 - percent) { d += 1 }

  // Only below 30 trials can the lower end fall before the first result.
  in_order = results.sorted()
  low = if k - d >= 1 { in_order[k - d - 1] } else { 0 }
  Range { low, enough: in_order[k - 1], high: in_order.get(k + d - 1) }
}

fn settles_on_mean_alone(scenario: Scenario, tally: Tally) -> Bool {
  scenario.margin is none
    or tally.verdict(Scenario { ..scenario, cover: none }, none, 0) == :settled
}

fn is_range_tight_by_hand(scenario: Scenario, results: [People]) -> Bool {
  wanted = scenario.cover else return true
  Range { low, enough, high: some(high) } = range_by_hand(results, wanted.percent) else return false
  enough - low <= wanted.margin and high - enough <= wanted.margin
}

// What one person would get by running trials 1, 2, 3 and so on until the rule says to stop.
pub fn results_alone(scenario: Scenario) -> List<People> {
  var results = List<People>(), tally = Tally(), cases = 0
  while results.size < scenario.max_trials {
    if results.size >= 30 and scenario.max_cases is some(limit) and cases >= limit { break }
    if results.size >= 30
        and settles_on_mean_alone(scenario, tally)
        and is_range_tight_by_hand(scenario, results) {
      break
    }

    trial = finished_trial(scenario.model, results.size + 1)
    beds = trial.beds() else panic("nobody falls ill twice")
    cases += trial.cases()
    results.push(beds)
    tally = tally.plus(beds)
  }

  results
}

// Everyone is ill from the start, so each of its trials follows exactly 60 cases.
pub const stricken = Model { ..village, first_cases: 60 }

pub fn trial_after(cases: Size, number: Int) -> Trial {
  var trial = Trial.start(stricken, number)
  trial.advance(cases)
  trial
}

// Each job's trial number, and how many cases it has followed.
pub fn progress(jobs: [Job]) -> List<(Int, Int)> {
  jobs.map(job => (job.trial.number, Int(job.trial.cases())))
}
