// One scenario's results. They may arrive in any order and any number of times, but they count
// strictly by trial number, and the stopping rule is asked after each one.
import ./clinic { Model, People, Trial, true_beds, true_cases }
import ./cover { Range, Ranking }
import ./stopping {
  Scenario, Tally, Verdict, is_mean_tight_spec, is_out_of_cases_spec, is_range_tight_spec,
}

pub spec fn sum_of_squares(results: [People]) -> Int { results.sum(beds => beds * beds) }

// How many cases trials 1 to this one follow in all.
pub spec fn cases_up_to(model: Model, last: Int) -> Int {
  if last <= 0 { 0 } else { cases_up_to(model, last - 1) + true_cases(model, last) }
}

// There are at least 30 results, and all that the scenario asks for is tight in them.
pub spec fn is_settled(scenario: Scenario, results: [People]) -> Bool {
  results.size >= 30
    and is_mean_tight_spec(scenario, results.size, results.sum(), sum_of_squares(results))
    and if scenario.cover is some(wanted) { cover.has_tight_range(wanted, results) } else { true }
}

// The whole stopping rule, said of the results alone. Series.verdict is proved to follow it.
pub spec fn should_stop(scenario: Scenario, results: [People]) -> Bool {
  results.size >= scenario.max_trials
    or is_settled(scenario, results)
    or is_out_of_cases_spec(scenario, results.size, cases_up_to(scenario.model, results.size))
}

data Finished { beds: People, cases: People }

pub type Series {
  pub readonly scenario: Scenario,
  pub readonly results: List<People> = [],  // of trials 1, 2, 3 and so on
  pub readonly tally: Tally = Tally(),
  pub readonly counted_cases: Int = 0,  // of those trials, and the only cases that can stop it
  pub readonly range: Range? = none,    // of the results, if there are any and cover is wanted
  ranking: Ranking = Ranking(),         // likewise
  early: Map<Int, Finished> = Map(),    // by trial number, waiting for an earlier trial
}
  // The results are those of an unbroken run of trials, from the first.
  claim every at, beds in @results { beds == true_beds(@scenario.model, at + 1) }
  claim every number, finished in @early {
    finished.beds == true_beds(@scenario.model, number)
      and finished.cases == true_cases(@scenario.model, number)
  }

  // The cases are those of the same trials, once each.
  claim @counted_cases == cases_up_to(@scenario.model, @results.size)

  // The tally has those results and no others.
  claim @tally.count == @results.size
  claim @tally.total == @results.sum() and @tally.squares == sum_of_squares(@results)

  // So does the range.
  claim if @scenario.cover is some(wanted) {
    @ranking.results == @results
      and if @range is some(range) { range.is_of(@results, wanted.percent) } else { true }
  }
  claim (@range is none) == (@scenario.cover is none or @results.is_empty())

  // The run never goes past the first point at which it should stop.
  claim every size in 0..@results.size { not should_stop(@scenario, @results[..size]) }

  // A result doesn't wait once its turn has come.
  claim should_stop(@scenario, @results) or not @early.has(@results.size + 1)

pub fn Series.new(scenario: Scenario) -> Series {
  claim result.scenario == scenario and result.results.is_empty()

  Series { scenario }
}

// Returns none while more trials are needed.
pub fn Series.verdict(self) -> Verdict? {
  claim (result is not none) == should_stop(@scenario, @results)
  claim (result == :settled) == is_settled(@scenario, @results)
  claim if result == :settled { is_range_tight_spec(@scenario, @range) }

  @tally.verdict(@scenario, @range, @counted_cases)
}

pub fn Series.has_stopped(self) -> Bool { @verdict() is not none }

// Whether this trial's result is still of any use.
pub fn Series.needs(self, number: Int) -> Bool {
  not @has_stopped() and number > @results.size and not @early.has(number)
}

pub fn Series.record(edit self, trial: Trial) {
  require trial.model == @scenario.model, trial.is_finished()
  claim @scenario == old @scenario

  // This trial is crossed off, and no other is unless the series stops.
  claim every number: Int {
    @needs(number) == ((old self).needs(number) and number != trial.number and not @has_stopped())
  }

  if not @needs(trial.number) { return }
  @early[trial.number] = Finished {
    beds: trial.beds() else panic("the trial is finished"),
    cases: trial.cases(),
  }

  while @tally.verdict(@scenario, @range, @counted_cases) is none {
    invariant every number: Int {
      (number > @results.size and not @early.has(number))
        == ((old self).needs(number) and number != trial.number)
    }

    Finished { beds, cases } = @early.swap_remove(@results.size + 1) else break
    @results.push(beds)
    @tally = @tally.plus(beds)
    @counted_cases += cases
    if @scenario.cover is some(wanted) {
      @ranking.add(beds)
      @range = @ranking.range(wanted.percent)
    }
  }
}

// Two series for one scenario stop at the same trial with the same results, however those arrived.
pub proof fn arrival_order_is_ignored(a: Series, b: Series) {
  require a.scenario == b.scenario, a.has_stopped(), b.has_stopped()
  claim a.results == b.results and a.tally == b.tally and a.verdict() == b.verdict()
  claim a.range == b.range
}

// A row is out of cases only if its own trials have followed at least the limit, and something that
// it asked for is still loose. It has had its first 30 trials, and no trial after the one that
// reached the limit.
pub proof fn out_of_cases_is_earned(series: Series) {
  require series.verdict() == :out_of_cases

  spec scenario = series.scenario
  spec trials = series.results.size
  claim 30 <= trials < scenario.max_trials
  claim scenario.max_cases is some(limit)
    and cases_up_to(scenario.model, trials) >= limit
    and (trials == 30 or cases_up_to(scenario.model, trials - 1) < limit)
  claim (scenario.margin is some(wanted) and series.tally.margin(scenario.model) > wanted)
    or (scenario.cover is some(wanted) and not cover.has_tight_range(wanted, series.results))

  stopping.cut_short_is_loose(series.tally, scenario, series.range, series.counted_cases)
}

// A limit on cases can only cut a row short, and then the row says so. Any other row is just what
// it would be without one.
pub proof fn limit_only_cuts_short(limited: Series, free: Series) {
  require free.scenario == Scenario { ..limited.scenario, max_cases: none }
  require limited.has_stopped(), free.has_stopped()
  claim if limited.verdict() == :out_of_cases {
    limited.results.size < free.results.size
      and limited.results == free.results[..limited.results.size]
  } else {
    limited.results == free.results
      and limited.tally == free.tally
      and limited.range == free.range
      and limited.verdict() == free.verdict()
  }
}
