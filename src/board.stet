// The coordinator's record of one scenario: its results so far, and the trials that are still open.
import ./clinic { Trial }
import ./looseness { Looseness }
import ./series { Series, cases_up_to }
import ./stopping { Scenario, TrialCount }

// How many trials may be out before any result has counted.
const first_lead = 60

pub type Board {
  pub readonly series: Series,
  pub readonly issued: TrialCount = 0,         // trials 1 to this one have been handed out
  pub readonly open: Map<Int, Trial> = Map(),  // as last saved, by trial number

  // The cases in all trials handed out, as last saved. This depends on the workers' speed, so it
  // may hold back a new trial, but only the series' counted_cases may decide an estimate.
  pub readonly saved_cases: Int = 0,
}
  // No trial is forgotten: each one that was handed out stays open for as long as it's needed.
  claim every number: Int {
    @open.has(number) == (number <= @issued and @series.needs(number))
  }
  claim every number: Int {
    if number > @issued { @series.needs(number) == not @series.has_stopped() }
  }

  claim every number, saved in @open {
    saved.number == number and saved.model == @series.scenario.model
  }

  // No case is counted twice, however many workers report it.
  claim @series.has_stopped()
    or @saved_cases + @open.values().sum(saved => saved.cases_left())
      == cases_up_to(@series.scenario.model, @issued)

  // Saved progress never goes backward.
  claim every method {
    every number, saved in old @open {
      if @open.has(number) { @open[number].cases() >= saved.cases() }
    }
  }

// No result has gone, no trial has reopened, and each that's still open is at least as far along.
pub spec fn Board.carries_on_from(self, earlier: Board) -> Bool {
  @series.results.size >= earlier.series.results.size
    and @issued >= earlier.issued
    and every number, saved in @open {
      number > earlier.issued
        or (earlier.open.has(number) and saved.cases() >= earlier.open[number].cases())
    }
}

pub fn Board.new(scenario: Scenario) -> Board {
  claim result.series.scenario == scenario and result.open.is_empty()

  Board { series: Series(scenario) }
}

// The trials may run ahead of the unbroken run by its own length, plus a start. So however many
// workers are idle, not much more than half of them are wasted when it stops. Once those that
// were handed out have used up the limit on cases, a later one couldn't count.
pub fn Board.can_issue(self) -> Bool {
  // A scenario never stalls: until it stops, it has a trial open or room for a new one.
  claim result or @series.has_stopped() or @open.has(@series.results.size + 1)
  claim result
    == (not @series.has_stopped()
      and @issued < min(@series.scenario.max_trials, 2 * @series.results.size + 60)
      and not stopping.is_out_of_cases_spec(@series.scenario, @issued, @saved_cases))

  @series.needs(@issued + 1)
    and @issued < @series.scenario.max_trials
    and @issued < 2 * @series.results.size + first_lead
    and not stopping.is_out_of_cases(@series.scenario, @issued, @saved_cases)
}

// Trials that are still out count too, or every idle worker would rush to the same scenario.
pub fn Board.looseness(self) -> Looseness {
  looseness.after(@issued, @series.scenario, @series.tally, @series.range)
}

// Opens the next trial in number order.
pub fn Board.issue(edit self) -> Trial {
  require @can_issue()
  claim identical(@series, old @series)
  claim result.number == old @issued + 1 and @issued == result.number

  trial = Trial.start(@series.scenario.model, @issued + 1)
  @open[trial.number] = trial
  @issued += 1
  trial
}

// Every copy of a trial takes the same path, so progress is welcome from any worker, even one that
// has lost the trial to another.
pub fn Board.save(edit self, trial: Trial) {
  require trial.model == @series.scenario.model
  claim @series.scenario == old @series.scenario

  // This trial's progress is kept unless it's no longer needed, and no closed trial reopens.
  claim every number, saved in @open { saved.cases() >= (old @open)[number].cases() }
  claim if @open.get(trial.number) is some(saved) {
    saved.cases() >= trial.cases() and not trial.is_finished()
  }

  edit saved = @open.get(trial.number) else return
  @saved_cases += max(trial.cases() - saved.cases(), 0)
  if trial.is_finished() {
    @open.swap_remove(trial.number)
    @series.record(trial)
    if @series.has_stopped() { @open.clear() }
  } else if trial.cases() > saved.cases() {
    saved = trial
  }
}
