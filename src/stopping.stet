// When a scenario has had enough trials. The rule sees only the results of trials 1 to N and the
// cases that they followed, and uses whole numbers so that no rounding can move the stopping point.
//
// Each of its conditions is written twice: as code, and as a spec with the same name and `_spec`,
// which the claims use. The specs spell out their own numbers and call none of the code, so that
// one slip can't change both.
import ./clinic { Hundredths, Model, People }
import ./cover { Cover, Range }

// With fewer trials than this, a 95% margin means little.
pub const min_trials = 30

// This keeps the rule's products inside an i128.
pub const trial_limit = 1_000_000

// A 95% margin is 1.96 standard errors.
pub const z_hundredths = 196

pub type TrialCount = Int where 0 <= it <= trial_limit
pub type MaxTrials = Int where min_trials <= it <= trial_limit, "has to be from 30 to 1,000,000"
pub type MaxCases = Int where 1 <= it <= 1_000_000_000_000, "has to be from 1 to 1,000,000,000,000"
pub type Margin = Hundredths where 0.01 <= it <= 1_000_000, "has to be from 0.01 to 1,000,000"

// What to estimate, and how closely.
pub data Scenario {
  name: Text,
  model: Model,
  margin: Margin?,  // none if it doesn't wait for its mean
  cover: Cover?,
  max_trials: MaxTrials,
  max_cases: MaxCases?,
} where margin is not none or cover is not none

// The sums of some trials' results.
pub type Tally {
  pub readonly count: TrialCount,
  pub readonly total: Int,
  pub readonly squares: Int,
}
  where 0 <= total <= count * clinic.max_population,
    0 <= squares <= count * clinic.max_population * clinic.max_population
  // The variance is never negative, so it always has a square root.
  claim @total * @total <= @count * @squares

pub fn Tally.new() -> Tally { Tally { count: 0, total: 0, squares: 0 } }

pub fn Tally.plus(self, beds: People) -> Tally {
  require @count < trial_limit

  prove 0 <= (@total - @count * beds) * (@total - @count * beds)
  prove 2 * @total * beds <= @squares + @count * beds * beds
  Tally { count: @count + 1, total: @total + beds, squares: @squares + beds * beds }
}

// The count times the sum of squared distances from the mean. It includes one made-up trial that's
// a whole surge from the mean, or a streak of outbreaks that die out would pass for a precise zero.
pub fn Tally.scatter(self, model: Model) -> i128 {
  claim result >= 0

  surge = model.surge_beds()
  i128(@count) * (@squares + surge * surge) - i128(@total) * @total
}

// Divide the scatter by this to get the square of the standard error.
fn Tally.divisor(self) -> Int { @count * @count * (@count - 1) }

pub fn Tally.mean(self) -> Hundredths {
  require @count > 0
  claim 2 * (result.units * @count - 100 * @total).abs() <= @count

  Hundredths.from_ratio(@total, @count, :half_up) else panic("a mean is at most the population")
}

// The spec of Tally.margin. It says that 1.96 * sqrt(variance / count) is at most `margin`
// hundredths, with both sides squared and the divisions multiplied out.
pub spec fn margin_at_most_spec(
  model: Model,
  margin: Int,
  count: Int,
  total: Int,
  squares: Int,
) -> Bool {
  surge = (model.population * model.admitted_percent + 99) / 100
  196 * 196 * (count * (squares + surge * surge) - total * total)
    <= margin * margin * (count * count * (count - 1))
}

// The 95% margin of the mean. It's rounded up, so it never looks tighter than it is.
pub fn Tally.margin(self, model: Model) -> Hundredths {
  require @count > 1
  claim never panics

  // It's wide enough, and a hundredth less wouldn't be.
  claim result >= 0 and margin_at_most_spec(model, result.units, @count, @total, @squares)
  claim result == 0 or not margin_at_most_spec(model, result.units - 1, @count, @total, @squares)

  square = Int((z_hundredths * z_hundredths * @scatter(model) + @divisor() - 1) / @divisor())
  root = square.isqrt()
  Hundredths.units(if root * root < square { root + 1 } else { root })
}

// The scenario doesn't wait for its mean, or the mean's margin is within the one that it wants.
pub spec fn is_mean_tight_spec(scenario: Scenario, count: Int, total: Int, squares: Int) -> Bool {
  wanted = scenario.margin else return true
  margin_at_most_spec(scenario.model, wanted.units, count, total, squares)
}

fn is_mean_tight(scenario: Scenario, tally: Tally) -> Bool {
  wanted = scenario.margin else return true
  margin = i128(wanted.units)
  z_hundredths * z_hundredths * tally.scatter(scenario.model) <= margin * margin * tally.divisor()
}

// The scenario doesn't ask for cover, or this range is as tight as it asks.
pub spec fn is_range_tight_spec(scenario: Scenario, range: Range?) -> Bool {
  wanted = scenario.cover else return true
  range is some(Range { low, enough, high: some(high) })
    and enough - low <= wanted.margin
    and high - enough <= wanted.margin
}

pub fn is_range_tight(scenario: Scenario, range: Range?) -> Bool {
  wanted = scenario.cover else return true
  range?.reach() is some(beds) and beds <= wanted.margin
}

// There's a limit on cases, and these trials have reached it, but not before there are 30 of them.
pub spec fn is_out_of_cases_spec(scenario: Scenario, trials: Int, cases: Int) -> Bool {
  limit = scenario.max_cases else return false
  trials >= 30 and cases >= limit
}

pub fn is_out_of_cases(scenario: Scenario, trials: TrialCount, cases: Int) -> Bool {
  trials >= min_trials and scenario.max_cases is some(limit) and cases >= limit
}

// Why a scenario stopped.
pub type Verdict = settled | out_of_trials | out_of_cases

// Returns none if the scenario needs more trials. `range` is that of the same trials, if the
// scenario asks for cover and has any, and `cases` is how many they followed.
pub fn Tally.verdict(self, scenario: Scenario, range: Range?, cases: Int) -> Verdict? {
  claim (result == :settled)
    == (@count >= 30
      and is_mean_tight_spec(scenario, @count, @total, @squares)
      and is_range_tight_spec(scenario, range))
  claim (result == :out_of_trials) == (result != :settled and @count >= scenario.max_trials)
  claim (result is none)
    == (result != :settled
      and @count < scenario.max_trials
      and not is_out_of_cases_spec(scenario, @count, cases))

  if @count >= min_trials and is_mean_tight(scenario, self) and is_range_tight(scenario, range) {
    return :settled
  }

  if @count >= scenario.max_trials { return :out_of_trials }
  if is_out_of_cases(scenario, @count, cases) { :out_of_cases } else { none }
}

// Nobody is told that an estimate has settled, and shown a margin wider than they asked for.
pub proof fn settled_is_tight(tally: Tally, scenario: Scenario, range: Range?, cases: Int) {
  require tally.verdict(scenario, range, cases) == :settled
  claim if scenario.margin is some(wanted) { tally.margin(scenario.model) <= wanted }
  claim is_range_tight_spec(scenario, range)

  if scenario.margin is some(wanted) {
    wider_holds_too(scenario.model, wanted.units, tally.margin(scenario.model).units - 1, tally)
  }
}

proof fn wider_holds_too(model: Model, margin: Int, wider: Int, tally: Tally) {
  require tally.count > 1, margin >= 0
  claim if margin <= wider
      and margin_at_most_spec(model, margin, tally.count, tally.total, tally.squares) {
    margin_at_most_spec(model, wider, tally.count, tally.total, tally.squares)
  }
}

// An estimate that ran out of trials or cases is shown a margin or a range that's wider than was
// asked for.
pub proof fn cut_short_is_loose(tally: Tally, scenario: Scenario, range: Range?, cases: Int) {
  require tally.verdict(scenario, range, cases) is some(:out_of_trials | :out_of_cases)
  claim (scenario.margin is some(wanted) and tally.margin(scenario.model) > wanted)
    or not is_range_tight_spec(scenario, range)
}

// Results that are all alike don't pass for certainty, unless nobody can need a bed.
pub proof fn margin_is_never_zero(tally: Tally, model: Model) {
  require tally.count > 1, model.admitted_percent > 0
  claim tally.margin(model) > 0
}
