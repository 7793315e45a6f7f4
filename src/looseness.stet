// How far a scenario is from settling, which decides where the next trial goes. This only steers
// effort, and never stops a scenario or reaches an estimate, so floats will do.
import ./clinic { Model }
import ./cover { Cover, Range }
import ./stopping { Margin, Scenario, Tally, TrialCount, z_hundredths }

// A larger one is looser. It's the bits of a float that's never negative, which sort as the float
// does, since a float can't be a key.
pub type Looseness = u64

// How loose the estimate is likely to be after this many trials, going by the looser of the
// things that it waits for. The tally and the range are those of its results so far.
pub fn after(trials: TrialCount, scenario: Scenario, tally: Tally, range: Range?) -> Looseness {
  for_mean = scenario.margin.map(wanted => trials_for_mean(scenario.model, wanted, tally))
  for_range = scenario.cover.map(wanted => trials_for_range(scenario.model, wanted, tally, range))
  (max(for_mean else 0.0, for_range else 0.0) / F64(max(trials, 1))).bits()
}

// About how many trials it will take, in all, for the mean to be tight.
fn trials_for_mean(model: Model, wanted: Margin, tally: Tally) -> F64 {
  variance = if tally.count < 2 {
    F64(model.surge_beds()).powi(2)
  } else {
    F64(tally.scatter(model)) / F64(tally.count * (tally.count - 1))
  }

  (F64(z_hundredths) / F64(wanted.units)).powi(2) * variance
}

// The same for the range, which also shrinks with the square root of the trials. One that has no
// upper end is taken to reach a whole surge, and too far in any case. Each side of the ratio gets
// another bed, since the margin may be 0.
fn trials_for_range(model: Model, wanted: Cover, tally: Tally, range: Range?) -> F64 {
  reach = range?.reach() else max(model.surge_beds(), wanted.margin + 1)
  (F64(reach + 1) / F64(wanted.margin + 1)).powi(2) * F64(max(tally.count, 1))
}
