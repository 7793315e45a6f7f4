import ./clinic { People }
import ./helpers { range_only, repeated, tally_of, village_scenario }

test "more trials, or a wider margin, make a scenario less loose" {
  tally = repeated(3, each(0, 1, 50))
  expect after(60, village_scenario(1), tally, none) > after(61, village_scenario(1), tally, none)
  expect after(60, village_scenario(1), tally, none) > after(60, village_scenario(2), tally, none)
}

test "with no trials out, a range is looser than 1 just when it isn't tight" (
  range: Range,
  wanted: Cover,
) {
  scenario = range_only(wanted.percent, wanted.margin)
  looseness = F64.from_bits(after(50, scenario, repeated(3, 50), range))
  expect (looseness > 1.0) == not stopping.is_range_tight(scenario, range)
}

// The bits of a negative float or a NaN are above infinity's, and would pass for the loosest.
test "a looseness is a finite float that isn't negative" (
  results: List<People>,
  scenario: Scenario,
  trials: TrialCount,
  range: Range?,
) {
  expect after(trials, scenario, tally_of(results), range) < F64.infinity().bits()
}
