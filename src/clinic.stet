// The toy model: an outbreak in a town, followed week by week. A trial's result is the number of
// clinic beds needed in its busiest week. Work is counted in cases followed, so an outbreak that
// dies out is quick to compute, and a large one is slow.
import random

pub const max_population = 1_000_000

// Each case meets this many people, and may infect any of them.
const contacts = 10

pub type People = Int where 0 <= it <= max_population, "has to be from 0 to 1,000,000"
pub type Percent = Int where 0 <= it <= 100, "has to be from 0 to 100"
pub type Hundredths = Decimal(2)
pub type Spread = Hundredths where 0 <= it <= 10, "has to be from 0 to 10"

// Everything that a trial's result depends on, apart from its number.
pub data Model {
  population: People,
  first_cases: People,
  spread: Spread,             // how many people a case infects, on average, while nobody is immune
  admitted_percent: Percent,  // the chance that a case needs a bed for the week
  seed: Int,
} where 1 <= first_cases <= population

// The beds that would be needed, on average, if the whole town fell ill in the same week.
pub fn Model.surge_beds(self) -> People { (@population * @admitted_percent).ceil_div(100) }

// An outbreak between two cases. The generator is part of it, so that a resumed trial draws the
// numbers that it would have drawn anyway.
type Outbreak {
  rng: random.Rng,
  susceptible: People,
  incubating: People = 0,  // next week's cases
  sick: People,            // this week's cases that haven't been followed yet
  cases: People = 0,       // followed so far
  beds: People = 0,        // in use this week
  peak: People = 0,
} where susceptible + incubating + sick + cases <= max_population, beds <= cases

fn Outbreak.start(model: Model, number: Int) -> Outbreak {
  Outbreak {
    rng: random.stream(model.seed, number),
    susceptible: model.population - model.first_cases,
    sick: model.first_cases,
  }
}

// Returns true `times` in `out_of`. A remainder of 64 bits is even to within one part in 10^10, and
// needs no retries, so following a case provably ends.
fn happens(edit rng: random.Rng, times: Size, out_of: Size) -> Bool {
  require out_of > 0

  rng.next() % u64(out_of) < u64(times)
}

fn Outbreak.after_next_case(self, model: Model) -> Outbreak {
  require @sick > 0
  claim never panics
  claim result.cases == @cases + 1

  var rng = @rng, infected = 0
  for _ in 0..contacts {
    at_risk = @susceptible - infected
    if at_risk == 0 { break }
    if happens(edit rng, model.spread.units * at_risk, 100 * contacts * model.population) {
      infected += 1
    }
  }

  beds = if happens(edit rng, model.admitted_percent, 100) { @beds + 1 } else { @beds }
  incubating = @incubating + infected
  week_ends = @sick == 1
  Outbreak {
    rng,
    susceptible: @susceptible - infected,
    incubating: if week_ends { 0 } else { incubating },
    sick: if week_ends { incubating } else { @sick - 1 },
    cases: @cases + 1,
    beds: if week_ends { 0 } else { beds },
    peak: max(@peak, beds),
  }
}

spec fn final_peak(model: Model, outbreak: Outbreak) -> Int {
  decreases max_population - outbreak.cases

  if outbreak.sick == 0 {
    outbreak.peak
  } else {
    final_peak(model, outbreak.after_next_case(model))
  }
}

// What a trial gives when it runs from start to end without a pause.
pub spec fn true_beds(model: Model, number: Int) -> Int {
  final_peak(model, Outbreak.start(model, number))
}

spec fn final_cases(model: Model, outbreak: Outbreak) -> Int {
  decreases max_population - outbreak.cases
  claim result >= outbreak.cases

  if outbreak.sick == 0 {
    outbreak.cases
  } else {
    final_cases(model, outbreak.after_next_case(model))
  }
}

// How many cases it follows on the way.
pub spec fn true_cases(model: Model, number: Int) -> Int {
  final_cases(model, Outbreak.start(model, number))
}

// A trial at any stage. A copy is a complete checkpoint, which any worker can resume.
pub type Trial { pub readonly model: Model, pub readonly number: Int, outbreak: Outbreak }
  // However it was paused and copied, it is still on its way to the same result.
  claim final_peak(@model, @outbreak) == true_beds(@model, @number)
  claim final_cases(@model, @outbreak) == true_cases(@model, @number)

pub fn Trial.start(model: Model, number: Int) -> Trial {
  claim result.model == model and result.number == number

  Trial { model, number, outbreak: Outbreak.start(model, number) }
}

// The cases that it has followed so far.
pub fn Trial.cases(self) -> People {
  claim result <= true_cases(@model, @number)
  claim if @is_finished() { result == true_cases(@model, @number) }

  @outbreak.cases
}

pub spec fn Trial.cases_left(self) -> Int { true_cases(@model, @number) - @cases() }

pub fn Trial.is_finished(self) -> Bool { @outbreak.sick == 0 }

// The result, or none if there is still work to do.
pub fn Trial.beds(self) -> People? {
  claim (result is not none) == @is_finished()
  claim if result is some(beds) { beds == true_beds(@model, @number) }

  if @is_finished() { @outbreak.peak } else { none }
}

// Follows up to `budget` more cases, and returns how many it followed.
pub fn Trial.advance(edit self, budget: Size) -> ignorable Size {
  claim @model == old @model and @number == old @number
  claim @cases() == (old self).cases() + result
  claim result == budget or (result < budget and @is_finished())

  var taken = 0
  while taken < budget and not @is_finished() {
    @outbreak = @outbreak.after_next_case(@model)
    taken += 1
  }

  taken
}
