// How many beds are enough in a given share of the trials, and how sure that figure is.
import ./clinic { People }

// The range is this wide, and not a 95% one, because it's looked at after every trial.
const standard_errors = 3

pub type CoverPercent = Int where 50 <= it <= 99, "has to be from 50 to 99"

// The share of trials that the beds should cover, and how far the range may be from those beds.
pub data Cover { percent: CoverPercent, margin: People }

// The beds that are enough, between the ends of their range. `high` is none while there are too
// few trials to give it an upper end.
pub data Range { low: People, enough: People, high: People? }
  where low <= enough <= (high else enough)

// How far its further end is from enough, or none if it has no upper end.
pub fn Range.reach(self) -> Int? { max(@enough - @low, (try @high) - @enough) }

pub fn Range.is_tight(self, margin: People) -> Bool { @reach() is some(beds) and beds <= margin }

// In how many of the trials this many beds sufficed.
pub spec fn times_sufficed(results: [People], beds: Int) -> Int {
  results.count(needed => needed <= beds)
}

// The result at this place in sorted order, counting from 1.
pub spec fn result_at(results: [People], place: Int) -> Int { fewest_from(0, results, place) }

spec fn fewest_from(from: Int, results: [People], place: Int) -> Int {
  decreases clinic.max_population - from

  if from >= clinic.max_population or times_sufficed(results, from) >= place {
    from
  } else {
    fewest_from(from + 1, results, place)
  }
}

// K, the place of the result that's enough.
pub spec fn place_of_enough(trials: Int, percent: Int) -> Int { (trials * percent + 99) / 100 }

// D, the fewest places that make three standard errors.
pub spec fn three_errors(trials: Int, percent: Int) -> Int {
  root_from(0, 9 * trials * percent * (100 - percent))
}

spec fn root_from(from: Int, square: Int) -> Int {
  decreases square - from

  if (100 * from) * (100 * from) >= square { from } else { root_from(from + 1, square) }
}

// The range of these results has an upper end, and neither end is too far from enough.
pub spec fn is_met(wanted: Cover, results: [People]) -> Bool {
  k = place_of_enough(results.size, wanted.percent)
  d = three_errors(results.size, wanted.percent)
  k + d <= results.size
    and result_at(results, k) - result_at(results, k - d) <= wanted.margin
    and result_at(results, k + d) - result_at(results, k) <= wanted.margin
}

// How many places the range runs either way, among the sorted results.
fn places_either_way(trials: Size, percent: CoverPercent) -> Int {
  square = standard_errors * standard_errors * trials * percent * (100 - percent)
  root = square.isqrt()
  (if root * root < square { root + 1 } else { root }).ceil_div(100)
}

// How often each number of beds would have been too few. This stands in for the sorted results,
// which would take longer to keep in order the more there were. Adding a result costs a little for
// each of its beds, and its trial has already spent far more on each.
pub type Shortfalls {
  trials: Size = 0,
  by_beds: List<u32> = [],  // stops at the largest result, which was never too few
}

pub fn Shortfalls.new() -> Shortfalls { Shortfalls {} }

pub fn Shortfalls.add(edit self, beds: People) {
  @by_beds.grow_to(beds, 0)
  for fewer in 0..beds { @by_beds[fewer] += 1 }
  @trials += 1
}

// The fewest beds that sufficed in at least this many trials.
fn Shortfalls.fewest_for(self, trials: Int) -> People {
  require trials <= @trials

  @by_beds.partition_point(short => @trials - short < trials)
}

pub fn Shortfalls.range(self, percent: CoverPercent) -> Range {
  rank = (@trials * percent).ceil_div(100)
  places = places_either_way(@trials, percent)
  Range {
    low: @fewest_for(rank - places),
    enough: @fewest_for(rank),
    high: if rank + places <= @trials { @fewest_for(rank + places) } else { none },
  }
}
