// How many beds are enough in a given share of the trials, and how sure that figure is.
import ./clinic { People }

// The range is this wide, and not a 95% one, because it's looked at after every trial.
const standard_errors = 3

pub type CoverPercent = Int where 50 <= it <= 99, "has to be from 50 to 99"

// The share of trials that the beds should cover, and how far the range may be from those beds.
pub data Cover { percent: CoverPercent, margin: People }

// The beds that are enough, between the ends of their range. `high` is none while there are too
// few trials to give it an upper end.
pub data Range { low: People, enough: People, high: People? }
  where low <= enough <= (high else enough)

// How far its further end is from enough, or none if it has no upper end.
pub fn Range.reach(self) -> Int? { max(@enough - @low, (try @high) - @enough) }

// In how many of the trials this many beds sufficed.
pub spec fn times_sufficed(results: [People], beds: Int) -> Int {
  results.count(needed => needed <= beds)
}

// The result at this place in sorted order, counting from 1.
pub spec fn result_at(results: [People], place: Int) -> Int { fewest_from(0, results, place) }

spec fn fewest_from(from: Int, results: [People], place: Int) -> Int {
  decreases clinic.max_population - from
  claim result >= from and (result <= clinic.max_population or result == from)
  claim result >= clinic.max_population or times_sufficed(results, result) >= place
  claim every fewer in from..result { times_sufficed(results, fewer) < place }

  if from >= clinic.max_population or times_sufficed(results, from) >= place {
    from
  } else {
    fewest_from(from + 1, results, place)
  }
}

// K, the place of the result that's enough.
pub spec fn place_of_enough(trials: Int, percent: Int) -> Int { (trials * percent + 99) / 100 }

// D, the fewest places that make three standard errors.
pub spec fn three_errors(trials: Int, percent: Int) -> Int {
  root_from(0, 9 * trials * percent * (100 - percent))
}

spec fn root_from(from: Int, square: Int) -> Int {
  decreases square - from
  claim result >= from and (100 * result) * (100 * result) >= square
  claim result == from or (100 * (result - 1)) * (100 * (result - 1)) < square

  if (100 * from) * (100 * from) >= square { from } else { root_from(from + 1, square) }
}

// It has results K - D, K and K + D, and no upper end just when there is no result K + D.
pub spec fn Range.is_of(self, results: [People], percent: Int) -> Bool {
  k = place_of_enough(results.size, percent)
  d = three_errors(results.size, percent)
  @low == result_at(results, k - d)
    and @enough == result_at(results, k)
    and if @high is some(high) {
      k + d <= results.size and high == result_at(results, k + d)
    } else {
      k + d > results.size
    }
}

// The range of these results has an upper end, and neither end is too far from enough. It's what
// stopping.is_range_tight_spec says of a Range, but said of the results themselves.
pub spec fn has_tight_range(wanted: Cover, results: [People]) -> Bool {
  k = place_of_enough(results.size, wanted.percent)
  d = three_errors(results.size, wanted.percent)
  k + d <= results.size
    and result_at(results, k) - result_at(results, k - d) <= wanted.margin
    and result_at(results, k + d) - result_at(results, k) <= wanted.margin
}

// How many places the range runs either way, among the sorted results.
fn places_either_way(trials: Size, percent: CoverPercent) -> Int {
  claim result == three_errors(trials, percent)

  square = standard_errors * standard_errors * trials * percent * (100 - percent)
  root = square.isqrt()
  (if root * root < square { root + 1 } else { root }).ceil_div(100)
}

// A result that has come up, and how many trials needed at least that many beds.
data Level { beds: People, reached: Size }

// This stands in for the sorted results, which would take longer to keep in order the more there
// were. Adding a result touches at most one level for each of its beds, unless it's a new one, and
// its trial has already spent far more on each.
pub type Ranking {
  trials: Size = 0,
  levels: List<Level> = [],
  pub readonly results: ProofOnly<List<People>> = proof_only([]),
}
  claim @trials == @results.size

  // The levels rise, every result has one, and each has the right count.
  claim every i, lower in @levels {
    every j in i + 1..@levels.size { lower.beds < @levels[j].beds }
  }
  claim every beds in @results {
    any level in @levels { level.beds == beds }
  }
  claim every level in @levels {
    level.reached == @trials - times_sufficed(@results, level.beds - 1)
  }

pub fn Ranking.new() -> Ranking {
  claim result.results.is_empty()

  Ranking {}
}

pub fn Ranking.add(edit self, beds: People) {
  claim @results == old @results + [beds]

  at = @levels.partition_point(level => level.beds < beds)
  if @levels.get(at)?.beds != beds {
    @levels.insert(at, Level { beds, reached: @levels.get(at)?.reached else 0 })
  }

  for lower in 0..at + 1 { @levels[lower].reached += 1 }
  @trials += 1
  @results = proof_only(@results + [beds])
}

// The fewest beds that sufficed in at least this many trials.
fn Ranking.fewest_for(self, trials: Int) -> People {
  require trials <= @trials
  claim result == result_at(@results, trials)

  needed = @levels.partition_point(level => @trials - level.reached < trials)
  if needed == 0 { 0 } else { @levels[needed - 1].beds }
}

pub fn Ranking.range(self, percent: CoverPercent) -> Range {
  claim result.is_of(@results, percent)

  rank = (@trials * percent).ceil_div(100)
  places = places_either_way(@trials, percent)
  Range {
    low: @fewest_for(rank - places),
    enough: @fewest_for(rank),
    high: if rank + places <= @trials { @fewest_for(rank + places) } else { none },
  }
}

// The beds called enough suffice in at least the share of trials that was asked for, and no fewer
// do.
pub proof fn enough_is_fewest(range: Range, results: [People], percent: CoverPercent) {
  require range.is_of(results, percent)
  claim 100 * results.count(needed => needed <= range.enough) >= percent * results.size
  claim every fewer in 0..range.enough {
    100 * results.count(needed => needed <= fewer) < percent * results.size
  }
}

// From the 30th trial on, the lower end is a real result. Enough is never outside the range.
pub proof fn enough_is_in_range(results: [People], percent: CoverPercent) {
  k = place_of_enough(results.size, percent)
  d = three_errors(results.size, percent)
  claim if results.size >= 30 { 1 <= k - d <= k <= results.size }
  claim result_at(results, k - d) <= result_at(results, k) <= result_at(results, k + d)
}

// Counting gives what sorting would.
pub proof fn places_are_sorted(results: [People], in_order: [People], place: Int) {
  require is_permutation(in_order, results), in_order.is_sorted(), 1 <= place <= results.size
  claim result_at(results, place) == in_order[place - 1]

  // It sufficed for every result up to its place, and a bed fewer did for none from there on.
  beds = in_order[place - 1]
  prove times_sufficed(in_order[..place], beds) == place
  found = result_at(results, place)
  if found < beds { prove times_sufficed(in_order[place - 1..], found) == 0 }
}
