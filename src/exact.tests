// The truth about a small town's busiest week, worked out from the model's probabilities. It draws
// no random numbers, and shares no code with a trial.
import ./clinic { Model }

// The chance that `cases` need at most `beds`.
fn chance_of_at_most(beds: Int, cases: Int, model: Model) -> F64 {
  admitted = F64(model.admitted_percent) / 100.0
  var ways = 1.0, chance = 0.0
  for count in 0..=min(beds, cases) {
    chance += ways * admitted.powi(count) * (1.0 - admitted).powi(cases - count)
    ways *= F64(cases - count) / F64(count + 1)
  }

  chance
}

// Item [cases][infected] is the chance that so many cases infect so many of the healthy in a week.
fn infection_chances(healthy: Int, model: Model) -> List<List<F64>> {
  per_person = F64(model.spread.units) / 100.0 / 10.0 / F64(model.population)
  var chances = List.filled(healthy + 1, 0.0)
  chances[0] = 1.0
  var by_cases: List<List<F64>> = [chances]
  for _ in 0..model.population - healthy {
    for _ in 0..10 {
      for infected in reverse 0..healthy {
        one_more = chances[infected] * per_person * F64(healthy - infected)
        chances[infected] -= one_more
        chances[infected + 1] += one_more
      }
    }

    by_cases.push(chances)
  }

  by_cases
}

// The chances that a trial needs more than 0, 1, 2 beds and so on.
fn chances_of_exceeding(model: Model) -> List<F64> {
  infections = List.filled_by(model.population, healthy => infection_chances(healthy, model))
  var chances = List<F64>()
  for beds in 0..model.population {
    // Item [healthy][cases] is the chance that no week from then on needs more than `beds`.
    var enough = List<List<F64>>()
    for healthy, by_cases in infections {
      var row: List<F64> = [1.0]
      for cases in 1..by_cases.size {
        var later = by_cases[cases][0]
        for infected in 1..=healthy {
          later += by_cases[cases][infected] * enough[healthy - infected][infected]
        }

        row.push(chance_of_at_most(beds, cases, model) * later)
      }

      enough.push(row)
    }

    chances.push(1.0 - enough[model.population - model.first_cases][model.first_cases])
  }

  chances
}

// A mean of whole numbers is the sum of those chances.
pub fn true_mean(model: Model) -> F64 { chances_of_exceeding(model).sum() }

// The fewest beds whose chance of sufficing is at least this percentage.
pub fn truly_enough(model: Model, percent: Int) -> Int {
  chances_of_exceeding(model).count(chance => 100.0 * (1.0 - chance) < F64(percent))
}
