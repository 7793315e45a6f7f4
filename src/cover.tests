import ./helpers { range_by_hand }

fn range_of(results: [People], percent: CoverPercent) -> Range {
  var ranking = Ranking()
  for beds in results { ranking.add(beds) }
  ranking.range(percent)
}

// Each result is its own place in the order, and the largest comes first.
fn countdown(trials: Size) -> List<People> { List.filled_by(trials, at => People(trials - at)) }

test "enough is rounded up, and so are the places either way" {
  // Three standard errors are exactly 15 places at 100 trials, and just over that at 101.
  expect range_of(countdown(100), 50) == Range { low: 35, enough: 50, high: 65 }
  expect range_of(countdown(101), 50) == Range { low: 35, enough: 51, high: 67 }
  expect range_of(countdown(1000), 95) == Range { low: 929, enough: 950, high: 971 }
}

test "a range has no upper end until there's a result that far up, and may lose it again" {
  expect range_of(countdown(899), 99) == Range { low: 882, enough: 891, high: none }
  expect range_of(countdown(900), 99) == Range { low: 882, enough: 891, high: 900 }
  expect range_of(countdown(910), 99) == Range { low: 891, enough: 901, high: none }
}

test "results may be all alike, or as far apart as a town allows" {
  beds: People = each(0, 7)
  expect range_of(List.filled(30, beds), 50) == Range { low: beds, enough: beds, high: beds }

  split = List.filled_by(30, at => People(at % 2 * 1_000_000))
  expect range_of(split, 50) == Range { low: 0, enough: 0, high: 1_000_000 }
  expect range_of(split, 51) == Range { low: 0, enough: 1_000_000, high: 1_000_000 }
}

test "after every trial, the range is what sorting by hand gives" (
  drawn: [u8; 200],
  percent: CoverPercent,
) {
  kinds = each(3, 256)
  var ranking = Ranking(), results = List<People>()
  for byte in drawn {
    beds = People(Int(byte) % kinds)
    ranking.add(beds)
    results.push(beds)
    expect ranking.range(percent) == range_by_hand(results, percent)
  }
}
