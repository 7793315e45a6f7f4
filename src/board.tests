import ./helpers { stricken, trial_after, village_scenario }
import ./stopping

// Trials 1 to `issued` are out, and the scenario settles at its 30th.
fn board_with(
  issued: Int,
  max_trials: stopping.MaxTrials = 1000,
  max_cases: stopping.MaxCases? = none,
) -> Board {
  var board = Board(Scenario { ..village_scenario(100, max_trials), model: stricken, max_cases })
  for number in 1..=issued { expect board.issue().number == number }
  board
}

test "only progress that's further along is saved" {
  var board = board_with(1)
  for cases in [10, 40, 20] { board.save(trial_after(Size(cases), 1)) }
  expect board.open[1].cases() == 40
}

test "a finished trial closes, and a late checkpoint doesn't reopen it" {
  var board = board_with(3)
  board.save(trial_after(60, 1))
  board.save(trial_after(10, 1))
  expect board.open.keys().sorted() == [2, 3] and board.series.results.size == 1
}

test "a trial that was never handed out is ignored" {
  var board = board_with(0)
  board.save(trial_after(60, 1))
  expect board.series.results.is_empty() and board.issue().number == 1
}

test "trials run only so far ahead of a slow one" {
  var board = board_with(60)
  for number in 3..=60 { board.save(trial_after(60, number)) }
  expect not board.can_issue()

  // Each result that counts makes room for two more trials.
  board.save(trial_after(60, 1))
  for _ in 0..2 { _ = board.issue() }
  expect not board.can_issue()
}

test "no more than the most trials allowed are handed out" {
  expect board_with(29, max_trials: 30).can_issue()
  expect not board_with(30, max_trials: 30).can_issue()
}

test "no new trial goes out once the saved cases reach the limit, counting each once" {
  var board = board_with(30, max_cases: 100)
  for cases in [20, 60, 60] { board.save(trial_after(Size(cases), 5)) }
  for cases in [30, 10, 39, 39] { board.save(trial_after(Size(cases), 9)) }
  expect board.saved_cases == 99 and board.can_issue()

  // The trials that are out are still waited for.
  board.save(trial_after(40, 9))
  expect not board.can_issue() and not board.series.has_stopped() and board.open.size == 29
}

test "the first 30 trials go out, however small the limit on cases" {
  var board = board_with(29, max_cases: 1)
  board.save(trial_after(60, 1))
  expect board.issue().number == 30 and not board.can_issue()
}

test "stopping calls off the trials that are still out" {
  var board = board_with(35)
  for number in 1..=30 { board.save(trial_after(60, number)) }
  expect board.open.is_empty() and not board.can_issue()
}
