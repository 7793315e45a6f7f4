// The command's answers for rows that ask for cover.
import server/scenarios
import ./main { cover_header, run_rows, village_list, with_tool }

test "a row that asks for cover is told how many beds are enough" with scenarios {
  rows = ["severe,2000,1,2.20,8,1.00,95,1"]
  with_tool(() => {
    result = run_rows(rows, header: cover_header)
    expect result.exit_code == 0
    expect result.stdout == """
      scenario   beds  margin  wanted  cover  enough  range  within  trials  outcome
      severe    27.97    0.75    1.00    95%      40  39-41       1  1-1000  settled

      """
  })
}

test "each row waits for just what it asks for, on a rough cluster" with scenarios {
  rows = [
    "plain,60,1,1.80,25,0.65,,",
    "range only,60,1,1.80,25,,75,1",
    "both,60,1,1.80,25,0.65,75,1",
    "exact,60,1,1.80,25,0.50,95,0",
  ]
  with_tool(() => {
    result = run_rows(rows, "--workers 100 --loss 60 --crashes 20", cover_header)
    expect result.exit_code == 0
    expect result.stdout == """
      scenario    beds  margin  wanted  cover  enough  range  within  trials  outcome
      plain       2.41    0.65    0.65      -       -      -       -    1-61  settled
      range only  2.61    0.87       -    75%       4    3-5       1    1-44  settled
      both        2.43    0.63    0.65    75%       4    3-5       1    1-63  settled
      exact       2.39    0.16    0.50    95%       5    5-5       0   1-500  settled

      """
  })
}

test "a row that runs out of trials shows its real range" with scenarios {
  rows = [
    "rare,60,1,1.80,25,0.50,99,2",
    "just in time,60,1,1.80,25,,90,1",
    "wide,60,1,1.80,25,,80,0",
  ]
  with_tool(() => {
    result = run_rows(rows, "--max-trials 100", cover_header)
    expect result.exit_code == 1
    expect result.stdout == """
      scenario      beds  margin  wanted  cover  enough  range  within  trials  outcome
      rare          2.51    0.45    0.50    99%       6    5-?       2   1-100  out of trials
      just in time  2.51    0.45       -    90%       5    4-6       1   1-100  settled
      wide          2.51    0.45       -    80%       4    3-5       0   1-100  out of trials

      """
  })
}

test "a mean that isn't wanted may be loose, and a range waits for its upper end" with scenarios {
  rows = ["calm,1000000,5,0.50,5,,95,1", "no beds,50,1,2.00,0,0.01,99,0"]
  with_tool(() => {
    result = run_rows(rows, header: cover_header)
    expect result.exit_code == 0
    expect result.stdout == """
      scenario  beds  margin  wanted  cover  enough  range  within  trials  outcome
      calm      0.43  545.97       -    95%       1    1-2       1   1-180  settled
      no beds   0.00    0.00    0.01    99%       0    0-0       0   1-900  settled

      """
  })
}

test "a run of luck may settle a range on the wrong side, as README.md warns" with scenarios {
  rows = ["town,20000,1,1.35,50,,50,10,a run of luck"]
  with_tool(() => {
    result = run_rows(rows, "--seed 265", "{cover_header},NOTES")
    expect result.exit_code == 0
    expect result.stdout == """
      scenario   beds  margin  wanted  cover  enough  range  within  trials  outcome
      town      89.29  587.71       -    50%       1    0-3      10    1-34  settled

      """
  })
}

test "columns for cover that no row fills change nothing, even in the trace" with scenarios {
  with_tool(() => {
    result = run_rows(["village,60,1,1.8,25,0.5,,"], "--trace", cover_header)
    expect result.stdout == """
      scenario  beds  margin  wanted  trials  outcome
      village   2.42    0.50    0.50    1-83  settled

      """
    expect result == run_rows(["village,60,1,1.8,25,0.5"], "--trace")
  })
}

test "the list for a row with cover has trials 1 to N" with scenarios {
  with_tool(() => {
    result = run_rows(["village,60,1,1.80,25,,50,2"], "--list", cover_header)
    expect result.exit_code == 0 and result.stdout == village_list(30)
  })
}
