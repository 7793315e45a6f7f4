// The command's answers under --max-cases.
import server/scenarios
import ./main { cover_header, last_number, run_rows, village_list, with_tool }

// The options for a cluster that runs each trial once and in turn, and for two that don't.
const clusters: List<Text> = [
  "--workers 1 --batch 1 --loss 0 --repeats 0 --crashes 0",
  "",
  "--workers 40 --slowest 1 --loss 60 --repeats 50 --crashes 20",
]

const village_row = "village,60,1,1.80,25,0.50"
const severe_row = "severe,2000,1,2.20,8,1.00"

test "a row that runs out of cases says so, and the others go on" with scenarios {
  options = "--max-cases 100000 {each(clusters)}"
  with_tool(() => {
    result = run_rows([severe_row, village_row], options)
    expect result.exit_code == 1
    expect result.stdout == """
      scenario   beds  margin  wanted  trials  outcome
      severe    28.89    5.40    1.00    1-66  out of cases
      village    2.42    0.50    0.50    1-83  settled

      """
  })
}

test "each row has the whole limit, and the trial that reaches it counts" with scenarios {
  options = "--max-cases 400 {each(clusters)}"
  with_tool(() => {
    result = run_rows(["ten,100,10,0.00,50,0.01", "nine,100,9,0.00,50,0.01"], options)
    expect result.exit_code == 1
    expect result.stdout == """
      scenario  beds  margin  wanted  trials  outcome
      ten       4.65    2.52    0.01    1-40  out of cases
      nine      4.27    2.24    0.01    1-45  out of cases

      """
  })
}

test "a row gets its first 30 trials, however small the limit" with scenarios {
  rows = ["village,60,1,1.80,25,,95,1", "empty,60,1,1.80,0,0.50,,"]
  options = "--max-cases 1 {each(clusters)}"
  with_tool(() => {
    result = run_rows(rows, options, cover_header)
    expect result.exit_code == 1
    expect result.stdout == """
      scenario  beds  margin  wanted  cover  enough  range  within  trials  outcome
      village   2.77    1.18       -    95%       6    4-?       1    1-30  out of cases
      empty     0.00    0.00    0.50      -       -      -       -    1-30  settled

      """
  })
}

test "the list for a row that's out of cases has trials 1 to N" with scenarios {
  options = "--max-cases 1200 --list {each(clusters)}"
  with_tool(() => {
    result = run_rows([village_row], options)
    expect result.exit_code == 1 and result.stdout == village_list(36)
  })
}

test "a row that's tight as it reaches the limit is settled" with scenarios {
  options = "--max-cases 2715 {each(clusters)}"
  with_tool(() => {
    result = run_rows([village_row], options)
    expect result.exit_code == 0
    expect result.stdout == """
      scenario  beds  margin  wanted  trials  outcome
      village   2.42    0.50    0.50    1-83  settled

      """
  })
}

test "a row that reaches both limits at once is out of trials" with scenarios {
  rows = ["ten,100,10,0.00,50,0.01", "nine,100,9,0.00,50,0.01", "eleven,100,11,0.00,50,0.01"]
  options = "--max-cases 500 --max-trials 50 {each(clusters)}"
  with_tool(() => {
    result = run_rows(rows, options)
    expect result.exit_code == 1
    expect result.stdout == """
      scenario  beds  margin  wanted  trials  outcome
      ten       4.74    2.02    0.01    1-50  out of trials
      nine      4.26    2.02    0.01    1-50  out of trials
      eleven    5.11    2.20    0.01    1-46  out of cases

      """
  })
}

test "a limit that's never reached changes nothing, even in the trace" with scenarios {
  with_tool(() => {
    result = run_rows([severe_row, village_row], "--max-cases 1000000000000 --trace")
    expect result.exit_code == 0
    expect result.stdout == """
      scenario   beds  margin  wanted  trials  outcome
      severe    28.40    1.00    1.00   1-579  settled
      village    2.42    0.50    0.50    1-83  settled

      """
    expect result == run_rows([severe_row, village_row], "--trace")
  })
}

test "the limit counts cases as the trace does" with scenarios {
  with_tool(() => {
    trace = run_rows([village_row], "--max-trials 40 --trace").stderr
    cases = trace.lines().filter(line => line.contains(" finishes ")).sum(last_number)
    expect run_rows([village_row], "--max-cases {cases}").stdout.contains(" 1-40  out of cases")
    expect run_rows([village_row], "--max-cases {cases + 1}").stdout.contains(" 1-41  out of cases")
  })
}
