// These tests run the real main on a simulated machine.
import server/scenarios { CommandResult, run_command, start_command, write_file }
import ./helpers { results_alone, village_scenario }

const plain_header = "name,population,first_cases,spread,admitted_percent,margin"
const cover_header = "{plain_header},cover_percent,cover_margin"

// Everyone in "full" needs a bed, and nobody in "empty" does, so their rows can be worked out by
// hand. The margin of "full" is 1.96 * 20 / sqrt(n * (n - 1)), which first drops below 1 at 40.
const certain = """
  {plain_header}
  full,20,20,1,100,1
  empty,20,1,2,0,0.5
  """

// These take long enough for a few nodes to crash.
const varied = """
  {plain_header}
  village,60,1,1.8,25,0.15
  hamlet,20,1,1.2,50,0.15
  """

// README.md's first example.
const sample = """
  {plain_header}
  mild,2000,3,0.9,5,0.25
  seasonal,2000,2,1.4,5,0.25
  severe,2000,1,2.2,8,1
  """

fn with_tool(scene: fn()) {
  files: [(Str, [u8])] = [("certain", certain), ("varied", varied), ("sample", sample)]
  scenarios.run(main, autostart: false, files: files, scene)
}

// Gives the tool a file with these rows, on standard input.
fn run_rows(rows: [Str], options: Str = "", header: Str = plain_header) -> CommandResult {
  run_command("- {options}", input: "{header}\n{rows.join("\n")}\n")
}

fn refusal(message: Str) -> CommandResult {
  CommandResult { exit_code: 2, stderr: "forecast: {message}\n" }
}

test "each estimate is reported with the trials behind it" with scenarios {
  with_tool(() => {
    result = run_command("certain")
    expect result.exit_code == 0
    expect result.stdout == """
      scenario   beds  margin  wanted  trials  outcome
      full      20.00    1.00    1.00    1-40  settled
      empty      0.00    0.00    0.50    1-30  settled

      """
    expect result.stderr.contains("70 used")
    expect run_command("-", input: certain) == result
  })
}

test "a scenario that runs out of trials says so, and the exit code is 1" with scenarios {
  with_tool(() => {
    result = run_command("certain --max-trials 35 --trace")
    expect result.exit_code == 1
    expect result.stdout == """
      scenario   beds  margin  wanted  trials  outcome
      full      20.00    1.14    1.00    1-35  out of trials
      empty      0.00    0.00    0.50    1-30  settled

      """
    expect result.stderr.contains(": full stops at trial 35\n")
  })
}

test "each of the cluster's options changes the run, and none changes an estimate" with scenarios {
  option = each(
    "--workers 1",
    "--slowest 1",
    "--fastest 20",
    "--batch 9",
    "--loss 80",
    "--repeats 90",
    "--delay 70",
    "--crashes 40",
    "--downtime 1",
    "--fault-seed 2",
  )
  with_tool(() => {
    usual = run_command("varied")
    changed = run_command("varied {option}")
    expect changed.exit_code == 0 and changed.stdout == usual.stdout
    expect changed.stderr != usual.stderr
  })
}

test "the list has a lone runner's trials, and the estimate is their mean" with scenarios {
  results = results_alone(village_scenario(0.15))
  var expected = "scenario,trial,beds\n"
  for at, beds in results { expected.add("village,{at + 1},{beds}\n") }
  mean = (F64(results.sum()) / F64(results.size)).to_fixed(2)
  with_tool(() => {
    expect run_command("varied --list").stdout.starts_with("{expected}hamlet,1,")
    expect run_command("varied").stdout.lines()[1].words().list()
      == ["village", mean, "0.15", "0.15", "1-{results.size}", "settled"]
  })
}

test "the trace tells what happened, and leaves the estimates alone" with scenarios {
  with_tool(() => {
    traced = run_command("certain --trace --workers 2 --slowest 1 --fastest 2 --crashes 5")
    expect traced.stdout == run_command("certain").stdout
    for line in [
      ": worker 2 is given full #1\n",
      " finishes full #40 at case 20\n",
      " inherits full #",
      " has gone silent",
      ": worker 1 crashes",
      ": the coordinator crashes",
      ": full stops at trial 40\n",
    ] {
      expect traced.stderr.contains(line)
    }
  })
}

fn last_number(line: Str) -> Int {
  line.words().last()?.to_int() else panic("there's no number")
}

test "the summary adds up the trace" with scenarios {
  with_tool(() => {
    result = run_command("varied --trace --slowest 1 --fastest 3 --crashes 5 --loss 30 --repeats 0")
    lines = result.stderr.lines()
    given = lines.count(line => line.contains(" is given "))
    used = lines.filter(line => line.contains(" stops at ")).sum(last_number)
    expect given > used

    [.., last_event, ticks, trials, messages, crashes, _] = lines else panic("there's no summary")
    expect last_event.starts_with("tick {last_number(ticks)}: ")
    expect trials == "trials: {given} handed out, {used} used"
    expect crashes == "crashes: {lines.count(line => line.contains(" crashes, "))}"
    expect messages.words().filter_map(word => word.to_int()) is [sent, lost, 0]
      and 27 * sent < 100 * lost < 33 * sent
  })
}

test "the summary counts what the trace shows was inherited, in plain numbers" with scenarios {
  (command, times, noun, cases) = each(
    ("varied --crashes 0 --loss 0", 0, "times", 0),
    ("varied --max-trials 30 --batch 1 --workers 2 --crashes 5", 1, "time", 0),
    ("varied --crashes 5", 24, "times", 49),
    ("varied --slowest 1 --fastest 3 --crashes 5 --loss 30 --repeats 0", 284, "times", 1328),
    ("varied --workers 100 --loss 60 --crashes 20", 2937, "times", 36),
    ("sample --workers 100 --loss 60 --crashes 20", 14596, "times", 2049838),
  )
  with_tool(() => {
    lines = run_command("{command} --trace").stderr.lines()
    inherited = lines.filter(line => line.contains(" inherits ")).map(last_number)
    expect inherited.size == times and inherited.sum() == cases
    expect lines.last() == "inherited: {times} {noun}, with {cases} cases already done"
    for word in lines.filter(line => not line.starts_with("tick ")).join(" ").words() {
      if word[0].is_digit() { expect word.to_int() is not none }
    }
  })
}

test "a rough cluster gives README.md's first table" with scenarios {
  with_tool(() => {
    result = run_command("sample --workers 100 --loss 60 --crashes 20")
    expect result.exit_code == 0
    expect result.stdout == """
      scenario   beds  margin  wanted  trials  outcome
      mild       0.63    0.25    0.25   1-798  settled
      seasonal   5.74    0.25    0.25  1-1142  settled
      severe    28.40    1.00    1.00   1-579  settled

      """
  })
}

test "each option reaches its own part of the cluster" with scenarios {
  setup = Setup {
    workers: 2,
    slowest: 3,
    fastest: 4,
    batch: 5,
    faults: Faults { loss_percent: 6, repeat_percent: 7, max_delay: 8 },
    crash_rate: 9,
    max_downtime: 10,
    seed: 11,
  }

  direct = cluster.run(scenario_file.parse(varied, 12, 100), setup, (_, _) => {})
  speeds = "--workers 2 --slowest 3 --fastest 4 --batch 5"
  faults = "--loss 6 --repeats 7 --delay 8 --crashes 9 --downtime 10 --fault-seed 11"
  with_tool(() => {
    result = run_command("varied {speeds} {faults} --seed 12 --max-trials 100")
    expect result.stderr == "{report.summary(direct)}\n"
  })
}

test "adding or moving a row changes no other estimate" with scenarios {
  [_, village, hamlet] = varied.lines() else panic("there are two scenarios")
  with_tool(() => {
    usual = run_command("varied").stdout.lines().map(line => "{line}")
    moved = run_rows(["other,30,2,1.5,30,0.3", hamlet, village])
    expect moved.stdout.lines()[2..] == [usual[2], usual[1]]
  })
}

test "another seed gives other trials" with scenarios {
  with_tool(() => {
    expect run_command("varied --seed 2").stdout != run_command("varied").stdout
  })
}

test "a row that asks for cover is told how many beds are enough" with scenarios {
  rows = ["severe,2000,1,2.20,8,1.00,95,1"]
  with_tool(() => {
    result = run_rows(rows, header: cover_header)
    expect result.exit_code == 0
    expect result.stdout == """
      scenario   beds  margin  wanted  cover  enough  range  within  trials  outcome
      severe    27.97    0.75    1.00    95%      40  39-41       1  1-1000  settled

      """
  })
}

test "each row waits for just what it asks for, on a rough cluster" with scenarios {
  rows = [
    "plain,60,1,1.80,25,0.65,,",
    "range only,60,1,1.80,25,,75,1",
    "both,60,1,1.80,25,0.65,75,1",
    "exact,60,1,1.80,25,0.50,95,0",
  ]
  with_tool(() => {
    result = run_rows(rows, "--workers 100 --loss 60 --crashes 20", cover_header)
    expect result.exit_code == 0
    expect result.stdout == """
      scenario    beds  margin  wanted  cover  enough  range  within  trials  outcome
      plain       2.41    0.65    0.65      -       -      -       -    1-61  settled
      range only  2.61    0.87       -    75%       4    3-5       1    1-44  settled
      both        2.43    0.63    0.65    75%       4    3-5       1    1-63  settled
      exact       2.39    0.16    0.50    95%       5    5-5       0   1-500  settled

      """
  })
}

test "a row that runs out of trials shows its real range" with scenarios {
  rows = [
    "rare,60,1,1.80,25,0.50,99,2",
    "just in time,60,1,1.80,25,,90,1",
    "wide,60,1,1.80,25,,80,0",
  ]
  with_tool(() => {
    result = run_rows(rows, "--max-trials 100", cover_header)
    expect result.exit_code == 1
    expect result.stdout == """
      scenario      beds  margin  wanted  cover  enough  range  within  trials  outcome
      rare          2.51    0.45    0.50    99%       6    5-?       2   1-100  out of trials
      just in time  2.51    0.45       -    90%       5    4-6       1   1-100  settled
      wide          2.51    0.45       -    80%       4    3-5       0   1-100  out of trials

      """
  })
}

test "a mean that isn't wanted may be loose, and a range waits for its upper end" with scenarios {
  rows = ["calm,1000000,5,0.50,5,,95,1", "no beds,50,1,2.00,0,0.01,99,0"]
  with_tool(() => {
    result = run_rows(rows, header: cover_header)
    expect result.exit_code == 0
    expect result.stdout == """
      scenario  beds  margin  wanted  cover  enough  range  within  trials  outcome
      calm      0.43  545.97       -    95%       1    1-2       1   1-180  settled
      no beds   0.00    0.00    0.01    99%       0    0-0       0   1-900  settled

      """
  })
}

test "a run of luck may settle a range on the wrong side, as README.md warns" with scenarios {
  rows = ["town,20000,1,1.35,50,,50,10,a run of luck"]
  with_tool(() => {
    result = run_rows(rows, "--seed 265", "{cover_header},NOTES")
    expect result.exit_code == 0
    expect result.stdout == """
      scenario   beds  margin  wanted  cover  enough  range  within  trials  outcome
      town      89.29  587.71       -    50%       1    0-3      10    1-34  settled

      """
  })
}

test "columns for cover that no row fills change nothing, even in the trace" with scenarios {
  with_tool(() => {
    result = run_rows(["village,60,1,1.8,25,0.5,,"], "--trace", cover_header)
    expect result.stdout == """
      scenario  beds  margin  wanted  trials  outcome
      village   2.42    0.50    0.50    1-83  settled

      """
    expect result == run_rows(["village,60,1,1.8,25,0.5"], "--trace")
  })
}

// What --list prints for the village's first trials.
fn village_list(trials: Size) -> Text {
  beds = [
    6, 2, 0, 2, 6, 4, 3, 0, 2, 0, 4, 5, 4, 5, 1, 5, 3, 3, 1, 4, 3, 2, 4, 2, 2, 4, 1, 2, 1, 2, 0, 0,
    2, 4, 4, 2,
  ]
  var list = "scenario,trial,beds\n"
  for at, needed in beds[..trials] { list.add("village,{at + 1},{needed}\n") }
  list
}

test "the list for a row with cover has trials 1 to N" with scenarios {
  with_tool(() => {
    result = run_rows(["village,60,1,1.80,25,,50,2"], "--list", cover_header)
    expect result.exit_code == 0 and result.stdout == village_list(30)
  })
}

test "a bad request for cover is refused" with scenarios {
  with_tool(() => {
    expect run_rows(["village,60,1,1.8,25,0.5,95,"], header: cover_header)
      == refusal(`"cover_margin: is empty, but cover_percent isn't, on line 2"`)
    expect run_rows(["village,60,1,1.8,25,0.5,100,1"], header: cover_header)
      == refusal(`"cover_percent: has to be from 50 to 99, on line 2"`)
  })
}

// The options for a cluster that runs each trial once and in turn, and for two that don't.
const clusters: List<Text> = [
  "--workers 1 --batch 1 --loss 0 --repeats 0 --crashes 0",
  "",
  "--workers 40 --slowest 1 --loss 60 --repeats 50 --crashes 20",
]

const village_row = "village,60,1,1.80,25,0.50"
const severe_row = "severe,2000,1,2.20,8,1.00"

test "a row that runs out of cases says so, and the others go on" with scenarios {
  options = "--max-cases 100000 {each(clusters)}"
  with_tool(() => {
    result = run_rows([severe_row, village_row], options)
    expect result.exit_code == 1
    expect result.stdout == """
      scenario   beds  margin  wanted  trials  outcome
      severe    28.89    5.40    1.00    1-66  out of cases
      village    2.42    0.50    0.50    1-83  settled

      """
  })
}

test "each row has the whole limit, and the trial that reaches it counts" with scenarios {
  options = "--max-cases 400 {each(clusters)}"
  with_tool(() => {
    result = run_rows(["ten,100,10,0.00,50,0.01", "nine,100,9,0.00,50,0.01"], options)
    expect result.exit_code == 1
    expect result.stdout == """
      scenario  beds  margin  wanted  trials  outcome
      ten       4.65    2.52    0.01    1-40  out of cases
      nine      4.27    2.24    0.01    1-45  out of cases

      """
  })
}

test "a row gets its first 30 trials, however small the limit" with scenarios {
  rows = ["village,60,1,1.80,25,,95,1", "empty,60,1,1.80,0,0.50,,"]
  options = "--max-cases 1 {each(clusters)}"
  with_tool(() => {
    result = run_rows(rows, options, cover_header)
    expect result.exit_code == 1
    expect result.stdout == """
      scenario  beds  margin  wanted  cover  enough  range  within  trials  outcome
      village   2.77    1.18       -    95%       6    4-?       1    1-30  out of cases
      empty     0.00    0.00    0.50      -       -      -       -    1-30  settled

      """
  })
}

test "the list for a row that's out of cases has trials 1 to N" with scenarios {
  options = "--max-cases 1200 --list {each(clusters)}"
  with_tool(() => {
    result = run_rows([village_row], options)
    expect result.exit_code == 1 and result.stdout == village_list(36)
  })
}

test "a row that's tight as it reaches the limit is settled" with scenarios {
  options = "--max-cases 2715 {each(clusters)}"
  with_tool(() => {
    result = run_rows([village_row], options)
    expect result.exit_code == 0
    expect result.stdout == """
      scenario  beds  margin  wanted  trials  outcome
      village   2.42    0.50    0.50    1-83  settled

      """
  })
}

test "a row that reaches both limits at once is out of trials" with scenarios {
  rows = ["ten,100,10,0.00,50,0.01", "nine,100,9,0.00,50,0.01", "eleven,100,11,0.00,50,0.01"]
  options = "--max-cases 500 --max-trials 50 {each(clusters)}"
  with_tool(() => {
    result = run_rows(rows, options)
    expect result.exit_code == 1
    expect result.stdout == """
      scenario  beds  margin  wanted  trials  outcome
      ten       4.74    2.02    0.01    1-50  out of trials
      nine      4.26    2.02    0.01    1-50  out of trials
      eleven    5.11    2.20    0.01    1-46  out of cases

      """
  })
}

test "a limit that's never reached changes nothing, even in the trace" with scenarios {
  with_tool(() => {
    result = run_rows([severe_row, village_row], "--max-cases 1000000000000 --trace")
    expect result.exit_code == 0
    expect result.stdout == """
      scenario   beds  margin  wanted  trials  outcome
      severe    28.40    1.00    1.00   1-579  settled
      village    2.42    0.50    0.50    1-83  settled

      """
    expect result == run_rows([severe_row, village_row], "--trace")
  })
}

test "the limit counts cases as the trace does" with scenarios {
  with_tool(() => {
    trace = run_rows([village_row], "--max-trials 40 --trace").stderr
    cases = trace.lines().filter(line => line.contains(" finishes ")).sum(last_number)
    expect run_rows([village_row], "--max-cases {cases}").stdout.contains(" 1-40  out of cases")
    expect run_rows([village_row], "--max-cases {cases + 1}").stdout.contains(" 1-41  out of cases")
  })
}

test "a bad limit on cases is refused, and the option is named" with scenarios {
  limit =
    each("0", "-1", "1000000000001", "99999999999999999999", "1.5", "1e9", "1,000", "many", "")
  with_tool(() => {
    result = run_command("varied --max-cases {limit}")
    expect result.exit_code == 2 and result.stdout == ""
    expect result.stderr.contains("--max-cases")
  })
}

test "bad input is refused" with scenarios {
  with_tool(() => {
    expect run_command("x") == refusal(`"x": no such file or folder`)
    expect run_command("varied --loss 100")
      == refusal("--loss: has to be from 0 to 90 (see --help)")
    expect run_command("varied --slowest 201")
      == refusal("--slowest is above --fastest (see --help)")
    write_file("latin", [0xe9])
    expect run_command("latin") == refusal("the scenarios aren't UTF-8")
  })
}

const line_break = "a cell holds a line break, or a quote isn't closed"

test "ditto marks can't make a scenario vanish" with scenarios {
  as_notes = ["a,60,1,1.8,25,1,winter", `b,60,1,1.9,25,1,"`, `c,2000,1,2.2,8,1,"`]
  as_names = ["a,60,1,1.8,25,1", `",60,1,1.9,25,1`, `",2000,1,2.2,8,1`]
  with_tool(() => {
    expect run_rows(as_notes, header: "{plain_header},notes") == refusal("{line_break}, on line 3")
    expect run_rows(as_names, "--list") == refusal("{line_break}, on line 3")
  })
}

test "a misspelled or blank header can't drop a request for cover" with scenarios {
  village = "village,60,1,1.8,25,0.5"
  severe = "severe,2000,1,2.2,8,1,95,1"
  known = "name, population, first_cases, spread, admitted_percent, margin, cover_percent, "
    + "cover_margin and notes"
  with_tool(() => {
    expect run_rows([severe], header: "{plain_header},Cover_Percent,Cover_Margin")
      == refusal("unknown column Cover_Percent (the columns are {known})")
    expect run_rows(["{village},"], header: "{plain_header},region")
      == refusal("unknown column region (the columns are {known})")
    expect run_rows(["{village},,", severe], header: "{plain_header},,")
      == refusal("a cell is filled in a column that has no name, on line 3")
  })
}

test "notes and a spreadsheet's empty columns are ignored" with scenarios {
  lines = [
    "Note 2,{plain_header}, notes ,,",
    `winter,"north, ""old"" ward",60,1,1.8,25,0.5,"5"" of snow, then rain",,`,
    "",
    ",south,60,1,1.9,25,1,, ,",
  ]
  with_tool(() => {
    result = run_command("-", input: "{lines.join("\r\n")}\r\n")
    expect result.exit_code == 0
    expect result.stdout == """
      scenario           beds  margin  wanted  trials  outcome
      north, "old" ward  2.42    0.50    0.50    1-83  settled
      south              2.70    0.99    1.00    1-37  settled

      """
  })
}

test "columns may come in any order, after a byte-order mark, with a blank row" with scenarios {
  lines = [
    "\u{feff}cover_margin,margin,name,spread,admitted_percent,first_cases,population,cover_percent",
    ",0.6,north,1.8,25,1,60,",
    ",,,,,,,",
    "1,,south,1.5,30,2,80,80",
  ]
  with_tool(() => {
    result = run_command("- --seed=-5", input: lines.join("\n"))
    expect result.exit_code == 0
    expect result.stdout == """
      scenario  beds  margin  wanted  cover  enough  range  within  trials  outcome
      north     2.53    0.60    0.60      -       -      -       -    1-64  settled
      south     3.15    0.99       -    80%       5    4-6       1    1-53  settled

      """
  })
}

test "the list keeps a name from running as a formula, and quotes a comma" with scenarios {
  var expected = "scenario,trial,beds\n"
  for trial in 1..=30 { expected.add("\"'=1+1\",\"{trial}\",\"3\"\n") }
  for trial in 1..=30 { expected.add("\"a, b\",{trial},0\n") }
  with_tool(() => {
    result = run_rows(["=1+1,3,3,0,100,5", `"a, b",3,1,0,0,1`], "--list")
    expect result.exit_code == 0 and result.stdout == expected
  })
}

test "a control character in a name doesn't reach the table" with scenarios {
  with_tool(() => {
    result = run_rows(["north\u{1b}ward,60,1,1.8,25,0.5"])
    expect result.exit_code == 0
    expect result.stdout == """
      scenario    beds  margin  wanted  trials  outcome
      north\u{fffd}ward  2.42    0.50    0.50    1-83  settled

      """
  })
}

test "names that differ only in how an accent was typed are refused" with scenarios {
  with_tool(() => {
    expect run_rows(["caf\u{e9},60,1,1.8,25,1", "cafe\u{301},60,1,1.9,25,1"])
      == refusal("two scenarios are named \"cafe\u{301}\"")
  })
}

test "a CR inside quotes is a line break" with scenarios {
  with_tool(() => {
    expect run_rows(
      ["a,60,1,1.8,25,1,", "b,60,1,1.9,25,1,\"cold\rwet\""],
      header: "{plain_header},notes",
    ) == refusal("{line_break}, on line 3")
  })
}

test "a filled cell under no name is reported before an earlier row's bad value" with scenarios {
  with_tool(() => {
    expect run_rows(["a,60,61,1.8,25,1,", "b,60,1,1.8,25,1,x"], header: "{plain_header},")
      == refusal("a cell is filled in a column that has no name, on line 3")
  })
}

test "a reader that goes away ends the tool with 141" with scenarios {
  with_tool(() => {
    process = start_command("certain")
    process.close_output()
    expect process.wait_for_exit(1m) == 141
  })
}
