// These tests run the real main on a simulated machine, and check its table and its list. Each
// other subject has a file that's named main_*.tests, and uses the helpers here.
import server/scenarios { CommandResult, run_command, start_command }
import ./helpers { results_alone, village_scenario }

pub const plain_header = "name,population,first_cases,spread,admitted_percent,margin"
pub const cover_header = "{plain_header},cover_percent,cover_margin"

// Everyone in "full" needs a bed, and nobody in "empty" does, so their rows can be worked out by
// hand. The margin of "full" is 1.96 * 20 / sqrt(n * (n - 1)), which first drops below 1 at 40.
const certain = """
  {plain_header}
  full,20,20,1,100,1
  empty,20,1,2,0,0.5
  """

// These take long enough for a few nodes to crash.
pub const varied = """
  {plain_header}
  village,60,1,1.8,25,0.15
  hamlet,20,1,1.2,50,0.15
  """

// README.md's first example.
const sample = """
  {plain_header}
  mild,2000,3,0.9,5,0.25
  seasonal,2000,2,1.4,5,0.25
  severe,2000,1,2.2,8,1
  """

pub fn with_tool(scene: fn()) {
  files: [(Str, [u8])] = [("certain", certain), ("varied", varied), ("sample", sample)]
  scenarios.run(main, autostart: false, files: files, scene)
}

// Gives the tool a file with these rows, on standard input.
pub fn run_rows(rows: [Str], options: Str = "", header: Str = plain_header) -> CommandResult {
  run_command("- {options}", input: "{header}\n{rows.join("\n")}\n")
}

pub fn last_number(line: Str) -> Int {
  line.words().last()?.to_int() else panic("there's no number")
}

// What --list prints for the village's first trials.
pub fn village_list(trials: Size) -> Text {
  beds = [
    6, 2, 0, 2, 6, 4, 3, 0, 2, 0, 4, 5, 4, 5, 1, 5, 3, 3, 1, 4, 3, 2, 4, 2, 2, 4, 1, 2, 1, 2, 0, 0,
    2, 4, 4, 2,
  ]
  var list = "scenario,trial,beds\n"
  for at, needed in beds[..trials] { list.add("village,{at + 1},{needed}\n") }
  list
}

test "each estimate is reported with the trials behind it" with scenarios {
  with_tool(() => {
    result = run_command("certain")
    expect result.exit_code == 0
    expect result.stdout == """
      scenario   beds  margin  wanted  trials  outcome
      full      20.00    1.00    1.00    1-40  settled
      empty      0.00    0.00    0.50    1-30  settled

      """
    expect result.stderr.contains("70 used")
    expect run_command("-", input: certain) == result
  })
}

test "a scenario that runs out of trials says so, and the exit code is 1" with scenarios {
  with_tool(() => {
    result = run_command("certain --max-trials 35 --trace")
    expect result.exit_code == 1
    expect result.stdout == """
      scenario   beds  margin  wanted  trials  outcome
      full      20.00    1.14    1.00    1-35  out of trials
      empty      0.00    0.00    0.50    1-30  settled

      """
    expect result.stderr.contains(": full stops at trial 35\n")
  })
}

test "adding or moving a row changes no other estimate" with scenarios {
  [_, village, hamlet] = varied.lines() else panic("there are two scenarios")
  with_tool(() => {
    usual = run_command("varied").stdout.lines().map(line => "{line}")
    moved = run_rows(["other,30,2,1.5,30,0.3", hamlet, village])
    expect moved.stdout.lines()[2..] == [usual[2], usual[1]]
  })
}

test "another seed gives other trials" with scenarios {
  with_tool(() => {
    expect run_command("varied --seed 2").stdout != run_command("varied").stdout
  })
}

test "a control character in a name doesn't reach the table" with scenarios {
  with_tool(() => {
    result = run_rows(["north\u{1b}ward,60,1,1.8,25,0.5"])
    expect result.exit_code == 0
    expect result.stdout == """
      scenario    beds  margin  wanted  trials  outcome
      north\u{fffd}ward  2.42    0.50    0.50    1-83  settled

      """
  })
}

test "columns may come in any order, after a byte-order mark, with a blank row" with scenarios {
  lines = [
    "\u{feff}cover_margin,margin,name,spread,admitted_percent,first_cases,population,cover_percent",
    ",0.6,north,1.8,25,1,60,",
    ",,,,,,,",
    "1,,south,1.5,30,2,80,80",
  ]
  with_tool(() => {
    result = run_command("- --seed=-5", input: lines.join("\n"))
    expect result.exit_code == 0
    expect result.stdout == """
      scenario  beds  margin  wanted  cover  enough  range  within  trials  outcome
      north     2.53    0.60    0.60      -       -      -       -    1-64  settled
      south     3.15    0.99       -    80%       5    4-6       1    1-53  settled

      """
  })
}

test "notes and a spreadsheet's empty columns are ignored" with scenarios {
  lines = [
    "Note 2,{plain_header}, notes ,,",
    `winter,"north, ""old"" ward",60,1,1.8,25,0.5,"5"" of snow, then rain",,`,
    "",
    ",south,60,1,1.9,25,1,, ,",
  ]
  with_tool(() => {
    result = run_command("-", input: "{lines.join("\r\n")}\r\n")
    expect result.exit_code == 0
    expect result.stdout == """
      scenario           beds  margin  wanted  trials  outcome
      north, "old" ward  2.42    0.50    0.50    1-83  settled
      south              2.70    0.99    1.00    1-37  settled

      """
  })
}

test "the list has a lone runner's trials, and the estimate is their mean" with scenarios {
  results = results_alone(village_scenario(0.15))
  var expected = "scenario,trial,beds\n"
  for at, beds in results { expected.add("village,{at + 1},{beds}\n") }
  mean = (F64(results.sum()) / F64(results.size)).to_fixed(2)
  with_tool(() => {
    expect run_command("varied --list").stdout.starts_with("{expected}hamlet,1,")
    expect run_command("varied").stdout.lines()[1].words().list()
      == ["village", mean, "0.15", "0.15", "1-{results.size}", "settled"]
  })
}

test "the list keeps a name from running as a formula, and quotes a comma" with scenarios {
  var expected = "scenario,trial,beds\n"
  for trial in 1..=30 { expected.add("\"'=1+1\",\"{trial}\",\"3\"\n") }
  for trial in 1..=30 { expected.add("\"a, b\",{trial},0\n") }
  with_tool(() => {
    result = run_rows(["=1+1,3,3,0,100,5", `"a, b",3,1,0,0,1`], "--list")
    expect result.exit_code == 0 and result.stdout == expected
  })
}

test "a reader that goes away ends the tool with 141" with scenarios {
  with_tool(() => {
    process = start_command("certain")
    process.close_output()
    expect process.wait_for_exit(1m) == 141
  })
}
