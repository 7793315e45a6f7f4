// The options and the files that the command refuses. scenario_file.tests has many more files.
import server/scenarios { CommandResult, run_command, write_file }
import ./main { cover_header, plain_header, run_rows, with_tool }

fn refusal(message: Str) -> CommandResult {
  CommandResult { exit_code: 2, stderr: "forecast: {message}\n" }
}

const line_break = "a cell holds a line break, or a quote isn't closed"

test "bad input is refused" with scenarios {
  with_tool(() => {
    expect run_command("x") == refusal(`"x": no such file or folder`)
    expect run_command("varied --loss 100")
      == refusal("--loss: has to be from 0 to 90 (see --help)")
    expect run_command("varied --slowest 201")
      == refusal("--slowest is above --fastest (see --help)")
    write_file("latin", [0xe9])
    expect run_command("latin") == refusal("the scenarios aren't UTF-8")
  })
}

test "a bad limit on cases is refused, and the option is named" with scenarios {
  limit =
    each("0", "-1", "1000000000001", "99999999999999999999", "1.5", "1e9", "1,000", "many", "")
  with_tool(() => {
    result = run_command("varied --max-cases {limit}")
    expect result.exit_code == 2 and result.stdout == ""
    expect result.stderr.contains("--max-cases")
  })
}

test "ditto marks can't make a scenario vanish" with scenarios {
  as_notes = ["a,60,1,1.8,25,1,winter", `b,60,1,1.9,25,1,"`, `c,2000,1,2.2,8,1,"`]
  as_names = ["a,60,1,1.8,25,1", `",60,1,1.9,25,1`, `",2000,1,2.2,8,1`]
  with_tool(() => {
    expect run_rows(as_notes, header: "{plain_header},notes") == refusal("{line_break}, on line 3")
    expect run_rows(as_names, "--list") == refusal("{line_break}, on line 3")
  })
}

test "a CR inside quotes is a line break" with scenarios {
  with_tool(() => {
    expect run_rows(
      ["a,60,1,1.8,25,1,", "b,60,1,1.9,25,1,\"cold\rwet\""],
      header: "{plain_header},notes",
    ) == refusal("{line_break}, on line 3")
  })
}

test "a misspelled or blank header can't drop a request for cover" with scenarios {
  village = "village,60,1,1.8,25,0.5"
  severe = "severe,2000,1,2.2,8,1,95,1"
  known = "name, population, first_cases, spread, admitted_percent, margin, cover_percent, "
    + "cover_margin and notes"
  with_tool(() => {
    expect run_rows([severe], header: "{plain_header},Cover_Percent,Cover_Margin")
      == refusal("unknown column Cover_Percent (the columns are {known})")
    expect run_rows(["{village},"], header: "{plain_header},region")
      == refusal("unknown column region (the columns are {known})")
    expect run_rows(["{village},,", severe], header: "{plain_header},,")
      == refusal("a cell is filled in a column that has no name, on line 3")
  })
}

test "a filled cell under no name is reported before an earlier row's bad value" with scenarios {
  with_tool(() => {
    expect run_rows(["a,60,61,1.8,25,1,", "b,60,1,1.8,25,1,x"], header: "{plain_header},")
      == refusal("a cell is filled in a column that has no name, on line 3")
  })
}

test "a bad request for cover is refused" with scenarios {
  with_tool(() => {
    expect run_rows(["village,60,1,1.8,25,0.5,95,"], header: cover_header)
      == refusal(`"cover_margin: is empty, but cover_percent isn't, on line 2"`)
    expect run_rows(["village,60,1,1.8,25,0.5,100,1"], header: cover_header)
      == refusal(`"cover_percent: has to be from 50 to 99, on line 2"`)
  })
}

test "names that differ only in how an accent was typed are refused" with scenarios {
  with_tool(() => {
    expect run_rows(["caf\u{e9},60,1,1.8,25,1", "cafe\u{301},60,1,1.9,25,1"])
      == refusal("two scenarios are named \"cafe\u{301}\"")
  })
}
