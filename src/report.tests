import ./clinic { Model }
import ./helpers { finished_trial, stricken, trial_after, village_scenario }

fn named(name: Str) -> Scenario { Scenario { ..village_scenario(1), name, model: stricken } }

// The first row that's listed for a scenario with this name, in which nobody needs a bed.
fn listed(name: Str) -> Text {
  scenario = Scenario { ..named(name), model: Model { ..stricken, admitted_percent: 0 } }
  var series = Series(scenario)
  series.record(finished_trial(scenario.model, 1))
  trials([series]).lines()[1]
}

test "the list puts a ' before a name that a spreadsheet could run, and before no other" {
  expect listed("=1+1") == `"'=1+1","1","0"`
  expect listed("@SUM(A1)") == `"'@SUM(A1)","1","0"`
  expect listed("+A1") == `"'+A1","1","0"`
  expect listed("-A1") == `"'-A1","1","0"`
  expect listed("mild") == "mild,1,0"
  expect listed("a, b") == `"a, b",1,0`
}

test "each line of the trace names its own worker, scenario and trial" {
  scenarios = [named("first"), named("second")]
  job = Job { scenario: 1, trial: trial_after(25, 7) }
  events: List<Event> = [
    :issued(3, job),
    :inherited(3, job),
    :finished(3, job),
    :went_silent(3),
    :stopped(1, 40),
    :worker_crashed(3, 90),
    :coordinator_crashed(90),
  ]
  expect events.map(event => describe(event, scenarios)) == [
    "worker 3 is given second #7",
    "worker 3 inherits second #7 at case 25",
    "worker 3 finishes second #7 at case 25",
    "worker 3 has gone silent, and loses its trials",
    "second stops at trial 40",
    "worker 3 crashes, and is down until 90",
    "the coordinator crashes, and is down until 90",
  ]
}

test "a name can't break a line of the trace, or change the terminal's colors" {
  scenarios = [named("north\nward\u{1b}[8m")]
  job = Job { scenario: 0, trial: trial_after(25, 7) }
  event: Event = each(:issued(3, job), :inherited(3, job), :finished(3, job), :stopped(0, 40))
  expect describe(event, scenarios).contains("north\u{fffd}ward\u{fffd}[8m ")
}
