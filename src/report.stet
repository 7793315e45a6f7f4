// What the command prints.
import csv
import printf
import unicode
import ./cluster { Cluster }
import ./cover { Range }
import ./events { Event }
import ./protocol { Job }
import ./series { Series }
import ./stopping { Scenario, Verdict }

table outcome(verdict: Verdict) -> Str {
  :settled       => "settled"
  :out_of_trials => "out of trials"
  :out_of_cases  => "out of cases"
}

table alignment(column: Str) -> unicode.Align {
  "scenario" or "outcome" => :left
  else                    => :right
}

fn ends(range: Range) -> Text {
  if range.high is some(high) { "{range.low}-{high}" } else { "{range.low}-?" }
}

fn cover_cells(series: Series) -> List<Text> {
  wanted = series.scenario.cover else return ["-", "-", "-", "-"]
  range = series.range else panic("a series that has stopped has results")
  ["{wanted.percent}%", "{range.enough}", ends(range), "{wanted.margin}"]
}

fn estimate_row(series: Series, shows_cover: Bool) -> List<Text> {
  verdict = series.verdict() else panic("only a series that has stopped is reported")
  scenario = series.scenario
  var cells: List<Text> = [
    scenario.name,
    "{series.tally.mean()}",
    "{series.tally.margin(scenario.model)}",
    if scenario.margin is some(wanted) { "{wanted}" } else { "-" },
  ]

  if shows_cover { cells.append(cover_cells(series)) }
  cells + ["1-{series.results.size}", outcome(verdict)]
}

// This sees only the series, so nothing about the cluster can show in it.
pub fn estimates(forecast: [Series]) -> Text {
  shows_cover = forecast.any(series => series.scenario.cover is not none)
  var header: List<Text> = ["scenario", "beds", "margin", "wanted"]
  if shows_cover { header += ["cover", "enough", "range", "within"] }
  header += ["trials", "outcome"]

  rows = [header] + forecast.map(series => estimate_row(series, shows_cover))
  unicode.format_table(rows, header.map(name => alignment(name)))
}

// Every trial behind the estimates, as CSV.
pub fn trials(forecast: [Series]) -> Text {
  var writer = csv.Writer.for_people(',', line_ending: :lf)
  writer.write_row(["scenario", "trial", "beds"])
  for series in forecast {
    for at, beds in series.results {
      writer.write_row([series.scenario.name, "{at + 1}", "{beds}"])
    }
  }

  writer.take_text()
}

// How the cluster got there.
pub fn summary(cluster: Cluster) -> Text {
  boards = cluster.coordinator.boards
  issued = boards.sum(board => Int(board.issued))
  used = boards.sum(board => board.series.results.size)
  network = cluster.network
  counts = cluster.counts
  times = if counts.inherited == 1 { "time" } else { "times" }
  """
    ticks: {cluster.now}
    trials: {issued} handed out, {used} used
    messages: {network.sent} sent, {network.lost} lost, {network.repeated} repeated
    crashes: {counts.crashes}
    inherited: {counts.inherited} {times}, with {counts.inherited_cases} cases already done
    """
}

fn trial_name(job: Job, scenarios: [Scenario]) -> Text {
  "{scenarios[job.scenario].name} #{job.trial.number}"
}

// One line of the trace, even if a name holds a control character.
pub fn describe(event: Event, scenarios: [Scenario]) -> Text {
  line = match event {
    :issued(worker, job) => "worker {worker} is given {trial_name(job, scenarios)}"
    :inherited(worker, job) =>
      "worker {worker} inherits {trial_name(job, scenarios)} at case {job.trial.cases()}"
    :finished(worker, job) =>
      "worker {worker} finishes {trial_name(job, scenarios)} at case {job.trial.cases()}"
    :went_silent(worker) => "worker {worker} has gone silent, and loses its trials"
    :stopped(scenario, trials) => "{scenarios[scenario].name} stops at trial {trials}"
    :worker_crashed(worker, back_at) => "worker {worker} crashes, and is down until {back_at}"
    :coordinator_crashed(back_at) => "the coordinator crashes, and is down until {back_at}"
  }

  printf.replace_control_chars(line)
}
