// What the command prints.
import csv
import printf
import unicode
import ./cluster { Cluster }
import ./events { Event }
import ./protocol { Job }
import ./series { Series }
import ./stopping { Scenario, Verdict }

table outcome(verdict: Verdict) -> Str {
  :settled       => "settled"
  :out_of_trials => "out of trials"
}

fn estimate_row(series: Series) -> List<Text> {
  verdict = series.verdict() else panic("only a series that has stopped is reported")
  scenario = series.scenario
  [
    scenario.name,
    "{series.tally.mean()}",
    "{series.tally.margin(scenario.model)}",
    if scenario.margin is some(wanted) { "{wanted}" } else { "-" },
    "1-{series.results.size}",
    outcome(verdict),
  ]
}

// This sees only the series, so nothing about the cluster can show in it.
pub fn estimates(forecast: [Series]) -> Text {
  var rows: List<List<Text>> = [["scenario", "beds", "margin", "wanted", "trials", "outcome"]]
  for series in forecast { rows.push(estimate_row(series)) }
  unicode.format_table(rows, [:left, :right, :right, :right, :right, :left])
}

// Every trial behind the estimates, as CSV.
pub fn trials(forecast: [Series]) -> Text {
  var writer = csv.Writer.for_people(',', line_ending: :lf)
  writer.write_row(["scenario", "trial", "beds"])
  for series in forecast {
    for at, beds in series.results {
      writer.write_row([series.scenario.name, "{at + 1}", "{beds}"])
    }
  }

  writer.take_text()
}

// How the cluster got there.
pub fn summary(cluster: Cluster) -> Text {
  boards = cluster.coordinator.boards
  issued = boards.sum(board => Int(board.issued))
  used = boards.sum(board => board.series.results.size)
  network = cluster.network
  counts = cluster.counts
  """
    ticks: {cluster.now}
    trials: {issued} handed out, {used} used
    messages: {network.sent} sent, {network.lost} lost, {network.repeated} repeated
    crashes: {counts.crashes}
    inherited: {counts.inherited.with_noun("trial", "trials")}, with {counts.inherited_steps} cases already done
    """
}

fn trial_name(job: Job, scenarios: [Scenario]) -> Text {
  "{scenarios[job.scenario].name} #{job.trial.number}"
}

// One line of the trace, even if a name holds a line break.
pub fn describe(event: Event, scenarios: [Scenario]) -> Text {
  line = match event {
    :issued(worker, job) => "worker {worker} is given {trial_name(job, scenarios)}"
    :inherited(worker, job) =>
      "worker {worker} inherits {trial_name(job, scenarios)} at case {job.trial.steps()}"
    :finished(worker, job) =>
      "worker {worker} finishes {trial_name(job, scenarios)} at case {job.trial.steps()}"
    :went_silent(worker) => "worker {worker} has gone silent, and loses its trials"
    :stopped(scenario, trials) => "{scenarios[scenario].name} stops at trial {trials}"
    :worker_crashed(worker, back_at) => "worker {worker} crashes, and is down until {back_at}"
    :coordinator_crashed(back_at) => "the coordinator crashes, and is down until {back_at}"
  }

  printf.replace_control_chars(line)
}
