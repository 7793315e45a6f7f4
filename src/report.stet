// What a finished forecast prints.
import unicode
import ./cluster { Cluster }
import ./series { Series }
import ./stopping { Verdict }

table outcome(verdict: Verdict) -> Str {
  :settled       => "settled"
  :out_of_trials => "out of trials"
}

fn estimate_row(series: Series) -> List<Text> {
  verdict = series.verdict() else panic("only a series that has stopped is reported")
  scenario = series.scenario
  [
    scenario.name,
    "{series.tally.mean()}",
    "{series.tally.margin(scenario.model)}",
    "{scenario.margin}",
    "1-{series.results.size}",
    outcome(verdict),
  ]
}

// This sees only the series, so nothing about the cluster can show in it.
pub fn estimates(forecast: [Series]) -> Text {
  var rows: List<List<Text>> = [["scenario", "beds", "margin", "wanted", "trials", "outcome"]]
  for series in forecast { rows.push(estimate_row(series)) }
  unicode.format_table(rows, [:left, :right, :right, :right, :right, :left])
}

// How the cluster got there.
pub fn summary(cluster: Cluster) -> Text {
  boards = cluster.coordinator.boards
  issued = boards.sum(board => Int(board.issued))
  used = boards.sum(board => board.series.results.size)
  network = cluster.network
  """
    ticks: {cluster.now}
    trials: {issued} handed out, {used} used
    messages: {network.sent} sent, {network.lost} lost, {network.repeated} repeated
    """
}
