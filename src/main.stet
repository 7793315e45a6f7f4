// The command. Estimates go to standard output, and anything that depends on the cluster goes to
// standard error, so that two runs' estimates can be compared byte for byte.
import cli
import io
import ./clinic { Percent }
import ./cluster { CrashRate, Setup, Speed, WorkerCount }
import ./coordinator { Batch }
import ./network { Delay, Faults, LossPercent }
import ./report
import ./scenario_file
import ./stopping { MaxCases, MaxTrials, Scenario }

const exit_loose = 1
const exit_bad_input = 2
const exit_output_lost = 3

// Estimates the demand for clinic beds in each scenario of a CSV file, on a simulated cluster.
// Only the file, --seed, --max-trials and --max-cases can change an estimate.
// With --max-cases, a scenario that's still loose stops as "out of cases" once the trials behind
// its estimate have followed LIMIT cases or more. It always gets its first 30 trials.
// A billion cases take roughly a minute, so --max-cases 1000000000 allows about that for each row.
data Options {
  file: cli.FileOrDash,             // the scenarios, or - for standard input
  seed: Int = 1,                    // chooses the trials' random numbers
  max_trials: MaxTrials = 100_000,  // the most trials for one scenario
  max_cases: MaxCases?,             // the limit on cases for one scenario (none by default)
  workers: WorkerCount = 8,         // how many workers there are
  slowest: Speed = 20,              // the first worker's speed, in cases a tick
  fastest: Speed = 200,             // the last worker's speed
  batch: Batch = 4,                 // how many trials a worker holds at once
  loss: LossPercent = 10,           // the percentage of messages that are lost
  repeats: Percent = 5,             // the percentage of the others that arrive twice
  delay: Delay = 5,                 // the most ticks that a message takes
  crashes: CrashRate = 1,           // how often each node crashes in 1,000 ticks
  downtime: Delay = 150,            // the most ticks that a crashed node stays down
  fault_seed: Int = 1,              // chooses the delays, losses, repeats and crashes
  list: Bool,                       // print the trials behind the estimates instead, as CSV
  trace: Bool,                      // print each event to standard error
} where slowest <= fastest, "--slowest is above --fastest"

Options is cli.Cli { file as "FILE", max_cases as "--max-cases LIMIT" }

fn Options.setup(self) -> Setup {
  Setup {
    workers: @workers,
    slowest: @slowest,
    fastest: @fastest,
    batch: @batch,
    faults: Faults { loss_percent: @loss, repeat_percent: @repeats, max_delay: @delay },
    crash_rate: @crashes,
    max_downtime: @downtime,
    seed: @fault_seed,
  }
}

fn read_scenarios(options: Options) -> List<Scenario> {
  bytes = io.reader_or_stdin(options.file.path()).read_all()
  scenario_file.parse(bytes, options.seed, options.max_trials, options.max_cases)
}

fn main() -> u8 {
  options = cli.read<Options>("forecast") catch e { return cli.report(e) }
  scenarios = read_scenarios(options) catch e { return io.report(exit_bad_input, "forecast: {e}") }

  finished = cluster.run(scenarios, options.setup(), (now, event) => {
    if options.trace {
      io.print_error("tick {now}: {report.describe(event, scenarios)}")
    }
  })

  forecast = finished.coordinator.boards.map(board => board.series)
  output = if options.list { report.trials(forecast) } else { report.estimates(forecast) }
  io.with_stdout(add => add(output)) catch e {
    return io.report(exit_output_lost, "forecast: the output is incomplete: {e}")
  }

  io.print_error(report.summary(finished))
  if forecast.all(series => series.verdict() == :settled) { 0 } else { exit_loose }
}
