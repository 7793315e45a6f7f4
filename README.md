# Unbiased Forecast Batches

`forecast` estimates the demand for clinic beds from many random trials of a toy outbreak, on a
simulated cluster whose nodes crash and whose messages go astray. The busiest trials take longest,
so an average of the first to finish would be too low. Here an estimate uses trials 1 to N and no
others, and N depends only on their results.

    stet build -o tmp/forecast
    tmp/forecast scenarios.csv

    scenario   beds  margin  wanted  trials  outcome
    mild       0.63    0.25    0.25   1-798  settled
    seasonal   5.74    0.25    0.25  1-1142  settled
    severe    28.40    1.00    1.00   1-579  settled

`beds` is the mean of each trial's busiest week, and `margin` is how far off it may be, either way
(see "How far to trust a margin"). A summary of the run goes to standard error. `--help` lists the
options. Try these:

    tmp/forecast scenarios.csv --workers 100 --loss 60 --crashes 20   # the same table, later
    tmp/forecast scenarios.csv --trace    # who is given, finishes and inherits each trial
    tmp/forecast scenarios.csv --list     # each trial behind the estimates, as CSV

The exit code is 0 if every scenario settled, 1 if one reached `--max-trials` first, 2 for bad
input, and 3 if the output couldn't be written.

## Scenarios

| Column | Meaning |
|-|-|
| `name` | A different one for each row |
| `population` | The town's size, up to 1,000,000 |
| `first_cases` | How many are ill in the first week |
| `spread` | How many people a case infects while nobody is immune, from 0 to 10 |
| `admitted_percent` | The chance that a case needs a bed for the week, as a whole percentage |
| `margin` | The margin that's wanted, in beds, from 0.01 |

## How far to trust a margin

A margin is worked out as a 95% margin, but how often it holds the truth depends on the scenario.
These counts are for the seeds 1 to 1,000, with the mean and the margin as they're printed.

| Scenario | True mean | Held it, in 1,000 |
|-|-:|-:|
| `mild,2000,3,0.9,5,0.25` | 0.63 | 1,000 |
| `seasonal,2000,2,1.4,5,0.25` | 5.78 | 993 |
| `village,60,1,1.8,25,0.5` | 2.487 | 991 |
| `severe,2000,1,2.2,8,1` | 28.02 | 971 |
| `tiny,20,1,1.5,5,0.1` | 0.319 | 940 |
| `tiny,20,1,1.5,5,0.01` | 0.319 | 865 |

- **It's often wider than it needs to be,** since it allows for one made-up trial that's a whole
  surge from the mean. A surge is the beds needed if the whole town fell ill at once.
- **Where a surge is only a bed or so, it can fall a little short of 95%.**
- **At a margin of 0.01, it can fall well short.** The mean is rounded to a hundredth, which can
  move it by half of that margin.

The small towns' true means are worked out from the model's probabilities, and the others are the
means of a million trials. So 95% isn't guaranteed, and these counts aren't limits.

## How it works

- A **trial** (src/clinic.stet) carries its own random numbers, so any copy is a checkpoint.
- A **worker** (src/worker.stet) works through a batch of trials, and sends copies of them to the
  coordinator at each heartbeat.
- The **coordinator** (src/coordinator.stet) saves the copy that's furthest along, and replies with
  the batch that the worker should hold. It passes on a silent worker's trials, and gives each new
  trial to the scenario whose margin is furthest from what's wanted.
- A **series** (src/series.stet) holds a result back until all earlier ones are in, and asks the
  stopping rule (src/stopping.stet) after each.
- The **cluster** (src/cluster.stet) runs the nodes on a simulated network (src/network.stet).

## What's proved

- A trial that's paused, copied and resumed gives the result that it would have given in one go.
- An estimate's results are those of trials 1 to N, where N is the first point at which the stopping
  rule is met. So two finished runs of a scenario, with the same `--seed` and `--max-trials`, have
  the same results, whatever the workers and the network did.
- A run that finishes has such an estimate for every scenario that it was given.
- The mean is that of those results, to the nearest hundredth. An estimate counts as settled only
  if it has at least 30 trials and its margin is within what was wanted.
- A trial that was handed out stays open until its result is in or its scenario stops, and its
  saved progress never goes backward. A scenario that hasn't stopped has a trial open or room for
  one, and one that has stopped gets no new trials.

## What's only tested

- That a forecast finishes: each open trial reaches a worker, and is inherited if that one goes
  silent. The tests use generated clusters and hostile histories, and compare with a lone runner.
- That effort goes to the loosest scenario.
- That the outbreak follows the model, against a plain version and against exact means.
- How often a margin holds the truth. slow/margins.sh checks the table above, and the ordinary tests
  check two of its rows.
- Reading the scenarios and options, and printing the reports.

That a trial is saved under its own scenario is checked on every call.
