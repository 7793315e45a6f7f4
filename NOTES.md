# Notes

## Open questions
SPEC.md is a short brief, so these are decisions that its owner may want to change.

- **What is "enough"?** A scenario stops at the first trial, from the 30th on, at which the 95%
  margin of its mean is within the margin that was asked for. A calm streak looks precise, so the
  margin always allows for one very busy trial that hasn't been seen yet.
- **May an estimate lean low?** It does where a surge is only a bed or so, whatever the workers do,
  since the results that decide when to stop are also the ones that are averaged. Over 10,000 seeds,
  `tiny,20,1,1.5,5,0.1` is 2% low on average, and `one,1,1,0,5,0.05` is 15% low (0.042 beds for
  0.05). The larger surges that were tried lean by 0.2% or less. Choosing N from a separate set of
  trials would remove the lean, but it takes more trials, and the margin could end up too wide.
- **Must a margin hold the truth 95 times in 100?** Today it doesn't always: README.md has counts
  from 865 to 1,000 in 1,000. The worst is at a margin of 0.01, where rounding the mean matters.
  Printing another decimal place, or adding that rounding to the margin, would help there. The first
  changes the table's format, and the second changes where scenarios stop, so neither was done.
- **Should a worker's batch be capped by its share of the trials?** Today it isn't. A scenario starts
  with room for 60 trials, so with `--batch 100` one worker takes them all while the rest wait. For
  a town of a million on 1,000 workers, that took ten times the ticks of `--batch 4`, and over a
  minute. A cap would end the rule that a worker always gets a full batch.
- **Which demand is wanted?** The estimate is the mean of each trial's busiest week. A planner may
  also want a high percentile, which would need a stopping rule of its own.
- **What survives a crash?** A worker keeps nothing, and saves its progress by sending it to the
  coordinator. The coordinator keeps results and saved progress, and forgets who holds each trial.
  Nodes may crash and messages may go astray, but no node lies.

## Rules that must always hold
1. An estimate uses trials 1 to N, each exactly once, with no gaps.
2. A trial gives the same whole number of beds wherever it runs, and however often it is resumed.
3. N depends on the results alone. No worker's speed, crash or lost message changes an estimate.
4. An estimate is never called settled while it is looser than was asked for.
5. No trial is forgotten: if its worker goes silent, another inherits it, and the forecast finishes.
6. Saved progress never goes backward.
7. New trials go to the scenario that is loosest, and never to one that has stopped.

## Other rules
- The margin is 1.96 standard errors, rounded up to a hundredth. Its made-up busy trial lies
  `population * admitted_percent / 100` beds from the mean. It widens the margin, and never moves
  the mean. So a large town with a tight margin needs many trials, even if it's calm.
- Trial N of every scenario draws the same random numbers, so adding or moving a row changes no
  other estimate.
- A scenario that reaches `--max-trials` is still reported, as "out of trials", with its real margin.
- There's no deadline and no partial estimate, since either would depend on the workers' speed.
  Faults multiply, and nothing is printed meanwhile without `--trace`: scenarios.csv takes about two
  minutes with `--crashes 50 --downtime 1000 --loss 90`, and a tenth of a second without them.
- A worker reports every 10 ticks, and when it runs out of work. It loses its trials after more than
  50 ticks of silence, but what it reports later still counts.
- A slow worker that keeps reporting keeps its trials, and the estimate waits for them.
- The loosest scenario is the one whose margin, once the trials that are out have come in, is likely
  to be the largest multiple of what's wanted. A tie goes to the earlier row, and a scenario that
  has no room for another trial is passed over.
- Abandoned trials go out before new ones, lowest number first, and then in the order of their rows.
  But a worker that turns up again first gets back those that it reports, if nobody has taken them.
- With N results counted, a scenario hands out no trial beyond 2N + 60, even if workers are idle.
- Two names are the same if they differ only in spacing, invisible characters, which control
  character they hold, or how an accent was typed. Case counts.
- A control character in a name, such as a line break, shows as � in the table and the trace.
  `--list` keeps it, and puts a ' before a name that a spreadsheet could run as a formula.
