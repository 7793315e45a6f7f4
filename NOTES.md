# Notes

## Open questions
SPEC.md is a short brief, so these are decisions that its owner may want to change.

- **What is "enough"?** A scenario stops at the first trial, from the 30th on, at which the 95%
  margin of its mean is within the margin that was asked for. A rule that watches the results can
  still lean a little, whatever the workers do, since a calm streak looks precise. So the margin
  always allows for one very busy trial that hasn't been seen yet.
- **Which demand is wanted?** The estimate is the mean of each trial's busiest week. A planner may
  also want a high percentile, which would need a stopping rule of its own.
- **What survives a crash?** A worker keeps nothing, and saves its progress by sending it to the
  coordinator. The coordinator keeps results and saved progress, and forgets who holds each trial.
  Nodes may crash and messages may go astray, but no node lies.

## Rules that must always hold
1. An estimate uses trials 1 to N, each exactly once, with no gaps.
2. A trial gives the same whole number of beds wherever it runs, and however often it is resumed.
3. N depends on the results alone. No worker's speed, crash or lost message changes an estimate.
4. An estimate is never called settled while it is looser than was asked for.
5. No trial is forgotten: if its worker goes silent, another inherits it, and the forecast finishes.
6. Saved progress never goes backward.
7. New trials go to the scenario that is loosest, and never to one that has stopped.
