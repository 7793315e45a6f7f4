# Unbiased Forecast Batches

`forecast` estimates how many clinic beds a town needs, from many random trials of a toy outbreak.
It shares the trials among simulated workers, which may crash or lose messages. The busiest trials
take longest, so an average of the first to finish would be too low. Here an estimate uses trials 1
to N and no others, and N depends only on their results.

## The toy outbreak

A trial follows one outbreak in a town, week by week. A few people are ill in the first week, and
each person who falls ill is a **case**. A case is ill for one week, may need a bed for that week,
and may infect others, who are the next week's cases. Nobody falls ill twice, so the outbreak slows
as people become immune, and it ends when a week has no cases. Some outbreaks die out at once, and
others reach most of the town. The trial's result is the number of beds needed in its busiest week.

## Running a forecast

Build the program with `stet build -o tmp/forecast`, and give it a CSV file that has one scenario on
each row:

    $ cat scenarios.csv
    name,population,first_cases,spread,admitted_percent,margin
    mild,2000,3,0.9,5,0.25
    seasonal,2000,2,1.4,5,0.25
    severe,2000,1,2.2,8,1
    $ tmp/forecast scenarios.csv
    scenario   beds  margin  wanted  trials  outcome
    mild       0.63    0.25    0.25   1-798  settled
    seasonal   5.74    0.25    0.25  1-1142  settled
    severe    28.40    1.00    1.00   1-579  settled

`beds` is the mean of the trials' results, and `margin` is how far off it may be, either way, at
about 95% confidence. A scenario is `settled` at the first trial, from the 30th on, at which its
margin is within the one `wanted`. A summary of the run also goes to standard error. Read the
[warnings](#warnings) before you plan on an answer.

`--help` lists the options. For example, `--list` prints the trials behind the estimates as CSV, and
`--trace` shows who is given, finishes and inherits each trial. A rougher cluster, such as
`--workers 100 --loss 60 --crashes 20`, gives the same table.

The exit code is 0 if every scenario settled, 1 if one reached `--max-trials` or `--max-cases`
first, 2 for bad input, and 3 if the table or the list couldn't be written. `--help` to a full disk
exits with 101.

## The scenario file

| Column | Meaning |
|-|-|
| `name` | The scenario's name. No two may look the same. |
| `population` | The town's size, up to 1,000,000. |
| `first_cases` | How many people are ill in the first week. |
| `spread` | How many people a case infects on average while nobody is immune, from 0 to 10. |
| `admitted_percent` | The chance that a case needs a bed, as a whole percentage. |
| `margin` | The margin that's wanted, in beds, from 0.01. A row that asks for cover may leave it blank. |
| `cover_percent` | Optional: the share of trials that the beds should be enough for, from 50 to 99. |
| `cover_margin` | Optional: how far the range may be from enough, in whole beds up to 1,000,000. |

Any other column is refused by name, unless its name begins with `note`, in any mix of capitals, or
it has no name and nothing in it. Otherwise capitals count, but spaces and tabs around a name or a
cell don't. A quoted cell may hold commas and doubled quotes, but a line break in any cell is
refused, with the line on which its row starts. So don't use `"` as a ditto mark.

## Asking how many beds are enough

**A clinic with the mean number of beds can be short in most of the trials,** since outbreaks that
die out pull the mean down. To ask for **cover**, which is the beds that are enough in a share of
the trials, fill in both `cover_percent` and `cover_margin`:

    $ cat examples/cover.csv
    name,population,first_cases,spread,admitted_percent,margin,cover_percent,cover_margin
    mild,2000,3,0.9,5,0.25,,
    seasonal,2000,2,1.4,5,,90,1
    severe,2000,1,2.2,8,1,95,1
    $ tmp/forecast examples/cover.csv
    scenario   beds  margin  wanted  cover  enough  range  within  trials  outcome
    mild       0.63    0.25    0.25      -       -      -       -   1-798  settled
    seasonal   6.02    1.25       -    90%       9   8-10       1   1-170  settled
    severe    27.97    0.75    1.00    95%      40  39-41       1  1-1000  settled

`severe` needs 28 beds on average, but it takes 40 to be enough in 95% of its trials. The `range`
says how sure that figure is, and runs three standard errors either way. The row settles once both
ends are `within` that many beds of `enough`, and its mean has the margin that's `wanted`, if any.
A range such as `38-?` has too few trials for an upper end: 95% takes at least 180, and 99% at
least 900.

## Limiting the work

A scenario that hasn't settled by `--max-trials`, which is 100,000 by default, is reported as
`out of trials`. But one trial may follow a few cases or a million, so `--max-cases` can also limit
the cases, to a whole number from 1 to 1,000,000,000,000. There's no such limit by default. A
billion cases take roughly a minute on the default cluster, for each row that uses them.

    $ cat examples/city.csv
    name,population,first_cases,spread,admitted_percent,margin
    city,1000000,10,1.5,5,5
    village,60,1,1.8,25,0.5
    $ tmp/forecast examples/city.csv --max-cases 100000000
    scenario     beds  margin  wanted  trials  outcome
    city      3149.23  571.50    5.00   1-172  out of cases
    village      2.42    0.50    0.50    1-83  settled

Each scenario has the whole limit to itself, and always gets its first 30 trials. `city` stopped at
the trial that took its total to the limit. A row that's cut short still shows its real figures.

## Warnings

[MEASUREMENTS.md](MEASUREMENTS.md) has the figures behind these warnings. Each scenario here is
written as its row of a file.

- **A margin doesn't always hold the truth 95 times in 100.** It allows for one made-up trial that's
  a whole surge from the mean, where a **surge** is the beds needed if the whole town fell ill at
  once. That often makes it wider than it needs to be. But it can fall a little short where a surge
  is only a bed or so, or at a margin of 0.02, and well short at a margin of 0.01.
- **Where a surge is only a bed or so, the mean can lean 20% low,** because a run of quiet trials
  stops sooner. `t,1,1,0,5,0.07` averaged 0.04 beds over 2,000 seeds, and the truth is 0.05.
- **A row that's out of cases can lean 25% high,** because the trial that reaches the limit tends to
  be a busy one. `r,1000000,1,1.01,50,0.01` with `--max-cases 30000` averaged 5.67 beds over 2,000
  seeds, and a million trials give about 4.5.
- **The cluster may follow more cases than `--max-cases`.** Only trials 1 to N count, once each, so
  trials that ran ahead and work that's redone after a crash are extra.
- **A cluster can be slow.** It's simulated on one core, so more workers don't save time. Very slow
  workers, hundreds of idle ones or heavy faults can make a run many times longer.
- **An extreme cluster can take gigabytes.** `m,1000000,1,0,100,0.01,99,0` with
  `--max-trials 1000000 --workers 1000 --batch 100 --delay 1000 --repeats 100` used 4 GB, and 89 MB
  without the last two options.
- **A `cover_margin` of 0 may never settle,** if some number of beds is enough in almost exactly the
  share that was asked for. Nor may a larger one, if that share falls between the outbreaks that die
  out and the rest.
- **Such a row may also settle on the wrong side, and be hundreds of beds too low.** With
  `--seed 265`, `town,20000,1,1.35,50,,50,10` settles at trial 34 with the range `0-3`, though it
  takes about 320 beds. No stopping rule can exclude such luck, and nothing in the table warns of it.

To check a row, run it again with a `margin` of 0.01, to keep it from stopping early, and as many
trials as you can wait for. Expect it to end `out of trials`, and look at its range:

    $ cat examples/recheck.csv
    name,population,first_cases,spread,admitted_percent,margin,cover_percent,cover_margin
    town,20000,1,1.35,50,0.01,50,10
    $ tmp/forecast examples/recheck.csv --seed 265 --max-trials 10000
    scenario    beds  margin  wanted  cover  enough  range  within   trials  outcome
    town      194.07    4.22    0.01    50%     320  3-332      10  1-10000  out of trials

If the range is now much wider than the one that settled, as here, or far from it, don't trust the
first answer. Plan on the new range's upper end, or ask for a higher `cover_percent`. Other values
of `--seed` are a second check: their ranges should overlap, and one that won't settle is a warning.

## What's proved

The proofs start from the scenarios as they were read, and end at the numbers, before printing.

- A trial that's paused, copied and resumed gives the same result and cases as it would in one go.
- An estimate uses trials 1 to N, where N is the first trial at which it's settled, out of trials or
  out of cases. A run that finishes has such an estimate for every scenario, and the workers and the
  network can't change it.
- The mean is that of those results, to the nearest hundredth. The margin is 1.96 standard errors,
  allowing for the made-up trial, and rounded up to a hundredth. It's never 0.00 unless nobody can
  need a bed.
- The beds called enough are the fewest that suffice in at least `cover_percent` of those results.
  They lie within the range, whose ends are the ones that sorting the results would give.
- An estimate is settled exactly when it has at least 30 trials, and its margin and its range are as
  tight as it asked. One that's out of trials or cases is still too wide.
- One that's out of cases stopped before `--max-trials`, at the first trial, from the 30th on, at
  which its cases had reached `--max-cases`. Its results are the first N of those that it would have
  had without that limit. Any other estimate is just what it would be without the limit.

These rules for the coordinator are proved too, whatever crashes and whichever messages arrive:

- No trial is forgotten. Until its result is in or its scenario stops, a trial that was handed out
  is assigned to a worker or is waiting to be inherited.
- A report on such a trial is saved when it arrives. No result is lost after that, no saved progress
  goes backward, and a trial is always sent out as it was last saved.
- When the coordinator checks for silent workers, exactly those that it hasn't heard from for more
  than 50 ticks lose their trials. When it's told that it has crashed, they all do.
- The reply to a worker's report has a full batch, unless there's nothing left to give.
- No new trial is opened while another is left waiting, and the lowest-numbered one is inherited
  first. A worker that turns up again first gets back its own, which is only tested.
- A new trial goes to the loosest scenario that has room, and a tie to the earlier one. Looseness is
  how far a scenario is from settling, and its measure is only tested.
- A scenario that hasn't stopped always has a trial out, or room for a new one. With N results so
  far, it has room unless it has handed out `--max-trials` trials, or 2N + 60, or at least 30 whose
  saved cases have reached `--max-cases`.

## What's only tested

- Tests check that a forecast finishes, with a lone runner's results, on generated clusters and
  after hostile histories.
- They check that a crash wipes a worker, that a node does nothing while it's down, that faults come
  at the rates that were asked for, and that the coordinator is told of its crashes and checks for
  silent workers.
- They check that no trial is assigned to two workers, that no worker is given more than a batch,
  and the order in which trials of the same number are inherited.
- They compare the outbreak with a plain version and with exact means, and a scenario's looseness
  with a textbook's formula and the one in NOTES.md.
- They check the reading of the file and the options, and all that's printed. In generated files, no
  row is lost, and no filled cell is ignored unless it's a note.
- They check that `--max-cases` counts the cases that the trace shows, and that neither cover nor a
  file of many scenarios adds much time.
- Scripts run the examples above. They also check how often a margin or a range holds the truth, how
  often the mean is too few, and the warnings' leans and run of luck. Other figures, such as time
  and memory, were measured by hand.

One rule is checked on every call instead: a trial is saved under a scenario that has its model.

## Finding your way in the code

- A **trial** (src/clinic.stet) carries its own random numbers, so any copy is a checkpoint.
- A **worker** (src/worker.stet) works through a batch of trials, and sends copies of them to the
  coordinator at each heartbeat.
- The **coordinator** (src/coordinator.stet) saves the copy that's furthest along, and passes on a
  silent worker's trials. It gives each new trial to the loosest scenario (src/looseness.stet).
- A **series** (src/series.stet) holds a result back until all earlier ones are in. After each, it
  updates the range (src/cover.stet) and asks the stopping rule (src/stopping.stet).
- The **cluster** (src/cluster.stet) runs the nodes on a simulated network (src/network.stet).

`stet prove --thorough` checks the proofs, and `stet test --thorough --scripts` runs the tests. The
scripts in slow/ take minutes, and are run by hand. [NOTES.md](NOTES.md) has the finer rules.
