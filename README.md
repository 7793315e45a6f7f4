# Unbiased Forecast Batches

`forecast` estimates the demand for clinic beds from many random trials of a toy outbreak, on a
simulated cluster whose nodes crash and whose messages go astray. The busiest trials take longest,
so an average of the first to finish would be too low. Here an estimate uses trials 1 to N and no
others, and N depends only on their results.

    stet build -o tmp/forecast
    tmp/forecast scenarios.csv

    scenario   beds  margin  wanted  trials  outcome
    mild       0.63    0.25    0.25   1-798  settled
    seasonal   5.74    0.25    0.25  1-1142  settled
    severe    28.40    1.00    1.00   1-579  settled

`beds` is the mean of each trial's busiest week, and `margin` is how far off it may be, either way
(see "How far to trust a margin"). A summary of the run goes to standard error. `--help` lists the
options. Try these:

    tmp/forecast scenarios.csv --workers 100 --loss 60 --crashes 20   # the same table, later
    tmp/forecast scenarios.csv --trace    # who is given, finishes and inherits each trial
    tmp/forecast scenarios.csv --list     # each trial behind the estimates, as CSV

The exit code is 0 if every scenario settled, 1 if one reached `--max-trials` or `--max-cases`
first, 2 for bad input, and 3 if the table or the list couldn't be written. `--help` to a full disk
exits with 101.

## Scenarios

| Column | Meaning |
|-|-|
| `name` | One for each row, and no two may look the same |
| `population` | The town's size, up to 1,000,000 |
| `first_cases` | How many are ill in the first week |
| `spread` | How many people a case infects while nobody is immune, from 0 to 10 |
| `admitted_percent` | The chance that a case needs a bed for the week, as a whole percentage |
| `margin` | The margin that's wanted, in beds, from 0.01. A row that asks for cover may leave it blank |
| `cover_percent` | Optional: the share of trials that the beds should be enough for, from 50 to 99 |
| `cover_margin` | Optional: how far the range may be from enough, in whole beds up to 1,000,000 |

**Any other column is refused,** and the first such is named, so that a misspelled header can't drop
what you asked for. Capitals count, but spaces and tabs around a name or a cell don't. Two kinds of
column are ignored:

- One whose name begins with `note`, in any mix of capitals, such as `notes` or `Note 2`.
- One with no name and nothing in it, as spreadsheets leave. If one of its cells is filled, the file
  is refused, with that cell's line.

**A row is one line,** which ends in LF or CRLF. A quoted cell may hold commas and doubled quotes,
but no cell may hold a line break or a CR, whether it's in the header, a name or a note. Such a file
is refused, with the line on which that row starts. So don't use `"` as a ditto mark: it opens a
quoted cell. An empty line is skipped, and so is a row that has an empty cell for every column.

## How many beds are enough

**A clinic with the mean number of beds can be short in most of the trials,** since outbreaks that
die out pull the mean down. `severe` was short in 66% of 20,000 trials, and `seasonal` in 68%. In a
town of 100,000, `severe` was short in 875 of 1,000. To ask for the beds that are enough in a share
that you choose, fill in both `cover_percent` and `cover_margin`:

    name,population,first_cases,spread,admitted_percent,margin,cover_percent,cover_margin
    mild,2000,3,0.9,5,0.25,,
    seasonal,2000,2,1.4,5,,90,1
    severe,2000,1,2.2,8,1,95,1

    scenario   beds  margin  wanted  cover  enough  range  within  trials  outcome
    mild       0.63    0.25    0.25      -       -      -       -   1-798  settled
    seasonal   6.02    1.25       -    90%       9   8-10       1   1-170  settled
    severe    27.97    0.75    1.00    95%      40  39-41       1  1-1000  settled

`severe` needs 28 beds on average, but it takes 40 to be enough in 95% of its trials. That's the
950th of its 1,000 results, smallest first. The `range` says how sure that figure is. It runs three
standard errors either way, which here is from the 929th result to the 971st. A range such as `38-?`
has too few trials for an upper end: 95% takes at least 180, and 99% at least 900.

The row stops at the first trial, from the 30th on, at which both ends are `within` that many beds
of `enough`, and the mean's margin is within what's `wanted`. `seasonal` left `margin` blank, so it
waited only for its range. NOTES.md has the exact rule, and how a range competes for workers.

**A `cover_margin` of 0 may never settle.** If some number of beds is enough in almost exactly the
share that was asked for, the range keeps both that number and the next, until `--max-trials`. A
larger one can do the same, if that share falls between the outbreaks that die out and the rest.

**Such a row may also settle on the wrong side, and be hundreds of beds too low.** With
`--seed 265`, `town,20000,1,1.35,50,,50,10` is `settled` at trial 34, and says that 1 bed is enough,
with the range `0-3`. But 800,000 trials give about 320: 49% of them need at most 5 beds, and nearly
all the rest need over 100. Six of the seeds 1 to 1,000 settled like that within 1,000 trials. No
stopping rule can exclude such a run of luck, and nothing in the table warns of it.

To check a row, run it again with a `margin` of 0.01, to keep it from stopping early, and as many
trials as you can wait for. Expect it to end `out of trials`, and look at its range:

    name,population,first_cases,spread,admitted_percent,margin,cover_percent,cover_margin
    town,20000,1,1.35,50,0.01,50,10

    tmp/forecast town.csv --seed 265 --max-trials 10000

    scenario    beds  margin  wanted  cover  enough  range  within   trials  outcome
    town      194.07    4.22    0.01    50%     320  3-332      10  1-10000  out of trials

If the range is now much wider than the one that settled, as here, or far from it, don't trust the
first answer. Plan on the new range's upper end, or ask for a higher `cover_percent`. Other values
of `--seed` are a second check: their ranges should overlap, and one that won't settle is a warning.

These counts of how often a range holds the truth are for the seeds 1 to 1,000, and aren't limits.

| Scenario | Truly enough | The range held it, in 1,000 | Settled |
|-|-:|-:|-:|
| `mild,2000,3,0.9,5,,95,1` | 2 | 1,000 | 1,000 |
| `seasonal,2000,2,1.4,5,,90,1` | 9 | 1,000 | 1,000 |
| `village,60,1,1.8,25,,95,0` | 5 | 1,000 | 1,000 |
| `village,60,1,1.8,25,,75,1` | 4 | 999 | 1,000 |
| `severe,2000,1,2.2,8,,50,2` | 31 | 999 | 1,000 |
| `severe,2000,1,2.2,8,1,95,1` | 39 | 998 | 1,000 |
| `coin,1,1,0,50,,50,0` | 0 | 961 | 81 |

`coin` needs no bed in exactly half of its trials, so it settles only by luck, and 39 of those 81
runs missed the truth. The small towns' truths are worked out from the model's probabilities, and
the others from a million trials.

## Limiting the work

Trials differ a lot in cost. One of `village` below follows about 30 cases, and one of `city` about
580,000, so no `--max-trials` suits both. `--max-cases LIMIT` limits the cases instead, and each
scenario has the whole limit to itself. It's a whole number from 1 to 1,000,000,000,000, and there's
no limit without it.

    name,population,first_cases,spread,admitted_percent,margin
    city,1000000,10,1.5,5,5
    village,60,1,1.8,25,0.5

    tmp/forecast towns.csv --max-cases 100000000

    scenario     beds  margin  wanted  trials  outcome
    city      3149.23  571.50    5.00   1-172  out of cases
    village      2.42    0.50    0.50    1-83  settled

`city` stopped at trial 172, which took its total to the limit, and it shows its real figures. A
scenario always gets its first 30 trials, however small the limit. A row that's tight when it stops
is still `settled`, and one that isn't, and reaches both limits at once, is `out of trials`.

**A billion cases take roughly a minute** on the default cluster, for each row that uses them. We
measured 53 seconds, and 5 for the example. The cluster is simulated on one core, so more workers
don't shorten that. Very slow workers, hundreds of idle ones or heavy faults can make it many times
longer: scenarios.csv takes about two minutes with `--crashes 50 --downtime 1000 --loss 90`, and a
tenth of a second without them.

- **The cluster may follow more cases than the limit.** Only trials 1 to N count, once each, so that
  the cluster can't change a row. Trials that ran ahead and weren't needed are extra, and so is work
  that's redone after a crash. No trial after the 30th is handed out once the saved work reaches the
  limit.
- **A row that's out of cases can lean high,** since the trial that reaches the limit tends to be a
  busy one. That shows when there are few trials, and a few of them have most of the cases:
  `r,1000000,1,1.01,50,0.01` with `--max-cases 30000` averaged 5.67 beds over 2,000 seeds, and a
  million trials give about 4.5, so it was 25% high.
- **An extreme cluster can take gigabytes.** `m,1000000,1,0,100,0.01,99,0` with
  `--max-trials 1000000 --workers 1000 --batch 100 --delay 1000 --repeats 100` used 4 GB, and 89 MB
  without the last two options.

## How far to trust a margin

A margin is worked out as a 95% margin, but how often it holds the truth depends on the scenario.
These counts are for the seeds 1 to 1,000, with the mean and the margin as they're printed.

| Scenario | True mean | Held it, in 1,000 |
|-|-:|-:|
| `mild,2000,3,0.9,5,0.25` | 0.63 | 1,000 |
| `seasonal,2000,2,1.4,5,0.25` | 5.78 | 993 |
| `village,60,1,1.8,25,0.5` | 2.487 | 991 |
| `severe,2000,1,2.2,8,1` | 28.02 | 971 |
| `tiny,20,1,1.5,5,0.1` | 0.319 | 940 |
| `tiny,20,1,1.5,5,0.01` | 0.319 | 865 |

- **It's often wider than it needs to be,** since it allows for one made-up trial that's a whole
  surge from the mean. A surge is the beds needed if the whole town fell ill at once.
- **Where a surge is only a bed or so, it can fall a little short of 95%.**
- **At a margin of 0.01, it can fall well short.** The mean is rounded to a hundredth, which can
  move it by half of that margin. At 0.02, it can still fall a little short.
- **Where a surge is only a bed or so, the mean also leans low,** because a run of quiet trials
  stops sooner. `t,1,1,0,5,0.07` averaged 0.04 beds over 2,000 seeds, and the truth is 0.05, so it
  was 20% low.

The small towns' true means are worked out from the model's probabilities, and the others are the
means of long runs, of up to a million trials. So 95% isn't guaranteed, and these counts aren't
limits.

## How it works

- A **trial** (src/clinic.stet) carries its own random numbers, so any copy is a checkpoint.
- A **worker** (src/worker.stet) works through a batch of trials, and sends copies of them to the
  coordinator at each heartbeat.
- The **coordinator** (src/coordinator.stet) saves the copy that's furthest along, and replies with
  the batch that the worker should hold. It passes on a silent worker's trials, and gives each new
  trial to the scenario whose margin or range is furthest from what's wanted
  (src/looseness.stet).
- A **series** (src/series.stet) holds a result back until all earlier ones are in, and asks the
  stopping rule (src/stopping.stet) after each. For cover, it keeps a **ranking** of the results
  (src/cover.stet), so that it needn't sort them each time.
- The **cluster** (src/cluster.stet) runs the nodes on a simulated network (src/network.stet).

## What's proved

The estimates:

- A trial that's paused, copied and resumed gives the result that it would have given in one go,
  and follows the same number of cases.
- An estimate's results are those of trials 1 to N, where N is the first trial at which it's settled,
  out of trials or out of cases. A run that finishes has such an estimate for every scenario.
- The workers and the network can't change an estimate. Two finished runs of a scenario, with the
  same `--seed`, `--max-trials` and `--max-cases`, have the same results, figures and outcome.
- The mean is that of those results, to the nearest hundredth. The margin is 1.96 standard errors,
  allowing for the one made-up trial, and rounded up to a hundredth. It's never 0.00 unless nobody
  can need a bed.
- The beds called enough are the fewest that suffice in at least `cover_percent` of those results,
  and they lie within the range. The range's ends are the ones that sorting those results would give.
- An estimate is settled exactly when it has at least 30 trials and all that it asked for is tight:
  its margin is within the one wanted, and both ends of its range are within `cover_margin` of
  enough. One that's out of trials or cases has a margin or a range that's still too wide.
- One that's out of cases has at least 30 trials and fewer than `--max-trials`, and they followed at
  least `--max-cases` cases. It stopped at the first trial, from the 30th on, at which the total had
  reached that limit. Its results are the first N of those that it would have had without the limit.
- Any other estimate is just what it would be without `--max-cases`.

These proofs start from the scenarios as they were read, and end at the numbers. Reading the file
and the options, and printing the table and the list, are only tested.

The coordinator, whatever crashes and whichever messages arrive:

- A trial that was handed out stays open until its result is in or its scenario stops. Until then,
  it's assigned to a worker or is waiting to be inherited.
- When a worker's report on an open trial reaches the coordinator, it's saved. No result is lost
  after that, and no saved progress goes backward. A trial is always sent out as it was last saved.
- When the coordinator checks for silent workers, exactly those that it hasn't heard from for more
  than 50 ticks lose their trials. When it's told that it has crashed, they all do. That the cluster
  runs that check, and tells it of each crash, is only tested.
- The reply to a worker's report has a full batch, unless there's nothing left to give.
- No new trial is opened while another is left waiting to be inherited, and the lowest-numbered one
  is inherited first. A worker that turns up again first gets back its own, which is only tested.
- A new trial goes to the loosest scenario that has room, and a tie to the earlier one. The measure
  of looseness is only tested.
- A scenario that hasn't stopped always has a trial open, or room for a new one. It has room unless
  one of these holds:
  - It has handed out `--max-trials` trials.
  - It has handed out 2N + 60 trials, where N is the number in its estimate so far.
  - It has handed out 30 or more, and their saved cases have reached `--max-cases`.

## What's only tested

- That a forecast finishes: trials reach a worker, which works through them and reports back. The
  tests use generated clusters and hostile histories, and compare with a lone runner.
- That a crash wipes a worker, that a node does nothing while it's down, and that crashes and the
  network's faults come at the rates that were asked for.
- That no trial is assigned to two workers, that no worker is given more than a batch, and the order
  in which trials of the same number are inherited.
- How loose a scenario is, against a textbook's formula that counts the trials that are still out,
  and the measure for a range in NOTES.md.
- That `--max-cases` counts the cases that the trace shows. Time and memory were measured by hand.
- How far a mean can lean, in test/leans.sh.
- That the outbreak follows the model, against a plain version and against exact means.
- How often a margin or a range holds the truth. slow/margins.sh and slow/ranges.sh check the tables
  above, and the ordinary tests check three of their rows.
- How often the mean number of beds is too few, in test/mean_is_too_few.sh.
- How often `town` settles on the wrong side, and that a longer run shows it, in slow/luck.sh.
- That a file of many scenarios takes about as long as its parts would, and that asking for cover
  adds little time.
- That every line with a filled cell gets its own estimate unless the file is refused, and that no
  filled cell is ignored unless it's a note. The tests use generated files.
- Reading the scenarios and options, and printing the reports, the trace and the summary.

## What's checked on every call

- That a trial is saved under a scenario that has its model.
