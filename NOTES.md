# Notes

## Rules that must always hold
1. An estimate uses trials 1 to N, each exactly once, with no gaps.
2. A trial gives the same whole number of beds, and follows the same number of cases, wherever it
   runs, and however often it is resumed.
3. N depends on those results alone. No worker's speed, crash or lost message changes N, the mean,
   the beds that are enough or their range.
4. A row is never called settled while its range, or a mean that it waits for, is looser than was
   asked for.
5. No trial is forgotten: if its worker goes silent, another inherits it, and the forecast finishes.
6. Saved progress never goes backward.
7. New trials go to the scenario that is loosest, and never to one that has stopped.
8. The beds called enough are the fewest that suffice in at least `cover_percent` of trials 1 to N,
   and they lie within the range.
9. A row is called `out of cases` only if its trials have followed at least `--max-cases` cases, and
   it's still looser than was asked for. Any other row is just what it would be without that limit.
10. Unless the file is refused, every line below the header with a filled cell gets its own
    estimate, and no filled cell is ignored outside a column of notes.

## Other rules

### The scenario file
- The `margin` column has to be in the header, even if every row leaves it blank.
- Two columns can't have exactly the same header, even `notes` or a space. Any number may have an
  empty one.
- A cell is filled, and a column has a name, if it holds anything but spaces and tabs. So a no-break
  space counts.
- A line ends in LF or CRLF. A CR inside quotes is a line break, so the file is refused. Other
  characters that can end a line, such as a vertical tab or U+2028, are only control characters.
- An empty line is skipped, and so is a row that has an empty cell for every column. A row with only
  a note, or with only spaces in its cells, is refused for its blank name.
- Two names are the same if they differ only in spacing, invisible characters, which control
  character they hold, or how an accent was typed. Case counts.
- A file with several mistakes is refused for the first of the earliest kind in this list:
  1. It isn't UTF-8.
  2. A line has a stray quote or CR, or a cell holds a line break.
  3. A column is unknown.
  4. A cell is filled in a column that has no name. The message gives that cell's line.
  5. A column is missing or repeated.
  6. A row has a bad value, or the wrong number of cells.
  7. There are no scenarios, or two have the same name.

### The estimates
- Trial N of every scenario draws the same random numbers, so adding or moving a row changes no
  other estimate.
- The margin's made-up trial lies a surge from the mean, which is
  `population * admitted_percent / 100` beds, rounded up. It widens the margin, and never moves the
  mean. So a large town with a tight margin needs many trials, even if it's calm.
- With trials 1 to N sorted, and P for `cover_percent`, enough is result K = N × P / 100, rounded up.
  The range runs from result K − D to result K + D, where D is the smallest whole number with
  (100 × D)² ≥ 9 × N × P × (100 − P). If K + D is over N, it has no upper end, and isn't tight.
- There's no deadline and no partial estimate, since either would depend on the workers' speed.

### Which scenario is loosest
- A row is as loose as the looser of the things that it waits for.
- A mean's looseness is the multiple of what's wanted that its margin is likely to be, once the
  trials that are out have come in.
- A range's looseness is (its further end's distance from enough + 1) / (`cover_margin` + 1), times
  √(N / the trials handed out). With no upper end, or no results, that distance counts as a whole
  surge, and as at least a bed more than `cover_margin`.

### The cluster
- Nodes may crash and messages may go astray, but no node lies. A worker that crashes keeps nothing.
  The coordinator keeps results and saved progress, and forgets who holds each trial.
- A worker reports every 10 ticks, and when it runs out of work. What it reports still counts after
  it has lost its trials, and it gets back those that it reports only if nobody has taken them.
- A slow worker that keeps reporting keeps its trials, and the estimate waits for them.
- A worker's batch isn't capped by its share of the trials, so with `--batch 100` one worker may
  take all of a scenario's first 60.
- Abandoned trials of the same number are inherited in the order of their rows.
- When a scenario has no room for a new trial, those that are out carry on until it stops.

### The output
- Nothing is printed during a run without `--trace`.
- The table has the four columns for cover only if some row asks for it.
- A control character in a name, such as an escape, shows as � in the table and the trace.
  `--list` keeps it, and puts a ' before a name that a spreadsheet could run as a formula.
- The summary counts a trial, and its saved cases, each time that it's inherited, so that count may
  be more than the trials handed out. No number in the summary has a thousands comma.
- README.md has to warn that a mean may lean low, that a margin of 0.01 may hold the truth less than
  95 times in 100, and that a range may settle on the wrong side. It has to say how to check a row.
