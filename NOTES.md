# Notes

## Open questions
- **Is a CR with no LF after it, inside quotes, a line break?** Today it is, so the file is refused.
  Some editors show it as the end of a line, and two ditto marks could then still hide a row. Other
  characters that can end a line, such as a vertical tab or U+2028, are only control characters.

## Rules that must always hold
1. An estimate uses trials 1 to N, each exactly once, with no gaps.
2. A trial gives the same whole number of beds, and follows the same number of cases, wherever it
   runs, and however often it is resumed.
3. N depends on those results alone. No worker's speed, crash or lost message changes N, the mean,
   the beds that are enough or their range.
4. A row is never called settled while its range, or a mean that it waits for, is looser than was
   asked for.
5. No trial is forgotten: if its worker goes silent, another inherits it, and the forecast finishes.
6. Saved progress never goes backward.
7. New trials go to the scenario that is loosest, and never to one that has stopped.
8. The beds called enough are the fewest that suffice in at least `cover_percent` of trials 1 to N,
   and they lie within the range.
9. A row is called `out of cases` only if its trials have followed at least `--max-cases` cases, and
   it's still looser than was asked for.
10. Any other row is just what it would be without `--max-cases`.
11. Every line below the header with a filled cell gets its own estimate, or the file is refused.
12. No filled cell is ignored, unless it's in a column of notes.

## Other rules
The owner has decided these:
- The mean keeps its stopping rule and its two decimals. It's tight when its 95% margin is within
  the one that was asked for, and that margin always allows for one very busy trial not yet seen.
- The mean may lean low where a surge is only a bed or so, and a margin of 0.01 may hold the truth
  less than 95 times in 100. README.md has to warn of both.
- A worker's batch isn't capped by its share of the trials, so with `--batch 100` one worker may
  take all of a scenario's first 60.
- A worker that crashes keeps nothing. The coordinator keeps results and saved progress, and forgets
  who holds each trial. Nodes may crash and messages may go astray, but no node lies.
- Very heavy faults may be slow: scenarios.csv takes about two minutes with
  `--crashes 50 --downtime 1000 --loss 90`, and a tenth of a second without them.
- The `margin` column has to be in the header, even if every row leaves it blank. Otherwise a
  misspelled header would let a row settle without waiting for its mean.
- Only trials 1 to N count toward `--max-cases`, once each, so a cluster may follow more cases than
  the limit. Counting work that ran ahead or was redone would break rule 3.
- A range keeps its stopping rule, though a run of luck may settle it on the wrong side of a gap in
  the results. README.md has to warn of that, and say how to check a row.

Cover:
- A row fills both `cover_percent` and `cover_margin`, or neither. Only one that fills both may leave
  `margin` blank.
- With trials 1 to N sorted, and P for `cover_percent`, enough is result K = N × P / 100, rounded up.
  The range runs from result K − D to result K + D, where D is the smallest whole number with
  (100 × D)² ≥ 9 × N × P × (100 − P). If K + D is over N, it has no upper end.
- A range is tight if it has an upper end, and neither end is more than `cover_margin` from enough.
- A row stops at the first N, from 30 on, at which all that it asks for is tight at once.
- The table has the four columns for cover only if some row asks for it.
- A range's looseness is (its further end's distance from enough + 1) / (`cover_margin` + 1). The
  ones are there because `cover_margin` may be 0. Like a margin, it's expected to shrink with the
  square root of the trials, so it's multiplied by √(N / the trials handed out).
- With no upper end, or no results, that distance counts as a whole surge, and as at least a bed
  more than `cover_margin`.

The limit on cases:
- Each scenario has the whole of `--max-cases` to itself. It stops at the first N, from 30 on, at
  which trials 1 to N have followed that many cases or more.
- A row that's tight at that N is "settled". One that isn't is "out of trials" if N is also
  `--max-trials`, and otherwise "out of cases".
- Once a scenario has handed out 30 trials, and the saved progress of all that it has handed out
  reaches the limit, it hands out no new one, since none could count. Those that are out carry on
  until it stops.

The file:
- A cell is filled, and a column has a name, if it holds anything but spaces and tabs. So a no-break
  space counts.
- Two columns can't have exactly the same header, even `notes` or a space. Any number may have an
  empty one.
- A row with only a note, or with only spaces in its cells, is refused for its blank name.
- A file with several mistakes is refused for one of them: a line that isn't a whole row of CSV,
  then an unknown column, then a filled cell in a column with no name, and then the rest.

The rest:
- The margin is 1.96 standard errors, rounded up to a hundredth. Its made-up busy trial lies
  `population * admitted_percent / 100` beds from the mean. It widens the margin, and never moves
  the mean. So a large town with a tight margin needs many trials, even if it's calm.
- Trial N of every scenario draws the same random numbers, so adding or moving a row changes no
  other estimate.
- A scenario that reaches `--max-trials` is still reported, as "out of trials", with its real
  figures.
- There's no deadline and no partial estimate, since either would depend on the workers' speed.
  Nothing is printed meanwhile without `--trace`.
- A worker reports every 10 ticks, and when it runs out of work. It loses its trials after more than
  50 ticks of silence, but what it reports later still counts.
- A slow worker that keeps reporting keeps its trials, and the estimate waits for them.
- A mean's looseness is the multiple of what's wanted that its margin is likely to be, once the
  trials that are out have come in. A row is as loose as the looser of the things that it waits for.
  A tie goes to the earlier row, and a scenario that has no room for another trial is passed over.
- Abandoned trials go out before new ones, lowest number first, and then in the order of their rows.
  But a worker that turns up again first gets back those that it reports, if nobody has taken them.
- The summary counts a trial, and its saved cases, each time that it's inherited, so that count may
  be more than the trials handed out. No number in the summary has a thousands comma.
- With N results counted, a scenario hands out no trial beyond 2N + 60, even if workers are idle.
- Two names are the same if they differ only in spacing, invisible characters, which control
  character they hold, or how an accent was typed. Case counts.
- A control character in a name, such as an escape, shows as � in the table and the trace.
  `--list` keeps it, and puts a ' before a name that a spreadsheet could run as a formula.
