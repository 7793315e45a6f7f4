# Reviews

## 2027-01-08, at d3a750e

**No bug found.**

### What was tried
- 1,500 random files, each on two random clusters, against a separate Python version of the stopping
  rule that was given each trial's beds and cases. Most had a `--max-cases` within one case of some
  trial's running total, including the 30th and the last. The table, the list and the exit code
  matched every time, and the summary's trials, crashes and inherited cases matched the trace.
- Odd files: a byte-order mark, CRLF, UTF-16, blank rows, extra and repeated columns, a file cut
  short, the same content twice, odd numbers, and names with formulas or control characters.
- The ends of `--max-cases` and `--seed`, a link, a pipe, its own list as input, and a full disk.
- Large runs: a million people, a million trials, 20,000 rows, 1,000 workers, and a billion cases
  (about 40 seconds, both in large trials and in small ones).

### For the owner to decide
1. **Should a column that isn't known be refused?** If both cover headers are misspelled, the request
   for cover is dropped without a warning. With the header `…,margin,Cover_Percent,Cover_Margin`,
   `severe,2000,1,2.2,8,1,95,1` is `settled` at trial 579, with exit code 0. Spelled rightly, it
   waits for its range until trial 1,000. The only sign is that the table has no columns for cover.
   This is the slip for which you kept `margin` required, but refusing would also rule out a column
   of notes.
2. **A row that's out of cases can lean much higher than README.md's example of 5%.**
   `r,1000000,1,1.01,50,0.01` with `--max-cases 30000` averaged 5.67 beds over 2,000 seeds, and a
   million trials give 4.52, so it's about 25% high. Its margin held the truth every time. This
   follows from the ticket's rule. Should README.md give the larger figure?
3. **The low lean that you accepted can be much more than README.md's example of 2%,** which
   understates the need. `t,1,1,0,5,0.07` has a true mean of 0.05, and was 20% low over 2,000 seeds.
   That's only a hundredth of a bed. Of 42 such rows, with margins from 0.02 to 0.2, the worst margin
   held the truth 92 times in 100.
4. **`--max-cases` doesn't bound time, and nothing bounds memory, on an extreme cluster.** README.md
   warns of the time, but not of the memory.
   - `city,1000000,10,1.5,5,5` with `--max-cases 1` takes under a second. With
     `--workers 1000 --batch 100 --slowest 1 --crashes 0` as well, it took over four minutes.
   - `m,1000000,1,0,100,0.01,99,0` with
     `--max-trials 1000000 --workers 1000 --batch 100 --delay 1000 --repeats 100` used 4 GB. Without
     the last two options, it used 88 MB.
5. **A `cover_margin` of 0 can settle on the wrong number at a near tie,** as README.md says of an
   exact one. `c,1,1,0,49,,50,0` settled on 1 bed, where the truth is 0, for 10 of 2,000 seeds.

### Noticed, and harmless
- The summary counts a trial each time that it's inherited, so it can say "inherited: 29,932 trials"
  of 1,736 that were handed out.
- `--help > /dev/full` says that it couldn't write, but exits with 101. The table and the list exit
  with 3, as README.md says.

## 2027-01-08, a second review, at ec279ad

**No bug found in the program.** One sentence of README.md is wrong: see point 2.

### What was tried
The first review took each trial's beds as given, and checked the trace's totals. This one looked at
the trials themselves, the order of events, and more of the statistics.
- The model, against exact distributions worked out in Python, for eight small towns that include
  extremes of spread, first cases and admission. 36,000 trials of each fitted. Neighboring, negative
  and extreme seeds gave unrelated trials.
- The margins of 17 more rows, over 1,000 seeds each, against exact means. The worst held the truth
  938 times and leaned 1.7% low. Its surge is one bed, as README.md warns. The ranges of four rows
  that ran out of cases held the truth at least 998 times in 1,000.
- 1,200 random files on random clusters, including a lone worker, and delays and downtimes on either
  side of the 50 ticks of silence. 1,197 gave the table of one worker with no losses or crashes. The
  other three had `--loss 90 --crashes 50`, and were stopped after 10 seconds. One was run again,
  and finished.
- 1,174 of those traces, an event at a time. No trial was skipped, finished twice, inherited while
  assigned, or handed out past 2N + 60 or after its scenario stopped. No saved progress went
  backward, and the coordinator did nothing while it was down.
- README.md's `city` with `--max-cases 100000000` on seven clusters: the same row, in 3 to 7 seconds.
- Names that differ only in punctuation, that are wide or right-to-left, or that `--list`'s added '
  might merge (`=a` and `'=a`). Stray quotes, `2,000` and `2.000`, odd spellings of options, closed
  standard streams, and a trace to a full disk or a closed pipe.

### For the owner to decide
1. **A range can settle hundreds of beds too low, though rarely.** It happens where `cover_percent`
   is near the share of outbreaks that die out. README.md warns that such a row may never settle,
   but not that it may settle on the wrong side.
   - `town,20000,1,1.35,50,,50,10` with `--seed 265` is `settled` at trial 34, with exit code 0. It
     says that 1 bed is enough, with the range `0-3`.
   - 800,000 trials give 319 beds: 49% of them need at most 5, and nearly all the rest over 100.
   - 6 of the seeds 1 to 1,000 settled like that within 1,000 trials.

   This follows NOTES.md's rule. It's the first review's point 5, but with a `cover_margin` above 0,
   and a miss of far more than a bed. Should README.md warn of it?
2. **README.md says "A clinic with the mean number of beds is short in about half of the trials",
   which understates the risk.** Outbreaks that die out pull the mean down. Of README.md's own rows,
   `severe` needed more than its mean in 66% of 20,000 trials, and `seasonal` in 68%. `severe` in a
   town of 100,000 did in 875 of 1,000. The sentence does hold for `mild` and `village`.
3. **Two ditto marks for names swallow a row, with exit code 0.** These lines give two estimates:

       a,60,1,1.8,25,1
       ",60,1,1.9,25,1
       ",2000,1,2.2,8,1

   The second is named `,60,1,1.9,25,1�`, and has the third line's figures. That's valid CSV, and the
   odd name shows it. Refusing a line break in a name would catch it, but NOTES.md allows one.
