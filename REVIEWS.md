# Reviews

## 2027-01-08, at d3a750e

**No bug found.**

### What was tried
- 1,500 random files, each on two random clusters, against a separate Python version of the stopping
  rule that was given each trial's beds and cases. Most had a `--max-cases` within one case of some
  trial's running total, including the 30th and the last. The table, the list and the exit code
  matched every time, and the summary's trials, crashes and inherited cases matched the trace.
- Odd files: a byte-order mark, CRLF, UTF-16, blank rows, extra and repeated columns, a file cut
  short, the same content twice, odd numbers, and names with formulas or control characters.
- The ends of `--max-cases` and `--seed`, a link, a pipe, its own list as input, and a full disk.
- Large runs: a million people, a million trials, 20,000 rows, 1,000 workers, and a billion cases
  (about 40 seconds, both in large trials and in small ones).

### For the owner to decide
1. **Should a column that isn't known be refused?** If both cover headers are misspelled, the request
   for cover is dropped without a warning. With the header `…,margin,Cover_Percent,Cover_Margin`,
   `severe,2000,1,2.2,8,1,95,1` is `settled` at trial 579, with exit code 0. Spelled rightly, it
   waits for its range until trial 1,000. The only sign is that the table has no columns for cover.
   This is the slip for which you kept `margin` required, but refusing would also rule out a column
   of notes.
2. **A row that's out of cases can lean much higher than README.md's example of 5%.**
   `r,1000000,1,1.01,50,0.01` with `--max-cases 30000` averaged 5.67 beds over 2,000 seeds, and a
   million trials give 4.52, so it's about 25% high. Its margin held the truth every time. This
   follows from the ticket's rule. Should README.md give the larger figure?
3. **The low lean that you accepted can be much more than README.md's example of 2%,** which
   understates the need. `t,1,1,0,5,0.07` has a true mean of 0.05, and was 20% low over 2,000 seeds.
   That's only a hundredth of a bed. Of 42 such rows, with margins from 0.02 to 0.2, the worst margin
   held the truth 92 times in 100.
4. **`--max-cases` doesn't bound time, and nothing bounds memory, on an extreme cluster.** README.md
   warns of the time, but not of the memory.
   - `city,1000000,10,1.5,5,5` with `--max-cases 1` takes under a second. With
     `--workers 1000 --batch 100 --slowest 1 --crashes 0` as well, it took over four minutes.
   - `m,1000000,1,0,100,0.01,99,0` with
     `--max-trials 1000000 --workers 1000 --batch 100 --delay 1000 --repeats 100` used 4 GB. Without
     the last two options, it used 88 MB.
5. **A `cover_margin` of 0 can settle on the wrong number at a near tie,** as README.md says of an
   exact one. `c,1,1,0,49,,50,0` settled on 1 bed, where the truth is 0, for 10 of 2,000 seeds.

### Noticed, and harmless
- The summary counts a trial each time that it's inherited, so it can say "inherited: 29,932 trials"
  of 1,736 that were handed out.
- `--help > /dev/full` says that it couldn't write, but exits with 101. The table and the list exit
  with 3, as README.md says.
