# Measurements

These are the figures behind README.md's warnings. They're what we saw, and aren't limits. A small
town's truth is worked out from the model's probabilities, and a larger one's from a long run, of up
to a million trials.

## How often a margin holds the truth

slow/margins.sh checks these counts. They're for the seeds 1 to 1,000, with the mean and the margin
as they're printed.

| Scenario | True mean | Held it, in 1,000 |
|-|-:|-:|
| `mild,2000,3,0.9,5,0.25` | 0.63 | 1,000 |
| `seasonal,2000,2,1.4,5,0.25` | 5.78 | 993 |
| `village,60,1,1.8,25,0.5` | 2.487 | 991 |
| `severe,2000,1,2.2,8,1` | 28.02 | 971 |
| `tiny,20,1,1.5,5,0.1` | 0.319 | 940 |
| `tiny,20,1,1.5,5,0.01` | 0.319 | 865 |

A surge in `tiny` is a single bed. Its last row falls well short because the mean is rounded to a
hundredth, which can move it by half of a margin of 0.01.

## How far a mean leans

test/leans.sh checks README.md's two examples, of 20% low and 25% high. The high lean shows when
there are few trials, and a few of them have most of the cases. Other rows lean less: `tiny` with a
margin of 0.1 was about 2% low, and `rare,2000,1,1.05,50,0.01` with `--max-cases 3000` was about 5%
high over 3,000 seeds.

## How often the mean number of beds is too few

In scenarios.csv, `severe` needed more beds than its mean in 66% of 20,000 trials, and `seasonal` in
68%. In a town of 100,000, `severe` did in 875 of 1,000. test/mean_is_too_few.sh checks these.

## How often a range holds the truth

slow/ranges.sh checks these counts, which are for the seeds 1 to 1,000.

| Scenario | Truly enough | The range held it, in 1,000 | Settled |
|-|-:|-:|-:|
| `mild,2000,3,0.9,5,,95,1` | 2 | 1,000 | 1,000 |
| `seasonal,2000,2,1.4,5,,90,1` | 9 | 1,000 | 1,000 |
| `village,60,1,1.8,25,,95,0` | 5 | 1,000 | 1,000 |
| `village,60,1,1.8,25,,75,1` | 4 | 999 | 1,000 |
| `severe,2000,1,2.2,8,,50,2` | 31 | 999 | 1,000 |
| `severe,2000,1,2.2,8,1,95,1` | 39 | 998 | 1,000 |
| `coin,1,1,0,50,,50,0` | 0 | 961 | 81 |

`coin` needs no bed in exactly half of its trials, so it settles only by luck, and 39 of those 81
runs missed the truth.

## How often a range settles on the wrong side

In 800,000 trials of `town,20000,1,1.35,50,,50,10`, 49% needed at most 5 beds, nearly all the rest
needed over 100, and 320 were enough. Six of the seeds 1 to 1,000 settled on at most 5 beds within
1,000 trials, and README.md's way to check a row exposed all six. slow/luck.sh checks this.

## Time

A billion cases took 53 seconds on the default cluster, and README.md's example of `--max-cases`
took 5. scenarios.csv takes a tenth of a second, but about two minutes with
`--crashes 50 --downtime 1000 --loss 90`.
