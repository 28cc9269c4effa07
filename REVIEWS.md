# Reviews

## 2027-01-08, at cf640d6

I found one bug, which costs only time, and no wrong share count, verdict or point.

### What I tried
- About 54,000 generated files, through all three commands, against a model of my own in Python.
  They ran from $1 to $900B, with up to 130 agreements and five later rounds, and thresholds from 0%
  to 99.99% that rise and fall. 20,000 of them were at the edge of impossible. The 560,000 CSV rows
  and 200,000 points that I sampled all matched, as did the tables and the summaries, and nothing
  panicked. Where my model was too slow, I only compared the summary with the CSV.
- That includes the gaps that README.md names: a CSV row's largest counts and its wipeouts, ceilings'
  points with over 100 agreements, and "always" and "never" at other valuations.
- Malformed and doubled `control` clauses, odd numbers and names, prices halfway between two printed
  figures, CR LF, the same file twice, a file cut at every byte, a link, a pipe, a full disk, and the
  program's output as its input.
- 20,000 agreements, 100,000 holders, steps of $1, and the order and sums of 180,000 CSV rows.

### Bug: minutes to report agreements that promise exactly the whole company

    { echo 'team Ana: 8M'
      echo 'pool-target: 12%'
      echo 'valuation: $2M to $30M step $10k'
      echo 'raise: $1M to $12M step $25k'
      for i in $(seq 500); do echo "agreement Backer $i: \$10k ceiling \$5M"; done
    } > terms.txt
    tmp/main csv terms.txt > out.csv

$5M at a $5M ceiling is the whole company, so every row is `impossible`. That should take a second
or two: with `ceiling $4,999,999` it takes 1.8 s. The program took **99 s**. The sum has to be exact,
so it's rare, but round figures reach it, and it isn't among README.md's slow cases.

| Agreements | Steps | Command | $5M ceiling | $4,999,999 |
|-|-|-|-|-|
| 100 of $50k | $10k and $10k | `csv` | 26 s | 1.0 s |
| 500 of $10k | $10k and $25k | `csv` | 99 s | 1.8 s |
| 10,000 of $500 | $500k and $250k | `sweep` | 181 s | 0.05 s |

### For the owner to decide
Each follows README.md and NOTES.md, but could hurt a user. In 2 and 3, the line is added to
`team Ana: 8M`, `valuation: 10M` and `raise: 2M`.

1. **A lower threshold doesn't give back control** (the open question in NOTES.md). Take
   `team Ana: 4.8M`, `investor Bo: 4.2M`, $1M raised at $9M, and
   `later Series B: $1M at $24M control 45%`. The team has 48%, and then 46.08%. `round` explains
   why that's still a loss, but `sweep` and `csv` only say that it's lost. `Keeps it through Series B`
   is $15,000,001, though $9M already leaves a founder who only wants 45% with enough.
2. **A misplaced colon can still turn a ceiling into the amount.** `agreement Angel $500k ceiling: $6M`
   is refused. With `Ceiling:` or `cap:` it's read as a $6M investment, and the team loses control,
   with no warning. Likewise `later B control 45%: 10M at 80M` sets no threshold.
3. **A decimal comma can make an amount 1,000 times too large.** `later B: 0,500M at 80M` raises
   $500M, and the team loses control, though nobody writes thousands after a leading 0. In the other
   direction, `$1500.000` is $1,500, while `$500.000` is refused.
4. **Two thirds, which the ticket mentions, can't be written exactly.** With `control: 66.66%`, a sole
   founder who raises $5M at $10M keeps control on exactly two thirds, which is a tie. `66.67%` errs
   on the safe side, but nothing says so.
5. **A `pool-target` of 99.9% is slow,** as README.md says. With a 90% pool and 500 agreements, a
   `sweep` took 40 s.
