# Reviews

## 2027-01-08, at cf640d6

I found one bug, which costs only time, and no wrong share count, verdict or point.

### What I tried
- About 54,000 generated files, through all three commands, against a model of my own in Python.
  They ran from $1 to $900B, with up to 130 agreements and five later rounds, and thresholds from 0%
  to 99.99% that rise and fall. 20,000 of them were at the edge of impossible. The 560,000 CSV rows
  and 200,000 points that I sampled all matched, as did the tables and the summaries, and nothing
  panicked. Where my model was too slow, I only compared the summary with the CSV.
- That includes the gaps that README.md names: a CSV row's largest counts and its wipeouts, ceilings'
  points with over 100 agreements, and "always" and "never" at other valuations.
- Malformed and doubled `control` clauses, odd numbers and names, prices halfway between two printed
  figures, CR LF, the same file twice, a file cut at every byte, a link, a pipe, a full disk, and the
  program's output as its input.
- 20,000 agreements, 100,000 holders, steps of $1, and the order and sums of 180,000 CSV rows.

### Bug: minutes to report agreements that promise exactly the whole company

    { echo 'team Ana: 8M'
      echo 'pool-target: 12%'
      echo 'valuation: $2M to $30M step $10k'
      echo 'raise: $1M to $12M step $25k'
      for i in $(seq 500); do echo "agreement Backer $i: \$10k ceiling \$5M"; done
    } > terms.txt
    tmp/main csv terms.txt > out.csv

$5M at a $5M ceiling is the whole company, so every row is `impossible`. That should take a second
or two: with `ceiling $4,999,999` it takes 1.8 s. The program took **99 s**. The sum has to be exact,
so it's rare, but round figures reach it, and it isn't among README.md's slow cases.

| Agreements | Steps | Command | $5M ceiling | $4,999,999 |
|-|-|-|-|-|
| 100 of $50k | $10k and $10k | `csv` | 26 s | 1.0 s |
| 500 of $10k | $10k and $25k | `csv` | 99 s | 1.8 s |
| 10,000 of $500 | $500k and $250k | `sweep` | 181 s | 0.05 s |

### For the owner to decide
Each follows README.md and NOTES.md, but could hurt a user. In 2 and 3, the line is added to
`team Ana: 8M`, `valuation: 10M` and `raise: 2M`.

1. **A lower threshold doesn't give back control** (the open question in NOTES.md). Take
   `team Ana: 4.8M`, `investor Bo: 4.2M`, $1M raised at $9M, and
   `later Series B: $1M at $24M control 45%`. The team has 48%, and then 46.08%. `round` explains
   why that's still a loss, but `sweep` and `csv` only say that it's lost. `Keeps it through Series B`
   is $15,000,001, though $9M already leaves a founder who only wants 45% with enough.
2. **A misplaced colon can still turn a ceiling into the amount.** `agreement Angel $500k ceiling: $6M`
   is refused. With `Ceiling:` or `cap:` it's read as a $6M investment, and the team loses control,
   with no warning. Likewise `later B control 45%: 10M at 80M` sets no threshold.
3. **A decimal comma can make an amount 1,000 times too large.** `later B: 0,500M at 80M` raises
   $500M, and the team loses control, though nobody writes thousands after a leading 0. In the other
   direction, `$1500.000` is $1,500, while `$500.000` is refused.
4. **Two thirds, which the ticket mentions, can't be written exactly.** With `control: 66.66%`, a sole
   founder who raises $5M at $10M keeps control on exactly two thirds, which is a tie. `66.67%` errs
   on the safe side, but nothing says so.
5. **A `pool-target` of 99.9% is slow,** as README.md says. With a 90% pool and 500 agreements, a
   `sweep` took 40 s.

## 2027-01-08, a second review, at 8c28184

I found that the slow case above is easier to reach than it seemed. I saw no wrong share count or
verdict, and no panic.

### What I tried
- About 8,300 generated files, through `sweep` and `csv`, mostly of tiny companies (from one share)
  or of the largest, and often with many identical agreements. A plain build, a `--no-avx512` build
  and a release on 1, 2, 3 or 7 cores all printed the same bytes. The 59,000 CSV rows that I sampled
  matched a model of my own in Python, which skipped the rows that were slowest to settle.
- The ticket's promise about files with no later `control`. The 5,900 such files got the same bytes
  from the program at 29b9bde, and two large ones took the same time.
- Ceilings' points against the CSV on both sides of them, with 100 to 10 million shares and up to 500
  identical agreements. They never disagreed more than two shares' worth from the point.
- A search for slow runs, over thousands of companies with up to 3,000 agreements, and some by hand
  with up to 20,000.
- Names with commas, quotes, formulas and escapes, UTF-16, other line endings, slow and nonblocking
  pipes, closed streams, a limit on the output's size, and a file replaced during a `csv`.

### Bug: minutes for a `sweep` of a crowd whose money adds up to a round figure

    { echo 'team Ana: 8M'
      echo 'pool-target: 20%'
      echo 'valuation: $2M to $30M step $1k'
      echo 'raise: $1M to $12M step $1k'
      for i in $(seq 20000); do echo "agreement Backer $i: \$200 discount 20%"; done
    } > terms.txt
    tmp/main sweep terms.txt

That's a $4M crowdfunding round, with no ceiling. It should take a few seconds: with
`agreement Extra: $1` added, it takes 4.6 s, and the counts barely change. The program took **134 s**
on four cores, and 470 s of processor time.

It resembles the first review's bug, but these agreements don't promise the whole company by
themselves, and four in five scenarios settle. It's enough that the ranges include some, such as $1M
at $6.5M, that promise exactly 100%. It takes thousands of agreements to be noticed.

| Agreements | Both steps | As above | With $1 more |
|-|-|-|-|
| 10,000 of $400 | $10k | 14 s | 0.6 s |
| 10,000 of $400 | $1k | 45 s | 2.8 s |
| 20,000 of $200 | $10k | 56 s | 1.0 s |
| 20,000 of $200 | $1k | 134 s | 4.6 s |

### For the owner to decide
None of these breaks a rule, but each could hurt a user. In 3 and 4, the lines are added to
`team Ana: 8M`, `valuation: 10M` and `raise: 2M`.

1. **With few shares, rounding can decide control, with no warning.** Take `team Ana: 100`, twenty
   agreements of $80k, and $8M raised at $10M. A share costs $100,000, so $1.6M buys none, and the
   team "keeps control" with 55.56%. With `team Ana: 1M`, as after a split, it loses with 46.67%.
   `round` shows the zeros, but `sweep`'s summary, map and point ($9,600,001 against $11,199,847)
   give no sign.
2. **The shell eats a `$` and the digit after it.** `round examples/seed.txt --valuation $18M --raise 3M`
   answers for $8M, and says that control is lost, though at $18M it's kept. Only the heading shows
   it. The program can't see that, but its own message suggests the form: `--raise $2.5M` is refused
   with "must be whole dollars from $1 to $900B, such as $2.5M". README.md and `--help` omit the `$`.
3. **A comment can swallow the next line.** If a lone CR or U+2028 ends it, as pasted text may, an
   `agreement Angel: 5M` after it is dropped. The team then keeps control with 83.33%, and should
   lose it with 41.67%.
4. **The CSV can have two columns of one name.** `investor price: 1M` gives a second `price`, and
   `investor B price: 5` clashes with the price of `later B: 1M at 20M`. A script that reads by name
   may take shares for dollars. Likewise a holder named `Control` or `Share price` doubles a row's
   label in `sweep`. Rule 10 only covers three other names.
