# dilution

Shows a founder which funding rounds leave the team in control.

Early investors' shares, the employee pool and a new round's price all depend on one another.
`dilution` solves that circle in whole shares, for every valuation and amount in the ranges that
you give. NOTES.md lists the conventions that it assumes. Check them against your agreements.

    stet build -o tmp/dilution
    tmp/dilution sweep examples/seed.txt
    tmp/dilution round examples/seed.txt --valuation 15M --raise 3M
    tmp/dilution csv examples/seed.txt

- `sweep` counts the scenarios that keep control, and draws a map of them. For a selection of them
  it prints ownership tables, and the valuation, to the dollar, from which each ceiling beats the
  discount and from which the team keeps control.
- `csv` prints every scenario's holdings, for a spreadsheet.
- `round` prints one round, which needn't be in the ranges:

```
Raising $3M at $15M pre-money

Holder               Shares     Owns  Price
Ana               4,500,000   24.68%
Ben               3,500,000   19.19%
Accelerator         600,000    3.29%
Granted options     900,000    4.94%
Friends             189,966    1.04%  $0.7896 (discount)
Angel             1,125,740    6.17%  $0.4442 (ceiling)
Seed fund         1,787,916    9.80%  $0.8390 (discount)
Bridge              405,261    2.22%  $0.9870 (round price)
Employee pool     2,188,410   12.00%
New investors     3,039,458   16.67%  $0.9870
Total            18,236,751  100.00%

The team keeps control, with 52.81% of the votes. It needs more than 50%.
```

The exit code is 1 for a mistake in the terms, 2 for a bad command line or an unreadable file, and
3 if output was lost. An impossible round is an answer, so it exits with 0.

## The terms

```
# Who holds shares today.
team Ana: 4,500,000
team Ben: 3,500,000
investor Accelerator: 600,000
nonvoting Granted options: 900,000
pool: 500,000

# Early investors, who have paid for shares that the round will price.
agreement Friends: $150k discount 20%
agreement Angel: $500k discount 20% ceiling $6M
agreement Seed fund: $1.5M discount 15% ceiling $12M
agreement Bridge: $400k pre-money-ceiling $18M

# The rounds to try.
valuation: $2M to $30M step $500k
raise: $1M to $12M step $250k
pool-target: 12%
```

| Line | Meaning |
|-|-|
| `team NAME` | Shares whose votes are the team's. There has to be at least one such line. |
| `investor NAME` | Shares with votes that aren't the team's. |
| `nonvoting NAME` | Shares with no votes. |
| `pool` | Shares that are reserved for employees, and not yet granted. |
| `agreement NAME` | An amount, with an optional `discount`, and an optional `ceiling` or `pre-money-ceiling`. |
| `valuation`, `raise` | The pre-money valuation and the new money, as one amount or a range. Both are required. |
| `pool-target` | The pool is topped up to this part of all the shares after the round. |
| `control` | The team needs more than this part of the votes. It's `50%` if it's left out. |

Money is in whole dollars, up to $900B, and today's shares may add up to 100 billion. Those limits
keep the arithmetic exact.

## The arithmetic

    round price    = valuation / (today's shares + early investors' shares + pool top-up)
    discount price = round price × (1 − discount)
    ceiling price  = ceiling / (today's shares + early investors' shares)
                     or, if it's pre-money, ceiling / (today's shares + pool top-up)

32 scenarios run side by side, one in each SIMD lane (src/solver.stet). A lane starts just above its
answer (src/head_start.stet), and reprices everyone's shares until they stop changing
(src/settling.stet). It works in floats, but each division gives the exact whole quotient
(src/rows.stet).

## Speed

`csv` settles every scenario, on several cores. `sweep` only needs a verdict for most of them, and a
higher valuation or a smaller raise never has a worse one. So its lanes solve the scenarios along
the borders between verdicts (src/sweep.stet), and stop once the verdict is certain
(src/early_stop.stet). Its counts and turning points are those that settling everything would give.

These times are for TICKET.md's company, on four cores of an AMD EPYC with AVX-512.

| Load | Before tuning | Now | Peak memory |
|-|-|-|-|
| `sweep`, 78 million scenarios | 3.1 s | 1.3 ms | 2 MB |
| `sweep`, 500 agreements | 0.6 s | 3.6 ms | 4 MB |
| `csv`, 3 million rows, into /dev/null | 3.0 s | 0.07 s | 6 MB |
| The same 930 MB into a file or a pipe | 3.2 s | 0.15 to 0.25 s | 6 MB |

With only AVX2, the second takes 4.3 ms and the third 0.10 s. `STET_CORES=1` keeps the program to
one core, where they take 5.9 ms and 0.15 s.

## What's proved, and what isn't

Proved for the ownership tables of `round` and `sweep`, for any share counts:
- An early investor's price is the discount's or the ceiling's, and the other wouldn't have bought
  more shares. Nor would the round's own price.
- An investor gets every whole share that their money pays for at their price, and no more.
- Today's holders keep their shares, and the pool doesn't shrink.
- The team is found to keep control exactly when its votes are above the threshold.

`csv` decides control by a limit on the investors' new shares. That limit is proved to give the same
verdict, and comparing each row with it is only tested.

Checked for every ownership table and CSV row:
- The holdings are worked out again, in integers for a table and in exact floats for a row. They
  have to match the solver's counts, which add up exactly to the total. If they didn't, the program
  would stop instead of printing them. The summary, the map and the turning points aren't checked.

Only tested, on generated companies:
- The solver, the price formulas above, which terms are impossible, and the turning points. All are
  compared with a plain version in big integers (src/plain.tests).
- The shortcuts that `sweep` takes, which are compared with settling every scenario and every probe.
- The CSV's holdings, clauses and digits, which are compared with rows made from ownership tables.

Adding up today's shares by who votes them, reading the file, and printing are only tested too.
