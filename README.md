# dilution

Shows a founder which funding rounds leave the team in control.

Early investors' shares, the employee pool and a new round's price all depend on one another.
`dilution` solves that circle in whole shares, for every valuation and amount in the ranges that
you give. NOTES.md lists the conventions that it assumes. Check them against your agreements.

    stet build -o tmp/dilution
    tmp/dilution sweep examples/seed.txt
    tmp/dilution round examples/seed.txt --valuation 15M --raise 3M
    tmp/dilution csv examples/seed.txt

- `sweep` counts the scenarios that keep control, and draws a map of them. For a selection of them
  it prints ownership tables, and the valuation, to the dollar, from which each ceiling beats the
  discount and from which the team keeps control.
- `csv` prints every scenario's holdings, for a spreadsheet.
- `round` prints one scenario, which needn't be in the ranges:

```
Raising $3M at $15M pre-money

Holder               Shares     Owns  Price
Ana               4,500,000   24.68%
Ben               3,500,000   19.19%
Accelerator         600,000    3.29%
Granted options     900,000    4.94%
Friends             189,966    1.04%  $0.7896 (discount)
Angel             1,125,740    6.17%  $0.4442 (ceiling)
Seed fund         1,787,916    9.80%  $0.8390 (discount)
Bridge              405,261    2.22%  $0.9870 (round price)
Employee pool     2,188,410   12.00%
New investors     3,039,458   16.67%  $0.9870
Total            18,236,751  100.00%

The team keeps control, with 52.81% of the votes. It needs more than 50%.
```

Leave the `$` off the command line. A shell takes `$1` for a variable, so `--valuation $18M` reaches
the program as `8M`, and gets the answer for $8M. In single quotes, `'$18M'` works.

The exit code is 1 for a mistake in the terms, 2 for a bad command line or an unreadable file, and
3 if output was lost. An impossible round is an answer, so it exits with 0.

## The terms

```
# Who holds shares today.
team Ana: 4,500,000
team Ben: 3,500,000
investor Accelerator: 600,000
nonvoting Granted options: 900,000
pool: 500,000

# Early investors, who have paid for shares that the round will price.
agreement Friends: $150k discount 20%
agreement Angel: $500k discount 20% ceiling $6M
agreement Seed fund: $1.5M discount 15% ceiling $12M
agreement Bridge: $400k pre-money-ceiling $18M

# The rounds to try.
valuation: $2M to $30M step $500k
raise: $1M to $12M step $250k
pool-target: 12%
```

| Line | Meaning |
|-|-|
| `team NAME` | Shares whose votes are the team's. There has to be at least one such line. |
| `investor NAME` | Shares with votes that aren't the team's. |
| `nonvoting NAME` | Shares with no votes. |
| `pool` | Shares that are reserved for employees, and not yet granted. |
| `agreement NAME` | An amount, with an optional `discount`, and an optional `ceiling` or `pre-money-ceiling`. |
| `valuation`, `raise` | The pre-money valuation and the new money, as one amount or a range. Both are required. |
| `pool-target` | The pool is topped up to this part of all the shares after the first round. |
| `control` | The team needs more than this part of the votes. It's `50%` if it's left out. A later round may set its own. |
| `later NAME` | A round after the first, as below. There may be up to five. |

A ceiling is a cap on the valuation, and not on the price of a share. Each share has one vote, apart
from the pool's and the nonvoting ones. Board seats and vetoes aren't modeled.

A comment runs from `#` to the end of its line. A line ends with LF, CR LF, a lone CR, a vertical
tab, a form feed, U+0085, U+2028 or U+2029, wherever that stands.

Money is in whole dollars, up to $900B, and today's shares may add up to 100 billion. Those limits
keep the arithmetic exact.

A comma always separates thousands, and a point always starts the decimals. Numbers that suggest
otherwise are refused, in the file and in options: one whose commas aren't between thousands
(`1,5M`), one that starts with 0 and has a comma (`0,500M`), and an amount or a share count that
ends in `.000` (`$1500.000`). That can't catch them all: `1,250M` is still 1.25 billion.

Today's shares are the `team`, `investor` and `nonvoting` lines and the `pool` together. A `pool`
that's more than 90% of them is a mistake in the terms. `pool-target` may be up to 99.99%.

A holder, an agreement or a later round can't be named `Employee pool`, `New investors` or `Total`,
in any mix of capitals and small letters, since those are the report's own lines. A longer name,
such as `Total Ventures`, is fine. Ungranted shares go on the `pool` line. Only that line counts
toward `pool-target`, whatever a holder is called.

Terms go after the colon, so a `$` or a `%` in the name of an agreement or a later round is a
mistake. A holder's name may have either. Other words before the colon are taken as the name, so
`agreement Angel 500k cap: 6M` is an investment of $6M by `Angel 500k cap`.

## Later rounds

    later Series B: $10M at $80M pool-target 12%

That's the amount raised, the pre-money valuation and, optionally, the round's own pool target.
Without one, its pool isn't topped up. Later rounds follow the first in the file's order. Each is
solved like the first, with no agreements, from the holdings that the round before left.

With that line added to examples/seed.txt, `sweep` shows that only 304 of the 746 scenarios that
kept control still do, and what first valuation it would take:

```
  #    304  the team keeps control
  +    442  the team loses control in a later round
  .  1,592  the team loses control
  x    227  impossible: the terms promise the whole company or more
  ...
  Amount raised                      $1M       $3.25M        $5.5M  ...
  Team keeps control          $9,550,789  $13,957,824  $19,639,717
  Keeps it through Series B  $12,733,355  $22,175,812  $36,146,947
```

A later round may also set its own threshold for control, before or after any `pool-target`:

    later Series B: $10M at $80M pool-target 12% control 45%

From that round on, the team needs more than 45% of the votes, until another later round sets its
own. The rounds before it keep the threshold that they had. A lower threshold doesn't give back
control that an earlier round lost. `round` gives each round's threshold under its table, and
`sweep` lists them in its first line.

A scenario is impossible if any of its rounds is. A later round is when its investors' part and its
pool target come to 100% or more. Otherwise a scenario is wiped out if any round leaves the file's
own shares with less than 0.01%.

- In `sweep`, `#` means that control is kept throughout, and the tables show holdings and votes
  after the last round. `Share price`, the ceilings' points and `Team keeps control` are about the
  first round alone. A `Keeps it through` row ignores the rounds after its own.
- In `csv`, the outcome, votes, total and holdings are those after the last round, and the outcome
  may be `lost_later`. `price` and "priced by" are the first round's. Each later round has a column
  for its shares, and one for its price.
- `round` prints a table for each round. If the scenario is impossible or wiped out, it prints only
  the first round that makes it so.

## The arithmetic

    round price    = valuation / (today's shares + early investors' shares + pool top-up)
    discount price = round price × (1 − discount)
    ceiling price  = ceiling / (today's shares + early investors' shares)
                     or, if it's pre-money, ceiling / (today's shares + pool top-up)

So today's holders pay for the early investors' shares and the pool's top-up, and the new investors
aren't diluted by either. Rounding down can let several sets of whole shares agree with their own
prices. The answer is the largest, which is the nearest to the answer in fractions of a share, and
equals it when that one is whole.

32 scenarios run side by side, one in each SIMD lane (src/solver.stet). A lane starts just above its
answer (src/head_start.stet), and reprices everyone's shares until they stop changing
(src/settling.stet). It works in floats, but each division gives the exact whole quotient
(src/rows.stet). Later rounds are simpler, and are solved in integers (src/follower.stet).

## Speed

`csv` settles every scenario, on several cores. `sweep` only needs a verdict for most of them, and a
higher valuation or a smaller raise never has a worse one. So its lanes solve the scenarios along
the borders between verdicts (src/sweep.stet), and stop once the verdict is certain
(src/early_stop.stet). Its counts and turning points are those that settling everything would give.

These times are for a seed-stage company with twelve agreements, on four cores of an AMD EPYC with
AVX-512. They're from before the checks below were added.

| Load | Before tuning | Tuned | Peak memory |
|-|-|-|-|
| `sweep`, 78 million scenarios | 3.1 s | 1.3 ms | 2 MB |
| `sweep`, 500 agreements | 0.6 s | 3.6 ms | 4 MB |
| `csv`, 3 million rows, into /dev/null | 3.0 s | 0.07 s | 6 MB |
| The same 930 MB into a file or a pipe | 3.2 s | 0.15 to 0.25 s | 6 MB |

With only AVX2, the second takes 4.3 ms and the third 0.10 s. `STET_CORES=1` keeps the program to
one core, where they take 5.9 ms and 0.15 s.

On a four-core Xeon, the checks add up to 10% to each of those loads, or 15% with only AVX2. On one
core they add 0.6 ms to the first and 10% to `csv`, or 0.8 ms and 30% with only AVX2. A `csv` of
billions of dollars and shares, whose products pass 64 bits, takes 25% longer than it did.

Round figures that promise exactly 100% take about as long as they do a dollar away. Exact fractions
decide those scenarios, from running totals of the agreements (src/promises.stet). A `sweep` of
308 million scenarios with 20,000 agreements of $200 takes about 2 s either way.

A `sweep` is much slower if some ceiling always matters, since it then has to settle rounds that are
nearly wipeouts. That takes about 1 s with 500 agreements, and 3 to 7 s with 2,000.

A `pool-target` of 99.9% or more is slow too, and more so with a large pool. With a pool of 90%, a
`sweep` can then take 2.5 s with a few agreements, 15 s with 50, and over a minute with 500. With no
pool, the last two take 3 s and 30 s.

Later rounds add little to a `sweep`. The shares that the first round gives to investors decide all
that follows, so each border is found once, as a number of those shares (src/borders.stet). With
five later rounds, the 78 million scenarios take 2 ms on four cores. `csv` has to solve them for
every row, and 3 million rows take 0.35 s, against 0.15 s without. A later round that promises
nearly everything is slower to settle, and with one of 99.97% those two take 4 ms and 5 s. Each
row for control that says "always" has to settle near-wipeouts too, which takes about 1 s with 2,000
agreements.

## What's proved, and what isn't

The solver's floats aren't proved. They propose answers, and integer code checks those on every run
(src/auditor.stet and src/lane_holdings.stet). The table below says what's proved of an answer that
passes. If one didn't pass, the program would stop instead of printing it, and that this never
happens is only tested. Nothing is proved about how long a run takes.

"The plain version" below is src/model.stet and src/later_model.stet, which count down from too many
shares in exact arithmetic. A first round's terms are *possible* if some number of new shares, or
parts of shares, would give everyone more than they were promised (src/splits.stet). A round
*settles* if it's possible and isn't a wipeout, which would leave today's shares with less than
0.01%. A scenario's *verdict* is, from best to worst: control kept, lost in a later round, lost in
the first, wiped out or impossible.

**Proved outright**
- No command answers if the pool that was read is more than 90% of today's shares. That any other
  pool is accepted is only tested.
- No holder, agreement or later round has one of the three refused names. That other names are
  accepted is only tested.
- The three prices follow the formulas above.
- An early investor's price is the discount's or the ceiling's, and the other wouldn't have bought
  more shares. Nor would the round's own price.
- At a given price, money buys every whole share that it pays for, and no more.
- Every share has a vote but the pool's and the nonvoting ones. In a scenario that settles, the team
  keeps control after a round exactly when its votes are above that round's threshold, and no earlier
  round lost control. A round's threshold is its own, or else the one that the round before had.
- In the plain version, a threshold changes no round's share counts. That the printed prices and
  votes don't change either is only tested.
- Terms are found to promise the whole company or more exactly when they aren't possible.
- In the plain version, a higher valuation or a smaller raise never settles at more shares, or has a
  worse verdict, however many rounds follow. Each round's answer is the largest that agrees with its
  own prices.
- Given the first round's outcome, each later round's counts are the plain version's, to the share.
  So are the scenario's verdict, and which round is the first to be impossible or to wipe out.
- A later round that settles leaves the investors before it with the same number of shares, and
  doesn't shrink the pool. Its own investors get every whole share that they pay for, and no more.
  Its pool isn't a whole share short of its target, or topped up beyond it.
- No later round wins back control, even with a lower threshold, or undoes a wipeout. The verdict is
  that control is kept throughout exactly when it's kept after every round.

**Checked on every run, by checks that are proved**

| Output | What passing shows |
|-|-|
| The tables of `round` and `sweep` | The outcome is the plain version's, to the share. The holdings add up to the total, and each investor's is what their money buys. Today's holders keep their shares, and the pool doesn't shrink. Each later round adds its investors' line, and changes no other holding but the pool's. |
| The summary | Each count is what the plain version would give by visiting every scenario. |
| The map | Each verdict is the plain version's. |
| Each point for control | Through the rounds that it covers, the team keeps control at that valuation and all higher ones, and at no lower one. "Always" and "never" hold at every valuation at which those rounds settle. |
| A ceiling's point, for up to 100 agreements | The ceiling is used at that valuation, and not at a dollar less. Other valuations aren't checked, and rounding can reverse it at some that are close by. "Always" is only checked at the lowest valuation that settles, and "never" at $900B. |
| A CSV row's first round, if it has holdings | Its terms are possible. Its holdings add up to its total. At the prices that they give, each early investor has the whole shares and the clause of the better deal, and the new investors and the pool have what they're owed. `all votes` is what its holdings give, and it's `in_control` exactly when the team's votes are above the threshold. |
| A CSV row's first round, if it's impossible or wiped out | The plain version finds the same. |

With later rounds, a CSV row's outcome, `all votes`, total, pool and later investors' shares are
proved to be what the plain version gives, starting from the row's first round.

**Only tested**

Most of these tests use generated companies. They compare the CSV with the checked tables, and the
solver with a second plain version (src/plain.tests), which shares no code with the first or with
the program.
- That `csv` always agrees with the other two commands. Several sets of share counts can agree with
  their own prices. The right one is the largest, but the check on a row's first round would pass a
  smaller one, which could turn a narrow loss of control into `in_control`. It would also pass a
  wipeout that's shown as an ordinary round, with holdings.
- That `csv`, and the points for control before the last round, are checked against the terms that
  were read. They use a copy with later rounds left out, and nothing proves that the rest of that
  copy is the same.
- The ceilings' points of a company with more than 100 agreements.
- How much of the company `round` says that impossible terms promise, beyond that it's all of it.
- That each table, price, point, threshold and sentence about control is shown for the right round,
  and each later round's price itself.
- That a file with no `later` line gets the same text as it did before there were any.
- That the CSV has each scenario once and in order, and which scenarios the map and tables show.
- Reading the file and the options, including line endings, signs in names and ambiguous numbers.
- Turning the checked numbers into text: digits, labels, rounded prices and percentages, and the
  CSV's cells for `team votes` and today's holders.
- That round figures take about as long as they do a dollar away.
