# dilution

`dilution` is a command that shows a founder which funding rounds leave the team in control.

Early investors often pay now for shares that are priced later, with a discount or a ceiling on the
price. Their shares, the employee pool and the new round's price then all depend on one another.
`dilution` solves that circle in whole shares, for every valuation and amount in the ranges that you
give. This page and NOTES.md give the conventions that it assumes, so check them against your own
agreements.

## A first sweep

You describe the company and the rounds to try in a text file. This one is examples/small.txt. It
has two founders and one early investor, and tries raising $2M or $5M at six valuations.

```
team Ana: 4,000,000
team Ben: 3,000,000
pool: 500,000
agreement Angel: $1M discount 20% ceiling $8M
pool-target: 10%
valuation: $1M to $16M step $3M
raise: $2M to $5M step $3M
```

Build the program, and give that file to `sweep`:

    stet build -o tmp/dilution
    tmp/dilution sweep examples/small.txt

```
Scenarios solved: 12. Control takes more than 50% of the votes.

  #  7  the team keeps control
  .  3  the team loses control
  x  2  impossible: the terms promise the whole company or more

Control by amount raised (up) and pre-money valuation (across)

  $5M  x..###
  $2M  x.####
       ^$1M

Ownership after raising $2M

  Valuation             $1M      $4M      $7M     $10M     $13M     $16M
  Ana            impossible   20.48%   30.79%   35.95%   37.99%   39.10%
  Ben                     -   15.36%   23.10%   26.96%   28.50%   29.32%
  Angel                   -   20.83%   13.89%   10.42%   10.18%   10.47%
  Employee pool           -   10.00%   10.00%   10.00%   10.00%   10.00%
  New investors           -   33.33%   22.22%   16.67%   13.33%   11.11%
  Share price             -  $0.3071  $0.6929  $1.0786  $1.4248  $1.7593
  Team's votes            -   39.81%   59.88%   69.91%   73.88%   76.02%
  Control                 -     lost     kept     kept     kept     kept

Ownership after raising $5M

  Valuation             $1M      $4M      $7M     $10M     $13M     $16M
  Ana            impossible   11.75%   21.67%   27.62%   30.84%   32.80%
  Ben                     -    8.81%   16.25%   20.71%   23.13%   24.60%
  Angel                   -   13.89%   10.42%    8.33%    8.26%    8.79%
  Employee pool           -   10.00%   10.00%   10.00%   10.00%   10.00%
  New investors           -   55.56%   41.67%   33.33%   27.78%   23.81%
  Share price             -  $0.2643  $0.6500  $1.0357  $1.3876  $1.7221
  Team's votes            -   22.84%   42.13%   53.70%   59.96%   63.78%
  Control                 -     lost     lost     kept     kept     kept

The valuation from which each ceiling matters, and the team keeps control

  Amount raised               $2M          $5M
  Angel, $8M ceiling  $10,685,185  $11,018,518
  Team keeps control   $5,222,222   $8,888,889
```

The report has four parts.
1. **The summary** counts the scenarios. A scenario is one valuation with one amount raised. The
   valuation is pre-money, which means that it leaves out the new money.
2. **The map** has one of the summary's symbols for each scenario, and the valuation rises from left
   to right. Raising $5M is impossible at $1M, loses control at $4M and $7M, and keeps it from $10M.
3. **The ownership tables** give everyone's part of the company after the round. At $7M, raising $2M
   leaves the team with 59.88% of the votes. That's more than its part of the shares, since the pool
   doesn't vote.
4. **The turning points** are valuations, to the dollar. To raise $5M and keep control, this team
   needs a valuation of at least $8,888,889. From $11,018,518, Angel's ceiling gives a better price
   than the discount does. A point may also be "always" or "never".

With larger ranges, the summary still counts every scenario, and the other parts show an even
selection. A map may also have a `0`, for a round that wipes out today's shares by leaving them with
less than 0.01% of the company.

## The other commands

`round` prints the shares and prices of one scenario, which needn't be in the file's ranges:

    tmp/dilution round examples/small.txt --valuation 10M --raise 2M

```
Raising $2M at $10M pre-money

Holder             Shares     Owns  Price
Ana             4,000,000   35.95%
Ben             3,000,000   26.96%
Angel           1,158,940   10.42%  $0.8629 (discount)
Employee pool   1,112,582   10.00%
New investors   1,854,304   16.67%  $1.0786
Total          11,125,826  100.00%

The team keeps control, with 69.91% of the votes. It needs more than 50%.
```

`csv` prints every scenario's holdings, one to a row, for a spreadsheet:

    tmp/dilution csv examples/small.txt

A row's `outcome` is `in_control`, `lost_later`, `control_lost`, `wiped_out` or `impossible`. After
either of the last two, the rest of the row is empty.

Leave the `$` off the command line. A shell takes `$1` for a variable, so `--valuation $18M` reaches
the program as `8M`, and gets the answer for $8M. In single quotes, `'$18M'` works.

The exit code is 1 for a mistake in the terms, 2 for a bad command line or an unreadable file, and
3 if output was lost. An impossible round is an answer, so it exits with 0.

## The terms

This file is examples/seed.txt, which has most kinds of line.

```
# Who holds shares today.
team Ana: 4,500,000
team Ben: 3,500,000
investor Accelerator: 600,000
nonvoting Granted options: 900,000
pool: 500,000

# Early investors, who have paid for shares that the round will price.
agreement Friends: $150k discount 20%
agreement Angel: $500k discount 20% ceiling $6M
agreement Seed fund: $1.5M discount 15% ceiling $12M
agreement Bridge: $400k pre-money-ceiling $18M

# The rounds to try.
valuation: $2M to $30M step $500k
raise: $1M to $12M step $250k
pool-target: 12%
```

| Line | Meaning |
|-|-|
| `team NAME` | Shares whose votes are the team's. There has to be at least one such line. |
| `investor NAME` | Shares with votes that aren't the team's. |
| `nonvoting NAME` | Shares with no votes. |
| `pool` | Shares that are reserved for employees, and not yet granted. |
| `agreement NAME` | An amount, with an optional `discount`, and an optional `ceiling` or `pre-money-ceiling`. |
| `valuation`, `raise` | The pre-money valuation and the new money, as one amount or a range. Both are required. |
| `pool-target` | The pool is topped up to this part of all the shares after the first round. |
| `control` | The team needs more than this part of the votes. It's `50%` if it's left out. A later round may set its own. |
| `later NAME` | A round after the first, as below. There may be up to five. |

A ceiling is a cap on the valuation, and not on the price of a share. Each share has one vote, apart
from the pool's and the nonvoting ones. Board seats and vetoes aren't modeled.

A comment runs from `#` to the end of its line. A line ends with LF, CR LF, a lone CR, a vertical
tab, a form feed, U+0085, U+2028 or U+2029, wherever that stands.

Money is in whole dollars, up to $900B, and today's shares may add up to 100 billion. Those limits
keep the arithmetic exact.

A comma always separates thousands, and a point always starts the decimals. Numbers that suggest
otherwise are refused, in the file and in options: one whose commas aren't between thousands
(`1,5M`), one that starts with 0 and has a comma (`0,500M`), and an amount or a share count that
ends in `.000` (`$1500.000`). That can't catch them all: `1,250M` is still 1.25 billion.

Today's shares are the `team`, `investor` and `nonvoting` lines and the `pool` together. A `pool`
that's more than 90% of them is a mistake in the terms. `pool-target` may be up to 99.99%.

A holder, an agreement or a later round can't be named `Employee pool`, `New investors` or `Total`,
in any mix of capitals and small letters, since those are the report's own lines. A longer name,
such as `Total Ventures`, is fine. Ungranted shares go on the `pool` line. Only that line counts
toward `pool-target`, whatever a holder is called.

Terms go after the colon, so a `$` or a `%` in the name of an agreement or a later round is a
mistake. A holder's name may have either. Other words before the colon are taken as the name, so
`agreement Angel 500k cap: 6M` is an investment of $6M by `Angel 500k cap`.

## Later rounds

    later Series B: $10M at $80M pool-target 12%

That's the amount raised, the pre-money valuation and, optionally, the round's own pool target.
Without one, its pool isn't topped up. Later rounds follow the first in the file's order. Each is
solved like the first, with no agreements, from the holdings that the round before left.

With that line added to examples/small.txt, one of the seven scenarios that kept control becomes a
`+`, which means that control is lost in a later round. The turning points gain a row, which gives
the first round's valuation from which control lasts:

```
  Amount raised                      $2M          $5M
  Angel, $8M ceiling         $10,685,185  $11,018,518
  Team keeps control          $5,222,222   $8,888,889
  Keeps it through Series B   $6,442,191  $11,332,385
```

A later round may also set its own threshold for control, before or after any `pool-target`:

    later Series B: $10M at $80M pool-target 12% control 45%

From that round on, the team needs more than 45% of the votes, until another later round sets its
own. The rounds before it keep the threshold that they had. A lower threshold doesn't give back
control that an earlier round lost. `round` gives each round's threshold under its table, and
`sweep` lists them in its first line.

A scenario is impossible if any of its rounds is. A later round is impossible when its investors'
part and its pool target come to 100% or more. Otherwise a scenario is wiped out if any round leaves
the file's own shares with less than 0.01%, so several mild rounds can add up to a wipeout.

- In `sweep`, `#` means that control is kept throughout, and the tables show holdings and votes
  after the last round. `Share price`, the ceilings' points and `Team keeps control` are about the
  first round alone. A `Keeps it through` row ignores the rounds after its own.
- In `csv`, the outcome, votes, total and holdings are those after the last round, and the outcome
  may be `lost_later`. `price` and "priced by" are the first round's. Each later round has a column
  for its shares, and one for its price.
- `round` prints a table for each round. If the scenario is impossible or wiped out, it prints only
  the first round that makes it so.

## Limits to know about

- With very few shares, rounding can decide control. A founder with 100 shares and twenty agreements
  of $80k, raising $8M at $10M, keeps control with 55.56% of the votes, but with a million shares
  loses it with 46.67%.
- Write two thirds as `66.67%`, since `66.66%` counts a tie at exactly two thirds as control.
- A holder named `price` or `Control` is accepted, but repeats a label of the CSV or of `sweep`.

## The arithmetic

A round has three prices.

    round price    = valuation / (today's shares + early investors' shares + pool top-up)
    discount price = round price × (1 − discount)
    ceiling price  = ceiling / (today's shares + early investors' shares)
                     or, if it's pre-money, ceiling / (today's shares + pool top-up)

So today's holders pay for the early investors' shares and the pool's top-up, and the new investors
aren't diluted by either. Rounding down can let several sets of whole shares agree with their own
prices. The answer is the largest, which is the nearest to the answer in fractions of a share, and
equals it when that one is whole.

32 scenarios run side by side, one in each SIMD lane (src/solver.stet). A lane starts just above its
answer (src/head_start.stet), and reprices everyone's shares until they stop changing
(src/settling.stet). It works in floats, but each division gives the exact whole quotient
(src/rows.stet). Later rounds are simpler, and are solved in integers (src/follower.stet).
src/stakes.stet explains how thousands of agreements are added up at once, and
src/csv_columns.stet lists the CSV's columns.

## Speed

`csv` settles every scenario, on several cores. `sweep` only needs a verdict for most of them, and a
higher valuation or a smaller raise never has a worse one. So its lanes solve the scenarios along
the borders between verdicts (src/sweep.stet), and stop once the verdict is certain
(src/early_stop.stet). Its counts and turning points are those that settling everything would give.
The summary's "Scenarios solved" includes the scenarios whose verdict was certain without settling
them. Every share count that's printed was settled to the share.

These times are for a seed-stage company with twelve agreements, on four shared cores of a Xeon with
AVX-512. Each run takes less than 10 MB of memory. `STET_CORES=1` keeps the program to one core.

| Load | Time |
|-|-|
| `sweep` of 78 million scenarios, with or without five later rounds | 10 ms |
| `sweep` with 500 agreements | 15 ms |
| `csv` of 3 million rows, into /dev/null | 0.4 s |
| The same `csv` with five later rounds | 1 s |

These cases are slow:
- If some ceiling always matters, `sweep` has to settle rounds that are nearly wipeouts. That takes
  about 1 s with 500 agreements, and 5 s with 2,000. A row for control that says "always" is slow
  for the same reason.
- A `sweep` of very many agreements with different ceilings takes about 8 s with 20,000 of them, and
  five minutes with 500,000.
- A `pool-target` of 99.9% or more is slow, and more so with a large pool. With a pool of 90%, a
  `sweep` can take 4 s with 50 agreements, and 45 s with 500.
- A later round that promises nearly everything can be slow to settle. With one of 99.97%, the `csv`
  above can take 6 s.

Round figures that promise exactly 100% take about as long as they do a dollar away.

## What's proved, and what isn't

Stet's compiler proves the claims that are written in the code, for every input. Tests only try
some inputs.

The solver's floats aren't proved. They propose answers, and integer code checks those on every run
(src/auditor.stet and src/lane_holdings.stet). The table below says what's proved of an answer that
passes. If one didn't pass, the program would stop instead of printing it, and that this never
happens is only tested. Nothing is proved about how long a run takes.

"The plain version" below is src/model.stet and src/later_model.stet, which count down from too many
shares in exact arithmetic. A first round's terms are *possible* if some number of new shares, or
parts of shares, would give everyone more than they were promised (src/splits.stet). A round
*settles* if it's possible and isn't a wipeout, which would leave today's shares with less than
0.01%. A scenario's *verdict* is, from best to worst: control kept, lost in a later round, lost in
the first, wiped out or impossible.

**Proved outright**
- No command answers if the pool that was read is more than 90% of today's shares. That any other
  pool is accepted is only tested.
- No holder, agreement or later round has one of the three refused names. That other names are
  accepted is only tested.
- The three prices follow the formulas above.
- An early investor's price is the discount's or the ceiling's, and the other wouldn't have bought
  more shares. Nor would the round's own price.
- At a given price, money buys every whole share that it pays for, and no more.
- Every share has a vote but the pool's and the nonvoting ones. In a scenario that settles, the team
  keeps control after a round exactly when its votes are above that round's threshold, and no
  earlier round lost control. A round's threshold is its own, or else that of the round before.
- In the plain version, a threshold changes no round's share counts. That the printed prices and
  votes don't change either is only tested.
- Terms are found to promise the whole company or more exactly when they aren't possible.
- In the plain version, a higher valuation or a smaller raise never settles at more shares, or has a
  worse verdict, however many rounds follow. Each round's answer is the largest that agrees with its
  own prices.
- Given the first round's outcome, each later round's counts are the plain version's, to the share.
  So are the scenario's verdict, and which round is the first to be impossible or to wipe out.
- A later round that settles leaves the investors before it with the same number of shares, and
  doesn't shrink the pool. Its own investors get every whole share that they pay for, and no more.
  Its pool isn't a whole share short of its target, or topped up beyond it.
- No later round wins back control, even with a lower threshold, or undoes a wipeout. The verdict is
  that control is kept throughout exactly when it's kept after every round.

**Checked on every run, by checks that are proved**

| Output | What passing shows |
|-|-|
| The tables of `round` and `sweep` | The outcome is the plain version's, to the share. The holdings add up to the total, and each investor's is what their money buys. Today's holders keep their shares, and the pool doesn't shrink. Each later round adds its investors' line, and changes no other holding but the pool's. |
| The summary | Each count is what the plain version would give by visiting every scenario. |
| The map | Each verdict is the plain version's. |
| Each point for control | Through the rounds that it covers, the team keeps control at that valuation and all higher ones, and at no lower one. "Always" and "never" hold at every valuation at which those rounds settle. |
| A ceiling's point, for up to 100 agreements | The ceiling is used at that valuation, and not at a dollar less. Other valuations aren't checked, and rounding can reverse it at some that are close by. "Always" is only checked at the lowest valuation that settles, and "never" at $900B. |
| A CSV row's first round, if it has holdings | Its terms are possible. Its holdings add up to its total. At the prices that they give, each early investor has the whole shares and the clause of the better deal, and the new investors and the pool have what they're owed. `all votes` is what its holdings give, and it's `in_control` exactly when the team's votes are above the threshold. |
| A CSV row's first round, if it's impossible or wiped out | The plain version finds the same. |

With later rounds, a CSV row's outcome, `all votes`, total, pool and later investors' shares are
proved to be what the plain version gives, starting from the row's first round.

**Only tested**

Most of these tests use generated companies. They compare the CSV with the checked tables, and the
solver with a second plain version (src/plain.tests), which shares no code with the first or with
the program. These things are tested, and not proved:
- That `csv` always agrees with the other two commands. Several sets of share counts can agree with
  their own prices. The right one is the largest, but the check on a row's first round would pass a
  smaller one, which could turn a narrow loss of control into `in_control`. It would also pass a
  wipeout that's shown as an ordinary round, with holdings.
- That `csv`, and the points for control before the last round, are checked against the terms that
  were read. They use a copy with later rounds left out, and nothing proves that the rest of that
  copy is the same.
- The ceilings' points of a company with more than 100 agreements.
- How much of the company `round` says that impossible terms promise, beyond that it's all of it.
- That each table, price, point, threshold and sentence about control is shown for the right round,
  and each later round's price itself.
- That the CSV has each scenario once and in order, and which scenarios the map and tables show.
- Reading the file and the options, including line endings, signs in names and ambiguous numbers.
- Turning the checked numbers into text: digits, labels, rounded prices and percentages, which
  number goes in which column of the CSV, and its cells for `team votes` and today's holders.
- That round figures take about as long as they do a dollar away.

## Running the checks

    stet prove --thorough
    stet test --thorough --scripts

The first command proves the claims. The second runs the tests in src/, and then the scripts in
test/, which try the built program on large files. Each takes a few minutes at most. The scripts
need `--thorough`, since without it they run far more slowly, and may hit their time limits. Between
edits, `stet test --fix` runs just the tests, in a few seconds.
