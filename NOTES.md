# Notes

## Open questions
None.

## Rules that must always hold
These apply to every round of a scenario.
1. Holdings are whole shares, and they add up exactly to the total.
2. Each early investor gets the better of the discount and the ceiling.
3. Nobody gets a share that they didn't pay for, or is short of a whole share that they did.
4. Terms that promise the whole company or more are reported as impossible, and no others are.
5. The fast solver gives the same share counts as a plain version, to the share.
6. The team is said to be in control only when its votes are above that round's threshold. That's
   the one that the round sets, or else the one that the round before had. The first has the file's.
7. Where a ceiling is said to start to matter, it does, and at one dollar less it doesn't.
8. A higher valuation or a smaller raise never settles at more shares, or has a worse verdict. The
   summary, the turning points and the checks rely on this, so a new kind of clause has to keep it.
9. No command gives an answer for a file whose pool is more than 90% of today's shares. With the
   wipeout, this bounds the time that a round takes to settle. A round may leave a larger pool.
10. The pool, the new investors and the total never share their name with a holder, an agreement or
    a later round.
11. Each later round starts from exactly the holdings that the one before left. It changes none but
    the pool's, never shrinks that, and never wins back control, even with a lower threshold.
12. All three commands agree on every scenario, and say that control is kept throughout only if it's
    kept after every round.
13. A threshold changes no share count, price or number of votes.
14. Which of the line endings a file uses changes no answer, and no mistake's line number.

## Other rules
- A ceiling is a valuation cap, and not dollars for a share. By default it's spread over today's
  shares plus all the early investors' (a post-money cap). An agreement can choose today's shares
  plus the pool's top-up instead (a pre-money cap).
- Today's holders pay for the early investors' shares and the pool's top-up. Both count in the
  pre-money shares that set the round's price, so the new investors aren't diluted by them.
- Control is more than half of the votes, unless the founder sets another threshold. Each share has
  one vote, apart from the pool's and those marked as nonvoting. Board seats and vetoes aren't
  modeled.
- Promising exactly the whole company is impossible, since today's shares still exist, and no number
  of new ones makes them 0%.
- A round that would leave today's shares, counting today's pool, with less than 0.01% is reported
  as "wiped out", with no table. It isn't called impossible. Today's shares are the file's, in a
  later round too, so several mild rounds can add up to a wipeout.
- A later round that's impossible makes every scenario impossible. The ceilings' points, and the
  points for control before that round, are still shown.
- In a `Keeps it through` row, "always" means at every valuation at which the rounds up to that one
  all settle. So it can stand below a row that has a valuation, if the later round wipes out every
  scenario that loses control.
- Once control is lost, `round` says "The team loses control" under each later table too. If the
  team's votes are above that round's threshold, a second line says that control was lost earlier.
- `sweep` needn't settle a scenario whose verdict is already certain, from bounds or from its
  neighbors (rule 8). The summary's "Scenarios solved" includes those. Every share count that's
  printed was settled to the share.
- Every holding rounds down, so the pool may end a part of a share short of its target. Prices are
  exact fractions, and are rounded only for printing.
- Rounding can let several sets of share counts agree with one another. The answer is the largest,
  which is the nearest to the answer in fractions of a share, and equals it when that one is whole.
- A pool that's already above its target is left as it is.
- When the ceiling and the discount give the same price, the discount is named as the one used.
- Turning points are searched for from $1 to $900B, and not only in the file's range of valuations.
- A ceiling's point follows the whole shares, so that it agrees with the tables. Rounding can make a
  ceiling and a discount trade places more than once, over a band of valuations that's a few shares'
  worth wide, and the point that's shown is one of those changes. With 1,000 shares, one ceiling was
  used from $5,057,331, but not from $5,057,774 to $5,057,793. If the band includes the lowest
  valuation that settles, or $900B, "always" or "never" may be shown instead.
- A range includes both of its ends, even if the last step is a short one.
- Each percentage is rounded by itself, so a column may not add up to 100.00%. Control is decided on
  the votes, and not on the rounded figure.
- No two holders, agreements or later rounds may have the same name, and a name can't contain `#` or
  `:`. An agreement's name can't end in the word `ceiling` or `pre-money-ceiling`.
- The three refused names are matched letter for letter, apart from capitals, and a tab counts as a
  space. One with a doubled or no-break space, or an invisible character, is another name.
