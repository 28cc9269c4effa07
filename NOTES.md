# Notes

## Open questions
None.

## Rules that must always hold
These apply to every round of a scenario.
1. Holdings are whole shares, and they add up exactly to the total.
2. Each early investor gets the better of the discount and the ceiling.
3. Nobody gets a share that they didn't pay for, or is short of a whole share that they did.
4. Terms that promise exactly the whole company, or more, are reported as impossible, and no others
   are.
5. All three commands agree on every scenario, and give a plain version's counts, to the share.
6. The team is said to be in control after a round only if its votes are above the threshold in that
   round and in every one before it, so not even a lower threshold wins control back. A round's
   threshold is its own, or else the one that the round before had. The first has the file's. A
   threshold changes no share count, price or number of votes.
7. Where a ceiling is said to start to matter, it does, and at one dollar less it doesn't.
8. A higher valuation or a smaller raise never settles at more shares, or has a worse verdict. The
   summary, the turning points and the checks rely on this, so a new kind of clause has to keep it.
9. Each later round starts from exactly the holdings that the one before left. It changes none but
   the pool's. No round shrinks the pool, even if it's already above its target.
10. No command gives an answer for a file whose pool is more than 90% of today's shares. With the
    wipeout, this bounds the time that a round takes to settle. A round may leave a larger pool.
11. The pool, the new investors and the total never share their name with a holder, an agreement or
    a later round.
12. Which of the line endings a file uses changes no answer, and no mistake's line number.

## Other rules
Shares and prices
- Every holding rounds down, so the pool may end a part of a share short of its target.
- Prices are exact fractions, and are rounded only for printing. Each percentage is rounded by
  itself, so a column may not add up to 100.00%. Control is decided on the votes, and not on the
  rounded figure.
- When the ceiling and the discount give the same price, the discount is named as the one used.

Reports
- Once control is lost, `round` says "The team loses control" under each later table too. If the
  team's votes are above that round's threshold, a second line says that control was lost earlier.
- Turning points are searched for from $1 to $900B, and not only in the file's range of valuations.
- A later round that's impossible makes every scenario impossible. The ceilings' points, and the
  points for control before that round, are still shown.
- A `Keeps it through` row that says "always" can stand below a row that has a valuation, if the
  later round wipes out every scenario that loses control.
- A ceiling's point follows the whole shares, so that it agrees with the tables. Rounding can make a
  ceiling and a discount trade places more than once, over a band of valuations that's a few shares'
  worth wide, and the point that's shown is one of those changes. With 1,000 shares, one ceiling was
  used from $5,057,331, but not from $5,057,774 to $5,057,793. If the band includes the lowest
  valuation that settles, or $900B, "always" or "never" may be shown instead.

The file
- A range includes both of its ends, even if the last step is a short one.
- No two holders, agreements or later rounds may have the same name, and a name can't contain `#` or
  `:`. An agreement's name can't end in the word `ceiling` or `pre-money-ceiling`.
- The three refused names are matched letter for letter, apart from capitals, and a tab counts as a
  space. One with a doubled or no-break space, or an invisible character, is another name.
- A setting or a clause that's given twice is refused with a message that says so. For a later
  round's second `pool-target`, the message shows the forms of a `later` line instead.
