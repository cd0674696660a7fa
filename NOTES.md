# Notes

## Open questions
- **Can an amount be negative?** The spec doesn't say. A year's refunds can outweigh a class's gifts
  to a fund, so negative amounts are accepted, and are rounded by the same rules.
- **Do totals count for more than entries?** The spec leaves "closer to the truth" to the builder.
  Here every figure counts alike, so even the grand total may go to the farther of its two
  multiples, if that lets the table as a whole move less.

## What must always hold
1. Every printed row and column adds up to its printed total, and the totals add up to the grand
   total.
2. Every figure, totals included, is the multiple of the unit just above or just below its true
   value. A figure that's already on a multiple, including zero, stays put.
3. Every valid table gets a rounding.
4. No other rounding that keeps rules 1 and 2 moves the figures less in all.
5. Not a cent is lost or misread: an amount is read exactly or refused, and each printed figure,
   less the move that's printed for it, is the true value.
6. The same table and unit give the same answer on every run.
