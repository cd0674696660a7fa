# Notes

## Open questions
- **Can an amount be negative?** The spec doesn't say. A year's refunds can outweigh a class's gifts
  to a fund, so negative amounts are accepted, and are rounded by the same rules.
- **Do totals count for more than entries?** The spec leaves "closer to the truth" to the builder.
  Here every figure counts alike, so even the grand total may go to the farther of its two
  multiples, if that lets the table as a whole move less. That happened in 7% of random tables of 60
  by 8. If one class gave $0 and $200, and another $300 and $200, then in thousands the grand total
  of $700 is printed as 0. The alternative is to put the grand total on its nearest multiple, and
  move the rest more.
- **How hard should it look for totals that were left in the file?** It goes by a list of names, so
  a row named "Total giving" or "Overall" is counted as a class, which doubles the totals. It could
  also refuse a row or column that's the sum of the others, but a valid table can have one of those.
- **What if the row of funds is missing?** The first row is always taken as the funds' names, so the
  first class's gifts become headings, and are left out of the totals. It could refuse a fund whose
  name reads as an amount, but that would refuse funds that go by their account numbers.
- **Should a line break in a name be printed as a space?** A heading that's wrapped in a spreadsheet
  is printed with U+FFFD at the break, like any control character, and the editor has to mend it.

## What must always hold
1. Every printed row and column adds up to its printed total, and the totals add up to the grand
   total.
2. Every figure, totals included, is the multiple of the unit just above or just below its true
   value. A figure that's already on a multiple, including zero, stays put.
3. Every valid table gets a rounding.
4. No other rounding that keeps rules 1 and 2 moves the figures less in all.
5. Not a cent is lost or misread: an amount is read exactly or refused, and each printed figure,
   less the move that's printed for it, is the true value.
6. The same table and unit give the same answer on every run.

## Other rules
- Among equally close roundings, the choice depends only on the amounts, the unit, and the order of
  the rows and columns.
- A table needs at least one class and one fund, and each row needs a cell for every fund. Blank
  rows are skipped, and spaces around a cell are ignored. Outside a cell's quotes, only plain spaces
  and tabs are allowed.
- Each class and each fund needs a name of its own. Names are compared without their case or any
  invisible characters, and any run of spaces, line breaks or control characters counts as one
  space.
- A class or fund with a name such as "Total" or "All funds" is refused, whatever its punctuation,
  so that totals aren't counted as gifts. The list is `names_of_totals` in src/sheet.stet.
- An amount that may mean something else is refused: `12,50`, `60.000`, `1.23E+11` or `(40)`.
- A comma outside quotes always ends a cell. So `1,050` is two gifts, if the row has room for two.
- An amount or a unit has to fit in 64 bits of cents, which is about 92 quadrillion dollars.
- The rounded figures are printed with cents only if the unit isn't a whole number of dollars.
- A control character in a name is printed as U+FFFD, and a direction mark is left out.
- A bad table prints its first mistake, and no figures. A file that isn't UTF-8 is refused as a
  whole, before any other mistake is looked for.
