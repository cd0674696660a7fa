# Notes

## What must always hold
1. Every printed row and column adds up to its printed total, and the totals add up to the grand
   total. Each subtotal is the sum of its own classes' printed figures, and the Total row counts
   each class once.
2. Every figure, subtotals and totals included, is the multiple of the unit just above or just below
   its true value. A figure that's already on a multiple, including zero, stays put. The grand total
   is on its nearest multiple, and exactly halfway goes away from zero.
3. Every valid table gets a rounding, grouped or not.
4. No other rounding that keeps rules 1 and 2, and so has the same grand total, moves the figures
   less in all. Every printed figure counts alike, whether an entry, a subtotal or a total.
5. Not a cent is lost or misread: an amount is read exactly or refused, and each printed figure,
   less the move that's printed for it, is the true value. Gathering the groups never loses, repeats
   or mislabels a gift.
6. The same table and options give the same answer on every run.
7. A table prints no figures if a class, a group or a fund has the word "total", "totals",
   "subtotal" or "subtotals" in its name, except for a fund whose last word is "Fund". No table is
   refused by its sums.
8. A table prints no figures if its first row could be a class: the first cell has a digit (0 to 9),
   and each other cell is blank or would be accepted as a gift. The column of groups is taken out
   first.
9. `--in-thousands` never changes which way a figure is rounded, and the first table's title always
   says whether its figures are in dollars or in thousands. The moves and the summary are always in
   dollars and cents.
10. A table prints no figures if a quoted cell has a line break, and begins or ends with a comma
    once the spaces and line breaks around its text are ignored.
11. A table prints no figures if a class has the same name as the heading above the classes.
12. Every group's name appears in both tables, and renaming a group changes no figure.
13. Each figure is shown under its own heading, even in a viewer that reorders right-to-left text.

## Other rules
- Among equally close roundings, the choice depends only on the amounts, the unit, the order of the
  rows and columns, and which classes are grouped together.
- A table needs at least one class and one fund, and each row needs a cell for every fund. Blank
  rows are skipped, and spaces around a cell are ignored. Outside a cell's quotes, only plain spaces
  and tabs are allowed.
- Rule 10 covers the headings too, and a line break there is a line feed or a carriage return. If
  the same row isn't valid CSV, as when a quote is never closed, that's reported instead.
- A first row that could be a class is reported before any mistake in the funds' names. But a first
  row of just one cell is told that it needs commas, even if it has a digit.
- Each class and each fund needs a name of its own. Names are compared without their case or any
  invisible characters, and any run of spaces, line breaks or control characters counts as one
  space.
- The heading in `--group-by` and the groups' names are compared in the same way, so a heading or a
  group with only spaces and invisible characters is blank. A group may have the same name as a
  class, but a class may appear only once in the whole table.
- With `--group-by`, each row needs a cell for every heading, and is skipped as blank only if its
  group is blank too. A row that ends before its group or its class is told how many cells it needs.
  Any other row of the wrong length is told how many amounts it needs.
- A missing or repeated column of groups is reported before the first row's other mistakes. In a
  row, the group is checked before the class.
- "Sum", "All classes" and "All funds" are refused as names for totals too, but only as whole names.
  In any name for totals, case, punctuation and invisible characters don't count: a word is a run of
  letters and digits.
- A negative amount is accepted, and is rounded by the same rules.
- An amount that may mean something else is refused: `12,50`, `60.000`, `1.23E+11` or `(40)`.
- An amount or a unit has to fit in 64 bits of cents, which is about 92 quadrillion dollars.
- In dollars, the rounded figures are printed with cents only if the unit isn't a whole number of
  dollars.
- In thousands, they all have the same number of decimal places: the fewest that show every one of
  them exactly. So a table whose rounded figures are all whole thousands has none, whatever the
  unit.
- In both tables, each run of line feeds and carriage returns in a name is printed as one space,
  together with any plain spaces beside it. Any other control character, even a tab, is printed as
  U+FFFD, and a direction mark is left out. So the Arabic mark U+061C doesn't make a name count as
  right-to-left.
- A bad table prints its first mistake, and no figures. A file that isn't UTF-8 is refused as a
  whole, before any other mistake is looked for.
