# Notes

## What must always hold
1. Every printed row and column adds up to its printed total, and the totals add up to the grand
   total. Each subtotal is the sum of its own classes' printed figures, and the Total row counts
   each class once.
2. Every figure, subtotals and totals included, is the multiple of the unit just above or just below
   its true value. A figure that's already on a multiple, including zero, stays put. The grand total
   is on its nearest multiple, and exactly halfway goes away from zero.
3. Every valid table gets a rounding, grouped or not.
4. No other rounding that keeps rules 1 and 2, and so has the same grand total, moves the figures
   less in all. Every printed figure counts alike, whether an entry, a subtotal or a total.
5. Not a cent is lost or misread: an amount is read exactly or refused, and each printed figure,
   less the move that's printed for it, is the true value. Gathering the groups never loses, repeats
   or mislabels a gift.
6. The same table and options give the same answer on every run. Among equally close roundings, the
   choice depends only on the amounts, the unit, the order of the rows and columns, and which
   classes are grouped together.
7. A table prints no figures if a class, a group or a fund has the word "total", "totals",
   "subtotal" or "subtotals" in its name, except for a fund whose last word is "Fund". No table is
   refused by its sums.
8. A table prints no figures if its first row could be a class: the first cell has a digit (0 to 9),
   and each other cell is blank or would be accepted as a gift. The column of groups is taken out
   first.
9. `--in-thousands` never changes which way a figure is rounded, and the first table's title always
   says whether its figures are in dollars or in thousands. The moves and the summary are always in
   dollars and cents.
10. A table prints no figures if a quoted cell, even a heading, has a line feed or a carriage
    return, and begins or ends with a comma once the spaces and line breaks around its text are
    ignored.
11. A table prints no figures if a class has the same name as the heading above the classes.
12. Every group's name appears in both tables, and renaming a group changes no figure.
13. Each figure is shown under its own heading, even in a viewer that reorders right-to-left text.

## Other rules

### Reading
- A table needs at least one class and one fund. Spaces around a cell are ignored, and a row is
  skipped if every cell is blank, including its group. Outside a cell's quotes, only plain spaces
  and tabs are allowed.
- With `--group-by`, exactly one column has to have the heading, and a blank one is a bad option.
  Once that column is taken out, the rest of the table is read and checked like any other.
- Each row needs a cell for every heading. A row that ends before its group or its class is told how
  many cells it needs. Any other row of the wrong length is told how many amounts it needs.
- An amount that may mean something else is refused: `12,50`, `60.000`, `1.23E+11` or `(40)`.
- An amount or a unit has to fit in 64 bits of cents, which is about 92 quadrillion dollars.
- A bad table is told only its first mistake. A file that isn't UTF-8 is refused as a whole. Any
  other is checked a row at a time, from the top, in this order:
  - Every row has to be valid CSV, with its quotes closed, and then has to keep rule 10.
  - The first row is then checked for a missing or repeated column of groups, for having no funds
    (it's told that it needs commas), for rule 8, and last for mistakes in the funds' names.
  - A later row is then checked for mistakes in its group, for mistakes in its class's name, for
    rule 11, and last for mistakes in its amounts.

### Names
- The names of classes, funds and groups, and the heading in `--group-by`, are all compared without
  their case or any invisible characters, and any run of spaces, line breaks or control characters
  counts as one space. A name that has nothing else in it is blank.
- Each class and each fund needs a name of its own. A class may appear only once in the whole table,
  whatever its group, but a group may have the same name as a class.
- "Sum", "All classes" and "All funds" are refused as names for totals too, but only as whole names.
  In any name for totals, punctuation doesn't count either: a word is a run of letters and digits.

### Printing
- In dollars, the rounded figures are printed with cents only if the unit isn't a whole number of
  dollars.
- In thousands, they have the fewest decimal places that show every one of them exactly. So a table
  whose rounded figures are all whole thousands has none, whatever the unit.
- In both tables, each run of line feeds and carriage returns in a name is printed as one space,
  together with any plain spaces beside it. Any other control character, even a tab, is printed as
  U+FFFD, and a direction mark is left out.
- For rule 13, both tables have a left-to-right mark (U+200E) just before and just after each whole
  heading or label that's printed with a character in U+0590–08FF, FB1D–FDFF, FE70–FEFC, 10800–10FFF
  or 1E800–1EFFF. The Arabic mark U+061C is left out first, so it doesn't count. The marks take no
  width, and the padding goes outside them.
