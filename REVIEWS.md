# Reviews

## 2027-01-06, at 975ff69

One bug, in reading the table. None was found in the rounding, the subtotals or `--in-thousands`.
Each example is at `--unit 1000` unless it says otherwise.

### Bug: a repeated row of funds is counted as gifts, if the funds go by account numbers

Two exports that are joined with `cat`, or one that repeats its headings on each page, look like this:

    Class,4010,4020
    1975,1000,2000
    Class,4010,4020
    1976,1000,2000

**The right answer** is to refuse line 3, as happens when the funds have names such as "Library", or
else to print a grand total of 6,000. The classes gave $6,000, README.md allows account numbers, and
line 3 is an exact copy of the headings, which no owner would want counted as money.

**The program** exits with 0, gives no warning, and prints $8,030 of gifts that nobody made:

    Class   4010   4020   Total
    1975   1,000  2,000   3,000
    Class  4,000  4,000   8,000
    1976   1,000  2,000   3,000
    Total  6,000  8,000  14,000

It does the same if line 3 begins with a byte order mark, as a second export's would, and with
`--group-by Decade` if `Decade,Class,4010,4020` is repeated.

### Gaps for the owner to decide

README.md or NOTES.md allows each of these, so they aren't counted as bugs. Each exits with 0 and
gives no warning. The worst are first, and a slash ends a row.

1. **Totals under some names are counted as gifts,** which doubles the grand total. README.md names
   "Overall" and "Total Annual Fund". So are "All", "GrandTotal", "TotalGifts", "FY26Total", the
   footnoted "Total1" and "Totalᵃ", and a fund named "Total (any fund)". So is a subtotal that goes by
   just its group's name: `1970s,1975,1000` / `1970s,1976,2000` / `1970s,1970s,3000` gives 6,000.
2. **Without the row of funds, the first class can still be lost.** That happens if its name has no
   digit, as in `Friends,5000,12400`, and also if just one of its gifts is unreadable, as in
   `1975,N/A,12400`, `1975,(40),12400` or `1975,3350.255,12400`. Its gifts become the headings.
3. **An unquoted comma splits a gift, if the row is a cell short.** `Class,A,B` / `1975,12,400` is
   read as $12 and $400. A file with tabs or semicolons gets through in the same way if each line
   has one comma: `Class;Library, main` / `1975;1200,50` is read as a gift of $50.
4. **A column of groups that are numbers is counted as gifts, if `--group-by` is forgotten.**
   `Class,Decade,A` / `1975,1970,1000` / `1976,1970,1000` gives 6,000 for $2,000.
5. **`--in-thousands` prints decimals, though its ticket asks for whole numbers.** This is the open
   question in NOTES.md. $12,345.67 is `12.5` at `--unit 500`. At `--unit 1` it's `12.346`, which is
   exact, but easy to misread as 12,346 thousand.

### What was tried

- 3,000 random tables, against a separate checker in Python: grouped or not, in dollars or thousands,
  with ties, losses, and units from one cent to the largest. It checked the labels, order, alignment,
  sums, neighboring multiples, grand total, moves and summary. For 1,524 small ones it also tried
  every other rounding. All were right.
- Renaming the classes and groups of 300 tables with many ties changed no figure.
- About 100 odd files and options: quotes, byte order marks, line endings, UTF-16, wide, invisible and
  control characters, the limits of an amount, and short and long rows.
- The report piped back in, the example file twice over, a link, a folder, and a full or closed
  output were all handled. A file that's cut short in its last amount is accepted, as any CSV reader
  would accept it.
- The times agree with README.md. 1,000 by 1,000 took 3 s, or 8 s if all ties, 5 s in 10 groups and
  42 s in 100. Each of six patterns of 150 classes in 15 groups by 30 funds took about 10 ms.
