# Reviews

## 2027-01-06, at 975ff69

One bug, in reading the table. None was found in the rounding, the subtotals or `--in-thousands`.
Each example is at `--unit 1000` unless it says otherwise.

### Bug: a repeated row of funds is counted as gifts, if the funds go by account numbers

Two exports that are joined with `cat`, or one that repeats its headings on each page, look like this:

    Class,4010,4020
    1975,1000,2000
    Class,4010,4020
    1976,1000,2000

**The right answer** is to refuse line 3, as happens when the funds have names such as "Library", or
else to print a grand total of 6,000. The classes gave $6,000, README.md allows account numbers, and
line 3 is an exact copy of the headings, which no owner would want counted as money.

**The program** exits with 0, gives no warning, and prints $8,030 of gifts that nobody made:

    Class   4010   4020   Total
    1975   1,000  2,000   3,000
    Class  4,000  4,000   8,000
    1976   1,000  2,000   3,000
    Total  6,000  8,000  14,000

It does the same if line 3 begins with a byte order mark, as a second export's would, and with
`--group-by Decade` if `Decade,Class,4010,4020` is repeated.

### Gaps for the owner to decide

README.md or NOTES.md allows each of these, so they aren't counted as bugs. Each exits with 0 and
gives no warning. The worst are first, and a slash ends a row.

1. **Totals under some names are counted as gifts,** which doubles the grand total. README.md names
   "Overall" and "Total Annual Fund". So are "All", "GrandTotal", "TotalGifts", "FY26Total", the
   footnoted "Total1" and "Totalᵃ", and a fund named "Total (any fund)". So is a subtotal that goes by
   just its group's name: `1970s,1975,1000` / `1970s,1976,2000` / `1970s,1970s,3000` gives 6,000.
2. **Without the row of funds, the first class can still be lost.** That happens if its name has no
   digit, as in `Friends,5000,12400`, and also if just one of its gifts is unreadable, as in
   `1975,N/A,12400`, `1975,(40),12400` or `1975,3350.255,12400`. Its gifts become the headings.
3. **An unquoted comma splits a gift, if the row is a cell short.** `Class,A,B` / `1975,12,400` is
   read as $12 and $400. A file with tabs or semicolons gets through in the same way if each line
   has one comma: `Class;Library, main` / `1975;1200,50` is read as a gift of $50.
4. **A column of groups that are numbers is counted as gifts, if `--group-by` is forgotten.**
   `Class,Decade,A` / `1975,1970,1000` / `1976,1970,1000` gives 6,000 for $2,000.
5. **`--in-thousands` prints decimals, though its ticket asks for whole numbers.** This is the open
   question in NOTES.md. $12,345.67 is `12.5` at `--unit 500`. At `--unit 1` it's `12.346`, which is
   exact, but easy to misread as 12,346 thousand.

### What was tried

- 3,000 random tables, against a separate checker in Python: grouped or not, in dollars or thousands,
  with ties, losses, and units from one cent to the largest. It checked the labels, order, alignment,
  sums, neighboring multiples, grand total, moves and summary. For 1,524 small ones it also tried
  every other rounding. All were right.
- Renaming the classes and groups of 300 tables with many ties changed no figure.
- About 100 odd files and options: quotes, byte order marks, line endings, UTF-16, wide, invisible and
  control characters, the limits of an amount, and short and long rows.
- The report piped back in, the example file twice over, a link, a folder, and a full or closed
  output were all handled. A file that's cut short in its last amount is accepted, as any CSV reader
  would accept it.
- The times agree with README.md. 1,000 by 1,000 took 3 s, or 8 s if all ties, 5 s in 10 groups and
  42 s in 100. Each of six patterns of 150 classes in 15 groups by 30 funds took about 10 ms.

## 2027-01-06, a second review, at c506436

This one looked where the first didn't. It found one new bug, and the bug above is still there.
Each example is at `--unit 1000`.

### Bug: two ditto marks in the column of groups lose a class without a trace

An editor who types the groups into the file by hand might write `"` for "as above":

    Decade,Class,Library
    1970s,1975,1000
    ",1976,2000
    ",1977,3000
    1980s,1980,4000

**The right answer,** with `--group-by Decade`, is to refuse line 3, as happens for a blank group or
for just one ditto mark. Four classes gave $10,000, and no owner would want one of them dropped.

**The program** exits with 0, gives no warning, and leaves out 1976 and its $2,000. Nothing in
either table looks odd:

    Class  Library  Total
    1975     1,000  1,000
    1977     3,000  3,000
    1980     4,000  4,000
    Total    8,000  8,000

If the groups are last, as in `1976, 2000, "` and then `1977, 3000, "`, it loses 1977.

This should be rare, since a spreadsheet would escape the marks, and the file above is legal CSV
with a cell that spans two lines. It's counted because the loss can't be seen. The same slip among
the classes' names loses gifts too, but prints a garbled name.

### More gaps for the owner to decide

Today's rules allow each of these. Each exits with 0 and gives no warning. The worst are first.

6. **The years are counted as gifts if the classes aren't the first column.** That's so in an export
   with row numbers: `,Class,A,B` / `0,1975,1000,2000` / `1,1976,1000,2000` gives 10,000 for $6,000.
   A column of donor counts is added in too. This widens gap 4.
7. **A second row of headings is counted as gifts, if it holds account numbers.**
   `Class,Library,Arts` / `Account,4010,4020` / `1975,1000,2000` gives 11,000 for $3,000. It's like
   the first review's bug, but no row is repeated.
8. **A group that's misspelled once leaves its subtotal short.** `1970's,1974,9000` /
   `1970s,1975,1000` / `1970s,1976,2000` prints the three classes, and then a "1970s total" of 3,000.
   The misspelling is never printed. Any group of one looks like part of the group below it, so a
   reader may think that a right subtotal doesn't add up.
9. **The wrong heading in `--group-by` drops a fund.** With `--group-by Class`, `Class,A,B` /
   `1975,12400,1000` / `1976,8000,1000` gives 2,000 for $22,400, and A's gifts become the classes'
   names. `--group-by A` gives 2,000 too, and A just vanishes.
10. **Right-to-left names can put figures under the wrong heading,** in a viewer that follows
    Unicode's rules for direction (tried with FriBidi). The bytes are in the right order, but two
    Hebrew funds side by side swap headings, and a Hebrew class's 3,000, 4,000 and 7,000 show as
    7,000, 4,000 and 3,000. Adding a direction mark to the name doesn't help, since it's left out.

### What was tried

- 27,000 small files, most with random damage, against a separate CSV reader in Python: quotes,
  spaces around them, wrapped names, line endings and byte order marks. The two agreed on which to
  refuse (13,741), and on every name and cent of the rest. In 3,000 more, a bad amount among wrapped
  names and blank rows was given its right line.
- Pipes that stall for 35 s on either side, non-blocking pipes, a named pipe, a terminal, other
  locales, and a file replaced as the program starts, 100 times. All gave a right report. A read
  that breaks partway exits with 2 and prints no figures, and a write that does exits with 3.
- Repeated, joined and misspelled options, and 1,000 values of random bytes, mostly not UTF-8. None
  caused a panic. If `--unit` or `--group-by` is given twice, the last one wins.
- A million blank rows, a name of 32,767 characters, and one of 32,000 accents each took under 0.3 s.
- Nine patterns of gifts in twelve shapes and groupings, three runs at a time. 150 classes in 15
  groups by 30 funds took at most 30 ms, and 80 by 500 at most 1.5 s. The slow growth that README.md
  names shows only far beyond a printed table. 20,000 by 5 took 9 s with lifelike gifts, and 77 s
  with gifts that fall evenly from $500 to $300. 80 by 2,000 took 0.2 s and 19 s.
