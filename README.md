# round-gifts

round-gifts is for the editor of a college's annual report, which prints a table of gifts by class
and fund. If each figure is rounded by itself, the totals no longer add up. This command rounds the
whole table together, so that they do.

Every figure lands on the multiple just above or just below its true value, and the grand total on
its nearest. Of all the ways to do that, the command picks one that moves the figures least in all.

## Running it

Save the exact gifts as a CSV file in UTF-8. The first row names the funds, and each later row is a
class. Leave out the totals. An amount is in dollars, as in `1250`, `"1,250.75"` or `-$40`, and a
blank cell is no gift. This is examples/gifts.csv:

    Class,Scholarships,Library,Athletics
    1975,"12,400.00","3,350.25","1,450.00"
    1990,"8,425.50",,"2,000.00"
    2005,"4,380.00",460.75,310.00

Build the command, and round that table to multiples of $1,000:

    stet build -o tmp/round-gifts
    tmp/round-gifts --unit 1000 examples/gifts.csv

It prints the table to publish, and then how far each figure moved:

    Gifts in dollars, rounded to multiples of $1,000

    Class  Scholarships  Library  Athletics   Total
    1975         12,000    3,000      2,000  17,000
    1990          9,000        0      2,000  11,000
    2005          4,000    1,000          0   5,000
    Total        25,000    4,000      4,000  33,000

    How far each figure moved, in dollars (rounded minus exact)

    Class  Scholarships  Library  Athletics    Total
    1975        -400.00  -350.25    +550.00  -200.25
    1990        +574.50     0.00       0.00  +574.50
    2005        -380.00  +539.25    -310.00  -150.75
    Total       -205.50  +189.00    +240.00  +223.50

    The figures moved $4,887.50 in all, and the largest move was $574.50.

With no file, or with `-`, it reads standard input. It exits with 1 for a mistake in the table, 2
for a bad option or a file that can't be read, and 3 if the output can't be written. If its output's
reader goes away, as `head` does, it exits with 141.

## Options

`--unit DOLLARS`, or `-u`, is required. The figures are rounded to multiples of it, and it can be
any amount from one cent up. `--help` lists the options.

### Subtotals

`--group-by HEADING` adds subtotals, which are rounded together with the rest. It names the column
that holds each class's group, which may be anywhere. This is examples/decades.csv:

    Decade,Class,Scholarships,Library
    1970s,1975,12990,12670
    1980s,1980,3000,1950
    1970s,1976,3910,2020

The first table from `tmp/round-gifts --unit 1000 --group-by Decade examples/decades.csv` is:

    Class         Scholarships  Library   Total
    1975                13,000   13,000  26,000
    1976                 4,000    2,000   6,000
    1970s total         17,000   15,000  32,000
    1980 (1980s)         3,000    2,000   5,000
    Total               20,000   17,000  37,000

Groups come in the order in which they first appear, and each one's classes keep the file's order.
A subtotal goes by its group's name as first spelled. A class that's alone in its group has no
subtotal, and shows the group's name after its own, unless the two are the same. So a misspelled
group shows up as `1974 (1970's)`. The table of moves has the same rows.

### In thousands

`--in-thousands` prints the first table in thousands of dollars, and changes nothing about the
rounding. The file, the unit, the moves and the summary are still in dollars. The report from
`tmp/round-gifts --unit 1000 --in-thousands examples/gifts.csv` begins:

    Gifts in thousands of dollars, rounded to multiples of $1,000

    Class  Scholarships  Library  Athletics  Total
    1975             12        3          2     17
    1990              9        0          2     11
    2005              4        1          0      5
    Total            25        4          4     33

A figure is never rounded again. So with a unit of 500, 12,500 is printed as `12.5`, and the rest of
that table gets as many decimal places.

## Limits on reading

The command refuses the mistakes that it can recognize. Others get through with no warning, so check
the grand total against your own.

- **Totals are noticed by name alone.** A class, group or fund is refused if its name has the word
  "total", "totals", "subtotal" or "subtotals", unless it's a fund whose last word is "Fund". So a
  row named "Overall", or a column named "Total Annual Fund", is counted as gifts.
- **Other numbers are counted as gifts too,** so leave out any extra row or column of years, donor
  counts or account numbers.
- **A missing row of funds isn't always noticed.** A table is refused if its first cell has a digit,
  and the rest of that row is amounts or blanks. So funds may go by their account numbers, as in
  `Class,4010,4020`. But if the first row is a class named "Friends", its gifts become the headings.
- **A class can't have the name of the heading above it.** That catches the second row of headings
  when two exports are joined.
- **A comma outside quotes always ends a cell.** An unquoted `12,400` is read as $12 and $400 if the
  row has room for both.
- **Nothing means "as above".** With `--group-by`, every class needs its group written out. Two
  ditto marks (`"`) would turn the rows between into one cell, so a quoted cell is refused if it has
  a line break, and its text begins or ends with a comma. Other wrapped names are accepted. Rows of
  nothing but ditto marks aren't always refused: they may be skipped, or read as a class named ",".
- **Stray quotes can hide a class.** Two that touch text, as in `"1970s` and a later `1970s"`, still
  make the rows between into one cell, so the gifts inside it aren't counted.

## How it works

Each figure starts on its nearest multiple, and the grand total stays there. While a row, a column
or a subtotal doesn't add up, the program finds the cheapest chain of other figures to round the
other way, which is a minimum-cost flow. The rules are at the top of src/rounding.stet, the network
is in src/lines.stet, the method is in src/balance.stet, and the lemmas are in src/proofs/. NOTES.md
has the finer rules on reading, names and printing.

A table of 150 classes by 30 funds takes about 10 ms. One of 1,000 by 1,000 takes about 4 seconds,
or 7 in 10 groups and 45 in 100. The time can grow with the square of the number of gifts, so a
column of 12,000 small gifts takes about 2 seconds, and a table that's made to be hard far longer.

## What's proved

`stet prove` shows that these hold for every table and every unit, with any of the options. They
cover the work from the file's cells to the report's cells.

**Reading**
- An amount is read as exactly the cents that it spells. It's refused if, and only if, it's
  malformed, has more than two decimal places, or doesn't fit in 64 bits of cents.
- A table that's accepted has the names, groups and gifts that are in the file's cells, each in its
  place. Only blank rows are left out, and a blank cell is zero.
- Four of the refusals under "Limits on reading" always happen: for one of the four words for a
  total, for a first row that could be a class, for a class that has its heading's name, and for a
  cell with a line break and a comma at either end.

**Rounding**
- Each rounded row adds up across. Each subtotal is the sum of its own classes' rounded figures, and
  the Total row is the sum of every class's, once each.
- Every figure, subtotals and totals included, lands on the multiple just above or just below its
  true value. One that's on a multiple stays put, and a positive one never becomes negative.
- The grand total is on its nearest multiple, and exactly halfway goes away from zero.
- No other table that keeps those rules moves the figures less in all, counting entries, subtotals
  and totals alike.
- Renaming a class or a fund changes no figure. Nor does renaming a group, so long as the same
  classes are together.

**Reporting**
- Each class has one row, and so does the subtotal of each group of two or more. They're ordered and
  labeled as "Subtotals" says, so every group's name is in both tables. Without `--group-by`, there
  are no subtotals, and the classes keep the file's order.
- Each cell shows its figure or its move to the cent, beside the right label and under the right
  fund. A move is the rounded figure less the true one. The summary gives the sum of the moves'
  sizes, and the largest of them.
- `--in-thousands` changes no figure's value, no move and nothing in the summary. If the unit is a
  multiple of $1,000, every figure in thousands is a whole number. The first table's title always
  says whether it's in dollars or thousands, and gives the unit in dollars.
- Apart from `--help`, the command exits with 0 just when it has printed that report and nothing
  else. The same table and options always print the same report, and a refused table prints none.
- Reading the table's text, rounding it and laying out the report always finish, and never overflow
  or panic. Once a table is accepted, only a failed write can stop its report.

The proofs take as given the claims of Stet's own libraries, which are proved separately, and that
memory and time don't run out.

## What's only tested

`stet test --scripts` tries these, which no proof covers:

- A valid table is accepted, and a bad one is told its first mistake. That includes the refusals
  that aren't listed as proved, as for a name that's missing or repeated, or is "Sum".
- The spaces around a quoted cell are dropped. Names are split into words, compared and put on one
  line as NOTES.md says.
- The report's cells become lines of aligned text. The figures have commas, and the number of
  decimal places that NOTES.md gives.
- Hebrew, Arabic and other right-to-left names get invisible marks around them, to keep each figure
  under its own heading. The tests check where the marks go, but not how a viewer shows the line.
- Among equally close roundings, the same one is chosen as in earlier versions, for some tables.
- Large tables are rounded in good time, from one column to one row, and from one group to many.
- The options are parsed, the file is opened, and each failure gets its message and exit code.

The tests also follow drawn tables from their CSV to the printed report. They compare the rounding
with trying every possibility on small tables, and with a library's flow solver on larger ones that
have no groups.
