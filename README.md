# round-gifts

Rounds a table of gifts by class and fund for publication, so that every row, column and total still
adds up, and the grand total is on its nearest multiple. Exactly halfway goes away from zero. Of all
the ways to do that, it picks one that moves the figures least in all. It can also
print subtotals for groups of classes, which are rounded together with the rest, and print the table
in thousands of dollars.

## Running it

Build it with `stet build -o tmp/round-gifts`. Then give it a unit and a CSV file, or pipe the file
in. This is examples/gifts.csv:

    Class,Scholarships,Library,Athletics
    1975,"12,400.00","3,350.25","1,450.00"
    1990,"8,425.50",,"2,000.00"
    2005,"4,380.00",460.75,310.00

And this is `tmp/round-gifts --unit 1000 examples/gifts.csv`:

    Gifts in dollars, rounded to multiples of $1,000

    Class  Scholarships  Library  Athletics   Total
    1975         12,000    3,000      2,000  17,000
    1990          9,000        0      2,000  11,000
    2005          4,000    1,000          0   5,000
    Total        25,000    4,000      4,000  33,000

    How far each figure moved, in dollars (rounded minus exact)

    Class  Scholarships  Library  Athletics    Total
    1975        -400.00  -350.25    +550.00  -200.25
    1990        +574.50     0.00       0.00  +574.50
    2005        -380.00  +539.25    -310.00  -150.75
    Total       -205.50  +189.00    +240.00  +223.50

    The figures moved $4,887.50 in all, and the largest move was $574.50.

The file is in UTF-8. Its first row names the funds, and each later row is a class. Leave out the
totals. An amount is in dollars, as in `1250`, `"1,250.75"` or `-$40`, and a blank cell is no gift.
The unit is any amount from one cent up.

Totals that were left in the file are noticed by name alone. A class or fund is refused if it has
the word "total", "totals", "subtotal" or "subtotals" in its name, unless it's a fund whose last
word is "Fund", such as "Total Wellness Fund". So a row named "Overall", or a column named
"Total Annual Fund", is still counted as gifts.

If the first cell has a digit in it, and the rest of the first row is amounts or blanks, the table
is refused for having no row of funds. So funds may go by their account numbers, as in
`Class,4010,4020`, after a first cell with no digit. If the row of funds is missing and the first
class has no digit, such as "Friends", that isn't noticed, and its gifts become the headings.

A class is refused if it has the same name as the heading above the classes, without regard to case
or spacing. That catches the second row of headings when two exports are joined.

A ditto mark (`"`) doesn't mean "as above", and two of them would turn the rows between into one
cell. So a quoted cell is refused if it has a line break, and begins or ends with a comma, apart
from any spaces and line breaks. Other wrapped names are accepted, even with commas inside.

Any other column or row of numbers, such as years, donor counts or account numbers, is counted as
gifts, so leave it out. A comma outside quotes always ends a cell, so an unquoted `12,400` is two
cells, and is read as $12 and $400 if the row has room for both.

It exits with 1 for a mistake in the table, 2 for a bad option or a file that can't be read, and 3
if the output can't be written. If its output's reader goes away, as `head` does, it exits with 141.

A table of 100 classes by 100 funds takes 10 to 20 ms, and one of 1,000 by 1,000 about 4 seconds.
The time can grow with the square of the number of gifts: a column of 12,000 small gifts takes about
2 seconds, and a large table that's made to be hard can take far longer than others of its size.

## Subtotals

`--group-by HEADING` names the column that holds each class's group. This is examples/decades.csv:

    Decade,Class,Scholarships,Library
    1970s,1975,12990,12670
    1980s,1980,3000,1950
    1970s,1976,3910,2020

With `--unit 1000 --group-by Decade`, its first table is:

    Class         Scholarships  Library   Total
    1975                13,000   13,000  26,000
    1976                 4,000    2,000   6,000
    1970s total         17,000   15,000  32,000
    1980 (1980s)         3,000    2,000   5,000
    Total               20,000   17,000  37,000

The column may be anywhere, and isn't printed. With it taken out, the rest is read and checked as
above. Groups come in the order in which they first appear, and each one's classes are gathered in
the file's order. Its subtotal follows them, under the group's name as first spelled, unless it has
just one class. The table of moves has the same rows, and the summary counts the subtotals too.

A class that's alone in its group has the group's name after its own, in parentheses, so a
misspelled group shows up as `1974 (1970's)`. If the two names compare as the same, as with a class
"Friends" in a group "FRIENDS", just the class's is printed.

The heading and the groups' names are compared without their case or spacing. Just one column has to
have the heading, and every class needs a group, so a blank doesn't mean "as above". A group is
refused if its name would be refused as a class's for being a total. A blank HEADING is a bad
option.

A table of 150 classes in 15 groups by 30 funds takes about 10 ms. Many groups make a large table
slower: one of 1,000 by 1,000 takes about 7 seconds in 10 groups, and 45 in 100.

## In thousands

`--in-thousands` prints the first table's entries, subtotals and totals in thousands of dollars, and
its title says so. This is how `--unit 1000 --in-thousands examples/gifts.csv` begins:

    Gifts in thousands of dollars, rounded to multiples of $1,000

    Class  Scholarships  Library  Athletics  Total
    1975             12        3          2     17
    1990              9        0          2     11
    2005              4        1          0      5
    Total            25        4          4     33

The file's amounts and `--unit` are still in dollars, and the figures are rounded just as they are
without the option. The table of moves and the summary stay in dollars and cents.

With a unit that's a multiple of $1,000, every figure is a whole number. A unit such as 500 can give
a figure that isn't. It's never cut or rounded again, so 12,500 is printed as `12.5`, and the rest
of that table gets as many decimal places.

## Right-to-left names

Some viewers reorder Hebrew, Arabic and other right-to-left text, along with what's beside it. To
keep each figure under its own heading, both tables have an invisible left-to-right mark (U+200E)
just before and just after each whole heading or label that's printed with a character in
U+0590–08FF, FB1D–FDFF, FE70–FEFC, 10800–10FFF or 1E800–1EFFF. The marks take no width, and the
padding goes outside them. The file's own direction marks are left out.

## How it works

Each figure starts on its nearest multiple, and the grand total stays there. While a row, a column
or a subtotal doesn't add up, the program finds the cheapest chain of other figures to round the
other way, which is a minimum-cost flow. The rules are at the top of src/rounding.stet, the network
is in src/lines.stet, the method is in src/balance.stet, and the lemmas are in src/proofs/.

## What's proved

These hold for every table and every unit, with groups or without, in dollars or in thousands.

They cover the work from the file's cells to the report's cells. The first and last steps are only
tested: dropping the spaces around quoted cells, and turning the report into lines of aligned text,
with its direction marks. So is the handling of names: finding their words, telling whether two are
the same, and putting a wrapped one on one line.

**Reading**
- An amount is read as exactly the cents that it spells. It's refused if, and only if, it's
  malformed, has more than two decimal places, or doesn't fit in 64 bits of cents. `cents_in` in
  src/money.stet defines the spellings.
- A table that's accepted has the file's own names and gifts, each in its place. Only blank rows are
  left out, and a blank cell is zero. A class's group is its own cell under the given heading.
- A table is refused if its first cell has a digit, and the rest of that row is amounts or blanks.
  The column of groups doesn't count.
- It's also refused if a class, a group or a fund has the word "total", "totals", "subtotal" or
  "subtotals" in its name, unless it's a fund whose last word is "Fund".
- So is a table with a cell that has a line break, and a comma at either end of its text.
- So is a table with a class that has the same name as the heading above the classes.

**Grouping**
- Each group of two or more classes has one subtotal, which counts all of its classes and no others.
  A class that's alone has none.
- Each class and each subtotal has just one row. Groups are in the order of their first classes,
  each with its classes in the file's order and then its subtotal, and the Total row is last.
- Without `--group-by`, there are no subtotals, and the classes stay in the file's order.

**Rounding**
- The exact subtotals and totals are the sums of those gifts.
- Each rounded row adds up across, including the subtotals and the Total row. Each subtotal is the
  sum of its own classes' rounded figures, and the Total row is the sum of every class's, once each.
- Every figure, subtotals and totals included, lands on the multiple just above or just below its
  true value. One that's on a multiple stays put, and a positive one never becomes negative.
- The grand total is on its nearest multiple, and exactly halfway goes away from zero.
- No other table that keeps those rules moves the figures less in all, counting entries, subtotals
  and totals alike.
- The figures depend only on the amounts, their order, the unit and the groups, so renaming a class
  or a fund changes no figure. Nor does renaming a group, so long as the same classes are together.

**Reporting**
- Each move is the rounded figure less the true one. The summary gives the sum of the moves' sizes,
  and the largest of them.
- Each cell of the two tables shows its figure or its move to the cent, beside the right class or
  subtotal and under the right fund. A subtotal is labeled with its own group's name, as first
  spelled, and a class that's alone in its group with both their names, unless they're the same. So
  every group's name is in both tables.
- `--in-thousands` changes no rounded figure, no move and nothing in the summary. A cell of the
  first table, read as thousands, is exactly the figure that it would show in dollars. If the unit
  is a multiple of $1,000, it's a whole number.
- The first table's title says "thousands of dollars" just when its cells are in thousands, and
  otherwise "dollars". It gives the unit in dollars.
- Apart from `--help`, the command exits with 0 just when it has printed that report and nothing
  else. The same table and options always print the same report.
- A table that's refused prints nothing on standard output. Once a table is accepted, only a failed
  write can stop its report.

**Finishing**
- Reading the table's text, rounding it and laying out the report always finish, and never overflow
  or panic. So every table that's accepted gets a rounding.

The proofs take as given the claims of Stet's own libraries (std, csv and unicode), which are proved
separately, and that memory and time don't run out. They assume nothing about this program's code.

## What's only tested

- That a valid table is accepted, and which mistake is reported.
- The first and last steps, and the handling of names, as the section above says.
- That a name is refused if it's missing, repeated, or another name for totals, such as "Sum", and
  that a table is refused if it has the `--group-by` heading twice.
- How a figure is styled: in dollars, that it has commas and when it has cents, and in thousands,
  how many decimal places it has if the unit isn't a multiple of $1,000. Its value is proved.
- How long it takes, for tables from one column to one row, and from one group to many.
- Which of several equally close roundings is chosen. The tests record the choice for some tables.
- Parsing the options, opening the file, the messages, and which exit code a failure gets.

The tests also follow drawn tables from their CSV to the printed report. They compare the rounding
with trying every possibility on small tables, and with a library's flow solver on larger ones that
have no groups. They check where the direction marks go, but not how a viewer then shows the line.
