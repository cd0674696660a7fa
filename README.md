# round-gifts

Rounds a table of gifts by class and fund for publication, so that every row, column and total still
adds up, and the grand total is on its nearest multiple. Exactly halfway goes away from zero. Of all
the ways to do that, it picks one that moves the figures least in all.

## Running it

Build it with `stet build -o tmp/round-gifts`. Then give it a unit and a CSV file, or pipe the file
in. This is examples/gifts.csv:

    Class,Scholarships,Library,Athletics
    1975,"12,400.00","3,350.25","1,450.00"
    1990,"8,425.50",,"2,000.00"
    2005,"4,380.00",460.75,310.00

And this is `tmp/round-gifts --unit 1000 examples/gifts.csv`:

    Gifts in dollars, rounded to multiples of $1,000

    Class  Scholarships  Library  Athletics   Total
    1975         12,000    3,000      2,000  17,000
    1990          9,000        0      2,000  11,000
    2005          4,000    1,000          0   5,000
    Total        25,000    4,000      4,000  33,000

    How far each figure moved, in dollars (rounded minus exact)

    Class  Scholarships  Library  Athletics    Total
    1975        -400.00  -350.25    +550.00  -200.25
    1990        +574.50     0.00       0.00  +574.50
    2005        -380.00  +539.25    -310.00  -150.75
    Total       -205.50  +189.00    +240.00  +223.50

    The figures moved $4,887.50 in all, and the largest move was $574.50.

The file is in UTF-8. Its first row names the funds, and each later row is a class. Leave out the
totals. An amount is in dollars, as in `1250`, `"1,250.75"` or `-$40`, and a blank cell is no gift.
The unit is any amount from one cent up.

Totals that were left in the file are noticed by name alone. A class or fund is refused if it has
the word "total", "totals", "subtotal" or "subtotals" in its name, unless it's a fund whose last
word is "Fund", such as "Total Wellness Fund". So a row named "Overall", or a column named
"Total Annual Fund", is still counted as gifts.

If the first cell has a digit in it, and the rest of the first row is amounts or blanks, the table
is refused for having no row of funds. So funds may go by their account numbers, as in
`Class,4010,4020`, after a first cell with no digit. If the row of funds is missing and the first
class has no digit, such as "Friends", that isn't noticed, and its gifts become the headings.

It exits with 1 for a mistake in the table, 2 for a bad option or a file that can't be read, and 3
if the output can't be written. If its output's reader goes away, as `head` does, it exits with 141.

A table of 100 classes by 100 funds takes 10 to 20 ms, and one of 1,000 by 1,000 about 8 seconds.
The time can grow with the square of the number of gifts: a column of 12,000 small gifts takes about
2 seconds, and a table of 100 by 1,000 that was made to be hard took 12.

## How it works

Each figure starts on its nearest multiple, and the grand total stays there. While a row or column
doesn't add up, the program finds the cheapest chain of other figures to round the other way, which
is a minimum-cost flow. The rules are at the top of src/rounding.stet, the method is in
src/balance.stet, and the lemmas are in src/proofs/.

## What's proved

These hold for every table and every unit.

**Reading**
- An amount is read as exactly the cents that it spells. It's refused if, and only if, it's
  malformed, has more than two decimal places, or doesn't fit in 64 bits of cents. `cents_in` in
  src/money.stet defines the spellings.
- A table that's accepted has the file's own names and gifts, each in its place. Only blank rows are
  left out, and a blank cell is zero.
- A table is refused if its first cell has a digit, and the rest of that row is amounts or blanks.
- It's also refused if one of the four words for totals is among the words of a class's name, or of
  a fund's whose last word isn't "Fund". Finding the words in a name is only tested.

**Rounding**
- The exact totals are the sums of those gifts.
- Each rounded row and column adds up to its rounded total, and both sets of totals add up to the
  grand total.
- Every figure, totals included, lands on the multiple just above or just below its true value. One
  that's on a multiple stays put, and a gift never becomes a loss.
- The grand total is on its nearest multiple, and exactly halfway goes away from zero.
- No other table that keeps those rules moves the figures less in all, counting entries and totals
  alike.
- The figures depend only on the amounts, their order and the unit, so the names play no part.

**Reporting**
- Each move is the rounded figure less the true one. The summary gives the sum of the moves' sizes,
  and the largest of them.
- Each cell of the two tables spells its figure or its move to the cent, and is in the row and the
  column of its own class and fund. Putting a wrapped name on one line is only tested.
- Given its options, the command exits with 0 just when it has printed that report and nothing else,
  so the same table and unit print the same report. Nothing goes to standard output unless the table
  was accepted, and after that only a failed write can stop the report.

**Finishing**
- Reading the table's text, rounding it and laying out the report always finish, and never overflow
  or panic. So every table that's accepted gets a rounding.

The proofs take as given the claims of Stet's own libraries (std, csv and unicode), which are proved
separately, and that memory and time don't run out. They assume nothing about this program's code.

## What's only tested

- That a valid table is accepted, and which mistake is reported.
- Finding the words in a name, past its case, punctuation and invisible characters. That a name is
  refused if it's missing, repeated, or another name for totals, such as "Sum".
- Dropping the spaces around a quoted cell. The proof of reading starts from the text after that.
- Putting a wrapped name on one line. A name with no line break is proved to be left as it is.
- Turning the report's titles, cells and summary into lines of aligned text, in `Report.text`.
- How a figure is styled: that it has commas, and when it has cents. Its value is proved.
- How long it takes, for tables from one column to one row.
- Which of several equally close roundings is chosen. The tests record the choice for some tables.
- Parsing the options, opening the file, the messages, and which exit code a failure gets.

The tests also follow drawn tables from their CSV to the printed report. They compare the rounding
with trying every possibility on small tables, and with a library's flow solver on larger ones.
