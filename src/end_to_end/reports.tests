// Whole reports in dollars, for the kinds of files, units and names that an editor may have.
import server/scenarios { CommandResult, run_command }
import ../main { with_tool }

test "a spreadsheet's export may have blank rows, blank cells and spaces" with scenarios {
  table =
    "\u{feff}, \"Arts, Music\" ,Library\r\n,,\r\n1975, \"$1,240.50\" ,\r\n\r\n1990,330,2120\r\n"
  stdout = """
    Gifts in dollars, rounded to multiples of $100

           Arts, Music  Library  Total
    1975         1,300        0  1,300
    1990           300    2,100  2,400
    Total        1,600    2,100  3,700

    How far each figure moved, in dollars (rounded minus exact)

           Arts, Music  Library   Total
    1975        +59.50     0.00  +59.50
    1990        -30.00   -20.00  -50.00
    Total       +29.50   -20.00   +9.50

    The figures moved $278.00 in all, and the largest move was $59.50.

    """
  with_tool(() => {
    expect run_command("--unit 100", input: table) == CommandResult { stdout }
  })
}

test "a unit of less than a dollar gives every figure its cents" with scenarios {
  table = "Class,Library,Arts\n2025,10.10,5.36\n2026,20.26,0.5\n"
  stdout = """
    Gifts in dollars, rounded to multiples of $0.25

    Class  Library  Arts  Total
    2025     10.00  5.50  15.50
    2026     20.25  0.50  20.75
    Total    30.25  6.00  36.25

    How far each figure moved, in dollars (rounded minus exact)

    Class  Library   Arts  Total
    2025     -0.10  +0.14  +0.04
    2026     -0.01   0.00  -0.01
    Total    -0.11  +0.14  +0.03

    The figures moved $0.58 in all, and the largest move was $0.14.

    """
  with_tool(() => {
    expect run_command("-u 0.25 -", input: table) == CommandResult { stdout }
  })
}

test "funds may go by their account numbers" with scenarios {
  table = "Class,4010,4020\n1975,12400,3350.25\n1990,8425.50,100\n"
  stdout = """
    Gifts in dollars, rounded to multiples of $1,000

    Class    4010   4020   Total
    1975   13,000  3,000  16,000
    1990    8,000      0   8,000
    Total  21,000  3,000  24,000

    How far each figure moved, in dollars (rounded minus exact)

    Class     4010     4020    Total
    1975   +600.00  -350.25  +249.75
    1990   -425.50  -100.00  -525.50
    Total  +174.50  -450.25  -275.75

    The figures moved $3,151.50 in all, and the largest move was $600.00.

    """
  with_tool(() => {
    expect run_command("--unit 1000", input: table) == CommandResult { stdout }
  })
}

test "right-to-left names are kept in their own columns" with scenarios {
  (grants, book) = ("\u{5de}\u{5dc}\u{5d2}\u{5d5}\u{5ea}", "\u{5e1}\u{5e4}\u{5e8}")
  alumni = "\u{5d1}\u{5d5}\u{5d2}\u{5e8}\u{5d9}\u{5dd}"
  class = "\u{5de}\u{5d7}\u{5d6}\u{5d5}\u{5e8}"
  friends = "\u{623}\u{635}\u{62f}\u{642}\u{627}\u{621}"
  table = """
    Group,Class,{grants},{book}
    {alumni},1975,3100,4200
    {alumni},{class}\u{200f},12900,1050
    Other,{friends},2200,

    """

  // Each | stands for a left-to-right mark.
  stdout = """
    Gifts in dollars, rounded to multiples of $1,000

    Class            |{grants}|    |{book}|   Total
    1975             3,000  4,000   7,000
    |{class}|           13,000  1,000  14,000
    |{alumni} total|    16,000  5,000  21,000
    |{friends} (Other)|   2,000      0   2,000
    Total           18,000  5,000  23,000

    How far each figure moved, in dollars (rounded minus exact)

    Class             |{grants}|      |{book}|    Total
    1975            -100.00  -200.00  -300.00
    |{class}|           +100.00   -50.00   +50.00
    |{alumni} total|       0.00  -250.00  -250.00
    |{friends} (Other)|  -200.00     0.00  -200.00
    Total           -200.00  -250.00  -450.00

    The figures moved $2,600.00 in all, and the largest move was $450.00.

    """
  with_tool(() => {
    expect run_command("--unit 1000 --group-by Group", input: table)
      == CommandResult { stdout: stdout.replace("|", "\u{200e}") }
  })
}
