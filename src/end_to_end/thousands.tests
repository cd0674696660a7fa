// Whole reports with --in-thousands.
import server/scenarios { CommandResult, run_command, write_file }
import ../main { with_tool }

test "in thousands, the first table is shorter and says so, and the moves stay in dollars"
    with scenarios {
  table = """
    Class,Scholarships,Library,Athletics
    1975,"12,400.00","3,350.25","1,450.00"
    1990,"8,425.50",,"2,000.00"
    2005,"4,380.00",460.75,310.00

    """
  stdout = """
    Gifts in thousands of dollars, rounded to multiples of $1,000

    Class  Scholarships  Library  Athletics  Total
    1975             12        3          2     17
    1990              9        0          2     11
    2005              4        1          0      5
    Total            25        4          4     33

    How far each figure moved, in dollars (rounded minus exact)

    Class  Scholarships  Library  Athletics    Total
    1975        -400.00  -350.25    +550.00  -200.25
    1990        +574.50     0.00       0.00  +574.50
    2005        -380.00  +539.25    -310.00  -150.75
    Total       -205.50  +189.00    +240.00  +223.50

    The figures moved $4,887.50 in all, and the largest move was $574.50.

    """
  with_tool(() => {
    write_file("annual.csv", table)
    expect run_command("--unit 1000 --in-thousands annual.csv") == CommandResult { stdout }
  })
}

test "a figure of a million or more keeps its commas in thousands" with scenarios {
  table = """
    Class,Annual Fund,Arts
    1968,"1,248,300.50","96,200"
    1993,"12,003,900","1,001,750"

    """
  stdout = """
    Gifts in thousands of dollars, rounded to multiples of $10,000

    Class  Annual Fund   Arts   Total
    1968         1,250    100   1,350
    1993        12,000  1,000  13,000
    Total       13,250  1,100  14,350

    How far each figure moved, in dollars (rounded minus exact)

    Class  Annual Fund       Arts      Total
    1968     +1,699.50  +3,800.00  +5,499.50
    1993     -3,900.00  -1,750.00  -5,650.00
    Total    -2,200.50  +2,050.00    -150.50

    The figures moved $26,700.00 in all, and the largest move was $5,650.00.

    """
  with_tool(() => {
    expect run_command("--in-thousands --unit 10000", input: table) == CommandResult { stdout }
  })
}

test "subtotals are in thousands too" with scenarios {
  table = """
    Decade,Class,Scholarships,Library
    1970s,1975,12990,12670
    1980s,1980,3000,1950
    1970s,1976,3910,2020

    """
  stdout = """
    Gifts in thousands of dollars, rounded to multiples of $1,000

    Class         Scholarships  Library  Total
    1975                    13       13     26
    1976                     4        2      6
    1970s total             17       15     32
    1980 (1980s)             3        2      5
    Total                   20       17     37

    How far each figure moved, in dollars (rounded minus exact)

    Class         Scholarships  Library    Total
    1975                +10.00  +330.00  +340.00
    1976                +90.00   -20.00   +70.00
    1970s total        +100.00  +310.00  +410.00
    1980 (1980s)          0.00   +50.00   +50.00
    Total              +100.00  +360.00  +460.00

    The figures moved $2,700.00 in all, and the largest move was $460.00.

    """
  with_tool(() => {
    expect run_command("--unit 1000 --group-by Decade --in-thousands", input: table)
      == CommandResult { stdout }
  })
}

test "in thousands, a loss keeps its sign and zero stays 0" with scenarios {
  table = """
    Class,Chapel,Crew
    2000,"-$3,100",-120.50
    2010,999640,

    """
  stdout = """
    Gifts in thousands of dollars, rounded to multiples of $1,000

    Class  Chapel  Crew  Total
    2000       -3     0     -3
    2010      999     0    999
    Total     996     0    996

    How far each figure moved, in dollars (rounded minus exact)

    Class   Chapel     Crew    Total
    2000   +100.00  +120.50  +220.50
    2010   -640.00     0.00  -640.00
    Total  -540.00  +120.50  -419.50

    The figures moved $2,801.00 in all, and the largest move was $640.00.

    """
  with_tool(() => {
    expect run_command("--unit '$1,000.00' --in-thousands", input: table)
      == CommandResult { stdout }
  })
}

test "names that look like amounts aren't put in thousands" with scenarios {
  table = """
    Class,4010,4020
    "Gave $5,000",13900,2100
    Friends,101200,5000

    """
  stdout = """
    Gifts in thousands of dollars, rounded to multiples of $5,000

    Class        4010  4020  Total
    Gave $5,000    15     0     15
    Friends       100     5    105
    Total         115     5    120

    How far each figure moved, in dollars (rounded minus exact)

    Class             4010       4020      Total
    Gave $5,000  +1,100.00  -2,100.00  -1,000.00
    Friends      -1,200.00       0.00  -1,200.00
    Total          -100.00  -2,100.00  -2,200.00

    The figures moved $11,000.00 in all, and the largest move was $2,200.00.

    """
  with_tool(() => {
    expect run_command("--unit 5000 --in-thousands", input: table) == CommandResult { stdout }
  })
}

test "half a thousand gives every figure a decimal place" with scenarios {
  table = "Class,Library,Arts\n1975,12400,3090\n1976,-480,\n"
  stdout = """
    Gifts in thousands of dollars, rounded to multiples of $500

    Class  Library  Arts  Total
    1975      12.5   3.0   15.5
    1976      -0.5   0.0   -0.5
    Total     12.0   3.0   15.0

    How far each figure moved, in dollars (rounded minus exact)

    Class  Library    Arts   Total
    1975   +100.00  -90.00  +10.00
    1976    -20.00    0.00  -20.00
    Total   +80.00  -90.00  -10.00

    The figures moved $420.00 in all, and the largest move was $100.00.

    """
  with_tool(() => {
    expect run_command("--unit 500 --in-thousands", input: table) == CommandResult { stdout }
  })
}

test "a quarter of a thousand gives two decimal places, to subtotals too" with scenarios {
  table = "Decade,Class,Library,Arts\n1970s,1975,1210,2960\n1970s,1976,4380,530\n"
  stdout = """
    Gifts in thousands of dollars, rounded to multiples of $250

    Class        Library  Arts  Total
    1975            1.25  3.00   4.25
    1976            4.25  0.50   4.75
    1970s total     5.50  3.50   9.00
    Total           5.50  3.50   9.00

    How far each figure moved, in dollars (rounded minus exact)

    Class        Library    Arts    Total
    1975          +40.00  +40.00   +80.00
    1976         -130.00  -30.00  -160.00
    1970s total   -90.00  +10.00   -80.00
    Total         -90.00  +10.00   -80.00

    The figures moved $840.00 in all, and the largest move was $160.00.

    """
  with_tool(() => {
    expect run_command("--unit 250 --group-by Decade --in-thousands", input: table)
      == CommandResult { stdout }
  })
}
