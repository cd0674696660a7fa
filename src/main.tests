// These tests run the real main on a simulated machine.
import server/scenarios { CommandResult, run_command, start_command, write_file }

const gifts = "Class,Library,Arts\n1975,1400,2450.25\n"

const expected_report = """
  Gifts in dollars, rounded to multiples of $1,000

  Class  Library   Arts  Total
  1975     1,000  3,000  4,000
  Total    1,000  3,000  4,000

  How far each figure moved, in dollars (rounded minus exact)

  Class  Library     Arts    Total
  1975   -400.00  +549.75  +149.75
  Total  -400.00  +549.75  +149.75

  The figures moved $2,199.00 in all, and the largest move was $549.75.

  """

pub fn with_tool(scene: fn()) {
  scenarios.run(main, autostart: false, files: [("gifts.csv", gifts)], scene)
}

pub fn refused(exit_code: u8, message: Str) -> CommandResult {
  CommandResult { exit_code, stderr: "round-gifts: {message}\n" }
}

test "the table comes from a file or from standard input" with scenarios {
  with_tool(() => {
    success = CommandResult { stdout: expected_report }
    expect run_command("--unit 1000 gifts.csv") == success
    expect run_command("-u 1,000.00", input: gifts) == success
    expect run_command("-u 1000 -", input: gifts) == success
  })
}

test "a bad table exits with 1, and prints no figures" with scenarios {
  with_tool(() => {
    expect run_command("-u 1000", input: "{gifts}1976,5,lots\n")
      == refused(1, `line 3: "lots" under Arts isn't an amount such as 1250, 1,250.75 or -$40`)
    write_file("latin.csv", concat(["Class,Caf", [0xe9], "\n1975,1\n"]))
    expect run_command("-u 1000 latin.csv")
      == refused(1, "the table has to be saved as CSV in UTF-8")
  })
}

test "funds may go by their account numbers" with scenarios {
  table = "Class,4010,4020\n1975,12400,3350.25\n1990,8425.50,100\n"
  stdout = """
    Gifts in dollars, rounded to multiples of $1,000

    Class    4010   4020   Total
    1975   13,000  3,000  16,000
    1990    8,000      0   8,000
    Total  21,000  3,000  24,000

    How far each figure moved, in dollars (rounded minus exact)

    Class     4010     4020    Total
    1975   +600.00  -350.25  +249.75
    1990   -425.50  -100.00  -525.50
    Total  +174.50  -450.25  -275.75

    The figures moved $3,151.50 in all, and the largest move was $600.00.

    """
  with_tool(() => {
    expect run_command("--unit 1000", input: table) == CommandResult { stdout }
  })
}

test "a bad unit or a missing file exits with 2" with scenarios {
  with_tool(() => {
    expect run_command("-u 0 gifts.csv") == refused(2, "--unit has to be more than zero")
    expect run_command("--unit=-5 gifts.csv") == refused(2, "--unit has to be more than zero")
    expect run_command("-u 0.001 gifts.csv")
      == refused(2, `--unit "0.001" has more than two decimal places`)
    expect run_command("gifts.csv").exit_code == 2
    expect run_command("-u 1000 x") == refused(2, `"x": no such file or folder`)
  })
}

test "a reader that goes away ends the tool with 141" with scenarios {
  with_tool(() => {
    process = start_command("-u 1000 gifts.csv")
    process.close_output()
    expect process.wait_for_exit(1m) == 141
  })
}

test "each decade's classes are followed by their subtotal" with scenarios {
  table = """
    Decade,Class,Scholarships,Library
    1970s,1975,12990,12670
    1970s,1976,3910,2020
    1970s,1977,9240,6310
    1980s,1980,3000,1950
    1980s,1981,11130,14300

    """
  stdout = """
    Gifts in dollars, rounded to multiples of $1,000

    Class        Scholarships  Library   Total
    1975               13,000   13,000  26,000
    1976                4,000    2,000   6,000
    1977                9,000    6,000  15,000
    1970s total        26,000   21,000  47,000
    1980                3,000    2,000   5,000
    1981               11,000   15,000  26,000
    1980s total        14,000   17,000  31,000
    Total              40,000   38,000  78,000

    How far each figure moved, in dollars (rounded minus exact)

    Class        Scholarships  Library    Total
    1975               +10.00  +330.00  +340.00
    1976               +90.00   -20.00   +70.00
    1977              -240.00  -310.00  -550.00
    1970s total       -140.00     0.00  -140.00
    1980                 0.00   +50.00   +50.00
    1981              -130.00  +700.00  +570.00
    1980s total       -130.00  +750.00  +620.00
    Total             -270.00  +750.00  +480.00

    The figures moved $6,740.00 in all, and the largest move was $750.00.

    """
  with_tool(() => {
    expect run_command("--unit 1000 --group-by Decade", input: table) == CommandResult { stdout }
  })
}

test "groups that are apart are gathered, and a group of one has no subtotal" with scenarios {
  table = """
    Class,Scholarships,Library,Donor group
    1975,6243.60,,Reunion classes
    1976,,6454.64,Other classes
    1980,6533.97,5540.47,REUNION  classes
    Friends,373.84,2536.95,Friends
    1981,8159.05,4619.30,other classes

    """
  stdout = """
    Gifts in dollars, rounded to multiples of $1,000

    Class                  Scholarships  Library   Total
    1975                          6,000        0   6,000
    1980                          7,000    5,000  12,000
    Reunion classes total        13,000    5,000  18,000
    1976                              0    6,000   6,000
    1981                          8,000    5,000  13,000
    Other classes total           8,000   11,000  19,000
    Friends                           0    3,000   3,000
    Total                        21,000   19,000  40,000

    How far each figure moved, in dollars (rounded minus exact)

    Class                  Scholarships  Library    Total
    1975                        -243.60     0.00  -243.60
    1980                        +466.03  -540.47   -74.44
    Reunion classes total       +222.43  -540.47  -318.04
    1976                           0.00  -454.64  -454.64
    1981                        -159.05  +380.70  +221.65
    Other classes total         -159.05   -73.94  -232.99
    Friends                     -373.84  +463.05   +89.21
    Total                       -310.46  -151.36  -461.82

    The figures moved $6,635.48 in all, and the largest move was $540.47.

    """
  with_tool(() => {
    write_file("groups.csv", table)
    expect run_command("--unit 1000 --group-by 'donor GROUP' groups.csv")
      == CommandResult { stdout }
  })
}

test "a class that's alone shows its group, so it doesn't seem part of the next" with scenarios {
  table = "Decade,Class,Library\n1970's,1974,9000\n1970s,1975,1000\n1970s,1976,2000\n"
  stdout = """
    Gifts in dollars, rounded to multiples of $1,000

    Class          Library   Total
    1974 (1970's)    9,000   9,000
    1975             1,000   1,000
    1976             2,000   2,000
    1970s total      3,000   3,000
    Total           12,000  12,000

    How far each figure moved, in dollars (rounded minus exact)

    Class          Library  Total
    1974 (1970's)     0.00   0.00
    1975              0.00   0.00
    1976              0.00   0.00
    1970s total       0.00   0.00
    Total             0.00   0.00

    The figures moved $0.00 in all, and the largest move was $0.00.

    """
  with_tool(() => {
    expect run_command("--unit 1000 --group-by Decade", input: table) == CommandResult { stdout }
  })
}

test "a lone class's label is on one line, and doesn't give the same name twice" with scenarios {
  table = """
    Group,Class,Scholarships,Library
    "Other
    donors","Parents,
    staff",2310,870
    FRIENDS,Friends,1120,
    Alumni,1975,12990,3340
    Alumni,1976,3910,2020

    """
  stdout = """
    Gifts in dollars, rounded to multiples of $1,000

    Class                          Scholarships  Library   Total
    Parents, staff (Other donors)         3,000    1,000   4,000
    Friends                               1,000        0   1,000
    1975                                 13,000    3,000  16,000
    1976                                  4,000    2,000   6,000
    Alumni total                         17,000    5,000  22,000
    Total                                21,000    6,000  27,000

    How far each figure moved, in dollars (rounded minus exact)

    Class                          Scholarships  Library    Total
    Parents, staff (Other donors)       +690.00  +130.00  +820.00
    Friends                             -120.00     0.00  -120.00
    1975                                 +10.00  -340.00  -330.00
    1976                                 +90.00   -20.00   +70.00
    Alumni total                        +100.00  -360.00  -260.00
    Total                               +670.00  -230.00  +440.00

    The figures moved $4,800.00 in all, and the largest move was $820.00.

    """
  with_tool(() => {
    expect run_command("--unit 1000 --group-by Group", input: table) == CommandResult { stdout }
  })
}

test "a subtotal on a multiple stays put, and the column of groups may be among the others"
    with scenarios {
  table = """
    Class,Decade,Scholarships,Library
    1990,1990s,101,266
    1991,1990s,120,151
    2000,2000s,256,3
    2001,2000s,44,235

    """
  stdout = """
    Gifts in dollars, rounded to multiples of $100

    Class        Scholarships  Library  Total
    1990                  100      300    400
    1991                  100      100    200
    1990s total           200      400    600
    2000                  300        0    300
    2001                    0      300    300
    2000s total           300      300    600
    Total                 500      700  1,200

    How far each figure moved, in dollars (rounded minus exact)

    Class        Scholarships  Library   Total
    1990                -1.00   +34.00  +33.00
    1991               -20.00   -51.00  -71.00
    1990s total        -21.00   -17.00  -38.00
    2000               +44.00    -3.00  +41.00
    2001               -44.00   +65.00  +21.00
    2000s total          0.00   +62.00  +62.00
    Total              -21.00   +45.00  +24.00

    The figures moved $718.00 in all, and the largest move was $71.00.

    """
  with_tool(() => {
    expect run_command("--unit 100 --group-by Decade", input: table) == CommandResult { stdout }
  })
}

test "a group's wrapped name is printed on one line" with scenarios {
  table = """
    Group,Class,Scholarships,Library
    "Young
    alumni",2020,1600,1600
    "Young
    alumni",2021,1400,2250
    Old guard,1960,2600,1250
    Old guard,1961,3300,-2500

    """
  stdout = """
    Gifts in dollars, rounded to multiples of $1,000

    Class               Scholarships  Library   Total
    2020                       1,000    2,000   3,000
    2021                       2,000    2,000   4,000
    Young alumni total         3,000    4,000   7,000
    1960                       3,000    1,000   4,000
    1961                       3,000   -2,000   1,000
    Old guard total            6,000   -1,000   5,000
    Total                      9,000    3,000  12,000

    How far each figure moved, in dollars (rounded minus exact)

    Class               Scholarships  Library    Total
    2020                     -600.00  +400.00  -200.00
    2021                     +600.00  -250.00  +350.00
    Young alumni total          0.00  +150.00  +150.00
    1960                     +400.00  -250.00  +150.00
    1961                     -300.00  +500.00  +200.00
    Old guard total          +100.00  +250.00  +350.00
    Total                    +100.00  +400.00  +500.00

    The figures moved $6,200.00 in all, and the largest move was $600.00.

    """
  with_tool(() => {
    expect run_command("--unit 1000 --group-by Group", input: table) == CommandResult { stdout }
  })
}

test "right-to-left names are kept in their own columns" with scenarios {
  (grants, book) = ("\u{5de}\u{5dc}\u{5d2}\u{5d5}\u{5ea}", "\u{5e1}\u{5e4}\u{5e8}")
  alumni = "\u{5d1}\u{5d5}\u{5d2}\u{5e8}\u{5d9}\u{5dd}"
  class = "\u{5de}\u{5d7}\u{5d6}\u{5d5}\u{5e8}"
  friends = "\u{623}\u{635}\u{62f}\u{642}\u{627}\u{621}"
  table = """
    Group,Class,{grants},{book}
    {alumni},1975,3100,4200
    {alumni},{class}\u{200f},12900,1050
    Other,{friends},2200,

    """

  // Each | stands for a left-to-right mark.
  stdout = """
    Gifts in dollars, rounded to multiples of $1,000

    Class            |{grants}|    |{book}|   Total
    1975             3,000  4,000   7,000
    |{class}|           13,000  1,000  14,000
    |{alumni} total|    16,000  5,000  21,000
    |{friends} (Other)|   2,000      0   2,000
    Total           18,000  5,000  23,000

    How far each figure moved, in dollars (rounded minus exact)

    Class             |{grants}|      |{book}|    Total
    1975            -100.00  -200.00  -300.00
    |{class}|           +100.00   -50.00   +50.00
    |{alumni} total|       0.00  -250.00  -250.00
    |{friends} (Other)|  -200.00     0.00  -200.00
    Total           -200.00  -250.00  -450.00

    The figures moved $2,600.00 in all, and the largest move was $450.00.

    """
  with_tool(() => {
    expect run_command("--unit 1000 --group-by Group", input: table)
      == CommandResult { stdout: stdout.replace("|", "\u{200e}") }
  })
}

test "a blank heading exits with 2, even if a column has one" with scenarios {
  with_tool(() => {
    for heading in ["", "  ", "\u{a0}\u{200e}"] {
      expect run_command("-u 1 --group-by '{heading}'", input: ",Class,A\n70s,1975,1\n")
        == refused(2, "--group-by can't be blank")
    }

    expect run_command("--unit 1000 --group-by ' '", input: ",Class,Library\n1970s,1975,1000\n")
      == refused(2, "--group-by can't be blank")
  })
}

test "in thousands, the first table is shorter and says so, and the moves stay in dollars"
    with scenarios {
  table = """
    Class,Scholarships,Library,Athletics
    1975,"12,400.00","3,350.25","1,450.00"
    1990,"8,425.50",,"2,000.00"
    2005,"4,380.00",460.75,310.00

    """
  stdout = """
    Gifts in thousands of dollars, rounded to multiples of $1,000

    Class  Scholarships  Library  Athletics  Total
    1975             12        3          2     17
    1990              9        0          2     11
    2005              4        1          0      5
    Total            25        4          4     33

    How far each figure moved, in dollars (rounded minus exact)

    Class  Scholarships  Library  Athletics    Total
    1975        -400.00  -350.25    +550.00  -200.25
    1990        +574.50     0.00       0.00  +574.50
    2005        -380.00  +539.25    -310.00  -150.75
    Total       -205.50  +189.00    +240.00  +223.50

    The figures moved $4,887.50 in all, and the largest move was $574.50.

    """
  with_tool(() => {
    write_file("annual.csv", table)
    expect run_command("--unit 1000 --in-thousands annual.csv") == CommandResult { stdout }
  })
}

test "a figure of a million or more keeps its commas in thousands" with scenarios {
  table = """
    Class,Annual Fund,Arts
    1968,"1,248,300.50","96,200"
    1993,"12,003,900","1,001,750"

    """
  stdout = """
    Gifts in thousands of dollars, rounded to multiples of $10,000

    Class  Annual Fund   Arts   Total
    1968         1,250    100   1,350
    1993        12,000  1,000  13,000
    Total       13,250  1,100  14,350

    How far each figure moved, in dollars (rounded minus exact)

    Class  Annual Fund       Arts      Total
    1968     +1,699.50  +3,800.00  +5,499.50
    1993     -3,900.00  -1,750.00  -5,650.00
    Total    -2,200.50  +2,050.00    -150.50

    The figures moved $26,700.00 in all, and the largest move was $5,650.00.

    """
  with_tool(() => {
    expect run_command("--in-thousands --unit 10000", input: table) == CommandResult { stdout }
  })
}

test "subtotals are in thousands too" with scenarios {
  table = """
    Decade,Class,Scholarships,Library
    1970s,1975,12990,12670
    1980s,1980,3000,1950
    1970s,1976,3910,2020

    """
  stdout = """
    Gifts in thousands of dollars, rounded to multiples of $1,000

    Class         Scholarships  Library  Total
    1975                    13       13     26
    1976                     4        2      6
    1970s total             17       15     32
    1980 (1980s)             3        2      5
    Total                   20       17     37

    How far each figure moved, in dollars (rounded minus exact)

    Class         Scholarships  Library    Total
    1975                +10.00  +330.00  +340.00
    1976                +90.00   -20.00   +70.00
    1970s total        +100.00  +310.00  +410.00
    1980 (1980s)          0.00   +50.00   +50.00
    Total              +100.00  +360.00  +460.00

    The figures moved $2,700.00 in all, and the largest move was $460.00.

    """
  with_tool(() => {
    expect run_command("--unit 1000 --group-by Decade --in-thousands", input: table)
      == CommandResult { stdout }
  })
}

test "in thousands, a loss keeps its sign and zero stays 0" with scenarios {
  table = """
    Class,Chapel,Crew
    2000,"-$3,100",-120.50
    2010,999640,

    """
  stdout = """
    Gifts in thousands of dollars, rounded to multiples of $1,000

    Class  Chapel  Crew  Total
    2000       -3     0     -3
    2010      999     0    999
    Total     996     0    996

    How far each figure moved, in dollars (rounded minus exact)

    Class   Chapel     Crew    Total
    2000   +100.00  +120.50  +220.50
    2010   -640.00     0.00  -640.00
    Total  -540.00  +120.50  -419.50

    The figures moved $2,801.00 in all, and the largest move was $640.00.

    """
  with_tool(() => {
    expect run_command("--unit '$1,000.00' --in-thousands", input: table)
      == CommandResult { stdout }
  })
}

test "names that look like amounts aren't put in thousands" with scenarios {
  table = """
    Class,4010,4020
    "Gave $5,000",13900,2100
    Friends,101200,5000

    """
  stdout = """
    Gifts in thousands of dollars, rounded to multiples of $5,000

    Class        4010  4020  Total
    Gave $5,000    15     0     15
    Friends       100     5    105
    Total         115     5    120

    How far each figure moved, in dollars (rounded minus exact)

    Class             4010       4020      Total
    Gave $5,000  +1,100.00  -2,100.00  -1,000.00
    Friends      -1,200.00       0.00  -1,200.00
    Total          -100.00  -2,100.00  -2,200.00

    The figures moved $11,000.00 in all, and the largest move was $2,200.00.

    """
  with_tool(() => {
    expect run_command("--unit 5000 --in-thousands", input: table) == CommandResult { stdout }
  })
}

test "--in-thousands still needs a unit, and takes no value" with scenarios {
  with_tool(() => {
    no_unit = run_command("--in-thousands", input: "Class,Library\n1975,12400\n")
    expect no_unit.exit_code == 2 and no_unit.stdout == "" and no_unit.stderr.contains("--unit")
    with_value = run_command("-u 1000 --in-thousands=yes gifts.csv")
    expect with_value.exit_code == 2 and with_value.stdout == ""
  })
}

test "half a thousand gives every figure a decimal place" with scenarios {
  table = "Class,Library,Arts\n1975,12400,3090\n1976,-480,\n"
  stdout = """
    Gifts in thousands of dollars, rounded to multiples of $500

    Class  Library  Arts  Total
    1975      12.5   3.0   15.5
    1976      -0.5   0.0   -0.5
    Total     12.0   3.0   15.0

    How far each figure moved, in dollars (rounded minus exact)

    Class  Library    Arts   Total
    1975   +100.00  -90.00  +10.00
    1976    -20.00    0.00  -20.00
    Total   +80.00  -90.00  -10.00

    The figures moved $420.00 in all, and the largest move was $100.00.

    """
  with_tool(() => {
    expect run_command("--unit 500 --in-thousands", input: table) == CommandResult { stdout }
  })
}

test "a quarter of a thousand gives two decimal places, to subtotals too" with scenarios {
  table = "Decade,Class,Library,Arts\n1970s,1975,1210,2960\n1970s,1976,4380,530\n"
  stdout = """
    Gifts in thousands of dollars, rounded to multiples of $250

    Class        Library  Arts  Total
    1975            1.25  3.00   4.25
    1976            4.25  0.50   4.75
    1970s total     5.50  3.50   9.00
    Total           5.50  3.50   9.00

    How far each figure moved, in dollars (rounded minus exact)

    Class        Library    Arts    Total
    1975          +40.00  +40.00   +80.00
    1976         -130.00  -30.00  -160.00
    1970s total   -90.00  +10.00   -80.00
    Total         -90.00  +10.00   -80.00

    The figures moved $840.00 in all, and the largest move was $160.00.

    """
  with_tool(() => {
    expect run_command("--unit 250 --group-by Decade --in-thousands", input: table)
      == CommandResult { stdout }
  })
}

test "a unit of less than a dollar gives every figure its cents" with scenarios {
  table = "Class,Library,Arts\n2025,10.10,5.36\n2026,20.26,0.5\n"
  stdout = """
    Gifts in dollars, rounded to multiples of $0.25

    Class  Library  Arts  Total
    2025     10.00  5.50  15.50
    2026     20.25  0.50  20.75
    Total    30.25  6.00  36.25

    How far each figure moved, in dollars (rounded minus exact)

    Class  Library   Arts  Total
    2025     -0.10  +0.14  +0.04
    2026     -0.01   0.00  -0.01
    Total    -0.11  +0.14  +0.03

    The figures moved $0.58 in all, and the largest move was $0.14.

    """
  with_tool(() => {
    expect run_command("-u 0.25 -", input: table) == CommandResult { stdout }
  })
}

test "a spreadsheet's export may have blank rows, blank cells and spaces" with scenarios {
  table =
    "\u{feff}, \"Arts, Music\" ,Library\r\n,,\r\n1975, \"$1,240.50\" ,\r\n\r\n1990,330,2120\r\n"
  stdout = """
    Gifts in dollars, rounded to multiples of $100

           Arts, Music  Library  Total
    1975         1,300        0  1,300
    1990           300    2,100  2,400
    Total        1,600    2,100  3,700

    How far each figure moved, in dollars (rounded minus exact)

           Arts, Music  Library   Total
    1975        +59.50     0.00  +59.50
    1990        -30.00   -20.00  -50.00
    Total       +29.50   -20.00   +9.50

    The figures moved $278.00 in all, and the largest move was $59.50.

    """
  with_tool(() => {
    expect run_command("--unit 100", input: table) == CommandResult { stdout }
  })
}
