// Whole reports with --group-by.
import server/scenarios { CommandResult, run_command, write_file }
import ../main { with_tool }

test "each decade's classes are followed by their subtotal" with scenarios {
  table = """
    Decade,Class,Scholarships,Library
    1970s,1975,12990,12670
    1970s,1976,3910,2020
    1970s,1977,9240,6310
    1980s,1980,3000,1950
    1980s,1981,11130,14300

    """
  stdout = """
    Gifts in dollars, rounded to multiples of $1,000

    Class        Scholarships  Library   Total
    1975               13,000   13,000  26,000
    1976                4,000    2,000   6,000
    1977                9,000    6,000  15,000
    1970s total        26,000   21,000  47,000
    1980                3,000    2,000   5,000
    1981               11,000   15,000  26,000
    1980s total        14,000   17,000  31,000
    Total              40,000   38,000  78,000

    How far each figure moved, in dollars (rounded minus exact)

    Class        Scholarships  Library    Total
    1975               +10.00  +330.00  +340.00
    1976               +90.00   -20.00   +70.00
    1977              -240.00  -310.00  -550.00
    1970s total       -140.00     0.00  -140.00
    1980                 0.00   +50.00   +50.00
    1981              -130.00  +700.00  +570.00
    1980s total       -130.00  +750.00  +620.00
    Total             -270.00  +750.00  +480.00

    The figures moved $6,740.00 in all, and the largest move was $750.00.

    """
  with_tool(() => {
    expect run_command("--unit 1000 --group-by Decade", input: table) == CommandResult { stdout }
  })
}

test "groups that are apart are gathered, and a group of one has no subtotal" with scenarios {
  table = """
    Class,Scholarships,Library,Donor group
    1975,6243.60,,Reunion classes
    1976,,6454.64,Other classes
    1980,6533.97,5540.47,REUNION  classes
    Friends,373.84,2536.95,Friends
    1981,8159.05,4619.30,other classes

    """
  stdout = """
    Gifts in dollars, rounded to multiples of $1,000

    Class                  Scholarships  Library   Total
    1975                          6,000        0   6,000
    1980                          7,000    5,000  12,000
    Reunion classes total        13,000    5,000  18,000
    1976                              0    6,000   6,000
    1981                          8,000    5,000  13,000
    Other classes total           8,000   11,000  19,000
    Friends                           0    3,000   3,000
    Total                        21,000   19,000  40,000

    How far each figure moved, in dollars (rounded minus exact)

    Class                  Scholarships  Library    Total
    1975                        -243.60     0.00  -243.60
    1980                        +466.03  -540.47   -74.44
    Reunion classes total       +222.43  -540.47  -318.04
    1976                           0.00  -454.64  -454.64
    1981                        -159.05  +380.70  +221.65
    Other classes total         -159.05   -73.94  -232.99
    Friends                     -373.84  +463.05   +89.21
    Total                       -310.46  -151.36  -461.82

    The figures moved $6,635.48 in all, and the largest move was $540.47.

    """
  with_tool(() => {
    write_file("groups.csv", table)
    expect run_command("--unit 1000 --group-by 'donor GROUP' groups.csv")
      == CommandResult { stdout }
  })
}

test "a subtotal on a multiple stays put, and the column of groups may be among the others"
    with scenarios {
  table = """
    Class,Decade,Scholarships,Library
    1990,1990s,101,266
    1991,1990s,120,151
    2000,2000s,256,3
    2001,2000s,44,235

    """
  stdout = """
    Gifts in dollars, rounded to multiples of $100

    Class        Scholarships  Library  Total
    1990                  100      300    400
    1991                  100      100    200
    1990s total           200      400    600
    2000                  300        0    300
    2001                    0      300    300
    2000s total           300      300    600
    Total                 500      700  1,200

    How far each figure moved, in dollars (rounded minus exact)

    Class        Scholarships  Library   Total
    1990                -1.00   +34.00  +33.00
    1991               -20.00   -51.00  -71.00
    1990s total        -21.00   -17.00  -38.00
    2000               +44.00    -3.00  +41.00
    2001               -44.00   +65.00  +21.00
    2000s total          0.00   +62.00  +62.00
    Total              -21.00   +45.00  +24.00

    The figures moved $718.00 in all, and the largest move was $71.00.

    """
  with_tool(() => {
    expect run_command("--unit 100 --group-by Decade", input: table) == CommandResult { stdout }
  })
}

test "a group's wrapped name is printed on one line" with scenarios {
  table = """
    Group,Class,Scholarships,Library
    "Young
    alumni",2020,1600,1600
    "Young
    alumni",2021,1400,2250
    Old guard,1960,2600,1250
    Old guard,1961,3300,-2500

    """
  stdout = """
    Gifts in dollars, rounded to multiples of $1,000

    Class               Scholarships  Library   Total
    2020                       1,000    2,000   3,000
    2021                       2,000    2,000   4,000
    Young alumni total         3,000    4,000   7,000
    1960                       3,000    1,000   4,000
    1961                       3,000   -2,000   1,000
    Old guard total            6,000   -1,000   5,000
    Total                      9,000    3,000  12,000

    How far each figure moved, in dollars (rounded minus exact)

    Class               Scholarships  Library    Total
    2020                     -600.00  +400.00  -200.00
    2021                     +600.00  -250.00  +350.00
    Young alumni total          0.00  +150.00  +150.00
    1960                     +400.00  -250.00  +150.00
    1961                     -300.00  +500.00  +200.00
    Old guard total          +100.00  +250.00  +350.00
    Total                    +100.00  +400.00  +500.00

    The figures moved $6,200.00 in all, and the largest move was $600.00.

    """
  with_tool(() => {
    expect run_command("--unit 1000 --group-by Group", input: table) == CommandResult { stdout }
  })
}

test "a class that's alone shows its group, so it doesn't seem part of the next" with scenarios {
  table = "Decade,Class,Library\n1970's,1974,9000\n1970s,1975,1000\n1970s,1976,2000\n"
  stdout = """
    Gifts in dollars, rounded to multiples of $1,000

    Class          Library   Total
    1974 (1970's)    9,000   9,000
    1975             1,000   1,000
    1976             2,000   2,000
    1970s total      3,000   3,000
    Total           12,000  12,000

    How far each figure moved, in dollars (rounded minus exact)

    Class          Library  Total
    1974 (1970's)     0.00   0.00
    1975              0.00   0.00
    1976              0.00   0.00
    1970s total       0.00   0.00
    Total             0.00   0.00

    The figures moved $0.00 in all, and the largest move was $0.00.

    """
  with_tool(() => {
    expect run_command("--unit 1000 --group-by Decade", input: table) == CommandResult { stdout }
  })
}

test "a lone class's label is on one line, and doesn't give the same name twice" with scenarios {
  table = """
    Group,Class,Scholarships,Library
    "Other
    donors","Parents,
    staff",2310,870
    FRIENDS,Friends,1120,
    Alumni,1975,12990,3340
    Alumni,1976,3910,2020

    """
  stdout = """
    Gifts in dollars, rounded to multiples of $1,000

    Class                          Scholarships  Library   Total
    Parents, staff (Other donors)         3,000    1,000   4,000
    Friends                               1,000        0   1,000
    1975                                 13,000    3,000  16,000
    1976                                  4,000    2,000   6,000
    Alumni total                         17,000    5,000  22,000
    Total                                21,000    6,000  27,000

    How far each figure moved, in dollars (rounded minus exact)

    Class                          Scholarships  Library    Total
    Parents, staff (Other donors)       +690.00  +130.00  +820.00
    Friends                             -120.00     0.00  -120.00
    1975                                 +10.00  -340.00  -330.00
    1976                                 +90.00   -20.00   +70.00
    Alumni total                        +100.00  -360.00  -260.00
    Total                               +670.00  -230.00  +440.00

    The figures moved $4,800.00 in all, and the largest move was $820.00.

    """
  with_tool(() => {
    expect run_command("--unit 1000 --group-by Group", input: table) == CommandResult { stdout }
  })
}
