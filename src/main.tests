// These tests run the real main on a simulated machine, to try its options, its input and its exit
// codes. Those in end_to_end/ use the same machine to try what it prints for each kind of table.
import server/scenarios { CommandResult, run_command, start_command, write_file }

const gifts = "Class,Library,Arts\n1975,1400,2450.25\n"

const expected_report = """
  Gifts in dollars, rounded to multiples of $1,000

  Class  Library   Arts  Total
  1975     1,000  3,000  4,000
  Total    1,000  3,000  4,000

  How far each figure moved, in dollars (rounded minus exact)

  Class  Library     Arts    Total
  1975   -400.00  +549.75  +149.75
  Total  -400.00  +549.75  +149.75

  The figures moved $2,199.00 in all, and the largest move was $549.75.

  """

pub fn with_tool(scene: fn()) {
  scenarios.run(main, autostart: false, files: [("gifts.csv", gifts)], scene)
}

pub fn refused(exit_code: u8, message: Str) -> CommandResult {
  CommandResult { exit_code, stderr: "round-gifts: {message}\n" }
}

test "the table comes from a file or from standard input" with scenarios {
  with_tool(() => {
    success = CommandResult { stdout: expected_report }
    expect run_command("--unit 1000 gifts.csv") == success
    expect run_command("-u 1,000.00", input: gifts) == success
    expect run_command("-u 1000 -", input: gifts) == success
  })
}

test "a bad table exits with 1, and prints no figures" with scenarios {
  with_tool(() => {
    expect run_command("-u 1000", input: "{gifts}1976,5,lots\n")
      == refused(1, `line 3: "lots" under Arts isn't an amount such as 1250, 1,250.75 or -$40`)
    write_file("latin.csv", concat(["Class,Caf", [0xe9], "\n1975,1\n"]))
    expect run_command("-u 1000 latin.csv")
      == refused(1, "the table has to be saved as CSV in UTF-8")
  })
}

test "a bad unit or a missing file exits with 2" with scenarios {
  with_tool(() => {
    expect run_command("-u 0 gifts.csv") == refused(2, "--unit has to be more than zero")
    expect run_command("--unit=-5 gifts.csv") == refused(2, "--unit has to be more than zero")
    expect run_command("-u 0.001 gifts.csv")
      == refused(2, `--unit "0.001" has more than two decimal places`)
    expect run_command("gifts.csv").exit_code == 2
    expect run_command("-u 1000 x") == refused(2, `"x": no such file or folder`)
  })
}

test "a blank heading exits with 2, even if a column has one" with scenarios {
  with_tool(() => {
    for heading in ["", "  ", "\u{a0}\u{200e}"] {
      expect run_command("-u 1 --group-by '{heading}'", input: ",Class,A\n70s,1975,1\n")
        == refused(2, "--group-by can't be blank")
    }

    expect run_command("--unit 1000 --group-by ' '", input: ",Class,Library\n1970s,1975,1000\n")
      == refused(2, "--group-by can't be blank")
  })
}

test "--in-thousands still needs a unit, and takes no value" with scenarios {
  with_tool(() => {
    no_unit = run_command("--in-thousands", input: "Class,Library\n1975,12400\n")
    expect no_unit.exit_code == 2 and no_unit.stdout == "" and no_unit.stderr.contains("--unit")
    with_value = run_command("-u 1000 --in-thousands=yes gifts.csv")
    expect with_value.exit_code == 2 and with_value.stdout == ""
  })
}

test "a reader that goes away ends the tool with 141" with scenarios {
  with_tool(() => {
    process = start_command("-u 1000 gifts.csv")
    process.close_output()
    expect process.wait_for_exit(1m) == 141
  })
}
