// Tables that the command refuses. Each exits with 1, prints its first mistake, and prints no
// figures.
import server/scenarios { run_command }
import ../main { refused, with_tool }

test "only the first mistake in a table is reported" with scenarios {
  with_tool(() => {
    expect run_command("--unit 1000", input: "Class,Library\n1975,60.000\nTotal,lots\n")
      == refused(1, `line 2: "60.000" under Library has more than two decimal places`)
  })
}

test "without the row of funds, the first class isn't taken for headings" with scenarios {
  with_tool(() => {
    classes = "1975,12400,3350.25\n1990,8425.50,100\n2005,4380,460.75\n"
    expect run_command("--unit 1000", input: classes)
      == refused(1, "line 1: the first row has to name the funds")
  })
}

test "the headings of a second export aren't counted as gifts" with scenarios {
  with_tool(() => {
    joined = "Class,4010,4020\n1975,1000,2000\nClass,4010,4020\n1976,1000,2000\n"
    expect run_command("--unit 1000", input: joined)
      == refused(1, "line 3: the row of headings appears again")

    first = "\u{feff}Class,Decade,4010,4020\n1975,1970s,1000,2000\n"
    second = "\u{feff}CLASS,Decade,4020,4010\n1976,1970s,2000,1000\n"
    expect run_command("--unit 1000 --group-by Decade", input: "{first}\n{second}")
      == refused(1, "line 4: the row of headings appears again")
  })
}

test "totals with a longer name aren't counted as gifts" with scenarios {
  with_tool(() => {
    reason = "since the totals are worked out for you"
    classes = "Class,Scholarships,Library\n1975,1000,2000\n1976,1000,2000\n"
    for name in ["Total giving", "1970s Total"] {
      expect run_command("--unit 1000", input: "{classes}{name},2000,4000\n")
        == refused(1, "line 4: leave out \"{name}\", {reason}")
    }

    funds = "Class,Unrestricted,Parents,Annual Fund Total,Library\n1975,1000,2000,3000,500\n"
    expect run_command("--unit 1000", input: funds)
      == refused(1, "line 1: leave out \"Annual Fund Total\", {reason}")
  })
}

test "a row that's too long is told that a comma needs quotes" with scenarios {
  with_tool(() => {
    expect run_command("--unit 1000", input: "Class,Library\n1975,12,400\n")
      == refused(1, "line 2: expected 1 amount, but found 2 (an amount with a comma needs quotes)")
  })
}

test "two ditto marks can't swallow a class" with scenarios {
  with_tool(() => {
    reason = "a quote runs over several rows, so write out any ditto marks"
    groups_first = """
      Decade,Class,Library
      1970s,1975,1000
      ",1976,2000
      ",1977,3000
      1980s,1980,4000

      """
    groups_last = """
      Class, Library, Decade
      1975, 1000, 1970s
      1976, 2000, "
      1977, 3000, "
      1980, 4000, 1980s

      """
    for table in [groups_first, groups_last.replace("\n", "\r\n")] {
      expect run_command("--unit 1000 --group-by Decade", input: table)
        == refused(1, "line 3: {reason}")
    }

    among_classes = "Class,Library\n1974,500\n1975,1000\n\",2000\n1980,4000\n\",3000\n"
    expect run_command("--unit 1000", input: among_classes) == refused(1, "line 4: {reason}")
  })
}

test "two columns can't both be the column of groups" with scenarios {
  with_tool(() => {
    table = "Decade,Class,Library,DECADE\n1970s,1975,1000,1970s\n"
    expect run_command("--unit 1000 --group-by Decade", input: table)
      == refused(1, `line 1: more than one column is headed "Decade"`)
  })
}

test "a mistake in the groups exits with 1, and gives its line" with scenarios {
  with_tool(() => {
    command = "--unit 1000 --group-by Decade"
    start = "Decade,Class,Scholarships\n1970s,1975,1400\n"
    expect run_command(command, input: "{start},1976,2400\n")
      == refused(1, "line 3: a group has no name")
    expect run_command(command, input: "{start}1970s,1976,2400\n1970s Total,,3800\n")
      == refused(1, `line 4: leave out "1970s Total", since the totals are worked out for you`)
    expect run_command(command, input: "Class,Scholarships,Library\n1975,1400,300\n1976,2400,700\n")
      == refused(1, `line 1: no column is headed "Decade"`)
    expect run_command(
      command,
      input: "Decade,Class,Scholarships\n1970s,1979,1400\n1980s,1979,2400\n",
    ) == refused(1, `line 3: the class "1979" appears twice`)
  })
}

test "a bad table is refused in the same way with --in-thousands" with scenarios {
  with_tool(() => {
    for unit in ["1000", "500"] {
      expect run_command(
        "-u {unit} --in-thousands",
        input: "Class,Library\n1975,12400\nTotal,12400\n",
      ) == refused(1, `line 3: leave out "Total", since the totals are worked out for you`)
    }
  })
}

test "a name in a message can't control the terminal" with scenarios {
  with_tool(() => {
    expect run_command("-u 1", input: "Class,A\n\u{1b}[2J,1\n\u{1b}[2J,1\n")
      == refused(1, `line 3: the class "\x1b[2J" appears twice`)
  })
}
