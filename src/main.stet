// round-gifts --unit DOLLARS [--group-by HEADING] [--in-thousands] [FILE]
import cli
import io
import system
import ./money { Unit }
import ./names
import ./report { Report, Scale }
import ./sheet

// Rounds a table of gifts by class and fund, so that every row and column still adds up.
//
// FILE is a CSV file with the funds' names in its first row, and then a row for each class: its
// name, and its exact gifts to each fund. Leave out the totals. With no FILE, reads standard input.
//
// With --group-by, one more column names each class's group, such as its decade. Each group's
// classes are printed together, and are followed by their subtotal if there's more than one.
//
// With --in-thousands, the rounded table shows 12,000 as 12. It has decimals only if a figure needs
// them, as 12,500 does. FILE, --unit and the moves are still in dollars.
data Options {
  file: cli.FileOrDash?,
  unit: Text,          // round to multiples of this amount, such as 1000
  group_by: Text?,     // add subtotals for the groups in the column with this heading
  in_thousands: Bool,  // print the rounded table in thousands of dollars
}

Options is cli.Cli {
  file as "FILE", unit as "-u --unit DOLLARS", group_by as "--group-by HEADING"
}

// The ways that a run can fail. Each one holds the message for the user.
type Failure = bad_table(Text) | bad_option(Text) | read_failed(Text) | write_failed(Text)

fn read_unit(text: Str) -> Unit {
  claim if succeeds { money.spells(text, result) }

  cents = money.read(text) catch e { fail Failure.bad_option("--unit \"{text}\" {e.reason}") }
  Unit.of(cents) else fail Failure.bad_option("--unit has to be more than zero")
}

fn read_sheet(file: cli.FileOrDash?, group_by: Text?) -> sheet.Sheet {
  claim if succeeds {
    any io.Reader.read_all(_, _) returned bytes {
      bytes.utf8() is some(text)
        and sheet.read(text, group_by) returns read
        and identical(read, result)
    }
  }

  bytes = io.reader_or_stdin(file?.path()).read_all() catch e { fail Failure.read_failed("{e}") }
  text = bytes.utf8() else fail Failure.bad_table("the table has to be saved as CSV in UTF-8")
  sheet.read(text, group_by) catch e { fail Failure.bad_table("{e}") }
}

fn run(options: Options) {
  // A bad table prints no figures.
  claim before io.with_stdout(_) { read_sheet returned _ }

  // Once the table is accepted, only a failed write can keep its report from the user.
  claim if fails {
    after read_sheet(_, _) returned _ { io.with_stdout failed }
  }

  // What's printed is the report on the table that was read, with the options asked for.
  spec scale_asked = if options.in_thousands { Scale.thousands } else { Scale.dollars }
  claim if succeeds {
    any read_sheet(file, group_by) returned table {
      file == options.file
        and group_by == options.group_by
        and io.printed() == Report.of(table, read_unit(options.unit), scale_asked).text().bytes
    }
  }

  unit = read_unit(options.unit)
  if options.group_by is some(heading) and names.is_blank(heading) {
    fail Failure.bad_option("--group-by can't be blank")
  }

  scale: Scale = if options.in_thousands { :thousands } else { :dollars }
  output = Report.of(read_sheet(options.file, options.group_by), unit, scale).text()
  io.with_stdout(add => add(output)) catch e {
    fail Failure.write_failed("the output is incomplete: {e}")
  }
}

fn report_error(exit_code: u8, message: Str) -> u8 {
  io.report(exit_code, "round-gifts: {system.unquoted_line(message)}")
}

fn main() -> u8 {
  // Nothing is printed but the help, or the one report.
  claim never uses Stdout except [cli.read, cli.report, io.with_stdout]
  claim never uses io.with_stdout except [run]
  claim run.calls.size <= 1

  // Given its options, the command exits with 0 just when it has printed their report.
  claim every cli.read<Options>(_, _, _, _, _) returned options {
    (result == 0) == (run(options) returned _)
  }

  options = cli.read<Options>("round-gifts") catch e { return cli.report(e) }
  run(options) catch failure {
    return match failure {
      :bad_table(message) => report_error(1, message)
      :bad_option(message) | :read_failed(message) => report_error(2, message)
      :write_failed(message) => report_error(3, message)
    }
  }

  0
}
