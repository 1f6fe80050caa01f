// recharge [--splits | --csv] FILE
import cli
import io
import printf
import ./checker
import ./ledger
import ./parser
import ./report

const rejected_code: u8 = 1
const bad_input_code: u8 = 2
const lost_output_code: u8 = 3

// Checks intercompany charging rules, and shows where one unit of each cost finally lands.
//
// FILE, or standard input if it's -, has lines such as these:
//
//   company "UK Sales", France
//   pool IT, HR
//   rule it-hr: 20% of IT to HR plus 5%
//   rule hr-fr: 1/3 of HR to France
//   key headcount: "UK Sales" 60, France 22.5, HR 10, IT 8
//   rule it: 80% of IT by headcount except France, HR plus 5%
//
// A rule by key is split among the key's members in proportion to their weights, leaving out its
// own pool, those after `except`, and those of weight 0.
//
// `recharge --csv group.rules > shares.csv` saves rows such as IT,France,18.37 for the accepted
// costs, leaving markups aside. Each cost's rows total 100.00, even if that means rounding some the
// other way. The errors, the warnings and the last line of the report go to standard error.
//
// Exits with 0 if every cost is accepted, 1 if any is rejected, 2 if FILE can't be read, and 3 if
// the report can't be written.
data Options {
  file: cli.FileOrDash,
  splits: Bool,  // first show how each rule by key is split among its recipients
  csv: Bool,     // print the final shares as CSV for the ledger, in place of the report
} where not (csv and splits), "--csv and --splits can't be used together"

Options is cli.Cli { file as "FILE" }

fn main() -> u8 {
  claim any check_file(_) returned code { result == code } or cli.report called

  options = cli.read<Options>("recharge") catch e { return cli.report(e) }
  check_file(options)
}

fn check_file(options: Options) -> u8 {
  // The plan that's checked is the one that was read, from all of the input.
  claim before parser.parse(parsed) {
    last io.Reader.read_all(_, _) returned input and parsed.bytes == input
  }

  claim before checker.check(checked) {
    last parser.parse(_) returned read and identical(read, checked)
  }

  claim before report.splits(shown) {
    last parser.parse(_) returned read and identical(read, shown)
  }

  // The report and the export are of that plan, and of the very verdicts that the check gave.
  claim before report.text(shown, outcome, _) {
    last checker.check(planned) returned checked
      and identical(planned, shown)
      and identical(checked, outcome)
  }

  claim before ledger.export(shown, verdicts) {
    last checker.check(planned) returned checked
      and identical(planned, shown)
      and identical(checked.verdicts, verdicts)
  }

  // It only exits with 0 or 1 after printing the whole report or export, and with 0 only if that
  // accepts all.
  claim if result <= 1 {
    any checker.check(_) returned checked {
      (result == 0) == (every verdict in checked.verdicts { verdict is :accepted(_, _) })
        and if options.csv {
          any ledger.export(_, _) returned rows { io.printed() == rows.bytes }
        } else if options.splits {
          any report.splits(_) returned working {
            any report.text(_, _, _) returned whole { io.printed() == working.bytes + whole.bytes }
          }
        } else {
          any report.text(_, _, _) returned whole { io.printed() == whole.bytes }
        }
    }
  }

  // Rules that could be read always get a verdict, unless writing the report fails.
  claim not (parser.parse returned _) or result <= 1 or (result == 3 and io.with_stdout failed _)

  file = printf.replace_control_chars(options.file.text())
  bytes = io.reader_or_stdin(options.file.path()).read_all() catch e {
    return io.report(bad_input_code, "recharge: {e}")
  }

  source = bytes.utf8() else {
    io.print_error("{file}: error: the file isn't UTF-8 text")
    return bad_input_code
  }

  plan = parser.parse(source) catch e {
    for mistake in e.all {
      io.print_error("{file}:{mistake.line}: error: {mistake.message}")
    }

    return bad_input_code
  }

  outcome = checker.check(plan)
  text = if options.csv {
    ledger.export(plan, outcome.verdicts)
  } else if options.splits {
    report.splits(plan) + report.text(plan, outcome, file)
  } else {
    report.text(plan, outcome, file)
  }

  io.with_stdout(add => add(text)) catch e {
    return io.report(lost_output_code, "recharge: the report is incomplete: {e}")
  }

  // print_error ends the last line itself.
  if options.csv {
    io.print_error(report.findings(plan, outcome, file) + report.summary(outcome).trim_suffix("\n"))
  }

  if outcome.accepts_all() { 0 } else { rejected_code }
}
