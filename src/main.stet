// enough-to-sign PROCEDURE ROSTER
//
// Reads the two files, and prints a report on each branch as soon as it has been checked.
import cli
import io
import system
import ./branches { Branch }
import ./input { InputError }
import ./parser
import ./report
import ./roster
import ./staffing { Plan }
import ./summary { Status, Summary }
import ./verdict

// Checks that a roster can staff each branch of an approval procedure.
data Options {
  procedure: cli.File,      // the steps, choices and restrictions
  roster: cli.File,         // the people and their qualifications
  effort: Effort = 10_000,  // give up on a search after N guesses
}

type Effort = Int where 0 <= it <= 1 << 56

Options is cli.Cli {
  procedure as "PROCEDURE", roster as "ROSTER", effort as "--effort N"
}

data BadFile { message: Text }

fn read_file<T: Owned>(file: cli.File, parse: fn(Str) -> T fails InputError) -> T {
  source = io.read_text(file.path()) catch e { fail BadFile { message: "{e.unquoted()}" } }
  parse(source) catch e {
    fail BadFile { message: "{file.path().display()}:{e.line_number}: {e.message}" }
  }
}

fn print_report(plan: Plan, effort: Size) -> Status {
  var summary = Summary.new(), branch = Branch.first(plan.procedure)
  loop {
    found = verdict.judge(plan, branch.steps, effort)
    summary.add(found)
    io.write_stdout(report.describe(plan, summary.branch_count(), branch, found) + "\n")
    branch = branch.next(plan.procedure) else break
  }

  io.write_stdout(summary.describe(plan))
  summary.status()
}

fn report_error(message: Str) -> u8 {
  io.report(2, "enough-to-sign: {system.unquoted_line(message)}")
}

fn main() -> u8 {
  options = cli.read<Options>("enough-to-sign") catch e { return cli.report(e) }
  plan = Plan(
    read_file(options.procedure, parser.parse),
    read_file(options.roster, roster.parse),
  ) catch e {
    return report_error(e.message)
  }

  status = print_report(plan, options.effort) catch e {
    return report_error("the report is incomplete: {e}")
  }

  status.exit_code
}
