// enough-to-sign PROCEDURE ROSTER [--only "CHOICE: OPTION"]... [--batch FILE]
//
// Reads the two files, and prints a report on each branch as soon as it has been checked. Given a
// batch, it prints advice on that batch instead.
import cli
import io
import system
import ./advice { advise }
import ./batch { Batch, is_batch_of }
import ./batch_file
import ./branches { Branch, is_branch }
import ./input { InputError }
import ./named_option { NamedOption }
import ./parser
import ./prospects { breaks_a_rule, is_complete, is_risky, is_safe, is_stuck }
import ./report
import ./roster
import ./routes {
  RouteList, are_routes_before, has_number, is_route, names_no_choice_twice, precedes,
}
import ./safety { is_all_clear, is_clear_route }
import ./selection { is_selected, takes_all }
import ./staffing { Plan, Question, is_possible }
import ./summary { Status, Summary, says_all_clear }
import ./verdict
import ./advice_text { Conclusion, conclusion_of }

// Checks that a roster can staff each branch of an approval procedure.
data Options {
  procedure: cli.File,   // the steps, choices and restrictions
  roster: cli.File,      // the people and their qualifications
  only: List<Text>,      // report just the branches that take this option, and any others given
  batch: cli.File?,      // advise on a batch that's under way, in place of the report
  effort: List<Effort>,  // give up on a search after N guesses (the last N, or 10000 by default)
}
  where only.is_empty() or batch is none,
    "--only can't go with --batch: use \"took\" in the batch file"

type Effort = Int where 0 <= it <= 1 << 56

const usual_effort = 10_000

Options is cli.Cli {
  procedure as "PROCEDURE",
  roster as "ROSTER",
  only as "--only CHOICE:OPTION",
  batch as "--batch FILE",
  effort as "--effort N"
}

data BadFile { message: Text }

fn read_file<T: Owned>(file: cli.File, parse: fn(Str) -> T fails InputError) -> T {
  source = io.read_text(file.path()) catch e { fail BadFile { message: "{e.unquoted()}" } }
  parse(source) catch e {
    fail BadFile { message: "{file.path().display()}:{e.line_number}: {e.message}" }
  }
}

spec fn has_impossible_branch(plan: Plan) -> Bool {
  any branch: Branch {
    is_branch(plan.procedure, branch) and not is_possible(plan, Question { steps: branch.steps })
  }
}

fn are_hidden_branches_clear(plan: Plan, only: [NamedOption], effort: Size) -> Bool {
  claim if result {
    every route: List<Size?> {
      if is_route(plan.procedure, route) and not takes_all(plan.procedure, route, only) {
        is_clear_route(plan, route)
      }
    }
  }

  if only.is_empty() { return true }

  var hidden = Summary.new(), branch = Branch.first(plan.procedure)
  loop {
    invariant every route: List<Size?> {
      if is_route(plan.procedure, route)
          and precedes(route, branch.options)
          and not takes_all(plan.procedure, route, only) {
        is_clear_route(plan, route)
      }
    }

    if not is_selected(plan.procedure, only, branch) {
      hidden.add(verdict.judge(plan, branch.steps, effort))
      if hidden.status() is not :clear { return false }
    }

    branch = branch.next(plan.procedure) else return true
  }
}

spec fn was_shown(route: [Size?]) -> Bool {
  any report.describe(_, _, branch, _) returned text {
    branch.options == route
      and any io.write_stdout(bytes) returned _ { bytes == text.bytes + ['\n'] }
  }
}

fn print_report(plan: Plan, only: [NamedOption], effort: Size) -> Status {
  claim if succeeds and result is :clear { is_all_clear(plan) }
  claim if succeeds and result is :impossible { has_impossible_branch(plan) }

  // The report ends with "All clear." just when that's the status, and none of it was lost.
  claim if succeeds {
    last io.write_stdout(text) returned _ and says_all_clear(text) == (result is :clear)
  }

  claim if succeeds { io.write_stdout never failed }

  // Every branch that takes the options asked for is shown, and no other.
  claim if succeeds {
    every route: List<Size?> {
      if is_route(plan.procedure, route) and takes_all(plan.procedure, route, only) {
        was_shown(route)
      }
    }
  }

  claim before report.describe(_, _, branch, _) {
    is_branch(plan.procedure, branch) and takes_all(plan.procedure, branch.options, only)
  }

  // Neither a branch's number nor anything else that's said of it depends on `only`.
  claim before report.describe(described, number, branch, found) {
    identical(described, plan)
      and has_number(plan.procedure, branch.options, number)
      and identical(found, verdict.judge(plan, branch.steps, effort))
  }

  var summary = Summary.new(), branch = Branch.first(plan.procedure), number = 1
  spec var earlier = RouteList { routes: [] }
  loop {
    invariant are_routes_before(plan.procedure, branch.options, earlier.routes)
    invariant number == earlier.routes.size + 1
    invariant every route in earlier.routes {
      if takes_all(plan.procedure, route, only) { was_shown(route) }
    }

    invariant if summary.status() is :impossible { has_impossible_branch(plan) }
    invariant if summary.status() is :clear {
      every route: List<Size?> {
        if is_route(plan.procedure, route)
            and precedes(route, branch.options)
            and takes_all(plan.procedure, route, only) {
          is_clear_route(plan, route)
        }
      }
    }

    if is_selected(plan.procedure, only, branch) {
      found = verdict.judge(plan, branch.steps, effort)
      summary.add(found)
      io.write_stdout(report.describe(plan, number, branch, found) + "\n")
    }

    spec earlier = RouteList { routes: earlier.routes + [branch.options] }
    branch = branch.next(plan.procedure) else break
    number += 1
  }

  // An all-clear is about the whole procedure, however little of it was shown.
  if summary.status() is :clear and not are_hidden_branches_clear(plan, only, effort) {
    summary.withhold_all_clear()
  }

  io.write_stdout(summary.describe(plan))
  summary.status()
}

// What each exit code says of a batch.
spec fn deserves(plan: Plan, batch: Batch, exit_code: u8) -> Bool {
  (exit_code == 5) == breaks_a_rule(plan, batch) and match exit_code {
    0 => is_safe(plan, batch) or is_complete(plan, batch)
    1 => is_stuck(plan, batch)
    3 => is_risky(plan, batch)
    else => exit_code is 4 | 5
  }
}

fn print_advice(plan: Plan, batch: Batch, effort: Size) -> Conclusion {
  proved require is_batch_of(plan.procedure, batch)
  claim if succeeds { deserves(plan, batch, result.exit_code) }

  // The advice ends with the conclusion that the exit code stands for, and none of it was lost.
  claim if succeeds {
    last io.write_stdout(text) returned _ and text.ends_with(result.words)
  }

  found = advise(plan, batch, effort)
  io.write_stdout(advice_text.describe(plan, batch, found))
  conclusion_of(found)
}

fn report_error(message: Str) -> u8 {
  io.report(2, "enough-to-sign: {system.unquoted_line(message)}")
}

// The plan is what was read from the two files that the command line names.
spec fn was_asked_about(plan: Plan) -> Bool {
  any cli.read<Options>(_, _, _, _, _) returned options {
    (any io.read_text(path, _) returned source {
      path == options.procedure.path()
        and parser.parse(source) returns procedure
        and identical(plan.procedure, procedure)
    })
      and any io.read_text(path, _) returned source {
        path == options.roster.path()
          and roster.parse(source) returns people
          and identical(plan.people, people)
      }
  }
}

spec fn names_a_batch() -> Bool {
  any cli.read<Options>(_, _, _, _, _) returned options { options.batch is not none }
}

// The batch is what was read from the file that --batch names.
spec fn was_given(plan: Plan, batch: Batch) -> Bool {
  any cli.read<Options>(_, _, _, _, _) returned options {
    any io.read_text(path, _) returned source {
      options.batch is some(file)
        and path == file.path()
        and batch_file.parse(source, plan) returns parsed
        and identical(batch, parsed)
    }
  }
}

fn main() -> u8 {
  // Without a batch, exit code 0 is an all-clear, unless the command line only asked for help.
  claim if result == 0 and not names_a_batch() {
    (any cli.read<Options>(_, _, _, _, _) failed e { e.reason is :help })
      or any print_report(plan, _, _) returned :clear {
        was_asked_about(plan) and is_all_clear(plan)
      }
  }

  // Without a batch, exit code 1 means that some branch can't be staffed.
  claim if result == 1 and not names_a_batch() {
    any print_report(plan, _, _) returned :impossible {
      was_asked_about(plan) and has_impossible_branch(plan)
    }
  }

  // With a batch, the exit code is true of that batch, unless it's the one for a mistake.
  claim not names_a_batch() or result == 2 or any print_advice(plan, batch, _) returned conclusion {
    was_asked_about(plan)
      and was_given(plan, batch)
      and result == conclusion.exit_code
      and deserves(plan, batch, result)
  }

  // No branch of a report names the same choice twice.
  claim before report.describe(plan, _, branch, _) {
    names_no_choice_twice(plan.procedure, branch.options)
  }

  // The report is cut down by the options that the command line names.
  claim before print_report(plan, only, _) {
    any cli.read<Options>(_, _, _, _, _) returned options {
      selection.parse(options.only, plan.procedure) returns parsed and only == parsed
    }
  }

  // The exit code agrees with the report's last line, and a report that was cut short isn't clear.
  claim if print_report returned :clear { result == 0 }
  claim if print_report failed _ { result == 2 }
  claim if print_advice failed _ { result == 2 }

  // Nothing but the help is printed in any other way, so there's no other all-clear.
  claim print_report.calls.size + print_advice.calls.size <= 1
  claim never uses Stdout except [print_report, print_advice, cli.read, cli.report]

  // Only a List may be repeated. Otherwise a second --batch would silently replace the first.
  options = cli.read<Options>("enough-to-sign", reject_repeats: true) catch e {
    return cli.report(e)
  }

  effort = options.effort.last() else usual_effort
  plan = Plan(
    read_file(options.procedure, parser.parse),
    read_file(options.roster, roster.parse),
  ) catch e {
    return report_error(e.message)
  }

  if options.batch is some(file) {
    batch = read_file(file, source => batch_file.parse(source, plan)) catch e {
      return report_error(e.message)
    }

    conclusion = print_advice(plan, batch, effort) catch e {
      return report_error("the advice is incomplete: {e}")
    }

    return conclusion.exit_code
  }

  only = selection.parse(options.only, plan.procedure) catch e {
    return report_error("--only: {e.message}")
  }

  status = print_report(plan, only, effort) catch e {
    return report_error("the report is incomplete: {e}")
  }

  status.exit_code
}
