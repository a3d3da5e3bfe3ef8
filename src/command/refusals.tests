// Mistakes in the arguments, the procedure and the roster, and lines like them that are accepted.
import server/scenarios { run_command }
import ../main { check, printed, refused, three_operators, two_operators, weighing, with_tool }

const misplaced_hash = `a name can't have a "#", and a comment goes on a line of its own`

const witnessing = "step weigh: operator;step witness: anyone;different weigh, witness"

test "a mistake is reported with its file and line" with scenarios {
  with_tool(() => {
    expect check("step a: x;same a, b", "Ana: x") == refused(`procedure:2: there's no step "b"`)
    expect check("step a: x", "Ana: x;ana: y")
      == refused("roster:2: ana is already listed on line 1")
    expect run_command("missing roster") == refused("missing: no such file or folder")
    expect run_command("procedure").exit_code == 2
    expect check(weighing, two_operators, "--effort -1").exit_code == 2
    expect run_command("--help").stdout.contains("usage")
  })
}

test "a restriction in an option is refused if neither step is in that option" with scenarios {
  choice = "choice lot;option small;option large;different weigh, verify;end"
  advice = `neither "weigh" nor "verify" is in this option, so move this line out of it`
  with_tool(() => {
    expect check("step weigh: operator;step verify: operator;{choice}", two_operators)
      == refused("procedure:6: {advice}")
  })
}

test "a # after other text is refused in either file" with scenarios {
  steps = "step weigh: operator;step verify: operator;step release: operator"
  with_tool(() => {
    expect check("step fill: line # B", "Ana: line # A;Ben: line # A")
      == refused("procedure:1: {misplaced_hash}")
    expect check("step weigh: operator", "Ana: operator;Ben: operator   # in training")
      == refused("roster:2: {misplaced_hash}")
    expect check("{steps};different weigh, verify # B, release", three_operators)
      == refused("procedure:4: {misplaced_hash}")
  })
}

test "a comment on a line of its own is skipped in either file" with scenarios {
  procedure = "# 1. Weighing, on line # B;  #step verify: checker;step weigh: operator"
  people = "## Day shift;Ana: operator;\t# Cy: press #2;Ben: operator"
  with_tool(() => {
    expect check(procedure, people) == printed(0, """
      Branch 1: can be staffed
        For example:
          weigh  Ana

      Summary: 1 of 1 branch can be staffed
      All clear.
      """)
  })
}

test "a qualification isn't cut short at a #" with scenarios {
  with_tool(() => {
    expect check("step weigh: press #2", "A: press #1;B: press #1")
      == refused("procedure:1: {misplaced_hash}")
    expect check("step weigh: press", "A: press #1;B: press #1")
      == refused("roster:1: {misplaced_hash}")
    expect check("step weigh: press", "A: press;#12: press")
      == refused(`roster:2: a name can't have a "#", and a comment here can't begin with a number`)
    expect check("step weigh: press 2", "A: press 1;B: press 1").exit_code == 1
  })
}

test "a direction mark is refused, except in a comment" with scenarios {
  mark = each("\u{200e}", "\u{200f}")
  with_tool(() => {
    expect check("step weigh: operator", "Ana: operator;{mark}Ben: operator")
      == refused("roster:2: this line has a control character")
    expect check("step weigh: operator", "# {mark}Days;{two_operators}").exit_code == 0
  })
}

test "a heading in a roster can't sign a step" with scenarios {
  advice = `write "NAME: none" for someone with no qualification, and begin a heading with "#"`
  with_tool(() => {
    expect check(witnessing, "Day shift:;{two_operators}") == refused("roster:1: {advice}")
    expect check(witnessing, "# Day shift:;{two_operators}").exit_code == 3
    expect check(witnessing, "Cy: none;{two_operators}").exit_code == 0
  })
}

test "someone who is crossed off the roster can't sign a step" with scenarios {
  advice = `begin a person's name with a letter or a digit, and a comment with "#"`
  with_tool(() => {
    expect check(witnessing, "{two_operators};// Cy: operator") == refused("roster:3: {advice}")
  })
}

test "a step can't ask for none" with scenarios {
  needs = each("none", "NONE", "operator, None", "none, anyone")
  with_tool(() => {
    expect check("step weigh: operator;step witness: {needs}", "{two_operators};Cy: none")
      == refused(`procedure:2: a step can't ask for "none": write "anyone" if anyone may sign it`)
  })
}
