// The report on every branch: examples, conflicts, absences and early signatures.
import server/scenarios { start_command }
import ../department { Department }
import ../expected { check_report }
import ../main {
  check, check_drawn, printed, three_operators, two_operators, weighing, with_tool, write_inputs,
}

// Returns the exit code.
fn compare_with_model(drawn: Department) -> u8 {
  ended = check_drawn(drawn)
  expect ended.exit_code == drawn.exit_code() and ended.stderr == ""
  check_report(drawn, ended.stdout)
  drawn.exit_code()
}

test "a procedure with people to spare is all clear" with scenarios {
  with_tool(() => {
    expect check(weighing, three_operators) == printed(0, """
      Branch 1: can be staffed
        For example:
          weigh   Ana
          verify  Ben

      Summary: 1 of 1 branch can be staffed
      All clear.
      """)
  })
}

test "an impossible branch is reported beside one that can be staffed" with scenarios {
  procedure = "choice lot;option small;option large;{weighing};end"
  with_tool(() => {
    expect check(procedure, "Ana: operator") == printed(1, """
      Branch 1 (lot = small): can be staffed

      Branch 2 (lot = large): IMPOSSIBLE
        No assignment can satisfy:
          line 4: step weigh: operator (qualified: Ana)
          line 5: step verify: operator (qualified: Ana)
          line 6: different weigh, verify

      Summary: 1 of 2 branches can be staffed, 1 impossible
      This roster can't staff the procedure.
      """)
  })
}

test "a step that nobody is qualified for is singled out" with scenarios {
  with_tool(() => {
    expect check("{weighing};step release: QP", two_operators).stdout
      .contains("satisfy:\n    line 4: step release: QP (qualified: nobody)\n\n")
  })
}

test "an empty roster can staff only a branch with no steps" with scenarios {
  procedure = "choice spill;option no;option yes;step witness: anyone;end"
  with_tool(() => {
    expect check(procedure, "# Nobody is on nights yet.") == printed(1, """
      Branch 1 (spill = no): can be staffed

      Branch 2 (spill = yes): IMPOSSIBLE
        No assignment can satisfy:
          line 4: step witness: anyone (qualified: nobody)

      Summary: 1 of 2 branches can be staffed, 1 impossible
      This roster can't staff the procedure.
      """)
  })
}

test "steps on exclusive branches never constrain each other" with scenarios {
  procedure = "choice c;option 1;step a: x;option 2;step b: y;end;same a, b;different a, b"
  with_tool(() => {
    expect check(procedure, "Ana: x;Ben: x;Cy: y;Di: y").exit_code == 0
  })
}

test "steps that are tied to a third needn't share a signer without it" with scenarios {
  result = "choice result;option passes;option fails;step rework: anyone;end"
  procedure = "step fill: aseptic;{result};step seal: sealer;same rework: fill, seal"
  with_tool(() => {
    expect check(procedure, "Ana: aseptic;Ben: sealer") == printed(1, """
      Branch 1 (result = passes): can be staffed
        For example:
          fill  Ana
          seal  Ben
        Absences that would stop work:
          Without Ana, nobody is qualified for "fill".
          Without Ben, nobody is qualified for "seal".

      Branch 2 (result = fails): IMPOSSIBLE
        No assignment can satisfy:
          line 1: step fill: aseptic (qualified: Ana)
          line 5: step rework: anyone (qualified: Ana, Ben)
          line 7: step seal: sealer (qualified: Ben)
          line 8: same rework: fill, seal

      Summary: 1 of 2 branches can be staffed, 1 impossible
        Indispensable:
          Ana  on 1 branch
          Ben  on 1 branch
      This roster can't staff the procedure.
      """)
  })
}

test "the people whose absence would stop work are named" with scenarios {
  with_tool(() => {
    expect check("{weighing};step release: QP", "{two_operators};Dana: QP") == printed(3, """
      Branch 1: can be staffed
        For example:
          weigh    Ana
          verify   Ben
          release  Dana
        Absences that would stop work:
          Without Ana, "weigh" and "verify" can't be staffed together (line 3).
          Without Ben, "weigh" and "verify" can't be staffed together (line 3).
          Without Dana, nobody is qualified for "release".

      Summary: 1 of 1 branch can be staffed
        Indispensable:
          Ana   on 1 branch
          Ben   on 1 branch
          Dana  on 1 branch
      A batch could get stuck.
      """)
  })
}

test "a signer who suits only one option is warned about on the other" with scenarios {
  procedure = "step open: anyone;choice c;option 1;step a: x;option 2;step b: y;end;same open: a, b"
  with_tool(() => {
    expect check(procedure, "Ana: x;Ben: x;Cy: y;Di: y") == printed(3, """
      Branch 1 (c = 1): can be staffed
        For example:
          open  Ana
          a     Ana
        Early signatures that would leave a batch stuck:
          If Cy or Di signs "open", nobody is left for "a".

      Branch 2 (c = 2): can be staffed
        For example:
          open  Cy
          b     Cy
        Early signatures that would leave a batch stuck:
          If Ana or Ben signs "open", nobody is left for "b".

      Summary: 2 of 2 branches can be staffed
        Risky signers, on at least one branch:
          open  Ana, Ben, Cy or Di (everyone who is qualified)
      A batch could get stuck.
      """)
  })
}

test "signatures that are only harmful together are reported" with scenarios {
  procedure = "step a: anyone;step b: anyone;step release: QP;different release: a, b"
  with_tool(() => {
    expect check(procedure, "Ana: none;Ben: QP;Cy: QP") == printed(3, """
      Branch 1: can be staffed
        For example:
          a        Ana
          b        Ana
          release  Ben
        Combinations that would leave a batch stuck, for example:
          If Ben signs "a" and Cy signs "b", nobody is left for "release".

      Summary: 1 of 1 branch can be staffed
        Risky combinations of signatures on 1 branch.
      A batch could get stuck.
      """)

    hurried = check(procedure, "Ana: none;Ben: QP;Cy: QP", "--effort 0")
    expect hurried.stdout.contains(`The search for signatures that block "release" gave up.`)
    expect hurried.exit_code == 4
  })
}

test "a combination can take three signatures" with scenarios {
  steps = "step weigh: operator;step assay: analyst;step review: QA;step release: QP"
  people = "Ana: operator;Ben: analyst;Cy: QA;Di: operator, QP;Ed: analyst, QP;Flo: QA, QP"
  with_tool(() => {
    expect check("{steps};different release: weigh, assay, review", people) == printed(3, """
      Branch 1: can be staffed
        For example:
          weigh    Ana
          assay    Ben
          review   Cy
          release  Di
        Combinations that would leave a batch stuck, for example:
          If Di signs "weigh", Ed signs "assay" and Flo signs "review", nobody is left for "release".

      Summary: 1 of 1 branch can be staffed
        Risky combinations of signatures on 1 branch.
      A batch could get stuck.
      """)
  })
}

test "a dead end at one step doesn't hide one at another" with scenarios {
  steps = "step a: anyone;step b: anyone;step c: anyone;step review: QP;step release: QP"
  procedure = "{steps};different review: a, b;different release: a, b, c"
  with_tool(() => {
    ended = check(procedure, "Ana: none;Ben: QP;Cy: QP")
    expect ended.stdout.lines().filter(line => line.contains("nobody is left")) == [
      `    If Ben signs "a" and Cy signs "b", nobody is left for "review".`,
      `    If Ben signs "a" and Cy signs "c", nobody is left for "release".`,
    ]
  })
}

test "signatures that leave a step only a risky signer are reported" with scenarios {
  steps = "step a: QP;step b: QP;step review: anyone;step release: QP"
  with_tool(() => {
    expect check(
      "{steps};different review: a, b;same review, release",
      "Ana: none;Ben: QP;Cy: QP",
    ).stdout.contains(`If Ben signs "a" and Cy signs "b", nobody is left for "release".`)
  })
}

test "a report that couldn't be written doesn't pass for an all-clear" with scenarios {
  with_tool(() => {
    write_inputs(weighing, three_operators)
    process = start_command("procedure roster")
    process.close_output()
    expect process.wait_for_exit(1m) == 2
  })
}

test "a drawn department gets the report that trying everything gives" (seed: Int) with scenarios {
  with_tool(() => { _ = compare_with_model(Department.random(seed)) })
}

test "the same holds of many more departments, with each of the outcomes" with scenarios {
  set_time_limit(120s)
  with_tool(() => {
    var outcomes = Map<u8, Int>()
    for seed in 0..2000 {
      drawn = Department.random(seed)
      exit_code = compare_with_model(drawn)
      if drawn.routes.size > 1 { outcomes.increment(exit_code) }
    }

    expect outcomes[0] >= 200 and outcomes[1] >= 200 and outcomes[3] >= 200
  })
}
