// The report as --only cuts it down.
import random
import server/scenarios { CommandResult, run_command, write_file }
import ../department { Department }
import ../expected { cut_down, no_all_clear }
import ../main {
  check, check_drawn, example_procedure, example_roster, printed, refused, ring_of, three_operators,
  two_operators, weighing, with_tool,
}

fn check_only(procedure: Str, people: Str, values: List<Text>, options: Str = "") -> CommandResult {
  check(procedure, people, values.map(value => "--only '{value}' ").join("") + options)
}

fn example_with_only(value: Str) -> CommandResult {
  check_only(example_procedure.utf8_lossy(), example_roster.utf8_lossy(), [value])
}

const tested_products = """
  step weigh: operator
  choice product
    option sterile
      step fill: aseptic
      choice test result
        option passes
        option fails
          step retest sterility: micro
      end
    option oral
      step compress: press
      choice test result
        option passes
        option fails
          step retest hardness: analyst
      end
    option bulk
  end
  different weigh, fill
  """

const product_team = "Ana: operator, aseptic;Ben: operator, press;Cy: micro"

// A procedure in which it takes this qualification to pack a blister.
fn packing(qualification: Str) -> Text {
  blister = "option blister;step pack blister: {qualification}"
  choice = "choice packing;{blister};option bottle;step pack bottle: operator;end"
  "step weigh: operator;{choice};different weigh: pack blister, pack bottle"
}

const bottle_report = """
  Branch 2 (packing = bottle): can be staffed
    For example:
      weigh        Ana
      pack bottle  Ben

  Summary: 1 of 1 branch can be staffed
  """

test "a branch that's shown keeps its number, and the summary counts no other" with scenarios {
  with_tool(() => {
    expect example_with_only("assay result: fails") == printed(1, """
      Branch 2 (assay result = fails): IMPOSSIBLE
        No assignment can satisfy:
          line 5: step assay: analyst (qualified: Dev)
          line 10: step investigate: investigator (qualified: Dev)
          line 12: different assay: investigate, retest

      Summary: 0 of 1 branch can be staffed, 1 impossible
      This roster can't staff the procedure.
      """)
  })
}

test "the exit code is that of the worst branch that's shown" with scenarios {
  with_tool(() => {
    expect example_with_only("Assay  Result: PASSES") == printed(3, """
      Branch 1 (assay result = passes): can be staffed
        For example:
          weigh            Ana
          verify weighing  Elif
          compress         Ana
          assay            Dev
          close record     Ana
          release          Chloe
        Absences that would stop work:
          Without Dev, nobody is qualified for "assay".
        Early signatures that would leave a batch stuck:
          If Ben signs "compress", nobody is left for "close record".
        Combinations that would leave a batch stuck, for example:
          If Elif signs "verify weighing" and Chloe signs "compress", nobody is left for "release".

      Summary: 1 of 1 branch can be staffed
        Indispensable:
          Dev  on 1 branch
        Risky signers, on at least one branch:
          compress  Ben
        Risky combinations of signatures on 1 branch.
      A batch could get stuck.
      """)
  })
}

test "a branch is shown if it takes the option at any choice of that name" with scenarios {
  with_tool(() => {
    expect check_only(tested_products, product_team, ["test result: fails"]) == printed(1, """
      Branch 2 (product = sterile, test result = fails): can be staffed
        For example:
          weigh             Ben
          fill              Ana
          retest sterility  Cy
        Absences that would stop work:
          Without Ana, nobody is qualified for "fill".
          Without Ben, "weigh" and "fill" can't be staffed together (line 19).
          Without Cy, nobody is qualified for "retest sterility".
        Early signatures that would leave a batch stuck:
          If Ana signs "weigh", nobody is left for "fill".

      Branch 4 (product = oral, test result = fails): IMPOSSIBLE
        No assignment can satisfy:
          line 15: step retest hardness: analyst (qualified: nobody)

      Summary: 1 of 2 branches can be staffed, 1 impossible
        Indispensable:
          Ana  on 1 branch
          Ben  on 1 branch
          Cy   on 1 branch
        Risky signers, on at least one branch:
          weigh  Ana
      This roster can't staff the procedure.
      """)
  })
}

test "a branch is shown only if it takes all of the options" with scenarios {
  with_tool(() => {
    expect check_only(tested_products, product_team, ["test result: passes", "product: oral"])
      == printed(3, """
        Branch 3 (product = oral, test result = passes): can be staffed
          For example:
            weigh     Ana
            compress  Ben
          Absences that would stop work:
            Without Ben, nobody is qualified for "compress".

        Summary: 1 of 1 branch can be staffed
          Indispensable:
            Ben  on 1 branch
        A batch could get stuck.
        """)
  })
}

test "part of a procedure that's all clear is all clear" with scenarios {
  with_tool(() => {
    expect check_only(packing("operator"), three_operators, ["packing: bottle"])
      == printed(0, "{bottle_report}\nAll clear.")
  })
}

test "there's no all-clear if a branch that isn't shown has a problem" with scenarios {
  (people, full_exit_code) = each((three_operators, 1), ("{three_operators};Di: sealer", 3))
  with_tool(() => {
    expect check(packing("sealer"), people).exit_code == full_exit_code
    expect check_only(packing("sealer"), people, ["packing: bottle"])
      == printed(4, "{bottle_report}\n{no_all_clear}")
  })
}

test "there's no all-clear if a search gives up on a branch that isn't shown" with scenarios {
  procedure = "choice lot;option small;option large;{ring_of(4)};end"
  with_tool(() => {
    expect check_only(procedure, two_operators, ["lot: small"], "--effort 0") == printed(4, """
      Branch 1 (lot = small): can be staffed

      Summary: 1 of 1 branch can be staffed
      {no_all_clear}
      """)
  })
}

test "a mistake in --only is refused with no report" with scenarios {
  with_tool(() => {
    expect check_only(packing("operator"), three_operators, ["packing"])
      == refused(`--only: expected "CHOICE: OPTION", but got "packing"`)
    expect check_only(weighing, three_operators, ["packing: bottle"])
      == refused(`--only: there's no choice "packing"`)
    expect check_only(packing("operator"), three_operators, ["packing: sachet"])
      == refused(`--only: the choice "packing" has no option "sachet"`)
    expect check_only(tested_products, product_team, ["product: bulk", "test result: fails"])
      == refused(`--only: no branch takes "product: bulk" and "test result: fails" together`)
  })
}

test "--only is refused with --batch" with scenarios {
  with_tool(() => {
    write_file("batch", "signed weigh: Ana\n")
    expect check_only(packing("operator"), three_operators, ["packing: bottle"], "--batch batch")
      == refused(`--only can't go with --batch: use "took" in the batch file (see --help)`)
  })
}

test "the help describes --only" with scenarios {
  with_tool(() => {
    expect run_command("--help").stdout.contains("--only CHOICE:OPTION")
  })
}

test "a drawn report that's cut down has just the branches asked for, as they were" with scenarios {
  set_time_limit(120s)
  with_tool(() => {
    var outcomes = Map<Int, Int>()
    for seed in 0..2000 {
      drawn = Department.random(seed)
      if drawn.routes.size == 1 { continue }

      var rng = random.new(seed + 1)
      made = drawn.routes.flat_map(route => route.decisions)
      decisions = List.filled_by(rng.between(1, 3), _ => made[rng.below(made.size)])
      values = decisions.map(decision => decision.replace(" = ", ": "))
      ended = check_only(drawn.procedure(), drawn.roster(), values)
      expect (ended.exit_code, ended.stdout)
        == cut_down(drawn, check_drawn(drawn).stdout, decisions)
      expect ended.stderr.contains("--only: no branch takes") == (ended.exit_code == 2)
      outcomes.increment(ended.exit_code)
    }

    expect outcomes.size == 5 and outcomes.all((_, count) => count >= 50)
  })
}
