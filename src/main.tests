// These tests run the real main on a simulated machine.
import random { Rng }
import unicode
import server/scenarios { CommandResult, run_command, start_command, write_file }
import ./department { Department }
import ./expected { check_report, cut_down, no_all_clear }
import ./played { DrawnBatch, Printed }

fn with_tool(scene: fn()) { scenarios.run(main, autostart: false, scene) }

// In both texts, a semicolon stands for a line break.
fn write_inputs(procedure: Str, people: Str) {
  write_file("procedure", procedure.replace(";", "\n"))
  write_file("roster", people.replace(";", "\n"))
}

fn check(procedure: Str, people: Str, options: Str = "") -> CommandResult {
  write_inputs(procedure, people)
  run_command("procedure roster {options}")
}

fn printed(exit_code: u8, report: Str) -> CommandResult {
  CommandResult { exit_code, stdout: "{report}\n" }
}

fn refused(message: Str) -> CommandResult {
  CommandResult { exit_code: 2, stderr: "enough-to-sign: {message}\n" }
}

const weighing = "step weigh: operator;step verify: operator;different weigh, verify"
const two_operators = "Ana: operator;Ben: operator"
const three_operators = "{two_operators};Cy: operator"

const example_procedure: [u8] = embed "../examples/tablets.procedure"
const example_roster: [u8] = embed "../examples/day-shift.roster"
const example_report: [u8] = embed "../examples/tablets.report"

test "the README's example" with scenarios {
  with_tool(() => {
    write_file("procedure", example_procedure)
    write_file("roster", example_roster)
    expect run_command("procedure roster")
      == CommandResult { exit_code: 1, stdout: example_report.utf8_lossy() }
  })
}

const example_batch: [u8] = embed "../examples/0417.batch"
const example_advice: [u8] = embed "../examples/0417.advice"

test "the README's example of a batch" with scenarios {
  with_tool(() => {
    write_file("procedure", example_procedure)
    write_file("roster", example_roster)
    write_file("batch", example_batch)
    expect run_command("procedure roster --batch batch")
      == CommandResult { exit_code: 3, stdout: example_advice.utf8_lossy() }
  })
}

test "a procedure with people to spare is all clear" with scenarios {
  with_tool(() => {
    expect check(weighing, three_operators) == printed(0, """
      Branch 1: can be staffed
        For example:
          weigh   Ana
          verify  Ben

      Summary: 1 of 1 branch can be staffed
      All clear.
      """)
  })
}

test "an impossible branch is reported beside one that can be staffed" with scenarios {
  procedure = "choice lot;option small;option large;{weighing};end"
  with_tool(() => {
    expect check(procedure, "Ana: operator") == printed(1, """
      Branch 1 (lot = small): can be staffed

      Branch 2 (lot = large): IMPOSSIBLE
        No assignment can satisfy:
          line 4: step weigh: operator (qualified: Ana)
          line 5: step verify: operator (qualified: Ana)
          line 6: different weigh, verify

      Summary: 1 of 2 branches can be staffed, 1 impossible
      This roster can't staff the procedure.
      """)
  })
}

test "a step that nobody is qualified for is singled out" with scenarios {
  with_tool(() => {
    expect check("{weighing};step release: QP", two_operators).stdout
      .contains("satisfy:\n    line 4: step release: QP (qualified: nobody)\n\n")
  })
}

test "steps on exclusive branches never constrain each other" with scenarios {
  procedure = "choice c;option 1;step a: x;option 2;step b: y;end;same a, b;different a, b"
  with_tool(() => {
    expect check(procedure, "Ana: x;Ben: x;Cy: y;Di: y").exit_code == 0
  })
}

test "a search that gives up is neither impossible nor all clear" with scenarios {
  steps = "step a: operator;step b: operator;step c: operator;step d: operator"
  with_tool(() => {
    expect check("{steps};different a: b, d;different c: b, d", two_operators, "--effort 0")
      == printed(4, """
        Branch 1: UNDECIDED
          The search for an assignment gave up.

        Summary: 0 of 1 branch can be staffed, 1 undecided
          Some searches gave up. A higher --effort may settle them.
        No problem was found, but that isn't an all-clear.
        """)
  })
}

test "the last --effort is the one that counts" with scenarios {
  steps = "step a: operator;step b: operator;step c: operator;step d: operator"
  procedure = "{steps};different a: b, d;different c: b, d"
  with_tool(() => {
    expect check(procedure, two_operators, "--effort 9 --effort 0").exit_code == 4
    expect check(procedure, two_operators, "--effort 0 --effort 9").exit_code == 3
  })
}

test "the people whose absence would stop work are named" with scenarios {
  with_tool(() => {
    expect check("{weighing};step release: QP", "{two_operators};Dana: QP") == printed(3, """
      Branch 1: can be staffed
        For example:
          weigh    Ana
          verify   Ben
          release  Dana
        Absences that would stop work:
          Without Ana, "weigh" and "verify" can't be staffed together (line 3).
          Without Ben, "weigh" and "verify" can't be staffed together (line 3).
          Without Dana, nobody is qualified for "release".

      Summary: 1 of 1 branch can be staffed
        Indispensable:
          Ana   on 1 branch
          Ben   on 1 branch
          Dana  on 1 branch
      A batch could get stuck.
      """)
  })
}

// Five steps in a ring need three people, and it takes guesses to learn that two won't do.
test "nobody is called indispensable when the search without them gives up" with scenarios {
  steps = ["a", "b", "c", "d", "e"].map(name => "step {name}: operator").join(";")
  ring = "{steps};different a: b, e;different c: b, d;different d, e"
  with_tool(() => {
    hurried = check(ring, three_operators, "--effort 0")
    expect hurried.stdout.contains("  Undecided absences:\n    The search without Ana gave up.\n")
    expect not hurried.stdout.contains("Indispensable") and not hurried.stdout.contains("Without")
    expect hurried.exit_code == 4
    expect check(ring, three_operators).stdout.contains("Indispensable:\n    Ana  on 1 branch")
  })
}

test "a signer who suits only one option is warned about on the other" with scenarios {
  procedure = "step open: anyone;choice c;option 1;step a: x;option 2;step b: y;end;same open: a, b"
  with_tool(() => {
    expect check(procedure, "Ana: x;Ben: x;Cy: y;Di: y") == printed(3, """
      Branch 1 (c = 1): can be staffed
        For example:
          open  Ana
          a     Ana
        Early signatures that would leave a batch stuck:
          If Cy or Di signs "open", nobody is left for "a".

      Branch 2 (c = 2): can be staffed
        For example:
          open  Cy
          b     Cy
        Early signatures that would leave a batch stuck:
          If Ana or Ben signs "open", nobody is left for "b".

      Summary: 2 of 2 branches can be staffed
        Risky signers, on at least one branch:
          open  Ana, Ben, Cy or Di (everyone who is qualified)
      A batch could get stuck.
      """)
  })
}

test "signatures that are only harmful together are reported" with scenarios {
  procedure = "step a: anyone;step b: anyone;step release: QP;different release: a, b"
  with_tool(() => {
    expect check(procedure, "Ana: none;Ben: QP;Cy: QP") == printed(3, """
      Branch 1: can be staffed
        For example:
          a        Ana
          b        Ana
          release  Ben
        Combinations that would leave a batch stuck, for example:
          If Ben signs "a" and Cy signs "b", nobody is left for "release".

      Summary: 1 of 1 branch can be staffed
        Risky combinations of signatures on 1 branch.
      A batch could get stuck.
      """)

    hurried = check(procedure, "Ana: none;Ben: QP;Cy: QP", "--effort 0")
    expect hurried.stdout.contains(`The search for signatures that block "release" gave up.`)
    expect hurried.exit_code == 4
  })
}

test "a dead end at one step doesn't hide one at another" with scenarios {
  steps = "step a: anyone;step b: anyone;step c: anyone;step review: QP;step release: QP"
  procedure = "{steps};different review: a, b;different release: a, b, c"
  with_tool(() => {
    ended = check(procedure, "Ana: none;Ben: QP;Cy: QP")
    expect ended.stdout.lines().filter(line => line.contains("nobody is left")) == [
      `    If Ben signs "a" and Cy signs "b", nobody is left for "review".`,
      `    If Ben signs "a" and Cy signs "c", nobody is left for "release".`,
    ]
  })
}

test "signatures that leave a step only a risky signer are reported" with scenarios {
  steps = "step a: QP;step b: QP;step review: anyone;step release: QP"
  with_tool(() => {
    expect check(
      "{steps};different review: a, b;same review, release",
      "Ana: none;Ben: QP;Cy: QP",
    ).stdout.contains(`If Ben signs "a" and Cy signs "b", nobody is left for "release".`)
  })
}

// Whoever approves the batch can't work on it, and so is always left to release it.
test "an independent approval before the work and after it is all clear" with scenarios {
  work = List.filled_by(10, number => "work {number}")
  steps = (["approve"] + work + ["release"]).map(name => "step {name}: operator").join(";")
  rules = "different approve: {work.join(", ")};different release: {work.join(", ")}"
  with_tool(() => {
    expect check("{steps};{rules}", "{three_operators};Di: operator;Ed: operator").exit_code == 0
  })
}

// A procedure in which anyone may do the work, and each sign-off is independent of all of it. A
// sign-off is given by how many people are qualified for it, counting from the top of the roster.
fn with_sign_offs(before: [Int], pairs_of_steps: Int, after: [Int]) -> Text {
  work = List.filled_by(pairs_of_steps, at => "do {at}, verify {at}")
  var lines = List<Text>()
  for at, team in before { lines.push(sign_off("approve {at}", team, work)) }
  for at, pair in work {
    lines.push("step do {at}: anyone;step verify {at}: anyone;different {pair}")
  }

  for at, team in after { lines.push(sign_off("release {at}", team, work)) }
  lines.join(";")
}

fn sign_off(name: Str, team: Int, work: [Text]) -> Text {
  "step {name}: top {team};different {name}: {work.join(", ")}"
}

fn ranked_roster(people: Int) -> Text {
  List
    .filled_by(people, rank => {
      "p{rank}: " + List.filled_by(people - rank, below => "top {rank + below + 1}").join(", ")
    })
    .join(";")
}

// These are too large for the model. There's work enough to use up any team, so a release is safe
// just when someone who is qualified for it had to approve the batch.
test "sign-offs in a department of a real size are decided" (seed: Int) with scenarios {
  var rng = random.new(seed)
  people = rng.between(5, 15)
  before = List.filled_by(rng.between(0, 3), _ => rng.between(2, people))
  after = List.filled_by(rng.between(1, 3), _ => rng.between(2, people))
  procedure = with_sign_offs(before, rng.between(8, 15), after)
  is_safe = after.all(releasers => before.any(approvers => approvers <= releasers))
  with_tool(() => {
    ended = check(procedure, ranked_roster(people))
    expect not ended.stdout.contains("gave up")
    expect ended.exit_code == if is_safe { 0 } else { 3 }
  })
}

// Only one of the author and the approver can review, so the other is always left to release.
test "two sign-offs and one review are all clear" with scenarios {
  (people, work_steps) = each((5, 6), (10, 12), (4, 30), (15, 30))
  work = List.filled_by(work_steps, at => "w{at + 1}")
  steps = (["author", "approve"] + work + ["review", "release"]).map(name => "step {name}: x")
  rules = ["author: approve,", "approve:", "release: review,"].map(
    start => "different {start} {work.join(", ")}"
  )
  team = List.filled_by(people, at => "P{at + 1}: x").join(";")
  with_tool(() => {
    expect check((steps + rules).join(";"), team) == printed(0, """
      Branch 1: can be staffed
        For example:
          author   P1
          approve  P2
          {work.map(name => "{name.pad_end(9)}P3").join("\n    ")}
          review   P2
          release  P1

      Summary: 1 of 1 branch can be staffed
      All clear.
      """)
  })
}

// The members of a panel all differ, and do no work. The releaser has neither worked nor reviewed.
// The release comes last, and the other steps in any order that has the panel before the work.
fn with_panel(members: Int, pairs_of_steps: Int, reviews: Int, edit rng: Rng) -> Text {
  work = List.filled_by(pairs_of_steps, at => "do {at}, verify {at}")
  var lines = List<Text>()
  for at in 0..members {
    others = List.filled_by(at, earlier => "approve {earlier}") + work
    lines.push("step approve {at}: anyone;different approve {at}: {others.join(", ")}")
  }

  for at, pair in work {
    lines.push("step do {at}: anyone;step verify {at}: anyone;different {pair}, release")
  }

  for at in 0..reviews {
    review = "step review {at}: anyone;different review {at}, release"
    lines.insert(rng.between(0, lines.size), review)
  }

  "{lines.join(";")};step release: QP"
}

// Every QP can be used up, unless they outnumber the steps that do that, or the panel has to have
// more of them than there are reviews.
test "a panel of any size is decided, however many reviews there are" (seed: Int) with scenarios {
  var rng = random.new(seed)
  (members, pairs_of_steps, reviews) = (rng.between(1, 5), rng.between(1, 15), rng.between(0, 3))
  (people, trainees) = (rng.between(members + 3, 15), rng.between(0, 2))
  var team = List.filled_by(people, at => "p{at}: {if at < trainees { "none" } else { "QP" }}")
  rng.shuffle(edit team)
  procedure = with_panel(members, pairs_of_steps, reviews, edit rng)
  is_safe = people - trainees > 2 * pairs_of_steps + reviews or members - trainees > reviews
  with_tool(() => {
    ended = check(procedure, team.join(";"))
    expect not ended.stdout.contains("gave up")
    expect ended.exit_code == if is_safe { 0 } else { 3 }
    if not is_safe {
      expect check(procedure, team.join(";"), "--effort 0").exit_code == 4
    }
  })
}

// The release is only blocked if Ana both approves and reviews, and the rest of her team do work.
test "a dead end that keeps someone for a sign-off is found without giving up" with scenarios {
  work = List.filled_by(10, number => "work {number}")
  steps = work.map(name => "step {name}: anyone").join(";")
  rules =
    ["approve:", "review:", "release: review,"].map(start => "different {start} {work.join(", ")}")
  procedure = "step approve: QP;{steps};step review: QA;step release: QP;{rules.join(";")}"
  people = "Ana: QA, QP;Ben: QA;" + List.filled_by(7, number => "p{number}: QP").join(";")
  with_tool(() => {
    ended = check(procedure, people)
    expect ended.stdout.contains(`Ana signs "review", nobody is left for "release".`)
    expect not ended.stdout.contains("gave up")
  })
}

test "a mistake is reported with its file and line" with scenarios {
  with_tool(() => {
    expect check("step a: x;same a, b", "Ana: x") == refused(`procedure:2: there's no step "b"`)
    expect check("step a: x", "Ana: x;ana: y")
      == refused("roster:2: ana is already listed on line 1")
    expect run_command("missing roster") == refused("missing: no such file or folder")
    expect run_command("procedure").exit_code == 2
    expect check(weighing, two_operators, "--effort -1").exit_code == 2
    expect run_command("--help").stdout.contains("usage")
  })
}

const misplaced_hash = `a name can't have a "#", and a comment goes on a line of its own`

test "a # after other text is refused in either file" with scenarios {
  steps = "step weigh: operator;step verify: operator;step release: operator"
  with_tool(() => {
    expect check("step fill: line # B", "Ana: line # A;Ben: line # A")
      == refused("procedure:1: {misplaced_hash}")
    expect check("step weigh: operator", "Ana: operator;Ben: operator   # in training")
      == refused("roster:2: {misplaced_hash}")
    expect check("{steps};different weigh, verify # B, release", three_operators)
      == refused("procedure:4: {misplaced_hash}")
  })
}

test "a comment on a line of its own is skipped in either file" with scenarios {
  procedure = "# 1. Weighing, on line # B;  #step verify: checker;step weigh: operator"
  people = "## Day shift;Ana: operator;\t# Cy: press #2;Ben: operator"
  with_tool(() => {
    expect check(procedure, people) == printed(0, """
      Branch 1: can be staffed
        For example:
          weigh  Ana

      Summary: 1 of 1 branch can be staffed
      All clear.
      """)
  })
}

test "a qualification isn't cut short at a #" with scenarios {
  with_tool(() => {
    expect check("step weigh: press #2", "A: press #1;B: press #1")
      == refused("procedure:1: {misplaced_hash}")
    expect check("step weigh: press", "A: press #1;B: press #1")
      == refused("roster:1: {misplaced_hash}")
    expect check("step weigh: press", "A: press;#12: press")
      == refused(`roster:2: a name can't have a "#", and a comment here can't begin with a number`)
    expect check("step weigh: press 2", "A: press 1;B: press 1").exit_code == 1
  })
}

fn named_twice(name: Str, first_line: Int, later_line: Int) -> CommandResult {
  clash = "another choice \"{name}\", on line {first_line}, can be on the same branch"
  refused("procedure:{later_line}: {clash}, so rename one or merge them")
}

const result_choice = "choice result;option passes;option fails;end"

test "a choice can't have the name of one that it follows" with scenarios {
  making = "option sterile;step sterilize: aseptic;option oral;step blend: operator;end"
  packing = "option sterile;step seal: operator;option oral;step bottle: aseptic;end"
  steps = "choice product;{making};step inspect: operator;choice product;{packing}"
  with_tool(() => {
    expect check("{steps};different sterilize, bottle", "Ana: aseptic, operator;Ben: operator")
      == named_twice("product", 1, 8)
  })
}

test "a choice can't have the name of one that it's inside" with scenarios {
  inner = "choice RESULT;option passes;option fails;end"
  procedure = "step weigh: operator;choice result;option passes;option fails;{inner};end"
  with_tool(() => {
    expect check(procedure, two_operators) == named_twice("result", 2, 5)
  })
}

test "choices in the options of separate choices can't share a name" with scenarios {
  assay = "choice assay;option skipped;option run;{result_choice};end"
  dissolution = "choice dissolution;option run;{result_choice};option skipped;end"
  with_tool(() => {
    expect check("step weigh: operator;{assay};{dissolution}", two_operators)
      == named_twice("result", 5, 12)
  })
}

test "choices under different options of one choice may share a name" with scenarios {
  coating = "choice coating;option plain;option coated;{result_choice};end"
  product = "choice product;option sterile;{result_choice};option oral;{coating};end"
  with_tool(() => {
    expect check("step weigh: operator;{product}", two_operators) == printed(0, """
      Branch 1 (product = sterile, result = passes): can be staffed
        For example:
          weigh  Ana

      Branch 2 (product = sterile, result = fails): can be staffed
        For example:
          weigh  Ana

      Branch 3 (product = oral, coating = plain): can be staffed
        For example:
          weigh  Ana

      Branch 4 (product = oral, coating = coated, result = passes): can be staffed
        For example:
          weigh  Ana

      Branch 5 (product = oral, coating = coated, result = fails): can be staffed
        For example:
          weigh  Ana

      Summary: 5 of 5 branches can be staffed
      All clear.
      """)
  })
}

test "one person under two spellings can't verify their own work" with scenarios {
  (name, respelled) = each(
    ("Ayşe Yılmaz", "AYŞE YILMAZ"),
    ("Ali", "ALİ"),
    ("De Luca", "DeLuca"),
    ("O'Neil", "O’Neil"),
  )

  with_tool(() => {
    expect check(weighing, "{name}: operator;{respelled}: operator;Ben: operator")
      == refused("roster:2: {respelled} is already listed on line 1")
  })
}

const witnessing = "step weigh: operator;step witness: anyone;different weigh, witness"

test "a heading in a roster can't sign a step" with scenarios {
  advice = `write "NAME: none" for someone with no qualification, and begin a heading with "#"`
  with_tool(() => {
    expect check(witnessing, "Day shift:;{two_operators}") == refused("roster:1: {advice}")
    expect check(witnessing, "# Day shift:;{two_operators}").exit_code == 3
    expect check(witnessing, "Cy: none;{two_operators}").exit_code == 0
  })
}

test "someone who is crossed off the roster can't sign a step" with scenarios {
  advice = `begin a person's name with a letter or a digit, and a comment with "#"`
  with_tool(() => {
    expect check(witnessing, "{two_operators};// Cy: operator") == refused("roster:3: {advice}")
  })
}

test "a step can't ask for none" with scenarios {
  needs = each("none", "NONE", "operator, None", "none, anyone")
  with_tool(() => {
    expect check("step weigh: operator;step witness: {needs}", "{two_operators};Cy: none")
      == refused(`procedure:2: a step can't ask for "none": write "anyone" if anyone may sign it`)
  })
}

test "a report that couldn't be written doesn't pass for an all-clear" with scenarios {
  with_tool(() => {
    write_inputs(weighing, three_operators)
    process = start_command("procedure roster")
    process.close_output()
    expect process.wait_for_exit(1m) == 2
  })
}

fn check_drawn(drawn: Department, options: Str = "") -> CommandResult {
  check(drawn.procedure(), drawn.roster(), options)
}

// Returns the exit code.
fn compare_with_model(drawn: Department) -> u8 {
  ended = check_drawn(drawn)
  expect ended.exit_code == drawn.exit_code() and ended.stderr == ""
  check_report(drawn, ended.stdout)
  drawn.exit_code()
}

test "a drawn department gets the report that trying everything gives" (seed: Int) with scenarios {
  with_tool(() => { _ = compare_with_model(Department.random(seed)) })
}

test "the same holds of many more departments, with each of the outcomes" with scenarios {
  set_time_limit(120s)
  with_tool(() => {
    var outcomes = Map<u8, Int>()
    for seed in 0..2000 {
      drawn = Department.random(seed)
      exit_code = compare_with_model(drawn)
      if drawn.routes.size > 1 { outcomes.increment(exit_code) }
    }

    expect outcomes[0] >= 200 and outcomes[1] >= 200 and outcomes[3] >= 200
  })
}

test "a report that's made in a hurry is either complete, or says that it isn't" with scenarios {
  set_time_limit(120s)
  with_tool(() => {
    var unfinished = 0
    for seed in 0..2000 {
      drawn = Department.random(seed)
      hurried = check_drawn(drawn, "--effort {seed % 2}")
      if not hurried.stdout.contains(" gave up.\n") {
        expect hurried.exit_code == drawn.exit_code()
        check_report(drawn, hurried.stdout)
        continue
      }

      unfinished += 1
      expect hurried.stdout.contains("Some searches gave up.")
      expect not hurried.stdout.contains("All clear.")
      expect (hurried.exit_code, drawn.exit_code()) is (1, 1) | (3, 1 | 3) | (4, _)
    }

    expect unfinished >= 50
  })
}

fn check_only(procedure: Str, people: Str, values: List<Text>, options: Str = "") -> CommandResult {
  check(procedure, people, values.map(value => "--only '{value}' ").join("") + options)
}

fn example_with_only(value: Str) -> CommandResult {
  check_only(example_procedure.utf8_lossy(), example_roster.utf8_lossy(), [value])
}

test "a branch that's shown keeps its number, and the summary counts no other" with scenarios {
  with_tool(() => {
    expect example_with_only("assay result: fails") == printed(1, """
      Branch 2 (assay result = fails): IMPOSSIBLE
        No assignment can satisfy:
          line 5: step assay: analyst (qualified: Dev)
          line 10: step investigate: investigator (qualified: Dev)
          line 12: different assay: investigate, retest

      Summary: 0 of 1 branch can be staffed, 1 impossible
      This roster can't staff the procedure.
      """)
  })
}

test "the exit code is that of the worst branch that's shown" with scenarios {
  with_tool(() => {
    expect example_with_only("Assay  Result: PASSES") == printed(3, """
      Branch 1 (assay result = passes): can be staffed
        For example:
          weigh            Ana
          verify weighing  Elif
          compress         Ana
          assay            Dev
          close record     Ana
          release          Chloe
        Absences that would stop work:
          Without Dev, nobody is qualified for "assay".
        Early signatures that would leave a batch stuck:
          If Ben signs "compress", nobody is left for "close record".
        Combinations that would leave a batch stuck, for example:
          If Elif signs "verify weighing" and Chloe signs "compress", nobody is left for "release".

      Summary: 1 of 1 branch can be staffed
        Indispensable:
          Dev  on 1 branch
        Risky signers, on at least one branch:
          compress  Ben
        Risky combinations of signatures on 1 branch.
      A batch could get stuck.
      """)
  })
}

const tested_products = """
  step weigh: operator
  choice product
    option sterile
      step fill: aseptic
      choice test result
        option passes
        option fails
          step retest sterility: micro
      end
    option oral
      step compress: press
      choice test result
        option passes
        option fails
          step retest hardness: analyst
      end
    option bulk
  end
  different weigh, fill
  """

const product_team = "Ana: operator, aseptic;Ben: operator, press;Cy: micro"

test "a branch is shown if it takes the option at any choice of that name" with scenarios {
  with_tool(() => {
    expect check_only(tested_products, product_team, ["test result: fails"]) == printed(1, """
      Branch 2 (product = sterile, test result = fails): can be staffed
        For example:
          weigh             Ben
          fill              Ana
          retest sterility  Cy
        Absences that would stop work:
          Without Ana, nobody is qualified for "fill".
          Without Ben, "weigh" and "fill" can't be staffed together (line 19).
          Without Cy, nobody is qualified for "retest sterility".
        Early signatures that would leave a batch stuck:
          If Ana signs "weigh", nobody is left for "fill".

      Branch 4 (product = oral, test result = fails): IMPOSSIBLE
        No assignment can satisfy:
          line 15: step retest hardness: analyst (qualified: nobody)

      Summary: 1 of 2 branches can be staffed, 1 impossible
        Indispensable:
          Ana  on 1 branch
          Ben  on 1 branch
          Cy   on 1 branch
        Risky signers, on at least one branch:
          weigh  Ana
      This roster can't staff the procedure.
      """)
  })
}

test "a branch is shown only if it takes all of the options" with scenarios {
  with_tool(() => {
    expect check_only(tested_products, product_team, ["test result: passes", "product: oral"])
      == printed(3, """
        Branch 3 (product = oral, test result = passes): can be staffed
          For example:
            weigh     Ana
            compress  Ben
          Absences that would stop work:
            Without Ben, nobody is qualified for "compress".

        Summary: 1 of 1 branch can be staffed
          Indispensable:
            Ben  on 1 branch
        A batch could get stuck.
        """)
  })
}

// A procedure in which it takes this qualification to pack a blister.
fn packing(qualification: Str) -> Text {
  blister = "option blister;step pack blister: {qualification}"
  choice = "choice packing;{blister};option bottle;step pack bottle: operator;end"
  "step weigh: operator;{choice};different weigh: pack blister, pack bottle"
}

const bottle_report = """
  Branch 2 (packing = bottle): can be staffed
    For example:
      weigh        Ana
      pack bottle  Ben

  Summary: 1 of 1 branch can be staffed
  """

test "part of a procedure that's all clear is all clear" with scenarios {
  with_tool(() => {
    expect check_only(packing("operator"), three_operators, ["packing: bottle"])
      == printed(0, "{bottle_report}\nAll clear.")
  })
}

test "there's no all-clear if a branch that isn't shown has a problem" with scenarios {
  (people, full_exit_code) = each((three_operators, 1), ("{three_operators};Di: sealer", 3))
  with_tool(() => {
    expect check(packing("sealer"), people).exit_code == full_exit_code
    expect check_only(packing("sealer"), people, ["packing: bottle"])
      == printed(4, "{bottle_report}\n{no_all_clear}")
  })
}

test "there's no all-clear if a search gives up on a branch that isn't shown" with scenarios {
  steps = "step a: operator;step b: operator;step c: operator;step d: operator"
  procedure = "choice lot;option small;option large;{steps};end;different a: b, d;different c: b, d"
  with_tool(() => {
    expect check_only(procedure, two_operators, ["lot: small"], "--effort 0") == printed(4, """
      Branch 1 (lot = small): can be staffed

      Summary: 1 of 1 branch can be staffed
      {no_all_clear}
      """)
  })
}

test "a mistake in --only is refused with no report" with scenarios {
  with_tool(() => {
    expect check_only(packing("operator"), three_operators, ["packing"])
      == refused(`--only: expected "CHOICE: OPTION", but got "packing"`)
    expect check_only(weighing, three_operators, ["packing: bottle"])
      == refused(`--only: there's no choice "packing"`)
    expect check_only(packing("operator"), three_operators, ["packing: sachet"])
      == refused(`--only: the choice "packing" has no option "sachet"`)
    expect check_only(tested_products, product_team, ["product: bulk", "test result: fails"])
      == refused(`--only: no branch takes "product: bulk" and "test result: fails" together`)
  })
}

test "--only is refused with --batch" with scenarios {
  with_tool(() => {
    write_file("batch", "signed weigh: Ana\n")
    expect check_only(packing("operator"), three_operators, ["packing: bottle"], "--batch batch")
      == refused(`--only can't go with --batch: use "took" in the batch file (see --help)`)
  })
}

test "the help describes --only" with scenarios {
  with_tool(() => {
    expect run_command("--help").stdout.contains("--only CHOICE:OPTION")
  })
}

test "a drawn report that's cut down has just the branches asked for, as they were" with scenarios {
  set_time_limit(120s)
  with_tool(() => {
    var outcomes = Map<Int, Int>()
    for seed in 0..2000 {
      drawn = Department.random(seed)
      if drawn.routes.size == 1 { continue }

      var rng = random.new(seed + 1)
      made = drawn.routes.flat_map(route => route.decisions)
      decisions = List.filled_by(rng.between(1, 3), _ => made[rng.below(made.size)])
      values = decisions.map(decision => decision.replace(" = ", ": "))
      ended = check_only(drawn.procedure(), drawn.roster(), values)
      expect (ended.exit_code, ended.stdout)
        == cut_down(drawn, check_drawn(drawn).stdout, decisions)
      expect ended.stderr.contains("--only: no branch takes") == (ended.exit_code == 2)
      outcomes.increment(ended.exit_code)
    }

    expect outcomes.size == 5 and outcomes.all((_, count) => count >= 50)
  })
}

fn advice_on(procedure: Str, people: Str, batch: Str, options: Str = "") -> CommandResult {
  write_file("batch", batch.replace(";", "\n"))
  check(procedure, people, "--batch batch {options}")
}

test "a signer who is needed later would leave the batch stuck" with scenarios {
  steps = "step weigh: operator;step record review: QA;step release: QP"
  procedure = "{steps};different record review: weigh, release"
  people = "Ana: operator, QA;Hana: QA;Ivo: QA, QP;De Luca: QA, QP"
  with_tool(() => {
    expect advice_on(procedure, people, "# Batch 0417;away DeLuca;signed Weigh: ana")
      == refused("batch:2: DeLuca isn't on the roster")
    expect advice_on(procedure, people, "# Batch 0417;away De Luca;signed Weigh: ana")
      == printed(0, """
        Next: step record review
          Hana: safe
          Ivo: stuck
        The batch is safe.
        """)
  })
}

test "a batch is risky if a signer has to be picked before the option is known" with scenarios {
  product = "choice product;option sterile;step fill: aseptic;option oral;step compress: press;end"
  rules = "same weigh: fill, compress;different clear line, weigh"
  procedure = "step clear line: operator;step weigh: operator;{product};{rules}"
  people = "Ana: operator, aseptic;Ben: operator, press;Cy: operator"
  with_tool(() => {
    expect advice_on(procedure, people, "") == printed(3, """
      Next: step clear line
        Ana: risky (1 of 2 branches can be finished)
        Ben: risky (1 of 2 branches can be finished)
        Cy: risky (2 of 2 branches can be finished)
      The batch is risky.
      """)

    expect advice_on(procedure, people, "took product: oral") == printed(0, """
      Next: step clear line
        Ana: safe
        Ben: stuck
        Cy: safe
      The batch is safe.
      """)
  })
}

test "each dead end is named once, with the options that come before it" with scenarios {
  retest = "step investigate: investigator;step retest: analyst;different assay, retest"
  packs = "option blister;step pack blister: operator;option bottle;step pack bottle: bottler"
  assay = "step assay: analyst;choice assay result;option passes;option fails;{retest};end"
  people = "Ana: operator;Ben: bottler;Dev: analyst, investigator;Eve: analyst"
  with_tool(() => {
    expect advice_on(
      "{assay};choice packing;{packs};end",
      people,
      "signed assay: Dev;away Eve, Ben",
    )
      == printed(3, """
        Next: choice assay result
          passes: risky (1 of 2 branches can be finished)
          fails: stuck
        If assay result = passes, packing = bottle, nobody is left for "pack bottle".
        If assay result = fails, nobody is left for "retest".
        The batch is risky.
        """)
  })
}

test "a batch is stuck if someone who has to sign again is away" with scenarios {
  steps = "step compress: operator;step inspect: checker;step close record: operator"
  procedure = "{steps};same compress, close record"
  with_tool(() => {
    expect advice_on(procedure, "{two_operators};Chloe: checker", "signed compress: Ana;away Ana")
      == printed(1, """
        Next: step inspect
          Chloe: stuck
        Nobody is left for "close record".
        The batch is stuck.
        """)
  })
}

test "a batch that breaks a rule gets no advice" with scenarios {
  batch = "signed release: Ana;signed weigh: Ana;signed verify: Ana"
  with_tool(() => {
    expect advice_on("{weighing}, release;step release: QP", "{two_operators};Jo: QP", batch)
      == printed(5, """
        Broken: line 3: different weigh, verify, release
        Broken: line 4: step release: QP
        The batch breaks the procedure.
        """)
  })
}

test "a batch with nothing left to sign or choose is complete" with scenarios {
  result = "choice result;option passes;option fails"
  sterile = "option sterile;{result};step refilter: operator;end"
  oral = "option oral;{result};step rework: operator;end"
  procedure =
    "step weigh: operator;choice product;{sterile};{oral};end;different weigh: refilter, rework"
  batch = "took result: fails;signed rework: Ben;away Ana;took product: oral;signed weigh: Ana"
  with_tool(() => {
    expect advice_on(procedure, two_operators, batch) == printed(0, "The batch is complete.")
  })
}

test "a mistake in a batch is reported with its file and line" with scenarios {
  result = "choice result;option passes;option fails;step retest: analyst;end"
  procedure = "step assay: analyst;{result};step release: QP"
  with_tool(() => {
    expect advice_on(procedure, "Dev: analyst;Jo: QP", "signed assay: Dev;signed release: Jo")
      == refused(
        `batch:2: "release" is signed, but no option is given for the earlier choice "result"`
      )

    expect run_command("procedure roster --batch missing")
      == refused("missing: no such file or folder")
  })
}

test "a signature that nobody gave can't complete a batch" with scenarios {
  name = each("Ben?", "~~Ben~~", "N/A", "Li Na")
  people = "{two_operators};NA: operator;Lina: operator"
  with_tool(() => {
    expect advice_on(weighing, people, "signed weigh: Ana;signed verify: {name}")
      == refused("batch:2: {name} isn't on the roster")
  })
}

test "a second --batch can't hide the first" with scenarios {
  with_tool(() => {
    write_file("other", "away Cy\n")
    broken = "signed weigh: Ana;signed verify: Ana"
    second = each("--batch other", "--batch=other", "--effort 9 --batch other", "--batch batch")
    expect advice_on(weighing, three_operators, broken, second)
      == refused("--batch was given twice (see --help)")
  })
}

test "advice says undecided where a search gave up" with scenarios {
  triangle = "step a: a;step b: b;step c: c;different a, b, c"
  procedure = "step start: a;choice lot;option small;option large;step d: d;end;{triangle}"
  people = "Ana: a, b;Ben: a, c;Cy: b, c"
  with_tool(() => {
    expect advice_on(procedure, people, "", "--effort 0") == printed(4, """
      Next: step start
        Ana: undecided
        Ben: undecided
      If lot = small, it's undecided whether the batch can be finished.
      If lot = large, nobody is left for "d".
      The batch is undecided.
      """)

    expect advice_on("{triangle};step d: d", people, "", "--effort 0") == printed(1, """
      Next: step a
        Ana: stuck
        Ben: stuck
      It's undecided which step nobody is left for.
      The batch is stuck.
      """)
  })
}

test "advice that couldn't be written doesn't pass for a safe batch" with scenarios {
  with_tool(() => {
    expect advice_on(weighing, three_operators, "").exit_code == 0
    process = start_command("procedure roster --batch batch")
    process.close_output()
    expect process.wait_for_exit(1m) == 2
  })
}

fn advice_on_drawn(batch: DrawnBatch, seed: Int, options: Str = "") -> CommandResult {
  advice_on(batch.drawn.procedure(), batch.drawn.roster(), batch.file(seed), options)
}

fn drawn_batch(seed: Int) -> DrawnBatch {
  drawn = if seed % 2 == 0 { Department.random(seed) } else { Department.forked(seed) }
  DrawnBatch.random(drawn, seed + 1)
}

test "a drawn batch gets the advice that playing every move gives" with scenarios {
  set_time_limit(120s)
  with_tool(() => {
    var endings = Map<Text, Int>(), risky_with_no_dead_end = 0
    for seed in 0..4000 {
      batch = drawn_batch(seed)
      Printed { exit_code, text } = batch.advice()
      expect advice_on_drawn(batch, seed) == CommandResult { exit_code, stdout: text }

      endings.increment(text.lines().last() else "")
      if exit_code == 3 and not text.contains("is left for") { risky_with_no_dead_end += 1 }
    }

    expect endings.size == 5 and endings.all((_, count) => count >= 100)
    expect risky_with_no_dead_end >= 30
  })
}

test "advice that's given in a hurry is right wherever it isn't undecided" with scenarios {
  set_time_limit(120s)
  with_tool(() => {
    var unfinished = 0
    for seed in 0..2000 {
      batch = drawn_batch(seed)
      Printed { exit_code, text } = batch.advice()
      hurried = advice_on_drawn(batch, seed, "--effort {seed / 2 % 2}")
      if not hurried.stdout.contains("undecided") {
        expect hurried == CommandResult { exit_code, stdout: text }
        continue
      }

      unfinished += 1
      expect hurried.stdout.lines()
        .all(line => line.contains("undecided") or text.lines().has(line))
      is_undecided = hurried.stdout.ends_with("The batch is undecided.\n")
      expect hurried.exit_code == if is_undecided { 4 } else { exit_code }
    }

    expect unfinished >= 50
  })
}

test "after an all-clear, a new batch is safe whoever signs first" with scenarios {
  set_time_limit(120s)
  with_tool(() => {
    for seed in 0..1000 {
      batch = DrawnBatch.empty(drawn_batch(seed).drawn)
      if check_drawn(batch.drawn).exit_code != 0 { continue }
      expect advice_on_drawn(batch, seed).stdout.lines()[1..].all(line => line.contains("safe"))
    }
  })
}

const pressing = "step baskı: imalat;step kapanış: imalat, kontrol;same baskı, kapanış"

test "a Turkish capital doesn't take a qualification away" with scenarios {
  people = "Ana: imalat, kontrol;Cem: imalat, kontrol;Ben: İmalat"
  with_tool(() => {
    expect check(pressing, people) == printed(3, """
      Branch 1: can be staffed
        For example:
          baskı    Ana
          kapanış  Ana
        Early signatures that would leave a batch stuck:
          If Ben signs "baskı", nobody is left for "kapanış".

      Summary: 1 of 1 branch can be staffed
        Risky signers, on at least one branch:
          baskı  Ben
      A batch could get stuck.
      """)

    expect advice_on(pressing, people, "signed baskı: Ben").exit_code == 1
  })
}

test "a Turkish name is found in capitals" with scenarios {
  procedure = "step tartım: imalat;step witness: anyone;different TARTIM, witness"
  people = "İpek Yılmaz: İMALAT;O'Neil: imalat;Cy: none"
  with_tool(() => {
    expect advice_on(procedure, people, "signed TARTIM: ipek  YILMAZ;away o'neil")
      == printed(0, "Next: step witness\n  Cy: safe\nThe batch is safe.")
  })
}

// Gives each letter between square brackets a case, by English or Turkish rules.
fn recased(template: Str, edit rng: Rng) -> Text {
  var text = "", is_in_name = false
  for c in template.chars {
    if c is '[' | ']' {
      is_in_name = c == '['
    } else if is_in_name {
      cases = if c is 'i' | 'ı' { "iİıI" } else { "{c}{unicode.upper_char(c)}" }
      text.push_char(cases.char_list()[rng.below(cases.char_count())])
    } else {
      text.push_char(c)
    }
  }

  text
}

fn in_capitals(text: Str) -> Text { unicode.upper(text).replace("İ", "I") }

// These runs have a name in each place that one can be written. What they print is in capitals.
fn recased_runs(edit rng: Rng) -> List<CommandResult> {
  choice = "choice [işlem];option [sıvı];step [dizim]: [imalat], [ısı];option [iri];end"
  rules = "same [tartım]: [dizim];different [dizim], [izin]"
  procedure = "step [tartım]: [imalat];{choice};step [izin]: [anyone];{rules}"
  people = "[ipek]: [imalat], [ısı];[ışık]: [ısı], [imalat];[ali]: [imalat];[idil]: [none]"
  write_file(
    "batch",
    recased("signed [tartım]: [ali]\ntook [işlem]: [sıvı]\naway [idil]", edit rng),
  )
  runs: List<(Text, Text, Text)> = [
    (procedure, people, ""),
    (procedure, people, "--only '[işlem]: [iri]'"),
    (procedure, people, "--batch batch"),
    ("{procedure};step [izin]: [ısı]", people, ""),
    ("{procedure};choice [işlem];option a;option b;end", people, ""),
    ("{procedure};choice c;option [iri];option [iri];end", people, ""),
    (procedure, "{people};[ışık]: [none]", ""),
  ]

  runs
    .map(run => check(recased(run.0, edit rng), recased(run.1, edit rng), recased(run.2, edit rng)))
    .map(ended => {
      CommandResult {
        ..ended,
        stdout: in_capitals(ended.stdout),
        stderr: in_capitals(ended.stderr),
      }
    })
}

test "the case of a name never changes an answer, wherever it's written" (seed: Int)
    with scenarios {
  with_tool(() => {
    var rng = random.new(seed)
    answers = recased_runs(edit rng)
    expect answers.map(ended => ended.exit_code) == [3, 4, 1, 2, 2, 2, 2]
    expect recased_runs(edit rng) == answers
  })
}
