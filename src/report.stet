// Puts the verdict on one branch into words.
import unicode
import ./absences { Absences, Indispensable }
import ./branches { Branch }
import ./input { Line }
import ./procedure { StepId }
import ./roster { PersonId }
import ./signatures { EarlySignatures }
import ./staffing { Plan }
import ./traps { Trap }
import ./verdict { Staffed, Verdict }

pub fn describe(plan: Plan, number: Int, branch: Branch, verdict: Verdict) -> Text {
  decisions = branch.decisions(plan.procedure).join(", ")
  title = if decisions.is_empty() { "Branch {number}" } else { "Branch {number} ({decisions})" }
  match verdict {
    :staffed(found) => "{title}: can be staffed\n"
      + describe_example(plan, branch, found)
      + describe_absences(plan, found.absences)
      + describe_signatures(plan, branch, found.signatures)
    :impossible(conflict) => "{title}: IMPOSSIBLE\n" + describe_conflict(plan, conflict)
    :undecided => "{title}: UNDECIDED\n  The search for an assignment gave up.\n"
  }
}

fn describe_example(plan: Plan, branch: Branch, found: Staffed) -> Text {
  section("For example:", table_of(branch.steps.map(step => {
    row(plan.step_name(step), plan.person_name(found.example[step]))
  })))
}

fn describe_absences(plan: Plan, absences: Absences) -> Text {
  section(
    "Absences that would stop work:",
    absences.indispensable.map(each => absence_line(plan, each)),
  )
    + section("Undecided absences:", absences.undecided.map(person => {
      "The search without {plan.person_name(person)} gave up."
    }))
}

fn absence_line(plan: Plan, found: Indispensable) -> Text {
  name = plan.person_name(found.person)
  steps = listed(found.conflict.map(step => quoted(plan, step)), "and")
  if found.conflict.size == 1 { return "Without {name}, nobody is qualified for {steps}." }

  numbers = restrictions_among(plan, found.conflict).map(line => "{line.number}")
  lines = "{if numbers.size == 1 { "line" } else { "lines" }} {listed(numbers, "and")}"
  "Without {name}, {steps} can't be staffed together ({lines})."
}

fn describe_signatures(plan: Plan, branch: Branch, found: EarlySignatures) -> Text {
  var singles = List<Text>(), undecided = List<Text>()
  for (step, _), traps in found.singles.group_by(trap => (trap.signed[0].step, trap.stuck_at)) {
    who = any_of(plan, traps.map(trap => trap.signed[0].person))
    singles.push("If {who} signs {quoted(plan, step)}, {consequence(plan, branch, traps[0])}.")
  }

  for step, signatures in found.undecided.group_by(signature => signature.step) {
    who = any_of(plan, signatures.map(signature => signature.person))
    undecided.push("The search in which {who} signs {quoted(plan, step)} gave up.")
  }

  for step in found.undecided_steps {
    undecided.push("The search for signatures that block {quoted(plan, step)} gave up.")
  }

  combinations = found.combinations.map(trap => {
    signings =
      trap.signed.map(each => "{plan.person_name(each.person)} signs {quoted(plan, each.step)}")
    "If {listed(signings, "and")}, {consequence(plan, branch, trap)}."
  })

  section("Early signatures that would leave a batch stuck:", singles)
    + section("Combinations that would leave a batch stuck, for example:", combinations)
    + section("Undecided signatures:", undecided)
}

fn consequence(plan: Plan, branch: Branch, trap: Trap) -> Text {
  "nobody is left for {quoted(plan, branch.steps[trap.stuck_at])}"
}

pub fn any_of(plan: Plan, people: [PersonId]) -> Text {
  listed(people.map(person => "{plan.person_name(person)}"), "or")
}

fn describe_conflict(plan: Plan, conflict: [StepId]) -> Text {
  steps = conflict.map(step => {
    line = plan.procedure.steps[step].line
    people = plan.qualified[step].list().map(person => "{plan.person_name(person)}")
    who = if people.is_empty() { "nobody" } else { people.join(", ") }
    "line {line.number}: {line.text} (qualified: {who})"
  })

  restrictions = restrictions_among(plan, conflict).map(line => "line {line.number}: {line.text}")
  section("No assignment can satisfy:", steps + restrictions)
}

fn restrictions_among(plan: Plan, steps: [StepId]) -> List<Line> {
  var lines = plan.procedure.restrictions
    .filter(rule => steps.has(rule.first) and steps.has(rule.second))
    .map(rule => rule.line)
  lines.dedup()
  lines
}

fn quoted(plan: Plan, step: StepId) -> Text { "\"{plan.step_name(step)}\"" }

// Joins items as in "a, b and c".
fn listed(items: [Text], conjunction: Str) -> Text {
  if items.size < 2 { return items.join("") }
  "{items[..items.size - 1].join(", ")} {conjunction} {items[items.size - 1]}"
}

// A heading with its lines indented below it, or nothing if there are none.
pub fn section(heading: Str, lines: [Text]) -> Text {
  if lines.is_empty() { return "" }
  "  {heading}\n" + lines.map(line => "    {line}\n").join("")
}

pub fn row(label: Str, value: Str) -> List<Text> { [label, value] }

pub fn table_of(rows: [List<Text>]) -> List<Text> {
  unicode.format_table(rows, []).lines().map(line => "{line}")
}
