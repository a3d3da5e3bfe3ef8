// Puts the verdict on one branch into words.
import unicode
import ./branches { Branch }
import ./staffing { Plan }
import ./verdict { Staffed, Verdict }

pub fn describe(plan: Plan, number: Int, branch: Branch, verdict: Verdict) -> Text {
  decisions = branch.decisions(plan.procedure).join(", ")
  title = if decisions.is_empty() { "Branch {number}" } else { "Branch {number} ({decisions})" }
  match verdict {
    :staffed(found) => "{title}: can be staffed\n" + describe_example(plan, branch, found)
    :impossible => "{title}: IMPOSSIBLE\n"
    :undecided => "{title}: UNDECIDED\n  The search for an assignment gave up.\n"
  }
}

fn describe_example(plan: Plan, branch: Branch, found: Staffed) -> Text {
  section("For example:", table_of(branch.steps.map(step => {
    row(plan.step_name(step), plan.person_name(found.example[step]))
  })))
}

// A heading with its lines indented below it, or nothing if there are none.
pub fn section(heading: Str, lines: [Text]) -> Text {
  if lines.is_empty() { return "" }
  "  {heading}\n" + lines.map(line => "    {line}\n").join("")
}

pub fn row(label: Str, value: Str) -> List<Text> { [label, value] }

pub fn table_of(rows: [List<Text>]) -> List<Text> {
  unicode.format_table(rows, []).lines().map(line => "{line}")
}
