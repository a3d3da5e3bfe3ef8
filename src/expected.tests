// The report that a drawn department should get, if no search gives up.
//
// The program is free to choose its examples, and which steps to blame. So those are read from what
// it printed, and tried on the model. Everything else comes from the model alone.
import ./department { Department, Route, numbers_below }
import ./model { World }
import ./staffing { Signature }

const example = "For example:"
const absences = "Absences that would stop work:"
const singles = "Early signatures that would leave a batch stuck:"
const combinations = "Combinations that would leave a batch stuck, for example:"
const conflict = "No assignment can satisfy:"

pub const no_all_clear =
  "No problem is shown, but that isn't an all-clear. Run without --only to see why."

pub fn check_report(drawn: Department, printed: Str) {
  paragraphs = printed.split_text("\n\n").map(paragraph => "{paragraph.trim_end()}\n")
  expect paragraphs.size == drawn.routes.size + 1

  for at, route in drawn.routes {
    decisions = if route.decisions.is_empty() { "" } else { " ({route.decisions.join(", ")})" }
    expect paragraphs[at] == "Branch {at + 1}{decisions}: {branch(drawn, route, paragraphs[at])}"
  }

  with_combinations = paragraphs.count(paragraph => paragraph.contains(combinations))
  expect paragraphs[drawn.routes.size] == summary(drawn, with_combinations)
}

// What's left of the full report when --only names these decisions, and its exit code.
pub fn cut_down(drawn: Department, full: Str, decisions: [Text]) -> (Int, Text) {
  shown = numbers_below(drawn.routes.size)
    .filter(at => decisions.all(decision => drawn.routes[at].decisions.has(decision)))
  if shown.is_empty() { return (2, "") }

  part = Department { ..drawn, routes: shown.map(at => drawn.routes[at]) }
  paragraphs = full.split_text("\n\n").list()
  kept = shown.map(at => "{paragraphs[at]}\n\n")
  text = kept.join("") + summary(part, kept.count(paragraph => paragraph.contains(combinations)))
  if part.exit_code() == 0 and drawn.exit_code() != 0 {
    return (4, text.replace("All clear.", no_all_clear))
  }

  (part.exit_code(), text)
}

fn branch(drawn: Department, route: Route, printed: Str) -> Text {
  world = drawn.world(route.steps)
  if world.staffings().is_empty() {
    blamed = lines_under(conflict, printed).filter(line => line.contains("(qualified: "))
    return "IMPOSSIBLE\n" + section(conflict, conflict_lines(drawn, route, blamed))
  }

  signers = ids_in(lines_under(example, printed).join(" "), "p")
  expect world.staffings().has(signers)

  "can be staffed\n"
    + section(example, world.steps().map(at => "s{route.steps[at]}  p{signers[at]}"))
    + section(absences, absence_lines(drawn, route, lines_under(absences, printed)))
    + section(singles, single_lines(world, route))
    + section(combinations, combination_lines(world, route, lines_under(combinations, printed)))
}

fn conflict_lines(drawn: Department, route: Route, printed: [Text]) -> List<Text> {
  blamed = ids_in(printed.join(" "), "s")
  expect blamed.all(step => route.steps.has(step)) and drawn.world(blamed).staffings().is_empty()

  steps = blamed.map(step => {
    (text, people) = (drawn.steps[step].text, drawn.qualified(step).map(person => "p{person}"))
    who = if people.is_empty() { "nobody" } else { people.join(", ") }
    "line {drawn.line_number(text)}: {text} (qualified: {who})"
  })

  steps + rule_lines(drawn, blamed).map(number => "line {number}: {drawn.lines[number - 1]}")
}

fn absence_lines(drawn: Department, route: Route, printed: [Text]) -> List<Text> {
  people = drawn.world(route.steps).indispensable()
  expect printed.size == people.size

  numbers_below(people.size).map(at => {
    (person, blamed) = (people[at], ids_in(printed[at], "s"))
    expect blamed.all(step => route.steps.has(step))
    expect drawn.world(blamed).indispensable().has(person)

    steps = listed(blamed.map(step => "\"s{step}\""), "and")
    if blamed.size == 1 { return "Without p{person}, nobody is qualified for {steps}." }

    numbers = rule_lines(drawn, blamed).map(number => "{number}")
    lines = "line{if numbers.size > 1 { "s" } else { "" }} {listed(numbers, "and")}"
    "Without p{person}, {steps} can't be staffed together ({lines})."
  })
}

// The numbers of the lines that relate two of these steps.
fn rule_lines(drawn: Department, steps: [Size]) -> List<Int> {
  drawn.rules
    .filter(rule => rule.pairs.any(pair => steps.has(pair.0) and steps.has(pair.1)))
    .map(rule => drawn.line_number(rule.text))
    .sorted()
}

fn single_lines(world: World, route: Route) -> List<Text> {
  var lines = List<Text>()
  groups = world.risky_signatures().group_by(each => (each.step, world.reach([each])))
  for (step, stuck_at), signatures in groups {
    who = listed(signatures.map(each => "p{each.person}"), "or")
    lines.push(
      "If {who} signs \"s{route.steps[step]}\", nobody is left for \"s{route.steps[stuck_at]}\"."
    )
  }

  lines
}

fn combination_lines(world: World, route: Route, printed: [Text]) -> List<Text> {
  blocked = Set.of(printed.filter_map(line => ids_in(line, "s").last()))
  expect blocked.size == printed.size
  expect world.dead_ends(world.risky_signatures()).all(at => blocked.has(route.steps[at]))

  printed.map(line => {
    (people, steps) = (ids_in(line, "p"), ids_in(line, "s"))
    signed = numbers_below(people.size).map(at => {
      Signature {
        step: route.steps.find(steps[at]) else panic("not on the branch"),
        person: people[at],
      }
    })

    stuck_at = world.reach(signed)
    expect signed.size > 1 and signed.all(each => each.step < stuck_at) and stuck_at < world.size()

    signings =
      listed(signed.map(each => "p{each.person} signs \"s{route.steps[each.step]}\""), "and")
    "If {signings}, nobody is left for \"s{route.steps[stuck_at]}\"."
  })
}

fn summary(drawn: Department, with_combinations: Int) -> Text {
  staffed = drawn.routes.filter(route => not drawn.world(route.steps).staffings().is_empty())
  impossible = drawn.routes.size - staffed.size
  var text = "Summary: {staffed.size} of {branches(drawn.routes.size)} can be staffed"
  text.add(if impossible > 0 { ", {impossible} impossible\n" } else { "\n" })

  needed = staffed.flat_map(route => drawn.world(route.steps).indispensable())
  text.add(section("Indispensable:", Set.of(needed).keys().sorted().map(person => {
    "p{person}  on {branches(needed.count(each => each == person))}"
  })))

  text.add(section("Risky signers, on at least one branch:", risky_signer_lines(drawn, staffed)))
  if with_combinations > 0 {
    text.add("  Risky combinations of signatures on {branches(with_combinations)}.\n")
  }

  text + match drawn.exit_code() {
    0 => "All clear.\n"
    1 => "This roster can't staff the procedure.\n"
    else => "A batch could get stuck.\n"
  }
}

fn risky_signer_lines(drawn: Department, staffed: [Route]) -> List<Text> {
  risky = staffed.flat_map(route => {
    drawn.world(route.steps).risky_signatures().map(each => (route.steps[each.step], each.person))
  })

  numbers_below(drawn.steps.size).filter(step => risky.any(each => each.0 == step)).map(step => {
    people = drawn.qualified(step).filter(person => risky.has((step, person)))
    remark = if people == drawn.qualified(step) { " (everyone who is qualified)" } else { "" }
    "s{step}  {listed(people.map(person => "p{person}"), "or")}{remark}"
  })
}

fn branches(count: Int) -> Text {
  if count == 1 { "1 branch" } else { "{count} branches" }
}

fn listed(items: [Text], conjunction: Str) -> Text {
  var text = ""
  for at, item in items {
    if at > 0 {
      text.add(if at == items.size - 1 { " {conjunction} " } else { ", " })
    }

    text.add(item)
  }

  text
}

fn section(heading: Str, lines: [Text]) -> Text {
  if lines.is_empty() { "" } else { "  {heading}\n    {lines.join("\n    ")}\n" }
}

fn lines_under(heading: Str, paragraph: Str) -> List<Text> {
  var lines = List<Text>(), is_under = false
  for line in paragraph.lines() {
    if not line.starts_with("    ") {
      is_under = line == "  {heading}"
    } else if is_under {
      lines.push(line.trim())
    }
  }

  lines
}

// The numbers of the steps or the people that are named, such as 3 for s3.
fn ids_in(text: Str, prefix: Str) -> List<Size> {
  text.split_in(ascii_set(` ",.:`))
    .filter_map(word => { Size.of(try (try word.strip_prefix(prefix)).to_int()) })
}
