import tasks

const sample = """
  different Release: weigh, check
  step weigh: Operator, balance
  step check: anyone
  choice assay
    option passes
      step release: QP
    option fails
      choice cause
        option lab error
          step retest: analyst
          same weigh, retest
        option unknown
      end
  end
  """

fn pairs_of(source: Str) -> List<Text> {
  parse(source).restrictions.map(each => "{each.relation.name} {each.first} {each.second}")
}

// In `source`, a semicolon stands for a line break.
fn problem_in(source: Str) -> Text {
  _ = parse(source.replace(";", "\n")) catch e { return "{e.line_number}: {e.message}" }
  "no problem"
}

test "steps keep their order, their needs and the options that lead to them" {
  steps = parse(sample).steps
  expect steps.map(step => "{step.name}: {step.needs.join("+")}")
    == ["weigh: operator+balance", "check: ", "release: qp", "retest: analyst"]
  expect steps[1].path.is_empty()
  expect steps[3].path == [Decision { choice: 0, option: 1 }, Decision { choice: 1, option: 0 }]
  expect steps[2].excludes(steps[3]) and not steps[0].excludes(steps[3])
}

test "a restriction relates every two steps, or one step to each of the others" {
  expect pairs_of(sample) == ["different 2 0", "different 2 1", "same 0 3"]
  expect pairs_of("step a: x\nstep b: x\nstep c: x\nsame a, b, c")
    == ["same 0 1", "same 0 2", "same 1 2"]
}

test "a qualification still counts beside \"anyone\"" {
  expect parse("step a: {each("anyone, QP", "QP, anyone")}").steps[0].needs == ["qp"]
}

test "a step is inside every option around it, however deep" {
  source = "choice c\noption p\noption q\n".repeat(5) + "step a: x\n" + "end\n".repeat(5)
  expect parse(source).steps[0].path == List.filled_by(5, choice => Decision { choice, option: 1 })
}

test "a restriction in an option needs a step in that option, or in one inside it" {
  start = "step a: x;choice c;option p;step b: x;choice d;option p;step e: x"
  expect problem_in("{start};option q;end;same a, e;option q;end") == "no problem"
  expect problem_in("{start};same a, b;option q;end;option q;end")
    == `8: neither "a" nor "b" is in this option, so move this line out of it`
}

test "a mistake in a step is refused" {
  expect problem_in("# nothing") == "1: the procedure has no steps"
  expect problem_in("stop a: x") == "1: expected step, same, different, choice, option or end"
  expect problem_in(each("step a", "step a:"))
    == `1: expected "step NAME: QUALIFICATION, ..." or "step NAME: anyone"`
  expect problem_in("step a: x;step A: y") == `2: there's already a step "A", on line 1`
}

test "a mistake in a restriction is refused" {
  expect problem_in("step a: x;same a, b") == `2: there's no step "b"`
  expect problem_in("step a: x;same a") == "2: a restriction needs at least two steps"
  expect problem_in("step a: x;different {each("a, A", "a: a")}") == `2: "a" is named twice`
  expect problem_in("step a: x;step b: x;choice c;option p;same a, b;option q;end")
    == `5: neither "a" nor "b" is in this option, so move this line out of it`
}

test "a mistake in a choice is refused" {
  expect problem_in("choice c;option p;option q") == `1: this choice has no "end"`
  expect problem_in("choice c;step a: x") == "2: a choice has to begin with an option"
  expect problem_in("choice c;option p;end") == "1: a choice needs at least two options"
  expect problem_in("choice c;option p;option P") == `3: this choice already has an option "P"`
  expect problem_in("choice c;option p;option q;end c") == `4: "end" goes on a line by itself`
  expect problem_in("option p") == "1: this option isn't inside a choice"
  expect problem_in("end") == "1: there's no choice to end"
}

test "a damaged procedure is read or refused, without a panic" (position: u16, byte: u8?) {
  var damaged = copy sample.bytes
  index = Int(position) % damaged.size
  if byte is some(new) { damaged[index] = new } else { damaged.truncate(index) }
  _ = tasks.isolated(
    limits: tasks.Limits { cpu: :total(1s), memory: 1 << 28 },
    () => problem_in(damaged.utf8_lossy()),
  )
}
