import random { Rng }
import tasks
import ./samples { refusal_of }

const sample = """
  different Release: weigh, check
  step weigh: Operator, balance
  step check: anyone
  choice assay
    option passes
      step release: QP
    option fails
      choice cause
        option lab error
          step retest: analyst
          same weigh, retest
        option unknown
      end
  end
  """

fn pairs_of(source: Str) -> List<Text> {
  parse(source).restrictions.map(each => "{each.relation.name} {each.first} {each.second}")
}

// In `source`, a semicolon stands for a line break.
fn refusal(source: Str) -> Text { refusal_of(() => parse(source.replace(";", "\n"))) }

test "steps keep their order, their needs and the options that lead to them" {
  steps = parse(sample).steps
  expect steps.map(step => "{step.name.text}: {step.needs.join("+")}")
    == ["weigh: operator+balance", "check: ", "release: qp", "retest: analyst"]
  expect steps[1].path.is_empty()
  expect steps[3].path == [Decision { choice: 0, option: 1 }, Decision { choice: 1, option: 0 }]
  expect steps[2].excludes(steps[3]) and not steps[0].excludes(steps[3])
}

test "a restriction relates every two steps, or one step to each of the others" {
  expect pairs_of(sample) == ["different 2 0", "different 2 1", "same 0 3"]
  expect pairs_of("step a: x\nstep b: x\nstep c: x\nsame a, b, c")
    == ["same 0 1", "same 0 2", "same 1 2"]
}

test "a qualification still counts beside \"anyone\"" {
  expect parse("step a: {each("anyone, QP", "QP, anyone")}").steps[0].needs == ["qp"]
}

test "a step is inside every option around it, however deep" {
  choices = List.filled_by(5, depth => "choice c{depth}\noption p\noption q\n")
  source = choices.join("") + "step a: x\n" + "end\n".repeat(5)
  expect parse(source).steps[0].path == List.filled_by(5, choice => Decision { choice, option: 1 })
}

test "a restriction in an option needs a step in that option, or in one inside it" {
  start = "step a: x;choice c;option p;step b: x;choice d;option p;step e: x"
  expect refusal("{start};option q;end;same a, e;option q;end") == "accepted"
  expect refusal("{start};same a, b;option q;end;option q;end")
    == `8: neither "a" nor "b" is in this option, so move this line out of it`
}

test "a mistake in a step is refused" {
  expect refusal("# nothing") == "1: the procedure has no steps"
  expect refusal("stop a: x") == "1: expected step, same, different, choice, option or end"
  expect refusal(each("step a", "step a:"))
    == `1: expected "step NAME: QUALIFICATION, ..." or "step NAME: anyone"`
  expect refusal("step a: x;step A: y") == `2: there's already a step "A", on line 1`
}

test "a mistake in a restriction is refused" {
  expect refusal("step a: x;same a, b") == `2: there's no step "b"`
  expect refusal("step a: x;same a") == "2: a restriction needs at least two steps"
  expect refusal("step a: x;different {each("a, A", "a: a")}") == `2: "a" is named twice`
  expect refusal("step a: x;step b: x;choice c;option p;same a, b;option q;end")
    == `5: neither "a" nor "b" is in this option, so move this line out of it`
}

test "a mistake in a choice is refused" {
  expect refusal("choice c;option p;option q") == `1: this choice has no "end"`
  expect refusal("choice c;step a: x") == "2: a choice has to begin with an option"
  expect refusal("choice c;option p;end") == "1: a choice needs at least two options"
  expect refusal("choice c;option p;option P") == `3: this choice already has an option "P"`
  expect refusal("choice c;option p;option q;end c") == `4: "end" goes on a line by itself`
  expect refusal("option p") == "1: this option isn't inside a choice"
  expect refusal("end") == "1: there's no choice to end"
}

// Each row has the ways that one name gets typed.
const spellings: List<List<Text>> = [
  ["test result", "TEST Result", "test re\u{200b}sult"],
  ["qualité", "QUALITE\u{301}"],
]

// `name` is the same for all of a name's spellings.
data DrawnChoice { name: Text, typed: Text, line_number: Int }

// A procedure with choices nested at random, of which some share a name.
data DrawnProcedure { lines: List<Text> = ["step a: x"], choices: List<DrawnChoice> = [] }

// Adds `count` choices in a row, and returns the choices that are made on each route through them.
fn DrawnProcedure.add_choices(edit self, count: Int, edit rng: Rng) -> List<List<DrawnChoice>> {
  var routes: List<List<DrawnChoice>> = [[]]
  for _ in 0..count {
    if @choices.size == 8 { break }
    choice = @open_choice(edit rng)
    var endings = List<List<DrawnChoice>>()
    for option in 0..rng.between(2, 3) {
      @lines.push("option {option}")
      inner_count = match rng.below(10) {
        0..=5 => 0
        6..=8 => 1
        else => 2
      }

      endings.append(@add_choices(inner_count, edit rng))
    }

    @lines.push("end")
    routes = routes.flat_map(route => endings.map(ending => route + [choice] + ending))
  }

  routes
}

fn DrawnProcedure.open_choice(edit self, edit rng: Rng) -> DrawnChoice {
  line_number = @lines.size + 1
  ways: List<Text> = spellings.get(rng.below(5)) else ["c{line_number}"]
  choice = DrawnChoice { name: ways[0], typed: ways[rng.below(ways.size)], line_number }
  @lines.push("choice {choice.typed}")
  @choices.push(choice)
  choice
}

// Looks on each route for two choices with one name.
fn first_clash(choices: [DrawnChoice], routes: [List<DrawnChoice>]) -> Text? {
  for at, later in choices {
    for earlier in choices[..at].filter(choice => choice.name == later.name) {
      if routes.any(route => route.has(earlier) and route.has(later)) {
        other = "another choice \"{earlier.typed}\", on line {earlier.line_number},"
        return "{later.line_number}: {other} can be on the same branch, so rename one or merge them"
      }
    }
  }

  none
}

test "choices that share a name are refused just when some route has both" {
  var refused = 0, accepted = 0
  for seed in 0..10_000 {
    var rng = random.new(seed), drawn = DrawnProcedure {}
    routes = drawn.add_choices(1 + rng.below(4) / 3, edit rng)
    clash = first_clash(drawn.choices, routes)
    expect refusal(drawn.lines.join(";")) == (clash else "accepted")

    if Set.of(drawn.choices.map(choice => choice.name)).size < drawn.choices.size {
      if clash is none { accepted += 1 } else { refused += 1 }
    }
  }

  expect refused >= 200 and accepted >= 200
}

test "a damaged procedure is read or refused, without a panic" (position: u16, byte: u8?) {
  var damaged = copy sample.bytes
  index = Int(position) % damaged.size
  if byte is some(new) { damaged[index] = new } else { damaged.truncate(index) }
  _ = tasks.isolated(
    limits: tasks.Limits { cpu: :total(1s), memory: 1 << 28 },
    () => refusal(damaged.utf8_lossy()),
  )
}
