// Reads a procedure. README.md describes the format.
import ./input { InputError, Line, Name }
import ./procedure { Choice, Decision, Procedure, Relation, Restriction, Step, StepId }
import ./roster { no_qualification }
import ./routes { are_exclusive, is_route, names_no_choice_twice }

// A restriction may name steps that come after it, so its names are looked up at the end.
data PendingRestriction { relation: Relation, operands: Text, path: List<Decision>, line: Line }

type Parser {
  steps: List<Step> = [],
  step_ids: Map<Text, StepId> = Map(),
  choices: List<Choice> = [],
  open_choices: List<Size> = [],
  pending: List<PendingRestriction> = [],
}
  // Only choices that are under different options of one choice share a name.
  claim every later in 0..@choices.size {
    every earlier in 0..later {
      if @choices[earlier].name.key == @choices[later].name.key {
        are_exclusive(@choices[earlier].path, @choices[later].path)
      }
    }
  }

pub fn parse(source: Str) -> Procedure {
  claim if succeeds {
    every route: List<Size?> {
      if is_route(result, route) { names_no_choice_twice(result, route) }
    }
  }

  var parser = Parser {}
  for line in input.read_lines(source) { parser.add_line(line) }

  if parser.open_choices.last() is some(id) {
    fail parser.choices[id].line.error("this choice has no \"end\"")
  }

  if parser.steps.is_empty() {
    fail InputError { line_number: 1, message: "the procedure has no steps" }
  }

  var restrictions = List<Restriction>()
  for pending in parser.pending { restrictions.append(parser.resolve(pending)) }

  Procedure { steps: parser.steps, choices: parser.choices, restrictions }
}

fn Parser.add_line(edit self, line: Line) {
  (keyword, rest) = line.text.cut(' ')
  operands = rest else ""
  match keyword {
    "step" => @add_step(line, operands)
    "choice" => @open_choice(line, line.name(operands))
    "option" => @add_option(line, line.name(operands))
    "end" if rest is none => @close_choice(line)
    "end" => fail line.error("\"end\" goes on a line by itself")
    else => {
      relation = Relation.from_name(keyword)
        else fail line.error("expected step, same, different, choice, option or end")

      @pending.push(PendingRestriction { relation, operands, path: @path_to(line), line })
    }
  }
}

// The options that this line is inside.
fn Parser.path_to(self, line: Line) -> List<Decision> {
  @open_choices.map(choice => {
    option = Size.of(@choices[choice].options.size - 1)
      else fail line.error("a choice has to begin with an option")

    Decision { choice, option }
  })
}

fn Parser.add_step(edit self, line: Line, operands: Str) {
  // A forgotten qualification mustn't open a step to everyone, so that has to be spelled out.
  (before, after) = operands.cut(':')
  qualifications = after else ""
  if qualifications.is_blank() {
    fail line.error("expected \"step NAME: QUALIFICATION, ...\" or \"step NAME: anyone\"")
  }

  name = line.name(before)
  if @step_ids.put(name.key, @steps.size) is some(earlier) {
    fail line.error("there's already a step \"{name.text}\", on line {@steps[earlier].line.number}")
  }

  needs = line.names(qualifications).map(each => each.key).filter(key => key != "anyone")
  if needs.has(no_qualification) {
    fail line.error(`a step can't ask for "none": write "anyone" if anyone may sign it`)
  }

  path = @path_to(line)
  @steps.push(Step { name, needs, path, choices_before: @choices.size, line })
}

fn Parser.open_choice(edit self, line: Line, name: Name) {
  choice = Choice { name, options: [], path: @path_to(line), line }

  // Nothing can tell whether two such choices are one decision or two.
  if @choices.first_where(each => each.clashes_with(choice)) is some(earlier) {
    other = "another choice \"{earlier.name.text}\", on line {earlier.line.number},"
    fail line.error("{other} can be on the same branch, so rename one or merge them")
  }

  @choices.push(choice)
  @open_choices.push(@choices.size - 1)
}

fn Parser.add_option(edit self, line: Line, name: Name) {
  id = @open_choices.last() else fail line.error("this option isn't inside a choice")
  edit options = @choices[id].options
  if options.any(option => option.key == name.key) {
    fail line.error("this choice already has an option \"{name.text}\"")
  }

  options.push(name)
}

fn Parser.close_choice(edit self, line: Line) {
  id = @open_choices.pop() else fail line.error("there's no choice to end")
  choice = @choices[id]
  if choice.options.size < 2 {
    fail choice.line.error("a choice needs at least two options")
  }
}

fn Parser.resolve(self, pending: PendingRestriction) -> List<Restriction> {
  line = pending.line
  @pairs_in(line, pending.operands).map(((first, second)) => {
    (a, b) = (@steps[first], @steps[second])
    if first == second { fail line.error("\"{a.name.text}\" is named twice") }

    // It would be unclear whether such a restriction also holds when another option is taken.
    if pending.path.last() is some(option) and not a.path.has(option) and not b.path.has(option) {
      fail line.error(
        "neither \"{a.name.text}\" nor \"{b.name.text}\" is in this option, so move this line out of it"
      )
    }

    Restriction { relation: pending.relation, first, second, line }
  })
}

// "a, b, c" relates every two of the steps, and "a: b, c" relates a to each of the others.
fn Parser.pairs_in(self, line: Line, operands: Str) -> List<(StepId, StepId)> {
  (before, after) = operands.cut(':')
  if after is some(others) {
    first = @find_step(line, line.name(before))
    return line.names(others).map(name => (first, @find_step(line, name)))
  }

  ids = line.names(operands).map(name => @find_step(line, name))
  if ids.size < 2 { fail line.error("a restriction needs at least two steps") }

  var pairs = List<(StepId, StepId)>()
  for at, first in ids {
    for second in ids[at + 1..] { pairs.push((first, second)) }
  }

  pairs
}

fn Parser.find_step(self, line: Line, name: Name) -> StepId {
  @step_ids.get(name.key) else fail line.error("there's no step \"{name.text}\"")
}
