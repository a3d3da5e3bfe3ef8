// Reads a batch. README.md describes the format.
import ./batch { Batch, Next, is_batch_of }
import ./branches { is_reached }
import ./input { InputError, Line, Name }
import ./named_option { NamedOption }
import ./procedure { Procedure, StepId }
import ./roster { PersonId }
import ./routes { is_properly_given }
import ./staffing { Plan }

// Which choice a "took" line means depends on the other options, so it's looked up at the end.
data TookLine { named: NamedOption, line: Line }

type Reader {
  step_ids: Map<Text, StepId>,
  person_ids: Map<Text, PersonId>,
  batch: Batch,
  signed_on: Map<StepId, Line> = Map(),
  pending: Map<Text, TookLine> = Map(),
}

pub fn parse(source: Str, plan: Plan) -> Batch {
  claim if succeeds { is_batch_of(plan.procedure, result) }

  procedure = plan.procedure
  var reader = Reader.new(plan)
  for line in input.read_lines(source) { reader.add_line(procedure, line) }

  batch = Batch { ..reader.batch, taken: options_taken(procedure, reader.pending) }
  next = batch.next(procedure)
  for id, _ in batch.signed {
    (step, line) = (procedure.steps[id], reader.signed_on[id])
    if not is_reached(step.path, batch.taken) { fail inside_another_option(line, step.name) }
    if next is some(missing) and skipped(procedure, missing, id) is some(reason) {
      fail line.error("\"{step.name.text}\" is signed, but {reason}")
    }
  }

  batch
}

fn Reader.new(plan: Plan) -> Reader {
  var step_ids = Map<Text, StepId>(), person_ids = Map<Text, PersonId>()
  for id, step in plan.procedure.steps { step_ids[step.name.key] = id }
  for id, person in plan.people { person_ids[person.name.key] = id }
  Reader { step_ids, person_ids, batch: Batch.new(plan.procedure) }
}

fn Reader.add_line(edit self, procedure: Procedure, line: Line) {
  (keyword, rest) = line.text.cut(' ')
  operands = rest else ""
  match keyword {
    "signed" => @add_signature(line, operands)
    "took" => @add_option(procedure, line, operands)
    "away" => for name in line.names(operands) { @batch.away.add(@find_person(line, name)) }
    else => fail line.error("expected signed, took or away")
  }
}

fn Reader.add_signature(edit self, line: Line, operands: Str) {
  (before, some(after)) = operands.cut(':') else fail line.error("expected \"signed STEP: PERSON\"")
  name = line.name(before)
  step = @step_ids.get(name.key) else fail line.error("there's no step \"{name.text}\"")
  person = @find_person(line, line.name(after))
  if @signed_on.put(step, line) is some(earlier) { fail given_twice(line, name, earlier) }

  @batch.signed[step] = person
}

fn Reader.add_option(edit self, procedure: Procedure, line: Line, operands: Str) {
  (before, some(after)) = operands.cut(':') else fail line.error("expected \"took CHOICE: OPTION\"")
  named = NamedOption { choice: line.name(before), option: line.name(after) }
  if named.refusal(procedure) is some(message) { fail line.error(message) }

  // Choices that share a name are never on one branch, so no batch can give the name twice.
  if @pending.put(named.choice.key, TookLine { named, line }) is some(earlier) {
    fail given_twice(line, named.choice, earlier.line)
  }
}

fn Reader.find_person(self, line: Line, name: Name) -> PersonId {
  @person_ids.get(name.key) else fail line.error("{name.text} isn't on the roster")
}

// An outer choice is listed before those inside it, so one pass finds each that's reached.
fn options_taken(procedure: Procedure, pending: Map<Text, TookLine>) -> List<Size?> {
  claim if succeeds {
    result.size == procedure.choices.size and is_properly_given(procedure, result)
  }

  var taken = List<Size?>(), used = Set<Text>()
  for choice in procedure.choices {
    if is_reached(choice.path, taken) and pending.get(choice.name.key) is some(given) {
      option = choice.options.find_where(each => each.key == given.named.option.key)
        else fail given.line.error(given.named.unknown_option())

      taken.push(option)
      used.add(choice.name.key)
    } else {
      taken.push(none)
    }
  }

  for key, given in pending {
    if not used.has(key) { fail inside_another_option(given.line, given.named.choice) }
  }

  taken
}

// Says what's missing, if it comes before the step that's signed.
fn skipped(procedure: Procedure, missing: Next, signed: StepId) -> Text? {
  match missing {
    :step(id) if id < signed => "the earlier step \"{procedure.steps[id].name.text}\" isn't"
    :choice(id) if id < procedure.steps[signed].choices_before =>
      "no option is given for the earlier choice \"{procedure.choices[id].name.text}\""
    :step(_) | :choice(_) => none
  }
}

fn given_twice(line: Line, name: Name, earlier: Line) -> InputError {
  line.error("\"{name.text}\" is already given on line {earlier.number}")
}

fn inside_another_option(line: Line, name: Name) -> InputError {
  line.error("\"{name.text}\" is inside an option that isn't given as taken")
}
