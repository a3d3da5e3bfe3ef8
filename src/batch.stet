// A batch that's under way: what has been signed and chosen so far, and who is away.
import bitset { BitSet }
import ./branches { is_reached }
import ./input { Line }
import ./procedure { Procedure, Relation, StepId }
import ./prospects { breaks_a_rule, is_after_signing, is_after_taking, is_eligible }
import ./roster { PersonId }
import ./routes { is_properly_given, leads_to }
import ./staffing { Plan, Staffing }

// `taken` has the option that's given for each choice, if any. It may not have been reached yet.
pub data Batch { signed: Staffing, taken: List<Size?>, away: BitSet }

pub type Next = step(StepId) | choice(Size)

// Whatever is signed or chosen is inside options that are given as taken.
pub spec fn is_batch_of(procedure: Procedure, batch: Batch) -> Bool {
  batch.taken.size == procedure.choices.size
    and is_properly_given(procedure, batch.taken)
    and every step, _ in batch.signed {
      step < procedure.steps.size and leads_to(batch.taken, procedure.steps[step].path)
    }
}

// The options taken lead to this choice, and none of its options is given.
pub spec fn is_unchosen(procedure: Procedure, batch: Batch, id: Int) -> Bool {
  0 <= id < min(procedure.choices.size, batch.taken.size)
    and batch.taken[id] is none
    and leads_to(batch.taken[..id], procedure.choices[id].path)
}

// The options taken lead to this step, and it isn't signed.
pub spec fn is_unsigned(procedure: Procedure, batch: Batch, id: StepId) -> Bool {
  id < procedure.steps.size
    and leads_to(batch.taken, procedure.steps[id].path)
    and not batch.signed.has(id)
}

// The step is still to sign, and no choice has to be made first.
pub spec fn is_due(procedure: Procedure, batch: Batch, step: StepId) -> Bool {
  is_unsigned(procedure, batch, step) and every id in 0..procedure.steps[step].choices_before {
    not is_unchosen(procedure, batch, id)
  }
}

pub fn Batch.new(procedure: Procedure) -> Batch {
  Batch { signed: Map(), taken: procedure.choices.map(_ => none), away: BitSet.new() }
}

pub fn Batch.signing(self, step: StepId, person: PersonId) -> Batch {
  claim is_after_signing(result, self, step, person)

  var after = copy self
  after.signed[step] = person
  after
}

pub fn Batch.taking(self, choice: Size, option: Size) -> Batch {
  claim is_after_taking(result, self, choice, option)

  var after = copy self
  after.taken[choice] = option
  after
}

// The first step or choice on the batch's route that isn't given. Returns none if it's complete.
pub fn Batch.next(self, procedure: Procedure) -> Next? {
  claim if result is some(:step(id)) { is_due(procedure, self, id) }
  claim if result is some(:choice(id)) { is_unchosen(procedure, self, id) }
  claim if result is none {
    (every id in 0..procedure.steps.size { not is_unsigned(procedure, self, id) })
      and every id in 0..procedure.choices.size { not is_unchosen(procedure, self, id) }
  }

  choice = @next_choice(procedure)
  for id, step in procedure.steps {
    if is_reached(step.path, @taken) and not @signed.has(id) {
      if choice is some(open) and open < step.choices_before { break }
      return :step(id)
    }
  }

  :choice(try choice)
}

fn Batch.next_choice(self, procedure: Procedure) -> Size? {
  claim if result is some(id) { is_unchosen(procedure, self, id) }
  claim every id in 0..(result else procedure.choices.size) { not is_unchosen(procedure, self, id) }

  for id, choice in procedure.choices {
    if @taken[id] is none and is_reached(choice.path, @taken[..id]) { return id }
  }

  none
}

// The lines of the procedure that the signatures break, once each and in order.
pub fn Batch.broken_lines(self, plan: Plan) -> List<Line> {
  claim result.is_empty() == not breaks_a_rule(plan, self)

  var lines = List<Line>()
  for step, person in @signed {
    if not plan.qualified[step].has(person) { lines.push(plan.procedure.steps[step].line) }
  }

  for rule in plan.procedure.restrictions {
    if @signed.get(rule.first) is some(a) and @signed.get(rule.second) is some(b) {
      if (a == b) != (rule.relation == :same) { lines.push(rule.line) }
    }
  }

  lines.sort_by(line => line.number)
  lines.dedup()
  lines
}

// Those who are present, and permitted to sign this step after the signatures so far.
pub fn Batch.signers_for(self, plan: Plan, step: StepId) -> BitSet {
  claim every person: Int { result.has(person) == is_eligible(plan, self, step, person) }

  var people = copy plan.qualified[step]
  people.remove_all(@away)
  for rule in plan.procedure.restrictions {
    if rule.first != step and rule.second != step { continue }
    other = if rule.first == step { rule.second } else { rule.first }
    if @signed.get(other) is some(person) { narrow(edit people, rule.relation, person) }
  }

  people
}

// Keeps those who may sign a step, given that `signer` has a step with this relation to it.
pub fn narrow(edit people: BitSet, relation: Relation, signer: PersonId) {
  claim every person: Int {
    people.has(person) == ((old people).has(person) and (person == signer) == (relation is :same))
  }

  match relation {
    :same => people.retain_all(BitSet.of([signer]))
    :different => people.remove(signer)
  }
}
