// What it means for steps to be staffed. The claims in the other modules all rest on these terms.
import bitset { BitSet }
import ./procedure { Procedure, StepId }
import ./roster { Person, PersonId }

// Who signs each step.
pub type Staffing = Map<StepId, PersonId>

pub data Signature { step: StepId, person: PersonId }

// Can these steps be staffed, given what's been signed and who is away?
pub data Question { steps: [StepId], signed: [Signature] = [], absent: PersonId? = none }

// A procedure with the people who would work it. `qualified` has those who may sign each step.
pub type Plan {
  pub readonly procedure: Procedure,
  pub readonly people: List<Person>,
  pub readonly qualified: List<BitSet>,
}
  claim @qualified.size == @procedure.steps.size
  claim every step in 0..@qualified.size {
    every person: Int {
      @qualified[step].has(person) == is_qualified(@procedure, @people, step, person)
    }
  }

pub spec fn is_qualified(procedure: Procedure, people: [Person], step: Int, person: Int) -> Bool {
  0 <= step < procedure.steps.size
    and 0 <= person < people.size
    and every need in procedure.steps[step].needs { people[person].qualifications.has(need) }
}

// A step that nobody signs gets -1, who isn't qualified for anything.
pub spec fn signer(staffing: Staffing, step: StepId) -> Int {
  if staffing.get(step) is some(person) { person } else { -1 }
}

pub spec fn has_qualified_signers(plan: Plan, question: Question, staffing: Staffing) -> Bool {
  every step in question.steps {
    is_qualified(plan.procedure, plan.people, step, signer(staffing, step))
      and not (question.absent is some(away) and signer(staffing, step) == away)
  }
}

// A restriction counts only if both of its steps are there, so nothing carries over from a step on
// another branch.
pub spec fn keeps_restrictions(plan: Plan, question: Question, staffing: Staffing) -> Bool {
  every rule in plan.procedure.restrictions {
    if question.steps.has(rule.first) and question.steps.has(rule.second) {
      match rule.relation {
        :same => signer(staffing, rule.first) == signer(staffing, rule.second)
        :different => signer(staffing, rule.first) != signer(staffing, rule.second)
      }
    }
  }
}

pub spec fn keeps_signatures(question: Question, staffing: Staffing) -> Bool {
  every signature in question.signed {
    if question.steps.has(signature.step) { signer(staffing, signature.step) == signature.person }
  }
}

pub spec fn is_valid(plan: Plan, question: Question, staffing: Staffing) -> Bool {
  has_qualified_signers(plan, question, staffing)
    and keeps_restrictions(plan, question, staffing)
    and keeps_signatures(question, staffing)
}

pub spec fn is_possible(plan: Plan, question: Question) -> Bool {
  any staffing: Staffing { is_valid(plan, question, staffing) }
}

// With the steps in `done` signed as in `history`, this person is permitted to sign `step`.
pub spec fn may_sign(
  plan: Plan,
  done: [StepId],
  history: Staffing,
  step: StepId,
  person: Int,
) -> Bool {
  is_qualified(plan.procedure, plan.people, step, person)
    and every rule in plan.procedure.restrictions {
      other = if rule.first == step { rule.second } else { rule.first }
      if (rule.first == step or rule.second == step) and done.has(other) {
        (signer(history, other) == person) == (rule.relation is :same)
      }
    }
}

// Somebody is permitted to sign `steps[at]`, after the ones before it were signed as in `history`.
pub spec fn can_go_on(plan: Plan, steps: [StepId], at: Size, history: Staffing) -> Bool {
  at < steps.size and any person: Int { may_sign(plan, steps[..at], history, steps[at], person) }
}

pub fn Plan.new(take procedure: Procedure, take people: List<Person>) -> Plan {
  claim identical(result.procedure, old procedure) and identical(result.people, old people)

  var qualified = List<BitSet>()
  for step in 0..procedure.steps.size { qualified.push(qualified_for(procedure, people, step)) }
  Plan { procedure, people, qualified }
}

fn qualified_for(procedure: Procedure, people: [Person], step: StepId) -> BitSet {
  require step < procedure.steps.size
  claim every person: Int {
    result.has(person) == is_qualified(procedure, people, step, person)
  }

  var qualified = BitSet.new()
  for id, person in people {
    if procedure.steps[step].needs.all(need => person.qualifications.has(need)) {
      qualified.add(id)
    }
  }

  qualified
}

// Tests a staffing against the rules, with no regard for how it was found.
pub fn Plan.accepts(self, question: Question, staffing: Staffing) -> Bool {
  claim result == is_valid(self, question, staffing)

  present = BitSet.of(question.steps)
  is_staffed = question.steps.all(step => {
    staffing.get(step) is some(person)
      and @qualified[step].has(person)
      and question.absent != person
  })

  is_staffed
    and @procedure.restrictions.all(rule => {
      is_shared = staffing.get(rule.first) == staffing.get(rule.second)
      applies = present.has(rule.first) and present.has(rule.second)
      not applies or is_shared == (rule.relation == :same)
    })
    and question.signed.all(signature => {
      not present.has(signature.step) or staffing.get(signature.step) == signature.person
    })
}

pub fn Plan.step_name(self, step: StepId) -> Str { @procedure.steps[step].name.text }
pub fn Plan.person_name(self, person: PersonId) -> Str { @people[person].name.text }
