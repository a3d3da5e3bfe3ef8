// Answers a question about a plan, by giving `Groups.solve` its steps and their candidates.
//
// It could write the question out as a Puzzle, but a report asks so many that this would slow it.
import bitset { BitSet }
import ./groups { Groups }
import ./procedure { StepId }
import ./solver { Budget, Outcome }
import ./staffing { Plan, Question, Staffing, is_possible, is_qualified, is_valid, signer }

pub fn search(plan: Plan, question: Question, edit budget: Budget) -> Outcome {
  // What's found keeps every qualification and restriction. That's tested on each call.
  claim if result is :found(staffing) { is_valid(plan, question, staffing) }

  // "Impossible" means that no staffing at all would do.
  claim if result is :impossible { not is_possible(plan, question) }

  groups = Groups.of(plan, question)
  outcome = groups.solve(question.steps, step => candidates_for(plan, question, step), edit budget)
  if outcome is :found(staffing) and not plan.accepts(question, staffing) {
    panic("the solver's answer breaks a rule")
  }

  outcome
}

// Those who are present and qualified for the step, and agree with any signature that it has.
fn candidates_for(plan: Plan, question: Question, step: StepId) -> BitSet {
  claim every staffing: Staffing {
    if is_valid(plan, question, staffing) and question.steps.has(step) {
      result.has(signer(staffing, step))
    }
  }

  claim every person: Int {
    if result.has(person) { is_qualified(plan.procedure, plan.people, step, person) }
  }

  var candidates = copy plan.qualified[step]
  if question.absent is some(away) { candidates.remove(away) }
  for signature in question.signed {
    if signature.step == step { candidates.retain_all(BitSet.of([signature.person])) }
  }

  candidates
}
