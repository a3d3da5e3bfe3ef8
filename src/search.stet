// Answers a question about a plan, by putting it in the solver's terms.
import bitset { BitSet }
import ./groups { Groups, follows }
import ./procedure { StepId }
import ./solver { Budget, Openings, Outcome, fills }
import ./staffing { Plan, Question, Staffing, is_possible, is_qualified, is_valid, signer }

pub fn search(plan: Plan, question: Question, edit budget: Budget) -> Outcome {
  // What's found keeps every qualification and restriction. That's tested on each call.
  claim if result is :found(staffing) { is_valid(plan, question, staffing) }

  // "Impossible" means that no staffing at all would do.
  claim if result is :impossible { not is_possible(plan, question) }

  groups = Groups.of(plan, question)
  if groups.has_inner_rivals() { return :impossible }

  match solver.solve(groups.rivals, openings_for(plan, question, groups.leaders), edit budget) {
    :found(by_leader) => {
      staffing = Map.of(question.steps, step => (step, by_leader[groups.leaders[step]]))
      if not plan.accepts(question, staffing) { panic("the solver's answer breaks a rule") }
      :found(staffing)
    }
    :impossible => :impossible
    :undecided => :undecided
  }
}

// Each step's group has an opening, whose candidates are all qualified for that step.
pub spec fn offers_only_qualified(
  openings: Openings,
  plan: Plan,
  steps: [StepId],
  leaders: [StepId],
) -> Bool {
  every step in steps {
    step < leaders.size and openings.get(leaders[step]) is some(candidates) and every person: Int {
      if candidates.has(person) { is_qualified(plan.procedure, plan.people, step, person) }
    }
  }
}

// A group's candidates are those who are present, and could sign all of its steps.
pub fn openings_for(plan: Plan, question: Question, leaders: [StepId]) -> Openings {
  claim every staffing: Staffing {
    if is_valid(plan, question, staffing) and follows(leaders, staffing) { fills(result, staffing) }
  }

  claim offers_only_qualified(result, plan, question.steps, leaders)

  var openings: Openings = Map()
  for step in question.steps {
    var candidates = candidates_for(plan, question, step)
    if openings.get(leaders[step]) is some(earlier) { candidates.retain_all(earlier) }
    openings[leaders[step]] = candidates
  }

  openings
}

fn candidates_for(plan: Plan, question: Question, step: StepId) -> BitSet {
  claim every staffing: Staffing {
    if is_valid(plan, question, staffing) and question.steps.has(step) {
      result.has(signer(staffing, step))
    }
  }

  claim every person: Int {
    if result.has(person) { is_qualified(plan.procedure, plan.people, step, person) }
  }

  var candidates = copy plan.qualified[step]
  if question.absent is some(away) { candidates.remove(away) }
  for signature in question.signed {
    if signature.step == step { candidates.retain_all(BitSet.of([signature.person])) }
  }

  candidates
}
