// What an all-clear promises. It's stated in terms of batches, and not of what the searches look
// for.
//
// "Clear" means that any permitted signers will do. That's more than "safe" in prospects.stet,
// where a batch's signers may have to be picked with care.
import ./absences { can_do_without }
import ./procedure { StepId }
import ./routes { are_steps_of, is_route }
import ./signatures { EarlySignatures, misses_no_dead_end, misses_no_signature }
import ./staffing { Plan, Question, Staffing, can_go_on, is_possible, is_valid, may_sign, signer }
import ./traps { is_careful }

// However the first steps have been signed within the rules, somebody may sign the next.
pub spec fn never_gets_stuck(plan: Plan, steps: [StepId]) -> Bool {
  every at in 0..steps.size {
    every history: Staffing {
      if is_valid(plan, Question { steps: steps[..at] }, history) {
        can_go_on(plan, steps, at, history)
      }
    }
  }
}

// The steps can be staffed, even with any one person away, and no batch can get stuck on them.
pub spec fn is_clear(plan: Plan, steps: [StepId]) -> Bool {
  is_possible(plan, Question { steps })
    and (every person in 0..plan.people.size { can_do_without(plan, steps, person) })
    and never_gets_stuck(plan, steps)
}

pub spec fn is_clear_route(plan: Plan, route: [Size?]) -> Bool {
  any steps: List<StepId> {
    are_steps_of(plan.procedure, route, steps) and is_clear(plan, steps)
  }
}

// It's clear whichever way a batch goes.
pub spec fn is_all_clear(plan: Plan) -> Bool {
  every route: List<Size?> {
    if is_route(plan.procedure, route) { is_clear_route(plan, route) }
  }
}

// `may_sign` permits just the signatures that keep a batch valid, on a branch that can be staffed.
pub proof fn permitted_means_valid(plan: Plan, steps: [StepId], at: Size, history: Staffing) {
  require is_possible(plan, Question { steps })
  require at < steps.size and is_valid(plan, Question { steps: steps[..at] }, history)
  claim may_sign(plan, steps[..at], history, steps[at], signer(history, steps[at]))
    == is_valid(plan, Question { steps: steps[..at + 1] }, history)
}

pub spec fn lists_nothing(found: EarlySignatures) -> Bool {
  found.singles.is_empty()
    and found.undecided.is_empty()
    and found.combinations.is_empty()
    and found.undecided_steps.is_empty()
}

// If no signature is listed then each permitted one is harmless, and those can't block a step.
pub proof fn nothing_listed_means_never_stuck(found: EarlySignatures, plan: Plan, steps: [StepId]) {
  require misses_no_signature(found, plan, steps) and misses_no_dead_end(found, plan, steps)
  claim if lists_nothing(found) { never_gets_stuck(plan, steps) }

  if not lists_nothing(found) { return }

  // A signature that a batch has isn't forbidden, and it isn't listed, so it's harmless.
  prove every at in 0..steps.size {
    every history: Staffing {
      if is_valid(plan, Question { steps: steps[..at] }, history) {
        is_careful(plan, steps, at, history)
      }
    }
  }
}
