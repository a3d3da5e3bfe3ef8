// Works out what becomes of a batch once certain steps have been signed by certain people.
import ./procedure { StepId }
import ./search { search }
import ./solver { Budget }
import ./staffing { Plan, Question, Signature, Staffing, is_possible, is_valid, signer }

// Signatures that leave nobody for a later step. `stuck_at` is its position in the branch.
pub data Trap { signed: List<Signature>, stuck_at: Size }

// Signatures are `forbidden` if no batch can come to have them without breaking a rule.
pub type Fate = harmless(Staffing) | forbidden | trap(Trap) | undecided

pub spec fn are_among(signed: [Signature], steps: [StepId]) -> Bool {
  every signature in signed { steps.has(signature.step) }
}

// Some batch that gets finished has this signature.
pub spec fn is_harmless(plan: Plan, steps: [StepId], signature: Signature) -> Bool {
  is_possible(plan, Question { steps, signed: [signature] })
}

// However far a batch has got, it can't have these signatures unless it broke a rule.
pub spec fn are_forbidden(plan: Plan, steps: [StepId], signed: [Signature]) -> Bool {
  every count in 0..=steps.size {
    if are_among(signed, steps[..count]) {
      not is_possible(plan, Question { steps: steps[..count], signed })
    }
  }
}

// The steps before `at` are signed without breaking a rule, and each signature is harmless by
// itself.
pub spec fn is_careful(plan: Plan, steps: [StepId], at: Size, history: Staffing) -> Bool {
  at <= steps.size
    and is_valid(plan, Question { steps: steps[..at] }, history)
    and every step in steps[..at] {
      history.get(step) is some(person) and is_harmless(plan, steps, Signature { step, person })
    }
}

// The batch has all of these signatures among its first `at` steps.
pub spec fn has_signed(steps: [StepId], at: Size, history: Staffing, signed: [Signature]) -> Bool {
  at <= steps.size and every signature in signed {
    steps[..at].has(signature.step) and signer(history, signature.step) == signature.person
  }
}

// What a batch has come to have without breaking a rule isn't forbidden.
pub proof fn was_permitted(
  plan: Plan,
  steps: [StepId],
  at: Size,
  history: Staffing,
  signed: [Signature],
) {
  require at <= steps.size and is_valid(plan, Question { steps: steps[..at] }, history)
  claim not (has_signed(steps, at, history, signed) and are_forbidden(plan, steps, signed))
}

// With these signatures, a batch can get as far as the stuck step without breaking a rule. However
// the other steps before it are signed, it can't get past, and so it can't be finished.
pub spec fn is_real(trap: Trap, plan: Plan, steps: [StepId]) -> Bool {
  trap.stuck_at < steps.size
    and are_among(trap.signed, steps[..trap.stuck_at])
    and is_possible(plan, Question { steps: steps[..trap.stuck_at], signed: trap.signed })
    and not is_possible(plan, Question { steps: steps[..trap.stuck_at + 1], signed: trap.signed })
    and not is_possible(plan, Question { steps, signed: trap.signed })
}

pub fn fate_of(plan: Plan, steps: [StepId], signed: [Signature], edit budget: Budget) -> Fate {
  claim if result is :trap(trap) { is_real(trap, plan, steps) and trap.signed == signed }
  claim if result is :harmless(staffing) { is_valid(plan, Question { steps, signed }, staffing) }
  claim if result is :forbidden { are_forbidden(plan, steps, signed) }

  match take search(plan, Question { steps, signed }, edit budget) {
    :found(staffing) => return :harmless(staffing)
    :undecided => return :undecided
    :impossible => {}
  }

  // The first `reached` steps can be signed, and the first `blocked` can't.
  var reached = steps_needed(steps, signed), blocked = steps.size
  match search(plan, Question { steps: steps[..reached], signed }, edit budget) {
    :found(_) => {}
    :undecided => return :undecided
    :impossible => return :forbidden
  }

  while blocked - reached > 1 {
    invariant reached < blocked <= steps.size and are_among(signed, steps[..reached])
    invariant is_possible(plan, Question { steps: steps[..reached], signed })
    invariant not is_possible(plan, Question { steps: steps[..blocked], signed })

    middle = (reached + blocked) / 2
    match search(plan, Question { steps: steps[..middle], signed }, edit budget) {
      :found(_) => reached = middle
      :undecided => return :undecided
      :impossible => blocked = middle
    }
  }

  :trap(Trap { signed, stuck_at: reached })
}

// How far a batch has to get to have all of these signatures.
fn steps_needed(steps: [StepId], signed: [Signature]) -> Size {
  claim result <= steps.size and are_among(signed, steps[..result])
  claim every fewer in 0..result { not are_among(signed, steps[..fewer]) }

  var count: Size = 0
  for signature in signed {
    at = steps.find(signature.step) else panic("a signature is for a step of the branch")
    count = max(count, at + 1)
  }

  count
}
