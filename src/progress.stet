// How a batch's prospects change as it's signed, and as its options are taken.
import ./batch { Batch, is_batch_of, is_due, is_unchosen, is_unsigned }
import ./branches { Branch, is_open }
import ./procedure { Procedure, StepId }
import ./prospects {
  assignee, breaks_a_rule, can_finish, carries_out, finishes, is_after_signing, is_after_taking,
  is_complete, is_eligible, is_safe, is_stuck, serves_all, turn_of,
}
import ./roster { PersonId }
import ./routes { agrees_with, is_route }
import ./staffing { Plan, Staffing, signer }
import ./strategy { Strategy }

// A safe batch isn't stuck, and none of its signatures breaks a rule. `branch` is any open branch.
pub proof fn safe_is_sound(plan: Plan, batch: Batch, branch: Branch) {
  require is_batch_of(plan.procedure, batch) and is_open(plan.procedure, batch.taken, branch)
  claim if is_safe(plan, batch) { not is_stuck(plan, batch) and not breaks_a_rule(plan, batch) }

  has_signed_steps(plan.procedure, batch, branch)
}

// A safe batch stays safe whichever option is taken, even one that's given early.
pub proof fn any_option_is_safe(
  plan: Plan,
  batch: Batch,
  after: Batch,
  choice: Size,
  option: Size,
) {
  require is_after_taking(after, batch, choice, option) and batch.taken[choice] is none
  claim if is_safe(plan, batch) { is_safe(plan, after) }
}

pub spec fn keeps_it_safe(plan: Plan, batch: Batch, step: StepId, person: PersonId) -> Bool {
  every after: Batch {
    if is_after_signing(after, batch, step, person) { is_safe(plan, after) }
  }
}

// A safe batch always has someone who may sign next, and who leaves it safe.
pub proof fn some_signer_is_safe(plan: Plan, batch: Batch, branch: Branch, step: StepId) {
  require is_batch_of(plan.procedure, batch) and is_open(plan.procedure, batch.taken, branch)
  require is_due(plan.procedure, batch, step)
  claim if is_safe(plan, batch) {
    any person: PersonId {
      is_eligible(plan, batch, step, person) and keeps_it_safe(plan, batch, step, person)
    }
  }

  prove every strategy: Strategy {
    if serves_all(plan, batch, strategy) {
      any person: PersonId {
        is_eligible(plan, batch, step, person) and keeps_it_safe(plan, batch, step, person)
      }
    }
  } by {
    assignee_is_safe(plan, batch, branch, step, strategy)
  }
}

proof fn assignee_is_safe(
  plan: Plan,
  batch: Batch,
  branch: Branch,
  step: StepId,
  strategy: Strategy,
) {
  require is_batch_of(plan.procedure, batch) and is_open(plan.procedure, batch.taken, branch)
  require is_due(plan.procedure, batch, step) and serves_all(plan, batch, strategy)
  claim strategy.get(turn_of(plan.procedure, branch, step)) is some(person)
    and is_eligible(plan, batch, step, person)
    and keeps_it_safe(plan, batch, step, person)

  turn = turn_of(plan.procedure, branch, step)
  prove every staffing: Staffing {
    if carries_out(plan, batch, branch, strategy, staffing) {
      is_eligible(plan, batch, step, assignee(strategy, turn))
    }
  } by {
    finisher_is_eligible(plan, batch, branch, step, staffing)
  }

  count = min(plan.procedure.steps[step].choices_before, batch.taken.size)
  follows_options_taken(plan.procedure, batch, branch.options, count)
  prove every other: Branch {
    if is_open(plan.procedure, batch.taken, other) { turn_of(plan.procedure, other, step) == turn }
  } by {
    follows_options_taken(plan.procedure, batch, other.options, count)
  }

  person = strategy.get(turn) else return
  prove every after: Batch {
    if is_after_signing(after, batch, step, person) { serves_all(plan, after, strategy) }
  }
}

pub spec fn keeps_it_open(plan: Plan, batch: Batch, step: StepId, person: PersonId) -> Bool {
  every after: Batch {
    if is_after_signing(after, batch, step, person) { not is_stuck(plan, after) }
  }
}

// A batch that isn't stuck has someone who may sign next, and who doesn't leave it stuck.
pub proof fn some_signer_goes_on(plan: Plan, batch: Batch, step: StepId) {
  require is_batch_of(plan.procedure, batch) and is_due(plan.procedure, batch, step)
  claim is_stuck(plan, batch) or any person: PersonId {
    is_eligible(plan, batch, step, person) and keeps_it_open(plan, batch, step, person)
  }

  prove every branch: Branch {
    every staffing: Staffing {
      if is_open(plan.procedure, batch.taken, branch)
          and finishes(plan, batch, branch.steps, staffing) {
        staffing.get(step) is some(person)
          and is_eligible(plan, batch, step, person)
          and keeps_it_open(plan, batch, step, person)
      }
    }
  } by {
    finisher_is_eligible(plan, batch, branch, step, staffing)
  }
}

// A signature by someone who is present never improves a batch's prospects.
pub proof fn signing_never_helps(
  plan: Plan,
  batch: Batch,
  after: Batch,
  step: StepId,
  person: PersonId,
) {
  require is_after_signing(after, batch, step, person)
  require not batch.signed.has(step) and not batch.away.has(person)
  claim if is_safe(plan, after) { is_safe(plan, batch) }
  claim if is_stuck(plan, batch) { is_stuck(plan, after) }

  prove every branch: Branch {
    every staffing: Staffing {
      if finishes(plan, after, branch.steps, staffing) {
        finishes(plan, batch, branch.steps, staffing)
      }
    }
  }
}

pub proof fn nothing_left_is_complete(plan: Plan, batch: Batch, branch: Branch) {
  require is_batch_of(plan.procedure, batch) and is_open(plan.procedure, batch.taken, branch)
  require every id in 0..plan.procedure.steps.size { not is_unsigned(plan.procedure, batch, id) }
  require every id in 0..plan.procedure.choices.size { not is_unchosen(plan.procedure, batch, id) }
  claim breaks_a_rule(plan, batch) or is_complete(plan, batch)

  follows_options_taken(plan.procedure, batch, branch.options, batch.taken.size)
}

proof fn finisher_is_eligible(
  plan: Plan,
  batch: Batch,
  branch: Branch,
  step: StepId,
  staffing: Staffing,
) {
  require is_batch_of(plan.procedure, batch) and is_open(plan.procedure, batch.taken, branch)
  require is_unsigned(plan.procedure, batch, step) and finishes(plan, batch, branch.steps, staffing)
  claim branch.steps.has(step) and is_eligible(plan, batch, step, signer(staffing, step))

  has_signed_steps(plan.procedure, batch, branch)
}

proof fn has_signed_steps(procedure: Procedure, batch: Batch, branch: Branch) {
  require is_batch_of(procedure, batch) and is_open(procedure, batch.taken, branch)
  claim every step, _ in batch.signed { branch.steps.has(step) }
}

// The open routes are all alike up to the first choice that has to be made.
proof fn follows_options_taken(procedure: Procedure, batch: Batch, route: [Size?], count: Size) {
  require is_batch_of(procedure, batch)
    and is_route(procedure, route)
    and agrees_with(route, batch.taken)
  require count <= route.size and every id in 0..count { not is_unchosen(procedure, batch, id) }
  claim route[..count] == batch.taken[..count]

  if count > 0 { follows_options_taken(procedure, batch, route, count - 1) }
}
