// What it means for a batch to be broken, complete, stuck or safe. The claims about advice rest on
// these terms.
import ./batch { Batch }
import ./branches { Branch, is_branch, is_open }
import ./procedure { Procedure, Restriction, StepId }
import ./roster { PersonId }
import ./staffing { Plan, Question, Staffing, is_qualified, is_valid, signer }
import ./strategy { Strategy, Turn }

pub spec fn is_broken_by(rule: Restriction, batch: Batch) -> Bool {
  batch.signed.has(rule.first)
    and batch.signed.has(rule.second)
    and (signer(batch.signed, rule.first) == signer(batch.signed, rule.second))
      != (rule.relation is :same)
}

pub spec fn breaks_a_rule(plan: Plan, batch: Batch) -> Bool {
  (any step, person in batch.signed { not is_qualified(plan.procedure, plan.people, step, person) })
    or any rule in plan.procedure.restrictions { is_broken_by(rule, batch) }
}

// The person is present and qualified, and breaks no restriction with a step that's signed.
pub spec fn is_eligible(plan: Plan, batch: Batch, step: StepId, person: Int) -> Bool {
  not batch.away.has(person)
    and is_qualified(plan.procedure, plan.people, step, person)
    and every rule in plan.procedure.restrictions {
      other = if rule.first == step { rule.second } else { rule.first }
      if (rule.first == step or rule.second == step) and batch.signed.has(other) {
        (signer(batch.signed, other) == person) == (rule.relation is :same)
      }
    }
}

pub spec fn is_after_signing(after: Batch, batch: Batch, step: StepId, person: PersonId) -> Bool {
  after.taken == batch.taken and identical(after.away, batch.away) and every each: StepId {
    after.signed.get(each) == if each == step { person } else { batch.signed.get(each) }
  }
}

pub spec fn is_after_taking(after: Batch, batch: Batch, choice: Size, option: Size) -> Bool {
  choice < batch.taken.size
    and after.taken == batch.taken.with_item_at(choice, option)
    and identical(after.away, batch.away)
    and identical(after.signed, batch.signed)
}

// The staffing keeps every rule and the batch's signatures, and gives nothing more to anyone away.
pub spec fn finishes(plan: Plan, batch: Batch, steps: [StepId], staffing: Staffing) -> Bool {
  is_valid(plan, Question { steps }, staffing) and every step in steps {
    if batch.signed.has(step) {
      signer(staffing, step) == signer(batch.signed, step)
    } else {
      not batch.away.has(signer(staffing, step))
    }
  }
}

pub spec fn can_finish(plan: Plan, batch: Batch, steps: [StepId]) -> Bool {
  any staffing: Staffing { finishes(plan, batch, steps, staffing) }
}

pub spec fn is_stuck(plan: Plan, batch: Batch) -> Bool {
  every branch: Branch {
    if is_open(plan.procedure, batch.taken, branch) { not can_finish(plan, batch, branch.steps) }
  }
}

// The options taken make a whole route, and the signatures staff all of its steps within the rules.
pub spec fn is_complete(plan: Plan, batch: Batch) -> Bool {
  any branch: Branch {
    is_branch(plan.procedure, branch)
      and branch.options == batch.taken
      and is_valid(plan, Question { steps: branch.steps }, batch.signed)
  }
}

// The batch can get as far as `steps[at]`, and no run of permitted signatures gets past it.
pub spec fn stops_at(plan: Plan, batch: Batch, steps: [StepId], at: Size) -> Bool {
  at < steps.size
    and can_finish(plan, batch, steps[..at])
    and not can_finish(plan, batch, steps[..at + 1])
}

// All that's known of a branch when this step comes up, beyond the options that were given.
pub spec fn turn_of(procedure: Procedure, branch: Branch, step: StepId) -> Turn {
  count = if step < procedure.steps.size { procedure.steps[step].choices_before } else { 0 }
  Turn { step, seen: branch.options[..min(count, branch.options.size)] }
}

// A turn that the strategy leaves out gets -1, who isn't qualified for anything.
pub spec fn assignee(strategy: Strategy, turn: Turn) -> Int {
  if strategy.get(turn) is some(person) { person } else { -1 }
}

// The staffing finishes the batch on this branch, with the signers that the strategy names.
pub spec fn carries_out(
  plan: Plan,
  batch: Batch,
  branch: Branch,
  strategy: Strategy,
  staffing: Staffing,
) -> Bool {
  finishes(plan, batch, branch.steps, staffing) and every step in branch.steps {
    signer(staffing, step) == assignee(strategy, turn_of(plan.procedure, branch, step))
  }
}

pub spec fn serves(plan: Plan, batch: Batch, branch: Branch, strategy: Strategy) -> Bool {
  any staffing: Staffing { carries_out(plan, batch, branch, strategy, staffing) }
}

pub spec fn serves_all(plan: Plan, batch: Batch, strategy: Strategy) -> Bool {
  every branch: Branch {
    if is_open(plan.procedure, batch.taken, branch) { serves(plan, batch, branch, strategy) }
  }
}

// One strategy finishes the batch whichever options follow.
pub spec fn is_safe(plan: Plan, batch: Batch) -> Bool {
  any strategy: Strategy { serves_all(plan, batch, strategy) }
}

pub spec fn is_risky(plan: Plan, batch: Batch) -> Bool {
  not is_safe(plan, batch) and not is_stuck(plan, batch)
}
