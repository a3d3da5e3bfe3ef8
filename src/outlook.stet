// Whether a batch is safe, risky or stuck.
import ./batch { Batch }
import ./branches { Branch, are_open_branches }
import ./finishing { try_to_finish }
import ./planner { try_to_plan }
import ./prospects { can_finish, is_risky, is_safe, is_stuck }
import ./staffing { Plan }

// Of the `open` branches, how many can be finished by themselves. That's none if a search gave up.
pub data Tally { finishable: Size?, open: Size }

pub type Outlook = safe | stuck | risky(Tally) | undecided

pub spec fn count_finishable(plan: Plan, batch: Batch, branches: [Branch]) -> Int {
  branches.count(branch => can_finish(plan, batch, branch.steps))
}

pub spec fn is_tally_of(tally: Tally, plan: Plan, batch: Batch) -> Bool {
  any branches: List<Branch> {
    are_open_branches(plan.procedure, batch.taken, branches)
      and tally.open == branches.size
      and if tally.finishable is some(count) { count == count_finishable(plan, batch, branches) }
  }
}

pub spec fn is_true_of(outlook: Outlook, plan: Plan, batch: Batch) -> Bool {
  match outlook {
    :safe => is_safe(plan, batch)
    :stuck => is_stuck(plan, batch)
    :risky(tally) => is_risky(plan, batch) and is_tally_of(tally, plan, batch)
    :undecided => true
  }
}

// `branches` are the open ones, in order. The batch mustn't have broken a rule.
pub fn outlook_of(plan: Plan, batch: Batch, branches: [Branch], effort: Size) -> Outlook {
  proved require are_open_branches(plan.procedure, batch.taken, branches)
  claim is_true_of(result, plan, batch)
  claim if is_safe(plan, batch) { result is :safe | :undecided }

  var finishable: Size = 0, blocked: Size = 0
  for at, branch in branches {
    invariant finishable <= count_finishable(plan, batch, branches[..at]) <= at - blocked
    invariant if finishable > 0 { not is_stuck(plan, batch) }
    invariant if blocked > 0 { not is_safe(plan, batch) }

    match try_to_finish(plan, batch, branch.steps, effort) {
      :yes => finishable += 1
      :no => blocked += 1
      :undecided => {}
    }
  }

  open = branches.size
  if blocked == open { return :stuck }
  if finishable + blocked < open {
    if finishable == 0 or blocked == 0 { return :undecided }
    return :risky(Tally { finishable: none, open })
  }

  if blocked > 0 { return :risky(Tally { finishable, open }) }
  match try_to_plan(plan, batch, branches, effort) {
    :yes => :safe
    :no => :risky(Tally { finishable, open })
    :undecided => :undecided
  }
}
