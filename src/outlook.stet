// Whether a batch is safe, risky or stuck.
import ./batch { Batch }
import ./branches { Branch }
import ./finishing { try_to_finish }
import ./planner { try_to_plan }
import ./staffing { Plan }

// Of the `open` branches, how many can be finished by themselves. That's none if a search gave up.
pub data Tally { finishable: Size?, open: Size }

pub type Outlook = safe | stuck | risky(Tally) | undecided

// `branches` are the open ones, in order. The batch mustn't have broken a rule.
pub fn outlook_of(plan: Plan, batch: Batch, branches: [Branch], effort: Size) -> Outlook {
  var finishable: Size = 0, blocked: Size = 0
  for branch in branches {
    match try_to_finish(plan, batch, branch.steps, effort) {
      :yes => finishable += 1
      :no => blocked += 1
      :undecided => {}
    }
  }

  open = branches.size
  if blocked == open { return :stuck }
  if finishable + blocked < open {
    if finishable == 0 or blocked == 0 { return :undecided }
    return :risky(Tally { finishable: none, open })
  }

  if blocked > 0 { return :risky(Tally { finishable, open }) }
  match try_to_plan(plan, batch, branches, effort) {
    :yes => :safe
    :no => :risky(Tally { finishable, open })
    :undecided => :undecided
  }
}
