// Explains why steps can't be staffed, by finding a few of them that are impossible by themselves.
import ./procedure { StepId }
import ./roster { PersonId }
import ./search { search }
import ./solver { Budget }
import ./staffing { Plan, Question, is_possible }

// Leaves out steps for as long as the rest stay impossible. If the effort runs out, the answer may
// have more steps than it needs.
pub fn find_conflict(plan: Plan, steps: [StepId], absent: PersonId?, effort: Size) -> List<StepId> {
  proved require not is_possible(plan, Question { steps, absent })
  claim not is_possible(plan, Question { steps: result, absent })
  claim every step in result { steps.has(step) }

  // Most steps have nothing to do with it, so they go in long runs first.
  var kept = copy steps, run = steps.size, budget = Budget { tries: effort }
  while run > 1 {
    invariant not is_possible(plan, Question { steps: kept, absent })

    run = run.ceil_div(2)
    var end = kept.size
    while end > 0 {
      start = max(end - run, 0)
      fewer = kept[..start] + kept[end..]
      if search(plan, Question { steps: fewer, absent }, edit budget) is :impossible {
        kept = fewer
      }

      end = start
    }
  }

  kept
}
