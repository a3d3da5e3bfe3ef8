// Everything that's found out about one branch.
import ./conflict { find_conflict }
import ./procedure { StepId }
import ./search { search }
import ./solver { Budget }
import ./staffing { Plan, Question, Staffing, is_possible, is_valid }

pub type Verdict = staffed(Staffed) | impossible(conflict: List<StepId>) | undecided

pub data Staffed { example: Staffing }

// `effort` is how many guesses each search may make.
pub fn judge(plan: Plan, steps: [StepId], effort: Size) -> Verdict {
  // An example meets all the qualifications and restrictions on its branch.
  claim if result is :staffed(found) { is_valid(plan, Question { steps }, found.example) }

  // A branch is only called impossible if there's no way to staff it, or the steps that are blamed.
  claim if result is :impossible(conflict) {
    not is_possible(plan, Question { steps })
      and not is_possible(plan, Question { steps: conflict })
  }

  var budget = Budget { tries: effort }
  match search(plan, Question { steps }, edit budget) {
    :found(example) => :staffed(Staffed { example })
    :impossible => :impossible(find_conflict(plan, steps, none, effort))
    :undecided => :undecided
  }
}
