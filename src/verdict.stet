// Everything that's found out about one branch.
import ./procedure { StepId }
import ./search { search }
import ./solver { Budget }
import ./staffing { Plan, Question, Staffing, is_possible, is_valid }

pub type Verdict = staffed(Staffed) | impossible | undecided

pub data Staffed { example: Staffing }

// `effort` is how many guesses each search may make.
pub fn judge(plan: Plan, steps: [StepId], effort: Size) -> Verdict {
  // An example meets all the qualifications and restrictions on its branch.
  claim if result is :staffed(found) { is_valid(plan, Question { steps }, found.example) }

  // A branch is only called impossible if there's no way to staff it.
  claim if result is :impossible { not is_possible(plan, Question { steps }) }

  var budget = Budget { tries: effort }
  match search(plan, Question { steps }, edit budget) {
    :found(example) => :staffed(Staffed { example })
    :impossible => :impossible
    :undecided => :undecided
  }
}
