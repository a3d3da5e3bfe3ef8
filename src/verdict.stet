// Everything that's found out about one branch.
import ./absences { Absences, find_absences, misses_nobody, names_nobody_wrongly }
import ./conflict { find_conflict }
import ./procedure { StepId }
import ./safety { is_clear, nothing_listed_means_never_stuck }
import ./search { search }
import ./signatures {
  EarlySignatures, are_real, find_early_signatures, misses_no_dead_end, misses_no_signature,
}
import ./solver { Budget }
import ./staffing { Plan, Question, Staffing, is_possible, is_valid }

pub type Verdict = staffed(Staffed) | impossible(conflict: List<StepId>) | undecided

pub data Staffed { example: Staffing, absences: Absences, signatures: EarlySignatures }

pub spec fn has_warnings(found: Staffed) -> Bool {
  not found.absences.indispensable.is_empty()
    or not found.signatures.singles.is_empty()
    or not found.signatures.combinations.is_empty()
}

pub spec fn is_fully_decided(found: Staffed) -> Bool {
  found.absences.undecided.is_empty()
    and found.signatures.undecided.is_empty()
    and found.signatures.undecided_steps.is_empty()
}

// `effort` is how many guesses each search may make.
pub fn judge(plan: Plan, steps: [StepId], effort: Size) -> Verdict {
  // An example meets all the qualifications and restrictions on its branch.
  claim if result is :staffed(found) { is_valid(plan, Question { steps }, found.example) }

  // A branch is only called impossible if there's no way to staff it, or the steps that are blamed.
  claim if result is :impossible(conflict) {
    not is_possible(plan, Question { steps })
      and not is_possible(plan, Question { steps: conflict })
      and every step in conflict { steps.has(step) }
  }

  // The people who are called indispensable are, and so is nobody else but perhaps the undecided.
  claim if result is :staffed(found) {
    names_nobody_wrongly(found.absences, plan, steps)
      and misses_nobody(found.absences, plan, steps, plan.people.size)
  }

  // Each warning about early signatures is real.
  claim if result is :staffed(found) {
    are_real(found.signatures.singles, plan, steps)
      and are_real(found.signatures.combinations, plan, steps)
  }

  // No signature that dooms a batch by itself is missed.
  claim if result is :staffed(found) { misses_no_signature(found.signatures, plan, steps) }

  // Nor is any step at which a batch can get stuck on signatures that are each harmless.
  claim if result is :staffed(found) { misses_no_dead_end(found.signatures, plan, steps) }

  // So a verdict with nothing to report can be trusted.
  claim if result is :staffed(found) and not has_warnings(found) and is_fully_decided(found) {
    is_clear(plan, steps)
  }

  var budget = Budget { tries: effort }
  match search(plan, Question { steps }, edit budget) {
    :found(example) => {
      absences = find_absences(plan, steps, example, effort)
      signatures = find_early_signatures(plan, steps, example, effort)
      proof nothing_listed_means_never_stuck(signatures, plan, steps)
      :staffed(Staffed { example, absences, signatures })
    }
    :impossible => :impossible(find_conflict(plan, steps, none, effort))
    :undecided => :undecided
  }
}

pub fn Staffed.has_risks(self) -> Bool {
  claim result == has_warnings(self)

  @absences.indispensable.size + @signatures.singles.size + @signatures.combinations.size > 0
}

pub fn Staffed.has_open_questions(self) -> Bool {
  claim result == not is_fully_decided(self)

  @absences.undecided.size + @signatures.undecided.size + @signatures.undecided_steps.size > 0
}
