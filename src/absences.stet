// Finds the people whose absence would stop work on a branch.
import bitset { BitSet }
import ./conflict { find_conflict }
import ./procedure { StepId }
import ./roster { PersonId }
import ./search { search }
import ./solver { Budget }
import ./staffing { Plan, Question, Staffing, is_possible, is_valid }

// Without `person`, the steps in `conflict` can't be staffed.
pub data Indispensable { person: PersonId, conflict: List<StepId> }

pub data Absences { indispensable: List<Indispensable> = [], undecided: List<PersonId> = [] }

pub spec fn can_do_without(plan: Plan, steps: [StepId], person: PersonId) -> Bool {
  is_possible(plan, Question { steps, absent: person })
}

// Someone is called indispensable only if there's no way to staff the branch without them, or the
// steps that are blamed.
pub spec fn names_nobody_wrongly(absences: Absences, plan: Plan, steps: [StepId]) -> Bool {
  every found in absences.indispensable {
    not can_do_without(plan, steps, found.person)
      and not can_do_without(plan, found.conflict, found.person)
  }
}

// The branch can do without each of the first `count` people that the answer doesn't name.
pub spec fn misses_nobody(absences: Absences, plan: Plan, steps: [StepId], count: Size) -> Bool {
  every person in 0..count {
    can_do_without(plan, steps, person)
      or absences.undecided.has(person)
      or any found in absences.indispensable { found.person == person }
  }
}

pub fn find_absences(plan: Plan, steps: [StepId], example: Staffing, effort: Size) -> Absences {
  proved require is_valid(plan, Question { steps }, example)
  claim names_nobody_wrongly(result, plan, steps)
  claim misses_nobody(result, plan, steps, plan.people.size)

  working = BitSet.of(example.values())
  var absences = Absences {}
  for person in 0..plan.people.size {
    if not working.has(person) {
      // The example already does without them.
      prove is_valid(plan, Question { steps, absent: person }, example)
      continue
    }

    var budget = Budget { tries: effort }
    match search(plan, Question { steps, absent: person }, edit budget) {
      :found(_) => {}
      :impossible => {
        conflict = find_conflict(plan, steps, person, effort)
        absences.indispensable.push(Indispensable { person, conflict })
      }
      :undecided => absences.undecided.push(person)
    }
  }

  absences
}
