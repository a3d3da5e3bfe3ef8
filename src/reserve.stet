// Spots a team that always has someone in reserve, who has signed none of a step's rivals.
//
// If the whole team is used up, each member can go by an alias: a rival step that they signed. So
// the earlier steps can be staffed with aliases in place of members. If an author and an approver
// differ and do no work, both could only be "the reviewer", and that has no solution. Guessing
// would only learn this by trying every way to share out the work.
import bitset { BitSet }
import ./procedure { StepId }
import ./puzzle { Puzzle, solves }
import ./search { Groups, are_groups_of, links_among }
import ./solver { fills, separates }
import ./staffing {
  Plan, Question, Staffing, has_qualified_signers, is_qualified, is_valid, signer,
}

pub spec fn signs_any(history: Staffing, person: Int, steps: [StepId]) -> Bool {
  any step in steps { signer(history, step) == person }
}

// Each of these people has signed one of these steps.
pub spec fn uses_up(history: Staffing, people: BitSet, steps: [StepId]) -> Bool {
  every person: Int {
    if people.has(person) { signs_any(history, person, steps) }
  }
}

// Whether every way to sign the `earlier` steps keeps a member of `team` off all of the `rivals`.
// This may miss a reserve, or run out of effort, which leaves it to the guesses.
pub fn has_reserve(
  plan: Plan,
  earlier: [StepId],
  groups: Groups,
  team: BitSet,
  rivals: [StepId],
  effort: Size,
) -> Bool {
  proved require are_groups_of(groups, plan, Question { steps: earlier })
  proved require every rival in rivals { earlier.has(rival) }
  claim if result {
    every history: Staffing {
      if is_valid(plan, Question { steps: earlier }, history) { not uses_up(history, team, rivals) }
    }
  }

  question = Question { steps: earlier }
  var puzzle = Puzzle { size: plan.procedure.steps.size, links: links_among(plan, question) }
  for step in earlier {
    invariant every history: Staffing {
      if is_valid(plan, question, history) and uses_up(history, team, rivals) {
        fills(puzzle.openings, under_aliases(plan, team, rivals, history))
      }
    }

    puzzle.openings[step] = aliases_for(plan, groups, team, rivals, step)
  }

  prove every history: Staffing {
    if is_valid(plan, question, history) and uses_up(history, team, rivals) {
      solves(puzzle, under_aliases(plan, team, rivals, history))
    }
  }

  puzzle.solve(effort) is :impossible
}

// The aliases are numbered after the people. Anyone outside the team goes by their own number.
fn alias_of(plan: Plan, team: BitSet, rivals: [StepId], history: Staffing, person: Size) -> Size {
  claim never panics
  claim terminates

  if team.has(person) and rivals.find_where(rival => history.get(rival) == person) is some(at) {
    plan.people.size + at
  } else {
    person
  }
}

// What the signer of this step might go by.
fn aliases_for(plan: Plan, groups: Groups, team: BitSet, rivals: [StepId], step: StepId) -> BitSet {
  claim every history: Staffing {
    if history.get(step) is some(person)
        and separates(groups.rivals, history)
        and has_qualified_signers(plan, Question { steps: rivals }, history)
        and is_qualified(plan.procedure, plan.people, step, person)
        and uses_up(history, team, rivals) {
      result.has(alias_of(plan, team, rivals, history, person))
    }
  }

  var aliases = copy plan.qualified[step], members = copy team
  members.retain_all(aliases)
  aliases.remove_all(team)
  for at, rival in rivals {
    invariant every person: Int {
      if plan.qualified[step].has(person) and not team.has(person) { aliases.has(person) }
    }

    invariant every done in 0..at {
      every person: Int {
        if members.has(person)
            and is_qualified(plan.procedure, plan.people, rivals[done], person)
            and not (step < groups.rivals.size and groups.rivals[step].has(rivals[done])) {
          aliases.has(plan.people.size + done)
        }
      }
    }

    if not groups.rivals[step].has(rival) and members.has_any(plan.qualified[rival]) {
      aliases.add(plan.people.size + at)
    }
  }

  aliases
}

// Only the proof calls this, but a spec function can't edit a Map.
fn under_aliases(plan: Plan, team: BitSet, rivals: [StepId], history: Staffing) -> Staffing {
  claim never panics
  claim terminates
  claim every step, person in history {
    signer(result, step) == alias_of(plan, team, rivals, history, person)
  }

  var renamed = copy history
  for _, edit person in renamed { person = alias_of(plan, team, rivals, history, person) }
  renamed
}
