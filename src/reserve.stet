// Spots a team that always has someone in reserve, who has signed none of a target's rivals and so
// is left to sign it. Guessing would only learn that by trying every way to share out the work.
//
// There are three tests, and `has_reserve` says when each applies. Each returns true if it has
// shown that there's a reserve. False shows nothing, and leaves it to the guesses.
import bitset { BitSet }
import ./combinations { Attack, Team }
import ./groups { Groups, links_among }
import ./procedure { StepId }
import ./puzzle { Puzzle, solves }
import ./roster { PersonId }
import ./shortage { crowded_part }
import ./solver { Openings, fills, separates }
import ./staffing {
  Plan, Question, Staffing, has_qualified_signers, is_qualified, is_valid, signer,
}

pub spec fn signs_any(history: Staffing, person: Int, steps: [StepId]) -> Bool {
  any step in steps { signer(history, step) == person }
}

// Each of these people has signed one of these steps.
pub spec fn uses_up(history: Staffing, people: BitSet, steps: [StepId]) -> Bool {
  every person: Int {
    if people.has(person) { signs_any(history, person, steps) }
  }
}

// However a batch gets to the target, one of these people has signed none of these steps.
pub spec fn keeps_a_reserve(attack: Attack, people: BitSet, steps: [StepId]) -> Bool {
  every history: Staffing {
    if attack.is_reached_by(history) { not uses_up(history, people, steps) }
  }
}

// This is asked once for each team, before any guess. The quickest test comes first.
//
// The aliases can't replace the test for a sign-off, for two reasons. They let a step go to anyone
// who is qualified, so a risky signer from outside the team can hide a sign-off from them.
// And they aren't tried on the viable team. That would be sound, but it would change some reports,
// which list whatever the guesses there meet or give up on.
pub fn has_reserve(attack: Attack, team: Team, effort: Size) -> Bool {
  claim if result {
    keeps_a_reserve(attack, attack.members_of(team), attack.rivals)
  }

  people = attack.members_of(team)
  has_reserve_by_count(attack, people, attack.rivals)
    or has_reserve_by_sign_off(attack, people)
    or (team is :qualified and has_reserve_by_aliases(attack, people, effort))
}

// Some of these people outnumber the steps that they might sign, which is the test for a shortage
// with steps and people changing places. It settles most targets, and it's the only test that's
// repeated after each guess, on the people and the rivals that are left.
pub fn has_reserve_by_count(attack: Attack, people: BitSet, steps: [StepId]) -> Bool {
  proved require every step in steps { attack.rivals.has(step) }
  claim if result { keeps_a_reserve(attack, people, steps) }

  if outnumber_their_steps(attack, people, steps) { return true }
  steps_by_person: Openings = Map.of(people.list(), person => {
    (person, BitSet.of(steps.filter(step => attack.viable[step].has(person))))
  })

  var crowded = BitSet.of(crowded_part(steps_by_person, people.list()))
  crowded.retain_all(people)
  outnumber_their_steps(attack, crowded, steps)
}

// The matching above only proposes people to count. This decides, so it's all that has to be
// proved.
fn outnumber_their_steps(attack: Attack, people: BitSet, steps: [StepId]) -> Bool {
  proved require every step in steps { attack.rivals.has(step) }
  claim if result { keeps_a_reserve(attack, people, steps) }

  (listed, theirs) = (people.list(), steps.filter(step => attack.viable[step].has_any(people)))
  prove every history: Staffing {
    if attack.is_reached_by(history) and uses_up(history, people, steps) {
      listed.size <= theirs.size
    }
  } by {
    prove every step in steps { attack.viable[step].has(signer(history, step)) }
    needs_a_step_each(listed, theirs, history)
  }

  listed.size > theirs.size
}

proof fn needs_a_step_each(people: [PersonId], steps: [StepId], history: Staffing) {
  require every at in 1..people.size { people[at - 1] < people[at] }
  require every person in people { signs_any(history, person, steps) }
  claim people.size <= steps.size

  pigeonhole(people, person => Int(person), steps.map(step => signer(history, step)))
}

// An earlier step differs from all of the target's rivals, as an independent approval does, and its
// viable signers are all among these people. Whoever signs it is the reserve.
fn has_reserve_by_sign_off(attack: Attack, people: BitSet) -> Bool {
  claim if result { keeps_a_reserve(attack, people, attack.rivals) }

  for step in attack.steps[..attack.at] {
    is_independent = attack.rivals.all(rival => attack.groups.rivals[step].has(rival))
    if is_independent and people.has_all(attack.viable[step]) { return true }
  }

  false
}

// Several sign-offs keep someone in reserve between them, though no one of them does.
//
// If the whole team is used up, each member can go by an alias: a rival step that they signed. So
// the earlier steps can be staffed with aliases in place of members. If an author and an approver
// differ and do no work, both could only be "the reviewer", and that has no solution. This search
// has an effort of its own, so that it takes no guesses from the search for signatures.
fn has_reserve_by_aliases(attack: Attack, people: BitSet, effort: Size) -> Bool {
  // This covers every permitted history, even with a risky signature, so it costs no warning.
  claim if result {
    every history: Staffing {
      if is_valid(attack.plan, Question { steps: attack.steps[..attack.at] }, history) {
        not uses_up(history, people, attack.rivals)
      }
    }
  }

  plan = attack.plan
  rivals = attack.rivals
  question = Question { steps: attack.steps[..attack.at] }
  var puzzle = Puzzle { size: plan.procedure.steps.size, links: links_among(plan, question) }
  for step in question.steps {
    invariant every history: Staffing {
      if is_valid(plan, question, history) and uses_up(history, people, rivals) {
        fills(puzzle.openings, under_aliases(plan, people, rivals, history))
      }
    }

    puzzle.openings[step] = aliases_for(plan, attack.groups, people, rivals, step)
  }

  prove every history: Staffing {
    if is_valid(plan, question, history) and uses_up(history, people, rivals) {
      solves(puzzle, under_aliases(plan, people, rivals, history))
    }
  }

  puzzle.solve(effort) is :impossible
}

// The aliases are numbered after the people. Anyone outside the team goes by their own number.
fn alias_of(plan: Plan, people: BitSet, rivals: [StepId], history: Staffing, person: Size) -> Size {
  claim never panics
  claim terminates

  if people.has(person) and rivals.find_where(rival => history.get(rival) == person) is some(at) {
    plan.people.size + at
  } else {
    person
  }
}

// What the signer of this step might go by.
fn aliases_for(
  plan: Plan,
  groups: Groups,
  people: BitSet,
  rivals: [StepId],
  step: StepId,
) -> BitSet {
  claim every history: Staffing {
    if history.get(step) is some(person)
        and separates(groups.rivals, history)
        and has_qualified_signers(plan, Question { steps: rivals }, history)
        and is_qualified(plan.procedure, plan.people, step, person)
        and uses_up(history, people, rivals) {
      result.has(alias_of(plan, people, rivals, history, person))
    }
  }

  var aliases = copy plan.qualified[step], members = copy people
  members.retain_all(aliases)
  aliases.remove_all(people)
  for at, rival in rivals {
    invariant every person: Int {
      if plan.qualified[step].has(person) and not people.has(person) { aliases.has(person) }
    }

    invariant every done in 0..at {
      every person: Int {
        if members.has(person)
            and is_qualified(plan.procedure, plan.people, rivals[done], person)
            and not (step < groups.rivals.size and groups.rivals[step].has(rivals[done])) {
          aliases.has(plan.people.size + done)
        }
      }
    }

    if not groups.rivals[step].has(rival) and members.has_any(plan.qualified[rival]) {
      aliases.add(plan.people.size + at)
    }
  }

  aliases
}

// Only the proof calls this, but a spec function can't edit a Map.
fn under_aliases(plan: Plan, people: BitSet, rivals: [StepId], history: Staffing) -> Staffing {
  claim never panics
  claim terminates
  claim every step, person in history {
    signer(result, step) == alias_of(plan, people, rivals, history, person)
  }

  var renamed = copy history
  for _, edit person in renamed { person = alias_of(plan, people, rivals, history, person) }
  renamed
}
