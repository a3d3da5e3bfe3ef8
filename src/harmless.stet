// Keeps the signatures that are known to be part of some staffing, which saves a search for each.
import bitset { BitSet }
import ./groups { Groups, are_groups_of, follows }
import ./procedure { StepId }
import ./roster { PersonId }
import ./solver { Openings, fills, separates }
import ./staffing {
  Plan, Question, Signature, Staffing, has_qualified_signers, is_qualified, is_valid,
  keeps_restrictions, signer,
}
import ./traps { is_harmless }

// `signers` is indexed by a group's leader.
pub type Harmless { groups: Groups, openings: Openings, signers: List<BitSet> }

pub spec fn knows(harmless: Harmless, signature: Signature) -> Bool {
  harmless.groups.leaders.get(signature.step) is some(leader)
    and harmless.signers.get(leader) is some(people)
    and people.has(signature.person)
}

// Each step's group has an opening, whose candidates are all qualified for that step.
spec fn offers_only_qualified(
  openings: Openings,
  plan: Plan,
  steps: [StepId],
  leaders: [StepId],
) -> Bool {
  every step in steps {
    step < leaders.size and openings.get(leaders[step]) is some(candidates) and every person: Int {
      if candidates.has(person) { is_qualified(plan.procedure, plan.people, step, person) }
    }
  }
}

// It was made for these steps.
spec fn is_for(groups: Groups, openings: Openings, plan: Plan, steps: [StepId]) -> Bool {
  are_groups_of(groups, plan, Question { steps })
    and offers_only_qualified(openings, plan, steps, groups.leaders)
    and every staffing: Staffing {
      if is_valid(plan, Question { steps }, staffing) { fills(openings, staffing) }
    }
}

// Each signature that it knows really is harmless.
pub spec fn is_sound(harmless: Harmless, plan: Plan, steps: [StepId]) -> Bool {
  is_for(harmless.groups, harmless.openings, plan, steps) and every signature: Signature {
    if steps.has(signature.step) and knows(harmless, signature) {
      is_harmless(plan, steps, signature)
    }
  }
}

pub fn Harmless.new(plan: Plan, steps: [StepId]) -> Harmless {
  claim is_sound(result, plan, steps)

  groups = Groups.of(plan, Question { steps })
  openings = groups.openings_for(steps, step => copy plan.qualified[step])
  Harmless { groups, openings, signers: List.filled(plan.procedure.steps.size, BitSet.new()) }
}

pub fn Harmless.has(self, signature: Signature) -> Bool {
  claim result == knows(self, signature)

  @signers[@groups.leaders[signature.step]].has(signature.person)
}

pub fn Harmless.signers_by_step(self) -> List<BitSet> {
  claim result.size == @groups.leaders.size
  claim every signature: Signature {
    knows(self, signature)
      == (result.get(signature.step) is some(people) and people.has(signature.person))
  }

  @groups.leaders.map(leader => @signers[leader])
}

// Adds the staffing's signers, and everyone who could stand in for one of them. Only the claims
// read `_plan` and `_steps`.
pub fn Harmless.learn_from(edit self, _plan: Plan, _steps: [StepId], staffing: Staffing) {
  proved require is_sound(self, _plan, _steps)
    and is_valid(_plan, Question { steps: _steps }, staffing)
  claim is_sound(self, _plan, _steps)
  claim every signature: Signature {
    if knows(old self, signature)
        or (_steps.has(signature.step) and signer(staffing, signature.step) == signature.person) {
      knows(self, signature)
    }
  }

  for leader, candidates in @openings {
    invariant every signature: Signature {
      if knows(old self, signature)
          or (_steps.has(signature.step)
            and signer(staffing, signature.step) == signature.person
            and not _rest.has(@groups.leaders[signature.step])) {
        knows(self, signature)
      }
    }

    free = without_signers_of(@groups.rivals[leader], candidates, staffing)
    prove every signature: Signature {
      if _steps.has(signature.step)
          and @groups.leaders[signature.step] == leader
          and free.has(signature.person) {
        is_harmless(_plan, _steps, signature)
      }
    } by {
      can_take_over(_plan, _steps, @groups, @openings, staffing, signature)
    }

    @signers[leader].add_all(free)
  }
}

fn without_signers_of(steps: BitSet, people: BitSet, staffing: Staffing) -> BitSet {
  claim every person: Int {
    result.has(person)
      == (people.has(person) and every step: StepId {
        if steps.has(step) { signer(staffing, step) != person }
      })
  }

  var free = copy people
  listed = steps.list()
  for at, step in listed {
    invariant every person: Int {
      free.has(person)
        == (people.has(person) and every done in listed[..at] { signer(staffing, done) != person })
    }

    free.remove(staffing[step])
  }

  free
}

// Any candidate who has none of a group's rivals could take that group over.
proof fn can_take_over(
  plan: Plan,
  steps: [StepId],
  groups: Groups,
  openings: Openings,
  staffing: Staffing,
  signature: Signature,
) {
  require is_for(groups, openings, plan, steps) and is_valid(plan, Question { steps }, staffing)
  require steps.has(signature.step)
  require groups.leaders.get(signature.step) is some(leader)
    and openings.get(leader) is some(candidates)
    and candidates.has(signature.person)
    and groups.rivals.get(leader) is some(rivals)
    and every rival: StepId {
      if rivals.has(rival) { signer(staffing, rival) != signature.person }
    }

  claim is_harmless(plan, steps, signature)

  changed = handed_over(staffing, groups.leaders, groups.leaders[signature.step], signature.person)
  question = Question { steps, signed: [signature] }
  prove follows(groups.leaders, staffing) and separates(groups.rivals, staffing)
  prove has_qualified_signers(plan, question, changed)
  prove keeps_restrictions(plan, question, changed)
}

// Gives `person` the steps of `leader`'s group. Only the proof calls this, but a spec function
// can't edit a Map.
fn handed_over(
  staffing: Staffing,
  leaders: [StepId],
  leader: StepId,
  person: PersonId,
) -> Staffing {
  claim never panics
  claim terminates
  claim every step: StepId {
    result.has(step) == staffing.has(step)
      and if staffing.has(step) {
        signer(result, step)
          == if leaders.get(step) == leader { person } else { signer(staffing, step) }
      }
  }

  var changed = copy staffing
  for step, edit holder in changed {
    if leaders.get(step) == leader { holder = person }
  }

  changed
}
