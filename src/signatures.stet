// Finds the permitted signatures that would leave a batch stuck on a branch.
import bitset { BitSet }
import ./combinations { cannot_be_blocked, find_blocking, has_viable_signers }
import ./harmless { Harmless, is_sound, knows }
import ./procedure { StepId }
import ./roster { PersonId }
import ./solver { Budget }
import ./staffing { Plan, Question, Signature, Staffing, is_qualified, is_valid }
import ./traps { Trap, are_forbidden, fate_of, is_harmless, is_real }

// `singles` has each signature that's a trap by itself, and `combinations` has examples of traps
// that take several. The search for those gave up on `undecided_steps`.
pub data EarlySignatures {
  singles: List<Trap> = [],
  undecided: List<Signature> = [],
  combinations: List<Trap> = [],
  undecided_steps: List<StepId> = [],
}

pub spec fn are_real(traps: [Trap], plan: Plan, steps: [StepId]) -> Bool {
  every trap in traps { is_real(trap, plan, steps) }
}

pub spec fn lists(found: EarlySignatures, signature: Signature) -> Bool {
  found.undecided.has(signature) or any trap in found.singles { trap.signed == [signature] }
}

// A signature that isn't listed is either part of a finished batch, or never permitted.
pub spec fn misses_no_signature(found: EarlySignatures, plan: Plan, steps: [StepId]) -> Bool {
  every signature: Signature {
    if steps.has(signature.step) {
      lists(found, signature)
        or is_harmless(plan, steps, signature)
        or are_forbidden(plan, steps, [signature])
    }
  }
}

// Each step that harmless signatures can block together has a combination, or is undecided.
pub spec fn misses_no_dead_end(found: EarlySignatures, plan: Plan, steps: [StepId]) -> Bool {
  every at in 0..steps.size {
    found.undecided_steps.has(steps[at])
      or cannot_be_blocked(plan, steps, at)
      or any trap in found.combinations { trap.stuck_at == at }
  }
}

pub fn find_early_signatures(
  plan: Plan,
  steps: [StepId],
  example: Staffing,
  effort: Size,
) -> EarlySignatures {
  proved require is_valid(plan, Question { steps }, example)
  claim are_real(result.singles, plan, steps) and are_real(result.combinations, plan, steps)
  claim misses_no_signature(result, plan, steps) and misses_no_dead_end(result, plan, steps)

  var harmless = Harmless(plan, steps)
  harmless.learn_from(plan, steps, example)
  singles = find_singles(plan, steps, edit harmless, effort)
  viable = viable_signers(plan, steps, harmless, singles)

  var combinations = List<Trap>(), undecided_steps = List<StepId>()
  for at, step in steps {
    invariant every done in 0..at {
      undecided_steps.has(steps[done])
        or cannot_be_blocked(plan, steps, done)
        or any trap in combinations { trap.stuck_at == done }
    }

    match take find_blocking(plan, steps, viable, at, effort) {
      :found(trap) => {
        if not combinations.any(listed => listed.stuck_at == trap.stuck_at) {
          combinations.push(trap)
        }
      }
      :impossible => {}
      :undecided => undecided_steps.push(step)
    }
  }

  EarlySignatures { ..singles, combinations, undecided_steps }
}

// A signature whose search gave up may be harmless too.
fn viable_signers(
  _plan: Plan,
  _steps: [StepId],
  harmless: Harmless,
  found: EarlySignatures,
) -> List<BitSet> {
  proved require is_sound(harmless, _plan, _steps) and are_real(found.singles, _plan, _steps)
  proved require every signature in found.undecided {
    is_qualified(_plan.procedure, _plan.people, signature.step, signature.person)
  }

  proved require every signature: Signature {
    if _steps.has(signature.step) { is_settled(signature, found, harmless, _plan, _steps) }
  }

  claim has_viable_signers(result, _plan, _steps)

  var viable = harmless.signers_by_step()
  for at, added in found.undecided {
    invariant every signature: Signature {
      (signature.step < viable.size and viable[signature.step].has(signature.person))
        == (knows(harmless, signature) or found.undecided[..at].has(signature))
    }

    viable[added.step].add(added.person)
  }

  prove every signature: Signature {
    if _steps.has(signature.step) and is_harmless(_plan, _steps, signature) {
      knows(harmless, signature) or found.undecided.has(signature)
    }
  } by {
    prove not are_forbidden(_plan, _steps, [signature])
  }

  prove every step in _steps {
    every person: PersonId {
      if viable[step].has(person) { is_qualified(_plan.procedure, _plan.people, step, person) }
    }
  } by {
    prove knows(harmless, Signature { step, person })
      or found.undecided.has(Signature { step, person })
  }

  viable
}

// The signature needs no more searching.
spec fn is_settled(
  signature: Signature,
  found: EarlySignatures,
  harmless: Harmless,
  plan: Plan,
  steps: [StepId],
) -> Bool {
  lists(found, signature) or knows(harmless, signature) or are_forbidden(plan, steps, [signature])
}

fn find_singles(
  plan: Plan,
  steps: [StepId],
  edit harmless: Harmless,
  effort: Size,
) -> EarlySignatures {
  proved require is_sound(harmless, plan, steps)
  claim are_real(result.singles, plan, steps) and is_sound(harmless, plan, steps)
  claim every signature in result.undecided {
    is_qualified(plan.procedure, plan.people, signature.step, signature.person)
  }

  claim every signature: Signature {
    if steps.has(signature.step) { is_settled(signature, result, harmless, plan, steps) }
  }

  var found = EarlySignatures {}
  for at, step in steps {
    invariant every signature: Signature {
      if steps[..at].has(signature.step) { is_settled(signature, found, harmless, plan, steps) }
    }

    people = plan.qualified[step].list()
    for tried, person in people {
      invariant every signature: Signature {
        if steps[..at].has(signature.step)
            or (signature.step == step and people[..tried].has(signature.person)) {
          is_settled(signature, found, harmless, plan, steps)
        }
      }

      signature = Signature { step, person }
      if harmless.has(signature) { continue }

      var budget = Budget { tries: effort }
      match take fate_of(plan, steps, [signature], edit budget) {
        :harmless(staffing) => harmless.learn_from(plan, steps, staffing)
        :forbidden => {}
        :trap(trap) => found.singles.push(trap)
        :undecided => found.undecided.push(signature)
      }
    }
  }

  found
}
