// Finds signatures that are each harmless, but that together leave nobody for a later step.
//
// There can be far too many to list, so this looks for one way to block each step. It needn't try
// every history, since only the steps that share a restriction with that one can block it.
import bitset { BitSet }
import ./groups { Groups, are_groups_of }
import ./procedure { StepId }
import ./reserve { has_reserve, has_reserve_by_count, keeps_a_reserve, signs_any, uses_up }
import ./roster { PersonId }
import ./solver { Budget }
import ./staffing {
  Plan, Question, Signature, Staffing, can_go_on, is_qualified, is_valid, may_sign, signer,
}
import ./traps { Trap, fate_of, has_signed, is_careful, is_harmless, is_real, was_permitted }

pub type Blocking = found(Trap) | impossible | undecided

// No signatures that are each harmless can leave nobody for `steps[at]`.
pub spec fn cannot_be_blocked(plan: Plan, steps: [StepId], at: Size) -> Bool {
  every history: Staffing {
    if is_careful(plan, steps, at, history) { can_go_on(plan, steps, at, history) }
  }
}

// `viable` has everyone who might sign each step in a batch that gets finished, and nobody who
// isn't qualified for it.
pub spec fn has_viable_signers(viable: [BitSet], plan: Plan, steps: [StepId]) -> Bool {
  (every signature: Signature {
    if steps.has(signature.step) and is_harmless(plan, steps, signature) {
      signature.step < viable.size and viable[signature.step].has(signature.person)
    }
  })
    and every step in steps {
      step < viable.size and every person: Int {
        if viable[step].has(person) { is_qualified(plan.procedure, plan.people, step, person) }
      }
    }
}

// An attempt to block the target, which is `steps[at]`. Of the steps before it, its `partners` have
// to have its signer, and its `rivals` can't. `groups` is of those earlier steps alone, and each
// partner or rival is the leader of its group.
pub type Attack {
  pub readonly plan: read Plan,
  pub readonly steps: [StepId],
  pub readonly viable: [BitSet],
  pub readonly at: Size,
  pub readonly target: StepId,
  pub readonly groups: Groups,
  pub readonly partners: List<StepId>,
  pub readonly rivals: List<StepId>,
}
  claim @at < @steps.size and @target == @steps[@at]
  claim has_viable_signers(@viable, @plan, @steps)
  claim are_groups_of(@groups, @plan, Question { steps: @steps[..@at] })
  claim every step in @partners { @steps[..@at].has(step) }
  claim every step in @rivals { @steps[..@at].has(step) }

// The batch has got to the target, by signatures that are each harmless.
pub spec fn Attack.is_reached_by(self, history: Staffing) -> Bool {
  is_careful(@plan, @steps, @at, history)
}

// This person has signed all of the target's partners, and none of its rivals.
spec fn Attack.is_open_to(self, history: Staffing, person: Int) -> Bool {
  (every step in @partners { signer(history, step) == person })
    and not signs_any(history, person, @rivals)
}

// Those of the target's signers that an attack tries to use up.
pub type Team = qualified | viable

pub fn Attack.members_of(self, team: Team) -> read BitSet {
  match team {
    :qualified => @plan.qualified[@target]
    :viable => @viable[@target]
  }
}

// Once the team is used up, a batch is stuck by this position. Without just its viable signers, the
// target can still go to a risky one, which blocks a later step.
fn Attack.stuck_by(self, team: Team) -> Size {
  match team {
    :qualified => @at
    :viable => @steps.size
  }
}

// Looks for a way to block `steps[at]`. If there's none, it looks for a way to leave that step only
// its risky signers, which blocks a later one.
pub fn find_blocking(
  plan: Plan,
  steps: [StepId],
  viable: [BitSet],
  at: Size,
  effort: Size,
) -> Blocking {
  proved require at < steps.size and has_viable_signers(viable, plan, steps)
  claim if result is :found(trap) { is_real(trap, plan, steps) }
  claim if result is :found(trap) { trap.stuck_at == at or cannot_be_blocked(plan, steps, at) }
  claim if result is :impossible { cannot_be_blocked(plan, steps, at) }

  attack = Attack(plan, steps, viable, at)
  var budget = Budget { tries: effort }
  var blocking = if attack.partners.first() is some(partner) {
    attack.split_from(partner, edit budget)
  } else {
    attack.use_up(:qualified, effort, edit budget)
  }

  has_risky_signers = not viable[attack.target].has_all(plan.qualified[attack.target])
  if blocking is :impossible and attack.partners.is_empty() and has_risky_signers {
    blocking = attack.use_up(:viable, effort, edit budget)
  }

  :found(trap) = blocking else return blocking
  :found(simplify(plan, steps, trap, effort))
}

fn Attack.new(plan: Plan, steps: [StepId], viable: [BitSet], at: Size) -> Attack {
  proved require at < steps.size and has_viable_signers(viable, plan, steps)
  claim identical(result.plan, plan) and result.steps == steps and result.at == at

  // The partners and the rivals stand for every restriction between the target and an earlier step.
  claim every history: Staffing {
    every person: Int {
      if result.is_reached_by(history)
          and result.is_open_to(history, person)
          and is_qualified(plan.procedure, plan.people, steps[at], person) {
        may_sign(plan, steps[..at], history, steps[at], person)
      }
    }
  }

  // Whoever can harmlessly sign a partner is qualified for the target.
  claim every signature: Signature {
    if result.partners.has(signature.step) and is_harmless(plan, steps, signature) {
      is_qualified(plan.procedure, plan.people, steps[at], signature.person)
    }
  }

  (target, before) = (steps[at], BitSet.of(steps[..at]))
  groups = Groups.of(plan, Question { steps: steps[..at] })
  var partners = BitSet.new(), rivals = BitSet.new()
  prove every staffing: Staffing {
    if is_valid(plan, Question { steps }, staffing) {
      is_valid(plan, Question { steps: steps[..at] }, staffing)
    }
  }

  for seen, rule in plan.procedure.restrictions {
    invariant every step: Int {
      if partners.has(step) or rivals.has(step) { before.has(step) }
    }

    invariant every staffing: Staffing {
      every step: StepId {
        if is_valid(plan, Question { steps }, staffing) and partners.has(step) {
          signer(staffing, step) == signer(staffing, target)
        }
      }
    }

    invariant every done in plan.procedure.restrictions[..seen] {
      tied = if done.first == target { done.second } else { done.first }
      if (done.first == target or done.second == target) and before.has(tied) {
        tied < groups.leaders.size and match done.relation {
          :same => partners.has(groups.leaders[tied])
          :different => rivals.has(groups.leaders[tied])
        }
      }
    }

    other = if rule.first == target {
      rule.second
    } else if rule.second == target {
      rule.first
    } else {
      continue
    }

    if not before.has(other) { continue }
    match rule.relation {
      :same => partners.add(groups.leaders[other])
      :different => rivals.add(groups.leaders[other])
    }
  }

  Attack {
    plan,
    steps,
    viable,
    at,
    target,
    groups,
    partners: partners.list(),
    // A step with many rivals of its own is tried first, while there's still someone free for it.
    rivals: rivals.list().sorted_by(step => -groups.rivals[step].count()),
  }
}

// Once a partner is signed, only its signer can sign the target. One more signature blocks them:
// their own on a rival, or someone else's on another partner.
fn Attack.split_from(self, partner: StepId, edit budget: Budget) -> Blocking {
  proved require @partners.has(partner)
  claim if result is :found(trap) { is_real(trap, @plan, @steps) and trap.stuck_at == @at }
  claim if result is :impossible {
    every history: Staffing {
      if @is_reached_by(history) { @is_open_to(history, signer(history, partner)) }
    }
  }

  people = @viable[partner].list()
  for tried, person in people {
    invariant every history: Staffing {
      every done in people[..tried] {
        if @is_reached_by(history) and signer(history, partner) == done {
          @is_open_to(history, done)
        }
      }
    }

    ways = @ways_to_split(partner, person)
    for ruled_out, second in ways {
      invariant every history: Staffing {
        if @is_reached_by(history) and signer(history, partner) == person {
          every way in ways[..ruled_out] { signer(history, way.step) != way.person }
        }
      }

      if not budget.spend() { return :undecided }
      signed = [Signature { step: partner, person }, second]
      match take fate_of(@plan, @steps, signed, edit budget) {
        :trap(trap) if trap.stuck_at < @at => {}  // The batch never gets to the target.
        :trap(trap) if trap.stuck_at == @at => return :found(trap)
        :undecided => return :undecided
        :forbidden => {
          prove every history: Staffing {
            if @is_reached_by(history) { not has_signed(@steps, @at, history, signed) }
          } by {
            was_permitted(@plan, @steps, @at, history, signed)
          }
        }
        :trap(_) | :harmless(_) => panic("these signatures leave nobody for the target")
      }
    }
  }

  :impossible
}

fn Attack.ways_to_split(self, partner: StepId, person: PersonId) -> List<Signature> {
  claim every way in result { @steps[..@at].has(way.step) }
  claim every history: Staffing {
    if @is_reached_by(history) and signer(history, partner) == person {
      @is_open_to(history, person) or any way in result { signer(history, way.step) == way.person }
    }
  }

  var ways = List<Signature>()
  for at, step in @rivals {
    invariant every history: Staffing {
      if @is_reached_by(history)
          and signer(history, partner) == person
          and signs_any(history, person, @rivals[..at]) {
        any way in ways { signer(history, way.step) == way.person }
      }
    }

    if @viable[step].has(person) and not @groups.rivals[partner].has(step) {
      ways.push(Signature { step, person })
    }
  }

  for at, step in @partners {
    invariant every history: Staffing {
      if @is_reached_by(history)
          and signer(history, partner) == person
          and (signs_any(history, person, @rivals)
            or any done in @partners[..at] { signer(history, done) != person }) {
        any way in ways { signer(history, way.step) == way.person }
      }
    }

    if step == partner { continue }
    ways.append(@other_signatures(step, person))
  }

  ways
}

// The signatures that people other than this one might put on an earlier step.
fn Attack.other_signatures(self, step: StepId, person: PersonId) -> List<Signature> {
  proved require @steps[..@at].has(step)
  claim every signature in result { signature.step == step }
  claim every history: Staffing {
    if @is_reached_by(history) and signer(history, step) != person {
      any signature in result { signature.person == signer(history, step) }
    }
  }

  others = @viable[step].list().filter(other => other != person)
  prove every history: Staffing {
    if @is_reached_by(history) and signer(history, step) != person {
      any other in others { other == signer(history, step) }
    }
  } by {
    prove @viable[step].has(signer(history, step))
  }

  others.map(other => Signature { step, person: other })
}

// A target with no partner loses each of its candidates who signs one of its rivals. This looks for
// signatures that cost it the whole team.
fn Attack.use_up(self, team: Team, effort: Size, edit budget: Budget) -> Blocking {
  claim if result is :found(trap) { is_real(trap, @plan, @steps) }
  claim if result is :found(trap) { @at <= trap.stuck_at <= @stuck_by(team) }
  claim if result is :impossible { keeps_a_reserve(self, @members_of(team), @rivals) }

  if has_reserve(self, team, effort) { return :impossible }
  @guess_signatures(@members_of(team), [], @stuck_by(team), edit budget)
}

// Guesses which rival each member of a team signs. `left` has those who have none in `signed`, and
// the batch has to get stuck by position `furthest`.
fn Attack.guess_signatures(
  self,
  left: BitSet,
  signed: [Signature],
  furthest: Size,
  edit budget: Budget,
) -> Blocking {
  proved require every signature in signed { not left.has(signature.person) }
  claim if result is :found(trap) {
    is_real(trap, @plan, @steps) and @at <= trap.stuck_at <= furthest
  }

  claim if result is :impossible {
    every history: Staffing {
      if @is_reached_by(history) and has_signed(@steps, @at, history, signed) {
        not uses_up(history, left, @rivals)
      }
    }
  }

  unsigned = @rivals.filter(step => not signed.any(signature => signature.step == step))
  person = left.first_from(0) else panic("signatures that use everyone up block the target")
  var others = copy left
  others.remove(person)
  for tried, step in unsigned {
    invariant every history: Staffing {
      if @is_reached_by(history)
          and has_signed(@steps, @at, history, signed)
          and uses_up(history, left, @rivals) {
        not signs_any(history, person, unsigned[..tried])
      }
    }

    if not @viable[step].has(person) { continue }
    if not budget.spend() { return :undecided }
    more = signed + [Signature { step, person }]
    prove every history: Staffing {
      if has_signed(@steps, @at, history, signed) and signer(history, step) == person {
        has_signed(@steps, @at, history, more)
      }
    }

    match take fate_of(@plan, @steps, more, edit budget) {
      :trap(trap) if trap.stuck_at < @at => {}  // The batch never gets to the target.
      :trap(trap) if trap.stuck_at <= furthest => return :found(trap)
      :undecided => return :undecided
      :forbidden => {}
      :trap(_) | :harmless(_) => {
        if has_reserve_by_count(self, others, unsigned.filter(other => other != step)) { continue }
        blocking = @guess_signatures(others, more, furthest, edit budget)
        if blocking is not :impossible { return blocking }
      }
    }
  }

  :impossible
}

// Drops the signatures that aren't needed to block the step, and puts the rest in the order they're
// signed.
fn simplify(plan: Plan, steps: [StepId], take trap: Trap, effort: Size) -> Trap {
  claim if is_real(old trap, plan, steps) { is_real(result, plan, steps) }
  claim result.stuck_at == (old trap).stuck_at

  var budget = Budget { tries: effort }
  for signature in reverse copy trap.signed {
    invariant if is_real(old trap, plan, steps) { is_real(trap, plan, steps) }

    fewer = trap.signed.filter(other => other != signature)
    if fate_of(plan, steps, fewer, edit budget) is :trap(simpler)
        and simpler.stuck_at == trap.stuck_at {
      trap = simpler
    }
  }

  Trap { signed: trap.signed.sorted_by(signature => signature.step), stuck_at: trap.stuck_at }
}
