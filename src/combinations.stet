// Finds signatures that are each harmless, but that together leave nobody for a later step.
//
// There can be far too many to list, so this looks for one way to block each step. It needn't try
// every history, since only the steps that share a restriction with that one can block it.
import bitset { BitSet }
import ./procedure { StepId }
import ./roster { PersonId }
import ./search { Groups }
import ./shortage { crowded_part }
import ./solver { Budget, Openings }
import ./staffing { Plan, Question, Signature }
import ./traps { Trap, fate_of, is_real }

pub type Blocking = found(Trap) | impossible | undecided

// The earlier steps that restrict the target: its `partners` have to have its signer, and its
// `rivals` can't. Earlier steps that share a signer are represented by their leader.
type Attack {
  plan: read Plan,
  steps: [StepId],
  viable: [BitSet],
  target: StepId,
  earlier: Groups,
  partners: List<StepId>,
  rivals: List<StepId>,
}

// Looks for a way to block `steps[at]`. `viable` has, for each step, everyone who might sign it in
// a batch that gets finished.
pub fn find_blocking(
  plan: Plan,
  steps: [StepId],
  viable: [BitSet],
  at: Size,
  effort: Size,
) -> Blocking {
  claim if result is :found(trap) { is_real(trap, plan, steps) }

  attack = Attack(plan, steps, viable, at)
  var budget = Budget { tries: effort }
  blocking = if attack.partners.first() is some(partner) {
    attack.split_from(partner, edit budget)
  } else {
    attack.use_up(viable[attack.target], [], edit budget)
  }

  :found(trap) = blocking else return blocking
  :found(simplify(plan, steps, trap, effort))
}

fn Attack.new(plan: Plan, steps: [StepId], viable: [BitSet], at: Size) -> Attack {
  claim identical(result.plan, plan) and result.steps == steps

  (target, before) = (steps[at], BitSet.of(steps[..at]))
  earlier = Groups.of(plan, Question { steps: steps[..at] })
  var partners = BitSet.new(), rivals = BitSet.new()
  for rule in plan.procedure.restrictions {
    other = if rule.first == target {
      rule.second
    } else if rule.second == target {
      rule.first
    } else {
      continue
    }

    if not before.has(other) { continue }
    match rule.relation {
      :same => partners.add(earlier.leaders[other])
      :different => rivals.add(earlier.leaders[other])
    }
  }

  Attack { plan, steps, viable, target, earlier, partners: partners.list(), rivals: rivals.list() }
}

// Once a partner is signed, only its signer can sign the target. One more signature blocks them:
// their own on a rival, or someone else's on another partner.
fn Attack.split_from(self, partner: StepId, edit budget: Budget) -> Blocking {
  claim if result is :found(trap) { is_real(trap, @plan, @steps) }

  for person in @viable[partner].list() {
    for second in @ways_to_split(partner, person) {
      if not budget.spend() { return :undecided }
      signed = [Signature { step: partner, person }, second]
      match take fate_of(@plan, @steps, signed, edit budget) {
        :trap(trap) => return :found(trap)
        :undecided => return :undecided
        :forbidden => {}
        :harmless(_) => panic("these signatures leave nobody for the target")
      }
    }
  }

  :impossible
}

fn Attack.ways_to_split(self, partner: StepId, person: PersonId) -> List<Signature> {
  var ways = List<Signature>()
  for step in @rivals {
    if @viable[step].has(person) and not @earlier.rivals[partner].has(step) {
      ways.push(Signature { step, person })
    }
  }

  for step in @partners {
    for other in @viable[step].iter() {
      if step != partner and other != person { ways.push(Signature { step, person: other }) }
    }
  }

  ways
}

// A target with no partner is blocked once each of its candidates has signed one of its rivals.
// `left` has those who haven't yet.
fn Attack.use_up(self, left: BitSet, signed: [Signature], edit budget: Budget) -> Blocking {
  claim if result is :found(trap) { is_real(trap, @plan, @steps) }

  unsigned = @rivals.filter(step => not signed.any(signature => signature.step == step))
  if not @has_a_step_for_each(left, unsigned) { return :impossible }

  person = left.first_from(0) else panic("signatures that use everyone up aren't harmless")
  var others = copy left
  others.remove(person)
  for step in unsigned {
    if not @viable[step].has(person) { continue }
    if not budget.spend() { return :undecided }
    more = signed + [Signature { step, person }]
    match take fate_of(@plan, @steps, more, edit budget) {
      :trap(trap) => return :found(trap)
      :undecided => return :undecided
      :forbidden => {}
      :harmless(_) => {
        blocking = @use_up(others, more, edit budget)
        if blocking is not :impossible { return blocking }
      }
    }
  }

  :impossible
}

// This is the test for a shortage, with steps and people changing places.
fn Attack.has_a_step_for_each(self, people: BitSet, steps: [StepId]) -> Bool {
  if people.count() > steps.size { return false }
  steps_by_person: Openings = Map.of(people.list(), person => {
    (person, BitSet.of(steps.filter(step => @viable[step].has(person))))
  })

  crowded_part(steps_by_person, people.list()).is_empty()
}

// Drops the signatures that the trap doesn't need, and puts the rest in the order they're signed.
fn simplify(plan: Plan, steps: [StepId], take trap: Trap, effort: Size) -> Trap {
  claim if is_real(old trap, plan, steps) { is_real(result, plan, steps) }

  var budget = Budget { tries: effort }
  for signature in reverse copy trap.signed {
    invariant if is_real(old trap, plan, steps) { is_real(trap, plan, steps) }

    fewer = trap.signed.filter(other => other != signature)
    if fate_of(plan, steps, fewer, edit budget) is :trap(simpler) { trap = simpler }
  }

  Trap { signed: trap.signed.sorted_by(signature => signature.step), stuck_at: trap.stuck_at }
}
