// Finds the permitted signatures that would leave a batch stuck on a branch.
import bitset { BitSet }
import ./combinations { find_blocking }
import ./procedure { StepId }
import ./search { Groups, openings_for }
import ./solver { Budget, Openings }
import ./staffing { Plan, Question, Signature, Staffing }
import ./traps { Trap, fate_of, is_real }

// `singles` has each signature that's a trap by itself, and `combinations` has examples of traps
// that take several. The search for those gave up on `undecided_steps`.
pub data EarlySignatures {
  singles: List<Trap> = [],
  undecided: List<Signature> = [],
  combinations: List<Trap> = [],
  undecided_steps: List<StepId> = [],
}

pub spec fn are_real(traps: [Trap], plan: Plan, steps: [StepId]) -> Bool {
  every trap in traps { is_real(trap, plan, steps) }
}

pub fn find_early_signatures(
  plan: Plan,
  steps: [StepId],
  example: Staffing,
  effort: Size,
) -> EarlySignatures {
  claim are_real(result.singles, plan, steps) and are_real(result.combinations, plan, steps)

  var harmless = Harmless(plan, steps)
  harmless.learn_from(example)
  singles = find_singles(plan, steps, edit harmless, effort)

  var viable = harmless.groups.leaders.map(leader => harmless.signers[leader])
  for signature in singles.undecided { viable[signature.step].add(signature.person) }

  var combinations = List<Trap>(), undecided_steps = List<StepId>()
  for at, step in steps {
    match take find_blocking(plan, steps, viable, at, effort) {
      :found(trap) => combinations.push_unique(trap)
      :impossible => {}
      :undecided => undecided_steps.push(step)
    }
  }

  EarlySignatures { ..singles, combinations, undecided_steps }
}

fn find_singles(
  plan: Plan,
  steps: [StepId],
  edit harmless: Harmless,
  effort: Size,
) -> EarlySignatures {
  claim are_real(result.singles, plan, steps)

  var found = EarlySignatures {}
  for step in steps {
    for person in plan.qualified[step].list() {
      signature = Signature { step, person }
      if harmless.has(signature) { continue }

      var budget = Budget { tries: effort }
      match take fate_of(plan, steps, [signature], edit budget) {
        :harmless(staffing) => harmless.learn_from(staffing)
        :forbidden => {}
        :trap(trap) => found.singles.push(trap)
        :undecided => found.undecided.push(signature)
      }
    }
  }

  found
}

// The signatures that are known to be part of some staffing, which saves a search for each.
// `signers` is indexed by a group's leader.
type Harmless { groups: Groups, openings: Openings, signers: List<BitSet> }

fn Harmless.new(plan: Plan, steps: [StepId]) -> Harmless {
  groups = Groups.of(plan, Question { steps })
  openings = openings_for(plan, Question { steps }, groups.leaders)
  Harmless { groups, openings, signers: List.filled(plan.procedure.steps.size, BitSet.new()) }
}

fn Harmless.has(self, signature: Signature) -> Bool {
  @signers[@groups.leaders[signature.step]].has(signature.person)
}

// Any candidate who has none of a group's rivals could take that group over.
fn Harmless.learn_from(edit self, staffing: Staffing) {
  for leader, candidates in @openings {
    var free = copy candidates
    for rival in @groups.rivals[leader].iter() { free.remove(staffing[rival]) }
    @signers[leader].add_all(free)
  }
}
