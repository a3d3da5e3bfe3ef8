// Whether a batch can be finished on one branch, and if it can't, where it stops.
import bitset { BitSet }
import ./batch { Batch, narrow }
import ./groups { Link }
import ./procedure { StepId }
import ./prospects { can_finish, finishes, stops_at }
import ./puzzle { Puzzle, solves }
import ./staffing { Plan, Question, Staffing }

pub type Answer = yes | no | undecided

// The batch mustn't have broken a rule.
pub fn try_to_finish(plan: Plan, batch: Batch, steps: [StepId], effort: Size) -> Answer {
  claim if result is :yes { can_finish(plan, batch, steps) }
  claim if result is :no { not can_finish(plan, batch, steps) }

  match take left_to_sign(plan, batch, steps).solve(effort) {
    :found(rest) => {
      var staffing = rest
      for step, person in batch.signed { staffing[step] = person }
      if not is_finished_by(plan, batch, steps, staffing) {
        panic("the solver's answer breaks a rule")
      }

      :yes
    }
    :impossible => :no
    :undecided => :undecided
  }
}

// Tests a staffing against the rules and the batch, with no regard for how it was found.
pub fn is_finished_by(plan: Plan, batch: Batch, steps: [StepId], staffing: Staffing) -> Bool {
  claim result == finishes(plan, batch, steps, staffing)

  plan.accepts(Question { steps }, staffing) and steps.all(step => {
    person = staffing[step]
    if batch.signed.get(step) is some(signer) {
      person == signer
    } else {
      not batch.away.has(person)
    }
  })
}

// The signed steps are left out, and only narrow the others. As openings with one candidate, each
// would cost the solver a guess.
pub fn left_to_sign(plan: Plan, batch: Batch, steps: [StepId]) -> Puzzle {
  claim every staffing: Staffing {
    if finishes(plan, batch, steps, staffing) { solves(result, staffing) }
  }

  claim every step, _ in result.openings { steps.has(step) and not batch.signed.has(step) }

  var left = Puzzle { size: plan.procedure.steps.size }
  for step in steps {
    if batch.signed.has(step) { continue }
    var candidates = copy plan.qualified[step]
    candidates.remove_all(batch.away)
    left.openings[step] = candidates
  }

  present = BitSet.of(steps)
  for rule in plan.procedure.restrictions {
    if not (present.has(rule.first) and present.has(rule.second)) { continue }
    match (batch.signed.get(rule.first), batch.signed.get(rule.second)) {
      (none, none) => left.links.push(Link.of(rule))
      (some(person), none) => narrow(edit left.openings[rule.second], rule.relation, person)
      (none, some(person)) => narrow(edit left.openings[rule.first], rule.relation, person)
      (some(_), some(_)) => {}
    }
  }

  left
}

// The position of the first step that no run of permitted signatures gets past, on steps that
// can't be finished. Returns none if a search gives up.
pub fn first_blocked(plan: Plan, batch: Batch, steps: [StepId], effort: Size) -> Size? {
  proved require not can_finish(plan, batch, steps)
  claim if result is some(at) { stops_at(plan, batch, steps, at) }

  prove finishes(plan, batch, steps[..0], batch.signed)

  // The first `reached` steps can be signed, and the first `blocked` can't.
  var reached: Size = 0, blocked = steps.size
  while blocked - reached > 1 {
    invariant not can_finish(plan, batch, steps[..blocked])

    middle = (reached + blocked) / 2
    match try_to_finish(plan, batch, steps[..middle], effort) {
      :yes => reached = middle
      :no => blocked = middle
      :undecided => return none
    }
  }

  reached
}
