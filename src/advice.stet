// Everything that's found out about a batch that's under way.
import ./batch { Batch, Next, is_batch_of, is_due, is_unchosen }
import ./branches { Branch, are_open_branches, is_open, open_branches }
import ./finishing { first_blocked, try_to_finish }
import ./input { Line }
import ./outlook { Outlook, is_true_of, outlook_of }
import ./procedure { StepId }
import ./progress {
  any_option_is_safe, nothing_left_is_complete, signing_never_helps, some_signer_goes_on,
  some_signer_is_safe,
}
import ./prospects {
  breaks_a_rule, can_finish, is_after_signing, is_after_taking, is_complete, is_eligible, is_risky,
  is_safe, is_stuck, stops_at,
}
import ./roster { PersonId }
import ./staffing { Plan }

pub type Advice = broken(List<Line>) | complete | under_way(Guidance)

pub data Guidance { next: Next, moves: List<Move>, dead_ends: List<DeadEnd>, standing: Standing }

// What the batch would be after a signature or an option. `id` is the person or the option.
pub data Move { id: Size, outlook: Outlook }

// An open branch that isn't known to be finishable.
pub data DeadEnd { branch: Branch, ending: Ending }
pub type Ending = blocked_at(StepId) | blocked_somewhere | undecided

pub type Standing = safe | stuck | risky | undecided

pub spec fn stands_as(standing: Standing, plan: Plan, batch: Batch) -> Bool {
  match standing {
    :safe => is_safe(plan, batch)
    :stuck => is_stuck(plan, batch)
    :risky => is_risky(plan, batch)
    :undecided => true
  }
}

pub spec fn is_true_after_signing(move: Move, plan: Plan, batch: Batch, step: StepId) -> Bool {
  any after: Batch {
    is_after_signing(after, batch, step, move.id) and is_true_of(move.outlook, plan, after)
  }
}

pub spec fn is_true_after_taking(move: Move, plan: Plan, batch: Batch, choice: Size) -> Bool {
  any after: Batch {
    is_after_taking(after, batch, choice, move.id) and is_true_of(move.outlook, plan, after)
  }
}

// There's a true move for each person who may sign the step, and for nobody else.
pub spec fn are_signatures(moves: [Move], plan: Plan, batch: Batch, step: StepId) -> Bool {
  (every move in moves {
    is_eligible(plan, batch, step, move.id) and is_true_after_signing(move, plan, batch, step)
  })
    and every person: PersonId {
      if is_eligible(plan, batch, step, person) {
        any move in moves { move.id == person }
      }
    }
}

// There's a true move for each of the choice's options.
pub spec fn are_options(moves: [Move], plan: Plan, batch: Batch, choice: Size) -> Bool {
  choice < plan.procedure.choices.size
    and moves.size == plan.procedure.choices[choice].options.size
    and every option, move in moves {
      move.id == option and is_true_after_taking(move, plan, batch, choice)
    }
}

pub spec fn is_real(found: DeadEnd, plan: Plan, batch: Batch) -> Bool {
  steps = found.branch.steps
  is_open(plan.procedure, batch.taken, found.branch) and match found.ending {
    :blocked_at(step) => any at in 0..steps.size {
      steps[at] == step and stops_at(plan, batch, steps, at)
    }
    :blocked_somewhere => not can_finish(plan, batch, steps)
    :undecided => true
  }
}

// Each of these is real, and every open branch that isn't among them can be finished.
pub spec fn are_dead_ends(dead_ends: [DeadEnd], plan: Plan, batch: Batch) -> Bool {
  (every found in dead_ends { is_real(found, plan, batch) }) and every branch: Branch {
    if is_open(plan.procedure, batch.taken, branch) {
      can_finish(plan, batch, branch.steps) or any found in dead_ends { found.branch == branch }
    }
  }
}

// `effort` is how many guesses each search may make.
pub fn advise(plan: Plan, batch: Batch, effort: Size) -> Advice {
  proved require is_batch_of(plan.procedure, batch)

  // There's no advice just when a rule is broken, and a batch is only called complete if it is.
  claim (result is :broken(_)) == breaks_a_rule(plan, batch)
  claim if result is :complete { is_complete(plan, batch) }

  // Whatever isn't called undecided is true, and no signer, option or dead end is left out.
  claim if result is :under_way(found) { stands_as(found.standing, plan, batch) }
  claim if result is :under_way(found) { are_dead_ends(found.dead_ends, plan, batch) }
  claim if result is :under_way(found) {
    match found.next {
      :step(step) =>
        is_due(plan.procedure, batch, step) and are_signatures(found.moves, plan, batch, step)
      :choice(id) =>
        is_unchosen(plan.procedure, batch, id) and are_options(found.moves, plan, batch, id)
    }
  }

  // A safe batch is never left with only bad signers, and no option can spoil it.
  claim if result is :under_way(found) and is_safe(plan, batch) {
    match found.next {
      :step(_) => any move in found.moves { move.outlook is :safe | :undecided }
      :choice(_) => every move in found.moves { move.outlook is :safe | :undecided }
    }
  }

  broken = batch.broken_lines(plan)
  if not broken.is_empty() { return :broken(broken) }

  branches = open_branches(plan.procedure, batch.taken)
  next = batch.next(plan.procedure) else {
    proof nothing_left_is_complete(plan, batch, branches[0])
    return :complete
  }

  moves = match next {
    :step(step) => signature_moves(plan, batch, branches, step, effort)
    :choice(choice) => option_moves(plan, batch, choice, effort)
  }

  standing = match outlook_of(plan, batch, branches, effort) {
    :safe => Standing.safe
    :stuck => :stuck
    :risky(_) => :risky
    :undecided => match next {
      :step(step) => standing_before(plan, batch, step, moves)
      :choice(_) => if moves.any(move => move.outlook is :risky(_)) { :risky } else { :undecided }
    }
  }

  dead_ends: List<DeadEnd> = if standing is :safe {
    []
  } else {
    dead_ends_of(plan, batch, branches, effort)
  }

  :under_way(Guidance { next, moves, dead_ends, standing })
}

fn signature_moves(
  plan: Plan,
  batch: Batch,
  branches: [Branch],
  step: StepId,
  effort: Size,
) -> List<Move> {
  proved require are_open_branches(plan.procedure, batch.taken, branches)
  proved require is_batch_of(plan.procedure, batch) and is_due(plan.procedure, batch, step)
  claim are_signatures(result, plan, batch, step)
  claim if is_safe(plan, batch) {
    any move in result { move.outlook is :safe | :undecided }
  }

  var moves = List<Move>()
  signers = batch.signers_for(plan, step).list()
  for at, person in signers {
    invariant moves.size == at and every done in 0..at {
      moves[done].id == signers[done] and is_true_after_signing(moves[done], plan, batch, step)
    }

    after = batch.signing(step, person)
    moves.push(Move { id: person, outlook: outlook_of(plan, after, branches, effort) })
  }

  proof some_signer_is_safe(plan, batch, branches[0], step)
  moves
}

fn option_moves(plan: Plan, batch: Batch, choice: Size, effort: Size) -> List<Move> {
  proved require is_batch_of(plan.procedure, batch) and is_unchosen(plan.procedure, batch, choice)
  claim are_options(result, plan, batch, choice)
  claim if is_safe(plan, batch) {
    every move in result { move.outlook is :safe | :undecided }
  }

  claim if is_stuck(plan, batch) {
    every move in result { move.outlook is not :risky(_) }
  }

  var moves = List<Move>()
  for option in 0..plan.procedure.choices[choice].options.size {
    after = batch.taking(choice, option)
    branches = open_branches(plan.procedure, after.taken)
    proof any_option_is_safe(plan, batch, after, choice, option)
    moves.push(Move { id: option, outlook: outlook_of(plan, after, branches, effort) })
  }

  moves
}

// A search has less to guess once the next step is signed, so the signatures may settle a batch
// that was undecided by itself. Only the claims read `_plan`, `_batch` and `_step`.
fn standing_before(_plan: Plan, _batch: Batch, _step: StepId, signatures: [Move]) -> Standing {
  proved require is_batch_of(_plan.procedure, _batch) and is_due(_plan.procedure, _batch, _step)
  proved require are_signatures(signatures, _plan, _batch, _step)
  proved require if is_safe(_plan, _batch) {
    any move in signatures { move.outlook is :safe | :undecided }
  }

  claim stands_as(result, _plan, _batch)

  proof some_signer_goes_on(_plan, _batch, _step)
  prove every move in signatures {
    every after: Batch {
      if is_after_signing(after, _batch, _step, move.id) {
        (if is_safe(_plan, after) { is_safe(_plan, _batch) })
          and if is_stuck(_plan, _batch) { is_stuck(_plan, after) }
      }
    }
  } by {
    signing_never_helps(_plan, _batch, after, _step, move.id)
  }

  if signatures.any(move => move.outlook is :safe) { return :safe }
  if signatures.any(move => move.outlook is :undecided) { return :undecided }
  if signatures.any(move => move.outlook is :risky(_)) { :risky } else { :stuck }
}

fn dead_ends_of(plan: Plan, batch: Batch, branches: [Branch], effort: Size) -> List<DeadEnd> {
  proved require are_open_branches(plan.procedure, batch.taken, branches)
  claim are_dead_ends(result, plan, batch)

  var dead_ends = List<DeadEnd>()
  for done, branch in branches {
    invariant every each in branches[..done] {
      can_finish(plan, batch, each.steps) or any found in dead_ends { found.branch == each }
    }

    ending: Ending = match try_to_finish(plan, batch, branch.steps, effort) {
      :yes => continue
      :no => match first_blocked(plan, batch, branch.steps, effort) {
        some(at) => :blocked_at(branch.steps[at])
        none => :blocked_somewhere
      }
      :undecided => :undecided
    }

    dead_ends.push(DeadEnd { branch, ending })
  }

  dead_ends
}
