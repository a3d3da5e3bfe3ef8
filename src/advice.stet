// Everything that's found out about a batch that's under way.
import ./batch { Batch, Next, is_batch_of, is_undecided }
import ./branches { Branch, open_branches }
import ./finishing { first_blocked, try_to_finish }
import ./input { Line }
import ./outlook { Outlook, outlook_of }
import ./procedure { StepId }
import ./staffing { Plan }

pub type Advice = broken(List<Line>) | complete | under_way(Guidance)

pub data Guidance { next: Next, moves: List<Move>, dead_ends: List<DeadEnd>, standing: Standing }

// What the batch would be after a signature or an option. `id` is the person or the option.
pub data Move { id: Size, outlook: Outlook }

// An open branch that isn't known to be finishable.
pub data DeadEnd { branch: Branch, ending: Ending }
pub type Ending = blocked_at(StepId) | blocked_somewhere | undecided

pub type Standing = safe | stuck | risky | undecided

// `effort` is how many guesses each search may make.
pub fn advise(plan: Plan, batch: Batch, effort: Size) -> Advice {
  proved require is_batch_of(plan.procedure, batch)

  broken = batch.broken_lines(plan)
  if not broken.is_empty() { return :broken(broken) }

  next = batch.next(plan.procedure) else return :complete
  branches = open_branches(plan.procedure, batch.taken)
  moves = match next {
    :step(step) => signature_moves(plan, batch, branches, step, effort)
    :choice(choice) => option_moves(plan, batch, choice, effort)
  }

  standing = match outlook_of(plan, batch, branches, effort) {
    :safe => Standing.safe
    :stuck => :stuck
    :risky(_) => :risky
    :undecided => if next is :step(_) { standing_before(moves) } else { :undecided }
  }

  dead_ends: List<DeadEnd> = if standing is :safe {
    []
  } else {
    dead_ends_of(plan, batch, branches, effort)
  }

  :under_way(Guidance { next, moves, dead_ends, standing })
}

fn signature_moves(
  plan: Plan,
  batch: Batch,
  branches: [Branch],
  step: StepId,
  effort: Size,
) -> List<Move> {
  batch.signers_for(plan, step).list().map(person => {
    Move { id: person, outlook: outlook_of(plan, batch.signing(step, person), branches, effort) }
  })
}

fn option_moves(plan: Plan, batch: Batch, choice: Size, effort: Size) -> List<Move> {
  proved require is_batch_of(plan.procedure, batch) and is_undecided(plan.procedure, batch, choice)

  var moves = List<Move>()
  for option in 0..plan.procedure.choices[choice].options.size {
    after = batch.taking(choice, option)
    branches = open_branches(plan.procedure, after.taken)
    moves.push(Move { id: option, outlook: outlook_of(plan, after, branches, effort) })
  }

  moves
}

// A search has less to guess once the next step is signed, so the signatures may settle a batch
// that was undecided by itself.
fn standing_before(signatures: [Move]) -> Standing {
  if signatures.any(move => move.outlook is :safe) { return :safe }
  if signatures.any(move => move.outlook is :undecided) { return :undecided }
  if signatures.any(move => move.outlook is :risky(_)) { :risky } else { :stuck }
}

fn dead_ends_of(plan: Plan, batch: Batch, branches: [Branch], effort: Size) -> List<DeadEnd> {
  var dead_ends = List<DeadEnd>()
  for branch in branches {
    ending: Ending = match try_to_finish(plan, batch, branch.steps, effort) {
      :yes => continue
      :no => match first_blocked(plan, batch, branch.steps, effort) {
        some(at) => :blocked_at(branch.steps[at])
        none => :blocked_somewhere
      }
      :undecided => :undecided
    }

    dead_ends.push(DeadEnd { branch, ending })
  }

  dead_ends
}
