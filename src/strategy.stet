// Who signs each step, for signers who learn an option only when its choice is reached.
import ./batch { Batch }
import ./branches { Branch }
import ./finishing { is_finished_by, left_to_sign }
import ./groups { Link }
import ./procedure { Procedure, StepId }
import ./prospects { assignee, serves, turn_of }
import ./puzzle { Puzzle, solves }
import ./roster { PersonId }
import ./staffing { Plan, Staffing, signer }

// A step, with the options at the choices before it. Branches that haven't parted yet have the same
// turn, so they get the same signer.
pub data Turn { step: StepId, seen: List<Size?> }

pub type Strategy = Map<Turn, PersonId>

pub type Found = found(Strategy) | impossible | undecided

pub fn Turn.on(procedure: Procedure, branch: Branch, step: StepId) -> Turn {
  claim result == turn_of(procedure, branch, step)

  Turn { step, seen: branch.options.first_items(procedure.steps[step].choices_before) }
}

// Tests a strategy on one branch, with no regard for how it was found.
pub fn works_on(plan: Plan, batch: Batch, branch: Branch, strategy: Strategy) -> Bool {
  claim if result { serves(plan, batch, branch, strategy) }

  var staffing: Staffing = Map()
  for at, step in branch.steps {
    invariant every done in branch.steps[..at] {
      signer(staffing, done) == assignee(strategy, turn_of(plan.procedure, branch, done))
    }

    staffing[step] = strategy.get(Turn.on(plan.procedure, branch, step)) else return false
  }

  is_finished_by(plan, batch, branch.steps, staffing)
}

pub spec fn serves_each(plan: Plan, batch: Batch, branches: [Branch], strategy: Strategy) -> Bool {
  every branch in branches { serves(plan, batch, branch, strategy) }
}

// Searches for one way to sign the rest of the batch on all of these branches. Each turn is an
// opening, so this is only quick for a few branches.
pub fn staff_together(plan: Plan, batch: Batch, branches: [Branch], effort: Size) -> Found {
  claim if result is :impossible {
    every strategy: Strategy { not serves_each(plan, batch, branches, strategy) }
  }

  var joint = Joint {}
  for branch in branches {
    invariant every strategy: Strategy {
      if serves_each(plan, batch, branches, strategy) { fits(joint, strategy) }
    }

    joint.add(plan.procedure, branch, left_to_sign(plan, batch, branch.steps))
  }

  prove every strategy: Strategy {
    if fits(joint, strategy) {
      any staffing: Staffing { solves(joint.puzzle, staffing) }
    }
  } by {
    prove solves(joint.puzzle, by_opening(joint.turns, strategy))
  }

  match joint.puzzle.solve(effort) {
    :found(signers) => :found(Map.of(joint.turns, turn => (turn, signers[joint.ids[turn]])))
    :impossible => :impossible
    :undecided => :undecided
  }
}

// The puzzle has an opening for each of `turns`, and `ids` has their positions.
type Joint {
  turns: List<Turn> = [],
  ids: Map<Turn, Size> = Map(),
  puzzle: Puzzle = Puzzle { size: 0 },
}
  claim @turns.size == @ids.size
  claim every turn, id in @ids { id < @turns.size and @turns[id] == turn }

// The strategy's signers solve the puzzle.
spec fn fits(joint: Joint, strategy: Strategy) -> Bool {
  (every id, candidates in joint.puzzle.openings {
    id < joint.turns.size and candidates.has(assignee(strategy, joint.turns[id]))
  })
    and every link in joint.puzzle.links {
      link.first < joint.turns.size
        and link.second < joint.turns.size
        and (assignee(strategy, joint.turns[link.first])
            == assignee(strategy, joint.turns[link.second]))
          == (link.relation is :same)
    }
}

// On this branch, the strategy's signers solve what's left of it.
spec fn fits_branch(
  procedure: Procedure,
  branch: Branch,
  left: Puzzle,
  strategy: Strategy,
) -> Bool {
  any staffing: Staffing {
    solves(left, staffing) and every step, _ in left.openings {
      signer(staffing, step) == assignee(strategy, turn_of(procedure, branch, step))
    }
  }
}

fn Joint.add(edit self, procedure: Procedure, branch: Branch, left: Puzzle) {
  claim every strategy: Strategy {
    if fits(old self, strategy) and fits_branch(procedure, branch, left, strategy) {
      fits(self, strategy)
    }
  }

  var id_of = Map<StepId, Size>()
  for step, candidates in left.openings {
    invariant @turns.size == @ids.size
    invariant every turn, id in @ids { id < @turns.size and @turns[id] == turn }
    invariant every done, id in id_of {
      left.openings.has(done)
        and id < @turns.size
        and @turns[id] == turn_of(procedure, branch, done)
    }

    invariant every strategy: Strategy {
      if fits(old self, strategy) and fits_branch(procedure, branch, left, strategy) {
        fits(self, strategy)
      }
    }

    turn = Turn.on(procedure, branch, step)
    if not @ids.has(turn) {
      @ids[turn] = @turns.size
      @puzzle.openings[@turns.size] = candidates
      @turns.push(turn)
    }

    id_of[step] = @ids[turn]
  }

  @puzzle.size = @turns.size
  for link in left.links {
    invariant every strategy: Strategy {
      if fits(old self, strategy) and fits_branch(procedure, branch, left, strategy) {
        fits(self, strategy)
      }
    }

    @puzzle.links.push(Link { ..link, first: id_of[link.first], second: id_of[link.second] })
  }
}

// The strategy's signer for each opening. Only the proof calls this, but a spec function can't edit
// a Map.
fn by_opening(turns: [Turn], strategy: Strategy) -> Staffing {
  require turns.size < 1 << 32  // This is all that a Map can hold.
  claim never panics
  claim terminates
  claim every id in 0..turns.size { signer(result, id) == assignee(strategy, turns[id]) }

  var staffing: Staffing = Map()
  for id, turn in turns {
    invariant staffing.size <= id and every done, _ in staffing { done < id }
    invariant every done in 0..id { signer(staffing, done) == assignee(strategy, turns[done]) }

    if strategy.get(turn) is some(person) { staffing[id] = person }
  }

  staffing
}
