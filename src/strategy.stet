// Who signs each step, for signers who learn an option only when its choice is reached.
import ./batch { Batch }
import ./branches { Branch }
import ./finishing { is_finished_by, left_to_sign }
import ./procedure { Procedure, StepId }
import ./puzzle { Puzzle }
import ./roster { PersonId }
import ./search { Link }
import ./staffing { Plan }

// A step, with the options at the choices before it. Branches that haven't parted yet have the same
// turn, so they get the same signer.
pub data Turn { step: StepId, seen: List<Size?> }

pub type Strategy = Map<Turn, PersonId>

pub type Found = found(Strategy) | impossible | undecided

pub fn Turn.on(procedure: Procedure, branch: Branch, step: StepId) -> Turn {
  Turn { step, seen: branch.options.first_items(procedure.steps[step].choices_before) }
}

// Tests a strategy on one branch, with no regard for how it was found.
pub fn works_on(plan: Plan, batch: Batch, branch: Branch, strategy: Strategy) -> Bool {
  var staffing = copy batch.signed
  for step in branch.steps {
    if batch.signed.has(step) { continue }
    staffing[step] = strategy.get(Turn.on(plan.procedure, branch, step)) else return false
  }

  is_finished_by(plan, batch, branch.steps, staffing)
}

// Searches for one strategy that finishes the batch on all of these branches. Each turn is an
// opening, so this is only quick for a few branches.
pub fn staff_together(plan: Plan, batch: Batch, branches: [Branch], effort: Size) -> Found {
  var joint = Joint {}
  for branch in branches {
    joint.add(plan.procedure, branch, left_to_sign(plan, batch, branch.steps))
  }

  match joint.puzzle.solve(effort) {
    :found(signers) => :found(Map.of(joint.ids.keys(), turn => (turn, signers[joint.ids[turn]])))
    :impossible => :impossible
    :undecided => :undecided
  }
}

// `ids` has each turn's opening in the puzzle.
type Joint { ids: Map<Turn, Size> = Map(), puzzle: Puzzle = Puzzle { size: 0 } }

fn Joint.add(edit self, procedure: Procedure, branch: Branch, left: Puzzle) {
  var id_of = Map<StepId, Size>()
  for step, candidates in left.openings {
    id = @ids.get_or_insert(Turn.on(procedure, branch, step), @puzzle.size)
    if id == @puzzle.size {
      @puzzle.openings[id] = candidates
      @puzzle.size += 1
    }

    id_of[step] = id
  }

  for link in left.links {
    @puzzle.links.push(Link { ..link, first: id_of[link.first], second: id_of[link.second] })
  }
}
