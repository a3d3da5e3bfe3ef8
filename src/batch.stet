// A batch that's under way: what has been signed and chosen so far, and who is away.
import bitset { BitSet }
import ./branches { is_reached }
import ./procedure { Procedure, StepId }
import ./staffing { Staffing }

// `taken` has the option that's given for each choice, if any. It may not have been reached yet.
pub data Batch { signed: Staffing, taken: List<Size?>, away: BitSet }

pub type Next = step(StepId) | choice(Size)

pub fn Batch.new(procedure: Procedure) -> Batch {
  Batch { signed: Map(), taken: procedure.choices.map(_ => none), away: BitSet.new() }
}

// The first step or choice on the batch's route that isn't given. Returns none if it's complete.
pub fn Batch.next(self, procedure: Procedure) -> Next? {
  choice = @next_choice(procedure)
  for id, step in procedure.steps {
    if is_reached(step.path, @taken) and not @signed.has(id) {
      if choice is some(open) and open < step.choices_before { break }
      return :step(id)
    }
  }

  :choice(try choice)
}

fn Batch.next_choice(self, procedure: Procedure) -> Size? {
  for id, choice in procedure.choices {
    if @taken[id] is none and is_reached(choice.path, @taken[..id]) { return id }
  }

  none
}
