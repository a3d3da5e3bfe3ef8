// Searches for a strategy that finishes a batch whichever options follow.
//
// It plays the batch out, from each choice to the next, with any permitted signers. Where that
// fails it goes back, and picks the signers by a search on just the branches that gave trouble. So
// a search seldom has more than a few branches in it, however many are open.
import ./batch { Batch }
import ./branches { Branch, are_open_branches }
import ./finishing { Answer }
import ./procedure { StepId }
import ./prospects { is_safe }
import ./solver { Budget }
import ./staffing { Plan, Staffing }
import ./strategy { Strategy, Turn, serves_each, staff_together, works_on }

// `branches` are the open ones, in order. The batch mustn't have broken a rule.
pub fn try_to_plan(plan: Plan, batch: Batch, branches: [Branch], effort: Size) -> Answer {
  proved require are_open_branches(plan.procedure, batch.taken, branches)
  claim if result is :yes { is_safe(plan, batch) }
  claim if result is :no { not is_safe(plan, batch) }

  var planner = Planner {
    effort,
    signed_at_start: batch.signed.size,
    retries: Budget { tries: effort },
  }

  for step, person in batch.signed {
    planner.strategy[Turn.on(plan.procedure, branches[0], step)] = person
  }

  match planner.play(plan, batch, branches) {
    :won => {
      if not branches.all(branch => works_on(plan, batch, branch, planner.strategy)) {
        panic("the planner's strategy breaks a rule")
      }

      :yes
    }
    :lost(_) => :no
    :undecided => :undecided
  }
}

// `latest` has the signer that a search last gave each step, who is likely to suit other options
// too.
type Planner {
  effort: Size,
  signed_at_start: Size,
  retries: Budget,
  strategy: Strategy = Map(),
  latest: Staffing = Map(),
}

// If it's lost, then no strategy serves even these few branches.
type Play = won | lost(List<Branch>) | undecided

spec fn are_among(few: [Branch], branches: [Branch]) -> Bool {
  every branch in few { branches.has(branch) }
}

// The branches are all those that go on from where the batch is.
fn Planner.play(edit self, plan: Plan, batch: Batch, branches: [Branch]) -> Play {
  claim if result is :lost(few) {
    are_among(few, branches)
      and every strategy: Strategy { not serves_each(plan, batch, few, strategy) }
  }

  fork = fork_of(branches)
  steps = branches[0].steps.filter(step => {
    is_after_fork = fork is some(choice) and choice < plan.procedure.steps[step].choices_before
    not batch.signed.has(step) and not is_after_fork
  })

  // The signers that a search picks suit all of these, so each failure adds a new one.
  var troublesome = List<Branch>()
  loop {
    invariant are_among(troublesome, branches)

    match take @sign_and_go_on(plan, batch, branches, steps, fork) {
      :won => return :won
      :undecided => return :undecided
      :lost(more) => {
        if not troublesome.is_empty() and not @retries.spend() { return :undecided }
        for branch in more { troublesome.push_unique(branch) }
      }
    }

    match staff_together(plan, batch, troublesome, @effort) {
      :found(strategy) => for turn, person in strategy { @latest[turn.step] = person }
      :impossible => return :lost(troublesome)
      :undecided => return :undecided
    }
  }
}

// Signs the steps that lead up to the fork, and then plays each of its options.
fn Planner.sign_and_go_on(
  edit self,
  plan: Plan,
  batch: Batch,
  branches: [Branch],
  steps: [StepId],
  fork: Size?,
) -> Play {
  claim if result is :lost(few) { are_among(few, branches) }

  var after = copy batch
  for step in steps {
    signers = after.signers_for(plan, step)
    first = signers.first_from(0) else return :lost([branches[0]])
    person = if @latest.get(step) is some(latest) and signers.has(latest) { latest } else { first }
    after.signed[step] = person
    @strategy[Turn.on(plan.procedure, branches[0], step)] = person
  }

  choice = fork else return :won
  for part in branches.chunks_by(branch => branch.options[choice]) {
    // Options that come before any new signature are searches of their own. So if each is found to
    // be safe by itself, the batch is too.
    if after.signed.size == @signed_at_start {
      @retries = Budget { tries: @effort }
      @latest.clear()
    }

    played = @play(plan, after, part)
    if played is not :won { return played }
  }

  :won
}

// The choice at which these branches part, or none if there's only one.
fn fork_of(branches: [Branch]) -> Size? {
  last = branches[branches.size - 1]
  for id, option in branches[0].options {
    if option != last.options[id] { return id }
  }

  none
}
