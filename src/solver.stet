// The search itself: choose a candidate for each step, so that rival steps get different people.
//
// This is graph coloring with a list of colors for each node. Steps that share a signer have
// already been merged into one.
import bitset { BitSet }
import ./procedure { StepId }
import ./roster { PersonId }
import ./shortage { has_shortage }
import ./staffing { Staffing, signer }

// The steps that are still to be filled, and who may sign each.
pub type Openings = Map<StepId, BitSet>

pub type Outcome = found(Staffing) | impossible | undecided

// How many more guesses a search may make before it gives up.
pub data Budget { tries: Size }

pub fn Budget.spend(edit self) -> Bool {
  if @tries == 0 { return false }
  @tries -= 1
  true
}

// `rivals[step]` has the steps that need a different signer from this one.
pub spec fn separates(rivals: [BitSet], staffing: Staffing) -> Bool {
  every a in 0..rivals.size {
    every b: StepId {
      if rivals[a].has(b) { signer(staffing, a) != signer(staffing, b) }
    }
  }
}

pub spec fn fills(openings: Openings, staffing: Staffing) -> Bool {
  every step, candidates in openings { candidates.has(signer(staffing, step)) }
}

pub spec fn has_no_solution(rivals: [BitSet], openings: Openings) -> Bool {
  every staffing: Staffing {
    not (separates(rivals, staffing) and fills(openings, staffing))
  }
}

pub fn solve(rivals: [BitSet], openings: Openings, edit budget: Budget) -> Outcome {
  claim if result is :impossible { has_no_solution(rivals, openings) }

  for _, candidates in openings {
    if candidates.first_from(0) is none { return :impossible }
  }

  var unsolved = BitSet.of(openings.keys()), staffing: Staffing = Map()
  easy = set_aside_easy(rivals, openings, edit unsolved)

  // Solving each cluster alone keeps a failure in one from undoing the guesses in another.
  while unsolved.first_from(0) is some(start) {
    cluster = remove_cluster(rivals, start, edit unsolved)
    match guess(rivals, only(openings, cluster), edit budget) {
      :found(signers) => for step, person in signers { staffing[step] = person }
      :impossible => return :impossible
      :undecided => return :undecided
    }
  }

  for step in reverse easy {
    var free = copy openings[step]
    for rival in rivals[step].iter() {
      if staffing.get(rival) is some(person) { free.remove(person) }
    }

    staffing[step] = free.first_from(0) else panic("an easy step has a candidate to spare")
  }

  :found(staffing)
}

// A step with more candidates than rivals can be filled last, whoever the rivals get. Setting it
// aside may make others easy. Returns them in the opposite order to the one they're filled in.
fn set_aside_easy(rivals: [BitSet], openings: Openings, edit unsolved: BitSet) -> List<StepId> {
  var easy = List<StepId>()
  loop {
    count_before = easy.size
    for step in reverse unsolved.list() {
      if openings[step].count() > rivals[step].count_shared(unsolved) {
        unsolved.remove(step)
        easy.push(step)
      }
    }

    if easy.size == count_before { return easy }
  }
}

// Removes and returns the unsolved steps that are linked to `start` by a chain of rivals.
fn remove_cluster(rivals: [BitSet], start: StepId, edit unsolved: BitSet) -> BitSet {
  var cluster = BitSet.new(), waiting: List<StepId> = [start]
  unsolved.remove(start)
  while waiting.pop() is some(step) {
    cluster.add(step)
    for rival in rivals[step].iter() {
      if unsolved.remove(rival) { waiting.push(rival) }
    }
  }

  cluster
}

fn only(openings: Openings, steps: BitSet) -> Openings {
  claim every staffing: Staffing {
    if fills(openings, staffing) { fills(result, staffing) }
  }

  var kept: Openings = Map()
  for step, candidates in openings {
    if steps.has(step) { kept[step] = candidates }
  }

  kept
}

// Tries each candidate for the step that has the fewest, and of those, the most rivals.
fn guess(rivals: [BitSet], openings: Openings, edit budget: Budget) -> Outcome {
  claim if result is :impossible { has_no_solution(rivals, openings) }

  if has_shortage(rivals, openings) { return :impossible }

  step = openings.keys().min_by(each => (openings[each].count(), -rivals[each].count()))
    else return :found(Map())

  candidates = openings[step].list()
  for at, person in candidates {
    invariant every staffing: Staffing {
      if separates(rivals, staffing) and fills(openings, staffing) {
        every tried in 0..at { signer(staffing, step) != candidates[tried] }
      }
    }

    if not budget.spend() { return :undecided }
    match take solve(rivals, after_signing(rivals, openings, step, person), edit budget) {
      :found(rest) => {
        var staffing = rest
        staffing[step] = person
        return :found(staffing)
      }
      :impossible => {}
      :undecided => return :undecided
    }
  }

  :impossible
}

// What's left to fill once `person` has `step`.
fn after_signing(rivals: [BitSet], openings: Openings, step: StepId, person: PersonId) -> Openings {
  require step < rivals.size
  claim every staffing: Staffing {
    if separates(rivals, staffing)
        and fills(openings, staffing)
        and signer(staffing, step) == person {
      fills(result, staffing)
    }
  }

  var rest: Openings = Map()
  for other, candidates in openings {
    invariant every staffing: Staffing {
      if separates(rivals, staffing)
          and fills(openings, staffing)
          and signer(staffing, step) == person {
        fills(rest, staffing)
      }
    }

    if other == step { continue }
    var narrowed = copy candidates
    if rivals[step].has(other) { narrowed.remove(person) }
    rest[other] = narrowed
  }

  rest
}
