// Spots steps that all need different signers, and have too few candidates between them.
//
// Guessing would need some 40 million tries to learn that eleven people can't sign twelve such
// steps, and that's just the question that an absence poses.
import bitset { BitSet }
import graph { Network }
import ./procedure { StepId }
import ./solver { Openings, fills, has_no_solution, separates }
import ./staffing { Staffing, signer }

// This may miss a shortage, which leaves it to the guesses.
pub fn has_shortage(rivals: [BitSet], openings: Openings) -> Bool {
  claim if result { has_no_solution(rivals, openings) }

  by_most_rivals = openings.keys().sorted_by(step => -rivals[step].count())
  var covered = BitSet.new()
  for start in by_most_rivals {
    if covered.has(start) { continue }
    clique = clique_around(rivals, start, by_most_rivals)
    covered.add_all(BitSet.of(clique))
    if is_shortage(rivals, openings, crowded_part(openings, clique)) { return true }
  }

  false
}

// Gathers steps that are all rivals of one another.
fn clique_around(rivals: [BitSet], start: StepId, others: [StepId]) -> List<StepId> {
  var clique: List<StepId> = [start], common_rivals = copy rivals[start]
  for step in others {
    if common_rivals.has(step) {
      clique.push(step)
      common_rivals.retain_all(rivals[step])
    }
  }

  clique
}

// Matches as many of the steps as possible with a person each, and returns the steps that compete
// with one that's left over. By Hall's theorem, they outnumber their candidates.
pub fn crowded_part(openings: Openings, steps: [StepId]) -> List<StepId> {
  // The nodes are the steps, the source, the sink and then the people.
  (source, sink, first_person) = (steps.size, steps.size + 1, steps.size + 2)
  var edges = List<(Int, Int)>(), people = BitSet.new()
  for at, step in steps {
    edges.push((source, at))
    for person in openings[step].iter() {
      edges.push((at, first_person + person))
      if people.add(person) { edges.push((first_person + person, sink)) }
    }
  }

  node_count = first_person + (people.last() else 0) + 1
  network = Network.from_edges(node_count, edges) else panic("each edge joins two of the nodes")
  flow = network.max_flow(source, sink, List.filled(edges.size, u32(1)))
  var crowded = List<StepId>()
  for at, step in steps {
    if flow.is_source_side[at] { crowded.push(step) }
  }

  crowded
}

// The code above only proposes steps. This decides, so it's all that has to be proved.
fn is_shortage(rivals: [BitSet], openings: Openings, steps: [StepId]) -> Bool {
  claim if result { has_no_solution(rivals, openings) }

  var pool = BitSet.new()
  for at, step in steps {
    // The steps so far are all rivals, so each takes a different person from the pool.
    invariant every j in 0..at {
      every i in 0..j { steps[j] < rivals.size and rivals[steps[j]].has(steps[i]) }
    }

    invariant every staffing: Staffing {
      if fills(openings, staffing) {
        every i in 0..at { pool.has(signer(staffing, steps[i])) }
      }
    }

    if not steps[..at].all(earlier => rivals[step].has(earlier)) { return false }
    pool.add_all(openings[step])
  }

  people = pool.list()
  prove every staffing: Staffing {
    if separates(rivals, staffing) and fills(openings, staffing) { steps.size <= people.size }
  } by {
    needs_a_person_each(steps, people, staffing)
  }

  people.size < steps.size
}

proof fn needs_a_person_each(steps: [StepId], people: [Int], staffing: Staffing) {
  require steps.all_distinct(step => signer(staffing, step))
  require every step in steps {
    any person in people { person == signer(staffing, step) }
  }

  claim steps.size <= people.size

  pigeonhole(steps, step => signer(staffing, step), people)
}
