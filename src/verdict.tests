import ./model { World }
import ./staffing { Signature }
import ./traps { Trap }

// Zero and one guesses leave many searches undecided, and a thousand leave none.
fn each_effort() -> Size { each(0, 1, 1000) }

test "people are indispensable just when every staffing has them" (seed: Int) {
  (world, effort) = (World.random(seed), each_effort())
  :staffed(found) = judge(world.plan(), world.steps(), effort) else return
  staffings = world.staffings()
  if effort == 1000 { expect found.absences.undecided.is_empty() }

  for person in 0..world.people {
    is_named = found.absences.indispensable.any(each => each.person == person)
    if found.absences.undecided.has(person) {
      expect not is_named
    } else {
      expect is_named == staffings.all(signers => signers.has(person))
    }
  }
}

test "the single traps are the permitted signatures that no staffing has" (seed: Int) {
  (world, effort) = (World.random(seed), each_effort())
  :staffed(found) = judge(world.plan(), world.steps(), effort) else return
  if effort == 1000 { expect found.signatures.undecided.is_empty() }

  var expected = List<Trap>()
  for step in world.steps() {
    for person in world.qualified[step] {
      signature = Signature { step, person }
      reach = world.reach([signature])
      if step < reach < world.size() and not found.signatures.undecided.has(signature) {
        expected.push(Trap { signed: [signature], stuck_at: reach })
      }
    }
  }

  expect found.signatures.singles == expected
}
