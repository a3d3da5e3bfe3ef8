import ./model { World }

// Zero and one guesses leave many searches undecided, and a thousand leave none.
fn each_effort() -> Size { each(0, 1, 1000) }

test "people are indispensable just when every staffing has them" (seed: Int) {
  (world, effort) = (World.random(seed), each_effort())
  :staffed(found) = judge(world.plan(), world.steps(), effort) else return
  staffings = world.staffings()
  if effort == 1000 { expect found.absences.undecided.is_empty() }

  for person in 0..world.people {
    is_named = found.absences.indispensable.any(each => each.person == person)
    if found.absences.undecided.has(person) {
      expect not is_named
    } else {
      expect is_named == staffings.all(signers => signers.has(person))
    }
  }
}
