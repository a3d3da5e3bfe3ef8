import ./model { World }
import ./staffing { Signature }
import ./traps { Trap }

// Zero and one guesses leave many searches undecided, and a thousand leave none.
fn each_effort() -> Size { each(0, 1, 1000) }

test "people are indispensable just when every staffing has them" (seed: Int) {
  (world, effort) = (World.random(seed), each_effort())
  :staffed(found) = judge(world.plan(), world.steps(), effort) else return
  staffings = world.staffings()
  if effort == 1000 { expect found.absences.undecided.is_empty() }

  for person in 0..world.people {
    is_named = found.absences.indispensable.any(each => each.person == person)
    if found.absences.undecided.has(person) {
      expect not is_named
    } else {
      expect is_named == staffings.all(signers => signers.has(person))
    }
  }
}

test "the single traps are the permitted signatures that no staffing has" (seed: Int) {
  (world, effort) = (World.random(seed), each_effort())
  :staffed(found) = judge(world.plan(), world.steps(), effort) else return
  if effort == 1000 { expect found.signatures.undecided.is_empty() }

  var expected = List<Trap>()
  for step in world.steps() {
    for person in world.qualified[step] {
      signature = Signature { step, person }
      reach = world.reach([signature])
      if step < reach < world.size() and not found.signatures.undecided.has(signature) {
        expected.push(Trap { signed: [signature], stuck_at: reach })
      }
    }
  }

  expect found.signatures.singles == expected
}

// Whether a batch can get stuck even though it avoids every single trap.
fn has_hidden_dead_end(world: World, singles: [Trap]) -> Bool {
  staffings = world.staffings()
  world.steps().any(count => {
    world.histories(count).any(history => {
      singles.all(trap => trap.signed.all(each => history.get(each.step) != each.person))
        and not staffings.any(signers => signers[..count] == history)
    })
  })
}

fn check_combinations(world: World, effort: Size) {
  :staffed(found) = judge(world.plan(), world.steps(), effort) else return
  signatures = found.signatures
  is_decided = signatures.undecided.is_empty() and signatures.undecided_steps.is_empty()
  if effort == 1000 { expect is_decided }
  if is_decided and has_hidden_dead_end(world, signatures.singles) {
    expect not signatures.combinations.is_empty()
  }

  blocked = Set.of(signatures.combinations.map(trap => trap.stuck_at))
  expect blocked.size == signatures.combinations.size
  for step in world.dead_ends(world.risky_signatures()) {
    expect blocked.has(step) or signatures.undecided_steps.has(step)
  }

  for trap in signatures.combinations {
    expect trap.stuck_at == world.reach(trap.signed) and trap.stuck_at < world.size()
    for spared in trap.signed {
      expect spared.step < trap.stuck_at
      if is_decided {
        expect world.reach(trap.signed.filter(each => each != spared)) > trap.stuck_at
      }
    }
  }
}

test "a dead end that takes several signatures is found, with none to spare" (seed: Int) {
  check_combinations(World.random(seed), each_effort())
}

// Only about one world in thirteen has such a dead end.
test "the same holds of many more worlds" {
  set_time_limit(120s)
  for seed in 0..5000 { check_combinations(World.random(seed), 1000) }
}
